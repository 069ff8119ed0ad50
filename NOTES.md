# Notes

## Rules that always hold
1. Under every measure, renumbering a graph's nodes or reordering its edges never changes a score, a
   ranking or the contribution that a node gets.
2. Different patterns never share an internal name, and one pattern never has two.
3. Querying never alters the index.
4. The contributions of the shared patterns add up exactly to the raw score that a search reports.
   Under overlap and coverage, that plus the shortfalls is exactly the query's total.
5. A search goes by the exact scores of the measure asked for. It never leaves out a graph that ranks
   above one that it returns, and scores never rise down its matches. No rounding, to a float or to
   decimal places, changes which graphs it returns or their order.
6. A shared pattern's expansion shows a neighborhood that both graphs really have, and a missing
   pattern's shows one that the query has. Each says so if it leaves part out.
7. A cosine is 1 only if the graph has the query's patterns in the same proportions, an overlap only
   if every count is equal, and a coverage only if the graph has each of them at least as often.
   That holds to any number of places.
8. A search and an explanation give the same score for the same graphs, measure and places.
9. Explanations are plain data that callers can build and take apart. Two are equal just when all of
   their fields are, with their patterns in the same order and with the same whole expansions, even
   if one was put together from the patterns of several. That's exact, and never left to chance.

## Other rules
- Labels and keys are compared byte for byte, with no folding of case or Unicode forms.
- An edge has two ends, so a loop makes a node its own neighbor twice.
- A node with no edges still has a pattern at every depth, and each expands to just its label.
- An empty graph can be indexed, but scores 0 against everything, including itself.
- `UnknownNode` names the first bad edge, and its first bad end.
- An expansion quotes any label that isn't made of ASCII letters, digits and underscores, and
  escapes what's unsafe to print.
- Shared patterns that are equally telling, missing ones of the same depth and shortfall, and the
  branches of an expansion are ordered by their labels and structure, never by how nodes were
  numbered or when graphs were added.

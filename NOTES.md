# Notes

## Open questions
**May explanations become types that only the package can build?** The owner asked that comparing two
take time in proportion to their graphs' nodes and edges, times the depth. That doesn't hold: with a
hub or a deep index it grows with the square of the size, though slowly enough to keep pace with
explaining up to tens of thousands of nodes (README.md, "Comparing").

It clashes with two other demands, which were kept. Equality must be exact, so a hash can't decide
it. And old programs must run unedited, so explanations stay plain `data` that callers can build and
take apart. Stet compares those field by field, so each pattern is compared alone, and can't use what
was found for the one before. If an explanation had a private field, it could have its own `==` that
takes linear time, but programs that build one with braces would need editing.

## Rules that always hold
1. Under every measure, renumbering a graph's nodes or reordering its edges never changes a score, a
   ranking or the contribution that a node gets.
2. Different patterns never share an internal name, and one pattern never has two.
3. Querying never alters the index.
4. The contributions of the shared patterns add up exactly to the raw score that a search reports.
   Under overlap and coverage, that plus the shortfalls is exactly the query's total.
5. A search never leaves out a graph that ranks above one that it returns, by the measure asked for,
   even if their scores round to the same float.
6. A shared pattern's expansion shows a neighborhood that both graphs really have, and a missing
   pattern's shows one that the query has. Each says so if it leaves part out.
7. A cosine is 1 only if the graph has the query's patterns in the same proportions, an overlap only
   if every count is equal, and a coverage only if the graph has each of them at least as often.
   That holds to any number of places.
8. Scores never rise down a search's matches.
9. Rounding to a number of places never changes which graphs a search returns, or their order.
10. A search and an explanation give the same score for the same graphs, measure and places.
11. Two explanations are equal just when all of their fields are, with their patterns in the same
    order and with the same whole expansions, even if a caller has put one together from the patterns
    of several. That's exact, and never left to chance.

## Other rules
- **Settled: which score?** By default, the raw score is the usual Weisfeiler-Lehman subtree kernel:
  each pattern contributes its count in one graph times its count in the other. Graphs are ranked by
  its cosine, so that a large graph doesn't win by size alone.
- **Settled: what makes a pattern "telling"?** The largest contribution is nearly always a bare,
  common label, such as carbon. So the patterns that the fewest indexed graphs have come first, and
  of those the deepest. That order has no effect on any score.
- **Settled: which patterns are "listed"?** All that the two graphs share, since a shorter list
  couldn't add up to the raw score. The caller chooses how many of them to expand.
- **Settled: are edges directed?** Workflows need directions and molecules don't, so each edge says.
- **Settled: is a score that's just under 1 rounded up to 1?** No, to any number of places. A score of
  1 is kept for a perfect match, so an overlap of 199/200 is 0.9 to 1 place, and 0.99 to 2.
- Labels and keys are compared byte for byte, with no folding of case or Unicode forms.
- An edge has two ends, so a loop makes a node its own neighbor twice.
- A node with no edges still has a pattern at every depth, and each expands to just its label.
- An empty graph can be indexed, but scores 0 against everything, including itself.
- An expansion quotes any label that isn't made of ASCII letters, digits and underscores, and
  escapes what's unsafe to print.
- Shared patterns that are equally telling, missing ones of the same depth and shortfall, and the
  branches of an expansion are ordered by their labels and structure, never by how nodes were
  numbered or when graphs were added.

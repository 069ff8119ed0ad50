# Notes

## Open questions
- **Which score?** The spec names no formula. The raw score is the usual Weisfeiler-Lehman subtree
  kernel: each pattern contributes its count in one graph times its count in the other. Graphs are
  ranked by its cosine, so that a large graph doesn't win by size alone.
- **What makes a pattern "telling"?** The largest contribution is nearly always a bare, common label,
  such as carbon. So the patterns that the fewest indexed graphs have come first, and of those the
  deepest. That order has no effect on any score.
- **Which patterns are "listed"?** All that the two graphs share, since a shorter list couldn't add
  up to the raw score. The caller chooses how many of them to expand.
- **Are edges directed?** Workflows need directions and molecules don't, so each edge says.

## Rules that always hold
1. Renumbering a graph's nodes or reordering its edges never changes a score.
2. Different patterns never share an internal name, and one pattern never has two.
3. Querying never alters the index.
4. The contributions of the listed patterns add up exactly to the raw score that a search reports.
5. A search never leaves out a graph that is more alike than one that it returns, even if their
   scores round to the same float.
6. An expansion shows a neighborhood that both graphs really have, and says so if it leaves part out.
7. Only a graph that has the query's patterns in the same proportions scores 1.

## Other rules
- Labels and keys are compared byte for byte, with no folding of case or Unicode forms.
- An edge has two ends, so a loop makes a node its own neighbor twice.
- A node with no edges still has a pattern at every depth, and each expands to just its label.
- An empty graph can be indexed, but scores 0 against everything, including itself.
- An expansion quotes any label that isn't made of ASCII letters, digits and underscores, and
  escapes what's unsafe to print.
- Patterns that are equally telling, and the branches of an expansion, are ordered by their labels
  and structure, never by how nodes were numbered or when graphs were added.

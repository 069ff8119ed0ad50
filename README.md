# lookalike
A Stet package that finds the graphs that are built like a given one, such as workflows, diagrams or
molecules, and shows which nodes and neighborhoods account for the resemblance. It uses
Weisfeiler-Lehman relabeling: each round renames every node by its own name and its neighbors'. What
a node is called after `d` rounds is its *pattern* at depth `d`.

Add it to a program with `stet add PATH_TO_THIS_FOLDER graphs/lookalike`.

```stet
import graphs/lookalike { Graph, Index, edge }

fn main() {
  var index = Index(depth: 1)
  index.add("ethanol", Graph(["C", "C", "O"], [edge(0, 1, "single"), edge(1, 2, "single")]))
  index.add("ethanal", Graph(["C", "C", "O"], [edge(0, 1, "single"), edge(1, 2, "double")]))

  propanol = Graph(
    ["C", "C", "C", "O"],
    [edge(0, 1, "single"), edge(1, 2, "single"), edge(2, 3, "single")],
  )

  for found in index.search(propanol) { Console.print("{found.key} {found.score.to_fixed(2)}") }

  why = index.explain(propanol, "ethanol")
  for pattern in why.patterns.first_items(1) {
    Console.print("nodes {pattern.query_nodes} give {pattern.contribution} of {why.raw_score}")
    Console.print(pattern.expand())
  }
}
```
```text
ethanol 0.94
ethanal 0.76
nodes [2] give 1 of 10
C
  -single- C
  -single- O
```
demo/main.stet does the same with directed workflows, and reports on each node.

## Calls
| Call | What it does |
|-|-|
| `Graph(labels, edges)` | Makes a graph whose nodes are numbered from 0. Fails with `UnknownNode` if an edge names a node that isn't there |
| `edge(a, b, label = "")`, `arrow(from, to, label = "")` | An undirected edge, and a directed one. A graph may mix them, and have loops and parallel edges |
| `Index(depth = 2)` | An empty index whose patterns reach up to `depth` edges from a node |
| `index.add(key, graph)` | Adds a graph. Fails with `DuplicateKey` if the key is in use |
| `index.size()`, `index.has(key)` | The number of graphs, and whether a key is in use |
| `index.search(query, limit = 10)` | The best matches, each with a `key`, a `score` and a `raw_score`. Equal scores are in the order of their keys, and graphs that share nothing are left out |
| `index.explain(query, key)` | An `Explanation` of one graph's score. Fails with `UnknownKey` |
| `pattern.expand(max_lines = 40)` | A shared pattern as an indented tree |

The index lives in memory, and only grows.

## Scores
Each pattern contributes its count in the query times its count in the other graph, and the
**raw score** is the sum over all depths. The **score** is `raw(a, b) / sqrt(raw(a, a) * raw(b, b))`,
which runs from 0 to 1. A score of 1 means the same patterns in the same proportions, and not the
same graph: a ring of five carbons and a ring of six look alike from every node.

An `Explanation` has both scores, and divides the raw one in three ways:
- `query_nodes` and `graph_nodes` give each node's `contribution`, and its `shared_depth`, which is
  the greatest depth at which the other graph has its pattern, or none if that lacks its label.
- `patterns` lists every shared pattern, with its `depth`, center `label` and `contribution`, the
  `query_nodes` and `graph_nodes` that it's centered on, and the `graph_count` of indexed graphs that
  have it. The most telling come first: the rarest, then the deepest, then the largest contribution.

In an expansion, `-x->` is an arrow out, `<-x-` an arrow in, `-x-` an undirected edge, and `2 x` means
two equal branches. A node is its neighbors' neighbor, so from depth 2 it appears again under them. A
line that ends in `...` has neighbors that didn't fit in `max_lines`.

## What's proved
These hold for every call that returns.
- The contributions of the listed patterns add up exactly to the raw score, and so do those of each
  graph's nodes. That's the same raw score that a search reports.
- The raw score is the number of ways to pick equal pattern names, one from each graph. Working out
  each node's patterns from the edges is only tested.
- A vocabulary never gives two different patterns one name, even if only a query has one of them,
  and naming a new pattern changes no other name.
- A node's pattern doesn't depend on the order of its links, and different links give a different
  pattern.
- A search returns as many matches as the limit allows, out of the graphs whose raw score isn't 0.
  Which of them it picks, and their order, is only tested.
- A graph is refused just when an edge names a missing node. Adding is refused just when the key is
  in use, and then changes nothing.

Querying can't alter the index, because the compiler gives `search` and `explain` read-only access.

## What's only tested
Generated graphs check that renumbering nodes or reordering edges never changes a score. They also
compare scores, rankings, the nodes' shares, the listed patterns and their expansions with a slow
model that spells out each neighborhood in full (tests/model.tests). Overflow is checked at run time.

## Speed
Adding a graph takes time and memory in proportion to its nodes and edges, times the depth. A search
also takes a step for each indexed graph, and one for each pattern that it shares with the query.
bench/main.stet measured these at depth 3:

| Index | Adding | A search | An explanation |
|-|-|-|-|
| 100,000 graphs of 25 nodes, in about 750 MB | 3 s | 2 ms | 0.1 ms |
| One graph of 1,000,000 nodes, against itself | 1 s | 1 s | 4 s |

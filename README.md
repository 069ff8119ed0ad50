# lookalike
A Stet package that finds the graphs that are built like a given one, such as workflows, diagrams or
molecules, and shows which nodes and neighborhoods account for the resemblance. It uses
Weisfeiler-Lehman relabeling: each round renames every node by its own name and its neighbors'. What
a node is called after `d` rounds is its *pattern* at depth `d`.

Add it to a program with `stet add PATH_TO_THIS_FOLDER graphs/lookalike`.

```stet
import graphs/lookalike { Graph, Index, edge }

fn main() {
  var index = Index(depth: 1)
  index.add("ethanol", Graph(["C", "C", "O"], [edge(0, 1, "single"), edge(1, 2, "single")]))
  index.add("ethanal", Graph(["C", "C", "O"], [edge(0, 1, "single"), edge(1, 2, "double")]))

  propanol = Graph(
    ["C", "C", "C", "O"],
    [edge(0, 1, "single"), edge(1, 2, "single"), edge(2, 3, "single")],
  )

  for found in index.search(propanol) { Console.print("{found.key} {found.score.to_fixed(2)}") }

  why = index.explain(propanol, "ethanol")
  for pattern in why.patterns.first_items(1) {
    Console.print("nodes {pattern.query_nodes} give {pattern.contribution} of {why.raw_score}")
    Console.print(pattern.expand())
  }
}
```
```text
ethanol 0.94
ethanal 0.76
nodes [2] give 1 of 10
C
  -single- C
  -single- O
```
demo/main.stet does the same with directed workflows, and reports on each node.

## Calls
| Call | What it does |
|-|-|
| `Graph(labels, edges)` | Makes a graph whose nodes are numbered from 0. Fails with `UnknownNode` if an edge names a node that isn't there |
| `edge(a, b, label = "")`, `arrow(from, to, label = "")` | An undirected edge, and a directed one. A graph may mix them, and have loops and parallel edges |
| `Index(depth = 2)` | An empty index whose patterns reach up to `depth` edges from a node |
| `index.add(key, graph)` | Adds a graph. Fails with `DuplicateKey` if the key is in use |
| `index.size()`, `index.has(key)` | The number of graphs, and whether a key is in use |
| `index.search(query, limit = 10)` | The best matches, each with a `key`, a `score` and a `raw_score`. Equally alike graphs are in the order of their keys, and graphs that share nothing are left out |
| `index.explain(query, key)` | An `Explanation` of one graph's score. Fails with `UnknownKey` |
| `pattern.expand(max_lines = 40)` | A shared pattern as an indented tree |

The index lives in memory, and only grows.

## Scores
Each pattern contributes its count in the query times its count in the other graph, and the
**raw score** is the sum over all depths. The **score** is `raw(a, b) / sqrt(raw(a, a) * raw(b, b))`,
which runs from 0 to 1. A score of 1 means the same patterns in the same proportions, and not the
same graph: a ring of five carbons and a ring of six look alike from every node.

A search ranks by exact cosines. So of two large graphs whose scores round to the same float, the
more alike still comes first.

An `Explanation` has both scores, and divides the raw one in three ways:
- `query_nodes` and `graph_nodes` give each node's `contribution`, and its `shared_depth`, which is
  the greatest depth at which the other graph has its pattern, or none if that lacks its label.
- `patterns` lists every shared pattern, with its `depth`, center `label` and `contribution`, the
  `query_nodes` and `graph_nodes` that it's centered on, and the `graph_count` of indexed graphs that
  have it. The most telling come first: the rarest, then the deepest, then the largest contribution.

Two patterns are `==` if they have the same fields and the same whole expansion.

In an expansion, `-x->` is an arrow out, `<-x-` an arrow in, `-x-` an undirected edge, and `2 x` means
two equal branches. A node is its neighbors' neighbor, so from depth 2 it appears again under them. A
line that ends in `...` has neighbors that didn't fit in `max_lines`.

## What's proved
The proofs judge the code by core/neighborhoods.stet, which says when two nodes have the same
pattern and what a raw score is. It speaks only of the graphs, and has no internal names.

- **Renumbering nodes or reordering edges never changes a score,** in the query or in an indexed
  graph, and nor does writing an undirected edge from its other end. A search returns the same
  matches in the same order, however the graphs were numbered and in whatever order they were added
  (proved.stet).
- **Different patterns never share a name, and one pattern never has two,** among an index's graphs,
  and between any of them and a query.
- **The scores are right.** A search and an explanation both report the two graphs' raw score, and
  the same score. That's its cosine to 14 digits, never over 1, and 0 or 1 just where the cosine is.
- **A search returns the best matches, in order.** Each is an indexed graph whose raw score isn't 0,
  and none is there twice. Such a graph is only left out if `limit` others rank above it. The
  ranking goes by the exact cosines, and then by key.
- **The contributions of the listed patterns add up exactly to the raw score,** and so do those of
  each graph's nodes. A pattern's contribution is the product of the sizes of its two lists of
  nodes.
- **Adding stores the given graph under its key,** and leaves every other key's graph as it was.
  It's refused just when the key is in use, and then changes nothing. A graph is refused just when
  an edge names a missing node.
- **Every call ends, and the only panic is for a raw score that doesn't fit in an Int.** That is
  checked at run time, and the rules above are about the calls that return. It takes a graph whose
  nodes times `depth + 1` come to over 3 billion, though no claim states that bound. Nothing is
  proved about time or running out of memory.

`stet add` reports one `panic`, two guards and one loop. The panic is that overflow, and the proof
that every call ends with no other panic covers the rest.

Querying can't alter the index, because the compiler gives `search` and `explain` read-only access.

## What's only tested
- That a score's last digit never contradicts the ranking: scores don't rise down the matches, and
  equally alike graphs get the same one.
- How an explanation divides the raw score: which patterns it lists, their order, labels, depths,
  nodes and `graph_count`, and each node's `contribution` and `shared_depth`. Only the totals are
  proved. That renumbering doesn't change these is tested too.
- The text of an expansion: that both graphs have that neighborhood, what's left out and marked, and
  how labels are quoted.
- When two patterns are `==`.
- `edge`, `arrow`, the default depth and limits, and the wording of failures.

Generated graphs compare scores, rankings, shares, patterns and expansions with a slow model that
spells out each neighborhood in full (tests/model.tests). It shares no code with the definitions
that the proofs use, so it checks those too.

## Speed
Adding a graph takes time and memory in proportion to its nodes and edges, times the depth. A search
also takes a step for each indexed graph, and one for each pattern that it shares with the query.
bench/main.stet measured these at depth 3:

| Index | Adding | A search | An explanation |
|-|-|-|-|
| 100,000 graphs of 25 nodes, in about 750 MB | 3 s | 2 ms | 0.1 ms |
| One graph of 1,000,000 nodes, against itself | 1 s | 1 s | 4 s |

`==` on two patterns reads their whole neighborhoods. So it's slow on explanations in which many
patterns reach one hub, and takes 3 s for a star of 10,000 different nodes at depth 2.

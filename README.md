# lookalike
A Stet package that finds the graphs that are built like a given one, such as workflows, diagrams or
molecules, and shows which nodes and neighborhoods account for the resemblance. It uses
Weisfeiler-Lehman relabeling: each round renames every node by its own name and its neighbors'. What
a node is called after `d` rounds is its *pattern* at depth `d`.

Add it to a program with `stet add PATH_TO_THIS_FOLDER graphs/lookalike`.

```stet
import graphs/lookalike { Graph, Index, edge }

fn main() {
  var index = Index(depth: 1)
  index.add("ethanol", Graph(["C", "C", "O"], [edge(0, 1, "single"), edge(1, 2, "single")]))
  index.add("ethanal", Graph(["C", "C", "O"], [edge(0, 1, "single"), edge(1, 2, "double")]))

  propanol = Graph(
    ["C", "C", "C", "O"],
    [edge(0, 1, "single"), edge(1, 2, "single"), edge(2, 3, "single")],
  )

  for found in index.search(propanol) { Console.print("{found.key} {found.score.to_fixed(2)}") }

  why = index.explain(propanol, "ethanol")
  for pattern in why.patterns.first_items(1) {
    Console.print("nodes {pattern.query_nodes} give {pattern.contribution} of {why.raw_score}")
    Console.print(pattern.expand())
  }
}
```
```text
ethanol 0.94
ethanal 0.76
nodes [2] give 1 of 10
C
  -single- C
  -single- O
```
demo/main.stet does the same with directed workflows, and reports on each node.

## Calls
| Call | What it does |
|-|-|
| `Graph(labels, edges)` | Makes a graph whose nodes are numbered from 0. Fails with `UnknownNode` if an edge names a node that isn't there |
| `edge(a, b, label = "")`, `arrow(from, to, label = "")` | An undirected edge, and a directed one. A graph may mix them, and have loops and parallel edges |
| `Index(depth = 2)` | An empty index whose patterns reach up to `depth` edges from a node |
| `index.add(key, graph)` | Adds a graph. Fails with `DuplicateKey` if the key is in use |
| `index.size()`, `index.has(key)` | The number of graphs, and whether a key is in use |
| `index.search(query, limit = 10, measure = :cosine, places = none)` | The best matches by `:cosine`, `:overlap` or `:coverage`, each with a `key`, a `score` and a `raw_score`. Graphs that share nothing are left out |
| `index.explain(query, key, places = none)` | An `Explanation` of one graph's cosine. Fails with `UnknownKey` |
| `index.explain_by(query, key, measure, places = none)` | A `MeasuredExplanation` of its score by any measure, with what it's missing. Fails with `UnknownKey` |
| `pattern.expand(max_lines = 40)` | A shared or missing pattern as an indented tree |

The index lives in memory, and only grows.

## Measures
One index serves all three.

| Measure | Use it to find | A score of 1 means |
|-|-|-|
| `:cosine`, the default | Graphs with the same mix of patterns, whatever their size. A common label can swamp the rest | The same patterns in the same proportions |
| `:overlap` | Graphs that are nearly the same as the query, in size too. A common label only counts once for each node | The same patterns, equally often |
| `:coverage` | Graphs that have most of a small fragment, whatever else they have | Each of the query's patterns, at least as often |

**Coverage is no test for a subgraph.** A fragment's outer nodes have other neighbors in the larger
graph, so even a true fragment can score under 1. At depth 1, draft → review → publish gets 5/6
against draft → review → publish → notify. And a graph that lacks the fragment can score 1: a
ring of twelve carbons covers a ring of six, since they look alike from every node. For the same
reason, a score of 1 by any measure doesn't mean the same graph.

The **raw score** is the sum of what each pattern contributes, over all depths, and the **score**
scales it to run from 0 to 1. It's 0 if the raw score is. A graph's **total** is its number of nodes
times `depth + 1`.

| Measure | A pattern contributes | The score is | Equal scores go by |
|-|-|-|-|
| `:cosine` | Its count in the query times its count in the graph | `raw(a, b) / sqrt(raw(a, a) * raw(b, b))` | Key |
| `:overlap` | The smaller of those counts | `raw / (query's total + graph's total - raw)` | Key |
| `:coverage` | The smaller of those counts | `raw / query's total` | Fewer nodes, and then key |

With no `places`, an overlap or a coverage is the float that's nearest to its fraction. A search
ranks by exact scores, so of two graphs whose scores round alike, the better still comes first.

## Decimal places
Give `search`, `explain` or `explain_by` a number of `places`, and the score is rounded to the
nearest number with that many. A half goes up. That goes by the exact score, so 23/40 to 2 places is
0.58, and equals the `0.58` that a program writes. To go on with the example above:

```stet
for found in index.search(propanol, places: 2) { Console.print("{found.key} {found.score}") }

Console.print("{index.explain_by(propanol, "ethanol", :overlap, places: 1).score}")
```
```text
ethanol 0.94
ethanal 0.76
0.8
```

- **Nothing is rounded up to 1,** so a score of 1 still means what the table of measures says. To 2
  places, 0.996 is 0.99, and to 1 place it's 0.9.
- Only the score is rounded. A search returns the same graphs in the same order, even those whose
  scores round to 0.
- `Places` runs from 1 to 6. Any other number is refused as a `max_lines` of 0 is: a literal doesn't
  compile, and a number that's worked out panics. Test one from outside with `Places.of(n) else …`.

## Explanations
An `Explanation` has both scores, and divides the raw one in three ways:
- `query_nodes` and `graph_nodes` give each node's `contribution`, and its `shared_depth`, which is
  the greatest depth at which the other graph has its pattern, or none if that lacks its label. A
  pattern's contribution is divided equally among a graph's nodes that have it.
- `patterns` lists every shared pattern, with its `depth`, center `label` and `contribution`, the
  `query_nodes` and `graph_nodes` that it's centered on, and the `graph_count` of indexed graphs that
  have it. The most telling come first: the rarest, then the deepest, then the largest contribution.

A `MeasuredExplanation` has the same fields, but a node's `contribution` is a float, so a graph's
nodes add up to the raw score within rounding. It also has `missing`, which is empty under the
cosine. Under overlap and coverage, that lists each pattern that the query has more often than the
graph, even if it's shared too, or no indexed graph has it. Each has its `depth`, `label`, all of its
`query_nodes`, and its `shortfall`, which is the query's count less the graph's. The shallowest come
first, and then the largest shortfall. To go on with the example above:

```stet
for found in index.search(propanol, measure: :overlap) { Console.print("{found.key} {found.score}") }

for pattern in index.explain_by(propanol, "ethanol", :overlap).missing {
  Console.print("short by {pattern.shortfall} of nodes {pattern.query_nodes}")
  Console.print(pattern.expand())
}
```
```text
ethanol 0.75
ethanal 0.4
short by 1 of nodes [0, 1, 2]
C
short by 1 of nodes [1]
C
  2 x -single- C
```

Two patterns are `==` if they have the same fields and the same whole expansion. Two explanations are
`==` if all of their fields are, with their patterns in the same order. Neither relies on a hash.

In an expansion, `-x->` is an arrow out, `<-x-` an arrow in, `-x-` an undirected edge, and `2 x` means
two equal branches. A node is its neighbors' neighbor, so from depth 2 it appears again under them. A
line that ends in `...` has neighbors that didn't fit in `max_lines`.

## What's proved
The proofs check the code against core/neighborhoods.stet, which defines a pattern and a raw score
from the graphs alone. These rules hold under every measure, unless they name one.

- **Renumbering nodes or reordering edges never changes a score or a node's contribution,** in the
  query or in an indexed graph, and nor does writing an undirected edge from its other end. A search
  returns the same matches in the same order, however the graphs were numbered and in whatever order
  they were added (proved.stet).
- **Different patterns never share an internal name, and one pattern never has two,** among an
  index's graphs, and between any of them and a query.
- **The scores are right.** The raw score is exact. With no places, the score matches the measure's
  formula to 14 digits, and is 0 only if the raw score is. With places, it's the formula's exact
  value rounded to the nearest decimal. A half goes up, but nothing is rounded up to 1.
- **A search and an explanation give the same scores** for the same graphs, measure and places.
- **A score is never over 1, and is 1 just when the formula gives exactly 1.** So a coverage is 1
  only if the graph has each of the query's patterns at least as often, and an overlap only if every
  count is equal.
- **Rounding to places never changes which graphs a search returns,** their order or their raw
  scores.
- **A search returns the best matches, in order.** Each is an indexed graph whose raw score isn't 0,
  and none is there twice. Such a graph is only left out if `limit` others rank above it. The
  ranking goes by the exact scores, and then as the table above says.
- **Scores never rise down a search's matches.** For overlap and coverage, and with any places,
  that's proved outright. For a cosine with no places, it's proved from one fact about rounding that
  the prover doesn't know: **the square root of a larger float is never smaller.** IEEE 754
  guarantees that, and the claim names it `roots_keep_order`.
- **The contributions of the shared patterns add up exactly to the raw score.** Under overlap and
  coverage, that plus the shortfalls is exactly the query's total. Each contribution follows from
  the sizes of the pattern's two lists of nodes, as the table of measures says.
- **Each node gets its equal part of each of its patterns' contributions.** In an `Explanation`,
  each graph's nodes add up exactly to the raw score. In a `MeasuredExplanation` the parts are
  floats, so they can be off by rounding.
- **After `add`, the key stands for the given graph,** and every other key's graph is as it was. An
  add is refused just when the key is in use, and then changes nothing. `Graph(labels, edges)` fails
  just when an edge names a missing node.
- **Every call ends, and with its arguments in range, it only panics if a raw score doesn't fit in
  an Int.** That takes a graph whose nodes times `depth + 1` come to over 3 billion, though this
  figure isn't proved. The rules above are about the calls that return, and nothing is proved about
  time or running out of memory.

**A number that's out of range panics in your own code,** before the call begins, so check any that
comes from outside. `places` runs from 1 to 6, `max_lines` from 1 up, and `limit` and `depth` from 0
to 2^56.

`stet add` reports one `panic`, two guards and one loop. The panic is that overflow, and the proof
that every call ends with no other panic covers the rest.

Querying can't alter the index, because the compiler gives `search`, `explain` and `explain_by`
read-only access.

## What's only tested
- That a larger float never has a smaller square root, as above.
- A score's last digit: that an overlap or a coverage is the nearest float, and that equally alike
  graphs get the same score.
- That a rounded score equals the `0.58` that a program writes. What's proved is that it equals
  `58.0 / 100.0`. Every decimal of up to 6 places is tried.
- That places outside 1 to 6 are refused.
- Which shared and missing patterns an explanation lists, and their order, labels, depths, nodes,
  `graph_count` and each `shortfall`. The proofs only cover the sums, so they wouldn't notice a
  wrong list that added up. That neither renumbering nor `places` changes these is tested too.
- Each node's `shared_depth`, and that a graph's fractional contributions add up to the raw score
  within rounding.
- The text of an expansion: that both graphs have that neighborhood, or the query if it's missing,
  what's left out and marked, and how labels are quoted.
- When two patterns or two explanations are `==`, and how long that takes (test/comparing.sh).
- `edge`, `arrow`, the default depth, limits and measure, and the wording of failures.

Generated graphs compare scores, rankings, shares, shared and missing patterns, and expansions with
a slow model that spells out each neighborhood in full (tests/model.tests). It shares no code with
the definitions that the proofs use, so it checks those too.

## Speed
Adding a graph takes time and memory in proportion to its nodes and edges, times the depth. A search
also takes a step for each indexed graph, and one for each pattern that it shares with the query.
bench/main.stet measured these at depth 3:

| Index | Adding | A search, by any measure | `explain` | `explain_by` overlap or coverage |
|-|-|-|-|-|
| 100,000 graphs of 25 nodes, in about 750 MB | 4 s | 4 ms | 0.1 ms | 0.2 ms |
| One graph of 1,000,000 nodes, against itself | 1 s | 1 s | 6 s | 10 s |

### Comparing
`==` on two explanations compares their patterns one at a time. A pattern's neighborhood is large if
it reaches **a hub**, or if the index is **deep** enough for it to take in much of the graph. So an
explanation keeps a packed copy of the edges that its patterns reach, and two large neighborhoods are
compared as blocks of bytes. For a graph whose labels all differ, against itself by overlap:

| Graph | Making two explanations | Comparing them |
|-|-|-|
| A star of 70,000 nodes, at depth 2 | 0.5 s | 0.2 s |
| A star of 500,000 nodes, at depth 2 | 5 s | 23 s |
| A mesh of 10,000 nodes and 50,000 edges, at depth 8 | 0.3 s | 0.5 s |
| A mesh of 100,000 nodes and 500,000 edges, at depth 8 | 5 s | 53 s |

Comparing is slow in two cases, and both need many different patterns with large neighborhoods.
- **The graph is very large.** Each pattern still reads the bytes, so the time grows with the square
  of the graph's size, as the table shows.
- **The patterns look alike, but their packed edges differ.** Then `==` goes through every branch of
  each neighborhood, which takes 3 s for all the patterns of a star of 10,000 nodes. That can happen
  when you compare patterns one at a time, from explanations whose lists differ. It can also happen
  when two queries are wired differently among nodes that look alike, as a ring of six and two rings
  of three are. It doesn't happen with two whole explanations of one query, even if their indexes
  differ or its edges are reordered.

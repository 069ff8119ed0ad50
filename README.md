# lookalike
This Stet package searches a library of labeled graphs, such as workflows, diagrams or molecules, for
those that are built like a given one. It also shows which nodes and neighborhoods account for the
resemblance.

It compares graphs by their *patterns*, which it finds by Weisfeiler-Lehman relabeling. A node's
pattern at depth 0 is its label, and each further depth takes in its edges and its neighbors' patterns.

## Index, search and explain
Add the package to a program with `stet add PATH_TO_THIS_FOLDER graphs/lookalike`. This program
indexes two molecules, searches them with a third, and explains the better match.

```stet
import graphs/lookalike { Graph, Index, edge }

fn main() {
  var index = Index(depth: 1)
  index.add("ethanol", Graph(["C", "C", "O"], [edge(0, 1, "single"), edge(1, 2, "single")]))
  index.add("ethanal", Graph(["C", "C", "O"], [edge(0, 1, "single"), edge(1, 2, "double")]))

  propanol = Graph(
    ["C", "C", "C", "O"],
    [edge(0, 1, "single"), edge(1, 2, "single"), edge(2, 3, "single")],
  )

  for found in index.search(propanol) { Console.print("{found.key} {found.score.to_fixed(2)}") }

  why = index.explain(propanol, "ethanol")
  for pattern in why.patterns.first_items(1) {
    Console.print("nodes {pattern.query_nodes} give {pattern.contribution} of {why.raw_score}")
    Console.print(pattern.expand())
  }
}
```
```text
ethanol 0.94
ethanal 0.76
nodes [2] give 1 of 10
C
  -single- C
  -single- O
```

1. **Index.** A `Graph` is a list of node labels and a list of edges, which number the nodes from 0.
   An `edge` has no direction, and an `arrow` has one. Add each graph to an `Index` under a key of
   your own. The index lives in memory, and only grows.
2. **Search.** `search` returns the best matches first, and leaves out graphs that share nothing with
   the query. A match's `raw_score` is the sum of what each shared pattern contributes, over all
   depths, and its `score` scales that to run from 0 to 1.
3. **Explain.** `explain` divides one graph's raw score among the nodes and among the shared patterns.
   `expand` writes a pattern as a tree. Above, it's a carbon that's bonded to a carbon and an oxygen.

demo/main.stet is a longer example, which uses directed workflows and reports on each node.

## Choosing a measure
One index serves three measures. Pass one to `search`, and explain its scores with `explain_by`.

| Measure | Use it to find | A score of 1 means |
|-|-|-|
| `:cosine`, the default | Graphs with the same mix of patterns, whatever their size. A common label can swamp the rest | The same patterns in the same proportions |
| `:overlap` | Graphs that are nearly the same as the query, in size too. A common label only counts once for each node | The same patterns, equally often |
| `:coverage` | Graphs that have most of a small fragment, whatever else they have | Each of the query's patterns, at least as often |

Different graphs can have the same patterns, so **a perfect match needn't be the same graph, and
coverage is no test for a subgraph.** A ring of twelve carbons fully covers a ring of six, since they
look alike from every node. A true fragment can also fall short, since its outer nodes have other
neighbors in the larger graph. At depth 1, draft → review → publish has a coverage of 5/6 against
draft → review → publish → notify.

## What's proved
The proofs check the code against core/neighborhoods.stet, which defines a pattern and a raw score
from the graphs alone. These rules hold under every measure, unless they name one.

- **Renumbering nodes or reordering edges never changes a score or a node's contribution,** in the
  query or in an indexed graph, and nor does writing an undirected edge from its other end. A search
  returns the same matches in the same order, in whatever order the graphs were added too.
- **Different patterns never share an internal name, and one pattern never has two,** among an
  index's graphs, and between any of them and a query.
- **Querying can't alter the index,** because the compiler gives `search`, `explain` and `explain_by`
  read-only access.
- **The scores are right.** The raw score is exact. The score matches its [formula](#scores) to 14
  digits, and is 0 only if the raw score is. If you ask for [decimal places](#decimal-places), it's
  rounded as that section says instead, and a search keeps its graphs, their order and raw scores.
- **A score is never over 1, and is 1 just when its formula gives exactly 1.** For overlap and
  coverage, that's also proved to mean what the table above says.
- **A search and an explanation give the same scores** for the same graphs, measure and places.
- **A search returns the best matches, in [order](#scores).** Each is an indexed graph whose raw score
  isn't 0, and none is there twice. Such a graph is only left out if `limit` others rank above it.
- **Scores never rise down a search's matches.** For a cosine with no places, the proof assumes that
  the square root of a larger float is never smaller, which IEEE 754 guarantees.
- **The contributions of the shared patterns add up exactly to the raw score.** Each follows from the
  sizes of the pattern's two lists of nodes. Under overlap and coverage, the raw score plus the
  shortfalls of the missing patterns is exactly the query's [total](#scores).
- **Each node gets its equal part of each of its patterns' contributions.** From `explain`, each
  graph's nodes add up exactly to the raw score.
- **After `add`, the key stands for the given graph,** and every other key's graph is as it was. An
  add is refused just when the key is in use, and then changes nothing. `Graph(labels, edges)` fails
  just when an edge names a missing node.
- **Every call ends, and with its arguments in range, it only panics if a raw score doesn't fit in
  an Int.** That takes a graph whose nodes times `depth + 1` come to over 3 billion, though this
  figure isn't proved. The rules above are about the calls that return, and nothing is proved about
  time or running out of memory.

`stet add` reports one `panic`, two guards and one loop. The panic is that overflow, and the last
rule covers the rest.

## What's only tested
- An explanation lists the right shared and missing patterns in the right order, each with its label,
  depth, nodes, `graph_count` or `shortfall`, and neither renumbering nor `places` changes them. The
  proofs only cover the sums, so they wouldn't notice a wrong list that added up.
- Each node has the right `shared_depth`, and the fractional contributions from `explain_by` add up to
  the raw score as nearly as floats allow.
- An expansion shows a neighborhood that both graphs have, or that the query has if the pattern is
  missing. It marks what it leaves out, and quotes the labels that need it.
- `==` on patterns and explanations gives the right answer, and is quick on large ones.
- A score's last digit is right: an overlap or a coverage is the float that's nearest to its fraction,
  and equally alike graphs get the same score. The assumption about square roots is tested too.
- A rounded score equals the `0.58` that a program writes, for every decimal of up to 6 places. What's
  proved is that it equals `58.0 / 100.0`.
- Places that are out of range are refused.
- `edge`, `arrow` and the defaults work as described, and failures have the right details and words.

Generated graphs compare scores, rankings, shares, shared and missing patterns, and expansions with
a slow model that spells out each neighborhood in full (tests/model.tests). It shares no code with
the definitions that the proofs use, so it checks those too.

## Reference
### Calls
| Call | What it does |
|-|-|
| `Graph(labels, edges)` | Makes a graph, which may mix edges and arrows, and have loops and parallel edges. It can fail with `UnknownNode` |
| `edge(a, b, label = "")`, `arrow(from, to, label = "")` | Makes an `Edge` |
| `Index(depth = 2)` | Makes an empty index whose patterns reach up to `depth` edges from a node |
| `index.add(key, graph)` | Adds a graph, or fails with `DuplicateKey` |
| `index.size()`, `index.has(key)` | Returns the number of graphs, or whether a key is in use |
| `index.search(query, limit = 10, measure = :cosine, places = none)` | Returns up to `limit` matches, each with a `key`, a `score` and a `raw_score` |
| `index.explain(query, key, places = none)` | Returns an `Explanation` of one graph's cosine, or fails with `UnknownKey` |
| `index.explain_by(query, key, measure, places = none)` | Returns a `MeasuredExplanation` of its score by any measure, or fails with `UnknownKey` |
| `pattern.expand(max_lines = 40)` | Writes a shared or missing pattern as an indented tree |

`places` runs from 1 to 6, `max_lines` from 1 up, and `limit` and `depth` from 0 to 2^56. A literal
that's out of range doesn't compile, and **any other such number panics in your own code,** before
the call begins. So check one that comes from outside, as with `Places.of(n) else …`.

Your own claims about these calls can use the terms in terms.stet, as test/user.sh does.

### Scores
A graph's **total** is its number of nodes times `depth + 1`. If the raw score is 0, so is the score.

| Measure | A pattern contributes | The score is | Equal scores go by |
|-|-|-|-|
| `:cosine` | Its count in the query times its count in the graph | `raw(a, b) / sqrt(raw(a, a) * raw(b, b))` | Key |
| `:overlap` | The smaller of those counts | `raw / (query's total + graph's total - raw)` | Key |
| `:coverage` | The smaller of those counts | `raw / query's total` | Fewer nodes, and then key |

A search ranks by exact scores, so of two graphs that get the same float or decimal, the better still
comes first.

### Decimal places
Give `search`, `explain` or `explain_by` a number of `places`, and the score is rounded to the
nearest number with that many. A half goes up. That goes by the exact score, so 23/40 to 2 places is
0.58. But **nothing is rounded up to 1:** to 2 places, 0.996 is 0.99, and to 1 place it's 0.9. A match
whose score rounds to 0 is still returned. Add this to the end of the first example's `main`:

```stet
for found in index.search(propanol, places: 2) { Console.print("{found.key} {found.score}") }

Console.print("{index.explain_by(propanol, "ethanol", :overlap, places: 1).score}")
```
```text
ethanol 0.94
ethanal 0.76
0.8
```

### Explanations
An `Explanation` has both scores, and divides the raw one in three ways:
- `query_nodes` and `graph_nodes` give each node's `contribution`, and its `shared_depth`, which is
  the greatest depth at which the other graph has its pattern, or none if that lacks its label. A
  pattern's contribution is divided equally among a graph's nodes that have it.
- `patterns` lists every shared pattern, with its `depth`, center `label` and `contribution`, the
  `query_nodes` and `graph_nodes` that it's centered on, and the `graph_count` of indexed graphs that
  have it. The most telling come first: the rarest, then the deepest, then the largest contribution.

A `MeasuredExplanation` has the same fields, but a node's `contribution` is a float. It also has
`missing`, which is empty under the cosine. Under overlap and coverage, that lists each pattern that
the query has more often than the graph, even if it's shared too, or no indexed graph has it. Each has
its `depth`, `label`, all of its `query_nodes`, and its `shortfall`, which is the query's count less
the graph's. The shallowest come first, and then the largest shortfall. Add this to `main` too:

```stet
for found in index.search(propanol, measure: :overlap) { Console.print("{found.key} {found.score}") }

for pattern in index.explain_by(propanol, "ethanol", :overlap).missing {
  Console.print("short by {pattern.shortfall} of nodes {pattern.query_nodes}")
  Console.print(pattern.expand())
}
```
```text
ethanol 0.75
ethanal 0.4
short by 1 of nodes [0, 1, 2]
C
short by 1 of nodes [1]
C
  2 x -single- C
```

Two patterns are `==` if they have the same fields and the same whole expansion. Two explanations are
`==` if all of their fields are, with their patterns in the same order. Neither relies on a hash.

In an expansion, `-x->` is an arrow out, `<-x-` an arrow in, `-x-` an undirected edge, and `2 x` means
two equal branches. A node is its neighbors' neighbor, so from depth 2 it appears again under them. A
line that ends in `...` has neighbors that didn't fit in `max_lines`.

### Speed
Adding a graph takes time and memory in proportion to its nodes and edges, times the depth. A search
also takes a step for each indexed graph, and one for each pattern that it shares with the query.
bench/main.stet measured these at depth 3:

| Index | Adding | A search, by any measure | `explain` | `explain_by` overlap or coverage |
|-|-|-|-|-|
| 100,000 graphs of 25 nodes, in about 750 MB | 4 s | 4 ms | 0.1 ms | 0.2 ms |
| One graph of 1,000,000 nodes, against itself | 1 s | 1 s | 6 s | 10 s |

### Comparing
`==` on two explanations compares their patterns one at a time. A pattern's neighborhood is large if
it reaches **a hub**, or if the index is **deep** enough for it to take in much of the graph. So an
explanation keeps a packed copy of the edges that its patterns reach, and two large neighborhoods are
compared as blocks of bytes. For a graph whose labels all differ, against itself by overlap:

| Graph | Making two explanations | Comparing them |
|-|-|-|
| A star of 70,000 nodes, at depth 2 | 0.5 s | 0.2 s |
| A star of 500,000 nodes, at depth 2 | 5 s | 23 s |
| A mesh of 10,000 nodes and 50,000 edges, at depth 8 | 0.3 s | 0.5 s |
| A mesh of 100,000 nodes and 500,000 edges, at depth 8 | 5 s | 53 s |

Comparing is slow in two cases, and both need many different patterns with large neighborhoods.
- **The graph is very large.** Each pattern still reads the bytes, so the time grows with the square
  of the graph's size, as the table shows.
- **The patterns look alike, but their packed edges differ.** Then `==` goes through every branch of
  each neighborhood, which takes 3 s for all the patterns of a star of 10,000 nodes. That can happen
  when you compare patterns one at a time, from explanations whose lists differ. It can also happen
  when two queries are wired differently among nodes that look alike, as a ring of six and two rings
  of three are. It doesn't happen with two whole explanations of one query, even if their indexes
  differ or its edges are reordered.

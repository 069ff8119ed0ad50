// When two patterns or two explanations are equal. test/comparing.sh times it on large ones.
import lookalike { Edge, Graph, Measure, MeasuredExplanation, MissingPattern, SharedPattern, edge }
import random
import ./queries { missing_from }
import ./samples { Depth, index_of, random_graph }

// All that a caller can see of a shared pattern.
fn shared_view(it: SharedPattern) -> Text {
  fields = (it.depth, it.label, it.query_nodes, it.graph_nodes, it.contribution, it.graph_count)
  "{fields} {it.expand(Int.max_value())}"
}

// All that a caller can see of a missing pattern.
fn missing_view(it: MissingPattern) -> Text {
  "{(it.depth, it.label, it.query_nodes, it.shortfall)} {it.expand(Int.max_value())}"
}

fn against_itself(graph: Graph, depth: Size) -> MeasuredExplanation {
  index_of([graph], depth).explain_by(graph, "0", :overlap)
}

test "an explanation may be put together from the patterns of two" {
  first = against_itself(Graph(["a", "b"], [edge(0, 1, "x")]), 1)
  second = against_itself(Graph(["a", "b"], [edge(0, 1, "y")]), 1)
  for why in [first, second] {
    expect why.patterns.map(it => (it.label, it.depth)) == [("a", 1), ("b", 1), ("a", 0), ("b", 0)]
  }

  at = each(0..4)
  var mixed = copy first
  mixed.patterns[at] = second.patterns[at]
  expect (mixed == first) == (first.patterns[at].depth == 0)
}

test "explanations by different measures or places are equal if their fields are" {
  index = index_of([Graph(["a", "a", "a"], [])], 0)
  query = Graph(["a", "a", "a", "a"], [])
  why = index.explain_by(query, "0", :overlap)
  expect why.score == 0.75
  expect why == index.explain_by(query, "0", :coverage)
  expect why == index.explain_by(query, "0", :overlap, places: 2)
  expect why != index.explain_by(query, "0", :overlap, places: 1)
}

// Short labels have a pattern's excerpt tried at once, and long ones only after some of its
// branches.
fn random_label(edit rng: random.Rng, padding: Size) -> Text {
  "{rng.below(3)}" + "_".repeat(padding)
}

fn random_edge(edit rng: random.Rng, size: Size, padding: Size) -> Edge {
  Edge {
    from: rng.below(size),
    to: rng.below(size),
    label: random_label(edit rng, padding),
    is_directed: rng.below(4) == 0,
  }
}

// Makes one small change, or none. Trading two edges' ends often leaves every expansion as it was.
fn changed(graph: Graph, edit rng: random.Rng, padding: Size) -> Graph {
  var labels = copy graph.labels, edges = copy graph.edges
  (one, other) = (rng.below(edges.size), rng.below(edges.size))
  match rng.below(6) {
    0 => labels[rng.below(labels.size)] = random_label(edit rng, padding)
    1 => edges[one].label = random_label(edit rng, padding)
    2 => edges[one].is_directed = not edges[one].is_directed
    3 => edges[one] = random_edge(edit rng, labels.size, padding)
    4 => {
      edges[one].to = graph.edges[other].to
      edges[other].to = graph.edges[one].to
    }
    _ => rng.shuffle(edit edges)
  }

  Graph(labels, edges)
}

fn expect_exact(one: MeasuredExplanation, other: MeasuredExplanation) {
  mine = (one.patterns.map(shared_view), one.missing.map(missing_view))
  theirs = (other.patterns.map(shared_view), other.missing.map(missing_view))
  rest = MeasuredExplanation { ..other, patterns: [], missing: [] }
  expect (one == other)
    == (mine == theirs and MeasuredExplanation { ..one, patterns: [], missing: [] } == rest)

  // A caller may put any pattern in any other's place.
  for at, pattern in one.patterns {
    expect other.patterns.map(it => it == pattern) == theirs.0.map(it => it == mine.0[at])
  }

  for at, pattern in one.missing {
    expect other.missing.map(it => it == pattern) == theirs.1.map(it => it == mine.1[at])
  }
}

test "two explanations are equal just when a caller can't tell them apart" (
  seed: u16,
  depth: Depth,
  measure: Measure,
  has_long_labels: Bool,
) {
  var rng = random.new(seed)
  padding = if has_long_labels { 300 } else { 0 }
  size = 1 + rng.below(10)
  before = Graph(
    List.filled_by(size, _ => random_label(edit rng, padding)),
    List.filled_by(1 + rng.below(size), _ => random_edge(edit rng, size, padding)),
  )

  after = changed(before, edit rng, padding)
  for (first, second) in [(before, after), (before, before), (Graph([], []), Graph([], []))] {
    expect_exact(
      index_of([first], depth).explain_by(before, "0", measure),
      index_of([second], depth).explain_by(after, "0", measure),
    )
  }
}

fn rings(size: Size) -> Graph {
  Graph(List.filled(60, "a"), List.filled_by(60, at => edge(at, at - at % size + (at + 1) % size)))
}

test "different graphs have equal explanations if they look alike from every node" {
  expect against_itself(rings(3), 5) == against_itself(rings(60), 5)
}

test "patterns with the same edges differ if their centers do" {
  one = against_itself(Graph(["a", "b"], [edge(0, 1)]), 1).patterns[0]
  other = against_itself(Graph(["b", "a"], [edge(0, 1)]), 1).patterns[1]
  expect one.query_nodes == other.query_nodes and one.depth == other.depth
  expect one != other
}

test "missing patterns differ at their farthest edge, even if no shallower pattern is missing" {
  // This has all that either path has at depth 1.
  graph = Graph(
    ["a", "b", "a", "b", "c", "b", "d"],
    [edge(0, 1), edge(2, 3), edge(3, 4), edge(2, 5), edge(5, 6)],
  )

  index = index_of([graph], 2)
  one = index.explain_by(Graph(["a", "b", "c"], [edge(0, 1), edge(1, 2)]), "0", :coverage)
  other = index.explain_by(Graph(["a", "b", "d"], [edge(0, 1), edge(1, 2)]), "0", :coverage)
  for why in [one, other] {
    expect why.missing[0].label == "a" and why.missing[0].depth == 2
  }

  expect one.missing[0] != other.missing[0]
}

test "missing patterns are equal just when a caller can't tell them apart" {
  index = index_of([Graph([], []), Graph(["a"], [])], 1)
  queries = [
    Graph(["a", "a"], []),
    Graph(["a", "b"], []),
    Graph(["b", "a"], []),
    Graph(["a", "b"], [edge(0, 1)]),
    Graph(["a", "c"], [edge(0, 1)]),
  ]

  patterns = queries.flat_map(it => missing_from(index, it, "0") + missing_from(index, it, "1"))
  for one in patterns {
    for other in patterns {
      expect (one == other) == (missing_view(one) == missing_view(other))
    }
  }
}

test "patterns that differ only in their contributions aren't equal" {
  graph = Graph(["a", "a"], [])
  index = index_of([graph], 0)
  by_overlap = index.explain_by(graph, "0", :overlap).patterns
  expect by_overlap == index.explain_by(graph, "0", :coverage).patterns
  expect by_overlap != index.explain_by(graph, "0", :cosine).patterns
}

test "a pattern equals itself, whatever else its explanation lists" {
  index = index_of([Graph(["a", "b", "c"], [])], 0)
  with_b = index.explain(Graph(["a", "b"], []), "0").patterns
  with_c = index.explain(Graph(["a", "c"], []), "0").patterns
  expect with_b.filter(it => with_c.has(it)).map(it => it.label) == ["a"]
}

// The graph itself, and those that differ from it in one node or edge.
fn variants(graph: Graph) -> List<Graph> {
  var graphs: List<Graph> = [graph, Graph(graph.labels + ["a"], graph.edges)]
  for node in 0..graph.labels.size {
    var labels = copy graph.labels
    labels[node] = "other"
    graphs.push(Graph(labels, graph.edges))
  }

  for at, it in graph.edges {
    others = graph.edges[..at] + graph.edges[at + 1..]
    graphs.push(Graph(graph.labels, others + [Edge { ..it, label: "other" }]))
    graphs.push(Graph(graph.labels, others + [Edge { ..it, is_directed: not it.is_directed }]))
    graphs.push(Graph(graph.labels, others + [it, it]))
  }

  graphs
}

fn patterns_of(query: Graph, library: [Graph], depth: Size) -> List<SharedPattern> {
  index_of(library, depth).explain(query, "0").patterns
}

test "two patterns are equal just when a caller can't tell them apart" (seed: u16, depth: Depth) {
  var rng = random.new(seed)
  graph = random_graph(edit rng)
  mine = patterns_of(graph, [graph], depth)
  for other in variants(graph) {
    theirs = patterns_of(other, [other], depth)
      + patterns_of(other, [graph], depth)
      + patterns_of(graph, [other], depth)
      + patterns_of(graph, [other, graph], depth)
    for pattern in theirs {
      seen = shared_view(pattern)
      expect mine.map(it => it == pattern) == mine.map(it => shared_view(it) == seen)
    }
  }
}

test "comparing explanations doesn't go through all of their patterns for each one" {
  path =
    Graph(List.filled_by(50_000, node => "{node}"), List.filled_by(49_999, at => edge(at, at + 1)))

  index = index_of([path], 1)
  expect index.explain(path, "0") == index.explain(path, "0")
}

import lookalike { Edge, Graph, SharedPattern, edge }
import random
import ./model
import ./samples { Depth, Library, Sample, index_of, random_graph }

test "rare patterns come first, and then deep ones" {
  ethanol = Graph(["C", "C", "O"], [edge(0, 1), edge(1, 2)])
  ethane = Graph(["C", "C"], [edge(0, 1)])
  propanol = Graph(["C", "C", "C", "O"], [edge(0, 1), edge(1, 2), edge(2, 3)])
  patterns = index_of([ethanol, ethane], 1).explain(propanol, "0").patterns
  expect patterns.map(it => "{it.label} at {it.depth} in {it.graph_count}: {it.contribution}")
    == ["C at 1 in 1: 1", "O at 1 in 1: 1", "O at 0 in 1: 1", "C at 1 in 2: 1", "C at 0 in 2: 6"]
}

test "a pattern's graph count is exact in a large library" {
  graphs = List.filled_by(1000, at => Graph(["a", "a", "{at % 4}"], []))
  patterns = index_of(graphs, 0).explain(graphs[0], "0").patterns
  expect patterns.map(it => (it.label, it.graph_count)) == [("0", 250), ("a", 1000)]
}

test "the listed patterns are just those that are shared, and add up to the raw score" (
  stored: Sample,
  library: Library,
  sample: Sample,
  depth: Depth,
) {
  graphs = [stored.graph()] + library.map(it => it.graph())
  query = sample.graph()
  why = index_of(graphs, depth).explain(query, "0")
  expect why.patterns.sum(it => it.contribution) == model.raw_score(query, graphs[0], depth)
  expect why.patterns.map(it => (it.graph_count, -it.depth, -it.contribution)).is_sorted()

  var listed = Set<Text>()
  for pattern in why.patterns {
    spelled = model.neighborhood(query, pattern.query_nodes[0], pattern.depth)
    is_new = listed.add(spelled)
    expect is_new
    expect pattern.label == query.labels[pattern.query_nodes[0]]
    expect pattern.query_nodes == model.nodes_with(query, spelled, pattern.depth)
    expect pattern.graph_nodes == model.nodes_with(graphs[0], spelled, pattern.depth)
    expect pattern.contribution == pattern.query_nodes.size * pattern.graph_nodes.size
    expect pattern.graph_count == graphs.count(it => model.neighborhoods(it, depth).has(spelled))
  }

  in_query = Set.of(model.neighborhoods(query, depth))
  expect listed == in_query.intersection(Set.of(model.neighborhoods(graphs[0], depth)))
}

test "a pattern equals itself, whatever else its explanation lists" {
  index = index_of([Graph(["a", "b", "c"], [])], 0)
  with_b = index.explain(Graph(["a", "b"], []), "0").patterns
  with_c = index.explain(Graph(["a", "c"], []), "0").patterns
  expect with_b.filter(it => with_c.has(it)).map(it => it.label) == ["a"]
}

test "comparing explanations doesn't go through all of their patterns for each one" {
  path =
    Graph(List.filled_by(50_000, node => "{node}"), List.filled_by(49_999, at => edge(at, at + 1)))

  index = index_of([path], 1)
  expect index.explain(path, "0") == index.explain(path, "0")
}

// The graph itself, and those that differ from it in one node or edge.
fn variants(graph: Graph) -> List<Graph> {
  var graphs: List<Graph> = [graph, Graph(graph.labels + ["a"], graph.edges)]
  for node in 0..graph.labels.size {
    var labels = copy graph.labels
    labels[node] = "other"
    graphs.push(Graph(labels, graph.edges))
  }

  for at, it in graph.edges {
    others = graph.edges[..at] + graph.edges[at + 1..]
    graphs.push(Graph(graph.labels, others + [Edge { ..it, label: "other" }]))
    graphs.push(Graph(graph.labels, others + [Edge { ..it, is_directed: not it.is_directed }]))
    graphs.push(Graph(graph.labels, others + [it, it]))
  }

  graphs
}

test "two patterns are equal just when a caller can't tell them apart" (seed: u16, depth: Depth) {
  var rng = random.new(seed)
  graph = random_graph(edit rng)
  mine = patterns_of(graph, [graph], depth)
  for other in variants(graph) {
    theirs = patterns_of(other, [other], depth)
      + patterns_of(other, [graph], depth)
      + patterns_of(graph, [other], depth)
      + patterns_of(graph, [other, graph], depth)
    for pattern in theirs {
      seen = visible(pattern)
      expect mine.map(it => it == pattern) == mine.map(it => visible(it) == seen)
    }
  }
}

fn patterns_of(query: Graph, library: [Graph], depth: Size) -> List<SharedPattern> {
  index_of(library, depth).explain(query, "0").patterns
}

fn visible(pattern: SharedPattern) -> Text {
  fields = (pattern.depth, pattern.query_nodes, pattern.graph_nodes, pattern.graph_count)
  "{fields} {pattern.expand(Int.max_value())}"
}

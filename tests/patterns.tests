// Which shared patterns an explanation lists, and in what order.
import lookalike { Graph, Measure, SharedPattern, edge }
import ./model
import ./samples { Depth, Library, Sample, index_of }

test "rare patterns come first, and then deep ones" {
  ethanol = Graph(["C", "C", "O"], [edge(0, 1), edge(1, 2)])
  ethane = Graph(["C", "C"], [edge(0, 1)])
  propanol = Graph(["C", "C", "C", "O"], [edge(0, 1), edge(1, 2), edge(2, 3)])
  patterns = index_of([ethanol, ethane], 1).explain(propanol, "0").patterns
  expect patterns.map(it => "{it.label} at {it.depth} in {it.graph_count}: {it.contribution}")
    == ["C at 1 in 1: 1", "O at 1 in 1: 1", "O at 0 in 1: 1", "C at 1 in 2: 1", "C at 0 in 2: 6"]
}

test "a pattern's graph count is exact in a large library" {
  graphs = List.filled_by(1000, at => Graph(["a", "a", "{at % 4}"], []))
  patterns = index_of(graphs, 0).explain(graphs[0], "0").patterns
  expect patterns.map(it => (it.label, it.graph_count)) == [("0", 250), ("a", 1000)]
}

test "the listed patterns are just those that are shared, and add up to the raw score" (
  stored: Sample,
  library: Library,
  sample: Sample,
  depth: Depth,
) {
  graphs = [stored.graph()] + library.map(it => it.graph())
  query = sample.graph()
  why = index_of(graphs, depth).explain(query, "0")
  expect why.patterns.sum(it => it.contribution) == model.raw_score(query, graphs[0], depth)
  expect why.patterns.map(it => (it.graph_count, -it.depth, -it.contribution)).is_sorted()

  var listed = Set<Text>()
  for pattern in why.patterns {
    spelled = model.neighborhood(query, pattern.query_nodes[0], pattern.depth)
    is_new = listed.add(spelled)
    expect is_new
    expect pattern.label == query.labels[pattern.query_nodes[0]]
    expect pattern.query_nodes == model.nodes_with(query, spelled, pattern.depth)
    expect pattern.graph_nodes == model.nodes_with(graphs[0], spelled, pattern.depth)
    expect pattern.contribution == pattern.query_nodes.size * pattern.graph_nodes.size
    expect pattern.graph_count == graphs.count(it => model.neighborhoods(it, depth).has(spelled))
  }

  in_query = Set.of(model.neighborhoods(query, depth))
  expect listed == in_query.intersection(Set.of(model.neighborhoods(graphs[0], depth)))
}

test "the measure's own contributions decide the order" {
  graph = Graph(["a", "a", "a", "a", "a", "b", "b"], [])
  query = Graph(["a", "b", "b"], [])
  index = index_of([graph], 0)
  expect index.explain_by(query, "0", :cosine).patterns.map(it => it.label) == ["a", "b"]
  expect index.explain_by(query, "0", each(:overlap, :coverage)).patterns.map(it => it.label)
    == ["b", "a"]
}

fn all_but_contribution(it: SharedPattern) -> Text {
  "{(it.depth, it.label, it.query_nodes, it.graph_nodes, it.graph_count)} {it.expand()}"
}

test "the shared patterns are the cosine's, and each contributes its smaller count" (
  stored: Sample,
  library: Library,
  query: Sample,
  depth: Depth,
) {
  index = index_of([stored.graph()] + library.map(it => it.graph()), depth)
  plain = index.explain(query.graph(), "0").patterns
  for measure in [Measure.overlap, :coverage] {
    patterns = index.explain_by(query.graph(), "0", measure).patterns
    expect patterns.map(it => (it.graph_count, -it.depth, -it.contribution)).is_sorted()
    expect patterns.all(it => it.contribution == min(it.query_nodes.size, it.graph_nodes.size))
    expect patterns.map(all_but_contribution).sorted() == plain.map(all_but_contribution).sorted()
  }
}

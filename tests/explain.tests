import lookalike { Graph, NodeShare, UnknownKey, arrow, edge }
import ./model
import ./samples { Depth, Library, Sample, index_of }

test "each node says how far the resemblance reaches" {
  ethanol = Graph(["C", "C", "O"], [edge(0, 1), edge(1, 2)])
  ethylamine = Graph(["C", "C", "N"], [edge(0, 1), edge(1, 2)])
  expect index_of([ethanol], 2).explain(ethylamine, "0").query_nodes == [
    NodeShare { shared_depth: 1, contribution: 3 },
    NodeShare { shared_depth: 0, contribution: 2 },
    NodeShare { shared_depth: none, contribution: 0 },
  ]
}

fn path_to(last_label: Str) -> Graph {
  Graph(
    List.filled_by(12, node => if node == 11 { last_label } else { "C" }),
    List.filled_by(11, at => arrow(at, at + 1)),
  )
}

test "in a deep index, the resemblance reaches up to the first difference" {
  why = index_of([path_to("O")], 20).explain(path_to("N"), "0")
  expect why.query_nodes.map(it => it.shared_depth else -1) == List.filled_by(12, node => 10 - node)
}

test "adding to a copy of an index changes neither the original nor an earlier explanation" {
  graph = Graph(["a", "b"], [])
  original = index_of([graph], 0)
  var grown = copy original
  kept = grown.explain(graph, "0")
  grown.add("1", Graph(["a"], []))

  expect kept.patterns.map(it => (it.label, it.graph_count)) == [("a", 1), ("b", 1)]
  expect grown.explain(graph, "0").patterns.map(it => (it.label, it.graph_count))
    == [("b", 1), ("a", 2)]
  expect original.size() == 1 and original.explain(graph, "0") == kept
}

test "an unknown key is refused" {
  expect index_of([Graph(["a"], [])], 2).explain(Graph([], []), "1") fails UnknownKey { key: "1" }
}

test "an explanation has the scores that a search gives" (
  library: Library,
  sample: Sample,
  depth: Depth,
) {
  index = index_of(library.map(it => it.graph()), depth)
  matches = index.search(sample.graph())
  for at in 0..library.size {
    why = index.explain(sample.graph(), "{at}")
    found = matches.first_where(it => it.key == "{at}")
    expect why.raw_score == (found?.raw_score else 0) and why.score == (found?.score else 0.0)
    expect why.query_nodes.sum(it => it.contribution) == why.raw_score
    expect why.graph_nodes.sum(it => it.contribution) == why.raw_score
  }
}

fn model_shares(graph: Graph, other: Graph, depth: Size) -> List<NodeShare> {
  others = model.neighborhoods(other, depth)
  List.filled_by(graph.labels.size, node => {
    counts = List.filled_by(depth + 1, level => {
      others.count(it => it == model.neighborhood(graph, node, level))
    })

    NodeShare { shared_depth: counts.find_last_where(it => it > 0), contribution: counts.sum() }
  })
}

test "the nodes' shares agree with the model" (stored: Sample, query: Sample, depth: Depth) {
  why = index_of([stored.graph()], depth).explain(query.graph(), "0")
  expect why.query_nodes == model_shares(query.graph(), stored.graph(), depth)
  expect why.graph_nodes == model_shares(stored.graph(), query.graph(), depth)
}

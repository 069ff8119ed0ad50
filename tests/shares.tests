// Each node's share of an explanation.
import lookalike { Graph, Measure, MeasuredShare, NodeShare, arrow, edge }
import ./examples { molecules, propanol }
import ./model
import ./samples { Depth, Sample, index_of }

test "each node says how far the resemblance reaches" {
  ethanol = Graph(["C", "C", "O"], [edge(0, 1), edge(1, 2)])
  ethylamine = Graph(["C", "C", "N"], [edge(0, 1), edge(1, 2)])
  expect index_of([ethanol], 2).explain(ethylamine, "0").query_nodes == [
    NodeShare { shared_depth: 1, contribution: 3 },
    NodeShare { shared_depth: 0, contribution: 2 },
    NodeShare { shared_depth: none, contribution: 0 },
  ]
}

fn path_to(last_label: Str) -> Graph {
  Graph(
    List.filled_by(12, node => if node == 11 { last_label } else { "C" }),
    List.filled_by(11, at => arrow(at, at + 1)),
  )
}

test "in a deep index, the resemblance reaches up to the first difference" {
  why = index_of([path_to("O")], 20).explain(path_to("N"), "0")
  expect why.query_nodes.map(it => it.shared_depth else -1) == List.filled_by(12, node => 10 - node)
}

fn model_cosine_shares(graph: Graph, other: Graph, depth: Size) -> List<NodeShare> {
  others = model.neighborhoods(other, depth)
  List.filled_by(graph.labels.size, node => {
    counts = List.filled_by(depth + 1, level => {
      others.count(it => it == model.neighborhood(graph, node, level))
    })

    NodeShare { shared_depth: counts.find_last_where(it => it > 0), contribution: counts.sum() }
  })
}

test "the nodes' shares of a cosine agree with the model" (
  stored: Sample,
  query: Sample,
  depth: Depth,
) {
  why = index_of([stored.graph()], depth).explain(query.graph(), "0")
  expect why.query_nodes == model_cosine_shares(query.graph(), stored.graph(), depth)
  expect why.graph_nodes == model_cosine_shares(stored.graph(), query.graph(), depth)
}

fn expect_shares(shares: [MeasuredShare], expected: [(Size?, F64)]) {
  expect shares.map(it => it.shared_depth) == expected.map(it => it.0)
  for node, share in shares { expect (share.contribution - expected[node].1).abs() < 1e-14 }
}

test "a pattern's contribution is divided among the nodes that have it" {
  why = molecules().explain_by(propanol(), "ethanol", :overlap)
  expect why.score == 0.75 and why.raw_score == 6
  expect why.patterns.map(it => "{it.label} at {it.depth}: {it.contribution}")
    == ["C at 1: 1", "O at 1: 1", "C at 1: 1", "C at 0: 2", "O at 0: 1"]
  expect_shares(why.query_nodes, [(1, 5.0 / 3.0), (0, 2.0 / 3.0), (1, 5.0 / 3.0), (1, 2.0)])
  expect_shares(why.graph_nodes, [(1, 2.0), (1, 2.0), (1, 2.0)])
}

fn model_fractional_shares(graph: Graph, other: Graph, depth: Size) -> List<(Size?, F64)> {
  mine = model.counts(graph, depth)
  theirs = model.counts(other, depth)
  List.filled_by(graph.labels.size, node => {
    patterns = List.filled_by(depth + 1, level => model.neighborhood(graph, node, level))
    var contribution = 0.0
    for it in patterns {
      contribution += F64(min(mine[it], theirs.get(it) else 0)) / F64(mine[it])
    }

    (patterns.find_last_where(it => theirs.has(it)), contribution)
  })
}

test "the nodes' shares of an overlap or a coverage agree with the model" (
  stored: Sample,
  query: Sample,
  depth: Depth,
) {
  for measure in [Measure.overlap, :coverage] {
    why = index_of([stored.graph()], depth).explain_by(query.graph(), "0", measure)
    expect_shares(why.query_nodes, model_fractional_shares(query.graph(), stored.graph(), depth))
    expect_shares(why.graph_nodes, model_fractional_shares(stored.graph(), query.graph(), depth))
  }
}

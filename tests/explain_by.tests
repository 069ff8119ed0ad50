// Explanations under a chosen measure.
import lookalike { Graph, Measure, MeasuredShare, SharedPattern, UnknownKey }
import ./examples { molecules, propanol, publishing, workflows }
import ./model
import ./samples { Depth, Library, Sample, index_of }

fn expect_shares(shares: [MeasuredShare], expected: [(Size?, F64)]) {
  expect shares.map(it => it.shared_depth) == expected.map(it => it.0)
  for node, share in shares { expect (share.contribution - expected[node].1).abs() < 1e-14 }
}

test "a pattern's contribution is divided among the nodes that have it" {
  why = molecules().explain_by(propanol(), "ethanol", :overlap)
  expect why.score == 0.75 and why.raw_score == 6
  expect why.patterns.map(it => "{it.label} at {it.depth}: {it.contribution}")
    == ["C at 1: 1", "O at 1: 1", "C at 1: 1", "C at 0: 2", "O at 0: 1"]
  expect_shares(why.query_nodes, [(1, 5.0 / 3.0), (0, 2.0 / 3.0), (1, 5.0 / 3.0), (1, 2.0)])
  expect_shares(why.graph_nodes, [(1, 2.0), (1, 2.0), (1, 2.0)])
}

test "the measure's own contributions decide the order" {
  graph = Graph(["a", "a", "a", "a", "a", "b", "b"], [])
  query = Graph(["a", "b", "b"], [])
  index = index_of([graph], 0)
  expect index.explain_by(query, "0", :cosine).patterns.map(it => it.label) == ["a", "b"]
  expect index.explain_by(query, "0", each(:overlap, :coverage)).patterns.map(it => it.label)
    == ["b", "a"]
}

test "an empty graph scores 0, and an unknown key is refused" {
  var index = workflows()
  index.add("none", Graph([], []))
  measure = each(Measure.all)
  for (query, key) in [(Graph([], []), "long"), (Graph([], []), "none"), (publishing(), "none")] {
    why = index.explain_by(query, key, measure)
    expect why.score == 0.0 and why.raw_score == 0 and why.patterns == []
  }

  expect index.explain_by(publishing(), "short", measure) fails UnknownKey { key: "short" }
}

test "an explanation has the scores that a search gives, and its parts add up" (
  library: Library,
  sample: Sample,
  depth: Depth,
  measure: Measure,
) {
  index = index_of(library.map(it => it.graph()), depth)
  matches = index.search(sample.graph(), measure: measure)
  for at in 0..library.size {
    why = index.explain_by(sample.graph(), "{at}", measure)
    found = matches.first_where(it => it.key == "{at}")
    expect why.raw_score == (found?.raw_score else 0) and why.score == (found?.score else 0.0)
    expect why.patterns.sum(it => it.contribution) == why.raw_score
    for shares in [why.query_nodes, why.graph_nodes] {
      var total = 0.0
      for share in shares { total += share.contribution }
      expect (total - F64(why.raw_score)).abs() < 1e-13
    }
  }
}

test "by the cosine, it says what `explain` does" (stored: Sample, query: Sample, depth: Depth) {
  index = index_of([stored.graph()], depth)
  plain = index.explain(query.graph(), "0")
  why = index.explain_by(query.graph(), "0", :cosine)
  expect (why.score, why.raw_score, why.patterns) == (plain.score, plain.raw_score, plain.patterns)
  expect (why.query_nodes + why.graph_nodes).map(it => (it.shared_depth, it.contribution))
    == (plain.query_nodes + plain.graph_nodes).map(it => (it.shared_depth, F64(it.contribution)))
}

fn model_shares(graph: Graph, other: Graph, depth: Size) -> List<(Size?, F64)> {
  mine = model.counts(graph, depth)
  theirs = model.counts(other, depth)
  List.filled_by(graph.labels.size, node => {
    patterns = List.filled_by(depth + 1, level => model.neighborhood(graph, node, level))
    var contribution = 0.0
    for it in patterns {
      contribution += F64(min(mine[it], theirs.get(it) else 0)) / F64(mine[it])
    }

    (patterns.find_last_where(it => theirs.has(it)), contribution)
  })
}

test "the nodes' shares agree with the model" (stored: Sample, query: Sample, depth: Depth) {
  for measure in [Measure.overlap, :coverage] {
    why = index_of([stored.graph()], depth).explain_by(query.graph(), "0", measure)
    expect_shares(why.query_nodes, model_shares(query.graph(), stored.graph(), depth))
    expect_shares(why.graph_nodes, model_shares(stored.graph(), query.graph(), depth))
  }
}

test "the shared patterns are the cosine's, and each contributes its smaller count" (
  stored: Sample,
  library: Library,
  query: Sample,
  depth: Depth,
) {
  index = index_of([stored.graph()] + library.map(it => it.graph()), depth)
  plain = index.explain(query.graph(), "0").patterns
  for measure in [Measure.overlap, :coverage] {
    patterns = index.explain_by(query.graph(), "0", measure).patterns
    expect patterns.map(it => (it.graph_count, -it.depth, -it.contribution)).is_sorted()
    expect patterns.all(it => it.contribution == min(it.query_nodes.size, it.graph_nodes.size))
    expect patterns.map(described).sorted() == plain.map(described).sorted()
  }
}

fn described(it: SharedPattern) -> Text {
  "{(it.depth, it.label, it.query_nodes, it.graph_nodes, it.graph_count)} {it.expand()}"
}

// An explanation as a whole: its scores, and when it's refused.
import lookalike { Graph, Measure, UnknownKey }
import ./examples { publishing, workflows }
import ./samples { Depth, Library, Sample, index_of }

test "adding to a copy of an index changes neither the original nor an earlier explanation" {
  graph = Graph(["a", "b"], [])
  original = index_of([graph], 0)
  var grown = copy original
  kept = grown.explain(graph, "0")
  grown.add("1", Graph(["a"], []))

  expect kept.patterns.map(it => (it.label, it.graph_count)) == [("a", 1), ("b", 1)]
  expect grown.explain(graph, "0").patterns.map(it => (it.label, it.graph_count))
    == [("b", 1), ("a", 2)]
  expect original.size() == 1 and original.explain(graph, "0") == kept
}

test "an unknown key is refused" {
  expect index_of([Graph(["a"], [])], 2).explain(Graph([], []), "1") fails UnknownKey { key: "1" }
}

test "an explanation has the scores that a search gives" (
  library: Library,
  sample: Sample,
  depth: Depth,
) {
  index = index_of(library.map(it => it.graph()), depth)
  matches = index.search(sample.graph())
  for at in 0..library.size {
    why = index.explain(sample.graph(), "{at}")
    found = matches.first_where(it => it.key == "{at}")
    expect why.raw_score == (found?.raw_score else 0) and why.score == (found?.score else 0.0)
    expect why.query_nodes.sum(it => it.contribution) == why.raw_score
    expect why.graph_nodes.sum(it => it.contribution) == why.raw_score
  }
}

test "by any measure, an explanation has the scores that a search gives, and its parts add up" (
  library: Library,
  sample: Sample,
  depth: Depth,
  measure: Measure,
) {
  index = index_of(library.map(it => it.graph()), depth)
  matches = index.search(sample.graph(), measure: measure)
  for at in 0..library.size {
    why = index.explain_by(sample.graph(), "{at}", measure)
    found = matches.first_where(it => it.key == "{at}")
    expect why.raw_score == (found?.raw_score else 0) and why.score == (found?.score else 0.0)
    expect why.patterns.sum(it => it.contribution) == why.raw_score
    for shares in [why.query_nodes, why.graph_nodes] {
      var total = 0.0
      for share in shares { total += share.contribution }
      expect (total - F64(why.raw_score)).abs() < 1e-13
    }
  }
}

test "by the cosine, `explain_by` says what `explain` does" (
  stored: Sample,
  query: Sample,
  depth: Depth,
) {
  index = index_of([stored.graph()], depth)
  plain = index.explain(query.graph(), "0")
  why = index.explain_by(query.graph(), "0", :cosine)
  expect (why.score, why.raw_score, why.patterns) == (plain.score, plain.raw_score, plain.patterns)
  expect (why.query_nodes + why.graph_nodes).map(it => (it.shared_depth, it.contribution))
    == (plain.query_nodes + plain.graph_nodes).map(it => (it.shared_depth, F64(it.contribution)))
}

test "an empty graph scores 0, and an unknown key is refused" {
  var index = workflows()
  index.add("none", Graph([], []))
  measure = each(Measure.all)
  for (query, key) in [(Graph([], []), "long"), (Graph([], []), "none"), (publishing(), "none")] {
    why = index.explain_by(query, key, measure)
    expect why.score == 0.0 and why.raw_score == 0 and why.patterns == []
  }

  expect index.explain_by(publishing(), "short", measure) fails UnknownKey { key: "short" }
}

// The patterns that a query has more often than a graph does.
import lookalike { Graph, Measure, MissingPattern, edge }
import ./examples { molecules, propanol, publishing, sealing, workflows }
import ./model
import ./queries { missing_from }
import ./samples { Depth, Library, Sample, index_of }

fn summary(it: MissingPattern) -> Text {
  "{it.label} at {it.depth} on {it.query_nodes}: {it.shortfall}"
}

test "a pattern can be both shared and missing" {
  found = missing_from(molecules(), propanol(), "ethanol")
  expect found.map(summary) == ["C at 0 on [0, 1, 2]: 1", "C at 1 on [1]: 1"]
  expect found[1].expand() == "C\n  2 x -single- C"
  expect found[1].expand(1) == "C ..."
}

test "a fragment's outer node is missing, since it has other neighbors in the whole" {
  found = missing_from(workflows(), publishing(), "long")
  expect found.map(summary) == ["publish at 1 on [2]: 1"]
  expect found[0].expand() == "publish\n  <-- review"
}

test "patterns that no indexed graph has are listed, and then forgotten" {
  index = workflows()
  measure = each(:overlap, Measure.coverage)
  matches = index.search(publishing(), measure: measure)
  before = index.explain_by(publishing(), "long", measure)

  why = index.explain_by(sealing(), "long", measure)
  expect why.score == 0.0 and why.raw_score == 0 and why.patterns == []
  expect why.missing.map(summary) == [
    "seal at 0 on [1, 2]: 2",
    "sign at 0 on [0]: 1",
    "seal at 1 on [1, 2]: 2",
    "sign at 1 on [0]: 1",
  ]

  expect index.search(publishing(), measure: measure) == matches
  expect index.explain_by(publishing(), "long", measure) == before
  expect why.missing[3].expand() == "sign\n  2 x --> seal"
}

test "an empty query misses nothing, and an empty graph lacks everything" {
  var index = workflows()
  index.add("none", Graph([], []))
  expect missing_from(index, Graph([], []), each("long", "none")) == []
  expect missing_from(index, publishing(), "none").map(it => it.shortfall) == [1, 1, 1, 1, 1, 1]
}

test "equal shortfalls go by labels and structure, whether or not the index knows them" {
  query = Graph(["c", "b", "a", "b"], [edge(0, 1), edge(3, 2, "new")])
  index = index_of([Graph([], []), Graph(each(["c", "b"], ["b", "a"]), [edge(0, 1)])], 1)
  expect missing_from(index, query, "0").map(it => it.expand())
    == ["b", "a", "c", "a\n  -new- b", "b\n  -- c", "b\n  -new- a", "c\n  -- b"]
}

test "the missing patterns agree with the model, and make up the query's total" (
  stored: Sample,
  library: Library,
  sample: Sample,
  depth: Depth,
) {
  query = sample.graph()
  index = index_of([stored.graph()] + library.map(it => it.graph()), depth)
  found = missing_from(index, query, "0")
  expect found.map(it => (it.depth, -it.shortfall, it.label)).is_sorted()
  expect index.explain_by(query, "0", :coverage).raw_score + found.sum(it => it.shortfall)
    == query.labels.size * (depth + 1)

  theirs = model.counts(stored.graph(), depth)
  expected = model.counts(query, depth)
    .map((pattern, count) => (pattern, count - (theirs.get(pattern) else 0)))
    .filter(it => it.1 > 0)
  listed = found.map(it => (model.neighborhood(query, it.query_nodes[0], it.depth), it.shortfall))
  expect listed.sorted() == expected.sorted()
  for at, pattern in found {
    expect pattern.label == query.labels[pattern.query_nodes[0]]
    expect pattern.query_nodes == model.nodes_with(query, listed[at].0, pattern.depth)
  }
}

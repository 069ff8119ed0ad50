// Labels and keys are compared byte for byte.
import lookalike { Graph, Index, Match, arrow, edge }
import ./model
import ./samples { index_of }

// Texts that a folding of case, Unicode forms, spaces or numbers would confuse, in byte order.
const spellings: List<Text> = [
  "",
  " ",
  " a",
  "01",
  "1",
  "10",
  "2",
  "A",
  "B",
  "_",
  "a",
  "a\u{0}",
  "a ",
  "b",
  "e\u{301}",
  "É",
  "é",
]

expect spellings.is_sorted()

test "a node's label only matches the same bytes" {
  graphs = spellings.map(label => Graph([label], []))
  at = each(0..spellings.size)
  expect index_of(graphs, 1).search(graphs[at]) == [Match { key: "{at}", score: 1.0, raw_score: 2 }]
}

test "an edge's label only matches the same bytes" {
  is_directed = each(false, true)
  graphs = spellings.map(
    label => Graph(["x", "y"], [if is_directed { arrow(0, 1, label) } else { edge(0, 1, label) }])
  )
  at = each(0..spellings.size)
  matches = index_of(graphs, 1).search(graphs[at], limit: graphs.size)
  expect matches[0] == Match { key: "{at}", score: 1.0, raw_score: 4 }
  expect matches[1..].map(it => it.raw_score) == List.filled(graphs.size - 1, 2)
}

test "any labels at all are scored as the model scores them" (one: Text, other: Text) {
  stored = Graph([one, other, one], [edge(0, 1, one), edge(1, 2, other)])
  query = Graph([other, one, one], [edge(0, 1, one), edge(0, 2, one)])
  expect index_of([stored], 2).explain(query, "0").raw_score == model.raw_score(query, stored, 2)
}

test "keys only match the same bytes, and ties are in the order of those bytes" {
  graph = Graph(["x"], [])
  var index = Index()
  for key in each(spellings, spellings.reversed()) {
    expect not index.has(key)
    index.add(key, graph)
  }

  for limit in 0..=spellings.size {
    expect index.search(graph, limit).map(it => it.key) == spellings.first_items(limit)
  }
}

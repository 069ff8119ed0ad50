import cores
import ./tests/samples { Depth, Library, Sample, index_of }

test "querying never alters the index" (library: Library, queries: Library, depth: Depth) {
  graphs = library.map(it => it.graph())
  index = index_of(graphs, depth)
  for query in queries {
    for found in index.search(query.graph()) { _ = index.explain(query.graph(), found.key) }
  }

  expect index == index_of(graphs, depth)
}

test "a graph that's added after a search can be found by the same query" (sample: Sample) {
  query = sample.graph()
  var index = index_of([Graph(["other"], [])], 2)
  expect index.search(query) == []
  index.add("new", query)
  expect index.search(query).map(it => it.score) == if query.labels.is_empty() { [] } else { [1.0] }
}

test "queries at the same time don't affect each other" (library: Library, queries: Library) {
  index = index_of(library.map(it => it.graph()), 2)
  graphs = queries.map(it => it.graph())
  expect cores.map(graphs, query => index.search(query)) == graphs.map(it => index.search(it))
}

expect "{DuplicateKey { key: "a" }}" == `the index already has a graph under the key "a"`
expect "{UnknownKey { key: "a" }}" == `the index has no graph under the key "a"`

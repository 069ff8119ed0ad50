import cores
import ./tests/samples { Depth, Library, Sample, index_of }

// All that an index stores. Code can't compare whole ones, since their graphs are only for proofs.
fn Index.contents(self) -> (Size, Vocabulary, List<(Text, List<Name>, Int)>, Postings) {
  Index { depth, vocabulary, entries, postings } = self
  (depth, vocabulary, entries.map((key, entry) => (key, entry.names, entry.self_score)), postings)
}

test "querying never alters the index" (library: Library, queries: Library, depth: Depth) {
  graphs = library.map(it => it.graph())
  index = index_of(graphs, depth)
  for query in queries {
    for found in index.search(query.graph()) { _ = index.explain(query.graph(), found.key) }
    for measure in Measure.all {
      _ = index.search(query.graph(), measure: measure)
      for at in 0..graphs.size { _ = index.explain_by(query.graph(), "{at}", measure) }
    }
  }

  expect index.contents() == index_of(graphs, depth).contents()
}

test "a graph that's added after a search can be found by the same query" (sample: Sample) {
  query = sample.graph()
  var index = index_of([Graph(["other"], [])], 2)
  expect index.search(query) == []
  index.add("new", query)
  expect index.search(query).map(it => it.score) == if query.labels.is_empty() { [] } else { [1.0] }
}

test "queries at the same time don't affect each other" (library: Library, queries: Library) {
  index = index_of(library.map(it => it.graph()), 2)
  graphs = queries.map(it => it.graph())
  expect cores.map(graphs, query => index.search(query)) == graphs.map(it => index.search(it))
}

test "nor do explanations that name new patterns" (stored: Sample, queries: Library) {
  index = index_of([stored.graph()], 2)
  graphs = queries.map(it => it.graph())
  expect cores.map(graphs, query => index.explain_by(query, "0", :coverage))
    == graphs.map(it => index.explain_by(it, "0", :coverage))
}

expect "{DuplicateKey { key: "a" }}" == `the index already has a graph under the key "a"`
expect "{UnknownKey { key: "a" }}" == `the index has no graph under the key "a"`

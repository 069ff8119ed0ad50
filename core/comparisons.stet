// What an explanation is made from.

import ./graphs { Graph }
import ./parts { can_be_explained }
import ./postings { Postings }
import ./vocabularies { Name, Vocabulary }

// A query and one indexed graph, with the parts of the index that it takes to explain their score.
pub data Comparison {
  query: read Graph,
  // Each graph's names, as `relabel` returns them.
  query_names: [Name],
  graph_names: [Name],
  depth: Size,
  known: read Vocabulary,
  postings: read Postings,
}

// Whether its fields belong together.
pub spec fn Comparison.is_valid(self) -> Bool {
  can_be_explained(@query_names, @graph_names, @depth, @known.list())
    and @query_names.size / (@depth + 1) == @query.labels.size
    and every name in @graph_names { @postings.has(name) }
}

// The terms in which the calls' claims are written. Callers' own claims use them too, so each `pub`
// one is part of the package's interface.

part of lookalike

// The graph that was added under a key. The index keeps only its names, so this is just for claims.
pub spec fn Index.graph(self, key: Str) -> Graph? {
  entry = try @entries.get(key)
  entry.graph
}

// Whether these are two graphs' scores. Nothing in this depends on an index.
pub spec fn are_scores_to_places(
  measure: Measure,
  score: F64,
  raw: Int,
  query: Graph,
  graph: Graph,
  depth: Int,
  places: Places?,
) -> Bool {
  raw == raw_score_by(measure, query, graph, depth)
    and is_score(
      measure,
      score,
      raw,
      self_score_by(measure, query, depth),
      self_score_by(measure, graph, depth),
      places,
    )
}

// The score that a search or an explanation gives these graphs.
pub spec fn score_to_places(
  measure: Measure,
  query: Graph,
  graph: Graph,
  depth: Int,
  places: Places?,
) -> F64 {
  reported_score(
    measure,
    raw_score_by(measure, query, graph, depth),
    self_score_by(measure, query, depth),
    self_score_by(measure, graph, depth),
    places,
  )
}

// Whether the graph under `key` has a higher exact score than the one under `other_key`, or else
// has the same and wins the tie.
pub spec fn Index.ranks_above_by(
  self,
  measure: Measure,
  query: Graph,
  key: Str,
  other_key: Str,
) -> Bool {
  total = query.labels.size * (@depth + 1)
  @rank(measure, query, key).is_above(@rank(measure, query, other_key), measure, total)
}

// A key that isn't in use shares nothing.
spec fn Index.rank(self, measure: Measure, query: Graph, key: Str) -> Rank {
  graph = @graph(key) else return Rank { key, raw_score: 0, self_score: 0 }
  Rank {
    key,
    raw_score: raw_score_by(measure, query, graph, @depth),
    self_score: self_score_by(measure, graph, @depth),
  }
}

// Whether no match has a higher score than one before it.
pub spec fn never_rise(matches: [Match]) -> Bool {
  every at, later in matches {
    every found in matches[..at] { found.score >= later.score }
  }
}

// Whether each of a graph's nodes has its contribution to the cosine's raw score. Nothing in this
// depends on an index.
pub spec fn are_shares(shares: [NodeShare], graph: Graph, other: Graph, depth: Int) -> Bool {
  shares.size == graph.labels.size
    and every node, share in shares { share.contribution == node_pairs(graph, node, other, depth) }
}

// Whether each of a graph's nodes has its contribution by a measure, down to a float's last bit.
pub spec fn are_shares_by(
  measure: Measure,
  shares: [MeasuredShare],
  graph: Graph,
  other: Graph,
  depth: Int,
) -> Bool {
  shares.size == graph.labels.size and every node, share in shares {
    identical(share.contribution, node_contribution(measure, graph, node, other, depth))
  }
}

// No two of the indexed graphs use one name for different patterns, or two names for one.
pub proof fn stored_names_are_exact(index: Index, one_key: Str, other_key: Str) {
  require index.has(one_key), index.has(other_key)

  spec one = index.entries[one_key]
  spec other = index.entries[other_key]
  claim names_are_exact(one.names, one.graph, other.names, other.graph, index.depth)

  namings_are_exact(
    one.names,
    one.graph,
    other.names,
    other.graph,
    index.depth,
    index.vocabulary.list(),
  )
}

// The package itself doesn't use the five shorthands below, but they must stay for callers' claims.
// test/user.sh proves a program that uses each of them.

// Whether these are two graphs' scores by a measure, with no decimal places.
pub spec fn are_scores_by(
  measure: Measure,
  score: F64,
  raw: Int,
  query: Graph,
  graph: Graph,
  depth: Int,
) -> Bool {
  are_scores_to_places(measure, score, raw, query, graph, depth, none)
}

// Two graphs' score by a measure, with no decimal places.
pub spec fn score_by(measure: Measure, query: Graph, graph: Graph, depth: Int) -> F64 {
  score_to_places(measure, query, graph, depth, none)
}

// Whether these are two graphs' scores by the cosine, with no decimal places.
pub spec fn are_scores(score: F64, raw: Int, query: Graph, graph: Graph, depth: Int) -> Bool {
  are_scores_by(:cosine, score, raw, query, graph, depth)
}

// Two graphs' cosine, with no decimal places.
pub spec fn score_of(query: Graph, graph: Graph, depth: Int) -> F64 {
  score_by(:cosine, query, graph, depth)
}

// Whether a search by the cosine puts the graph under `key` before the one under `other_key`.
pub spec fn Index.ranks_above(self, query: Graph, key: Str, other_key: Str) -> Bool {
  @ranks_above_by(:cosine, query, key, other_key)
}

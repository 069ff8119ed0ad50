// Shorthands for asking an index.
import lookalike { Graph, Index, Measure, MissingPattern, Places }

// It also checks that overlap and coverage miss the same patterns, and that the cosine misses none.
pub fn missing_from(index: Index, query: Graph, key: Str) -> List<MissingPattern> {
  found = index.explain_by(query, key, :coverage).missing
  expect index.explain_by(query, key, :overlap).missing == found
  expect index.explain_by(query, key, :cosine).missing == []
  found
}

// Each match's key, score and raw score.
pub fn found(
  index: Index,
  query: Graph,
  measure: Measure,
  places: Places? = none,
) -> List<(Text, F64, Int)> {
  index.search(query, measure: measure, places: places).map(it => (it.key, it.score, it.raw_score))
}

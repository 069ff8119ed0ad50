// Shorthands for asking an index.
import lookalike { Graph, Index, MissingPattern }

// It also checks that overlap and coverage miss the same patterns, and that the cosine misses none.
pub fn missing_from(index: Index, query: Graph, key: Str) -> List<MissingPattern> {
  found = index.explain_by(query, key, :coverage).missing
  expect index.explain_by(query, key, :overlap).missing == found
  expect index.explain_by(query, key, :cosine).missing == []
  found
}

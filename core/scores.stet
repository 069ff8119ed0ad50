// How alike two graphs are, given the names of their nodes at every depth.

import ./vocabularies { Name }

// How many times each name occurs.
pub fn tally(names: [Name]) -> Map<Name, Int> {
  var counts = Map<Name, Int>()
  for name in names { counts.increment(name) }
  counts
}

// A graph's raw score against itself.
pub fn self_score(counts: Map<Name, Int>) -> Int {
  var total = 0
  for _, count in counts { total += count * count }
  total
}

// Scales a raw score to lie between 0 and 1, given each graph's raw score against itself.
pub fn cosine(raw_score: Int, one_self_score: Int, other_self_score: Int) -> F64 {
  // An empty graph shares nothing, even with itself.
  if raw_score == 0 { return 0.0 }

  // The root is taken last, so that rounding can't take a score past 1 or a perfect one below it.
  square = i128(raw_score) * i128(raw_score)
  (F64(square) / F64(i128(one_self_score) * i128(other_self_score))).sqrt()
}

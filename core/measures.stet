// The ways to score one graph against another.

// Under the cosine, a pattern contributes the product of its counts in the two graphs. Under the
// other two, it contributes the smaller count.
pub type Measure =
  | cosine    // The same patterns in the same proportions score 1.
  | overlap   // The same patterns, equally often, score 1.
  | coverage  // Each of the query's patterns, at least as often, scores 1.

// What a pattern adds to the raw score, given its count in each graph.
pub spec fn contribution(measure: Measure, mine: Int, theirs: Int) -> Int {
  if measure == :cosine { mine * theirs } else { min(mine, theirs) }
}

// The arithmetic on raw scores. It all goes through here, so that claims can name the one way to
// panic.

import ./measures { Measure, contribution }

pub inline fn plus_product(total: Int, one: Int, other: Int) -> Int {
  claim result == total + one * other

  product = one.checked_mul(other) else score_is_too_large()
  total.checked_add(product) else score_is_too_large()
}

// Adds what a pattern contributes, given its count in each graph.
pub inline fn plus_contribution(total: Int, measure: Measure, mine: Int, theirs: Int) -> Int {
  claim result == total + contribution(measure, mine, theirs)

  match measure {
    :cosine => plus_product(total, mine, theirs)
    :overlap | :coverage => plus_product(total, 1, min(mine, theirs))
  }
}

// A raw score is at most the product of two graphs' numbers of names, so this takes a graph with
// over 3 billion.
pub fn score_is_too_large() -> never { panic("a raw score doesn't fit in an Int") }

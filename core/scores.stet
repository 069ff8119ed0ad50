// How alike two graphs are, given the names of their nodes at every depth.

import ./vocabularies { Name }

// What a raw score is: the number of ways to pick one name from each graph so that they're equal.
pub spec fn matching_pairs(one: [Name], other: [Name]) -> Int {
  one.sum(name => other.count_of(name))
}

pub spec fn is_tally(counts: Map<Name, Int>, names: [Name]) -> Bool {
  every name: Name { (counts.get(name) else 0) == names.count_of(name) }
}

// How many times each name occurs.
pub fn tally(names: [Name]) -> Map<Name, Int> {
  claim is_tally(result, names)

  var counts = Map<Name, Int>()
  for name in names { counts.increment(name) }
  counts
}

// A graph's raw score against itself.
pub fn self_score(counts: Map<Name, Int>) -> Int {
  var total = 0
  for _, count in counts { total += count * count }
  total
}

// Scales a raw score to lie between 0 and 1, given each graph's raw score against itself.
pub fn cosine(raw_score: Int, one_self_score: Int, other_self_score: Int) -> F64 {
  // An empty graph shares nothing, even with itself.
  if raw_score == 0 { return 0.0 }

  // The root is taken last, so that rounding can't take a score past 1 or a perfect one below it.
  square = i128(raw_score) * i128(raw_score)
  (F64(square) / F64(i128(one_self_score) * i128(other_self_score))).sqrt()
}

// The pairs can be counted a pattern at a time, by going through any list that has each name once.
pub proof fn pairs_by_pattern(one: [Name], other: [Name], distinct: [Name]) {
  require every name in one { distinct.count_of(name) == 1 }

  claim distinct.sum(name => one.count_of(name) * other.count_of(name))
    == matching_pairs(one, other)

  prove every name in one {
    distinct.sum(key => if key == name { other.count_of(key) } else { 0 }) == other.count_of(name)
  } by {
    sum_of_matches(distinct, name, other.count_of(name))
  }

  prove every key in distinct {
    one.sum(name => if key == name { other.count_of(key) } else { 0 })
      == one.count_of(key) * other.count_of(key)
  } by {
    sum_of_matches(one, key, other.count_of(key))
  }

  sum_by_rows_or_columns(
    one,
    distinct,
    (name, key) => if key == name { other.count_of(key) } else { 0 },
    name => other.count_of(name),
    key => one.count_of(key) * other.count_of(key),
  )
}

// The same, going through a tally of one graph and looking up each count in the other.
pub proof fn pairs_by_tally(
  counts: Map<Name, Int>,
  one: [Name],
  other: [Name],
  other_count: fn(Name) -> Int,
) {
  require is_tally(counts, one), every name: Name { other_count(name) == other.count_of(name) }

  claim counts.entry_list().sum(it => it.value * other_count(it.key)) == matching_pairs(one, other)

  pairs_by_pattern(one, other, counts.keys())
  prove every it in counts.entry_list() { it.value == one.count_of(it.key) }
  prove every it in counts.entry_list() { other_count(it.key) == other.count_of(it.key) }
  sum_same(
    counts.entry_list(),
    it => it.value * other_count(it.key),
    it => one.count_of(it.key) * other.count_of(it.key),
  )
}

proof fn sum_of_matches(names: [Name], wanted: Name, weight: Int) {
  claim names.sum(name => if name == wanted { weight } else { 0 })
    == names.count_of(wanted) * weight
}

pub proof fn raw_score_is_symmetric(one: [Name], other: [Name]) {
  claim matching_pairs(one, other) == matching_pairs(other, one)

  sum_by_rows_or_columns(
    one,
    other,
    (mine, theirs) => Int(mine == theirs),
    mine => other.count_of(mine),
    theirs => one.count_of(theirs),
  )
}

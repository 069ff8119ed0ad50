// How alike two graphs are, given the names of their nodes at every depth.

import ./decimals { Places, imperfect_decimal, imperfect_decimals_keep_order, is_decimal }
import ./measures { Measure, contribution }
import ./rankings { Rank }
import ./rounding {
  imperfect_cosine, imperfect_cosines_keep_order, imperfect_fraction,
  imperfect_fractions_keep_order, is_near_fraction, is_root_of_ratio, roots_keep_order,
}
import ./vocabularies { Name }

// A cosine's raw score is the number of ways to pick one name from each graph so that they're
// equal.
pub spec fn matching_pairs(one: [Name], other: [Name]) -> Int {
  one.sum(name => other.count_of(name))
}

// Under the other measures, it's the sum of the smaller of each name's two counts.
pub spec fn common_names(one: [Name], other: [Name]) -> Int {
  once_each(one).sum(name => min(one.count_of(name), other.count_of(name)))
}

pub spec fn once_each(names: [Name]) -> [Name] {
  claim every name: Name { result.count_of(name) == Int(names.has(name)) }

  last = names.last() else return []
  before = names[..names.size - 1]
  if before.has(last) { once_each(before) } else { once_each(before) + [last] }
}

pub spec fn raw_of_names(measure: Measure, one: [Name], other: [Name]) -> Int {
  if measure == :cosine { matching_pairs(one, other) } else { common_names(one, other) }
}

pub spec fn self_of_names(measure: Measure, names: [Name]) -> Int {
  if measure == :cosine { matching_pairs(names, names) } else { names.size }
}

pub spec fn is_tally(counts: Map<Name, Int>, names: [Name]) -> Bool {
  (every name: Name { (counts.get(name) else 0) == names.count_of(name) })
    and every name: Name { counts.has(name) == names.has(name) }
}

// How many times each name occurs.
pub fn tally(names: [Name]) -> Map<Name, Int> {
  claim is_tally(result, names)

  var counts = Map<Name, Int>()
  for name in names { counts.increment(name) }
  counts
}

// All of the arithmetic on raw scores goes through here, so that claims can name the one way to
// panic. A raw score is at most the product of two graphs' numbers of names, so it takes a graph
// with over 3 billion.
pub inline fn plus_product(total: Int, one: Int, other: Int) -> Int {
  claim result == total + one * other

  product = one.checked_mul(other) else score_is_too_large()
  total.checked_add(product) else score_is_too_large()
}

// Adds what a pattern contributes, given its count in each graph.
pub inline fn plus_contribution(total: Int, measure: Measure, mine: Int, theirs: Int) -> Int {
  claim result == total + contribution(measure, mine, theirs)

  match measure {
    :cosine => plus_product(total, mine, theirs)
    :overlap | :coverage => plus_product(total, 1, min(mine, theirs))
  }
}

pub fn score_is_too_large() -> never { panic("a raw score doesn't fit in an Int") }

// A graph's raw score against itself, given its tally.
pub fn self_score(measure: Measure, counts: Map<Name, Int>, names: [Name]) -> Int {
  proved require is_tally(counts, names)

  claim result == self_of_names(measure, names)

  if measure != :cosine { return names.size }

  var total = 0
  for _, count in counts { total = plus_product(total, count, count) }
  prove total == counts.entry_list().sum(it => it.value * it.value)
  proof raw_by_tally(:cosine, counts, names, names, name => counts.get(name) else 0)
  total
}

// Scales a raw score to lie between 0 and 1, given each graph's raw score against itself.
pub fn score(
  measure: Measure,
  raw: Int,
  query_self_score: Int,
  graph_self_score: Int,
  places: Places?,
) -> F64 {
  proved require can_be_scores_by(measure, raw, query_self_score, graph_self_score)

  claim is_accurate(measure, result, raw, query_self_score, graph_self_score, places)

  match measure {
    :cosine => cosine(raw, query_self_score, graph_self_score, places)
    :overlap => fraction(raw, query_self_score + graph_self_score - raw, places)
    :coverage => fraction(raw, query_self_score, places)
  }
}

fn fraction(raw: Int, whole: Int, places: Places?) -> F64 {
  proved require 0 <= raw <= whole <= 2 * max_names

  claim is_quotient(result, raw, whole, places)

  if raw == 0 { return 0.0 }
  if raw == whole { return 1.0 }
  if places is some(count) { return imperfect_decimal(raw, whole, whole, count) }

  imperfect_fraction(raw, whole)
}

pub fn cosine(
  raw_score: Int,
  one_self_score: Int,
  other_self_score: Int,
  places: Places? = none,
) -> F64 {
  proved require can_be_scores(raw_score, one_self_score, other_self_score)

  claim is_cosine(result, raw_score, one_self_score, other_self_score, places)

  // An empty graph shares nothing, even with itself.
  if raw_score == 0 { return 0.0 }

  if i128(raw_score) * i128(raw_score) == i128(one_self_score) * i128(other_self_score) {
    return 1.0
  }

  if places is some(count) {
    return imperfect_decimal(raw_score, one_self_score, other_self_score, count)
  }

  imperfect_cosine(raw_score, one_self_score, other_self_score)
}

// What `score` returns. A call that meets a raw score too large for an Int doesn't return.
pub spec fn rounded_score(
  measure: Measure,
  raw: Int,
  one: Int,
  other: Int,
  places: Places?,
) -> F64 {
  opaque

  if has_score(measure, raw, one, other) { score(measure, raw, one, other, places) } else { 0.0 }
}

// Whether `value` is what the measure's formula gives. `one` is the query's self score.
spec fn is_accurate(
  measure: Measure,
  value: F64,
  raw: Int,
  one: Int,
  other: Int,
  places: Places?,
) -> Bool {
  has_score(measure, raw, one, other) and match measure {
    :cosine => is_cosine(value, raw, one, other, places)
    :overlap => is_quotient(value, raw, one + other - raw, places)
    :coverage => is_quotient(value, raw, one, places)
  }
}

// Whether `value` is `raw / whole` to that many places, or else to 14 digits. It's 1 just where
// that is, and with no places, the same goes for 0.
spec fn is_quotient(value: F64, raw: Int, whole: Int, places: Places?) -> Bool {
  if not 0 <= raw <= whole <= 2 * max_names { return false }
  if raw == 0 { return value == 0.0 }
  if raw == whole { return value == 1.0 }
  if places is some(count) {
    return value < 1.0 and is_decimal(value, raw, whole, whole, count)
  }

  0.0 < value < 1.0 and is_near_fraction(value, raw, whole)
}

// The same for `raw / sqrt(one * other)`.
pub spec fn is_cosine(value: F64, raw: Int, one: Int, other: Int, places: Places?) -> Bool {
  if not has_score(:cosine, raw, one, other) { return false }
  if raw == 0 { return value == 0.0 }
  if raw * raw == one * other { return value == 1.0 }
  if places is some(count) {
    return value < 1.0 and is_decimal(value, raw, one, other, count)
  }

  value < 1.0 and is_root_of_ratio(value, raw * raw, one * other)
}

spec fn has_score(measure: Measure, raw: Int, one: Int, other: Int) -> Bool {
  can_be_scores_by(measure, raw, one, other) and fits_int(raw) and fits_int(one) and fits_int(other)
}

spec fn fits_int(raw: Int) -> Bool { 0 <= raw <= Int.max_value() }

// Whether `value` is the score for these raw scores, and is rounded as it is wherever they occur.
pub spec fn is_score(
  measure: Measure,
  value: F64,
  raw: Int,
  one: Int,
  other: Int,
  places: Places?,
) -> Bool {
  is_accurate(measure, value, raw, one, other, places)
    and value == rounded_score(measure, raw, one, other, places)
}

// A graph that ranks above another never gets a lower score.
pub proof fn scores_follow_ranks(
  measure: Measure,
  high: Rank,
  low: Rank,
  query: Int,
  total: Int,
  places: Places?,
) {
  require has_score(measure, high.raw_score, query, high.self_score), high.raw_score > 0
  require has_score(measure, low.raw_score, query, low.self_score), low.raw_score > 0
  require high.is_above(low, measure, total)
  require if measure == :cosine { places is not none or roots_keep_order() } else { total == query }

  claim rounded_score(measure, low.raw_score, query, low.self_score, places)
    <= rounded_score(measure, high.raw_score, query, high.self_score, places)

  match measure {
    :cosine => cosines_keep_order(
      low.raw_score, high.raw_score, query, low.self_score, high.self_score, places,
    )
    :overlap => fractions_keep_order(
      low.raw_score,
      query + low.self_score - low.raw_score,
      high.raw_score,
      query + high.self_score - high.raw_score,
      places,
    )
    :coverage => fractions_keep_order(low.raw_score, query, high.raw_score, query, places)
  }
}

proof fn cosines_keep_order(
  raw: Int,
  high_raw: Int,
  query: Int,
  graph: Int,
  high_graph: Int,
  places: Places?,
) {
  require places is not none or roots_keep_order(), raw > 0, high_raw > 0
  require has_score(:cosine, raw, query, graph), has_score(:cosine, high_raw, query, high_graph)
  require raw * raw * high_graph <= high_raw * high_raw * graph

  claim cosine(raw, query, graph, places) <= cosine(high_raw, query, high_graph, places)

  if high_raw * high_raw == query * high_graph { return }

  if places is some(count) {
    imperfect_decimals_keep_order(raw, query, graph, high_raw, query, high_graph, count)
  } else {
    imperfect_cosines_keep_order(raw, high_raw, query, graph, high_graph)
  }
}

proof fn fractions_keep_order(
  raw: Int,
  whole: Int,
  high_raw: Int,
  high_whole: Int,
  places: Places?,
) {
  require 0 < raw <= whole <= 2 * max_names, 0 < high_raw <= high_whole <= 2 * max_names
  require raw * high_whole <= high_raw * whole

  claim fraction(raw, whole, places) <= fraction(high_raw, high_whole, places)

  if high_raw == high_whole { return }

  if places is some(count) {
    imperfect_decimals_keep_order(raw, whole, whole, high_raw, high_whole, high_whole, count)
  } else {
    imperfect_fractions_keep_order(raw, whole, high_raw, high_whole)
  }
}

// No list has room for more.
const max_names = 1 << 48

// What's true of any two graphs' raw score and self scores.
pub spec fn can_be_scores_by(measure: Measure, raw: Int, one: Int, other: Int) -> Bool {
  if measure == :cosine { return can_be_scores(raw, one, other) }

  0 <= raw <= min(one, other) and max(one, other) <= max_names
}

spec fn can_be_scores(raw: Int, one: Int, other: Int) -> Bool {
  raw >= 0 and one >= 0 and other >= 0 and raw * raw <= one * other
}

pub proof fn names_can_be_scores(measure: Measure, one: [Name], other: [Name]) {
  require one.size <= max_names, other.size <= max_names

  claim can_be_scores_by(
    measure,
    raw_of_names(measure, one, other),
    self_of_names(measure, one),
    self_of_names(measure, other),
  )

  pairs_can_be_scores(one, other)
  common_names_are_in_both(one, other)
}

proof fn common_names_are_in_both(one: [Name], other: [Name]) {
  claim 0 <= common_names(one, other) <= min(one.size, other.size)

  distinct = once_each(one)
  sum_le(
    distinct,
    name => min(one.count_of(name), other.count_of(name)),
    name => one.count_of(name),
  )
  counts_add_up(one, distinct)
  counts_add_up(other, distinct)
}

// All of one list's names are in common only if the other has each at least as often.
pub proof fn all_in_common(one: [Name], other: [Name], name: Name) {
  claim common_names(one, other) < one.size or one.count_of(name) <= other.count_of(name)
  claim common_names(one, other) < other.size or other.count_of(name) <= one.count_of(name)

  distinct = once_each(one)
  counts_add_up(one, distinct)
  counts_add_up(other, distinct)
  spare_names(one, other, distinct, name)
  spare_names(other, one, distinct, name)
}

proof fn spare_names(one: [Name], other: [Name], distinct: [Name], name: Name) {
  claim distinct.sum(it => min(one.count_of(it), other.count_of(it)))
      + Int(distinct.has(name) and one.count_of(name) > other.count_of(name))
    <= distinct.sum(it => one.count_of(it))
}

// Going through a list that has no name twice counts each of `names` at most once.
pub proof fn counts_add_up(names: [Name], distinct: [Name]) {
  require every name: Name { distinct.count_of(name) <= 1 }

  claim distinct.sum(name => names.count_of(name)) == names.count(name => distinct.has(name))

  sum_by_rows_or_columns(
    names,
    distinct,
    (name, key) => Int(name == key),
    name => Int(distinct.has(name)),
    key => names.count_of(key),
  )
}

pub proof fn pairs_can_be_scores(one: [Name], other: [Name]) {
  spec raw = matching_pairs(one, other)
  spec mine = matching_pairs(one, one)
  spec theirs = matching_pairs(other, other)
  claim can_be_scores(raw, mine, theirs)

  if theirs != 0 { squares_are_not_negative(one, other, theirs, raw) }
}

// The sum over all names of `(p * count in one - q * count in other)` squared, multiplied out. This
// is the usual proof of the Cauchy-Schwarz inequality.
proof fn squares_are_not_negative(one: [Name], other: [Name], p: Int, q: Int) {
  decreases one.size

  claim p * p * matching_pairs(one, one) + q * q * matching_pairs(other, other)
    >= 2 * p * q * matching_pairs(one, other)

  if one.is_empty() { return }

  name = one[0]
  squares_are_not_negative(all_but(one, name), all_but(other, name), p, q)
  pairs_of_one_name(one, one, name)
  pairs_of_one_name(one, other, name)
  pairs_of_one_name(other, other, name)
  difference = p * one.count_of(name) - q * other.count_of(name)
  prove difference * difference >= 0
}

spec fn all_but(names: [Name], name: Name) -> [Name] {
  claim result.size == names.size - names.count_of(name)

  names.filter(it => it != name)
}

proof fn pairs_of_one_name(one: [Name], other: [Name], name: Name) {
  claim matching_pairs(one, other)
    == one.count_of(name) * other.count_of(name)
      + matching_pairs(all_but(one, name), all_but(other, name))

  if one.is_empty() { return }
  last = one[one.size - 1]
  pairs_of_one_name(one[..one.size - 1], other, name)
  prove last == name or all_but(other, name).count_of(last) == other.count_of(last)
}

// A raw score can be added up a pattern at a time, by going through any list that has each of one
// graph's names once.
pub proof fn raw_by_pattern(measure: Measure, one: [Name], other: [Name], distinct: [Name]) {
  require every name: Name { distinct.count_of(name) == Int(one.has(name)) }

  claim distinct.sum(name => contribution(measure, one.count_of(name), other.count_of(name)))
    == raw_of_names(measure, one, other)

  if measure == :cosine {
    pairs_by_pattern(one, other, distinct)
  } else {
    permutation_sum(distinct, once_each(one), name => min(one.count_of(name), other.count_of(name)))
  }
}

proof fn pairs_by_pattern(one: [Name], other: [Name], distinct: [Name]) {
  require every name in one { distinct.count_of(name) == 1 }

  claim distinct.sum(name => one.count_of(name) * other.count_of(name))
    == matching_pairs(one, other)

  prove every name in one {
    distinct.sum(key => if key == name { other.count_of(key) } else { 0 }) == other.count_of(name)
  } by {
    sum_of_matches(distinct, name, other.count_of(name))
  }

  prove every key in distinct {
    one.sum(name => if key == name { other.count_of(key) } else { 0 })
      == one.count_of(key) * other.count_of(key)
  } by {
    sum_of_matches(one, key, other.count_of(key))
  }

  sum_by_rows_or_columns(
    one,
    distinct,
    (name, key) => if key == name { other.count_of(key) } else { 0 },
    name => other.count_of(name),
    key => one.count_of(key) * other.count_of(key),
  )
}

// The same, going through a tally of one graph and looking up each count in the other.
pub proof fn raw_by_tally(
  measure: Measure,
  counts: Map<Name, Int>,
  one: [Name],
  other: [Name],
  other_count: fn(Name) -> Int,
) {
  require is_tally(counts, one), every name: Name { other_count(name) == other.count_of(name) }

  claim counts.entry_list().sum(it => contribution(measure, it.value, other_count(it.key)))
    == raw_of_names(measure, one, other)

  keys_are_once_each(counts, one)
  raw_by_pattern(measure, one, other, counts.keys())
  prove every it in counts.entry_list() { it.value == one.count_of(it.key) }
}

pub proof fn keys_are_once_each<V>(map: Map<Name, V>, names: [Name]) {
  require every name: Name { map.has(name) == names.has(name) }

  claim every name: Name { map.keys().count_of(name) == Int(names.has(name)) }
}

proof fn sum_of_matches(names: [Name], wanted: Name, weight: Int) {
  claim names.sum(name => if name == wanted { weight } else { 0 })
    == names.count_of(wanted) * weight
}

pub proof fn raw_score_is_symmetric(one: [Name], other: [Name]) {
  claim matching_pairs(one, other) == matching_pairs(other, one)

  sum_by_rows_or_columns(
    one,
    other,
    (mine, theirs) => Int(mine == theirs),
    mine => other.count_of(mine),
    theirs => one.count_of(theirs),
  )
}

// Proves that two graphs' self scores limit their raw score, which keeps every score from 0 to 1.

import ./measures { Measure }
import ./sums {
  common_names, counts_add_up, matching_pairs, once_each, raw_of_names, self_of_names,
}
import ./vocabularies { Name }

// No list has room for more.
pub const max_names = 1 << 48

// What's true of any two graphs' raw score and self scores.
pub spec fn can_be_scores_by(measure: Measure, raw: Int, one: Int, other: Int) -> Bool {
  if measure == :cosine { return can_be_cosine_scores(raw, one, other) }

  0 <= raw <= min(one, other) and max(one, other) <= max_names
}

pub spec fn can_be_cosine_scores(raw: Int, one: Int, other: Int) -> Bool {
  raw >= 0 and one >= 0 and other >= 0 and raw * raw <= one * other
}

pub proof fn names_can_be_scores(measure: Measure, one: [Name], other: [Name]) {
  require one.size <= max_names, other.size <= max_names

  claim can_be_scores_by(
    measure,
    raw_of_names(measure, one, other),
    self_of_names(measure, one),
    self_of_names(measure, other),
  )

  pairs_can_be_cosine_scores(one, other)
  common_names_are_in_both(one, other)
}

proof fn common_names_are_in_both(one: [Name], other: [Name]) {
  claim 0 <= common_names(one, other) <= min(one.size, other.size)

  distinct = once_each(one)
  sum_le(
    distinct,
    name => min(one.count_of(name), other.count_of(name)),
    name => one.count_of(name),
  )
  counts_add_up(one, distinct)
  counts_add_up(other, distinct)
}

pub proof fn pairs_can_be_cosine_scores(one: [Name], other: [Name]) {
  spec raw = matching_pairs(one, other)
  spec mine = matching_pairs(one, one)
  spec theirs = matching_pairs(other, other)
  claim can_be_cosine_scores(raw, mine, theirs)

  if theirs != 0 { squares_are_not_negative(one, other, theirs, raw) }
}

// The sum over all names of `(p * count in one - q * count in other)` squared, multiplied out. This
// is the usual proof of the Cauchy-Schwarz inequality.
proof fn squares_are_not_negative(one: [Name], other: [Name], p: Int, q: Int) {
  decreases one.size

  claim p * p * matching_pairs(one, one) + q * q * matching_pairs(other, other)
    >= 2 * p * q * matching_pairs(one, other)

  if one.is_empty() { return }

  name = one[0]
  squares_are_not_negative(all_but(one, name), all_but(other, name), p, q)
  pairs_of_one_name(one, one, name)
  pairs_of_one_name(one, other, name)
  pairs_of_one_name(other, other, name)
  difference = p * one.count_of(name) - q * other.count_of(name)
  prove difference * difference >= 0
}

spec fn all_but(names: [Name], name: Name) -> [Name] {
  claim result.size == names.size - names.count_of(name)

  names.filter(it => it != name)
}

proof fn pairs_of_one_name(one: [Name], other: [Name], name: Name) {
  claim matching_pairs(one, other)
    == one.count_of(name) * other.count_of(name)
      + matching_pairs(all_but(one, name), all_but(other, name))

  if one.is_empty() { return }
  last = one[one.size - 1]
  pairs_of_one_name(one[..one.size - 1], other, name)
  prove last == name or all_but(other, name).count_of(last) == other.count_of(last)
}

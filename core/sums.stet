// A raw score as a sum over two graphs' names, and lemmas about the ways to add it up. Only claims
// use this.

import ./measures { Measure, contribution }
import ./vocabularies { Name }

// A cosine's raw score is the number of ways to pick one name from each graph so that they're
// equal.
pub spec fn matching_pairs(one: [Name], other: [Name]) -> Int {
  one.sum(name => other.count_of(name))
}

// Under the other measures, it's the sum of the smaller of each name's two counts.
pub spec fn common_names(one: [Name], other: [Name]) -> Int {
  once_each(one).sum(name => min(one.count_of(name), other.count_of(name)))
}

pub spec fn once_each(names: [Name]) -> [Name] {
  claim every name: Name { result.count_of(name) == Int(names.has(name)) }

  last = names.last() else return []
  before = names[..names.size - 1]
  if before.has(last) { once_each(before) } else { once_each(before) + [last] }
}

pub spec fn raw_of_names(measure: Measure, one: [Name], other: [Name]) -> Int {
  if measure == :cosine { matching_pairs(one, other) } else { common_names(one, other) }
}

pub spec fn self_of_names(measure: Measure, names: [Name]) -> Int {
  if measure == :cosine { matching_pairs(names, names) } else { names.size }
}

// All of one list's names are in common only if the other has each at least as often.
pub proof fn all_in_common(one: [Name], other: [Name], name: Name) {
  claim common_names(one, other) < one.size or one.count_of(name) <= other.count_of(name)
  claim common_names(one, other) < other.size or other.count_of(name) <= one.count_of(name)

  distinct = once_each(one)
  counts_add_up(one, distinct)
  counts_add_up(other, distinct)
  spare_names(one, other, distinct, name)
  spare_names(other, one, distinct, name)
}

proof fn spare_names(one: [Name], other: [Name], distinct: [Name], name: Name) {
  claim distinct.sum(it => min(one.count_of(it), other.count_of(it)))
      + Int(distinct.has(name) and one.count_of(name) > other.count_of(name))
    <= distinct.sum(it => one.count_of(it))
}

// Going through a list that has no name twice counts each of `names` at most once.
pub proof fn counts_add_up(names: [Name], distinct: [Name]) {
  require every name: Name { distinct.count_of(name) <= 1 }

  claim distinct.sum(name => names.count_of(name)) == names.count(name => distinct.has(name))

  sum_by_rows_or_columns(
    names,
    distinct,
    (name, key) => Int(name == key),
    name => Int(distinct.has(name)),
    key => names.count_of(key),
  )
}

// A raw score can be added up a pattern at a time, by going through any list that has each of one
// graph's names once.
pub proof fn raw_by_pattern(measure: Measure, one: [Name], other: [Name], distinct: [Name]) {
  require every name: Name { distinct.count_of(name) == Int(one.has(name)) }

  claim distinct.sum(name => contribution(measure, one.count_of(name), other.count_of(name)))
    == raw_of_names(measure, one, other)

  if measure == :cosine {
    pairs_by_pattern(one, other, distinct)
  } else {
    permutation_sum(distinct, once_each(one), name => min(one.count_of(name), other.count_of(name)))
  }
}

proof fn pairs_by_pattern(one: [Name], other: [Name], distinct: [Name]) {
  require every name in one { distinct.count_of(name) == 1 }

  claim distinct.sum(name => one.count_of(name) * other.count_of(name))
    == matching_pairs(one, other)

  prove every name in one {
    distinct.sum(key => if key == name { other.count_of(key) } else { 0 }) == other.count_of(name)
  } by {
    sum_of_matches(distinct, name, other.count_of(name))
  }

  prove every key in distinct {
    one.sum(name => if key == name { other.count_of(key) } else { 0 })
      == one.count_of(key) * other.count_of(key)
  } by {
    sum_of_matches(one, key, other.count_of(key))
  }

  sum_by_rows_or_columns(
    one,
    distinct,
    (name, key) => if key == name { other.count_of(key) } else { 0 },
    name => other.count_of(name),
    key => one.count_of(key) * other.count_of(key),
  )
}

pub proof fn keys_are_once_each<V>(map: Map<Name, V>, names: [Name]) {
  require every name: Name { map.has(name) == names.has(name) }

  claim every name: Name { map.keys().count_of(name) == Int(names.has(name)) }
}

proof fn sum_of_matches(names: [Name], wanted: Name, weight: Int) {
  claim names.sum(name => if name == wanted { weight } else { 0 })
    == names.count_of(wanted) * weight
}

pub proof fn matching_pairs_are_symmetric(one: [Name], other: [Name]) {
  claim matching_pairs(one, other) == matching_pairs(other, one)

  sum_by_rows_or_columns(
    one,
    other,
    (mine, theirs) => Int(mine == theirs),
    mine => other.count_of(mine),
    theirs => one.count_of(theirs),
  )
}

// Counts a graph's names, and works out its raw score against itself.

import ./arithmetic { plus_product }
import ./measures { Measure, contribution }
import ./sums { keys_are_once_each, raw_by_pattern, raw_of_names, self_of_names }
import ./vocabularies { Name }

pub spec fn is_tally(counts: Map<Name, Int>, names: [Name]) -> Bool {
  (every name: Name { (counts.get(name) else 0) == names.count_of(name) })
    and every name: Name { counts.has(name) == names.has(name) }
}

// How many times each name occurs.
pub fn tally(names: [Name]) -> Map<Name, Int> {
  claim is_tally(result, names)

  var counts = Map<Name, Int>()
  for name in names { counts.increment(name) }
  counts
}

// A graph's raw score against itself, given its tally.
pub fn self_score(measure: Measure, counts: Map<Name, Int>, names: [Name]) -> Int {
  proved require is_tally(counts, names)

  claim result == self_of_names(measure, names)

  if measure != :cosine { return names.size }

  var total = 0
  for _, count in counts { total = plus_product(total, count, count) }
  prove total == counts.entry_list().sum(it => it.value * it.value)
  proof raw_by_tally(:cosine, counts, names, names, name => counts.get(name) else 0)
  total
}

// A raw score can be added up by going through one graph's tally, and looking up each name's count
// in the other.
pub proof fn raw_by_tally(
  measure: Measure,
  counts: Map<Name, Int>,
  one: [Name],
  other: [Name],
  other_count: fn(Name) -> Int,
) {
  require is_tally(counts, one), every name: Name { other_count(name) == other.count_of(name) }

  claim counts.entry_list().sum(it => contribution(measure, it.value, other_count(it.key)))
    == raw_of_names(measure, one, other)

  keys_are_once_each(counts, one)
  raw_by_pattern(measure, one, other, counts.keys())
  prove every it in counts.entry_list() { it.value == one.count_of(it.key) }
}

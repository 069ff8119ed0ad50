// Counts a graph's names, and works out its raw score against itself.

import ./arithmetic { plus_product }
import ./measures { Measure, contribution }
import ./sums { keys_are_once_each, raw_by_pattern, raw_of_names, self_of_names }
import ./vocabularies { Name }

// Some names, and how many times each occurs.
pub type Tally { pub readonly names: [Name], pub readonly counts: Map<Name, Int> }
  claim every name: Name { (@counts.get(name) else 0) == @names.count_of(name) }
  claim every name: Name { @counts.has(name) == @names.has(name) }

pub fn Tally.new(names: [Name]) -> Tally {
  claim result.names == names

  var counts = Map<Name, Int>()
  for name in names { counts.increment(name) }
  Tally { names, counts }
}

// A graph's raw score against itself.
pub fn Tally.self_score(self, measure: Measure) -> Int {
  claim result == self_of_names(measure, @names)

  if measure != :cosine { return @names.size }

  var total = 0
  for _, count in @counts { total = plus_product(total, count, count) }
  prove total == @counts.entry_list().sum(it => it.value * it.value)
  proof raw_by_tally(:cosine, self, @names, name => @counts.get(name) else 0)
  total
}

// A raw score can be added up by going through one graph's tally, and looking up each name's count
// in the other.
pub proof fn raw_by_tally(
  measure: Measure,
  one: Tally,
  other: [Name],
  other_count: fn(Name) -> Int,
) {
  require every name: Name { other_count(name) == other.count_of(name) }

  claim one.counts.entry_list().sum(it => contribution(measure, it.value, other_count(it.key)))
    == raw_of_names(measure, one.names, other)

  keys_are_once_each(one.counts, one.names)
  raw_by_pattern(measure, one.names, other, one.counts.keys())
  prove every it in one.counts.entry_list() { it.value == one.names.count_of(it.key) }
}

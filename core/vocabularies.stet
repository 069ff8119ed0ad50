// Gives each pattern a number as its name. Patterns are stored and compared whole, and a name is
// never a hash, so two patterns can't collide. The proof that graphs' nodes have the same name just
// when they're alike is in core/likeness.stet, where that rule is `names_are_exact`.

import ./graphs { Direction }

pub type Name = Size

// One end of an edge, as the node at that end sees it.
pub data Link { direction: Direction, label: Name, neighbor: Name }

// At depth 0, a node's pattern is its label. After that, it's the node's name at the depth before,
// with its links in sorted order. So patterns of different depths are never equal.
pub type Pattern = label(Text) | neighborhood(Name, List<Link>)

// Sorting the links is what makes a pattern independent of the order of nodes and edges.
pub fn neighborhood(center: Name, take links: List<Link>) -> Pattern {
  // The proof of `names_are_exact` needs this, to show that only the order of the links is lost.
  claim result is :neighborhood(kept_center, kept_links)
    and kept_center == center
    and is_permutation(kept_links, old links)
    and is_in_order(kept_links)

  links.sort_by(link => (Int(link.direction), link.label, link.neighbor))
  :neighborhood(center, links)
}

pub spec fn is_in_order(links: [Link]) -> Bool { links.sorted(precedes) }

pub spec fn precedes(one: Link, other: Link) -> Bool {
  if one.direction != other.direction { return Int(one.direction) < Int(other.direction) }
  if one.label != other.label { one.label < other.label } else { one.neighbor < other.neighbor }
}

// A pattern's name is its position in the set, from which nothing is ever removed.
pub type Vocabulary { patterns: Set<Pattern> = Set() }

pub fn Vocabulary.new() -> Vocabulary {
  claim result.list().is_empty()

  Vocabulary {}
}

// The patterns, in the order of their names.
pub spec fn Vocabulary.list(self) -> [Pattern] {
  claim result.size == @patterns.size and has_no_repeats(result)

  @patterns.keys()
}

// No pattern has two names.
pub spec fn has_no_repeats(patterns: [Pattern]) -> Bool { patterns.all_distinct(it => it) }

pub fn Vocabulary.size(self) -> Size { @patterns.size }

// What a name stands for, where the names in `added` follow on from those of `known`.
pub fn pattern_of(name: Name, known: Vocabulary, added: Vocabulary) -> read Pattern {
  require name < known.size() + added.size()
  claim result == (known.list() + added.list())[name]

  if name < known.size() { return known.patterns.key_at(name) }
  added.patterns.key_at(name - known.size())
}

// Returns the pattern's name in `known` if it has one. Otherwise the pattern is named in `added`,
// whose names follow on from those of `known`. That's how a query names its own new patterns
// without changing the index.
pub fn name_of(take pattern: Pattern, known: Vocabulary, edit added: Vocabulary) -> Name {
  // The name stands for this pattern, and earlier names keep their meanings. The proof of
  // `names_are_exact` starts from these two.
  claim (known.list() + added.list()).find(old pattern) == result
  claim extends(known.list() + added.list(), known.list() + (old added).list())

  // No other pattern is given a name. No proof needs this, but no other claim would notice a
  // vocabulary that filled up with patterns that no graph has.
  claim every it in added.list()[(old added).size()..] { it == old pattern }

  if known.patterns.position(pattern) is some(name) { return name }
  if added.patterns.position(pattern) is some(position) { return known.size() + position }
  name = known.size() + added.size()
  added.patterns.put(pattern)
  name
}

// Every earlier name means what it did, and no pattern has been given a second one.
pub spec fn extends(later: [Pattern], earlier: [Pattern]) -> Bool {
  earlier.size <= later.size
    and (every name, pattern in earlier { later[name] == pattern })
    and if has_no_repeats(earlier) { has_no_repeats(later) } else { true }
}

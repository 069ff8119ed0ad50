// Proves that the counts of a node's names give it the contribution that core/neighborhoods.stet
// does, and show whether one graph covers another.

import ./graphs { Graph }
import ./likeness { name_counts_alike_nodes }
import ./measures { Measure }
import ./namings { is_naming, level }
import ./neighborhoods { count_alike, covers, node_contribution, node_pairs, plus_part }
import ./sums { all_in_common, common_names }
import ./vocabularies { Name, Pattern, has_no_repeats }

// How many times `other` has a node's name at one depth. `size` is the number of nodes.
pub spec fn count_at(names: [Name], size: Int, node: Int, depth: Int, other: [Name]) -> Int {
  claim 0 <= result <= other.size

  name = names.get(depth * size + node) else return 0
  other.count_of(name)
}

// A node's part of the cosine's raw score, from its first `count` names.
pub spec fn pairs_of_names(names: [Name], size: Int, node: Int, other: [Name], count: Int) -> Int {
  if count <= 0 { return 0 }

  pairs_of_names(names, size, node, other, count - 1)
    + count_at(names, size, node, count - 1, other)
}

// A node's part of any measure's raw score, as a float, from its first `count` names.
pub spec fn share_of_names(
  measure: Measure,
  names: [Name],
  size: Int,
  node: Int,
  other: [Name],
  count: Int,
) -> F64 {
  if count <= 0 { return 0.0 }

  plus_part(
    share_of_names(measure, names, size, node, other, count - 1),
    measure,
    count_at(names, size, node, count - 1, names),
    count_at(names, size, node, count - 1, other),
  )
}

// How many of a node's names come before position `at`.
pub spec fn names_before(at: Int, size: Int, node: Int) -> Int {
  if size <= 0 { 0 } else { at / size + Int(node < at % size) }
}

// Whether each of one graph's names occurs in `theirs` once for each node there that's alike.
pub spec fn counts_show_likeness(
  mine: [Name],
  one: Graph,
  theirs: [Name],
  other: Graph,
  depth: Int,
) -> Bool {
  mine.size == one.labels.size * (depth + 1) and every at in 0..depth + 1 {
    every a in 0..one.labels.size {
      count_at(mine, one.labels.size, a, at, theirs) == count_alike(one, a, other, at)
    }
  }
}

pub proof fn namings_count_alike(
  mine: [Name],
  one: Graph,
  theirs: [Name],
  other: Graph,
  depth: Int,
  patterns: [Pattern],
) {
  require has_no_repeats(patterns)
  require is_naming(mine, one, depth, patterns), is_naming(theirs, other, depth, patterns)

  claim counts_show_likeness(mine, one, theirs, other, depth)

  prove every at in 0..depth + 1 {
    every a in 0..one.labels.size {
      count_at(mine, one.labels.size, a, at, theirs) == count_alike(one, a, other, at)
    }
  } by {
    name_counts_alike_nodes(
      level(mine, one, at)[a],
      mine,
      one,
      a,
      theirs,
      other,
      depth,
      patterns,
      at,
    )
  }
}

pub proof fn names_give_shares(
  measure: Measure,
  mine: [Name],
  one: Graph,
  theirs: [Name],
  other: Graph,
  depth: Int,
  patterns: [Pattern],
) {
  require has_no_repeats(patterns), depth >= 0
  require is_naming(mine, one, depth, patterns), is_naming(theirs, other, depth, patterns)

  spec size = one.labels.size
  claim mine.size / (depth + 1) == size
  claim every a in 0..size {
    pairs_of_names(mine, size, a, theirs, depth + 1) == node_pairs(one, a, other, depth)
  }

  claim every a in 0..size {
    identical(
      share_of_names(measure, mine, size, a, theirs, depth + 1),
      node_contribution(measure, one, a, other, depth),
    )
  }

  namings_count_alike(mine, one, mine, one, depth, patterns)
  namings_count_alike(mine, one, theirs, other, depth, patterns)
  prove every a in 0..size {
    pairs_of_names(mine, size, a, theirs, depth + 1) == node_pairs(one, a, other, depth)
      and identical(
        share_of_names(measure, mine, size, a, theirs, depth + 1),
        node_contribution(measure, one, a, other, depth),
      )
  } by {
    names_give_a_share(measure, mine, one, a, theirs, other, depth, depth)
  }
}

proof fn names_give_a_share(
  measure: Measure,
  mine: [Name],
  one: Graph,
  a: Int,
  theirs: [Name],
  other: Graph,
  depth: Int,
  at: Int,
) {
  require counts_show_likeness(mine, one, mine, one, depth),
    counts_show_likeness(mine, one, theirs, other, depth)
  require 0 <= a < one.labels.size, -1 <= at <= depth
  decreases at + 1

  spec size = one.labels.size
  claim pairs_of_names(mine, size, a, theirs, at + 1) == node_pairs(one, a, other, at)
  claim identical(
    share_of_names(measure, mine, size, a, theirs, at + 1),
    node_contribution(measure, one, a, other, at),
  )

  if at >= 0 {
    names_give_a_share(measure, mine, one, a, theirs, other, depth, at - 1)
  }
}

pub proof fn names_show_covering(
  mine: [Name],
  one: Graph,
  theirs: [Name],
  other: Graph,
  depth: Int,
  patterns: [Pattern],
) {
  require has_no_repeats(patterns)
  require is_naming(mine, one, depth, patterns), is_naming(theirs, other, depth, patterns)

  claim common_names(mine, theirs) < mine.size or covers(other, one, depth)
  claim common_names(mine, theirs) < theirs.size or covers(one, other, depth)

  prove every name: Name {
    (common_names(mine, theirs) < mine.size or mine.count_of(name) <= theirs.count_of(name))
      and (common_names(mine, theirs) < theirs.size or theirs.count_of(name) <= mine.count_of(name))
  } by {
    all_in_common(mine, theirs, name)
  }

  namings_count_alike(mine, one, mine, one, depth, patterns)
  namings_count_alike(mine, one, theirs, other, depth, patterns)
  namings_count_alike(theirs, other, mine, one, depth, patterns)
  namings_count_alike(theirs, other, theirs, other, depth, patterns)
}

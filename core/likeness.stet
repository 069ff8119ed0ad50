// Proves that two nodes have the same name just when they're alike, so that counting equal names
// gives the raw score.

import ./graphs { Graph }
import ./namings { are_links, end_of, is_naming, is_neighborhood, label_of, level, named_ends }
import ./neighborhoods {
  End, alike_pairs, are_alike, common_at, common_at_node, common_total, cosine_raw_score,
  count_alike, ends_at, ends_like, has_ends_of, nodes, renumbered,
}
import ./sums { common_names, matching_pairs, once_each }
import ./vocabularies { Link, Name, Pattern, has_no_repeats, is_in_order, precedes }

// Whether two graphs' names at one depth are equal just where their nodes are alike.
pub spec fn show_likeness(
  mine: [Name],
  one: Graph,
  theirs: [Name],
  other: Graph,
  depth: Int,
) -> Bool {
  mine.size == one.labels.size and theirs.size == other.labels.size and every a in 0..mine.size {
    every b in 0..theirs.size { (mine[a] == theirs[b]) == are_alike(one, a, other, b, depth) }
  }
}

// Different patterns never share a name, and one pattern never has two.
pub spec fn names_are_exact(
  mine: [Name],
  one: Graph,
  theirs: [Name],
  other: Graph,
  depth: Int,
) -> Bool {
  every my_depth in 0..depth + 1 {
    every their_depth in 0..depth + 1 {
      every a, my_name in level(mine, one, my_depth) {
        every b, their_name in level(theirs, other, their_depth) {
          (my_name == their_name)
            == (my_depth == their_depth and are_alike(one, a, other, b, my_depth))
        }
      }
    }
  }
}

pub proof fn namings_are_exact(
  mine: [Name],
  one: Graph,
  theirs: [Name],
  other: Graph,
  depth: Int,
  patterns: [Pattern],
) {
  require has_no_repeats(patterns)
  require is_naming(mine, one, depth, patterns), is_naming(theirs, other, depth, patterns)

  claim names_are_exact(mine, one, theirs, other, depth)

  prove every at in 0..depth + 1 {
    show_likeness(level(mine, one, at), one, level(theirs, other, at), other, at)
  } by {
    names_show_likeness(mine, one, theirs, other, depth, patterns, at)
  }

  prove every my_depth in 0..depth + 1 {
    every their_depth in 0..depth + 1 {
      if my_depth != their_depth {
        share_no_name(level(mine, one, my_depth), level(theirs, other, their_depth))
      }
    }
  } by {
    depths_share_no_name(mine, one, my_depth, theirs, other, their_depth, depth, patterns)
  }
}

spec fn share_no_name(mine: [Name], theirs: [Name]) -> Bool {
  every my_name in mine {
    every their_name in theirs { my_name != their_name }
  }
}

proof fn names_show_likeness(
  mine: [Name],
  one: Graph,
  theirs: [Name],
  other: Graph,
  depth: Int,
  patterns: [Pattern],
  at: Int,
) {
  require has_no_repeats(patterns), 0 <= at <= depth
  require is_naming(mine, one, depth, patterns), is_naming(theirs, other, depth, patterns)
  decreases at

  claim show_likeness(level(mine, one, at), one, level(theirs, other, at), other, at)

  if at == 0 { return }
  names_show_likeness(mine, one, theirs, other, depth, patterns, at - 1)
  names_show_likeness(mine, one, mine, one, depth, patterns, at - 1)
  names_show_likeness(theirs, other, mine, one, depth, patterns, at - 1)
  names_show_likeness(theirs, other, theirs, other, depth, patterns, at - 1)
  my_before = level(mine, one, at - 1)
  their_before = level(theirs, other, at - 1)
  prove every a, my_name in level(mine, one, at) {
    every b, their_name in level(theirs, other, at) {
      (my_name == their_name) == are_alike(one, a, other, b, at)
    }
  } by {
    ends_by_name(my_before, one, a, their_before, other, b, at - 1)
    ends_by_name(their_before, other, b, my_before, one, a, at - 1)
    neighborhoods_by_name(my_name, my_before, one, a, their_name, their_before, other, b, patterns)
  }
}

proof fn neighborhoods_by_name(
  my_name: Name,
  mine: [Name],
  one: Graph,
  a: Int,
  their_name: Name,
  theirs: [Name],
  other: Graph,
  b: Int,
  patterns: [Pattern],
) {
  require has_no_repeats(patterns)
  require is_neighborhood(my_name, mine, one, a, patterns),
    is_neighborhood(their_name, theirs, other, b, patterns)

  spec my_ends = named_ends(one, a, mine)
  spec their_ends = named_ends(other, b, theirs)
  claim (my_name == their_name)
    == (mine.get(a) == theirs.get(b)
      and has_counts_of(my_ends, their_ends)
      and has_counts_of(their_ends, my_ends))

  if patterns[my_name] is :neighborhood(_, my_links)
      and patterns[their_name] is :neighborhood(_, their_links) {
    links_by_ends(my_links, my_ends, their_links, their_ends, patterns)
  }
}

spec fn has_counts_of(ends: [End], model: [End]) -> Bool {
  every end in model { ends.count_of(end) == model.count_of(end) }
}

proof fn links_by_ends(
  mine: [Link],
  my_ends: [End],
  theirs: [Link],
  their_ends: [End],
  patterns: [Pattern],
) {
  require has_no_repeats(patterns), is_in_order(mine), is_in_order(theirs)
  require are_links(mine, my_ends, patterns), are_links(theirs, their_ends, patterns)

  claim (mine == theirs) == is_permutation(my_ends, their_ends)

  if not is_permutation(my_ends, their_ends) { return }
  prove every link in mine + theirs { mine.count_of(link) == theirs.count_of(link) } by {
    count_links(mine, link, patterns)
    count_links(theirs, link, patterns)
  }

  // The same links have only one sorted order.
  permutation_sorted(mine, theirs, precedes)
}

// A label has only one name, so different links stand for different ends.
proof fn count_links(links: [Link], link: Link, patterns: [Pattern]) {
  require has_no_repeats(patterns), label_of(link.label, patterns) is not none
  require every it in links { label_of(it.label, patterns) is not none }

  claim links.count_of(link)
    == links.map(it => end_of(it, patterns)).count_of(end_of(link, patterns))
}

proof fn ends_by_name(
  mine: [Name],
  one: Graph,
  a: Int,
  theirs: [Name],
  other: Graph,
  b: Int,
  depth: Int,
) {
  require show_likeness(mine, one, mine, one, depth), show_likeness(mine, one, theirs, other, depth)

  claim has_ends_of(other, b, one, a, depth)
    == has_counts_of(named_ends(other, b, theirs), named_ends(one, a, mine))

  prove every end in ends_at(one, a) {
    ends_like(end, one, one, a, depth) == named_ends(one, a, mine).count_of(renumbered(end, mine))
  }

  prove every end in ends_at(one, a) {
    ends_like(end, one, other, b, depth)
      == named_ends(other, b, theirs).count_of(renumbered(end, mine))
  } by {
    count_by_name(end, mine, one, theirs, other, b, depth)
  }
}

proof fn count_by_name(
  end: End,
  mine: [Name],
  one: Graph,
  theirs: [Name],
  other: Graph,
  b: Int,
  depth: Int,
) {
  require show_likeness(mine, one, theirs, other, depth), 0 <= end.far_node < one.labels.size

  claim ends_like(end, one, other, b, depth)
    == named_ends(other, b, theirs).count_of(renumbered(end, mine))

  count_same(
    ends_at(other, b),
    it => it.direction == end.direction
      and it.label == end.label
      and are_alike(one, end.far_node, other, it.far_node, depth),
    it => renumbered(it, theirs) == renumbered(end, mine),
  )
}

proof fn depths_share_no_name(
  mine: [Name],
  one: Graph,
  my_depth: Int,
  theirs: [Name],
  other: Graph,
  their_depth: Int,
  depth: Int,
  patterns: [Pattern],
) {
  require is_naming(mine, one, depth, patterns), is_naming(theirs, other, depth, patterns)
  require 0 <= my_depth <= depth, 0 <= their_depth <= depth, my_depth != their_depth
  decreases my_depth

  claim share_no_name(level(mine, one, my_depth), level(theirs, other, their_depth))

  if my_depth > 0 and their_depth > 0 {
    depths_share_no_name(mine, one, my_depth - 1, theirs, other, their_depth - 1, depth, patterns)
  }
}

pub proof fn names_give_cosine_raw_score(
  mine: [Name],
  one: Graph,
  theirs: [Name],
  other: Graph,
  depth: Int,
  patterns: [Pattern],
) {
  require has_no_repeats(patterns), depth >= 0
  require is_naming(mine, one, depth, patterns), is_naming(theirs, other, depth, patterns)

  claim matching_pairs(mine, theirs) == cosine_raw_score(one, other, depth)

  sum_by_levels(mine, one, depth + 1, name => theirs.count_of(name))
  prove every at in range_list(0, depth + 1) {
    level(mine, one, at).sum(name => theirs.count_of(name)) == alike_pairs(one, other, at)
  } by {
    level_gives_pairs(mine, one, theirs, other, depth, patterns, at)
  }
}

proof fn level_gives_pairs(
  mine: [Name],
  one: Graph,
  theirs: [Name],
  other: Graph,
  depth: Int,
  patterns: [Pattern],
  at: Int,
) {
  require has_no_repeats(patterns), 0 <= at <= depth
  require is_naming(mine, one, depth, patterns), is_naming(theirs, other, depth, patterns)

  claim level(mine, one, at).sum(name => theirs.count_of(name)) == alike_pairs(one, other, at)

  prove every a, name in level(mine, one, at) {
    theirs.count_of(name) == nodes(other).count(b => are_alike(one, a, other, b, at))
  } by {
    name_counts_alike_nodes(name, mine, one, a, theirs, other, depth, patterns, at)
  }
}

// A node's name occurs in another graph once for each node there that's like it.
pub proof fn name_counts_alike_nodes(
  name: Name,
  mine: [Name],
  one: Graph,
  a: Int,
  theirs: [Name],
  other: Graph,
  depth: Int,
  patterns: [Pattern],
  at: Int,
) {
  require has_no_repeats(patterns), 0 <= at <= depth, 0 <= a < one.labels.size
  require is_naming(mine, one, depth, patterns), is_naming(theirs, other, depth, patterns)
  require name == level(mine, one, at)[a]

  claim theirs.count_of(name) == nodes(other).count(b => are_alike(one, a, other, b, at))

  sum_by_levels(theirs, other, depth + 1, it => Int(it == name))
  prove every their_depth in 0..depth + 1 {
    if their_depth != at {
      level(theirs, other, their_depth).sum(it => Int(it == name)) == 0
    }
  } by {
    depths_share_no_name(mine, one, at, theirs, other, their_depth, depth, patterns)
  }

  sum_differs_at(
    range_list(0, depth + 1),
    at,
    their_depth => level(theirs, other, their_depth).sum(it => Int(it == name)),
    _ => 0,
  )
  names_show_likeness(mine, one, theirs, other, depth, patterns, at)
}

proof fn sum_by_levels(names: [Name], graph: Graph, count: Int, weight: fn(Name) -> Int) {
  require 0 <= count, 0 <= count * graph.labels.size <= names.size
  decreases count

  claim names[..count * graph.labels.size].sum(weight)
    == range_list(0, count).sum(at => level(names, graph, at).sum(weight))

  if count == 0 { return }
  sum_by_levels(names, graph, count - 1, weight)
}

pub proof fn names_give_common_total(
  mine: [Name],
  one: Graph,
  theirs: [Name],
  other: Graph,
  depth: Int,
  patterns: [Pattern],
) {
  require has_no_repeats(patterns), depth >= 0
  require is_naming(mine, one, depth, patterns), is_naming(theirs, other, depth, patterns)

  claim common_names(mine, theirs) == common_total(one, other, depth)

  levels_give_common_total(mine, one, theirs, other, depth, patterns, depth + 1)
}

// By induction on the number of levels, no two of which share a name.
proof fn levels_give_common_total(
  mine: [Name],
  one: Graph,
  theirs: [Name],
  other: Graph,
  depth: Int,
  patterns: [Pattern],
  count: Int,
) {
  require has_no_repeats(patterns), 0 <= count <= depth + 1
  require 0 <= count * one.labels.size <= mine.size
  require is_naming(mine, one, depth, patterns), is_naming(theirs, other, depth, patterns)
  decreases count

  claim once_each(mine[..count * one.labels.size])
      .sum(name => min(mine.count_of(name), theirs.count_of(name)))
    == range_list(0, count).sum(at => common_at(one, other, at))

  if count == 0 { return }

  at = count - 1
  before = mine[..at * one.labels.size]
  names = level(mine, one, at)
  levels_give_common_total(mine, one, theirs, other, depth, patterns, at)
  prove every name in names { not before.has(name) } by {
    is_new_at_its_level(name, mine, one, depth, patterns, at)
  }

  once_each_joins(before, names)
  names_show_likeness(mine, one, mine, one, depth, patterns, at)
  prove every a, name in names {
    mine.count_of(name) == count_alike(one, a, one, at)
      and theirs.count_of(name) == count_alike(one, a, other, at)
  } by {
    name_counts_alike_nodes(name, mine, one, a, mine, one, depth, patterns, at)
    name_counts_alike_nodes(name, mine, one, a, theirs, other, depth, patterns, at)
  }

  level_gives_common(names, one, other, at, name => min(mine.count_of(name), theirs.count_of(name)))
}

proof fn is_new_at_its_level(
  name: Name,
  names: [Name],
  graph: Graph,
  depth: Int,
  patterns: [Pattern],
  at: Int,
) {
  require is_naming(names, graph, depth, patterns), 0 <= at <= depth
  require level(names, graph, at).has(name), 0 <= at * graph.labels.size <= names.size

  claim not names[..at * graph.labels.size].has(name)

  sum_by_levels(names, graph, at, it => Int(it == name))
  prove every earlier in 0..at { level(names, graph, earlier).sum(it => Int(it == name)) == 0 } by {
    depths_share_no_name(names, graph, at, names, graph, earlier, depth, patterns)
  }
}

proof fn once_each_joins(before: [Name], after: [Name]) {
  require every name in after { not before.has(name) }
  decreases after.size

  claim once_each(before + after) == once_each(before) + once_each(after)

  if after.is_empty() { return }
  once_each_joins(before, after[..after.size - 1])
}

// `smaller` gives the smaller of a name's counts in the two graphs.
pub proof fn level_gives_common(
  names: [Name],
  one: Graph,
  other: Graph,
  depth: Int,
  smaller: fn(Name) -> Int,
) {
  require show_likeness(names, one, names, one, depth)
  require every a, name in names {
    smaller(name) == min(count_alike(one, a, one, depth), count_alike(one, a, other, depth))
  }

  claim once_each(names).sum(smaller) == common_at(one, other, depth)

  sum_at_firsts(names, smaller, a => common_at_node(one, a, other, depth))
}

proof fn sum_at_firsts(names: [Name], by_name: fn(Name) -> Int, by_node: fn(Int) -> Int) {
  require every a, name in names {
    by_node(a) == if names[..a].has(name) { 0 } else { by_name(name) }
  }

  decreases names.size

  claim once_each(names).sum(by_name) == range_list(0, names.size).sum(by_node)

  if names.is_empty() { return }
  sum_at_firsts(names[..names.size - 1], by_name, by_node)
}

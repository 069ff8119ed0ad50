// Proves that renumbering a graph's nodes or reordering its edges changes none of its raw scores,
// nor any node's part of one.

import ./equivalence {
  alike_nodes_count_alike, class_names, class_names_show_likeness, common_by_classes, smaller_count,
}
import ./graphs { Direction, Edge, Graph }
import ./likeness { level_gives_common, show_likeness }
import ./measures { Measure }
import ./neighborhoods {
  End, alike_pairs, are_alike, common_at, common_total, cosine_raw_score, count_alike, ends_at,
  ends_like, ends_of, has_ends_of, node_contribution, node_pairs, nodes, number, renumbered,
}
import ./sums { once_each }
import ./vocabularies { Name }

// Whether `other` is `graph` with each node `n` renumbered to `numbers[n]`, its edges in any order,
// and each undirected edge written from either end.
pub spec fn is_reordering(graph: Graph, other: Graph, numbers: [Int]) -> Bool {
  is_permutation(numbers, nodes(graph))
    and other.labels.size == graph.labels.size
    and (every node, label in graph.labels { other.labels.get(number(numbers, node)) == label })
    and is_permutation(
      other.edges.map(edge => line(edge.from, edge.to, edge)),
      graph.edges.map(edge => line(number(numbers, edge.from), number(numbers, edge.to), edge)),
    )
}

// An edge that, if it has no direction, is written from its lower end.
spec data Line { from: Int, to: Int, label: Text, is_directed: Bool }

spec fn line(from: Int, to: Int, edge: Edge) -> Line {
  if edge.is_directed {
    Line { from, to, label: edge.label, is_directed: true }
  } else {
    Line { from: min(from, to), to: max(from, to), label: edge.label, is_directed: false }
  }
}

// A graph whose edges are in another order, or the same one, is a reordering.
pub proof fn edges_may_be_in_any_order(graph: Graph, other: Graph) {
  require other.labels == graph.labels, is_permutation(other.edges, graph.edges)

  claim is_reordering(graph, other, nodes(graph))

  permutation_map(other.edges, graph.edges, edge => line(edge.from, edge.to, edge))
  prove graph.edges.map(edge => line(edge.from, edge.to, edge)) == graph.edges.map(
    edge => line(number(nodes(graph), edge.from), number(nodes(graph), edge.to), edge)
  )
}

pub proof fn reordering_keeps_cosine_raw_score(
  one: Graph,
  new_one: Graph,
  one_numbers: [Int],
  other: Graph,
  new_other: Graph,
  other_numbers: [Int],
  depth: Int,
) {
  require is_reordering(one, new_one, one_numbers), is_reordering(other, new_other, other_numbers)

  claim cosine_raw_score(new_one, new_other, depth) == cosine_raw_score(one, other, depth)

  prove every level in range_list(0, depth + 1) {
    alike_pairs(new_one, new_other, level) == alike_pairs(one, other, level)
  } by {
    reordering_keeps_pairs(one, new_one, one_numbers, other, new_other, other_numbers, level)
  }

  sum_same(
    range_list(0, depth + 1),
    level => alike_pairs(new_one, new_other, level),
    level => alike_pairs(one, other, level),
  )
}

proof fn reordering_keeps_pairs(
  one: Graph,
  new_one: Graph,
  one_numbers: [Int],
  other: Graph,
  new_other: Graph,
  other_numbers: [Int],
  depth: Int,
) {
  require is_reordering(one, new_one, one_numbers), is_reordering(other, new_other, other_numbers)

  claim alike_pairs(new_one, new_other, depth) == alike_pairs(one, other, depth)

  prove every a in nodes(one) {
    nodes(new_other).count(b => are_alike(new_one, number(one_numbers, a), new_other, b, depth))
      == nodes(other).count(b => are_alike(one, a, other, b, depth))
  } by {
    reordering_keeps_a_count(one, new_one, one_numbers, a, other, new_other, other_numbers, depth)
  }

  sum_renumbered(
    one,
    one_numbers,
    a => nodes(other).count(b => are_alike(one, a, other, b, depth)),
    a => nodes(new_other).count(b => are_alike(new_one, a, new_other, b, depth)),
  )
}

pub proof fn reordering_keeps_common_total(
  one: Graph,
  new_one: Graph,
  one_numbers: [Int],
  other: Graph,
  new_other: Graph,
  other_numbers: [Int],
  depth: Int,
) {
  require is_reordering(one, new_one, one_numbers), is_reordering(other, new_other, other_numbers)

  claim common_total(new_one, new_other, depth) == common_total(one, other, depth)

  prove every level in range_list(0, depth + 1) {
    common_at(new_one, new_other, level) == common_at(one, other, level)
  } by {
    reordering_keeps_common(one, new_one, one_numbers, other, new_other, other_numbers, level)
  }

  sum_same(
    range_list(0, depth + 1),
    level => common_at(new_one, new_other, level),
    level => common_at(one, other, level),
  )
}

// Which node of a pattern comes first may change. So both numberings are given the same names,
// those of the new one's classes, and each pattern is counted by its name.
proof fn reordering_keeps_common(
  one: Graph,
  new_one: Graph,
  one_numbers: [Int],
  other: Graph,
  new_other: Graph,
  other_numbers: [Int],
  depth: Int,
) {
  require is_reordering(one, new_one, one_numbers), is_reordering(other, new_other, other_numbers)

  claim common_at(new_one, new_other, depth) == common_at(one, other, depth)

  new_names = class_names(new_one, depth)
  names = one_numbers.map(node => name_at(new_names, node))
  class_names_show_likeness(new_one, depth)
  numbers_are_nodes(one, one_numbers)
  reordering_keeps_likeness(one, new_one, one_numbers, one, new_one, one_numbers, depth)
  prove show_likeness(names, one, names, one, depth)
  prove every a, name in names {
    smaller_count(new_one, name, new_other, depth) == smaller_count(one, a, other, depth)
  } by {
    alike_nodes_count_alike(new_one, number(one_numbers, a), name, new_one, depth)
    alike_nodes_count_alike(new_one, number(one_numbers, a), name, new_other, depth)
    reordering_keeps_a_count(one, new_one, one_numbers, a, one, new_one, one_numbers, depth)
    reordering_keeps_a_count(one, new_one, one_numbers, a, other, new_other, other_numbers, depth)
  }

  level_gives_common(
    names,
    one,
    other,
    depth,
    node => smaller_count(new_one, node, new_other, depth),
  )
  common_by_classes(new_one, new_other, depth)
  renumbering_keeps_names(new_names, one_numbers)
  permutation_sum(
    once_each(names),
    once_each(new_names),
    node => smaller_count(new_one, node, new_other, depth),
  )
}

spec fn name_at(names: [Name], node: Int) -> Name { names.get(node) else 0 }

proof fn numbers_are_nodes(graph: Graph, numbers: [Int]) {
  require is_permutation(numbers, nodes(graph))

  claim numbers.size == graph.labels.size and every it in numbers { 0 <= it < graph.labels.size }

  permutation_size(numbers, nodes(graph))
}

proof fn renumbering_keeps_names(names: [Name], numbers: [Int]) {
  require is_permutation(numbers, range_list(0, names.size))

  claim is_permutation(once_each(numbers.map(node => name_at(names, node))), once_each(names))

  permutation_map(numbers, range_list(0, names.size), node => name_at(names, node))
  prove range_list(0, names.size).map(node => name_at(names, node)) == names
  prove every name: Name {
    numbers.map(node => name_at(names, node)).has(name) == names.has(name)
  }
}

proof fn reordering_keeps_a_count(
  one: Graph,
  new_one: Graph,
  one_numbers: [Int],
  a: Int,
  other: Graph,
  new_other: Graph,
  other_numbers: [Int],
  depth: Int,
) {
  require is_reordering(one, new_one, one_numbers), is_reordering(other, new_other, other_numbers)
  require 0 <= a < one.labels.size

  claim count_alike(new_one, number(one_numbers, a), new_other, depth)
    == count_alike(one, a, other, depth)

  reordering_keeps_likeness(one, new_one, one_numbers, other, new_other, other_numbers, depth)
  sum_renumbered(
    other,
    other_numbers,
    b => Int(are_alike(one, a, other, b, depth)),
    b => Int(are_alike(new_one, number(one_numbers, a), new_other, b, depth)),
  )
}

pub proof fn reordering_keeps_a_share(
  measure: Measure,
  one: Graph,
  new_one: Graph,
  one_numbers: [Int],
  a: Int,
  other: Graph,
  new_other: Graph,
  other_numbers: [Int],
  depth: Int,
) {
  require is_reordering(one, new_one, one_numbers), is_reordering(other, new_other, other_numbers)
  require 0 <= a < one.labels.size
  decreases depth + 1

  spec new_a = number(one_numbers, a)
  claim node_pairs(new_one, new_a, new_other, depth) == node_pairs(one, a, other, depth)
  claim identical(
    node_contribution(measure, new_one, new_a, new_other, depth),
    node_contribution(measure, one, a, other, depth),
  )

  if depth < 0 { return }

  reordering_keeps_a_share(
    measure,
    one,
    new_one,
    one_numbers,
    a,
    other,
    new_other,
    other_numbers,
    depth - 1,
  )
  reordering_keeps_a_count(one, new_one, one_numbers, a, one, new_one, one_numbers, depth)
  reordering_keeps_a_count(one, new_one, one_numbers, a, other, new_other, other_numbers, depth)
}

proof fn sum_renumbered(
  graph: Graph,
  numbers: [Int],
  before: fn(Int) -> Int,
  after: fn(Int) -> Int,
) {
  require is_permutation(numbers, nodes(graph))
  require every node in nodes(graph) { after(number(numbers, node)) == before(node) }

  claim nodes(graph).sum(after) == nodes(graph).sum(before)

  permutation_sum(numbers, nodes(graph), after)
  permutation_size(numbers, nodes(graph))
  prove numbers == nodes(graph).map(node => number(numbers, node))
  prove numbers.sum(after) == nodes(graph).map(node => number(numbers, node)).sum(after)
  prove nodes(graph).map(node => number(numbers, node)).sum(after)
    == nodes(graph).sum(node => after(number(numbers, node)))
  sum_same(nodes(graph), node => after(number(numbers, node)), before)
}

// By induction on the depth. Likeness counts ends within each graph as well as between the two, so
// the depth before is needed for all four pairs of graphs.
proof fn reordering_keeps_likeness(
  one: Graph,
  new_one: Graph,
  one_numbers: [Int],
  other: Graph,
  new_other: Graph,
  other_numbers: [Int],
  depth: Int,
) {
  require is_reordering(one, new_one, one_numbers), is_reordering(other, new_other, other_numbers)
  decreases depth

  claim keeps_likeness(one, new_one, one_numbers, other, new_other, other_numbers, depth)

  if depth <= 0 { return }
  reordering_keeps_likeness(one, new_one, one_numbers, other, new_other, other_numbers, depth - 1)
  reordering_keeps_likeness(one, new_one, one_numbers, one, new_one, one_numbers, depth - 1)
  reordering_keeps_likeness(
    other,
    new_other,
    other_numbers,
    other,
    new_other,
    other_numbers,
    depth - 1,
  )
  reordering_keeps_likeness(other, new_other, other_numbers, one, new_one, one_numbers, depth - 1)
  prove every a in 0..one.labels.size {
    every b in 0..other.labels.size {
      are_alike(new_one, number(one_numbers, a), new_other, number(other_numbers, b), depth)
        == are_alike(one, a, other, b, depth)
    }
  } by {
    ends_stay_matched(one, new_one, one_numbers, a, other, new_other, other_numbers, b, depth - 1)
    ends_stay_matched(other, new_other, other_numbers, b, one, new_one, one_numbers, a, depth - 1)
  }
}

spec fn keeps_likeness(
  one: Graph,
  new_one: Graph,
  one_numbers: [Int],
  other: Graph,
  new_other: Graph,
  other_numbers: [Int],
  depth: Int,
) -> Bool {
  every a in 0..one.labels.size {
    every b in 0..other.labels.size {
      are_alike(new_one, number(one_numbers, a), new_other, number(other_numbers, b), depth)
        == are_alike(one, a, other, b, depth)
    }
  }
}

proof fn ends_stay_matched(
  one: Graph,
  new_one: Graph,
  one_numbers: [Int],
  a: Int,
  other: Graph,
  new_other: Graph,
  other_numbers: [Int],
  b: Int,
  depth: Int,
) {
  require is_reordering(one, new_one, one_numbers), is_reordering(other, new_other, other_numbers)
  require 0 <= a < one.labels.size, 0 <= b < other.labels.size
  require keeps_likeness(one, new_one, one_numbers, one, new_one, one_numbers, depth)
  require keeps_likeness(one, new_one, one_numbers, other, new_other, other_numbers, depth)

  claim has_ends_of(new_other, number(other_numbers, b), new_one, number(one_numbers, a), depth)
    == has_ends_of(other, b, one, a, depth)

  reordering_keeps_ends(one, new_one, one_numbers, a)
  prove every end in ends_at(one, a) {
    ends_like(renumbered(end, one_numbers), new_one, new_one, number(one_numbers, a), depth)
      == ends_like(end, one, one, a, depth)
  } by {
    reordering_keeps_counts(end, one, new_one, one_numbers, one, new_one, one_numbers, a, depth)
  }

  prove every end in ends_at(one, a) {
    ends_like(renumbered(end, one_numbers), new_one, new_other, number(other_numbers, b), depth)
      == ends_like(end, one, other, b, depth)
  } by {
    reordering_keeps_counts(
      end, one, new_one, one_numbers, other, new_other, other_numbers, b, depth,
    )
  }

  permutation_has_same_items(
    ends_at(new_one, number(one_numbers, a)),
    ends_at(one, a).map(end => renumbered(end, one_numbers)),
  )
}

proof fn reordering_keeps_counts(
  end: End,
  one: Graph,
  new_one: Graph,
  one_numbers: [Int],
  other: Graph,
  new_other: Graph,
  other_numbers: [Int],
  b: Int,
  depth: Int,
) {
  require is_reordering(other, new_other, other_numbers)
  require 0 <= end.far_node < one.labels.size, 0 <= b < other.labels.size
  require keeps_likeness(one, new_one, one_numbers, other, new_other, other_numbers, depth)

  claim ends_like(renumbered(end, one_numbers), new_one, new_other, number(other_numbers, b), depth)
    == ends_like(end, one, other, b, depth)

  reordering_keeps_ends(other, new_other, other_numbers, b)
  count_same(
    ends_at(other, b),
    it => it.direction == end.direction
      and it.label == end.label
      and are_alike(
        new_one,
        number(one_numbers, end.far_node),
        new_other,
        number(other_numbers, it.far_node),
        depth,
      ),
    it => it.direction == end.direction
      and it.label == end.label
      and are_alike(one, end.far_node, other, it.far_node, depth),
  )
}

proof fn reordering_keeps_ends(graph: Graph, other: Graph, numbers: [Int], node: Int) {
  require is_reordering(graph, other, numbers), 0 <= node < graph.labels.size

  spec before = ends_at(graph, node).map(end => renumbered(end, numbers))
  spec after = ends_at(other, number(numbers, node))
  claim is_permutation(after, before)

  permutation_size(numbers, nodes(graph))
  permutation_distinct(numbers, nodes(graph), it => it)
  prove every n in 0..graph.labels.size {
    (number(numbers, n) == number(numbers, node)) == (n == node)
  }

  prove every end in after + before { after.count_of(end) == before.count_of(end) } by {
    count_ends(other.edges, number(numbers, node), end)
    count_renumbered_ends(graph.edges, numbers, node, end)
    permutation_sum(
      other.edges.map(edge => line(edge.from, edge.to, edge)),
      graph.edges.map(edge => line(number(numbers, edge.from), number(numbers, edge.to), edge)),
      it => times_at(it, number(numbers, node), end),
    )
  }
}

// How many times a line gives a node this end.
spec fn times_at(it: Line, node: Int, end: End) -> Int {
  forward = if it.is_directed { Direction.outgoing } else { :undirected }
  backward = if it.is_directed { Direction.incoming } else { :undirected }
  Int(
    it.from == node and end.direction == forward and end.label == it.label and end.far_node == it.to
  )
    + Int(
      it.to == node
        and end.direction == backward
        and end.label == it.label
        and end.far_node == it.from
    )
}

proof fn count_ends(edges: [Edge], node: Int, end: End) {
  claim edges.flat_map(edge => ends_of(edge, node)).count_of(end)
    == edges.map(edge => line(edge.from, edge.to, edge)).sum(it => times_at(it, node, end))
}

proof fn count_renumbered_ends(edges: [Edge], numbers: [Int], node: Int, end: End) {
  require every edge in edges {
    (number(numbers, edge.from) == number(numbers, node)) == (edge.from == node)
      and (number(numbers, edge.to) == number(numbers, node)) == (edge.to == node)
  }

  claim edges.flat_map(edge => ends_of(edge, node)).map(it => renumbered(it, numbers)).count_of(end)
    == edges
      .map(edge => line(number(numbers, edge.from), number(numbers, edge.to), edge))
      .sum(it => times_at(it, number(numbers, node), end))
}

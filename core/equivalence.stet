// Proves that being alike divides nodes into classes, so that any node can stand for its pattern.

import ./graphs { Graph }
import ./likeness { level_gives_common, show_likeness }
import ./neighborhoods {
  End, are_alike, common_at, count_alike, ends_at, ends_like, has_ends_of, nodes,
}
import ./sums { once_each }
import ./vocabularies { Name }

pub proof fn likeness_is_reflexive(graph: Graph, node: Int, depth: Int) {
  decreases depth

  claim are_alike(graph, node, graph, node, depth)

  if depth > 0 { likeness_is_reflexive(graph, node, depth - 1) }
}

pub proof fn likeness_is_symmetric(one: Graph, a: Int, other: Graph, b: Int, depth: Int) {
  decreases depth

  claim are_alike(one, a, other, b, depth) == are_alike(other, b, one, a, depth)

  if depth > 0 { likeness_is_symmetric(one, a, other, b, depth - 1) }
}

// Two nodes that are alike are like the same nodes of any third graph.
pub proof fn likeness_is_transitive(
  one: Graph,
  a: Int,
  two: Graph,
  b: Int,
  three: Graph,
  c: Int,
  depth: Int,
) {
  require are_alike(one, a, two, b, depth)
  decreases (max(depth, 0), 0)

  claim are_alike(one, a, three, c, depth) == are_alike(two, b, three, c, depth)

  if depth <= 0 { return }

  likeness_is_transitive(one, a, two, b, three, c, depth - 1)
  if has_ends_of(three, c, two, b, depth - 1) and has_ends_of(two, b, three, c, depth - 1) {
    ends_are_passed_on(one, a, two, b, three, c, depth - 1)
    ends_are_passed_on(three, c, two, b, one, a, depth - 1)
  }

  if has_ends_of(three, c, one, a, depth - 1) and has_ends_of(one, a, three, c, depth - 1) {
    ends_are_passed_on(two, b, one, a, three, c, depth - 1)
    ends_are_passed_on(three, c, one, a, two, b, depth - 1)
  }
}

proof fn ends_are_passed_on(
  one: Graph,
  a: Int,
  two: Graph,
  b: Int,
  three: Graph,
  c: Int,
  depth: Int,
) {
  require depth >= 0, has_ends_of(two, b, one, a, depth), has_ends_of(three, c, two, b, depth)
  decreases (depth, 2)

  claim has_ends_of(three, c, one, a, depth)

  prove every end in ends_at(one, a) {
    ends_like(end, one, three, c, depth) == ends_like(end, one, two, b, depth)
  } by {
    // The end is like itself, so the second node has one of its kind too.
    likeness_is_reflexive(one, end.far_node, depth)
    prove ends_like(end, one, one, a, depth) > 0
    prove ends_like(end, one, two, b, depth) > 0
    if ends_at(two, b).first_where(it => is_like(end, one, it, two, depth)) is some(twin) {
      twins_count_alike(end, one, twin, two, two, b, depth)
      twins_count_alike(end, one, twin, two, three, c, depth)
    }
  }
}

spec fn is_like(end: End, home: Graph, other: End, graph: Graph, depth: Int) -> Bool {
  other.direction == end.direction
    and other.label == end.label
    and are_alike(home, end.far_node, graph, other.far_node, depth)
}

proof fn twins_count_alike(
  end: End,
  home: Graph,
  twin: End,
  twin_home: Graph,
  graph: Graph,
  node: Int,
  depth: Int,
) {
  require depth >= 0, is_like(end, home, twin, twin_home, depth)
  decreases (depth, 1)

  claim ends_like(end, home, graph, node, depth) == ends_like(twin, twin_home, graph, node, depth)

  prove every it in ends_at(graph, node) {
    is_like(end, home, it, graph, depth) == is_like(twin, twin_home, it, graph, depth)
  } by {
    likeness_is_transitive(home, end.far_node, twin_home, twin.far_node, graph, it.far_node, depth)
  }

  count_same(
    ends_at(graph, node),
    it => is_like(end, home, it, graph, depth),
    it => is_like(twin, twin_home, it, graph, depth),
  )
}

// Names each node by the first node that's like it.
pub spec fn class_names(graph: Graph, depth: Int) -> [Name] {
  nodes(graph).map(node => first_alike(graph, node, depth))
}

spec fn first_alike(graph: Graph, node: Int, depth: Int) -> Name {
  nodes(graph).find_where(it => are_alike(graph, node, graph, it, depth)) else 0
}

pub proof fn class_names_show_likeness(graph: Graph, depth: Int) {
  spec names = class_names(graph, depth)
  claim show_likeness(names, graph, names, graph, depth)
  claim every a, name in names {
    are_alike(graph, a, graph, name, depth) and name < names.size
  }

  prove every a in 0..graph.labels.size {
    are_alike(graph, a, graph, first_alike(graph, a, depth), depth)
  } by {
    likeness_is_reflexive(graph, a, depth)
  }

  prove every a in 0..graph.labels.size {
    every b in 0..graph.labels.size {
      (first_alike(graph, a, depth) == first_alike(graph, b, depth))
        == are_alike(graph, a, graph, b, depth)
    }
  } by {
    mine = first_alike(graph, a, depth)
    theirs = first_alike(graph, b, depth)
    if are_alike(graph, a, graph, b, depth) {
      likeness_is_transitive(graph, a, graph, b, graph, mine, depth)
      likeness_is_transitive(graph, a, graph, b, graph, theirs, depth)
    } else {
      likeness_is_transitive(graph, a, graph, mine, graph, b, depth)
      likeness_is_symmetric(graph, b, graph, theirs, depth)
    }
  }
}

// A sum over patterns can be taken over the classes' names, which are nodes.
pub proof fn common_by_classes(one: Graph, other: Graph, depth: Int) {
  claim common_at(one, other, depth)
    == once_each(class_names(one, depth)).sum(node => smaller_count(one, node, other, depth))

  class_names_show_likeness(one, depth)
  prove every a, name in class_names(one, depth) {
    smaller_count(one, name, other, depth) == smaller_count(one, a, other, depth)
  } by {
    alike_nodes_count_alike(one, a, name, one, depth)
    alike_nodes_count_alike(one, a, name, other, depth)
  }

  level_gives_common(
    class_names(one, depth),
    one,
    other,
    depth,
    node => smaller_count(one, node, other, depth),
  )
}

pub spec fn smaller_count(one: Graph, a: Int, other: Graph, depth: Int) -> Int {
  min(count_alike(one, a, one, depth), count_alike(one, a, other, depth))
}

pub proof fn alike_nodes_count_alike(one: Graph, a: Int, twin: Int, other: Graph, depth: Int) {
  require are_alike(one, a, one, twin, depth)

  claim count_alike(one, a, other, depth) == count_alike(one, twin, other, depth)

  prove every b in nodes(other) {
    are_alike(one, a, other, b, depth) == are_alike(one, twin, other, b, depth)
  } by {
    likeness_is_transitive(one, a, one, twin, other, b, depth)
  }
}

// What the spec means by two nodes having the same pattern, and by a raw score, in terms of the
// graphs alone. Only claims use this, and it shares no code with the relabeling that it judges.

import ./graphs { Direction, Edge, Graph }
import ./measures { Measure }

// One end of an edge, as the node at that end sees it.
pub spec data End { direction: Direction, label: Text, far_node: Int }

// The ends that an edge has at a node: none, one, or two if it's a loop.
pub spec fn ends_of(edge: Edge, node: Int) -> [End] {
  forward = if edge.is_directed { Direction.outgoing } else { :undirected }
  backward = if edge.is_directed { Direction.incoming } else { :undirected }
  leaving: [End] = if edge.from == node {
    [End { direction: forward, label: edge.label, far_node: edge.to }]
  } else {
    []
  }

  arriving: [End] = if edge.to == node {
    [End { direction: backward, label: edge.label, far_node: edge.from }]
  } else {
    []
  }

  leaving + arriving
}

pub spec fn ends_at(graph: Graph, node: Int) -> [End] {
  claim every end in result { 0 <= end.far_node < graph.labels.size }

  graph.edges.flat_map(edge => ends_of(edge, node))
}

// Whether node `a` of one graph and node `b` of another have the same pattern at a depth. At depth
// 0 they have the same label. After that, they were alike at the depth before, and have equally
// many ends of each kind.
pub spec fn are_alike(one: Graph, a: Int, other: Graph, b: Int, depth: Int) -> Bool {
  decreases (max(depth, 0), 0)

  if depth <= 0 { return one.labels.get(a) == other.labels.get(b) }

  are_alike(one, a, other, b, depth - 1)
    and has_ends_of(other, b, one, a, depth - 1)
    and has_ends_of(one, a, other, b, depth - 1)
}

// Whether a node has just as many as the node `model` of the graph `home`, of each kind of end that
// the model has.
pub spec fn has_ends_of(graph: Graph, node: Int, home: Graph, model: Int, depth: Int) -> Bool {
  decreases (max(depth, 0), 2)

  every end in ends_at(home, model) {
    ends_like(end, home, graph, node, depth) == ends_like(end, home, home, model, depth)
  }
}

// How many of a node's ends are of the same kind as `end`, which is from the graph `home`. They
// have its direction and its label, and their far nodes are alike.
pub spec fn ends_like(end: End, home: Graph, graph: Graph, node: Int, depth: Int) -> Int {
  decreases (max(depth, 0), 1)

  ends_at(graph, node).count(it => {
    it.direction == end.direction
      and it.label == end.label
      and are_alike(home, end.far_node, graph, it.far_node, depth)
  })
}

// The cosine's raw score is the number of ways to pick a depth, and a node of each graph, so that
// the two are alike.
pub spec fn cosine_raw_score(one: Graph, other: Graph, depth: Int) -> Int {
  range_list(0, depth + 1).sum(level => alike_pairs(one, other, level))
}

pub spec fn alike_pairs(one: Graph, other: Graph, depth: Int) -> Int {
  nodes(one).sum(a => nodes(other).count(b => are_alike(one, a, other, b, depth)))
}

// The raw score of an overlap or a coverage is the smaller of each pattern's counts in the two
// graphs, added up over all depths.
pub spec fn common_total(one: Graph, other: Graph, depth: Int) -> Int {
  range_list(0, depth + 1).sum(level => common_at(one, other, level))
}

pub spec fn common_at(one: Graph, other: Graph, depth: Int) -> Int {
  nodes(one).sum(a => common_at_node(one, a, other, depth))
}

// Each pattern is counted at the first node that has it.
pub spec fn common_at_node(one: Graph, a: Int, other: Graph, depth: Int) -> Int {
  if any earlier in 0..a { are_alike(one, a, one, earlier, depth) } { return 0 }

  min(count_alike(one, a, one, depth), count_alike(one, a, other, depth))
}

// How many of the other graph's nodes have the pattern of node `a`.
pub spec fn count_alike(one: Graph, a: Int, other: Graph, depth: Int) -> Int {
  nodes(other).count(b => are_alike(one, a, other, b, depth))
}

pub spec fn raw_score_by(measure: Measure, one: Graph, other: Graph, depth: Int) -> Int {
  if measure == :cosine {
    cosine_raw_score(one, other, depth)
  } else {
    common_total(one, other, depth)
  }
}

// A graph's raw score against itself, which under overlap and coverage is its total.
pub spec fn self_score_by(measure: Measure, graph: Graph, depth: Int) -> Int {
  if measure == :cosine {
    cosine_raw_score(graph, graph, depth)
  } else {
    graph.labels.size * (depth + 1)
  }
}

// Whether `graph` has each of the other's patterns at least as often.
pub spec fn covers(graph: Graph, other: Graph, depth: Int) -> Bool {
  every level in 0..depth + 1 {
    every a in 0..other.labels.size {
      count_alike(other, a, graph, level) >= count_alike(other, a, other, level)
    }
  }
}

// A node's part of the cosine's raw score.
pub spec fn node_pairs(one: Graph, a: Int, other: Graph, depth: Int) -> Int {
  range_list(0, depth + 1).sum(level => count_alike(one, a, other, level))
}

// A node's part of any raw score. It's added up in floats, from the shallowest pattern on.
pub spec fn node_contribution(
  measure: Measure,
  one: Graph,
  a: Int,
  other: Graph,
  depth: Int,
) -> F64 {
  decreases depth + 1

  if depth < 0 { return 0.0 }

  plus_part(
    node_contribution(measure, one, a, other, depth - 1),
    measure,
    count_alike(one, a, one, depth),
    count_alike(one, a, other, depth),
  )
}

// A pattern's contribution is divided equally among the `mine` nodes that have it.
pub spec fn plus_part(total: F64, measure: Measure, mine: Int, theirs: Int) -> F64 {
  if not (0 < mine <= Int.max_value() and 0 < theirs <= Int.max_value()) { return total }

  total + if measure == :cosine { F64(theirs) } else { F64(min(mine, theirs)) / F64(mine) }
}

pub spec fn nodes(graph: Graph) -> [Int] { range_list(0, graph.labels.size) }

pub spec fn number(numbers: [Int], node: Int) -> Int { numbers.get(node) else -1 }

// The same end, with another number for its far node.
pub spec fn renumbered(end: End, numbers: [Int]) -> End {
  End { ..end, far_node: number(numbers, end.far_node) }
}

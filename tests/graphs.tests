import lookalike { Graph, UnknownNode, arrow, edge }

test "a graph may be empty, or have loops and parallel edges" {
  expect Graph([], []).labels.is_empty()
  expect Graph(["a", "b"], [edge(0, 0), edge(0, 1), edge(0, 1), arrow(1, 0, "x")]).edges.size == 4
}

test "an edge has to join nodes that the graph has" {
  node = each(-1, 2, Int.min_value(), Int.max_value())
  expect Graph(["a", "b"], [edge(0, 1), edge(node, 1)]) fails UnknownNode { edge: 1, node }
  expect Graph(["a", "b"], [arrow(0, node)]) fails UnknownNode { edge: 0, node }
}

test "the failure names the first bad edge, and its first bad end" {
  expect Graph(["a", "b"], [edge(0, 1), edge(7, 5), edge(0, 2)]) fails UnknownNode {
    edge: 1,
    node: 7,
  }
}

expect "{UnknownNode { edge: 1, node: 7 }}" == "edge 1 names node 7, which the graph doesn't have"

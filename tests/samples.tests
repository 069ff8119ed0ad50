// Small generated graphs. They have few labels, so that two of them often share deep patterns.
import lookalike { Edge, Graph, Index, edge }
import random
import ../core/reorderings { is_reordering }

pub type Pick = Int where 0 <= it < 60
pub type Depth = Int where 0 <= it <= 3
pub data SampleEdge { from: Pick, to: Pick, is_marked: Bool, is_directed: Bool }
pub type SampleNodes = List<Bool> where it.size <= 6
pub type SampleEdges = List<SampleEdge> where it.size <= 7
pub data Sample { nodes: SampleNodes, edges: SampleEdges }

// Nodes and edges both use the label "a", which must not confuse them.
pub fn Sample.graph(self) -> Graph {
  if @nodes.is_empty() { return Graph([], []) }

  edges = @edges.map(edge => Edge {
    from: edge.from % @nodes.size,
    to: edge.to % @nodes.size,
    label: if edge.is_marked { "a" } else { "" },
    is_directed: edge.is_directed,
  })

  Graph(@nodes.map(is_marked => if is_marked { "b" } else { "a" }), edges)
}

pub type Library = List<Sample> where it.size <= 5

// For libraries that are larger than generated ones. Among dozens of these, some scores tie.
pub fn random_graph(edit rng: random.Rng) -> Graph {
  labels: List<Text> = ["a", "A", "b"]
  size = 1 + rng.below(4)
  Graph(
    List.filled_by(size, _ => labels[rng.below(3)]),
    List.filled_by(rng.below(4), _ => Edge {
      from: rng.below(size),
      to: rng.below(size),
      label: labels[rng.below(2)],
      is_directed: rng.below(4) == 0,
    }),
  )
}

// Both graphs, with an edge from the first node of one to the first of the other.
pub fn joined(one: Graph, other: Graph) -> Graph {
  offset = one.labels.size
  moved = other.edges.map(it => Edge { ..it, from: it.from + offset, to: it.to + offset })
  Graph(one.labels + other.labels, one.edges + moved + [edge(0, offset)])
}

// The keys are "0", "1" and so on.
pub fn index_of(graphs: [Graph], depth: Size) -> Index {
  var index = Index(depth)
  for at, graph in graphs { index.add("{at}", graph) }
  index
}

// Returns the same graph with its nodes renumbered, its edges reordered, and some undirected edges
// written from their other end. It also returns each node's new number.
pub fn shuffled(graph: Graph, seed: Int) -> (Graph, List<Int>) {
  // What the tests try is among what the proofs cover.
  tested claim succeeds and is_reordering(graph, result.0, result.1)

  var rng = random.new(seed), numbers = List.filled_by(graph.labels.size, node => Int(node))
  rng.shuffle(edit numbers)

  var labels = copy graph.labels
  for node, label in graph.labels { labels[numbers[node]] = label }

  var edges = graph.edges.map(edge => {
    is_flipped = not edge.is_directed and rng.below(2) == 0
    (from, to) = if is_flipped { (edge.to, edge.from) } else { (edge.from, edge.to) }
    Edge { ..edge, from: numbers[from], to: numbers[to] }
  })

  rng.shuffle(edit edges)
  (Graph(labels, edges), numbers)
}

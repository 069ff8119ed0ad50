// Small generated graphs. They have few labels, so that two of them often share deep patterns.
import lookalike { Edge, Graph }

pub type Pick = Int where 0 <= it < 60
pub type Depth = Int where 0 <= it <= 3
pub data SampleEdge { from: Pick, to: Pick, is_marked: Bool, is_directed: Bool }
pub type SampleNodes = List<Bool> where it.size <= 6
pub type SampleEdges = List<SampleEdge> where it.size <= 7
pub data Sample { nodes: SampleNodes, edges: SampleEdges }

// Nodes and edges both use the label "a", which must not confuse them.
pub fn Sample.graph(self) -> Graph {
  if @nodes.is_empty() { return Graph([], []) }

  edges = @edges.map(edge => Edge {
    from: edge.from % @nodes.size,
    to: edge.to % @nodes.size,
    label: if edge.is_marked { "a" } else { "" },
    is_directed: edge.is_directed,
  })

  Graph(@nodes.map(is_marked => if is_marked { "b" } else { "a" }), edges)
}

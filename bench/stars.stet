// The star that both benchmarks use.
import lookalike { Graph, edge }

// Labels that all differ.
pub fn numbered(size: Size) -> List<Text> { List.filled_by(size, node => "n{node}") }

// One node with a great many neighbors, no two of them alike. Only its last edge may have a label.
pub fn star(size: Size, last_label: Str = "") -> Graph {
  edges = List.filled_by(size - 2, at => edge(0, at + 1))
  Graph(numbered(size), edges + [edge(0, size - 1, last_label)])
}

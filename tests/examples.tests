// Graphs whose scores are worked out by hand.
import lookalike { Graph, Index, arrow, edge }

pub fn ring(size: Size) -> Graph {
  Graph(List.filled(size, "C"), List.filled_by(size, at => edge(at, (at + 1) % size)))
}

pub fn molecules() -> Index {
  var index = Index(depth: 1)
  index.add("ethanol", Graph(["C", "C", "O"], [edge(0, 1, "single"), edge(1, 2, "single")]))
  index.add("ethanal", Graph(["C", "C", "O"], [edge(0, 1, "single"), edge(1, 2, "double")]))
  index
}

pub fn propanol() -> Graph {
  Graph(["C", "C", "C", "O"], List.filled_by(3, at => edge(at, at + 1, "single")))
}

fn steps(labels: List<Text>) -> Graph {
  Graph(labels, List.filled_by(labels.size - 1, at => arrow(at, at + 1)))
}

pub fn workflows() -> Index {
  var index = Index(depth: 1)
  index.add("long", steps(["draft", "review", "publish", "notify"]))
  index.add("back", steps(["publish", "review", "draft"]))
  index
}

pub fn publishing() -> Graph { steps(["draft", "review", "publish"]) }

// It shares nothing with the workflows.
pub fn sealing() -> Graph { Graph(["sign", "seal", "seal"], [arrow(0, 1), arrow(0, 2)]) }

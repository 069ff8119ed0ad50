// The labeled graphs that callers supply.

// An edge between two nodes, which are numbered from 0.
pub data Edge { from: Int, to: Int, label: Text = "", is_directed: Bool = false }

// One graph may have both directed and undirected edges, as well as loops and parallel edges.
pub type Graph { pub readonly labels: List<Text>, pub readonly edges: List<Edge> }
  claim every edge in @edges {
    0 <= edge.from < @labels.size and 0 <= edge.to < @labels.size
  }

// The edge at position `edge` names a node that the graph doesn't have.
pub data UnknownNode { edge: Size, node: Int }

pub UnknownNode is Shown {
  fn text(self) -> Text {
    "edge {@edge} names node {@node}, which the graph doesn't have"
  }
}

// Makes a graph that has a node for each label.
pub fn Graph.new(take labels: List<Text>, take edges: List<Edge>) -> Graph fails UnknownNode {
  claim succeeds == every edge in old edges {
    0 <= edge.from < old labels.size and 0 <= edge.to < old labels.size
  }

  claim if succeeds { result.labels == old labels and result.edges == old edges }

  for at, edge in edges {
    if not 0 <= edge.from < labels.size { fail UnknownNode { edge: at, node: edge.from } }
    if not 0 <= edge.to < labels.size { fail UnknownNode { edge: at, node: edge.to } }
  }

  Graph { labels, edges }
}

// How an edge looks from one of its ends.
pub type Direction = outgoing | incoming | undirected

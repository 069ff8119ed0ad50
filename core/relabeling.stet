// Weisfeiler-Lehman relabeling: each round renames every node by its own name and its neighbors'.

import ./graphs { Direction, Graph }
import ./vocabularies { Link, Name, Vocabulary, name_of, neighborhood }

// Returns every node's name at depth 0, then every node's name at depth 1, and so on up to `depth`.
// Patterns that `known` doesn't have are named in `added`.
pub fn relabel(graph: Graph, depth: Size, known: Vocabulary, edit added: Vocabulary) -> List<Name> {
  edge_labels = graph.edges.map(edge => name_of(:label(edge.label), known, edit added))
  var names = graph.labels.map(label => name_of(:label(label), known, edit added))
  for _ in 0..depth {
    previous = names.size - graph.labels.size
    for node, links in take links_of_nodes(graph, edge_labels, names[previous..]) {
      names.push(name_of(neighborhood(names[previous + node], links), known, edit added))
    }
  }

  names
}

// How many nodes there were in the graph for which `relabel` returned these names.
pub fn count_nodes(names: [Name], depth: Size) -> Size {
  require names.size % (depth + 1) == 0

  names.size / (depth + 1)
}

// Returns each node's links. An edge has two ends, so a loop gives its node two links.
fn links_of_nodes(graph: Graph, edge_labels: [Name], names: [Name]) -> List<List<Link>> {
  require edge_labels.size == graph.edges.size, names.size == graph.labels.size

  var links = List.filled(names.size, List<Link>())
  for at, edge in graph.edges {
    label = edge_labels[at]
    forward = if edge.is_directed { Direction.outgoing } else { :undirected }
    backward = if edge.is_directed { Direction.incoming } else { :undirected }
    links[edge.from].push(Link { direction: forward, label, neighbor: names[edge.to] })
    links[edge.to].push(Link { direction: backward, label, neighbor: names[edge.from] })
  }

  links
}

// Weisfeiler-Lehman relabeling: each round renames every node by its own name and its neighbors'.

import ./graphs { Direction, Graph }
import ./namings {
  are_labels, are_links, end_of, is_naming, is_neighborhood, is_next_level, label_of, level,
  level_lasts, links_last, links_may_be_sorted, named_ends, naming_deepens, naming_lasts,
}
import ./neighborhoods { ends_of, renumbered }
import ./vocabularies { Link, Name, Pattern, Vocabulary, extends, name_of, neighborhood }

// Returns every node's name at depth 0, then every node's name at depth 1, and so on up to `depth`.
// Patterns that `known` doesn't have are named in `added`.
pub fn relabel(graph: Graph, depth: Size, known: Vocabulary, edit added: Vocabulary) -> List<Name> {
  claim is_naming(result, graph, depth, known.list() + added.list())
  claim extends(known.list() + added.list(), known.list() + (old added).list())

  edge_labels = name_edge_labels(graph, known, edit added)
  var names = first_level(graph, known, edit added)
  for done in 0..depth {
    invariant is_naming(names, graph, done, known.list() + added.list())

    spec earlier = known.list() + added.list()
    previous = names.size - graph.labels.size
    next = next_level(graph, edge_labels, names[previous..], known, edit added)
    proof naming_lasts(names, graph, done, earlier, known.list() + added.list())
    proof naming_deepens(names, next, graph, done, known.list() + added.list())
    names.extend(next)
  }

  names
}

fn name_edge_labels(graph: Graph, known: Vocabulary, edit added: Vocabulary) -> List<Name> {
  claim are_labels(result, graph.edges.map(edge => edge.label), known.list() + added.list())
  claim extends(known.list() + added.list(), known.list() + (old added).list())

  var names = List<Name>()
  names.reserve(graph.edges.size)
  for edge in graph.edges { names.push(name_of(:label(edge.label), known, edit added)) }

  names
}

fn first_level(graph: Graph, known: Vocabulary, edit added: Vocabulary) -> List<Name> {
  claim are_labels(result, graph.labels, known.list() + added.list())
  claim extends(known.list() + added.list(), known.list() + (old added).list())

  var names = List<Name>()
  names.reserve(graph.labels.size)
  for label in graph.labels { names.push(name_of(:label(label), known, edit added)) }

  names
}

// One round, which renames each node by its name and its neighbors' in the round `before`.
fn next_level(
  graph: Graph,
  edge_labels: [Name],
  before: [Name],
  known: Vocabulary,
  edit added: Vocabulary,
) -> List<Name> {
  require edge_labels.size == graph.edges.size, before.size == graph.labels.size
  proved require are_labels(
    edge_labels,
    graph.edges.map(edge => edge.label),
    known.list() + added.list(),
  )

  claim result.size == before.size
    and is_next_level(result, before, graph, known.list() + added.list())
  claim extends(known.list() + added.list(), known.list() + (old added).list())

  spec start = known.list() + added.list()
  var names = List<Name>()
  names.reserve(before.size)
  for node, links in take links_of_nodes(graph, edge_labels, before, proof_only(start)) {
    invariant names.size == node
      and is_next_level(names, before, graph, known.list() + added.list())

    spec unsorted = links
    pattern = neighborhood(before[node], links)
    spec made = pattern
    name = name_of(pattern, known, edit added)
    prove is_neighborhood(name, before, graph, node, known.list() + added.list()) by {
      links_last(unsorted, named_ends(graph, node, before), start, known.list() + added.list())
      if made is :neighborhood(_, sorted) {
        links_may_be_sorted(
          unsorted,
          sorted,
          named_ends(graph, node, before),
          known.list() + added.list(),
        )
      }
    }

    names.push(name)
  }

  names
}

// How many nodes there were in the graph for which `relabel` returned these names.
pub fn count_nodes(names: [Name], depth: Size) -> Size {
  require names.size % (depth + 1) == 0

  names.size / (depth + 1)
}

// Returns each node's links. An edge has two ends, so a loop gives its node two links.
fn links_of_nodes(
  graph: Graph,
  edge_labels: [Name],
  names: [Name],
  patterns: ProofOnly<List<Pattern>>,
) -> List<List<Link>> {
  require edge_labels.size == graph.edges.size, names.size == graph.labels.size
  proved require are_labels(edge_labels, graph.edges.map(edge => edge.label), patterns)

  claim result.size == names.size
  claim every node, links in result { are_links(links, named_ends(graph, node, names), patterns) }

  var links = List.filled(names.size, List<Link>())
  for at, edge in graph.edges {
    invariant links.size == names.size
    invariant every list in links {
      every link in list { label_of(link.label, patterns) is not none }
    }

    invariant every node, list in links {
      list.map(link => end_of(link, patterns))
        == graph.edges[..at].flat_map(it => ends_of(it, node)).map(end => renumbered(end, names))
    }

    label = edge_labels[at]
    forward = if edge.is_directed { Direction.outgoing } else { :undirected }
    backward = if edge.is_directed { Direction.incoming } else { :undirected }
    links[edge.from].push(Link { direction: forward, label, neighbor: names[edge.to] })
    links[edge.to].push(Link { direction: backward, label, neighbor: names[edge.from] })
  }

  links
}

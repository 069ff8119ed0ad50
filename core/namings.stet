// What it means for a list of names to be a graph's. Only claims use this.

import ./graphs { Graph }
import ./neighborhoods { End, ends_at, renumbered }
import ./vocabularies { Link, Name, Pattern, extends, is_in_order }

// Whether `names` has every node's name at depth 0, then at depth 1, and so on up to `depth`, where
// `patterns` says what each name means.
pub spec fn is_naming(names: [Name], graph: Graph, depth: Int, patterns: [Pattern]) -> Bool {
  names.size == (depth + 1) * graph.labels.size
    and (every at in 0..depth + 1 { level(names, graph, at).size == graph.labels.size })
    and are_labels(level(names, graph, 0), graph.labels, patterns)
    and every at in 1..depth + 1 {
      is_next_level(level(names, graph, at), level(names, graph, at - 1), graph, patterns)
    }
}

// The nodes' names at one depth.
pub spec fn level(names: [Name], graph: Graph, depth: Int) -> [Name] {
  chunk(names, graph.labels.size, depth)
}

pub spec fn chunk(names: [Name], size: Int, at: Int) -> [Name] {
  start = at * size
  if size >= 0 and 0 <= start <= names.size - size { names[start..start + size] } else { [] }
}

pub spec fn are_labels(names: [Name], labels: [Text], patterns: [Pattern]) -> Bool {
  names.size == labels.size and every at, name in names { label_of(name, patterns) == labels[at] }
}

pub spec fn label_of(name: Name, patterns: [Pattern]) -> Text? {
  if patterns.get(name) is some(:label(label)) { label } else { none }
}

// `names` may stop short of the last node.
pub spec fn is_next_level(
  names: [Name],
  before: [Name],
  graph: Graph,
  patterns: [Pattern],
) -> Bool {
  every node, name in names { is_neighborhood(name, before, graph, node, patterns) }
}

// Whether a name stands for a node's name at the depth before, along with its links in order.
pub spec fn is_neighborhood(
  name: Name,
  before: [Name],
  graph: Graph,
  node: Int,
  patterns: [Pattern],
) -> Bool {
  patterns.get(name) is some(:neighborhood(center, links))
    and before.get(node) == center
    and is_in_order(links)
    and are_links(links, named_ends(graph, node, before), patterns)
}

// A node's ends, each with its far node's name in place of its number.
pub spec fn named_ends(graph: Graph, node: Int, names: [Name]) -> [End] {
  ends_at(graph, node).map(end => renumbered(end, names))
}

// Whether there's a link for each end, in any order.
pub spec fn are_links(links: [Link], ends: [End], patterns: [Pattern]) -> Bool {
  (every link in links { label_of(link.label, patterns) is not none })
    and is_permutation(links.map(link => end_of(link, patterns)), ends)
}

pub spec fn end_of(link: Link, patterns: [Pattern]) -> End {
  End {
    direction: link.direction,
    label: label_of(link.label, patterns) else "",
    far_node: link.neighbor,
  }
}

// Naming more patterns leaves a graph's names its own.
pub proof fn naming_lasts(
  names: [Name],
  graph: Graph,
  depth: Int,
  earlier: [Pattern],
  later: [Pattern],
) {
  require is_naming(names, graph, depth, earlier), extends(later, earlier)

  claim is_naming(names, graph, depth, later)

  prove every at in 1..depth + 1 {
    is_next_level(level(names, graph, at), level(names, graph, at - 1), graph, later)
  } by {
    level_lasts(level(names, graph, at), level(names, graph, at - 1), graph, earlier, later)
  }
}

pub proof fn level_lasts(
  names: [Name],
  before: [Name],
  graph: Graph,
  earlier: [Pattern],
  later: [Pattern],
) {
  require is_next_level(names, before, graph, earlier), extends(later, earlier)

  claim is_next_level(names, before, graph, later)

  prove every node, name in names { is_neighborhood(name, before, graph, node, later) } by {
    if earlier.get(name) is some(:neighborhood(_, links)) {
      links_last(links, named_ends(graph, node, before), earlier, later)
    }
  }
}

pub proof fn links_last(links: [Link], ends: [End], earlier: [Pattern], later: [Pattern]) {
  require are_links(links, ends, earlier), extends(later, earlier)

  claim are_links(links, ends, later)

  prove links.map(link => end_of(link, later)) == links.map(link => end_of(link, earlier))
}

pub proof fn links_may_be_sorted(links: [Link], sorted: [Link], ends: [End], patterns: [Pattern]) {
  require are_links(links, ends, patterns), is_permutation(sorted, links)

  claim are_links(sorted, ends, patterns)
}

pub proof fn naming_deepens(
  names: [Name],
  next: [Name],
  graph: Graph,
  depth: Int,
  patterns: [Pattern],
) {
  require depth >= 0, is_naming(names, graph, depth, patterns), next.size == graph.labels.size
  require is_next_level(next, level(names, graph, depth), graph, patterns)

  claim is_naming(names + next, graph, depth + 1, patterns)

  prove every at in 0..depth + 1 { level(names + next, graph, at) == level(names, graph, at) }
}

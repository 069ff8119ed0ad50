// Proves that two graphs which share a pattern also share the patterns that it's made from. An
// explanation relies on that to spell the pattern out.

import ./graphs { Graph }
import ./namings {
  chunk, end_of, is_naming, is_neighborhood, label_of, level, named_ends, naming_lasts,
}
import ./vocabularies { Name, Pattern, extends }

// The patterns, one depth down, that a pattern is made from.
pub spec fn parts_of(name: Name, patterns: [Pattern]) -> [Name] {
  if patterns.get(name) is some(:neighborhood(center, links)) {
    [center] + links.map(link => link.neighbor)
  } else {
    []
  }
}

// Whether `patterns` has this name, and the labels of its edges.
pub spec fn is_known(name: Name, patterns: [Pattern]) -> Bool {
  match patterns.get(name) {
    none => false
    some(:label(_)) => true
    some(:neighborhood(_, links)) => every link in links {
      label_of(link.label, patterns) is not none
    }
  }
}

// What an explanation needs of two graphs' names.
pub spec fn can_be_explained(
  query: [Name],
  graph: [Name],
  depth: Size,
  patterns: [Pattern],
) -> Bool {
  node_count = query.size / (depth + 1)
  query.size % (depth + 1) == 0 and graph.size % (depth + 1) == 0 and every at in 0..depth + 1 {
    every name in chunk(query, node_count, at) {
      if graph.has(name) {
        is_known(name, patterns) and every part in parts_of(name, patterns) {
          at > 0 and chunk(query, node_count, at - 1).has(part) and graph.has(part)
        }
      }
    }
  }
}

// What it takes to spell out any of a graph's patterns, shared or not.
pub spec fn can_be_spelled(names: [Name], depth: Size, patterns: [Pattern]) -> Bool {
  node_count = names.size / (depth + 1)
  names.size % (depth + 1) == 0 and every at in 0..depth + 1 {
    every name in chunk(names, node_count, at) {
      is_known(name, patterns) and every part in parts_of(name, patterns) {
        at > 0 and chunk(names, node_count, at - 1).has(part)
      }
    }
  }
}

// The query's own patterns are only in `all`.
pub proof fn namings_can_be_explained(
  mine: [Name],
  query: Graph,
  theirs: [Name],
  graph: Graph,
  depth: Size,
  known: [Pattern],
  all: [Pattern],
) {
  require is_naming(mine, query, depth, all),
    is_naming(theirs, graph, depth, known),
    extends(all, known)

  claim can_be_explained(mine, theirs, depth, known)

  prove every name in theirs {
    is_known(name, known) and every part in parts_of(name, known) { theirs.has(part) }
  } by {
    naming_has_parts(theirs, graph, depth, known, name)
  }

  prove every at in 0..depth + 1 {
    every name in level(mine, query, at) {
      every part in parts_of(name, all) { at > 0 and level(mine, query, at - 1).has(part) }
    }
  } by {
    level_has_parts(mine, query, depth, all, at)
  }
}

pub proof fn naming_can_be_spelled(names: [Name], graph: Graph, depth: Size, patterns: [Pattern]) {
  require is_naming(names, graph, depth, patterns)

  claim can_be_spelled(names, depth, patterns)

  prove every at in 0..depth + 1 {
    every name in level(names, graph, at) {
      is_known(name, patterns) and every part in parts_of(name, patterns) {
        at > 0 and level(names, graph, at - 1).has(part)
      }
    }
  } by {
    level_has_parts(names, graph, depth, patterns, at)
  }
}

proof fn naming_has_parts(
  names: [Name],
  graph: Graph,
  depth: Size,
  patterns: [Pattern],
  name: Name,
) {
  require is_naming(names, graph, depth, patterns), names.has(name)

  claim is_known(name, patterns) and every part in parts_of(name, patterns) { names.has(part) }

  if names.find(name) is some(position) {
    at = position / graph.labels.size
    level_has_parts(names, graph, depth, patterns, at)
  }
}

proof fn level_has_parts(names: [Name], graph: Graph, depth: Size, patterns: [Pattern], at: Int) {
  require is_naming(names, graph, depth, patterns), 0 <= at <= depth

  claim every name in level(names, graph, at) {
    is_known(name, patterns) and every part in parts_of(name, patterns) {
      at > 0 and level(names, graph, at - 1).has(part)
    }
  }

  if at == 0 { return }
  before = level(names, graph, at - 1)
  prove every node, name in level(names, graph, at) {
    is_known(name, patterns) and every part in parts_of(name, patterns) { before.has(part) }
  } by {
    neighborhood_has_parts(name, before, graph, node, patterns)
  }
}

proof fn neighborhood_has_parts(
  name: Name,
  before: [Name],
  graph: Graph,
  node: Int,
  patterns: [Pattern],
) {
  require is_neighborhood(name, before, graph, node, patterns), before.size == graph.labels.size

  claim is_known(name, patterns) and every part in parts_of(name, patterns) { before.has(part) }
}

// Divides the raw score of two graphs among the patterns that they share.

import ./excerpts { Excerpt, excerpts_of }
import ./expansions { LineLimit }
import ./graphs { Graph }
import ./measures { Measure, contribution }
import ./namings { chunk }
import ./parts { can_be_explained }
import ./postings { Postings }
import ./relabeling { count_nodes }
import ./scores {
  keys_are_once_each, plus_contribution, raw_by_pattern, raw_of_names, score_is_too_large,
}
import ./shapes { Shape, are_same, has_all_parts, leads_within, shapes_of, take_shapes }
import ./vocabularies { Name, Vocabulary }

// A neighborhood that both graphs have.
pub type SharedPattern {
  // How many edges it reaches from its center.
  pub readonly depth: Size,
  // The label at its center.
  pub readonly label: Text,
  // The nodes that it's centered on in each graph, in ascending order.
  pub readonly query_nodes: List<Int>,
  pub readonly graph_nodes: List<Int>,
  // Its part of the raw score, which is the product of those two lists' sizes under the cosine,
  // and the smaller of them under overlap and coverage.
  pub readonly contribution: Int,
  // How many of the indexed graphs have it.
  pub readonly graph_count: Size,
  // All the patterns of one explanation share this list, and `shape` is this one's position in it.
  shapes: Frozen<List<Shape>>,
  shape: Size,
  // This only makes `==` quicker.
  excerpt: Excerpt? = none,
}
  claim @contribution >= 0
  claim @shape < @shapes.size and every it in @shapes.value { leads_within(it, @shapes.size) }

// Whether each pattern contributes what the measure says, for its two lists of nodes.
pub spec fn have_contributions(measure: Measure, patterns: [SharedPattern]) -> Bool {
  every it in patterns {
    it.contribution == contribution(measure, it.query_nodes.size, it.graph_nodes.size)
  }
}

// The list of shapes also has the explanation's other patterns, which mustn't count.
pub SharedPattern is Equal {
  fn equals(self, other: Self) -> Bool {
    claim terminates
    claim never panics

    @depth == other.depth
      and @query_nodes == other.query_nodes
      and @graph_nodes == other.graph_nodes
      and @contribution == other.contribution
      and @graph_count == other.graph_count
      and are_same(@shapes.value, @shape, @excerpt, other.shapes.value, other.shape, other.excerpt)
  }
}

// Writes the neighborhood as an indented tree, with its center first and each neighbor under the
// node that it's joined to. If that takes over `max_lines`, the farthest are left out, and each
// line that has lost a neighbor ends in "...".
pub fn SharedPattern.expand(self, max_lines: LineLimit = 40) -> Text {
  claim terminates
  claim never panics

  expansions.expand(@shapes.value, @shape, max_lines)
}

// Takes each graph's names as `relabel` returns them, and returns every pattern that they share,
// the most telling first.
pub fn shared_patterns(
  measure: Measure,
  query_graph: Graph,
  query: [Name],
  graph: [Name],
  depth: Size,
  vocabulary: Vocabulary,
  postings: Postings,
) -> List<SharedPattern> {
  proved require can_be_explained(query, graph, depth, vocabulary.list())
  proved require every name in graph { postings.has(name) }
  proved require query.size / (depth + 1) == query_graph.labels.size

  claim never panics except [score_is_too_large]
  claim result.sum(it => it.contribution) == raw_of_names(measure, query, graph)
  claim have_contributions(measure, result)

  in_query = nodes_by_name(query, depth)
  in_graph = nodes_by_name(graph, depth)
  prove every name: Name { in_graph.has(name) == graph.has(name) }
  levels = levels_of(query, depth, name => in_graph.has(name))
  proof shared_levels_have_all_parts(levels, query, graph, depth, vocabulary)
  var shapes = shapes_of(levels, vocabulary, Vocabulary())
  prove every at, name in query {
    if graph.has(name) { shapes.has(name) }
  } by {
    is_in_a_chunk(query, depth, at)
    prove levels[at / (query.size / (depth + 1))].has(name)
  }

  shape_list = Frozen.of(take_shapes(edit shapes))
  var patterns = List<SharedPattern>()
  patterns.reserve(shapes.size)
  for name, query_nodes in in_query {
    graph_nodes = in_graph.get(name) else continue
    shape = shapes.position(name) else never
    patterns.push(SharedPattern {
      depth: shape_list.value[shape].depth,
      label: shape_list.value[shape].label,
      query_nodes,
      graph_nodes,
      contribution: plus_contribution(0, measure, query_nodes.size, graph_nodes.size),
      graph_count: postings.graphs_with(name),
      shapes: shape_list,
      shape,
    })
  }

  prove patterns.sum(it => it.contribution) == in_query.keys()
    .sum(name => contribution(measure, query.count_of(name), graph.count_of(name)))
  proof keys_are_once_each(in_query, query)
  proof raw_by_pattern(measure, query, graph, in_query.keys())

  // A bare label contributes the most, but what few graphs have says more about these two.
  patterns.sort_by(it => (it.graph_count, -it.depth, -it.contribution, it.shape))
  add_excerpts(edit patterns, query_graph)
  patterns
}

fn add_excerpts(edit patterns: List<SharedPattern>, query: Graph) {
  proved require every it in patterns { starts_within(it.query_nodes, query.labels.size) }

  claim never panics
  claim patterns.sum(it => it.contribution) == (old patterns).sum(it => it.contribution)
  claim every measure: Measure {
    have_contributions(measure, patterns) == have_contributions(measure, old patterns)
  }

  excerpts = excerpts_of(query, patterns.map(it => (it.query_nodes[0], it.depth)))
  for at, excerpt in take excerpts { patterns[at].excerpt = excerpt }
}

// Whether there's a first node, and it's one of a graph's `count`.
pub spec fn starts_within(nodes: [Int], count: Int) -> Bool {
  nodes.size > 0 and 0 <= nodes[0] < count
}

pub fn nodes_by_name(names: [Name], depth: Size) -> Map<Name, List<Int>> {
  proved require names.size % (depth + 1) == 0

  claim never panics
  claim every name: Name { (result.get(name)?.size else 0) == names.count_of(name) }
  claim every name: Name { result.has(name) == names.has(name) }
  claim every _, nodes in result { starts_within(nodes, names.size / (depth + 1)) }

  node_count = count_nodes(names, depth)
  var nodes = Map<Name, List<Int>>()
  for at, name in names {
    invariant every other: Name {
      (nodes.get(other)?.size else 0) == names[..at].count_of(other)
    }

    invariant every other: Name { nodes.has(other) == names[..at].has(other) }
    invariant every _, it in nodes { starts_within(it, node_count) }

    nodes.get_or_insert(name, []).push(at % node_count)
  }

  nodes
}

// Returns the names at each depth that are wanted.
pub fn levels_of(query: [Name], depth: Size, is_wanted: pure fn(Name) -> Bool) -> List<Set<Name>> {
  proved require query.size % (depth + 1) == 0

  claim never panics
  claim result.size == if query.is_empty() { 0 } else { depth + 1 }
  claim every at, names in result {
    every name: Name {
      names.has(name) == (chunk(query, query.size / (depth + 1), at).has(name) and is_wanted(name))
    }
  }

  if query.is_empty() { return [] }

  node_count = count_nodes(query, depth)
  var levels = List<Set<Name>>()
  for at in 0..depth + 1 {
    level = query[at * node_count..at * node_count + node_count]
    levels.push(wanted_names(level, is_wanted))
  }

  levels
}

fn wanted_names(names: [Name], is_wanted: pure fn(Name) -> Bool) -> Set<Name> {
  claim every name: Name { result.has(name) == (names.has(name) and is_wanted(name)) }

  Set.of(names.filter(is_wanted))
}

proof fn shared_levels_have_all_parts(
  levels: [Set<Name>],
  query: [Name],
  graph: [Name],
  depth: Size,
  vocabulary: Vocabulary,
) {
  require can_be_explained(query, graph, depth, vocabulary.list()), levels.size <= depth + 1
  require every at, names in levels {
    every name: Name {
      names.has(name) == (chunk(query, query.size / (depth + 1), at).has(name) and graph.has(name))
    }
  }

  claim has_all_parts(levels, vocabulary.list())
}

pub proof fn is_in_a_chunk(names: [Name], depth: Size, position: Int) {
  require names.size % (depth + 1) == 0, 0 <= position < names.size

  spec size = names.size / (depth + 1)
  claim size > 0
    and 0 <= position / size <= depth
    and chunk(names, size, position / size).has(names[position])
}

// Divides the raw score of two graphs among the patterns that they share.

import ./arithmetic { plus_contribution, score_is_too_large }
import ./comparisons { Comparison }
import ./expansions { LineLimit }
import ./measures { Measure, contribution }
import ./relabeling { count_nodes }
import ./shapes { levels_of, shapes_of }
import ./sums { keys_are_once_each, raw_by_pattern, raw_of_names }
import ./trees { Forest, Tree, add_excerpts }
import ./vocabularies { Name, Vocabulary }

// A neighborhood that both graphs have.
pub type SharedPattern {
  // How many edges it reaches from its center.
  pub readonly depth: Size,
  // The label at its center.
  pub readonly label: Text,
  // The nodes that it's centered on in each graph, in ascending order.
  pub readonly query_nodes: List<Int>,
  pub readonly graph_nodes: List<Int>,
  // Its part of the raw score, which is the product of those two lists' sizes under the cosine,
  // and the smaller of them under overlap and coverage.
  pub readonly contribution: Int,
  // How many of the indexed graphs have it.
  pub readonly graph_count: Size,
  tree: Tree,
}
  claim @contribution >= 0

// Whether each pattern contributes what the measure says, for its two lists of nodes.
pub spec fn have_contributions(measure: Measure, patterns: [SharedPattern]) -> Bool {
  every it in patterns {
    it.contribution == contribution(measure, it.query_nodes.size, it.graph_nodes.size)
  }
}

pub SharedPattern is Equal {
  fn equals(self, other: Self) -> Bool {
    claim terminates
    claim never panics

    @depth == other.depth
      and @query_nodes == other.query_nodes
      and @graph_nodes == other.graph_nodes
      and @contribution == other.contribution
      and @graph_count == other.graph_count
      and @tree.is_same_as(other.tree)
  }
}

// Writes the neighborhood as an indented tree, with its center first and each neighbor under the
// node that it's joined to. If that takes over `max_lines`, the farthest are left out, and each
// line that has lost a neighbor ends in "...".
pub fn SharedPattern.expand(self, max_lines: LineLimit = 40) -> Text {
  claim terminates
  claim never panics

  @tree.expand(max_lines)
}

// Returns every pattern that the two graphs share, the most telling first.
pub fn shared_patterns(comparison: Comparison, measure: Measure) -> List<SharedPattern> {
  proved require comparison.is_valid()

  claim never panics except [score_is_too_large]
  claim result.sum(it => it.contribution)
    == raw_of_names(measure, comparison.query_names, comparison.graph_names)
  claim have_contributions(measure, result)

  Comparison { query, query_names, graph_names, depth, known, postings } = comparison
  in_query = nodes_by_name(query_names, depth)
  in_graph = nodes_by_name(graph_names, depth)
  prove every name: Name { in_graph.has(name) == graph_names.has(name) }
  levels = levels_of(query_names, depth, name => in_graph.has(name))
  forest = Forest(shapes_of(levels, known, Vocabulary()))
  var patterns = List<SharedPattern>()
  patterns.reserve(forest.names.size)
  for name, query_nodes in in_query {
    graph_nodes = in_graph.get(name) else continue
    tree = forest.tree(name, query_nodes[0])
    patterns.push(SharedPattern {
      depth: tree.depth(),
      label: tree.label(),
      query_nodes,
      graph_nodes,
      contribution: plus_contribution(0, measure, query_nodes.size, graph_nodes.size),
      graph_count: postings.graphs_with(name),
      tree,
    })
  }

  prove patterns.sum(it => it.contribution) == in_query.keys()
    .sum(name => contribution(measure, query_names.count_of(name), graph_names.count_of(name)))
  proof keys_are_once_each(in_query, query_names)
  proof raw_by_pattern(measure, query_names, graph_names, in_query.keys())

  // A bare label contributes the most, but what few graphs have says more about these two.
  patterns.sort_by(it => (it.graph_count, -it.depth, -it.contribution, it.tree.sort_key()))
  add_excerpts(
    edit patterns,
    query,
    it => it.tree,
    (edit it, take excerpt) => it.tree.set_excerpt(excerpt),
  )
  patterns
}

// Whether there's a first node, and it's one of a graph's `count`.
pub spec fn starts_within(nodes: [Int], count: Int) -> Bool {
  nodes.size > 0 and 0 <= nodes[0] < count
}

pub fn nodes_by_name(names: [Name], depth: Size) -> Map<Name, List<Int>> {
  proved require names.size % (depth + 1) == 0

  claim never panics
  claim every name: Name { (result.get(name)?.size else 0) == names.count_of(name) }
  claim every name: Name { result.has(name) == names.has(name) }
  claim every _, nodes in result { starts_within(nodes, names.size / (depth + 1)) }

  node_count = count_nodes(names, depth)
  var nodes = Map<Name, List<Int>>()
  for at, name in names {
    invariant every other: Name {
      (nodes.get(other)?.size else 0) == names[..at].count_of(other)
    }

    invariant every other: Name { nodes.has(other) == names[..at].has(other) }
    invariant every _, it in nodes { starts_within(it, node_count) }

    nodes.get_or_insert(name, []).push(at % node_count)
  }

  nodes
}

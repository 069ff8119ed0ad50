// Divides the raw score of two graphs among the patterns that they share.

import ./expansions { LineLimit }
import ./postings { Postings }
import ./relabeling { count_nodes }
import ./scores { matching_pairs, pairs_by_pattern }
import ./shapes { Shape, shapes_of }
import ./vocabularies { Name, Vocabulary }

// A neighborhood that both graphs have.
pub type SharedPattern {
  // How many edges it reaches from its center.
  pub readonly depth: Size,
  // The label at its center.
  pub readonly label: Text,
  // The nodes that it's centered on in each graph, in ascending order.
  pub readonly query_nodes: List<Int>,
  pub readonly graph_nodes: List<Int>,
  // Its part of the raw score, which is the product of those two lists' sizes.
  pub readonly contribution: Int,
  // How many of the indexed graphs have it.
  pub readonly graph_count: Size,
  // All the patterns of one explanation share this list, and `shape` is this one's position in it.
  shapes: Frozen<List<Shape>>,
  shape: Size,
}

pub SharedPattern is Equal

// Writes the neighborhood as an indented tree, with its center first and each neighbor under the
// node that it's joined to. If that takes over `max_lines`, the farthest are left out, and each
// line that has lost a neighbor ends in "...".
pub fn SharedPattern.expand(self, max_lines: LineLimit = 40) -> Text {
  expansions.expand(@shapes.value, @shape, max_lines)
}

// Takes each graph's names as `relabel` returns them, and returns every pattern that they share,
// the most telling first.
pub fn shared_patterns(
  query: [Name],
  graph: [Name],
  depth: Size,
  vocabulary: Vocabulary,
  postings: Postings,
) -> List<SharedPattern> {
  claim result.sum(it => it.contribution) == matching_pairs(query, graph)

  in_query = nodes_by_name(query, depth)
  in_graph = nodes_by_name(graph, depth)
  shapes = shapes_of(shared_levels(query, in_graph, depth), vocabulary)
  shape_list = Frozen.of(shapes.values())
  var patterns = List<SharedPattern>()
  for name, query_nodes in in_query {
    graph_nodes = in_graph.get(name) else continue
    shape = shapes.position(name) else panic("every shared pattern has a shape")
    patterns.push(SharedPattern {
      depth: shapes.value_at(shape).depth,
      label: shapes.value_at(shape).label,
      query_nodes,
      graph_nodes,
      contribution: query_nodes.size * graph_nodes.size,
      graph_count: postings.graphs_with(name),
      shapes: shape_list,
      shape,
    })
  }

  prove patterns.sum(it => it.contribution)
    == in_query.keys().sum(name => query.count_of(name) * graph.count_of(name))
  proof pairs_by_pattern(query, graph, in_query.keys())

  // A bare label contributes the most, but what few graphs have says more about these two.
  patterns.sort_by(it => (it.graph_count, -it.depth, -it.contribution, it.shape))
  patterns
}

fn nodes_by_name(names: [Name], depth: Size) -> Map<Name, List<Int>> {
  claim every name: Name { (result.get(name)?.size else 0) == names.count_of(name) }

  node_count = count_nodes(names, depth)
  var nodes = Map<Name, List<Int>>()
  for at, name in names {
    invariant every other: Name {
      (nodes.get(other)?.size else 0) == names[..at].count_of(other)
    }

    nodes.get_or_insert(name, []).push(at % node_count)
  }

  nodes
}

// Returns the names at each depth that the graph has too.
fn shared_levels(query: [Name], in_graph: Map<Name, List<Int>>, depth: Size) -> List<Set<Name>> {
  if query.is_empty() { return [] }

  levels = query.chunks(count_nodes(query, depth))
  levels.map(level => Set.of(level.filter(name => in_graph.has(name))))
}

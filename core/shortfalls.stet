// Finds the patterns that a query has more often than a graph does.

import ./comparisons { Comparison }
import ./expansions { LineLimit }
import ./parts { can_be_spelled }
import ./patterns { nodes_by_name }
import ./shapes { levels_of, shapes_of }
import ./sums { common_names, counts_add_up, keys_are_once_each, raw_by_pattern }
import ./tallies { Tally }
import ./trees { Forest, Tree, add_excerpts }
import ./vocabularies { Name, Vocabulary }

// A neighborhood that the query has, and that the graph has less often or not at all.
pub type MissingPattern {
  // How many edges it reaches from its center.
  pub readonly depth: Size,
  // The label at its center.
  pub readonly label: Text,
  // All of the query's nodes that it's centered on, in ascending order.
  pub readonly query_nodes: List<Int>,
  // The query's count less the graph's.
  pub readonly shortfall: Int,
  tree: Tree,
}
  claim 0 < @shortfall <= @query_nodes.size

pub MissingPattern is Equal {
  fn equals(self, other: Self) -> Bool {
    claim terminates
    claim never panics

    @depth == other.depth
      and @query_nodes == other.query_nodes
      and @shortfall == other.shortfall
      and @tree.is_same_as(other.tree)
  }
}

// Writes the query's neighborhood as an indented tree, just as a shared pattern's is written.
pub fn MissingPattern.expand(self, max_lines: LineLimit = 40) -> Text {
  claim terminates
  claim never panics

  @tree.expand(max_lines)
}

// `added` has the patterns that only the query has. The shallowest come first in the result, and of
// those the ones that fall shortest.
pub fn missing_patterns(
  comparison: Comparison,
  added: Vocabulary,
  in_graph: Tally,
) -> List<MissingPattern> {
  proved require comparison.is_valid(), in_graph.names == comparison.graph_names
  proved require can_be_spelled(
    comparison.query_names,
    comparison.depth,
    comparison.known.list() + added.list(),
  )

  claim never panics
  claim common_names(comparison.query_names, comparison.graph_names)
      + result.sum(it => it.shortfall)
    == comparison.query_names.size

  Comparison { query, query_names, graph_names, depth, known, .. } = comparison

  // A missing pattern may be made from some that aren't missing, so they all need shapes.
  forest = Forest(shapes_of(levels_of(query_names, depth, _ => true), known, added))
  in_query = nodes_by_name(query_names, depth)
  var missing = List<MissingPattern>()
  for name, query_nodes in in_query {
    shortfall = query_nodes.size - (in_graph.counts.get(name) else 0)
    if shortfall <= 0 { continue }

    tree = forest.tree(name, query_nodes[0])
    missing.push(MissingPattern {
      depth: tree.depth(),
      label: tree.label(),
      query_nodes,
      shortfall,
      tree,
    })
  }

  prove missing.sum(it => it.shortfall)
    == in_query.keys().sum(name => max(query_names.count_of(name) - graph_names.count_of(name), 0))
  proof keys_are_once_each(in_query, query_names)
  proof shortfalls_make_up_the_total(query_names, graph_names, in_query.keys())
  missing.sort_by(it => (it.depth, -it.shortfall, it.tree.sort_key()))
  add_excerpts(
    edit missing,
    query,
    it => it.tree,
    (edit it, take excerpt) => it.tree.set_excerpt(excerpt),
  )
  missing
}

proof fn shortfalls_make_up_the_total(query_names: [Name], graph_names: [Name], distinct: [Name]) {
  require every name: Name { distinct.count_of(name) == Int(query_names.has(name)) }

  claim common_names(query_names, graph_names)
      + distinct.sum(name => max(query_names.count_of(name) - graph_names.count_of(name), 0))
    == query_names.size

  raw_by_pattern(:coverage, query_names, graph_names, distinct)
  counts_add_up(query_names, distinct)
  prove query_names.count(name => distinct.has(name)) == query_names.size
}

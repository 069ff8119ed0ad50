// Finds the patterns that a query has more often than a graph does.

import ./expansions { LineLimit }
import ./graphs { Graph }
import ./parts { can_be_spelled }
import ./patterns { nodes_by_name }
import ./shapes { levels_of, shapes_of }
import ./sums { common_names, counts_add_up, keys_are_once_each, raw_by_pattern }
import ./tallies { is_tally }
import ./trees { Forest, Tree, add_excerpts }
import ./vocabularies { Name, Vocabulary }

// A neighborhood that the query has, and that the graph has less often or not at all.
pub type MissingPattern {
  // How many edges it reaches from its center.
  pub readonly depth: Size,
  // The label at its center.
  pub readonly label: Text,
  // All of the query's nodes that it's centered on, in ascending order.
  pub readonly query_nodes: List<Int>,
  // The query's count less the graph's.
  pub readonly shortfall: Int,
  tree: Tree,
}
  claim 0 < @shortfall <= @query_nodes.size

pub MissingPattern is Equal {
  fn equals(self, other: Self) -> Bool {
    claim terminates
    claim never panics

    @depth == other.depth
      and @query_nodes == other.query_nodes
      and @shortfall == other.shortfall
      and @tree.is_same_as(other.tree)
  }
}

// Writes the query's neighborhood as an indented tree, just as a shared pattern's is written.
pub fn MissingPattern.expand(self, max_lines: LineLimit = 40) -> Text {
  claim terminates
  claim never panics

  @tree.expand(max_lines)
}

// Takes the query's names as `relabel` returns them, and those that it had to add in `unseen`. The
// shallowest patterns come first, and of those the ones that fall shortest.
pub fn missing_patterns(
  query_graph: Graph,
  query: [Name],
  graph: ProofOnly<List<Name>>,
  graph_counts: Map<Name, Int>,
  depth: Size,
  known: Vocabulary,
  unseen: Vocabulary,
) -> List<MissingPattern> {
  proved require can_be_spelled(query, depth, known.list() + unseen.list())
  proved require is_tally(graph_counts, graph)
  proved require query.size / (depth + 1) == query_graph.labels.size

  claim never panics
  claim common_names(query, graph) + result.sum(it => it.shortfall) == query.size

  // A missing pattern may be made from some that aren't missing, so they all need shapes.
  forest = Forest(shapes_of(levels_of(query, depth, _ => true), known, unseen))
  in_query = nodes_by_name(query, depth)
  var missing = List<MissingPattern>()
  for name, query_nodes in in_query {
    shortfall = query_nodes.size - (graph_counts.get(name) else 0)
    if shortfall <= 0 { continue }

    tree = forest.tree(name, query_nodes[0])
    missing.push(MissingPattern {
      depth: tree.depth(),
      label: tree.label(),
      query_nodes,
      shortfall,
      tree,
    })
  }

  prove missing.sum(it => it.shortfall)
    == in_query.keys().sum(name => max(query.count_of(name) - graph.count_of(name), 0))
  proof keys_are_once_each(in_query, query)
  proof shortfalls_make_up_the_total(query, graph, in_query.keys())
  missing.sort_by(it => (it.depth, -it.shortfall, it.tree.sort_key()))
  add_excerpts(
    edit missing,
    query_graph,
    it => it.tree,
    (edit it, take excerpt) => it.tree.set_excerpt(excerpt),
  )
  missing
}

proof fn shortfalls_make_up_the_total(query: [Name], graph: [Name], distinct: [Name]) {
  require every name: Name { distinct.count_of(name) == Int(query.has(name)) }

  claim common_names(query, graph)
      + distinct.sum(name => max(query.count_of(name) - graph.count_of(name), 0))
    == query.size

  raw_by_pattern(:coverage, query, graph, distinct)
  counts_add_up(query, distinct)
  prove query.count(name => distinct.has(name)) == query.size
}

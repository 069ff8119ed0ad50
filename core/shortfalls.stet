// Finds the patterns that a query has more often than a graph does.

import ./excerpts { Excerpt, excerpts_of }
import ./expansions { LineLimit }
import ./graphs { Graph }
import ./parts { can_be_spelled }
import ./patterns { is_in_a_chunk, levels_of, nodes_by_name, starts_within }
import ./scores { common_names, counts_add_up, is_tally, keys_are_once_each, raw_by_pattern }
import ./shapes { Shape, are_same, leads_within, shapes_of, take_shapes }
import ./vocabularies { Name, Vocabulary }

// A neighborhood that the query has, and that the graph has less often or not at all.
pub type MissingPattern {
  // How many edges it reaches from its center.
  pub readonly depth: Size,
  // The label at its center.
  pub readonly label: Text,
  // All of the query's nodes that it's centered on, in ascending order.
  pub readonly query_nodes: List<Int>,
  // The query's count less the graph's.
  pub readonly shortfall: Int,
  // All that one explanation misses share this list, and `shape` is this one's position in it.
  shapes: Frozen<List<Shape>>,
  shape: Size,
  // This only makes `==` quicker.
  excerpt: Excerpt? = none,
}
  claim 0 < @shortfall <= @query_nodes.size
  claim @shape < @shapes.size and every it in @shapes.value { leads_within(it, @shapes.size) }

// The list of shapes also has the query's other patterns, which mustn't count.
pub MissingPattern is Equal {
  fn equals(self, other: Self) -> Bool {
    claim terminates
    claim never panics

    @depth == other.depth
      and @query_nodes == other.query_nodes
      and @shortfall == other.shortfall
      and are_same(@shapes.value, @shape, @excerpt, other.shapes.value, other.shape, other.excerpt)
  }
}

// Writes the query's neighborhood as an indented tree, just as a shared pattern's is written.
pub fn MissingPattern.expand(self, max_lines: LineLimit = 40) -> Text {
  claim terminates
  claim never panics

  expansions.expand(@shapes.value, @shape, max_lines)
}

// Takes the query's names as `relabel` returns them, and those that it had to add in `unseen`. The
// shallowest patterns come first, and of those the ones that fall shortest.
pub fn missing_patterns(
  query_graph: Graph,
  query: [Name],
  graph: ProofOnly<List<Name>>,
  graph_counts: Map<Name, Int>,
  depth: Size,
  known: Vocabulary,
  unseen: Vocabulary,
) -> List<MissingPattern> {
  proved require can_be_spelled(query, depth, known.list() + unseen.list())
  proved require is_tally(graph_counts, graph)
  proved require query.size / (depth + 1) == query_graph.labels.size

  claim never panics
  claim common_names(query, graph) + result.sum(it => it.shortfall) == query.size

  // A missing pattern may be made from some that aren't missing, so they all need shapes.
  levels = levels_of(query, depth, _ => true)
  var shapes = shapes_of(levels, known, unseen)
  prove every at, name in query { shapes.has(name) } by {
    is_in_a_chunk(query, depth, at)
    prove levels[at / (query.size / (depth + 1))].has(name)
  }

  in_query = nodes_by_name(query, depth)
  shape_list = Frozen.of(take_shapes(edit shapes))
  var missing = List<MissingPattern>()
  for name, query_nodes in in_query {
    shortfall = query_nodes.size - (graph_counts.get(name) else 0)
    if shortfall <= 0 { continue }

    shape = shapes.position(name) else never
    missing.push(MissingPattern {
      depth: shape_list.value[shape].depth,
      label: shape_list.value[shape].label,
      query_nodes,
      shortfall,
      shapes: shape_list,
      shape,
    })
  }

  prove missing.sum(it => it.shortfall)
    == in_query.keys().sum(name => max(query.count_of(name) - graph.count_of(name), 0))
  proof keys_are_once_each(in_query, query)
  proof shortfalls_make_up_the_total(query, graph, in_query.keys())
  missing.sort_by(it => (it.depth, -it.shortfall, it.shape))
  add_excerpts(edit missing, query_graph)
  missing
}

fn add_excerpts(edit missing: List<MissingPattern>, query: Graph) {
  proved require every it in missing { starts_within(it.query_nodes, query.labels.size) }

  claim never panics
  claim missing.sum(it => it.shortfall) == (old missing).sum(it => it.shortfall)

  excerpts = excerpts_of(query, missing.map(it => (it.query_nodes[0], it.depth)))
  for at, excerpt in take excerpts { missing[at].excerpt = excerpt }
}

proof fn shortfalls_make_up_the_total(query: [Name], graph: [Name], distinct: [Name]) {
  require every name: Name { distinct.count_of(name) == Int(query.has(name)) }

  claim common_names(query, graph)
      + distinct.sum(name => max(query.count_of(name) - graph.count_of(name), 0))
    == query.size

  raw_by_pattern(:coverage, query, graph, distinct)
  counts_add_up(query, distinct)
  prove query.count(name => distinct.has(name)) == query.size
}

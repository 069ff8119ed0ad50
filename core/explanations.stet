// Divides the raw score of two graphs among their nodes, and among their patterns.

import ./arithmetic { plus_product, score_is_too_large }
import ./bounds { names_can_be_scores }
import ./comparisons { Comparison }
import ./decimals { Places }
import ./measures { Measure }
import ./parts { can_be_spelled }
import ./patterns { SharedPattern, have_contributions, shared_patterns }
import ./relabeling { count_nodes }
import ./scores { is_score }
import ./shares { names_before, pairs_of_names, share_of_names }
import ./shortfalls { MissingPattern, missing_patterns }
import ./sums { matching_pairs, matching_pairs_are_symmetric, raw_of_names, self_of_names }
import ./tallies { Tally }
import ./vocabularies { Name, Vocabulary }

// Why a query and an indexed graph have the score that they do.
pub data Explanation {
  score: F64,
  raw_score: Int,
  // These are indexed by node, and the contributions in each add up to the raw score.
  query_nodes: List<NodeShare>,
  graph_nodes: List<NodeShare>,
  // Every shared pattern, so their contributions add up to the raw score too. The most telling come
  // first: the rarest in the index, then the deepest, then those that contribute most.
  patterns: List<SharedPattern>,
}

pub spec fn Explanation.adds_up(self) -> Bool {
  @patterns.sum(it => it.contribution) == @raw_score
    and @query_nodes.sum(it => it.contribution) == @raw_score
    and @graph_nodes.sum(it => it.contribution) == @raw_score
}

// What one node has in common with the other graph.
pub data NodeShare {
  // The greatest depth at which the other graph has this node's pattern, or none if it doesn't even
  // have its label.
  shared_depth: Size? = none,
  // How many of the other graph's nodes have this node's pattern, added up over all depths.
  contribution: Int = 0,
}

// An explanation under any measure. It's a type of its own because an Explanation's nodes have
// whole contributions, and because a new field there would break callers that take one apart.
pub data MeasuredExplanation {
  score: F64,
  raw_score: Int,
  // These are indexed by node, and the contributions in each add up to the raw score within
  // rounding.
  query_nodes: List<MeasuredShare>,
  graph_nodes: List<MeasuredShare>,
  // Every shared pattern, the most telling first, as in an Explanation. They add up to the raw
  // score.
  patterns: List<SharedPattern>,
  // Under overlap and coverage, every pattern that the query has more often than the graph. Their
  // shortfalls and the raw score add up to the query's total. The shallowest come first, and then
  // the largest shortfalls. It's empty under the cosine.
  missing: List<MissingPattern>,
}

pub data MeasuredShare {
  // As in a NodeShare, whatever the measure.
  shared_depth: Size? = none,
  // Each pattern's contribution is divided equally among the nodes of this graph that have it.
  contribution: F64 = 0.0,
}

pub fn explain(comparison: Comparison, places: Places?) -> Explanation {
  proved require comparison.is_valid()

  claim never panics except [score_is_too_large]
  claim result.raw_score == matching_pairs(comparison.query_names, comparison.graph_names)
  claim is_score(
    :cosine,
    result.score,
    result.raw_score,
    matching_pairs(comparison.query_names, comparison.query_names),
    matching_pairs(comparison.graph_names, comparison.graph_names),
    places,
  )
  claim result.adds_up() and have_contributions(:cosine, result.patterns)
  claim are_node_shares(
    result.query_nodes, comparison.query_names, comparison.graph_names, comparison.depth,
  )
  claim are_node_shares(
    result.graph_nodes, comparison.graph_names, comparison.query_names, comparison.depth,
  )

  Comparison { query_names, graph_names, depth, .. } = comparison
  proof matching_pairs_are_symmetric(query_names, graph_names)
  in_query = Tally(query_names)
  in_graph = Tally(graph_names)
  patterns = shared_patterns(comparison, :cosine)
  (score, raw_score) = scores_of(:cosine, patterns, in_query, in_graph, places)
  Explanation {
    score,
    raw_score,
    query_nodes: shares_of(:cosine, in_query, in_graph, depth).map(it => it.node_share()),
    graph_nodes: shares_of(:cosine, in_graph, in_query, depth).map(it => it.node_share()),
    patterns,
  }
}

// `added` has the patterns that only the query has, which are needed to show what's missing.
pub fn explain_by(
  comparison: Comparison,
  added: Vocabulary,
  measure: Measure,
  places: Places?,
) -> MeasuredExplanation {
  proved require comparison.is_valid()
  proved require can_be_spelled(
    comparison.query_names,
    comparison.depth,
    comparison.known.list() + added.list(),
  )

  claim never panics except [score_is_too_large]
  claim result.raw_score == raw_of_names(measure, comparison.query_names, comparison.graph_names)
  claim is_score(
    measure,
    result.score,
    result.raw_score,
    self_of_names(measure, comparison.query_names),
    self_of_names(measure, comparison.graph_names),
    places,
  )
  claim result.patterns.sum(it => it.contribution) == result.raw_score
  claim have_contributions(measure, result.patterns)
  claim are_measured_shares(
    measure, result.query_nodes, comparison.query_names, comparison.graph_names, comparison.depth,
  )
  claim are_measured_shares(
    measure, result.graph_nodes, comparison.graph_names, comparison.query_names, comparison.depth,
  )
  claim measure == :cosine
    or result.raw_score + result.missing.sum(it => it.shortfall) == comparison.query_names.size

  Comparison { query_names, graph_names, depth, .. } = comparison
  in_query = Tally(query_names)
  in_graph = Tally(graph_names)
  patterns = shared_patterns(comparison, measure)
  (score, raw_score) = scores_of(measure, patterns, in_query, in_graph, places)
  MeasuredExplanation {
    score,
    raw_score,
    query_nodes: shares_of(measure, in_query, in_graph, depth).map(it => it.measured_share()),
    graph_nodes: shares_of(measure, in_graph, in_query, depth).map(it => it.measured_share()),
    patterns,
    missing: match measure {
      :cosine => []
      :overlap | :coverage => missing_patterns(comparison, added, in_graph)
    },
  }
}

// Returns the score and the raw score of two graphs that share these patterns.
fn scores_of(
  measure: Measure,
  patterns: [SharedPattern],
  in_query: Tally,
  in_graph: Tally,
  places: Places?,
) -> (F64, Int) {
  spec raw = raw_of_names(measure, in_query.names, in_graph.names)
  proved require patterns.sum(it => it.contribution) == raw

  claim result.1 == raw
  claim is_score(
    measure,
    result.0,
    raw,
    self_of_names(measure, in_query.names),
    self_of_names(measure, in_graph.names),
    places,
  )

  var raw_score = 0
  for pattern in patterns { raw_score = plus_product(raw_score, 1, pattern.contribution) }

  proof names_can_be_scores(measure, in_query.names, in_graph.names)
  query_self_score = in_query.self_score(measure)
  graph_self_score = in_graph.self_score(measure)
  (scores.score(measure, raw_score, query_self_score, graph_self_score, places), raw_score)
}

// What a NodeShare and a MeasuredShare are both made from. `pairs` is the node's contribution under
// the cosine, which is added up in integers so that it's exact.
data Share { shared_depth: Size? = none, pairs: Int = 0, contribution: F64 = 0.0 }

fn Share.node_share(self) -> NodeShare {
  NodeShare { shared_depth: @shared_depth, contribution: @pairs }
}

fn Share.measured_share(self) -> MeasuredShare {
  MeasuredShare { shared_depth: @shared_depth, contribution: @contribution }
}

// Returns a share for each of one graph's nodes. A node's parts are added up in the order of their
// depths, so its number can't affect a float's last bit.
fn shares_of(measure: Measure, mine: Tally, theirs: Tally, depth: Size) -> List<Share> {
  proved require mine.names.size % (depth + 1) == 0

  claim never panics except [score_is_too_large]
  claim result.sum(it => it.pairs) == mine.names.sum(name => theirs.counts.get(name) else 0)
  claim result.size == mine.names.size / (depth + 1) and every node, it in result {
    it.is_from(measure, mine.names, result.size, node, theirs.names, depth + 1)
  }

  node_count = count_nodes(mine.names, depth)
  var shares = List.filled(node_count, Share {})
  for at, name in mine.names {
    invariant shares.size == node_count and every node, it in shares {
      it.is_from(
        measure,
        mine.names,
        node_count,
        node,
        theirs.names,
        names_before(at, node_count, node),
      )
    }

    count = theirs.counts.get(name) else continue
    edit share = shares[at % node_count]
    share.shared_depth = at / node_count
    share.pairs = plus_product(share.pairs, 1, count)
    share.contribution += part_of_each_node(measure, name, mine, count)
  }

  shares
}

// A pattern's contribution, divided by its count in this graph.
fn part_of_each_node(measure: Measure, name: Name, mine: Tally, their_count: Int) -> F64 {
  proved require mine.counts.has(name)

  match measure {
    :cosine => F64(their_count)
    :overlap | :coverage => {
      my_count = mine.counts[name]
      F64(min(my_count, their_count)) / F64(my_count)
    }
  }
}

// Whether it's the share that a node gets from its first `count` names.
spec fn Share.is_from(
  self,
  measure: Measure,
  names: [Name],
  size: Int,
  node: Int,
  other: [Name],
  count: Int,
) -> Bool {
  @pairs == pairs_of_names(names, size, node, other, count)
    and identical(@contribution, share_of_names(measure, names, size, node, other, count))
}

pub spec fn are_node_shares(
  shares: [NodeShare],
  names: [Name],
  other: [Name],
  depth: Size,
) -> Bool {
  shares.size == names.size / (depth + 1) and every node, share in shares {
    share.contribution == pairs_of_names(names, shares.size, node, other, depth + 1)
  }
}

pub spec fn are_measured_shares(
  measure: Measure,
  shares: [MeasuredShare],
  names: [Name],
  other: [Name],
  depth: Size,
) -> Bool {
  shares.size == names.size / (depth + 1) and every node, share in shares {
    identical(
      share.contribution,
      share_of_names(measure, names, shares.size, node, other, depth + 1),
    )
  }
}

// Divides the raw score of two graphs among their nodes, and among their patterns.

import ./arithmetic { plus_product, score_is_too_large }
import ./bounds { names_can_be_scores, pairs_can_be_cosine_scores }
import ./comparisons { Comparison }
import ./decimals { Places }
import ./measures { Measure }
import ./patterns { SharedPattern, have_contributions, shared_patterns }
import ./relabeling { count_nodes }
import ./scores { cosine, is_score, score }
import ./shares { names_before, pairs_of_names, share_of_names }
import ./shortfalls { MissingPattern, missing_patterns }
import ./sums { matching_pairs, matching_pairs_are_symmetric, raw_of_names, self_of_names }
import ./tallies { is_tally, self_score, tally }
import ./vocabularies { Name }

// Why a query and an indexed graph have the score that they do.
pub data Explanation {
  score: F64,
  raw_score: Int,
  // These are indexed by node, and the contributions in each add up to the raw score.
  query_nodes: List<NodeShare>,
  graph_nodes: List<NodeShare>,
  // Every shared pattern, so their contributions add up to the raw score too. The most telling come
  // first: the rarest in the index, then the deepest, then those that contribute most.
  patterns: List<SharedPattern>,
}

pub spec fn Explanation.adds_up(self) -> Bool {
  @patterns.sum(it => it.contribution) == @raw_score
    and @query_nodes.sum(it => it.contribution) == @raw_score
    and @graph_nodes.sum(it => it.contribution) == @raw_score
}

// What one node has in common with the other graph.
pub data NodeShare {
  // The greatest depth at which the other graph has this node's pattern, or none if it doesn't even
  // have its label.
  shared_depth: Size? = none,
  // How many of the other graph's nodes have this node's pattern, added up over all depths.
  contribution: Int = 0,
}

// An explanation under any measure. It's a type of its own because an Explanation's nodes have
// whole contributions, and because a new field there would break callers that take one apart.
pub data MeasuredExplanation {
  score: F64,
  raw_score: Int,
  // These are indexed by node, and the contributions in each add up to the raw score within
  // rounding.
  query_nodes: List<MeasuredShare>,
  graph_nodes: List<MeasuredShare>,
  // Every shared pattern, the most telling first, as in an Explanation. They add up to the raw
  // score.
  patterns: List<SharedPattern>,
  // Under overlap and coverage, every pattern that the query has more often than the graph. Their
  // shortfalls and the raw score add up to the query's total. The shallowest come first, and then
  // the largest shortfalls. It's empty under the cosine.
  missing: List<MissingPattern>,
}

pub data MeasuredShare {
  // As in a NodeShare, whatever the measure.
  shared_depth: Size? = none,
  // Each pattern's contribution is divided equally among the nodes of this graph that have it.
  contribution: F64 = 0.0,
}

pub fn explain(comparison: Comparison, places: Places?) -> Explanation {
  proved require comparison.is_valid()

  claim never panics except [score_is_too_large]
  claim result.raw_score == matching_pairs(comparison.query_names, comparison.graph_names)
  claim is_score(
    :cosine,
    result.score,
    result.raw_score,
    matching_pairs(comparison.query_names, comparison.query_names),
    matching_pairs(comparison.graph_names, comparison.graph_names),
    places,
  )
  claim result.adds_up() and have_contributions(:cosine, result.patterns)
  claim are_node_shares(
    result.query_nodes, comparison.query_names, comparison.graph_names, comparison.depth,
  )
  claim are_node_shares(
    result.graph_nodes, comparison.graph_names, comparison.query_names, comparison.depth,
  )

  Comparison { query_names, graph_names, depth, .. } = comparison
  proof matching_pairs_are_symmetric(query_names, graph_names)
  proof pairs_can_be_cosine_scores(query_names, graph_names)
  query_counts = tally(query_names)
  graph_counts = tally(graph_names)
  var raw_score = 0
  for at, name in query_names {
    invariant raw_score == matching_pairs(query_names[..at], graph_names)

    raw_score = plus_product(raw_score, 1, graph_counts.get(name) else 0)
  }

  Explanation {
    score: cosine(
      raw_score,
      self_score(:cosine, query_counts, query_names),
      self_score(:cosine, graph_counts, graph_names),
      places,
    ),
    raw_score,
    query_nodes: node_shares(query_names, proof_only(graph_names), graph_counts, depth),
    graph_nodes: node_shares(graph_names, proof_only(query_names), query_counts, depth),
    patterns: shared_patterns(comparison, :cosine),
  }
}

pub spec fn are_node_shares(
  shares: [NodeShare],
  names: [Name],
  other: [Name],
  depth: Size,
) -> Bool {
  shares.size == names.size / (depth + 1) and every node, share in shares {
    share.contribution == pairs_of_names(names, shares.size, node, other, depth + 1)
  }
}

fn node_shares(
  names: [Name],
  other: ProofOnly<List<Name>>,
  other_counts: Map<Name, Int>,
  depth: Size,
) -> List<NodeShare> {
  proved require names.size % (depth + 1) == 0, is_tally(other_counts, other)

  claim never panics except [score_is_too_large]
  claim result.sum(it => it.contribution) == names.sum(name => other_counts.get(name) else 0)
  claim are_node_shares(result, names, other, depth)

  node_count = count_nodes(names, depth)
  var shares = List.filled(node_count, NodeShare {})
  for at, name in names {
    invariant shares.size == node_count and every node, it in shares {
      it.contribution
        == pairs_of_names(names, node_count, node, other, names_before(at, node_count, node))
    }

    count = other_counts.get(name) else continue
    edit share = shares[at % node_count]
    share.shared_depth = at / node_count
    share.contribution = plus_product(share.contribution, 1, count)
  }

  shares
}

pub fn explain_by(
  comparison: Comparison,
  measure: Measure,
  places: Places?,
) -> MeasuredExplanation {
  proved require comparison.is_valid()

  claim never panics except [score_is_too_large]
  claim result.raw_score == raw_of_names(measure, comparison.query_names, comparison.graph_names)
  claim is_score(
    measure,
    result.score,
    result.raw_score,
    self_of_names(measure, comparison.query_names),
    self_of_names(measure, comparison.graph_names),
    places,
  )
  claim result.patterns.sum(it => it.contribution) == result.raw_score
  claim have_contributions(measure, result.patterns)
  claim are_measured_shares(
    measure, result.query_nodes, comparison.query_names, comparison.graph_names, comparison.depth,
  )
  claim are_measured_shares(
    measure, result.graph_nodes, comparison.graph_names, comparison.query_names, comparison.depth,
  )
  claim measure == :cosine
    or result.raw_score + result.missing.sum(it => it.shortfall) == comparison.query_names.size

  Comparison { query_names, graph_names, depth, .. } = comparison
  query_counts = tally(query_names)
  graph_counts = tally(graph_names)
  patterns = shared_patterns(comparison, measure)
  var raw_score = 0
  for pattern in patterns { raw_score = plus_product(raw_score, 1, pattern.contribution) }

  proof names_can_be_scores(measure, query_names, graph_names)
  MeasuredExplanation {
    score: score(
      measure,
      raw_score,
      self_score(measure, query_counts, query_names),
      self_score(measure, graph_counts, graph_names),
      places,
    ),
    raw_score,
    query_nodes: measured_shares(
      measure,
      query_names,
      query_counts,
      proof_only(graph_names),
      graph_counts,
      depth,
    ),
    graph_nodes: measured_shares(
      measure,
      graph_names,
      graph_counts,
      proof_only(query_names),
      query_counts,
      depth,
    ),
    patterns,
    missing: match measure {
      :cosine => []
      :overlap | :coverage => missing_patterns(comparison, graph_counts)
    },
  }
}

pub spec fn are_measured_shares(
  measure: Measure,
  shares: [MeasuredShare],
  names: [Name],
  other: [Name],
  depth: Size,
) -> Bool {
  shares.size == names.size / (depth + 1) and every node, share in shares {
    identical(
      share.contribution,
      share_of_names(measure, names, shares.size, node, other, depth + 1),
    )
  }
}

// A node's parts are added up in the order of their depths, so its number can't affect the
// rounding.
fn measured_shares(
  measure: Measure,
  names: [Name],
  counts: Map<Name, Int>,
  other: ProofOnly<List<Name>>,
  other_counts: Map<Name, Int>,
  depth: Size,
) -> List<MeasuredShare> {
  proved require names.size % (depth + 1) == 0, is_tally(counts, names)
  proved require is_tally(other_counts, other)

  claim never panics
  claim are_measured_shares(measure, result, names, other, depth)

  node_count = count_nodes(names, depth)
  var shares = List.filled(node_count, MeasuredShare {})
  for at, name in names {
    invariant shares.size == node_count and every node, it in shares {
      identical(
        it.contribution,
        share_of_names(measure, names, node_count, node, other, names_before(at, node_count, node)),
      )
    }

    theirs = other_counts.get(name) else continue
    edit share = shares[at % node_count]
    share.shared_depth = at / node_count
    share.contribution += part_of_each_node(measure, counts[name], theirs)
  }

  shares
}

// A pattern's contribution, divided by its count in this graph.
fn part_of_each_node(measure: Measure, mine: Int, theirs: Int) -> F64 {
  match measure {
    :cosine => F64(theirs)
    :overlap | :coverage => F64(min(mine, theirs)) / F64(mine)
  }
}

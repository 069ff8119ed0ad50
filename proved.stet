// Laws about several calls. This file is only here for its proofs, and users can't import it.
import ./core/neighborhoods { node_contribution, node_pairs, number, raw_score_by, self_score_by }
import ./core/reorderings {
  is_reordering, reordering_keeps_a_share, reordering_keeps_common_total,
  reordering_keeps_cosine_raw_score,
}
import ./lookalike { Graph, Index, Match, Measure, Places, are_scores_to_places, score_to_places }

// Whichever match a search returns, it can be explained, with the same score to the same places.
// The contributions of the listed patterns add up to the raw score that the search reported.
pub fn search_then_explain(
  index: Index,
  query: Graph,
  limit: Size,
  places: Places?,
  rank: Size,
) -> Bool {
  claim succeeds and result

  matches = index.search(query, limit, places: places)
  found = matches.get(rank) else return true
  why = index.explain(query, found.key, places)
  why.score == found.score and why.patterns.sum(it => it.contribution) == found.raw_score
}

// Under every measure, `explain_by` gives a match its score, and patterns that add up to its raw
// score. Under overlap and coverage, that raw score plus the shortfalls is the query's total.
pub fn search_then_explain_by(
  measure: Measure,
  index: Index,
  query: Graph,
  limit: Size,
  places: Places?,
  rank: Size,
) -> ProofOnly<Bool> {
  claim succeeds and result

  matches = index.search(query, limit, measure, places)
  found = matches.get(rank) else return proof_only(true)
  why = index.explain_by(query, found.key, measure, places)
  proof_only(
    why.score == found.score
      and why.patterns.sum(it => it.contribution) == found.raw_score
      and (measure == :cosine
        or found.raw_score + why.missing.sum(it => it.shortfall)
          == query.labels.size * (index.depth + 1))
  )
}

// Decimal places never change which graphs a search returns, their order or their raw scores.
pub fn places_keep_a_ranking(
  measure: Measure,
  index: Index,
  query: Graph,
  limit: Size,
  places: Places,
) -> ProofOnly<Bool> {
  claim result

  plain = index.search(query, limit, measure)
  rounded = index.search(query, limit, measure, places)
  proof only_one_ranking(
    measure,
    plain,
    rounded,
    index,
    query,
    limit,
    min(plain.size, rounded.size),
  )
  proof_only(
    rounded.size == plain.size and every at,
    found in rounded {
      found.key == plain[at].key and found.raw_score == plain[at].raw_score
    },
  )
}

// Whether the graphs differ at most in how their nodes are numbered and their edges are ordered.
spec fn is_reordered(graph: Graph, other: Graph) -> Bool {
  any numbers: List<Int> { is_reordering(graph, other, numbers) }
}

// Renumbering nodes or reordering edges, in the query or the indexed graph, never changes a score.
// Nor does the graph's key, or whatever else the index has.
pub proof fn reordering_keeps_an_explained_score(
  measure: Measure,
  index: Index,
  key: Str,
  query: Graph,
  new_index: Index,
  new_key: Str,
  new_query: Graph,
  places: Places?,
) {
  require new_index.depth == index.depth, is_reordered(query, new_query)
  require index.graph(key) is some(graph)
    and new_index.graph(new_key) is some(new_graph)
    and is_reordered(graph, new_graph)

  claim if index.explain(query, key, places) returns before
      and new_index.explain(new_query, new_key, places) returns after {
    after.raw_score == before.raw_score and after.score == before.score
  }

  claim if index.explain_by(query, key, measure, places) returns before
      and new_index.explain_by(new_query, new_key, measure, places) returns after {
    after.raw_score == before.raw_score and after.score == before.score
  }

  if index.graph(key) is some(graph) and new_index.graph(new_key) is some(new_graph) {
    reordering_keeps_scores(:cosine, query, new_query, graph, new_graph, index.depth, places)
    reordering_keeps_scores(measure, query, new_query, graph, new_graph, index.depth, places)
  }
}

// Nor does it change the contribution that a node gets, down to a float's last bit. `query_numbers`
// and `graph_numbers` have each node's new number.
pub proof fn reordering_keeps_contributions(
  measure: Measure,
  index: Index,
  key: Str,
  query: Graph,
  new_index: Index,
  new_key: Str,
  new_query: Graph,
  query_numbers: List<Int>,
  graph_numbers: List<Int>,
) {
  require new_index.depth == index.depth, is_reordering(query, new_query, query_numbers)
  require index.graph(key) is some(graph)
    and new_index.graph(new_key) is some(new_graph)
    and is_reordering(graph, new_graph, graph_numbers)

  claim if index.explain(query, key) returns before
      and new_index.explain(new_query, new_key) returns after {
    (every node, share in before.query_nodes {
      after.query_nodes.get(number(query_numbers, node)) is some(it)
        and it.contribution == share.contribution
    })
      and every node, share in before.graph_nodes {
        after.graph_nodes.get(number(graph_numbers, node)) is some(it)
          and it.contribution == share.contribution
      }
  }

  claim if index.explain_by(query, key, measure) returns before
      and new_index.explain_by(new_query, new_key, measure) returns after {
    (every node, share in before.query_nodes {
      after.query_nodes.get(number(query_numbers, node)) is some(it)
        and identical(it.contribution, share.contribution)
    })
      and every node, share in before.graph_nodes {
        after.graph_nodes.get(number(graph_numbers, node)) is some(it)
          and identical(it.contribution, share.contribution)
      }
  }

  if index.graph(key) is some(graph) and new_index.graph(new_key) is some(new_graph) {
    keeps_shares(
      measure, query, new_query, query_numbers, graph, new_graph, graph_numbers, index.depth,
    )
    keeps_shares(
      measure, graph, new_graph, graph_numbers, query, new_query, query_numbers, index.depth,
    )
  }
}

proof fn keeps_shares(
  measure: Measure,
  one: Graph,
  new_one: Graph,
  numbers: [Int],
  other: Graph,
  new_other: Graph,
  other_numbers: [Int],
  depth: Int,
) {
  require is_reordering(one, new_one, numbers), is_reordering(other, new_other, other_numbers)

  claim every a in 0..one.labels.size {
    0 <= number(numbers, a) < new_one.labels.size
      and node_pairs(new_one, number(numbers, a), new_other, depth)
        == node_pairs(one, a, other, depth)
      and identical(
        node_contribution(measure, new_one, number(numbers, a), new_other, depth),
        node_contribution(measure, one, a, other, depth),
      )
  } by {
    reordering_keeps_a_share(
      measure, one, new_one, numbers, a, other, new_other, other_numbers, depth,
    )
  }
}

// Nor does it change a search's matches, their scores or their order, in whatever order the graphs
// were added.
pub fn reordering_keeps_a_search(
  measure: Measure,
  index: Index,
  query: Graph,
  new_index: Index,
  new_query: Graph,
  limit: Size,
  places: Places?,
) -> Bool {
  claim if is_reordered_index(index, new_index) and is_reordered(query, new_query) { result }

  before = index.search(query, limit, measure, places)
  after = new_index.search(new_query, limit, measure, places)
  proof if is_reordered_index(index, new_index) and is_reordered(query, new_query) {
    searches_agree(measure, before, index, query, after, new_index, new_query, limit, places)
  }

  after == before
}

spec fn is_reordered_index(index: Index, other: Index) -> Bool {
  other.depth == index.depth
    and (every key: Text { other.has(key) == index.has(key) })
    and every key: Text {
      if index.graph(key) is some(graph) and other.graph(key) is some(new_graph) {
        is_reordered(graph, new_graph)
      }
    }
}

// What `search` claims of its matches.
spec fn is_search(
  measure: Measure,
  matches: [Match],
  index: Index,
  query: Graph,
  limit: Int,
  places: Places?,
) -> Bool {
  matches.size <= limit
    and is_ranked(measure, matches, index, query)
    and (every found in matches {
      index.graph(found.key) is some(graph)
        and are_scores_to_places(
          measure, found.score, found.raw_score, query, graph, index.depth, places,
        )
        and found.raw_score > 0
    })
    and every key: Text {
      if index.graph(key) is some(graph) and raw_score_by(measure, query, graph, index.depth) != 0 {
        matches.any(found => found.key == key)
          or (matches.size == limit
            and every found in matches { index.ranks_above_by(measure, query, found.key, key) })
      }
    }
}

proof fn searches_agree(
  measure: Measure,
  before: [Match],
  index: Index,
  query: Graph,
  after: [Match],
  new_index: Index,
  new_query: Graph,
  limit: Int,
  places: Places?,
) {
  require is_search(measure, before, index, query, limit, places),
    is_search(measure, after, new_index, new_query, limit, places)
  require is_reordered_index(index, new_index), is_reordered(query, new_query)

  claim after == before

  prove every key: Text {
    if index.graph(key) is some(graph) and new_index.graph(key) is some(new_graph) {
      score_alike(measure, query, new_query, graph, new_graph, index.depth, places)
    }
  } by {
    if index.graph(key) is some(graph) and new_index.graph(key) is some(new_graph) {
      reordering_keeps_scores(measure, query, new_query, graph, new_graph, index.depth, places)
    }
  }

  prove every key: Text {
    every other: Text {
      new_index.ranks_above_by(measure, new_query, key, other)
        == index.ranks_above_by(measure, query, key, other)
    }
  }

  only_one_ranking(measure, before, after, index, query, limit, min(before.size, after.size))
}

spec fn score_alike(
  measure: Measure,
  query: Graph,
  new_query: Graph,
  graph: Graph,
  new_graph: Graph,
  depth: Int,
  places: Places?,
) -> Bool {
  raw_score_by(measure, new_query, new_graph, depth) == raw_score_by(measure, query, graph, depth)
    and self_score_by(measure, new_graph, depth) == self_score_by(measure, graph, depth)
    and identical(
      score_to_places(measure, new_query, new_graph, depth, places),
      score_to_places(measure, query, graph, depth, places),
    )
}

proof fn reordering_keeps_scores(
  measure: Measure,
  query: Graph,
  new_query: Graph,
  graph: Graph,
  new_graph: Graph,
  depth: Int,
  places: Places?,
) {
  require is_reordered(query, new_query), is_reordered(graph, new_graph)

  claim score_alike(measure, query, new_query, graph, new_graph, depth, places)

  keeps_raw_score(measure, query, new_query, graph, new_graph, depth)

  // A score also depends on each graph's raw score against itself.
  proof {
    keeps_raw_score(measure, query, new_query, query, new_query, depth)
    keeps_raw_score(measure, graph, new_graph, graph, new_graph, depth)
  }
}

proof fn keeps_raw_score(
  measure: Measure,
  one: Graph,
  new_one: Graph,
  other: Graph,
  new_other: Graph,
  depth: Int,
) {
  require is_reordered(one, new_one), is_reordered(other, new_other)

  claim raw_score_by(measure, new_one, new_other, depth) == raw_score_by(measure, one, other, depth)

  prove every mine: List<Int> {
    every theirs: List<Int> {
      if is_reordering(one, new_one, mine) and is_reordering(other, new_other, theirs) {
        raw_score_by(measure, new_one, new_other, depth) == raw_score_by(measure, one, other, depth)
      }
    }
  } by {
    reordering_keeps_cosine_raw_score(one, new_one, mine, other, new_other, theirs, depth)
    reordering_keeps_common_total(one, new_one, mine, other, new_other, theirs, depth)
  }
}

spec fn is_ranked(measure: Measure, matches: [Match], index: Index, query: Graph) -> Bool {
  every j in 0..matches.size {
    every i in 0..j {
      index.ranks_above_by(measure, query, matches[i].key, matches[j].key)
    }
  }
}

// Whether `matches` has this one's graph, or else is full of better ones.
spec fn accounts_for(
  measure: Measure,
  matches: [Match],
  index: Index,
  query: Graph,
  limit: Int,
  other: Match,
) -> Bool {
  (any found in matches { found.key == other.key })
    or (matches.size == limit
      and every found in matches { index.ranks_above_by(measure, query, found.key, other.key) })
}

proof fn only_one_ranking(
  measure: Measure,
  one: [Match],
  other: [Match],
  index: Index,
  query: Graph,
  limit: Int,
  count: Int,
) {
  require is_ranked(measure, one, index, query), is_ranked(measure, other, index, query)
  require one.size <= limit, other.size <= limit
  require every it in other { accounts_for(measure, one, index, query, limit, it) }
  require every it in one { accounts_for(measure, other, index, query, limit, it) }
  require 0 <= count <= min(one.size, other.size)
  decreases count

  claim every at in 0..count { one[at].key == other[at].key }
  claim (count == one.size) == (count == other.size)

  if count > 0 {
    only_one_ranking(measure, one, other, index, query, limit, count - 1)
  }
}

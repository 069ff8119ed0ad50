// Ranks labeled graphs by the local structure that they share with a query, using Weisfeiler-Lehman
// relabeling, and shows which nodes and neighborhoods account for the resemblance.
//
// This file has the types and the calls. terms.stet defines the terms that their claims use, and
// querying.stet has the private steps of a search and an explanation.

pub module

must only panic explicitly
must terminate

import ./core/arithmetic { score_is_too_large }
import ./core/bounds { can_be_scores_by, names_can_be_scores }
import ./core/comparisons { Comparison }
import ./core/decimals
import ./core/expansions
import ./core/explanations
import ./core/floats { roots_keep_order }
import ./core/graphs
import ./core/likeness {
  names_are_exact, names_give_common_total, names_give_cosine_raw_score, namings_are_exact,
}
import ./core/measures
import ./core/namings { is_naming, naming_lasts }
import ./core/neighborhoods {
  common_total, cosine_raw_score, covers, node_contribution, node_pairs, raw_score_by,
  self_score_by,
}
import ./core/parts { can_be_explained, naming_can_be_spelled, namings_can_be_explained }
import ./core/patterns { have_contributions }
import ./core/postings { Postings }
import ./core/rankings { Candidate, Order, Rank, Shortlist }
import ./core/relabeling { relabel }
import ./core/scores { is_score, reported_score, scores_follow_ranks }
import ./core/shares { names_give_shares, names_show_covering }
import ./core/shortfalls
import ./core/sums { common_names, matching_pairs, raw_of_names }
import ./core/tallies { Tally, raw_by_tally }
import ./core/vocabularies { Name, Vocabulary, has_no_repeats }

part querying, terms

pub type Graph = graphs.Graph
pub type Edge = graphs.Edge
pub type UnknownNode = graphs.UnknownNode
pub type Measure = measures.Measure
pub type Explanation = explanations.Explanation
pub type NodeShare = explanations.NodeShare
pub type MeasuredExplanation = explanations.MeasuredExplanation
pub type MeasuredShare = explanations.MeasuredShare
pub type SharedPattern = patterns.SharedPattern
pub type MissingPattern = shortfalls.MissingPattern
pub type LineLimit = expansions.LineLimit
pub type Places = decimals.Places

// An edge with no direction, such as a chemical bond.
pub fn edge(one: Int, other: Int, label: Str = "") -> Edge { Edge { from: one, to: other, label } }

// An edge with a direction, such as the step from one task to the next.
pub fn arrow(from: Int, to: Int, label: Str = "") -> Edge {
  Edge { from, to, label, is_directed: true }
}

// A library of graphs, each under a key that the caller chooses.
pub type Index {
  pub readonly depth: Size,
  vocabulary: Vocabulary,
  entries: Map<Text, Entry>,  // An entry's position is its number in `postings`.
  postings: Postings,
}
  // The inverted index never disagrees with the entries.
  claim @postings.graph_count == @entries.size
  claim every graph in 0..@entries.size {
    every name: Name {
      @postings.count(name, graph) == @entries.value_at(graph).names.count_of(name)
    }
  }
  // A saved self score is never stale.
  claim every _, entry in @entries {
    entry.self_score == matching_pairs(entry.names, entry.names)
      and entry.self_score == cosine_raw_score(entry.graph, entry.graph, @depth)
  }
  // Each entry has its own graph's names, and the vocabulary has them all.
  claim every _, entry in @entries {
    is_naming(entry.names, entry.graph, @depth, @vocabulary.list())
  }

data Entry { graph: ProofOnly<Graph>, names: List<Name>, self_score: Int }

// `raw_score` is the sum of all the patterns' contributions, and `score` scales it to run from 0,
// for nothing shared, to 1. Both depend on the measure.
pub data Match { key: Text, score: F64, raw_score: Int }

pub data DuplicateKey { key: Text }

pub DuplicateKey is Shown {
  fn text(self) -> Text { "the index already has a graph under the key \"{@key}\"" }
}

pub data UnknownKey { key: Text }

pub UnknownKey is Shown {
  fn text(self) -> Text { "the index has no graph under the key \"{@key}\"" }
}

// Makes an empty index whose patterns reach up to `depth` edges from a node. At depth 0, only the
// nodes' labels are compared.
pub fn Index.new(depth: Size = 2) -> Index {
  claim result.depth == depth and result.size() == 0

  Index { depth, vocabulary: Vocabulary(), entries: Map(), postings: Postings() }
}

// The number of graphs.
pub fn Index.size(self) -> Size { @entries.size }

pub fn Index.has(self, key: Str) -> Bool {
  claim result == (@graph(key) is not none)

  @entries.has(key)
}

pub fn Index.add(edit self, key: Str, graph: Graph) fails DuplicateKey {
  claim terminates
  claim never panics except [score_is_too_large]
  claim fails == (old self).has(key)
  claim if fails {
    identical(self, old self)
  } else {
    @graph(key) == graph and @size() == (old self).size() + 1 and @depth == old @depth
  }

  claim every other: Text { other == key or @graph(other) == (old self).graph(other) }

  if @has(key) { fail DuplicateKey { key } }

  names = relabel(graph, @depth, Vocabulary(), edit @vocabulary)
  prove every _, entry in @entries {
    is_naming(entry.names, entry.graph, @depth, @vocabulary.list())
  } by {
    naming_lasts(entry.names, entry.graph, @depth, (old @vocabulary).list(), @vocabulary.list())
  }

  proof names_give_cosine_raw_score(names, graph, names, graph, @depth, @vocabulary.list())
  tally = Tally(names)
  @postings.add(tally.counts)
  self_score = tally.self_score(:cosine)
  @entries[key] = Entry { graph: proof_only(graph), names, self_score }
}

// Returns up to `limit` graphs, the best first. That goes by exact scores, which can differ where
// they're rounded to the same float. Equal ones are in the order of their keys, except that of
// equal coverages, the graph with fewer nodes comes first. Graphs that share nothing with the query
// are left out.
//
// With `places`, each score is rounded to that many decimal places, and a half goes up. But only a
// perfect match scores 1, so 0.996 to 2 places is 0.99.
pub fn Index.search(
  self,
  query: Graph,
  limit: Size = 10,
  measure: Measure = :cosine,
  places: Places? = none,
) -> List<Match> {
  claim terminates
  claim never panics except [score_is_too_large]
  claim result.size == min(limit, range_list(0, @size()).count(graph => {
    raw_score_by(measure, query, @entries.value_at(graph).graph, @depth) != 0
  }))

  // Each match is an indexed graph that shares something with the query, and has its true scores.
  claim every found in result {
    @graph(found.key) is some(graph)
      and are_scores_to_places(measure, found.score, found.raw_score, query, graph, @depth, places)
      and found.raw_score > 0
  }

  // No graph is there twice, and the best come first.
  claim result.all_distinct(found => found.key)
  claim every at, later in result {
    every found in result[..at] { @ranks_above_by(measure, query, found.key, later.key) }
  }

  // Scores never rise down the matches. For a cosine with no places, that rests on one fact about
  // square roots.
  claim if measure != :cosine or places is not none or roots_keep_order() { never_rise(result) }

  // A graph that shares something is only left out if the limit is taken up by better ones.
  claim every key: Text {
    if @graph(key) is some(graph) and raw_score_by(measure, query, graph, @depth) != 0 {
      result.any(found => found.key == key)
        or (result.size == limit
          and every found in result { @ranks_above_by(measure, query, found.key, key) })
    }
  }

  names = @names_of(query).names
  tally = Tally(names)
  raw_scores = @postings.raw_scores(measure, tally.counts)
  query_self_score = tally.self_score(measure)
  prove every graph, total in raw_scores {
    total == raw_of_names(measure, names, @entries.value_at(graph).names)
  } by {
    raw_by_tally(
      measure,
      tally,
      @entries.value_at(graph).names,
      name => @postings.count(name, graph),
    )
  }

  prove every graph, total in raw_scores {
    can_be_scores_by(
      measure,
      total,
      query_self_score,
      @entries.value_at(graph).self_score_by(measure),
    )
  } by {
    names_can_be_scores(measure, names, @entries.value_at(graph).names)
  }

  order = Order { measure, query_total: names.size }
  best = @best_candidates(raw_scores, limit, order)
  prove every it in best { it.rank() == @rank(measure, query, it.key) }
  matches = best.map(it => Match {
    key: it.key,
    score: scores.score(measure, it.raw_score, query_self_score, it.self_score, places),
    raw_score: it.raw_score,
  })

  proof if measure != :cosine or places is not none or roots_keep_order() {
    matches_never_rise(matches, best, order, query_self_score, places)
  }

  matches
}

// Shows what the query shares with the graph under `key`. Its scores are those that a search by the
// cosine gives, to the same `places`.
pub fn Index.explain(self, query: Graph, key: Str, places: Places? = none) -> Explanation
    fails UnknownKey {
  claim terminates
  claim never panics except [score_is_too_large]
  claim succeeds == @has(key)
  claim if succeeds and @graph(key) is some(graph) {
    result.adds_up()
      and are_scores_to_places(
        :cosine, result.score, result.raw_score, query, graph, @depth, places,
      )
  }

  claim if succeeds { have_contributions(:cosine, result.patterns) }
  claim if succeeds and @graph(key) is some(graph) {
    are_shares(result.query_nodes, query, graph, @depth)
      and are_shares(result.graph_nodes, graph, query, @depth)
  }

  entry = @entries.get(key) else fail UnknownKey { key }
  prove every name in entry.names { @postings.has(name) }

  QueryNames { names, added } = @names_of(query)
  spec all = @vocabulary.list() + added.list()
  proof names_give_shares(:cosine, names, query, entry.names, entry.graph, @depth, all)
  proof names_give_shares(:cosine, entry.names, entry.graph, names, query, @depth, all)
  explanations.explain(@comparison(query, names, entry), places)
}

// Shows what the query shares with the graph under `key`, and under overlap and coverage, what the
// graph lacks. Its scores are those that a search by `measure` gives, to the same `places`.
pub fn Index.explain_by(
  self,
  query: Graph,
  key: Str,
  measure: Measure,
  places: Places? = none,
) -> MeasuredExplanation fails UnknownKey {
  claim terminates
  claim never panics except [score_is_too_large]
  claim succeeds == @has(key)
  claim if succeeds and @graph(key) is some(graph) {
    are_scores_to_places(measure, result.score, result.raw_score, query, graph, @depth, places)
      and result.patterns.sum(it => it.contribution) == result.raw_score
      and have_contributions(measure, result.patterns)
  }

  claim if succeeds and @graph(key) is some(graph) {
    are_shares_by(measure, result.query_nodes, query, graph, @depth)
      and are_shares_by(measure, result.graph_nodes, graph, query, @depth)
  }

  // Only a graph with all of the query's patterns scores 1, and for an overlap, with no others.
  claim if succeeds and measure != :cosine and result.score == 1.0 and @graph(key) is some(graph) {
    covers(graph, query, @depth) and (measure == :coverage or covers(query, graph, @depth))
  }

  claim if succeeds and measure != :cosine {
    result.raw_score + result.missing.sum(it => it.shortfall) == query.labels.size * (@depth + 1)
  }

  entry = @entries.get(key) else fail UnknownKey { key }
  prove every name in entry.names { @postings.has(name) }

  QueryNames { names, added } = @names_of(query)
  spec all = @vocabulary.list() + added.list()
  proof names_give_shares(measure, names, query, entry.names, entry.graph, @depth, all)
  proof names_give_shares(measure, entry.names, entry.graph, names, query, @depth, all)
  proof names_show_covering(names, query, entry.names, entry.graph, @depth, all)
  proof naming_can_be_spelled(names, query, @depth, all)
  explanations.explain_by(@comparison(query, names, entry), added, measure, places)
}

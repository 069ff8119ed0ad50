// The private steps of a search and an explanation.

part of lookalike

// The patterns that only the query has still need names, since they count toward its self score and
// can be missing. Those are in `added`, and are forgotten afterward.
data QueryNames { names: List<Name>, added: Vocabulary }

fn Index.names_of(self, query: Graph) -> QueryNames {
  claim every _, entry in @entries {
    names_are_exact(result.names, query, entry.names, entry.graph, @depth)
      and matching_pairs(result.names, entry.names) == cosine_raw_score(query, entry.graph, @depth)
      and common_names(result.names, entry.names) == common_total(query, entry.graph, @depth)
  }

  claim every _, entry in @entries {
    can_be_explained(result.names, entry.names, @depth, @vocabulary.list())
  }

  claim is_naming(result.names, query, @depth, @vocabulary.list() + result.added.list())
  claim has_no_repeats(@vocabulary.list() + result.added.list())
  claim every _, entry in @entries {
    is_naming(entry.names, entry.graph, @depth, @vocabulary.list() + result.added.list())
  }

  claim result.names.size == query.labels.size * (@depth + 1)
  claim matching_pairs(result.names, result.names) == cosine_raw_score(query, query, @depth)

  var added = Vocabulary()
  names = relabel(query, @depth, @vocabulary, edit added)
  spec all = @vocabulary.list() + added.list()
  prove every _, entry in @entries {
    is_naming(entry.names, entry.graph, @depth, all)
      and names_are_exact(names, query, entry.names, entry.graph, @depth)
      and matching_pairs(names, entry.names) == cosine_raw_score(query, entry.graph, @depth)
      and common_names(names, entry.names) == common_total(query, entry.graph, @depth)
  } by {
    naming_lasts(entry.names, entry.graph, @depth, @vocabulary.list(), all)
    namings_are_exact(names, query, entry.names, entry.graph, @depth, all)
    names_give_cosine_raw_score(names, query, entry.names, entry.graph, @depth, all)
    names_give_common_total(names, query, entry.names, entry.graph, @depth, all)
  }

  prove every _, entry in @entries {
    can_be_explained(names, entry.names, @depth, @vocabulary.list())
  } by {
    namings_can_be_explained(
      names,
      query,
      entry.names,
      entry.graph,
      @depth,
      @vocabulary.list(),
      all,
    )
  }

  proof names_give_cosine_raw_score(names, query, names, query, @depth, all)
  QueryNames { names, added }
}

fn Index.comparison(self, query: Graph, query_names: [Name], entry: Entry) -> Comparison {
  Comparison {
    query,
    query_names,
    graph_names: entry.names,
    depth: @depth,
    known: @vocabulary,
    postings: @postings,
  }
}

// Takes each indexed graph's raw score, and returns the best `limit` graphs whose score isn't 0.
fn Index.best_candidates(self, raw_scores: [Int], limit: Size, order: Order) -> List<Candidate> {
  require raw_scores.size == @entries.size
  proved require every graph, raw in raw_scores {
    raw == 0 or (raw > 0 and @entries.value_at(graph).self_score_by(order.measure) > 0)
  }

  claim result.size == min(limit, range_list(0, @size()).count(graph => raw_scores[graph] != 0))
  claim every it in result { @is_candidate(it, raw_scores, order.measure) }
  claim result.all_distinct(it => it.key)
  claim every at, later in result {
    every it in result[..at] { it.comes_before(later.rank(), order) }
  }

  claim every graph, raw in raw_scores {
    if raw != 0 {
      (any it in result { it.key == @entries.key_at(graph) })
        or (result.size == limit and every it in result {
          it.comes_before(
            Rank {
              key: @entries.key_at(graph),
              raw_score: raw,
              self_score: @entries.value_at(graph).self_score_by(order.measure),
            },
            order,
          )
        })
    }
  }

  var shortlist = Shortlist(limit, order)
  for position, raw in raw_scores {
    invariant shortlist.offered.size
      == range_list(0, position).count(graph => raw_scores[graph] != 0)
    invariant every it in shortlist.offered {
      @is_candidate(it, raw_scores[..position], order.measure)
    }

    invariant every graph in 0..position {
      raw_scores[graph] == 0 or any it in shortlist.offered { it.key == @entries.key_at(graph) }
    }

    if raw == 0 { continue }

    shortlist.offer(Candidate {
      key: @entries.key_at(position),
      raw_score: raw,
      self_score: @entries.value_at(position).self_score_by(order.measure),
    })
  }

  shortlist.ranked()
}

spec fn Index.is_candidate(self, it: Candidate, raw_scores: [Int], measure: Measure) -> Bool {
  @entries.position(it.key) is some(graph)
    and raw_scores.get(graph) == it.raw_score
    and it.self_score == @entries.value_at(graph).self_score_by(measure)
}

fn Entry.self_score_by(self, measure: Measure) -> Int {
  if measure == :cosine { @self_score } else { @names.size }
}

proof fn matches_never_rise(
  matches: [Match],
  best: [Candidate],
  order: Order,
  query_self_score: Int,
  places: Places?,
) {
  require if order.measure == :cosine {
    places is not none or roots_keep_order()
  } else {
    order.query_total == query_self_score
  }

  require matches.size == best.size
  require every at, it in best {
    is_score(
      order.measure,
      matches[at].score,
      it.raw_score,
      query_self_score,
      it.self_score,
      places,
    )
  }

  require every at, later in best {
    every it in best[..at] { it.comes_before(later.rank(), order) }
  }

  claim never_rise(matches)

  prove every at, later in best {
    every earlier, it in best[..at] { matches[earlier].score >= matches[at].score }
  } by {
    scores_follow_ranks(
      order.measure,
      it.rank(),
      later.rank(),
      query_self_score,
      order.query_total,
      places,
    )
  }
}

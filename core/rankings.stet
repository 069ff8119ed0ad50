// Picks the best few of a search's matches.

// A match whose key hasn't been copied yet.
pub data Candidate { key: Str, score: F64, raw_score: Int }

// The highest score comes first, and equal scores are in the order of their keys.
pub spec fn ranks_above(score: F64, key: Str, other_score: F64, other_key: Str) -> Bool {
  score > other_score or (score == other_score and key < other_key)
}

// What decides a graph's place: its key, and its raw scores against the query and against itself.
pub spec data Rank { key: Str, raw_score: Int, self_score: Int }

// The higher cosine comes first, with no rounding, and equal ones are in the order of their keys.
// The cosines are squared and cross-multiplied, and the query's self score cancels out.
pub spec fn Rank.is_above(self, other: Rank) -> Bool {
  mine = @raw_score * @raw_score * other.self_score
  theirs = other.raw_score * other.raw_score * @self_score
  mine > theirs or (mine == theirs and @key < other.key)
}

fn outranks(one: Candidate, other: Candidate) -> Bool {
  if one.score != other.score { return one.score > other.score }
  one.key < other.key
}

fn is_outranked(one: Candidate, other: Candidate) -> Bool { outranks(other, one) }

// Whether `kept` has as many of the offered candidates as the limit allows, and no key twice, and
// each that it leaves out ranks below all that it has.
pub spec fn are_best(kept: [Candidate], offered: [Candidate], limit: Int) -> Bool {
  kept.size == min(limit, offered.size)
    and kept.all_distinct(it => it.key)
    and (every it in kept {
      any other in offered { identical(it, other) }
    })
    and every other in offered {
      (any it in kept { it.key == other.key })
        or (kept.size == limit
          and every it in kept { ranks_above(it.score, it.key, other.score, other.key) })
    }
}

// The best candidates so far. The worst of them is on top of the heap, ready to be replaced.
pub type Shortlist {
  pub readonly limit: Size,
  best: Heap<Candidate>,
  pub readonly offered: ProofOnly<List<Candidate>>,
}
  claim every it in @offered { 0.0 <= it.score <= 1.0 }
  claim @offered.all_distinct(it => it.key)
  claim is_heap(@best.items(), is_outranked)
  claim are_best(@best.items(), @offered, @limit)

pub fn Shortlist.new(limit: Size) -> Shortlist {
  claim result.limit == limit and result.offered.is_empty()

  Shortlist { limit, best: Heap(), offered: proof_only([]) }
}

pub fn Shortlist.offer(edit self, take candidate: Candidate) {
  proved require 0.0 <= candidate.score <= 1.0
  proved require every it in @offered { it.key != candidate.key }

  claim @limit == old @limit and identical(@offered, old @offered + [candidate])

  spec before = @best.items()
  prove every it in before { 0.0 <= it.score <= 1.0 and it.key != candidate.key }
  proof ranking_is_an_order(before)

  // Whatever doesn't outrank the top of the heap outranks none of it.
  proof heap_root_is_minimum(before, is_outranked)
  if @best.size < @limit {
    @best.push(candidate, is_outranked)
    proof order_is_free(before + [candidate], @best.items(), @offered + [candidate], @limit)
  } else if @best.peek() is some(worst) and outranks(candidate, worst) {
    proof ranking_is_an_order(before.with_item_at(0, candidate))
    proof the_worst_makes_way(before, @offered, candidate, @limit)
    _ = @best.replace_first(candidate, is_outranked)
  }

  @offered = proof_only(@offered + [candidate])
}

pub fn Shortlist.ranked(take self) -> List<Candidate> {
  claim are_best(result, @offered, @limit)
  claim every j, later in result {
    every it in result[..j] { ranks_above(it.score, it.key, later.score, later.key) }
  }

  spec before = @best.items()
  spec offered = @offered
  spec limit = @limit
  proof ranking_is_an_order(before)
  var ranked = (take @best).into_list()
  ranked.sort_with(outranks)
  proof order_is_free(before, ranked, offered, limit)
  ranked
}

proof fn ranking_is_an_order(candidates: [Candidate]) {
  require every it in candidates { 0.0 <= it.score <= 1.0 }

  claim is_strict_weak_order(candidates, outranks), is_strict_weak_order(candidates, is_outranked)
}

proof fn order_is_free(
  kept: [Candidate],
  reordered: [Candidate],
  offered: [Candidate],
  limit: Int,
) {
  require are_best(kept, offered, limit), is_permutation(reordered, kept)

  claim are_best(reordered, offered, limit)
}

proof fn the_worst_makes_way(
  kept: [Candidate],
  offered: [Candidate],
  candidate: Candidate,
  limit: Int,
) {
  require are_best(kept, offered, limit), kept.size == limit, limit > 0
  require offered.all_distinct(it => it.key)
  require every it in offered { 0.0 <= it.score <= 1.0 and it.key != candidate.key }
  require outranks(candidate, kept[0]), every it in kept { not outranks(kept[0], it) }

  claim are_best(kept.with_item_at(0, candidate), offered + [candidate], limit)
}

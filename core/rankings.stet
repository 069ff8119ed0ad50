// Picks the best few of a search's matches.

import ./rounding { Positive }

// A match whose key hasn't been copied yet, nor its score worked out.
pub data Candidate { key: Str, raw_score: Positive, self_score: Positive }

// What decides a graph's place: its key, and its raw scores against the query and against itself.
pub spec data Rank { key: Str, raw_score: Int, self_score: Int }

// The higher cosine comes first, with no rounding, and equal ones are in the order of their keys.
// The cosines are squared and cross-multiplied, and the query's self score cancels out.
pub spec fn Rank.is_above(self, other: Rank) -> Bool {
  mine = @raw_score * @raw_score * other.self_score
  theirs = other.raw_score * other.raw_score * @self_score
  mine > theirs or (mine == theirs and @key < other.key)
}

pub spec fn Candidate.rank(self) -> Rank {
  Rank { key: @key, raw_score: @raw_score, self_score: @self_score }
}

fn outranks(one: Candidate, other: Candidate) -> Bool {
  claim result == one.rank().is_above(other.rank())

  mine = square_times(one.raw_score, other.self_score)
  theirs = square_times(other.raw_score, one.self_score)
  if mine != theirs { return mine > theirs }
  one.key < other.key
}

// The answer can outgrow an i128, so it's returned as its high bits and its lowest 63.
fn square_times(number: Positive, factor: Positive) -> (i128, Int) {
  claim result.0 * (1 << 63) + result.1 == number * number * factor and result.1 >= 0

  square = i128(number) * i128(number)
  low = i128(low_bits(square)) * i128(factor)
  (i128(Int(square >> 63)) * i128(factor) + (low >> 63), low_bits(low))
}

fn low_bits(number: i128) -> Int { Int(number & Int.max_value()) }

fn is_outranked(one: Candidate, other: Candidate) -> Bool { outranks(other, one) }

// Whether `kept` has as many of the offered candidates as the limit allows, and no key twice, and
// each that it leaves out ranks below all that it has.
pub spec fn are_best(kept: [Candidate], offered: [Candidate], limit: Int) -> Bool {
  kept.size == min(limit, offered.size)
    and kept.all_distinct(it => it.key)
    and (every it in kept {
      any other in offered { identical(it, other) }
    })
    and every other in offered {
      (any it in kept { it.key == other.key })
        or (kept.size == limit and every it in kept { it.rank().is_above(other.rank()) })
    }
}

// The best candidates so far. The worst of them is on top of the heap, ready to be replaced.
pub type Shortlist {
  pub readonly limit: Size,
  best: Heap<Candidate>,
  pub readonly offered: ProofOnly<List<Candidate>>,
}
  claim @offered.all_distinct(it => it.key)
  claim is_heap(@best.items(), is_outranked)
  claim are_best(@best.items(), @offered, @limit)

pub fn Shortlist.new(limit: Size) -> Shortlist {
  claim result.limit == limit and result.offered.is_empty()

  Shortlist { limit, best: Heap(), offered: proof_only([]) }
}

pub fn Shortlist.offer(edit self, take candidate: Candidate) {
  proved require every it in @offered { it.key != candidate.key }

  claim @limit == old @limit and identical(@offered, old @offered + [candidate])

  spec before = @best.items()
  prove every it in before { it.key != candidate.key }
  proof ranking_is_an_order(before)

  // Whatever doesn't outrank the top of the heap outranks none of it.
  proof heap_root_is_minimum(before, is_outranked)
  if @best.size < @limit {
    @best.push(candidate, is_outranked)
    proof order_is_free(before + [candidate], @best.items(), @offered + [candidate], @limit)
  } else if @best.peek() is some(worst) and outranks(candidate, worst) {
    proof ranking_is_an_order(before.with_item_at(0, candidate))
    proof the_worst_makes_way(before, @offered, candidate, @limit)
    _ = @best.replace_first(candidate, is_outranked)
  }

  @offered = proof_only(@offered + [candidate])
}

pub fn Shortlist.ranked(take self) -> List<Candidate> {
  claim are_best(result, @offered, @limit)
  claim every j, later in result {
    every it in result[..j] { it.rank().is_above(later.rank()) }
  }

  spec before = @best.items()
  spec offered = @offered
  spec limit = @limit
  proof ranking_is_an_order(before)
  var ranked = (take @best).into_list()
  ranked.sort_with(outranks)
  proof order_is_free(before, ranked, offered, limit)
  ranked
}

proof fn ranking_is_an_order(candidates: [Candidate]) {
  claim is_strict_weak_order(candidates, outranks), is_strict_weak_order(candidates, is_outranked)

  prove every a in candidates {
    every b in candidates {
      every c in candidates { not outranks(a, c) or outranks(a, b) or outranks(b, c) }
    }
  } by {
    ranks_are_transitive(a.rank(), b.rank(), c.rank())
  }
}

proof fn ranks_are_transitive(a: Rank, b: Rank, c: Rank) {
  require a.self_score > 0, b.self_score > 0, c.self_score > 0

  claim not a.is_above(c) or a.is_above(b) or b.is_above(c)

  spec ab = a.raw_score * a.raw_score * b.self_score - b.raw_score * b.raw_score * a.self_score
  spec bc = b.raw_score * b.raw_score * c.self_score - c.raw_score * c.raw_score * b.self_score
  spec ac = a.raw_score * a.raw_score * c.self_score - c.raw_score * c.raw_score * a.self_score
  signs_add_up(ab, bc, ac, a.self_score, b.self_score, c.self_score)
}

proof fn signs_add_up(ab: Int, bc: Int, ac: Int, a: Int, b: Int, c: Int) {
  require a > 0, b > 0, c > 0, ac * b == ab * c + bc * a

  claim if ab <= 0 and bc <= 0 { ac <= 0 and (ac < 0 or (ab == 0 and bc == 0)) }
}

proof fn order_is_free(
  kept: [Candidate],
  reordered: [Candidate],
  offered: [Candidate],
  limit: Int,
) {
  require are_best(kept, offered, limit), is_permutation(reordered, kept)

  claim are_best(reordered, offered, limit)
}

proof fn the_worst_makes_way(
  kept: [Candidate],
  offered: [Candidate],
  candidate: Candidate,
  limit: Int,
) {
  require are_best(kept, offered, limit), kept.size == limit, limit > 0
  require offered.all_distinct(it => it.key)
  require every it in offered { it.key != candidate.key }
  require outranks(candidate, kept[0]), every it in kept { not outranks(kept[0], it) }

  claim are_best(kept.with_item_at(0, candidate), offered + [candidate], limit)

  prove every other in offered {
    if outranks(kept[0], other) { outranks(candidate, other) }
  } by {
    ranks_are_transitive(kept[0].rank(), candidate.rank(), other.rank())
  }
}

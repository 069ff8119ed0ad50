// Picks the best few of a search's matches.

import ./floats { Positive }
import ./measures { Measure }

// A match whose key hasn't been copied yet, nor its score worked out.
pub data Candidate { key: Str, raw_score: Positive, self_score: Positive }

// What decides a graph's place: its key, and its raw scores against the query and against itself.
pub spec data Rank { key: Str, raw_score: Int, self_score: Int }

// What a search ranks by. Only an overlap needs the query's total, which cancels out of the others.
pub data Order { measure: Measure, query_total: Size }

// The higher score comes first, with no rounding, and equal ones are in the order of their keys.
// But of equal coverages, the graph with the smaller total, and so with fewer nodes, comes first.
pub spec fn Rank.is_above(self, other: Rank, measure: Measure, query_total: Int) -> Bool {
  opaque

  lead = @lead_over(other, measure, query_total)
  if lead != 0 { return lead > 0 }
  if measure == :coverage and @self_score != other.self_score {
    return @self_score < other.self_score
  }

  @key < other.key
}

// The difference between two scores, cross-multiplied. Cosines are squared first.
pub spec fn Rank.lead_over(self, other: Rank, measure: Measure, query_total: Int) -> Int {
  match measure {
    :cosine =>
      @raw_score * @raw_score * other.self_score - other.raw_score * other.raw_score * @self_score
    :overlap => @raw_score * (query_total + other.self_score - other.raw_score)
      - other.raw_score * (query_total + @self_score - @raw_score)
    :coverage => @raw_score - other.raw_score
  }
}

pub spec fn Candidate.rank(self) -> Rank {
  Rank { key: @key, raw_score: @raw_score, self_score: @self_score }
}

pub spec fn Candidate.comes_before(self, other: Rank, order: Order) -> Bool {
  @rank().is_above(other, order.measure, order.query_total)
}

fn outranks(one: Candidate, other: Candidate, order: Order) -> Bool {
  claim result == one.comes_before(other.rank(), order)

  match order.measure {
    :cosine => {
      mine = square_times(one.raw_score, other.self_score)
      theirs = square_times(other.raw_score, one.self_score)
      if mine != theirs { return mine > theirs }
    }
    :overlap => {
      // The product of the two raw scores would be taken from both sides.
      mine = i128(one.raw_score) * (i128(order.query_total) + other.self_score)
      theirs = i128(other.raw_score) * (i128(order.query_total) + one.self_score)
      if mine != theirs { return mine > theirs }
    }
    :coverage => {
      if one.raw_score != other.raw_score { return one.raw_score > other.raw_score }
      if one.self_score != other.self_score { return one.self_score < other.self_score }
    }
  }

  one.key < other.key
}

// The answer can outgrow an i128, so it's returned as its high bits and its lowest 63.
fn square_times(number: Positive, factor: Positive) -> (i128, Int) {
  claim result.0 * (1 << 63) + result.1 == number * number * factor and result.1 >= 0

  square = i128(number) * i128(number)
  low = i128(low_bits(square)) * i128(factor)
  (i128(Int(square >> 63)) * i128(factor) + (low >> 63), low_bits(low))
}

fn low_bits(number: i128) -> Int { Int(number & Int.max_value()) }

// Whether `kept` has as many of the offered candidates as the limit allows, and no key twice, and
// each that it leaves out ranks below all that it has.
pub spec fn are_best(kept: [Candidate], offered: [Candidate], limit: Int, order: Order) -> Bool {
  kept.size == min(limit, offered.size)
    and kept.all_distinct(it => it.key)
    and (every it in kept {
      any other in offered { identical(it, other) }
    })
    and every other in offered {
      (any it in kept { it.key == other.key })
        or (kept.size == limit and every it in kept { it.comes_before(other.rank(), order) })
    }
}

// The best candidates so far. The worst of them is on top of the heap, ready to be replaced.
pub type Shortlist {
  pub readonly limit: Size,
  pub readonly order: Order,
  best: Heap<Candidate>,
  pub readonly offered: ProofOnly<List<Candidate>>,
}
  claim @offered.all_distinct(it => it.key)
  claim is_heap(@best.items(), (a, b) => outranks(b, a, @order))
  claim are_best(@best.items(), @offered, @limit, @order)

pub fn Shortlist.new(limit: Size, order: Order) -> Shortlist {
  claim result.limit == limit and result.order == order and result.offered.is_empty()

  Shortlist { limit, order, best: Heap(), offered: proof_only([]) }
}

pub fn Shortlist.offer(edit self, take candidate: Candidate) {
  proved require every it in @offered { it.key != candidate.key }

  claim @limit == old @limit and @order == old @order
  claim identical(@offered, old @offered + [candidate])

  order = @order
  spec before = @best.items()
  proof ranking_is_an_order(before, order)

  // Whatever doesn't outrank the top of the heap outranks none of it.
  proof heap_root_is_minimum(before, (a, b) => outranks(b, a, order))
  if @best.size < @limit {
    proof ranking_is_an_order(before + [candidate], order)
    @best.push(candidate, (a, b) => outranks(b, a, order))
    proof order_is_free(before + [candidate], @best.items(), @offered + [candidate], @limit, order)
  } else if @best.peek() is some(worst) and outranks(candidate, worst, order) {
    proof ranking_is_an_order(before.with_item_at(0, candidate), order)
    proof the_worst_makes_way(before, @offered, candidate, @limit, order)
    _ = @best.replace_first(candidate, (a, b) => outranks(b, a, order))
  } else {
    proof the_candidate_is_left_out(before, @offered, candidate, @limit, order)
  }

  @offered = proof_only(@offered + [candidate])
}

pub fn Shortlist.ranked(take self) -> List<Candidate> {
  claim are_best(result, @offered, @limit, @order)
  claim every j, later in result {
    every it in result[..j] { it.comes_before(later.rank(), @order) }
  }

  order = @order
  spec before = @best.items()
  spec offered = @offered
  spec limit = @limit
  proof ranking_is_an_order(before, order)
  var ranked = (take @best).into_list()
  ranked.sort_with((a, b) => outranks(a, b, order))
  proof order_is_free(before, ranked, offered, limit, order)
  ranked
}

proof fn ranking_is_an_order(candidates: [Candidate], order: Order) {
  claim is_strict_weak_order(candidates, (a, b) => outranks(a, b, order))
  claim is_strict_weak_order(candidates, (a, b) => outranks(b, a, order))

  prove every a in candidates {
    every b in candidates {
      every c in candidates {
        not outranks(a, c, order) or outranks(a, b, order) or outranks(b, c, order)
      }
    }
  } by {
    ranks_are_transitive(a.rank(), b.rank(), c.rank(), order.measure, order.query_total)
  }
}

proof fn ranks_are_transitive(a: Rank, b: Rank, c: Rank, measure: Measure, total: Size) {
  require a.self_score > 0, b.self_score > 0, c.self_score > 0

  claim not a.is_above(c, measure, total)
    or a.is_above(b, measure, total)
    or b.is_above(c, measure, total)

  if measure == :coverage { return }

  extra = if measure == :overlap { total } else { 0 }
  signs_add_up(
    a.lead_over(b, measure, total),
    b.lead_over(c, measure, total),
    a.lead_over(c, measure, total),
    a.self_score + extra,
    b.self_score + extra,
    c.self_score + extra,
  )
}

proof fn signs_add_up(ab: Int, bc: Int, ac: Int, a: Int, b: Int, c: Int) {
  require a > 0, b > 0, c > 0, ac * b == ab * c + bc * a

  claim if ab <= 0 and bc <= 0 { ac <= 0 and (ac < 0 or (ab == 0 and bc == 0)) }
}

proof fn order_is_free(
  kept: [Candidate],
  reordered: [Candidate],
  offered: [Candidate],
  limit: Int,
  order: Order,
) {
  require are_best(kept, offered, limit, order), is_permutation(reordered, kept)

  claim are_best(reordered, offered, limit, order)
}

proof fn the_worst_makes_way(
  kept: [Candidate],
  offered: [Candidate],
  candidate: Candidate,
  limit: Int,
  order: Order,
) {
  require are_best(kept, offered, limit, order), kept.size == limit, limit > 0
  require offered.all_distinct(it => it.key)
  require every it in offered { it.key != candidate.key }
  require outranks(candidate, kept[0], order), every it in kept { not outranks(kept[0], it, order) }

  claim are_best(kept.with_item_at(0, candidate), offered + [candidate], limit, order)

  prove every other in offered {
    if outranks(kept[0], other, order) { outranks(candidate, other, order) }
  } by {
    ranks_are_transitive(
      kept[0].rank(),
      candidate.rank(),
      other.rank(),
      order.measure,
      order.query_total,
    )
  }
}

proof fn the_candidate_is_left_out(
  kept: [Candidate],
  offered: [Candidate],
  candidate: Candidate,
  limit: Int,
  order: Order,
) {
  require are_best(kept, offered, limit, order), kept.size == limit
  require every it in kept { it.key != candidate.key }
  require every it in kept {
    not outranks(kept[0], it, order) and not outranks(candidate, kept[0], order)
  }

  claim are_best(kept, offered + [candidate], limit, order)

  prove every it in kept { it.comes_before(candidate.rank(), order) } by {
    ranks_are_transitive(
      candidate.rank(),
      kept[0].rank(),
      it.rank(),
      order.measure,
      order.query_total,
    )
  }
}

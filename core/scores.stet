// The measures' formulas, which scale a raw score to a score, and the proof that scores follow the
// ranking.

import ./bounds { can_be_cosine_scores, can_be_scores_by, max_names }
import ./decimals { Places, imperfect_decimal, imperfect_decimals_keep_order, is_decimal }
import ./floats {
  imperfect_cosine, imperfect_cosines_keep_order, imperfect_fraction,
  imperfect_fractions_keep_order, is_near_fraction, is_root_of_ratio, roots_keep_order,
}
import ./measures { Measure }
import ./rankings { Rank }

// Scales a raw score to lie between 0 and 1, given each graph's raw score against itself.
pub fn score(
  measure: Measure,
  raw: Int,
  query_self_score: Int,
  graph_self_score: Int,
  places: Places?,
) -> F64 {
  proved require can_be_scores_by(measure, raw, query_self_score, graph_self_score)

  claim is_accurate(measure, result, raw, query_self_score, graph_self_score, places)

  match measure {
    :cosine => cosine(raw, query_self_score, graph_self_score, places)
    :overlap => fraction(raw, query_self_score + graph_self_score - raw, places)
    :coverage => fraction(raw, query_self_score, places)
  }
}

fn fraction(raw: Int, whole: Int, places: Places?) -> F64 {
  proved require 0 <= raw <= whole <= 2 * max_names

  claim is_quotient(result, raw, whole, places)

  if raw == 0 { return 0.0 }
  if raw == whole { return 1.0 }
  if places is some(count) { return imperfect_decimal(raw, whole, whole, count) }

  imperfect_fraction(raw, whole)
}

pub fn cosine(
  raw_score: Int,
  one_self_score: Int,
  other_self_score: Int,
  places: Places? = none,
) -> F64 {
  proved require can_be_cosine_scores(raw_score, one_self_score, other_self_score)

  claim is_cosine(result, raw_score, one_self_score, other_self_score, places)

  // An empty graph shares nothing, even with itself.
  if raw_score == 0 { return 0.0 }

  if i128(raw_score) * i128(raw_score) == i128(one_self_score) * i128(other_self_score) {
    return 1.0
  }

  if places is some(count) {
    return imperfect_decimal(raw_score, one_self_score, other_self_score, count)
  }

  imperfect_cosine(raw_score, one_self_score, other_self_score)
}

// What `score` returns. A call that meets a raw score too large for an Int doesn't return.
pub spec fn reported_score(
  measure: Measure,
  raw: Int,
  one: Int,
  other: Int,
  places: Places?,
) -> F64 {
  opaque

  if has_score(measure, raw, one, other) { score(measure, raw, one, other, places) } else { 0.0 }
}

// Whether `value` is what the measure's formula gives. `one` is the query's self score.
spec fn is_accurate(
  measure: Measure,
  value: F64,
  raw: Int,
  one: Int,
  other: Int,
  places: Places?,
) -> Bool {
  has_score(measure, raw, one, other) and match measure {
    :cosine => is_cosine(value, raw, one, other, places)
    :overlap => is_quotient(value, raw, one + other - raw, places)
    :coverage => is_quotient(value, raw, one, places)
  }
}

// Whether `value` is `raw / whole` to that many places, or else to 14 digits. It's 1 just where
// that is, and with no places, the same goes for 0.
spec fn is_quotient(value: F64, raw: Int, whole: Int, places: Places?) -> Bool {
  if not 0 <= raw <= whole <= 2 * max_names { return false }
  if raw == 0 { return value == 0.0 }
  if raw == whole { return value == 1.0 }
  if places is some(count) {
    return value < 1.0 and is_decimal(value, raw, whole, whole, count)
  }

  0.0 < value < 1.0 and is_near_fraction(value, raw, whole)
}

// Whether `value` is `raw / sqrt(one * other)` to that many places, or else to 14 digits. It's 1
// just where that is, and with no places, the same goes for 0.
pub spec fn is_cosine(value: F64, raw: Int, one: Int, other: Int, places: Places?) -> Bool {
  if not has_score(:cosine, raw, one, other) { return false }
  if raw == 0 { return value == 0.0 }
  if raw * raw == one * other { return value == 1.0 }
  if places is some(count) {
    return value < 1.0 and is_decimal(value, raw, one, other, count)
  }

  value < 1.0 and is_root_of_ratio(value, raw * raw, one * other)
}

spec fn has_score(measure: Measure, raw: Int, one: Int, other: Int) -> Bool {
  can_be_scores_by(measure, raw, one, other) and fits_int(raw) and fits_int(one) and fits_int(other)
}

spec fn fits_int(raw: Int) -> Bool { 0 <= raw <= Int.max_value() }

// Whether `value` is the score for these raw scores, and is the very float that each call reports.
pub spec fn is_score(
  measure: Measure,
  value: F64,
  raw: Int,
  one: Int,
  other: Int,
  places: Places?,
) -> Bool {
  is_accurate(measure, value, raw, one, other, places)
    and value == reported_score(measure, raw, one, other, places)
}

// A graph that ranks above another never gets a lower score.
pub proof fn scores_follow_ranks(
  measure: Measure,
  high: Rank,
  low: Rank,
  query: Int,
  total: Int,
  places: Places?,
) {
  require has_score(measure, high.raw_score, query, high.self_score), high.raw_score > 0
  require has_score(measure, low.raw_score, query, low.self_score), low.raw_score > 0
  require high.is_above(low, measure, total)
  require if measure == :cosine { places is not none or roots_keep_order() } else { total == query }

  claim reported_score(measure, low.raw_score, query, low.self_score, places)
    <= reported_score(measure, high.raw_score, query, high.self_score, places)

  match measure {
    :cosine => cosines_keep_order(
      low.raw_score, high.raw_score, query, low.self_score, high.self_score, places,
    )
    :overlap => fractions_keep_order(
      low.raw_score,
      query + low.self_score - low.raw_score,
      high.raw_score,
      query + high.self_score - high.raw_score,
      places,
    )
    :coverage => fractions_keep_order(low.raw_score, query, high.raw_score, query, places)
  }
}

proof fn cosines_keep_order(
  raw: Int,
  high_raw: Int,
  query: Int,
  graph: Int,
  high_graph: Int,
  places: Places?,
) {
  require places is not none or roots_keep_order(), raw > 0, high_raw > 0
  require has_score(:cosine, raw, query, graph), has_score(:cosine, high_raw, query, high_graph)
  require raw * raw * high_graph <= high_raw * high_raw * graph

  claim cosine(raw, query, graph, places) <= cosine(high_raw, query, high_graph, places)

  if high_raw * high_raw == query * high_graph { return }

  if places is some(count) {
    imperfect_decimals_keep_order(raw, query, graph, high_raw, query, high_graph, count)
  } else {
    imperfect_cosines_keep_order(raw, high_raw, query, graph, high_graph)
  }
}

proof fn fractions_keep_order(
  raw: Int,
  whole: Int,
  high_raw: Int,
  high_whole: Int,
  places: Places?,
) {
  require 0 < raw <= whole <= 2 * max_names, 0 < high_raw <= high_whole <= 2 * max_names
  require raw * high_whole <= high_raw * whole

  claim fraction(raw, whole, places) <= fraction(high_raw, high_whole, places)

  if high_raw == high_whole { return }

  if places is some(count) {
    imperfect_decimals_keep_order(raw, whole, whole, high_raw, high_whole, high_whole, count)
  } else {
    imperfect_fractions_keep_order(raw, whole, high_raw, high_whole)
  }
}

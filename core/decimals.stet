// Rounds a score to a number of decimal places. That's done in integers, since a float can lie on
// the wrong side of a half: the one that's nearest to 0.575 is below it.

import ./floats { Positive }

pub type Places = Int where 1 <= it <= 6

// A number of units of the last place. To 2 places, 0.58 is 58 of them.
type Units = Int where 0 <= it <= 1_000_000

table units_in_one(places: Places) -> Units {
  1 => 10
  2 => 100
  3 => 1_000
  4 => 10_000
  5 => 100_000
  6 => 1_000_000
}

// Whether `value` is `raw / sqrt(one * other)` to the nearest number with that many places, or is
// the highest such number under 1 if the nearest is 1.
pub spec fn is_decimal(value: F64, raw: Int, one: Int, other: Int, places: Places) -> Bool {
  scale = 10.pow(places)
  any units: Units {
    is_nearest(units, raw * raw, one * other, scale)
      and value == F64(min(units, scale - 1)) / F64(scale)
  }
}

// Whether `units - 1/2 <= scale * sqrt(part / whole) < units + 1/2`, with each side doubled and
// squared.
spec fn is_nearest(units: Int, part: Int, whole: Int, scale: Int) -> Bool {
  low = max(2 * units - 1, 0)
  high = 2 * units + 1
  low * low * whole <= 4 * scale * scale * part < high * high * whole
}

// Returns `raw / sqrt(one * other)`, where that's less than 1, to the nearest number with that many
// places. A half goes up. But nothing is rounded up to 1, which is kept for a perfect match.
pub fn imperfect_decimal(raw: Positive, one: Positive, other: Positive, places: Places) -> F64 {
  proved require raw * raw < one * other

  claim 0.0 <= result < 1.0 and is_decimal(result, raw, one, other, places)

  scale = units_in_one(places)
  nearest = nearest_units(i128(raw) * i128(raw), i128(one) * i128(other), scale)

  // Floats hold both numbers exactly, so their quotient is the float that's nearest to the decimal.
  F64(min(nearest, scale - 1)) / F64(scale)
}

// Returns the whole number that's nearest to `scale * sqrt(part / whole)`. A half goes up.
fn nearest_units(part: i128, whole: i128, scale: Units) -> Units {
  proved require 0 < part < whole

  claim is_nearest(result, part, whole, scale)

  // Rounding a number down doesn't change the whole part of its root.
  square = i128(4 * scale * scale).mul_div(part, whole, :floor) else never
  halves = Int(square).isqrt()
  prove 4 * scale * scale * part < (halves + 1) * (halves + 1) * whole
  (halves + 1) / 2
}

pub proof fn imperfect_decimals_keep_order(
  raw: Positive,
  one: Positive,
  other: Positive,
  high_raw: Positive,
  high_one: Positive,
  high_other: Positive,
  places: Places,
) {
  require raw * raw < one * other, high_raw * high_raw < high_one * high_other
  require raw * raw * (high_one * high_other) <= high_raw * high_raw * (one * other)

  claim imperfect_decimal(raw, one, other, places)
    <= imperfect_decimal(high_raw, high_one, high_other, places)

  scale = units_in_one(places)
  units_keep_order(raw * raw, one * other, high_raw * high_raw, high_one * high_other, scale)
  quotients_keep_order(
    min(nearest_units(raw * raw, one * other, scale), scale - 1),
    min(nearest_units(high_raw * high_raw, high_one * high_other, scale), scale - 1),
    scale,
  )
}

proof fn quotients_keep_order(units: Units, high_units: Units, scale: Units) {
  require units <= high_units < scale

  claim F64(units) / F64(scale) <= F64(high_units) / F64(scale)
}

proof fn units_keep_order(
  part: i128,
  whole: i128,
  high_part: i128,
  high_whole: i128,
  scale: Units,
) {
  require 0 < part < whole, 0 < high_part < high_whole, part * high_whole <= high_part * whole

  claim nearest_units(part, whole, scale) <= nearest_units(high_part, high_whole, scale)

  // The lower score reaches this many half units, so the higher one does too.
  halves = max(2 * nearest_units(part, whole, scale) - 1, 0)
  prove halves * halves * high_whole <= 4 * scale * scale * high_part
}

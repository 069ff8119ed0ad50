// Rounds a score to a number of decimal places. That's done in integers, since a float can lie on
// the wrong side of a half: the one that's nearest to 0.575 is below it.

import ./rounding { Positive }

pub type Places = Int where 1 <= it <= 6

// A number of units of the last place. To 2 places, 0.58 is 58 of them.
type Units = Int where 0 <= it <= 1_000_000

table units_in_one(places: Places) -> Units {
  1 => 10
  2 => 100
  3 => 1_000
  4 => 10_000
  5 => 100_000
  6 => 1_000_000
}

// Whether `value` is `raw / sqrt(one * other)` to the nearest number with that many places, or is
// the highest such number under 1 if the nearest is 1.
pub spec fn is_decimal(value: F64, raw: Int, one: Int, other: Int, places: Places) -> Bool {
  scale = 10.pow(places)
  any units: Units {
    is_nearest(units, raw * raw, one * other, scale)
      and value == F64(min(units, scale - 1)) / F64(scale)
  }
}

// Whether `units - 1/2 <= scale * sqrt(part / whole) < units + 1/2`, with each side doubled and
// squared.
spec fn is_nearest(units: Int, part: Int, whole: Int, scale: Int) -> Bool {
  low = max(2 * units - 1, 0)
  high = 2 * units + 1
  low * low * whole <= 4 * scale * scale * part < high * high * whole
}

// Returns `raw / sqrt(one * other)`, where that's less than 1, to the nearest number with that many
// places. A half goes up. But nothing is rounded up to 1, which is kept for a perfect match.
pub fn imperfect_decimal(raw: Positive, one: Positive, other: Positive, places: Places) -> F64 {
  proved require raw * raw < one * other

  claim 0.0 <= result < 1.0 and is_decimal(result, raw, one, other, places)

  scale = units_in_one(places)
  nearest = nearest_units(i128(raw) * i128(raw), i128(one) * i128(other), scale)

  // Floats hold both numbers exactly, so their quotient is the float that's nearest to the decimal.
  F64(min(nearest, scale - 1)) / F64(scale)
}

// Returns the whole number that's nearest to `scale * sqrt(part / whole)`. A half goes up.
fn nearest_units(part: i128, whole: i128, scale: Units) -> Units {
  proved require 0 < part < whole

  claim is_nearest(result, part, whole, scale)

  // Rounding a number down doesn't change the whole part of its root.
  square = i128(4 * scale * scale).mul_div(part, whole, :floor) else never
  halves = Int(square).isqrt()
  (halves + 1) / 2
}

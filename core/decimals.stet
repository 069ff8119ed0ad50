// Rounds a score to a number of decimal places. That's done in integers, since a float can lie on
// the wrong side of a half: the one that's nearest to 0.575 is below it.

import ./rounding { Positive }

pub type Places = Int where 1 <= it <= 6

// A number of units of the last place. To 2 places, 0.58 is 58 of them.
type Units = Int where 0 <= it <= 1_000_000

table units_in_one(places: Places) -> Units {
  1 => 10
  2 => 100
  3 => 1_000
  4 => 10_000
  5 => 100_000
  6 => 1_000_000
}

// Returns `raw / sqrt(one * other)`, where that's less than 1, to the nearest number with that many
// places. A half goes up. But nothing is rounded up to 1, which is kept for a perfect match.
pub fn imperfect_decimal(raw: Positive, one: Positive, other: Positive, places: Places) -> F64 {
  proved require raw * raw < one * other

  scale = units_in_one(places)
  nearest = nearest_units(i128(raw) * i128(raw), i128(one) * i128(other), scale)

  // Floats hold both numbers exactly, so their quotient is the float that's nearest to the decimal.
  F64(min(nearest, scale - 1)) / F64(scale)
}

// Returns the whole number that's nearest to `scale * sqrt(part / whole)`. A half goes up.
fn nearest_units(part: i128, whole: i128, scale: Units) -> Units {
  proved require 0 < part < whole

  // Rounding a number down doesn't change the whole part of its root.
  square = i128(4 * scale * scale).mul_div(part, whole, :floor) else never
  halves = Int(square).isqrt()
  (halves + 1) / 2
}

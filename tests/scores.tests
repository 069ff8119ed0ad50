import big
import ../core/floats { nearest_float }
import ../core/scores { cosine }

type Positive = Int where it >= 1

// Each step is rounded once, so a higher cosine can't get a lower score, nor an equal one another.
fn expect_rounded_once(raw: Positive, one: Positive, other: Positive) {
  square = i128(raw) * i128(raw)
  product = i128(one) * i128(other)
  if square > product { return }

  ratio = big.Integer.from_i128(square).divide_to_float(big.Integer.from_i128(product))
    else panic("the product isn't 0")
  highest = if square == product { 1.0 } else { (1.0).nextafter(0.0) }
  expect cosine(raw, one, other) == min(ratio.sqrt(), highest)
}

test "a score is the root of the float that's nearest to the cosine's square" (
  raw: Positive,
  one: Positive,
  other: Positive,
) {
  expect_rounded_once(raw, one, other)
}

test "so is a score of any size, from the least to the nearly perfect" {
  sizes = List.filled_by(63, shift => Int.max_value() >> shift)
  other = each(sizes)
  for one in sizes {
    for raw in sizes { expect_rounded_once(raw, one, other) }
  }
}

test "so is a score whose square is halfway between two floats, or just beside that" {
  // The square is raw / 2^54, which needs 54 bits where raw is odd.
  raw = (1 << 53) + each(0..100)
  for nudge in -1..=1 { expect_rounded_once(raw, raw + nudge, 1 << 54) }
}

test "rounding a huge raw score never takes a perfect score below 1, or any other up to it" {
  unit = (1 << 56) + each(0..200)
  expect cosine(3 * unit, unit, 9 * unit) == 1.0
  expect 1.0 - 1e-15 <= cosine(3 * unit - 1, unit, 9 * unit) < 1.0
}

// A float holds any of these exactly, so dividing two as floats rounds just once.
type Whole = Int where 1 <= it <= 1 << 53

test "a fraction is rounded to the nearest float" (one: Whole, other: Whole) {
  if one == other { return }

  (part, whole) = (min(one, other), max(one, other))
  expect nearest_float(part, whole) == F64(part) / F64(whole)
}

test "so is each fraction of small numbers" {
  whole = each(2..300)
  for part in 1..whole { expect nearest_float(part, whole) == F64(part) / F64(whole) }
}

// The proof that cosines never rise down the matches takes this for granted.
test "the square root of the next float is never smaller" (bits: u64) {
  var low = F64.from_bits(bits % (1.0).bits())
  for _ in 0..100 {
    high = low.nextafter(2.0)
    expect low.sqrt() <= high.sqrt()
    low = high
  }
}

import ../core/scores { cosine }

// A float holds any of these exactly.
type Exactly = Int where 1 <= it <= 1 << 53

test "a score is rounded just as if its products were worked out in integers" (
  raw: Exactly,
  one: Exactly,
  other: Exactly,
) {
  square = i128(raw) * i128(raw)
  product = i128(one) * i128(other)
  if square <= product {
    highest = if square == product { 1.0 } else { (1.0).nextafter(0.0) }
    expect cosine(raw, one, other) == min((F64(square) / F64(product)).sqrt(), highest)
  }
}

test "rounding a huge raw score never takes a perfect score below 1, or any other up to it" {
  unit = (1 << 56) + each(0..200)
  expect cosine(3 * unit, unit, 9 * unit) == 1.0
  expect 1.0 - 1e-15 <= cosine(3 * unit - 1, unit, 9 * unit) < 1.0
}

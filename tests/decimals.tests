// The arithmetic of rounding to a number of places, on larger raw scores than a test's graphs have.
import ../core/decimals { Places, imperfect_decimal }
import ./model

type Positive = Int where it >= 1

fn expect_as_in_model(raw: Positive, one: Positive, other: Positive, places: Places) {
  if i128(raw) * i128(raw) >= i128(one) * i128(other) { return }

  expect imperfect_decimal(raw, one, other, places) == model.cosine_to(places, raw, one, other)
}

test "a decimal agrees with the model" (
  raw: Positive,
  one: Positive,
  other: Positive,
  places: Places,
) {
  expect_as_in_model(raw, one, other, places)
}

test "so does one from raw scores of any size" {
  sizes = List.filled_by(63, shift => Int.max_value() >> shift)
  one = each(sizes)
  for raw in sizes { expect_as_in_model(raw, one, Int.max_value(), 6) }
}

test "a half goes up, and what's below it by less than a float can show goes down" {
  places = each(1..=6)
  scale = 10.pow(places)
  unit = Int.max_value() / (2 * scale)
  whole = 2 * scale * unit
  for below in [0, 1, 2, scale / 2, scale - 2] {
    half = (2 * below + 1) * unit
    expect imperfect_decimal(half, whole, whole, places) == model.written(below + 1, places)
    expect imperfect_decimal(half, whole, whole + 1, places) == model.written(below, places)
  }
}

test "each decimal is the float that a program gets by writing it" {
  set_time_limit(120s)
  places = each(1..=6)
  scale = 10.pow(places)
  for units in 1..scale {
    expect imperfect_decimal(units, scale, scale, places) == model.written(units, places)
  }
}

test "nothing is rounded up to 1" {
  whole = Int.max_value()
  expect List.filled_by(6, at => imperfect_decimal(whole - 1, whole, whole, at + 1))
    == [0.9, 0.99, 0.999, 0.9999, 0.99999, 0.999999]
}

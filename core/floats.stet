// Works out a score that has no decimal places. Its fraction is divided in integers, and only then
// becomes the nearest float. So a higher fraction never gets a lower score, and equal ones get the
// same. Products of floats would break both rules for a cosine, once graphs have a few thousand
// nodes.

part float_order

pub type Positive = Int where 1 <= it <= Int.max_value()

// The float just below 1.
const nearly_perfect = 0.9999999999999999

// Whether `root` is the square root of `part / whole` to 14 digits. No float holds that fraction,
// so `bits` stands for it, to 17 digits, once it's multiplied by the square of some `scale`.
pub spec fn is_root_of_ratio(root: F64, part: Int, whole: Int) -> Bool {
  root > 0.0 and any scale: Positive {
    any bits: LongFraction {
      is_fraction(bits, part * scale * scale, whole) and is_root_of_bits(root, bits, scale)
    }
  }
}

// Whether `value` is `part / whole` to 14 digits.
pub spec fn is_near_fraction(value: F64, part: Positive, whole: Positive) -> Bool {
  (value * F64(whole) - F64(part)).abs() <= 2e-15 * F64(part)
}

// A fraction from 1/8 to 1, times 2^60. It has a few more bits than a float holds.
type LongFraction = Int where 1 << 57 <= it <= 1 << 60

type Shift = Int where 0 <= it <= 62

// Whether `bits / 2^60` is `part / whole`, give or take its last bit.
spec fn is_fraction(bits: Int, part: Int, whole: Int) -> Bool {
  (bits - 1) * whole <= part * (1 << 60) <= (bits + 1) * whole
}

spec fn is_root_of_bits(root: F64, bits: LongFraction, scale: Positive) -> Bool {
  scaled = root * F64(scale)
  (scaled * scaled * F64(1 << 60) - F64(bits)).abs() <= 5e-15 * F64(bits)
}

// Returns `raw / sqrt(one * other)`, where that's less than 1. It's never rounded up to 1.
pub fn imperfect_cosine(raw: Positive, one: Positive, other: Positive) -> F64 {
  proved require raw * raw < one * other

  claim result < 1.0 and is_root_of_ratio(result, raw * raw, one * other)

  square = nearest_float(i128(raw) * i128(raw), i128(one) * i128(other))
  min(square.sqrt(), nearly_perfect)
}

// Returns `raw / whole`, which is never close enough to 1 to be rounded up to it. Dividing floats
// would give the same, but the prover doesn't know that it keeps two fractions in order.
pub fn imperfect_fraction(raw: Positive, whole: Positive) -> F64 {
  proved require raw < whole <= 1 << 49

  claim 0.0 < result < 1.0 and is_near_fraction(result, raw, whole)

  proof {
    (bits, shift) = scaled_bits(raw, whole)
    unscaled_is_near(bits, 1 << shift, raw, whole)
  }

  nearest_float(raw, whole)
}

proof fn unscaled_is_near(bits: LongFraction, scale: Positive, part: Positive, whole: Positive) {
  require is_fraction(bits, part * scale * scale, whole), part < whole <= 1 << 49, scale <= 1 << 25

  claim is_near_fraction(unscaled(bits, scale), part, whole), 0.0 < unscaled(bits, scale) < 1.0
}

// Returns the float that's nearest to `part / whole`.
pub fn nearest_float(part: i128, whole: i128) -> F64 {
  proved require 0 < part < whole <= 1 << 126

  (bits, shift) = scaled_bits(part, whole)
  unscaled(bits, 1 << shift)
}

// A small fraction is scaled up, so that it has bits enough. A power of 2 is undone exactly.
fn scaled_bits(part: i128, whole: i128) -> (LongFraction, Shift) {
  proved require 0 < part < whole <= 1 << 126

  claim is_scaled(result.0, result.1, part, whole)

  shift = quadruplings(part, whole)
  scale = 1 << shift
  (fraction_bits(part * scale * scale, whole), shift)
}

// Whether `bits` stands for `part / whole`, multiplied by 4 `shift` times to lie from 1/4 to 1.
spec fn is_scaled(bits: LongFraction, shift: Shift, part: Int, whole: Int) -> Bool {
  opaque

  scaled = part * (1 << shift) * (1 << shift)
  scaled < whole <= 4 * scaled
    and bits >= 1 << 58
    and is_fraction(bits, scaled, whole)
    and is_divided_out(bits, scaled, whole)
}

// How many times `part` can be multiplied by 4 and still be less than `whole`.
fn quadruplings(part: i128, whole: i128) -> Shift {
  proved require 0 < part < whole <= 1 << 126

  claim part * (1 << result) * (1 << result) < whole <= 4 * part * (1 << result) * (1 << result)

  var scaled = part
  for count in 0..62 {
    invariant scaled == part * (1 << count) * (1 << count) and 0 < scaled < whole

    if scaled > (whole - 1) / 4 { return count }
    scaled *= 4
  }

  62
}

// Returns `part / whole` times 2^60, by long division. The last bit is set if anything is left
// over, so that converting to a float rounds as the exact fraction would.
fn fraction_bits(part: i128, whole: i128) -> Int {
  proved require 0 <= part < whole <= 1 << 126

  claim 0 <= result <= 1 << 60 and is_fraction(result, part, whole)
  claim is_divided_out(result, part, whole)

  var bits = 0, rest = part
  for done in 0..59 {
    invariant 0 <= rest < whole and 0 <= bits < 1 << done
    invariant bits * whole + rest == part * (1 << done)

    bits *= 2
    rest *= 2
    if rest >= whole {
      bits += 1
      rest -= whole
    }
  }

  2 * bits + Int(rest != 0)
}

// Whether `bits` is even and exactly `part / whole` times 2^60, or else is the nearest odd number.
spec fn is_divided_out(bits: Int, part: Int, whole: Int) -> Bool {
  if bits % 2 == 0 { return bits * whole == part * (1 << 60) }

  (bits - 1) * whole < part * (1 << 60) < (bits + 1) * whole
}

fn unscaled(bits: LongFraction, scale: Positive) -> F64 {
  F64(bits) / F64(1 << 60) / F64(scale) / F64(scale)
}

// The square root of a larger float is never smaller. IEEE 754 guarantees that, since it rounds
// each root to the nearest float, but the prover only knows how far a root can be off.
pub spec fn roots_keep_order() -> Bool {
  every low: F64 {
    every high: F64 {
      if 0.0 < low <= high { low.sqrt() <= high.sqrt() }
    }
  }
}

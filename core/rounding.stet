// Works out a cosine from its square, which is divided in integers and rounded just once. So a
// higher cosine never gets a lower score, and equal ones get the same. Products of floats would
// break both rules, once graphs have a few thousand nodes.

pub type Positive = Int where 1 <= it <= Int.max_value()

// The float just below 1.
const nearly_perfect = 0.9999999999999999

// Whether `root` is the square root of `part / whole` to 14 digits. No float holds that fraction,
// so `bits` stands for it, to 17 digits, once it's multiplied by the square of some `scale`.
pub spec fn is_root_of_ratio(root: F64, part: Int, whole: Int) -> Bool {
  root > 0.0 and any scale: Positive {
    any bits: LongFraction {
      is_fraction(bits, part * scale * scale, whole) and is_root_of_bits(root, bits, scale)
    }
  }
}

// A fraction from 1/8 to 1, times 2^60. It has a few more bits than a float holds.
type LongFraction = Int where 1 << 57 <= it <= 1 << 60

// Whether `bits / 2^60` is `part / whole`, give or take its last bit.
spec fn is_fraction(bits: Int, part: Int, whole: Int) -> Bool {
  (bits - 1) * whole <= part * (1 << 60) <= (bits + 1) * whole
}

spec fn is_root_of_bits(root: F64, bits: LongFraction, scale: Positive) -> Bool {
  scaled = root * F64(scale)
  (scaled * scaled * F64(1 << 60) - F64(bits)).abs() <= 5e-15 * F64(bits)
}

// Returns `raw / sqrt(one * other)`, where that's less than 1. It's never rounded up to 1.
pub fn imperfect_cosine(raw: Positive, one: Positive, other: Positive) -> F64 {
  proved require raw * raw < one * other

  claim result < 1.0 and is_root_of_ratio(result, raw * raw, one * other)

  // A small fraction is scaled up, so that it has bits enough. A power of 2 is undone exactly.
  product = i128(one) * i128(other)
  var scale = 1, scaled = raw
  while i128(scaled) * i128(scaled) < product / 4 {
    invariant 1 <= scale <= scaled and scaled == raw * scale and scaled * scaled < product
    decreases Int.max_value() - scaled

    scale *= 2
    scaled *= 2
  }

  bits = fraction_bits(i128(scaled) * i128(scaled), product)

  // These bits and this scale are the ones that the claim asks for.
  prove is_fraction(bits, raw * raw * scale * scale, one * other)
  root_of_bits(bits, scale)
}

// Returns `part / whole` times 2^60, by long division. The last bit is set if anything is left
// over, so that converting to a float rounds as the exact fraction would.
fn fraction_bits(part: i128, whole: i128) -> Int {
  proved require 0 <= part < whole <= 1 << 126

  claim 0 <= result <= 1 << 60 and is_fraction(result, part, whole)

  var bits = 0, rest = part
  for done in 0..59 {
    invariant 0 <= rest < whole and 0 <= bits < 1 << done
    invariant bits * whole + rest == part * (1 << done)

    bits *= 2
    rest *= 2
    if rest >= whole {
      bits += 1
      rest -= whole
    }
  }

  2 * bits + Int(rest != 0)
}

fn root_of_bits(bits: LongFraction, scale: Positive) -> F64 {
  claim 0.0 < result < 1.0 and is_root_of_bits(result, bits, scale)

  min((F64(bits) / F64(1 << 60)).sqrt() / F64(scale), nearly_perfect)
}

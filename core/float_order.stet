// Proves that taking the nearest float never reverses the order of two scores.

part of floats

pub proof fn imperfect_cosines_keep_order(
  raw: Positive,
  high_raw: Positive,
  query: Positive,
  graph: Positive,
  high_graph: Positive,
) {
  require roots_keep_order()
  require raw * raw < query * graph, high_raw * high_raw < query * high_graph
  require raw * raw * high_graph <= high_raw * high_raw * graph

  claim imperfect_cosine(raw, query, graph) <= imperfect_cosine(high_raw, query, high_graph)

  nearest_floats_keep_order(raw * raw, query * graph, high_raw * high_raw, query * high_graph)
}

pub proof fn imperfect_fractions_keep_order(
  raw: Positive,
  whole: Positive,
  high_raw: Positive,
  high_whole: Positive,
) {
  require raw < whole <= 1 << 49, high_raw < high_whole <= 1 << 49
  require raw * high_whole <= high_raw * whole

  claim imperfect_fraction(raw, whole) <= imperfect_fraction(high_raw, high_whole)

  nearest_floats_keep_order(raw, whole, high_raw, high_whole)
}

// A higher fraction is never rounded to a lower float.
proof fn nearest_floats_keep_order(part: i128, whole: i128, high_part: i128, high_whole: i128) {
  require 0 < part < whole <= 1 << 126, 0 < high_part < high_whole <= 1 << 126
  require part * high_whole <= high_part * whole

  claim 0.0 < nearest_float(part, whole) <= nearest_float(high_part, high_whole)

  (bits, shift) = scaled_bits(part, whole)
  (high_bits, high_shift) = scaled_bits(high_part, high_whole)
  scaling_keeps_order(bits, shift, part, whole, high_bits, high_shift, high_part, high_whole)
  unscaling_keeps_order(bits, shift, high_bits, high_shift)
}

proof fn scaling_keeps_order(
  bits: LongFraction,
  shift: Shift,
  part: Int,
  whole: Int,
  high_bits: LongFraction,
  high_shift: Shift,
  high_part: Int,
  high_whole: Int,
) {
  require is_scaled(bits, shift, part, whole),
    is_scaled(high_bits, high_shift, high_part, high_whole)
  require part > 0, high_part > 0, part * high_whole <= high_part * whole

  claim high_shift < shift or (high_shift == shift and bits <= high_bits)
  claim high_bits >= 1 << 58

  scale = 1 << shift
  scales_keep_order(part, whole, scale, high_part, high_whole, 1 << high_shift)
  if shift == high_shift {
    bits_keep_order(
      bits,
      part * scale * scale,
      whole,
      high_bits,
      high_part * scale * scale,
      high_whole,
    )
  }
}

proof fn bits_keep_order(
  bits: Int,
  part: Int,
  whole: Int,
  high_bits: Int,
  high_part: Int,
  high_whole: Int,
) {
  require bits >= 0,
    high_bits >= 0,
    whole > 0,
    high_whole > 0,
    part * high_whole <= high_part * whole
  require is_divided_out(bits, part, whole), is_divided_out(high_bits, high_part, high_whole)

  claim bits <= high_bits

  // The lower fraction reaches this even number, so the higher one does too.
  even = bits - bits % 2
  high_over = high_part * (1 << 60) - even * high_whole
  prove high_over >= 0 and (bits == even or high_over > 0)
}

proof fn scales_keep_order(
  part: Int,
  whole: Int,
  scale: Int,
  high_part: Int,
  high_whole: Int,
  high_scale: Int,
) {
  require part > 0, high_part > 0, scale > 0, high_scale > 0, part * high_whole <= high_part * whole
  require 0 < whole <= 4 * part * scale * scale, high_part * high_scale * high_scale < high_whole

  claim high_scale < 2 * scale
}

proof fn unscaling_keeps_order(
  bits: LongFraction,
  shift: Shift,
  high_bits: LongFraction,
  high_shift: Shift,
) {
  require high_shift < shift or (high_shift == shift and bits <= high_bits), high_bits >= 1 << 58

  claim 0.0 < unscaled(bits, 1 << shift) <= unscaled(high_bits, 1 << high_shift)

  if shift == high_shift { return }

  prove unscaled(bits, 1 << shift) <= unscaled(1 << 60, 1 << shift)
  prove unscaled(1 << 60, 1 << shift) <= unscaled(1 << 60, 1 << (high_shift + 1))

  scales_meet(high_shift)
  prove unscaled(1 << 58, 1 << high_shift) <= unscaled(high_bits, 1 << high_shift)
}

// The highest float at one scale is the lowest at the scale before.
proof fn scales_meet(shift: Int) {
  require 0 <= shift <= 61

  // Dividing by a power of 2 is exact, which the prover sees by working out each case.
  claim unscaled(1 << 60, 1 << (shift + 1)) == unscaled(1 << 58, 1 << shift) by { cases shift }
}

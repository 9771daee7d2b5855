part of quotient

proof fn scaling_keeps_nearest(whole: Int, top: Int, bottom: Int, factor: Int) {
  require factor > 0
  claim is_nearest_whole(whole, top * factor, bottom * factor)
    == is_nearest_whole(whole, top, bottom)
}

proof fn powers_add(a: Int, b: Int) {
  require 0 <= a, 0 <= b
  claim 1 << (a + b) == (1 << a) * (1 << b)
}

proof fn shifts_cancel(
  whole: Int,
  top: Int,
  bottom: Int,
  top_shift: Int,
  bottom_shift: Int,
  extra: Int,
) {
  require 0 <= top_shift < 64, 0 <= bottom_shift < 64, 0 <= extra <= 1
  require is_nearest_whole(whole, (top << top_shift) * (1 << (52 + extra)), bottom << bottom_shift)

  spec shift = 64 + extra + top_shift - bottom_shift
  claim is_nearest_whole(whole, top * (1 << shift), bottom << 12)

  powers_add(top_shift, 64 + extra)
  scaling_keeps_nearest(whole, top * (1 << shift), bottom << 12, 1 << bottom_shift)
}

// This shift is 33 less than `is_rounded` takes, for its 12 and the 21 bits of the low piece.
proof fn confirmed_is_nearest(
  guess: Int,
  whole: Int,
  top: Int,
  bottom: Int,
  shift: Int,
  error: Int,
) {
  require 0 <= shift < 64, 1 << 52 <= whole < 1 << 53, guess == exponent_bits(shift + 33) + whole
  require error == (top << shift) * (1 << 21) - whole * bottom, -bottom < 2 * error < bottom
  require whole != 1 << 52 or error >= 0
  claim top > 0 and bottom > 0 and is_nearest(guess, top, bottom)

  powers_add(shift, 33)
  scaling_keeps_nearest(whole, (top << shift) * (1 << 21), bottom, 4096)
}

proof fn one_shift(a: Int, b: Int, top: Int, bottom: Int, a_shift: Int, b_shift: Int) {
  require top > 0, is_rounded(a, top, bottom, a_shift), is_rounded(b, top, bottom, b_shift)
  claim a_shift >= b_shift
}

proof fn one_whole(a: Int, b: Int, top: Int, bottom: Int) {
  require is_nearest_whole(a, top, bottom), is_nearest_whole(b, top, bottom)
  claim a == b
}

// Fractions with the same value have the same nearest float.
pub proof fn nearest_is_unique(
  a: Int,
  a_top: Int,
  a_bottom: Int,
  b: Int,
  b_top: Int,
  b_bottom: Int,
) {
  require a_top > 0, a_bottom > 0, b_top > 0, b_bottom > 0, a_top * b_bottom == b_top * a_bottom
  require is_nearest(a, a_top, a_bottom), is_nearest(b, b_top, b_bottom)
  claim a == b

  (top, bottom) = (a_top * b_bottom, a_bottom * b_bottom)
  prove every a_shift in 0..shift_limit, b_shift in 0..shift_limit {
    if is_rounded(a, a_top, a_bottom, a_shift) and is_rounded(b, b_top, b_bottom, b_shift) {
      a == b
    }
  } by {
    // Both become the same fraction, which has just one shift and one nearest number.
    scaling_keeps_rounded(a, a_top, a_bottom, a_shift, b_bottom)
    scaling_keeps_rounded(b, b_top, b_bottom, b_shift, a_bottom)
    one_shift(a, b, top, bottom, a_shift, b_shift)
    one_shift(b, a, top, bottom, b_shift, a_shift)
    one_whole(
      a - exponent_bits(a_shift),
      b - exponent_bits(a_shift),
      top * (1 << a_shift),
      bottom << 12,
    )
  }
}

proof fn scaling_keeps_rounded(bits: Int, top: Int, bottom: Int, shift: Int, factor: Int) {
  require factor > 0, is_rounded(bits, top, bottom, shift)
  claim is_rounded(bits, top * factor, bottom * factor, shift)
}

proof fn signs_combine(a: Int, b: Int, c: Int, d: Int) {
  require every number in [a, b, c, d] { -(1 << 63) <= number < 1 << 63 }
  claim ((a | b | (c & d)) >= 0) == (a >= 0 and b >= 0 and (c >= 0 or d >= 0))
}

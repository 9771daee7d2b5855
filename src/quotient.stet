// The bits of the float that's nearest to a fraction. They only depend on its value, so a fraction
// needn't be reduced first. The prover can't follow a float's rounding exactly, so these bits are
// either worked out in integers, or guessed by a division of floats and then checked in integers.
part proofs/quotient

const fraction_bits = 52
const leading_one: u64 = 1 << fraction_bits

// A float is its 53-bit `whole` number, times 2^(exponent - exponent_bias - fraction_bits).
const exponent_bias = 1023

// What to add to a whole number to get the bits of the float whole * 2^(12 - shift). That float's
// exponent is 1023 + 52 + 12 - shift, and the whole number's leading one adds the last 1 of it.
spec fn exponent_bits(shift: Int) -> Int { (1023 + 52 + 12 - shift - 1) << 52 }

// This only gives the proofs a range to search. Numbers of 64 bits take a shift of 1 to 128, so any
// limit above that would do.
const shift_limit = 130

// Whether `bits` stands for the 53-bit number that's nearest to top/bottom * 2^(shift - 12). A tie
// goes to the even one. The 12 is 64 - 52, which keeps the shift positive for the largest quotient.
spec fn is_rounded(bits: Int, top: Int, bottom: Int, shift: Int) -> Bool {
  0 <= shift < shift_limit
    and is_nearest_whole(bits - exponent_bits(shift), top * (1 << shift), bottom << 12)
}

spec fn is_nearest_whole(whole: Int, top: Int, bottom: Int) -> Bool {
  error = 2 * (top - whole * bottom)
  bottom << 52 <= top < bottom << 53
    and -bottom <= error <= bottom
    and (-bottom < error < bottom or whole % 2 == 0)
}

pub spec fn is_nearest(bits: Int, top: Int, bottom: Int) -> Bool {
  opaque
  any shift in 0..shift_limit { is_rounded(bits, top, bottom, shift) }
}

pub inline fn nearest(top: u64, bottom: u64) -> u64 {
  require top > 0, bottom > 0
  claim is_nearest(result, top, bottom)

  (top_shift, bottom_shift) = (top.leading_zeros(), bottom.leading_zeros())
  (high, low) = (top << top_shift, bottom << bottom_shift)
  extra = Int(high < low)
  whole = rounded_quotient(high, low, extra)
  shift = 64 + extra + top_shift - bottom_shift

  // The quotient is from 2^(64 - shift) up to twice that. Adding `whole` carries its leading one
  // into the exponent.
  bits = (u64(exponent_bias + 64 - 1 - shift) << fraction_bits) + whole
  proof shifts_cancel(whole, top, bottom, top_shift, bottom_shift, extra)
  prove is_rounded(bits, top, bottom, shift)
  bits
}

inline fn rounded_quotient(high: u64, low: u64, extra: Int) -> u64 {
  require high >= 1 << 63, low >= 1 << 63, extra == Int(high < low)
  claim is_nearest_whole(result, high * (1 << (52 + extra)), low)

  (whole, rest) = (high >> (12 - extra)).div_wide(high <<% (52 + extra), low)
  whole + u64((rest > low - rest) | ((rest == low - rest) & (whole % 2 == 1)))
}

// A quicker way to `nearest`, with no branches, so that a loop can do several at once. Returns 0 if
// it can't be sure, as when a number is 0 or has over 31 bits.
pub inline fn quick_nearest(top: u64, bottom: u64) -> u64 {
  claim result == 0 or (top > 0 and bottom > 0 and is_nearest(result, top, bottom))

  (small_top, small_bottom) = (top & 0x7fff_ffff, bottom & 0x7fff_ffff)
  guess = (F64(Int(small_top)) / F64(Int(small_bottom))).bits()
  if (((top | bottom) >> 31) | doubts(guess, small_top, small_bottom)) == 0 { guess } else { 0 }
}

// Multiplies the guess back, and returns 0 if it's right. Its 53 bits go in two pieces, so that
// each product fits in 63.
inline fn doubts(guess: u64, top: u64, bottom: u64) -> u64 {
  require top < 1 << 31, bottom < 1 << 31
  claim if result == 0 { top > 0 and bottom > 0 and is_nearest(guess, top, bottom) }

  fraction = guess & (leading_one - 1)
  whole = fraction + leading_one

  // The guess is whole * 2^(-21 - shift). So `top << shift` is about `bottom` times the whole
  // number's high piece, which has 31 bits after its leading one. The low piece has the other 21.
  shift = (exponent_bias + 31) -% (guess >> fraction_bits)
  rough = (top <<% (shift & 63)) -% (whole >> 21) * bottom
  error = Int.wrap((rough <<% 21) -% (whole & 0x1f_ffff) * bottom)
  overflows = (shift >> 6) | (top >> (~shift & 63)) | ((rough +% (1 << 32)) >> 33)

  // Each of these is negative if the guess is too low, too high, or rounded up to a power of two.
  room = Int(bottom) - 1
  (too_low, too_high) = (room -% 2 *% error, room +% 2 *% error)
  misses = too_low | too_high | ((Int(fraction) - 1) & error)
  proof if overflows == 0 and misses >= 0 {
    prove shift < 64 and top << shift < 1 << 63 and top <<% shift == top << shift
    prove error == (top << shift) * (1 << 21) - whole * bottom and -(1 << 55) < error < 1 << 55
    signs_combine(too_low, too_high, Int(fraction) - 1, error)
    confirmed_is_nearest(guess, whole, top, bottom, shift, error)
  }

  overflows | (u64.wrap(misses) >> 63)
}

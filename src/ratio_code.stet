// Gives each reduced ratio a string of bits. No code begins with another, so a row of ratios can be
// written as their codes, end to end. The simple ratios are common, and have short codes. All
// others share codes by a hash, so equal codes only propose a match.
//
// A ratio is looked up by the float that's nearest to it. That doesn't depend on whether it has
// been reduced, so indexing takes one checked division for each term, and no gcd. These codes are
// part of the file's format.
part proofs/ratio_code

import splitmix
import ./quotient { nearest, quick_nearest }
import ./ratio { Ratio }

pub type CodeSize = u8 where 1 <= it <= 16

// The code is the highest `size` of the `bits`.
pub data Code { bits: u16, size: CodeSize }

const slot_bits = 12
const shared_size: CodeSize = 11
const codes = make_codes()

// A simple ratio's size, by the sum of its numerator and denominator.
table simple_size(sum: Int) -> CodeSize {
  2     => 4
  3     => 6
  4..=5 => 7
  6..=9 => 8
  else  => 9
}

const largest_simple_sum = 12

fn make_codes() -> [Code; 1 << slot_bits] {
  // A ratio with a zero in it has no sign, though its float does.
  infinity = F64.infinity()
  var simple: List<(List<F64>, CodeSize)> = [
    ([infinity - infinity], 3),
    ([infinity, -infinity], 4),
    ([1.0 / infinity, -1.0 / infinity], 4),
  ]
  for sum in 2..=largest_simple_sum {
    for top in 1..sum {
      float = F64(top) / F64(sum - top)
      size = simple_size(sum)
      if top.gcd(sum) == 1 { simple.append([([float], size), ([-float], size)]) }
    }
  }

  var taken = Map<u32, Code>(), next = 0
  for (floats, size) in simple {
    for float in floats {
      _ = taken.get_or_insert(slot(float.bits()), Code { bits: u16(next), size })
    }

    next += 1 << (16 - size)
  }

  step = 1 << (16 - Int(shared_size))
  var all = [Code { bits: 0, size: 1 }; 1 << slot_bits]
  for at, edit code in all {
    code = taken.get(u32(at))
      else Code { bits: u16(next + at * step % (65_536 - next)), size: shared_size }
  }

  all
}

inline fn slot(float_bits: u64) -> u32 {
  u32((float_bits *% splitmix.increment) >> (64 - slot_bits))
}

pub inline fn in_slot(number: u32) -> Code { codes[number] }

pub fn of_ratio(ratio: Ratio) -> Code { in_slot(slot(float_of(ratio))) }

// A ratio needn't be in lowest terms here.
inline fn float_of(ratio: Ratio) -> u64 {
  if ratio.numerator == 0 or ratio.denominator == 0 { return float_with_zero(ratio) }
  signed(ratio, nearest(ratio.numerator, ratio.denominator))
}

// 0, infinity or NaN.
inline fn float_with_zero(ratio: Ratio) -> u64 {
  if ratio.denominator != 0 {
    0
  } else if ratio.numerator != 0 {
    0x7ff0 << 48
  } else {
    0x7ff8 << 48
  }
}

inline fn signed(ratio: Ratio, size: u64) -> u64 { size | (u64(ratio.is_negative) << 63) }

// No slot has this number.
const unsure: u32 = 1 << slot_bits

// For each three successive terms, finds a slot that has the code of their reduced ratio.
pub inline fn find_slots(terms: [Int], edit slots: [u32]) {
  require slots.size == max(terms.size - 2, 0)
  claim every at in 0..slots.size {
    in_slot(slots[at]) == of_ratio(Ratio.of_differences(terms[at], terms[at + 1], terms[at + 2]))
  }

  var all = u32(0)
  for at in 0..terms.size - 2 {
    invariant every done in 0..at {
      if slots[done] == unsure { all >= unsure } else { slots[done] == slot_at(terms, done) }
    }

    found = quick_slot(unreduced(terms[at], terms[at + 1], terms[at + 2]))
    slots[at] = found
    all |= found
  }

  if all >= unsure {
    for at in 0..terms.size - 2 {
      if slots[at] == unsure {
        slots[at] = slot(float_of(unreduced(terms[at], terms[at + 1], terms[at + 2])))
      }
    }
  }

  prove every at in 0..slots.size {
    slots[at] == slot(float_of(Ratio.of_differences(terms[at], terms[at + 1], terms[at + 2])))
  } by {
    reducing_keeps_float(terms[at], terms[at + 1], terms[at + 2])
  }
}

spec fn slot_at(terms: [Int], at: Int) -> u32 {
  require 0 <= at < terms.size - 2

  slot(float_of(unreduced(terms[at], terms[at + 1], terms[at + 2])))
}

inline fn quick_slot(ratio: Ratio) -> u32 {
  claim result == unsure or result == slot(float_of(ratio))

  size = quick_nearest(ratio.numerator, ratio.denominator)
  has_zero = (ratio.numerator == 0) | (ratio.denominator == 0)
  found = slot(if has_zero { float_with_zero(ratio) } else { signed(ratio, size) })
  proof if size != 0 {
    quotient.nearest_is_unique(
      size,
      ratio.numerator,
      ratio.denominator,
      nearest(ratio.numerator, ratio.denominator),
      ratio.numerator,
      ratio.denominator,
    )
  }

  if has_zero | (size != 0) { found } else { unsure }
}

inline fn unreduced(first: Int, second: Int, third: Int) -> Ratio {
  Ratio {
    is_negative: (third < second) != (second < first),
    numerator: distance(second, third),
    denominator: distance(first, second),
  }
}

inline fn distance(from: Int, to: Int) -> u64 {
  claim result == max(to - from, from - to)

  u64.wrap(max(from, to) -% min(from, to))
}

// Three terms have the same code however they're scaled and shifted.
pub proof fn code_survives_formula(
  terms: [Int; 3],
  query: [Int; 3],
  scale: Int,
  offset: Int,
  divisor: Int,
) {
  require scale != 0,
    divisor > 0,
    every n in 0..3 { divisor * query[n] == scale * terms[n] + offset }
  claim of_ratio(Ratio.of_differences(terms[0], terms[1], terms[2]))
    == of_ratio(Ratio.of_differences(query[0], query[1], query[2]))

  reducing_keeps_float(terms[0], terms[1], terms[2])
  reducing_keeps_float(query[0], query[1], query[2])
  (rise, span) = (terms[2] - terms[1], terms[1] - terms[0])
  (query_rise, query_span) = (query[2] - query[1], query[1] - query[0])
  scaling_keeps_slope(rise, span, query_rise, query_span, scale, divisor)
  slopes_agree(
    unreduced(terms[0], terms[1], terms[2]),
    rise,
    span,
    unreduced(query[0], query[1], query[2]),
    query_rise,
    query_span,
  )
}

// Gives each reduced ratio a string of bits. No code begins with another, so a run of ratios can be
// written as their codes, end to end. The simple ratios are common, and have short codes. All
// others share codes by a hash, so equal codes only propose a match.
//
// A ratio is looked up by the float that's nearest to it. That doesn't depend on whether it has
// been reduced, so indexing takes one division for each term, and no gcd. These codes are part of
// the file's format.
import splitmix
import ./ratio { Ratio }

pub type CodeSize = u8 where 1 <= it <= 16

// The code is the highest `size` of the `bits`.
pub data Code { bits: u16, size: CodeSize }

const slot_bits = 12
const shared_size: CodeSize = 11
const codes = make_codes()

// A simple ratio's size, by the sum of its numerator and denominator.
table simple_size(sum: Int) -> CodeSize {
  2     => 4
  3     => 6
  4..=5 => 7
  6..=9 => 8
  else  => 9
}

const largest_simple_sum = 12

fn make_codes() -> [Code; 1 << slot_bits] {
  // A ratio with a zero in it has no sign, though its float does.
  infinity = F64.infinity()
  var simple: List<(List<F64>, CodeSize)> = [
    ([infinity - infinity], 3),
    ([infinity, -infinity], 4),
    ([1.0 / infinity, -1.0 / infinity], 4),
  ]
  for sum in 2..=largest_simple_sum {
    for top in 1..sum {
      quotient = F64(top) / F64(sum - top)
      size = simple_size(sum)
      if top.gcd(sum) == 1 { simple.append([([quotient], size), ([-quotient], size)]) }
    }
  }

  var taken = Map<u32, Code>(), next = 0
  for (quotients, size) in simple {
    for quotient in quotients {
      _ = taken.get_or_insert(slot(quotient), Code { bits: u16(next), size })
    }

    next += 1 << (16 - size)
  }

  step = 1 << (16 - Int(shared_size))
  var all = [Code { bits: 0, size: 1 }; 1 << slot_bits]
  for at, edit code in all {
    code = taken.get(u32(at))
      else Code { bits: u16(next + at * step % (65_536 - next)), size: shared_size }
  }

  all
}

inline fn slot(quotient: F64) -> u32 {
  u32((quotient.bits() *% splitmix.increment) >> (64 - slot_bits))
}

pub inline fn in_slot(number: u32) -> Code { codes[number] }

pub fn of_ratio(ratio: Ratio) -> Code {
  in_slot(slot(nearest(ratio.is_negative, ratio.numerator, ratio.denominator)))
}

// Terms of less than this size, and their differences, are exact as floats.
const exact_limit: u64 = 1 << 52

// For each three successive terms, finds a slot that has the code of their reduced ratio.
pub inline fn find_slots(terms: [Int], edit slots: [u32]) {
  require slots.size == max(terms.size - 2, 0)
  tested claim every at in 0..slots.size {
    in_slot(slots[at]) == of_ratio(Ratio.of_differences(terms[at], terms[at + 1], terms[at + 2]))
  }

  var sizes = u64(0)
  for term in terms { sizes |= raised(term) }
  for at in 0..terms.size - 2 {
    second = F64(terms[at + 1])
    slots[at] = slot((F64(terms[at + 2]) - second) / (second - F64(terms[at])))
  }

  if sizes < 2 * exact_limit { return }
  for at in 0..terms.size - 2 {
    (first, second, third) = (terms[at], terms[at + 1], terms[at + 2])
    if (raised(first) | raised(second) | raised(third)) < 2 * exact_limit { continue }
    is_negative = (third < second) != (second < first)
    slots[at] = slot(nearest(is_negative, distance(second, third), distance(first, second)))
  }
}

inline fn raised(term: Int) -> u64 { u64.wrap(term) +% exact_limit }

fn distance(from: Int, to: Int) -> u64 { u64((i128(to) - from).abs()) }

// Rounds just once, as a division of floats does.
fn nearest(is_negative: Bool, top: u64, bottom: u64) -> F64 {
  if top == 0 or bottom == 0 { return F64(top) / F64(bottom) }

  // This quotient has 63 or 64 bits. Setting the last one for a remainder settles a near tie.
  (top_shift, bottom_shift) = (top.leading_zeros(), bottom.leading_zeros())
  high = top << top_shift
  (quotient, remainder) = (high >> 1).div_wide(high <<% 63, bottom << bottom_shift)
  power_of_two = F64.from_bits(u64(1023 - 63 + bottom_shift - top_shift) << 52)
  size = F64(quotient | u64(remainder != 0)) * power_of_two
  if is_negative { -size } else { size }
}

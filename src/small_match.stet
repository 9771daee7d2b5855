// Nearly every formula has small numbers. A match with one takes 16 bytes, is ranked by a single
// number, and is written without making any text.
part proofs/small_match

import sorted/numbers
import ./formula { Formula, Kind, spelled_factor, spelled_offset, spelled_term }
import ./ranking { rest_of_line }

pub type Small = i32 where it > -0x8000_0000

pub type Divisor = i32 where it >= 0

pub data SmallFormula { scale: Small, offset: Small, divisor: Divisor }

pub spec fn SmallFormula.full(self) -> Formula {
  Formula { scale: @scale, offset: @offset, divisor: u64(@divisor) }
}

// Within a kind, a formula that's small ranks ahead of any that isn't.
pub inline fn SmallFormula.of(full: Formula) -> SmallFormula? {
  claim if result is some(small) { small.full() == full }
  claim (result is none) == (full.largest_number() >= 1 << 31)

  SmallFormula {
    scale: try Small.of(full.scale),
    offset: try Small.of(full.offset),
    divisor: try Divisor.of(full.divisor),
  }
}

inline fn SmallFormula.kind_number(self) -> Int { 2 * Int(@scale != @divisor) + Int(@offset != 0) }

pub type Skipped = u32 where it < 1 << 31

pub data SmallMatch { formula: SmallFormula, skipped: Skipped }

const field_bits = 31
const field_mask: u64 = (1 << field_bits) - 1

// The kind, the largest number and the start, side by side. A lower key ranks first.
pub inline fn SmallMatch.key(self) -> u64 {
  claim (result < 1 << 62) == (@formula.scale == @formula.divisor and @formula.offset == 0)
  claim first_key(@formula.full().kind()) <= result <= last_key(@formula.full().kind())

  largest = max(max(@formula.scale.abs(), @formula.offset.abs()), @formula.divisor.abs())
  (u64(@formula.kind_number()) << 62) + (u64(largest) << field_bits) + u64(@skipped)
}

pub fn first_key(kind: Kind) -> u64 { u64(Int(kind)) << 62 }

pub fn last_key(kind: Kind) -> u64 { first_key(kind) + ((1 << 62) - 1) }

// Whether the key at one position ranks ahead of the key at another. Ties keep their order.
pub spec fn is_ahead(keys: [u64], one: Int, other: Int) -> Bool {
  0 <= one < keys.size
    and 0 <= other < keys.size
    and (keys[one] < keys[other] or (keys[one] == keys[other] and one < other))
}

// Whether `order` has as many positions as there are keys, each ahead of all that follow it.
pub spec fn is_ranking(order: [u64], keys: [u64]) -> Bool {
  order.size == keys.size
    and (every at in order { at < keys.size })
    and every later in 0..order.size, earlier in 0..later {
      is_ahead(keys, order[earlier], order[later])
    }
}

// Returns the keys' positions, from the lowest key's up. Ties keep their order.
pub simd fn ranked_order(take keys: List<u64>) -> List<u64> {
  claim is_ranking(result, keys)

  spec given = keys
  if keys.is_sorted() {
    for at, edit key in keys { key = u64(at) }
    return keys
  }

  // Leaving out the bits that never vary usually makes room for the position, after the key.
  varying = varying_bits(keys)
  position_bits = u64(keys.size).bit_width()
  if squeezed_width(varying) + position_bits > 64 {
    var order = List.filled_by(keys.size, at => u64(at))
    order.sort_by(at => keys[at])
    return order
  }

  for at, edit key in keys { key = (squeeze(key, varying) << position_bits) | u64(at) }
  spec packed = keys
  numbers.sort_u64s(edit keys)
  spec in_order = keys
  for edit key in keys { key = low_bits(key, position_bits) }
  proof packed_keys_rank(given, varying, position_bits, packed, in_order, keys)
  keys
}

inline fn varying_bits(keys: [u64]) -> u64 {
  claim every key in keys { ((key ^ keys[0]) & ~result) == 0 }

  var varying = u64(0)
  for key in keys { varying |= key ^ keys[0] }

  varying
}

inline fn skipped_bits(varying: u64) -> Int { (varying & field_mask).bit_width() }

inline fn largest_bits(varying: u64) -> Int { skipped_bits(varying >> field_bits) }

inline fn squeezed_width(varying: u64) -> Int { 2 + largest_bits(varying) + skipped_bits(varying) }

// A key without the high bits of its two fields that never vary.
inline fn squeeze(key: u64, varying: u64) -> u64 {
  (largest, skipped) = (largest_bits(varying), skipped_bits(varying))
  leading = ((key >> 62) << largest) | low_bits(key >> field_bits, largest)
  (leading << skipped) | low_bits(key, skipped)
}

inline fn low_bits(number: u64, count: Int) -> u64 { number & ((u64(1) << count) - 1) }

// Writes what follows the name in `Match.line`.
pub fn SmallMatch.write_rest_of_line(self, edit out: List<u8>) {
  claim out == old out + rest_of_line(@formula.full(), @skipped)

  out.extend("\tterm ")
  out.extend_number(Int(@skipped) + 1, 10)
  out.push('\t')
  out.extend(Kind.all[@formula.kind_number()].label)
  out.push('\t')
  @formula.write_equation(@skipped, edit out)
  out.push('\n')
}

inline fn SmallFormula.write_equation(self, skipped: Skipped, edit out: List<u8>) {
  claim out == old out + @full().spelling(skipped)

  has_brackets = @offset != 0 and @divisor != 1
  out.extend("q(n) = ")
  if has_brackets { out.push('(') }
  write_factor(@scale, edit out)
  write_term(skipped, edit out)
  write_offset(@offset, edit out)
  if has_brackets { out.push(')') }
  if @divisor != 1 {
    out.push('/')
    out.extend_number(@divisor, 10)
  }
}

inline fn write_factor(scale: Small, edit out: List<u8>) {
  claim out == old out + spelled_factor(scale)

  if scale == -1 {
    out.push('-')
  } else if scale != 1 {
    out.extend_number(scale, 10)
    out.push('*')
  }
}

inline fn write_term(skipped: Skipped, edit out: List<u8>) {
  claim out == old out + spelled_term(skipped)

  out.extend("a(n")
  if skipped > 0 {
    out.push('+')
    out.extend_number(skipped, 10)
  }

  out.push(')')
}

inline fn write_offset(offset: Small, edit out: List<u8>) {
  claim out == old out + spelled_offset(offset)

  if offset == 0 { return }
  out.extend([' ', if offset < 0 { '-' } else { '+' }, ' '])
  out.extend_number(offset.abs(), 10)
}

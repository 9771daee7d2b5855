// Numbers of one width, laid end to end in bytes, from the lowest bit.

part proofs/bit_fields

import cursor/low_bits { bit_at, number_at }

// One unaligned load has to fetch any field, which rules out most widths over 56.
pub type Width = Int where 1 <= it <= 64 and (it <= 56 or it == 64)

pub spec fn fits(number: u64, width: Width) -> Bool { width == 64 or number >> width == 0 }

pub fn width_for(largest: u64) -> Width {
  claim fits(largest, result)

  needed = max(largest.bit_width(), 1)
  if needed <= 56 { needed } else { 64 }
}

pub fn byte_count(count: Int, width: Width) -> Int { (count * width + 7) >> 3 }

pub inline fn append<T>(edit out: List<u8>, items: [T], width: Width, number: fn(T) -> u64) {
  spec numbers = items.map(item => number(item))
  claim out.size == old out.size + (items.size * width + 7) / 8
  claim if every each in numbers { fits(each, width) } {
    (old out).is_prefix_of(out) and has_fields(out, old out.size, numbers, width)
  }

  if width == 64 {
    out.put_le64s(items, number)
    proof words_are_fields(out, old out.size, numbers)
    return
  }

  var at = out.size, word = u64(0), used = 0
  end = at + byte_count(items.size, width)
  out.grow_to(end + 8, 0)
  edit bytes = out[..]
  for done, item in items {
    invariant bytes.size == end + 8
      and 0 <= used < 8
      and 8 * at + used == 8 * old out.size + done * width
    invariant if every each in numbers { fits(each, width) } {
      is_pending(bytes, at, word, used)
        and (old out).is_prefix_of(bytes)
        and has_fields(bytes, old out.size, numbers[..done], width)
    }

    spec before = bytes
    append_field(edit bytes, edit at, edit word, edit used, number(item), width)
    proof if every each in numbers { fits(each, width) } {
      fields_are_kept(before, bytes, old out.size, numbers[..done], width)
    }
  }

  spec padded = out
  out.truncate(end)
  proof if every each in numbers { fits(each, width) } {
    fields_are_kept(padded, out, old out.size, numbers, width)
  }
}

// Whether the fields from byte `start` on are these numbers.
pub spec fn has_fields(bytes: [u8], start: Int, numbers: [u64], width: Int) -> Bool {
  every row, number in numbers { number_at(bytes, 8 * start + row * width, width) == number }
}

// Whether `word` has the `used` bits that the byte at `at` has so far, and no others.
spec fn is_pending(bytes: [u8], at: Int, word: u64, used: Int) -> Bool {
  0 <= used < 8 and word >> used == 0 and low_bits.word_matches(word, bytes, 8 * at, 0, used)
}

inline fn append_field(
  edit bytes: [u8],
  edit at: Int,
  edit word: u64,
  edit used: Int,
  number: u64,
  width: Width,
) {
  proved require width <= 56, 0 <= used < 8
  spec position = 8 * old at + old used
  claim 0 <= used < 8 and 8 * at + used == position + width
  claim bytes[..old at] == (old bytes)[..old at]
  claim if is_pending(old bytes, old at, old word, old used) and fits(number, width) {
    is_pending(bytes, at, word, used)
      and number_at(bytes, position, width) == number
      and every bit in 0..position { bit_at(bytes, bit) == bit_at(old bytes, bit) }
  }

  word |= number <<% used
  bytes.store_le64(at, word)
  filled = used + width
  proof {
    low_bits.stored_word_matches(word, bytes, at)
    low_bits.field_is_number(word, bytes, 8 * at, used, width)
    if old word >> used == 0 and fits(number, width) {
      word_has_field(old word, used, number, width)
    }
  }

  at += filled >> 3
  word >>= filled & 56
  used = filled & 7
}

// Reads the field that begins at a bit. There have to be 8 bytes from there on.
pub inline fn load(bytes: [u8], bit: Int, width: Width) -> u64 {
  claim if width <= 56 or bit % 8 == 0 { result == number_at(bytes, bit, width) }

  word = bytes.load_le64(bit >> 3) >> (bit & 7)
  proof {
    low_bits.shifted_load_matches(bytes, bit)
    if width <= 56 { low_bits.field_is_number(word, bytes, bit, 0, width) }
    if bit % 8 == 0 { word_is_number(word, bytes, bit) }
  }

  word & (u64.max_value() >> (64 - width))
}

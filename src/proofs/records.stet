part of records

proof fn covered_term_fits(term: Int, bits: u64, width: Width) {
  require -(1 << 63) <= term < 1 << 63, (leb128.zigzag(term) & ~bits) == 0
  claim if fits(bits, width) { fits(leb128.zigzag(term), width) }
  claim if (bits & 1) == 0 and fits(bits >> 1, width) { term >= 0 and fits(u64(term), width) }
}

proof fn signature_has_bits(signature: u64, bytes: [u8], first_bit: Int, size: Int) {
  require 0 <= first_bit, first_bit / 8 + 8 <= bytes.size, 1 <= size <= 56
  require signature >> 8
    == (bytes.load_le64(first_bit / 8) >> (first_bit % 8)) & low_bits.low_mask(size)
  claim every bit in 0..size {
    low_bits.bit_at(signature.le_bytes(), 8 + bit) == low_bits.bit_at(bytes, first_bit + bit)
  }

  low_bits.shifted_load_matches(bytes, first_bit)
  low_bits.stored_word_matches(signature, signature.le_bytes(), 0)
}

// Terms only depend on their own bits.
pub proof fn same_bits_same_terms(
  a: [u8],
  a_bit: Int,
  b: [u8],
  b_bit: Int,
  width: Width,
  is_signed: Bool,
  count: Int,
) {
  require every bit in 0..count * width {
    low_bits.bit_at(a, a_bit + bit) == low_bits.bit_at(b, b_bit + bit)
  }

  claim unpacked(a, a_bit, width, is_signed, count) == unpacked(b, b_bit, width, is_signed, count)

  prove every n in 0..count {
    number_at(a, a_bit + n * width, width) == number_at(b, b_bit + n * width, width)
  } by {
    low_bits.same_bits_give_same_number(a, a_bit + n * width, b, b_bit + n * width, width)
  }
}

proof fn field_decodes(field: u64) {
  claim term_of(field, true) == leb128.from_zigzag(field), term_of(field, false) == Int.wrap(field)
}

spec fn Header.has_parts_in(self, bytes: [u8]) -> Bool {
  (a, b, c) = (leb128.encoding(@term_count), leb128.encoding(@sequence), leb128.encoding(@skipped))
  (d, e) = (leb128.encoding(@name_size), leb128.encoding(@back_to_name))
  appears_at(bytes, a, 0)
    and appears_at(bytes, b, a.size)
    and appears_at(bytes, c, a.size + b.size)
    and appears_at(bytes, d, a.size + b.size + c.size)
    and appears_at(bytes, e, a.size + b.size + c.size + d.size)
    and bytes.get(a.size + b.size + c.size + d.size + e.size) == format_byte(@width, @is_signed)
}

proof fn headers_split(bytes: [u8]) {
  claim every header: Header {
    if appears_at(bytes, header.encoding(), 0) { header.has_parts_in(bytes) }
  }
}

// A copy of some bytes has the same terms.
proof fn copied_terms(
  piece: [u8],
  bytes: [u8],
  at: Int,
  size: Int,
  first_bit: Int,
  width: Width,
  is_signed: Bool,
  count: Int,
) {
  require 0 <= size <= piece.size, appears_at(bytes, piece[..size], at)
  require 0 <= first_bit, first_bit + count * width <= 8 * size
  claim unpacked(piece, first_bit, width, is_signed, count)
    == unpacked(bytes, 8 * at + first_bit, width, is_signed, count)

  same_bits_same_terms(piece, first_bit, bytes, 8 * at + first_bit, width, is_signed, count)
}

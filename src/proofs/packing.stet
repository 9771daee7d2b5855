part of packing

proof fn covered_term_fits(term: Int, bits: u64, width: Width) {
  require -(1 << 63) <= term < 1 << 63, (leb128.zigzag(term) & ~bits) == 0
  claim if fits(bits, width) { fits(leb128.zigzag(term), width) }
  claim if (bits & 1) == 0 and fits(bits >> 1, width) { term >= 0 and fits(u64(term), width) }
}

proof fn field_decodes(packing: Packing, field: u64) {
  claim packing.term_in(field)
    == if packing.is_signed { leb128.from_zigzag(field) } else { Int.wrap(field) }
}

// Terms only depend on their own bits.
pub proof fn same_bits_same_terms(
  packing: Packing,
  a: [u8],
  a_bit: Int,
  b: [u8],
  b_bit: Int,
  count: Int,
) {
  require every bit in 0..count * packing.width {
    low_bits.bit_at(a, a_bit + bit) == low_bits.bit_at(b, b_bit + bit)
  }

  claim packing.terms(a, a_bit, count) == packing.terms(b, b_bit, count)

  width = packing.width
  prove every n in 0..count {
    number_at(a, a_bit + n * width, width) == number_at(b, b_bit + n * width, width)
  } by {
    low_bits.same_bits_give_same_number(a, a_bit + n * width, b, b_bit + n * width, width)
  }
}

// A copy of some bytes has the same terms.
pub proof fn copied_terms(
  packing: Packing,
  piece: [u8],
  bytes: [u8],
  at: Int,
  size: Int,
  first_bit: Int,
  count: Int,
) {
  require 0 <= size <= piece.size, appears_at(bytes, piece[..size], at)
  require 0 <= first_bit, first_bit + count * packing.width <= 8 * size
  claim packing.terms(piece, first_bit, count) == packing.terms(bytes, 8 * at + first_bit, count)

  same_bits_same_terms(packing, piece, first_bit, bytes, 8 * at + first_bit, count)
}

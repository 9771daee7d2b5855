part of signature

proof fn signature_has_bits(signature: u64, bytes: [u8], first_bit: Int, size: Int) {
  require 0 <= first_bit, first_bit / 8 + 8 <= bytes.size, 1 <= size <= 56
  require signature >> 8
    == (bytes.load_le64(first_bit / 8) >> (first_bit % 8)) & low_bits.low_mask(size)
  claim every bit in 0..size {
    low_bits.bit_at(signature.le_bytes(), 8 + bit) == low_bits.bit_at(bytes, first_bit + bit)
  }

  low_bits.shifted_load_matches(bytes, first_bit)
  low_bits.stored_word_matches(signature, signature.le_bytes(), 0)
}

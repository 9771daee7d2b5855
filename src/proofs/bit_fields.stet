part of bit_fields

proof fn word_is_number(word: u64, bytes: [u8], bit: Int) {
  require low_bits.word_matches(word, bytes, bit, 0, 64)
  claim number_at(bytes, bit, 64) == word

  low_bits.field_is_number(word, bytes, bit, 0, 32)
  low_bits.field_is_number(word, bytes, bit, 32, 32)
  low_bits.number_splits(bytes, bit, 32, 32)
}

proof fn words_are_fields(bytes: [u8], start: Int, numbers: [u64]) {
  require 0 <= start <= bytes.size,
    every row, number in numbers { has_le64(bytes[start..], 8 * row, number) }
  claim has_fields(bytes, start, numbers, 64)

  prove every row in 0..numbers.size { number_at(bytes, 8 * start + row * 64, 64) == numbers[row] }
}

proof fn word_has_field(word: u64, used: Int, number: u64, width: Int) {
  require 0 <= used < 8, 1 <= width <= 56, word >> used == 0, number >> width == 0

  spec joined = word | (number <<% used)
  claim (joined >> used) & low_bits.low_mask(width) == number
  claim (joined >> ((used + width) & 56)) >> ((used + width) & 7) == 0
  claim every bit in 0..used { has_bit(joined, bit) == has_bit(word, bit) }
}

// Fields only depend on the bits up to their end.
pub proof fn fields_are_kept(before: [u8], after: [u8], start: Int, numbers: [u64], width: Int) {
  require 0 <= start, 0 <= width, has_fields(before, start, numbers, width)
  require every bit in 0..8 * start + numbers.size * width {
    bit_at(before, bit) == bit_at(after, bit)
  }

  claim has_fields(after, start, numbers, width)
}

part of term_row

proof fn blanks_are_skipped(text: [u8], from: Int, to: Int, commas: Int) {
  require 0 <= from <= to <= text.size, every at in from..to { text[at] is ' ' | '\t' }
  decreases to - from
  claim terms_from(text, from, commas) == terms_from(text, to, commas)

  if from < to { blanks_are_skipped(text, from + 1, to, commas) }
}

proof fn rest_has_same_words(text: [u8], start: Int, at: Int) {
  require 0 <= start <= text.size, 0 <= at
  decreases max(text.size - at, 0)
  claim word_end(text, start + at) == start + word_end(text[start..], at)

  if start + at < text.size { rest_has_same_words(text, start, at + 1) }
}

proof fn rest_has_same_terms(text: [u8], start: Int, at: Int, commas: Int) {
  require 0 <= start <= text.size, 0 <= at
  decreases max(text.size - at, 0)
  claim terms_from(text, start + at, commas) == terms_from(text[start..], at, commas)

  if start + at < text.size {
    end = word_end(text[start..], at + 1)
    rest_has_same_words(text, start, at + 1)
    rest_has_same_terms(text, start, at + 1, commas + Int(text[start + at] == ','))
    rest_has_same_terms(text, start, end, 0)
  }
}

// Whether the masks have the marks that are left after the term that ends at `from`.
spec fn are_left(marks: Marks, starts: u64, ends: u64, from: Int) -> Bool {
  (from == 0 or has_bit(marks.ends, from)) and every k in 0..64 {
    has_bit(starts, k) == (has_bit(marks.starts, k) and k >= from)
      and has_bit(ends, k) == (has_bit(marks.ends, k) and k > from)
  }
}

proof fn lowest_bit_is_first(starts: u64, ends: u64, negatives: u64) {
  claim ((starts & (0 -% starts) & negatives) != 0)
    == has_bit(negatives, masks.first_set_bit(starts)) by bits
  claim if ends != 0 {
    masks.clear_first_set_bit(ends).count_ones() == ends.count_ones() - 1
  } by bits
}

// Up to the next start, there are no digits.
proof fn no_digits_before(marks: Marks, text: [u8], from: Int, to: Int) {
  require are_marks_of(marks, text),
    0 <= from <= to <= 64,
    not is_digit_at(text, from - 1) or not is_digit_at(text, from)
  require every k in from..to { not has_bit(marks.starts, k) }
  decreases to - from
  claim every k in from..to { not is_digit_at(text, k) }

  if from < to { no_digits_before(marks, text, from + 1, to) }
}

// Up to the next end, there are only digits.
proof fn digits_before(marks: Marks, text: [u8], from: Int, to: Int) {
  require are_marks_of(marks, text), 0 <= from < to <= 64, is_digit_at(text, from)
  require every k in from + 1..to { not has_bit(marks.ends, k) }
  decreases to - from
  claim every k in from..to { is_digit_at(text, k) }

  if from + 1 < to { digits_before(marks, text, from + 1, to) }
}

proof fn digits_end_word(text: [u8], from: Int, to: Int) {
  require 0 <= from <= to <= text.size, every at in from..to { is_digit_at(text, at) }
  require to == text.size or terms.is_separator(text[to])
  decreases to - from
  claim word_end(text, from) == to

  if from < to { digits_end_word(text, from + 1, to) }
}

// Between two terms there are only blanks, apart from a comma that comes first.
proof fn separators_are_skipped(marks: Marks, text: [u8], from: Int, to: Int) {
  require are_marks_of(marks, text), 0 <= from <= to <= min(text.size, 64)
  require every k in from..to { not is_digit_at(text, k) and not is_minus_at(text, k) }
  claim terms_from(text, from, 0) == terms_from(text, to, Int(from < to and text[from] == ','))

  if from < to {
    blanks_are_skipped(text, from + 1, to, Int(text[from] == ','))
  }
}

proof fn next_word(marks: Marks, text: [u8], starts: u64, ends: u64, from: Int) {
  require are_marks_of(marks, text), are_left(marks, starts, ends, from), ends != 0

  spec start = masks.first_set_bit(starts)
  spec end = masks.first_set_bit(ends)
  spec sign = Int(is_minus_at(text, start - 1))
  claim end < 64 and are_digits(text, start, end) and has_bit(marks.negatives, start) == (sign == 1)
  claim terms_from(text, from, 0) == [term_of(text[start - sign..end])] + terms_from(text, end, 0)
  claim are_left(marks, masks.clear_first_set_bit(starts), masks.clear_first_set_bit(ends), end)

  prove from < end < 64 and is_digit_at(text, end - 1) and not is_digit_at(text, end)
  no_digits_before(marks, text, from, max(start, from))
  digits_before(marks, text, start, end)
  prove every k in from..start - sign { is_usual_at(text, k) and not is_minus_at(text, k) }
  separators_are_skipped(marks, text, from, start - sign)
  prove is_usual_at(text, end)
  digits_end_word(text, start - sign + 1, end)
}

proof fn last_end_is_highest(marks: Marks, starts: u64, ends: u64, from: Int) {
  require are_left(marks, starts, ends, from), ends == 0
  claim from == marks.last_end()

  highest_bit(marks.ends)
}

proof fn highest_bit(mask: u64) {
  claim mask == 0 or has_bit(mask, mask.bit_width() - 1) by bits
  claim every k in 0..64 { k < mask.bit_width() or not has_bit(mask, k) } by bits
}

// After the last term of the last block, there are only separators.
proof fn nothing_follows(marks: Marks, text: [u8], from: Int) {
  require are_marks_of(marks, text), text.size < 64, from == marks.last_end()
  claim terms_from(text, from, 0) == []

  prove every k in from..64 { not is_digit_at(text, k) } by {
    if is_digit_at(text, k) { digits_before(marks, text, k, 64) }
  }

  if from <= text.size { separators_are_skipped(marks, text, from, text.size) }
}

proof fn signed_digits_parse(text: [u8], start: Int, end: Int, is_negative: Bool) {
  require are_digits(text, start, end), not is_negative or is_minus_at(text, start - 1)

  spec size = value_of_digits(text[start..end], 10)
  claim parsed_int(text[start - Int(is_negative)..end]) == if is_negative { -size } else { size }
}

proof fn digits_join(text: [u8], start: Int, middle: Int, end: Int) {
  require 0 <= start <= middle <= end <= text.size
  decreases end - middle
  claim value_of_digits(text[start..end], 10)
    == value_of_digits(text[start..middle], 10) * Int(10).power(end - middle)
      + value_of_digits(text[middle..end], 10)

  if middle < end { digits_join(text, start, middle, end - 1) }
}

proof fn long_number_is_large(text: [u8], start: Int, end: Int) {
  require are_digits(text, start, end), end - start > 19, text[start] != '0'
  claim value_of_digits(text[start..end], 10) > 1 << 63
}

proof fn loaded_digits(block: [u8], at: Int, count: Int, ones: u64) {
  require 1 <= count <= 8, at + 8 <= block.size, are_digits(block, at, at + count)
  require ones == (block.load_le64(at) <<% (64 - 8 * count)) & 0x0f0f_0f0f_0f0f_0f0f
  claim every k in 0..8 { byte_of(ones, k) <= 9 }
  claim digits_in(ones, 8) == value_of_digits(block[at..at + count], 10)

  word = block.load_le64(at)
  prove every k in 0..8 { byte_of(word, k) == block[at + k] }
  shifted_bytes(word, count)
  prove every k in 0..8 {
    byte_of(ones, k) == if k < 8 - count { 0 } else { block[at + k - (8 - count)] - '0' }
  }
}

proof fn shifted_bytes(word: u64, count: Int) {
  require 1 <= count <= 8
  claim every k in 0..8 {
    byte_of((word <<% (64 - 8 * count)) & 0x0f0f_0f0f_0f0f_0f0f, k)
      == if k < 8 - count { 0 } else { byte_of(word, k - (8 - count)) % 16 }
  }
}

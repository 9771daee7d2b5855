// Reads a sequence's terms 64 bytes at a time. Any text that's unusual, or wrong, is left to
// `terms.next_term`.
part proofs/term_row

import masks
import ./terms { Term, term_of, terms_from, word_end }

// One sequence's terms. A term that overflows is stored as 0, and its position is in `overflows`.
pub type TermRow { buffer: List<Int> = [], size: Size = 0, pub readonly overflows: List<Int> = [] }
  claim @size <= @buffer.size and are_positions(@overflows, @size)

spec fn are_positions(overflows: [Int], size: Int) -> Bool {
  (every at in overflows { 0 <= at < size })
    and every later in 0..overflows.size, earlier in 0..later {
      overflows[earlier] < overflows[later]
    }
}

spec fn row_of(values: [Int], overflows: [Int], size: Int) -> [Term?] {
  range_list(0, size).map(at => if overflows.has(at) {
    some(Term.overflow)
  } else {
    values.get(at).map(value => Term.value(value))
  })
}

pub spec fn TermRow.terms(self) -> [Term?] { row_of(@buffer, @overflows, @size) }

const block_size = 64
const most_terms_in_block = block_size / 2

// Terms are only read quickly if this many bytes, of any kind, follow them.
pub const margin = block_size + 8

const blanks = ascii_set(" \t")

pub fn TermRow.new() -> TermRow { TermRow {} }

pub fn TermRow.values(self) -> [Int] { @buffer[..@size] }

// A *run* is the terms between two overflows. Returns how many of the row's terms come before one,
// and its own. Run 0 begins the row, and run `overflows.size` ends it.
pub inline fn TermRow.run(self, number: Size) -> (Size, [Int]) {
  require number <= @overflows.size

  // A run has the row's own terms, so it neither includes an overflow nor skips one.
  claim result.0 == if number == 0 { 0 } else { @overflows[number - 1] + 1 }
  claim result.0 + result.1.size == (@overflows.get(number) else @terms().size)
  claim every at, term in result.1 { @terms()[result.0 + at] == Term.value(term) }

  from = if number == 0 { 0 } else { @overflows[number - 1] + 1 }
  (from, @buffer[from..(@overflows.get(number) else @size)])
}

// Replaces the row with the terms in the first `size` bytes of `text`. After a failure, it holds
// those that came before the mistake.
pub fn TermRow.read(edit self, text: [u8], size: Size) {
  require size <= text.size
  spec written = terms_from(text[..size], 0, 0)

  // Each term is read exactly or marked as an overflow, and only a mistake is refused.
  claim if succeeds { @terms() == written and not written.has(none) } else { written.has(none) }

  if size + margin > text.size or not @read_blocks(text, size) { @read_plainly(text[..size]) }
}

fn TermRow.read_plainly(edit self, text: [u8]) {
  spec written = terms_from(text, 0, 0)
  claim if succeeds { @terms() == written } else { written.has(none) }

  @clear()
  var at: Size = 0
  loop {
    invariant written == @terms() + terms_from(text, at, 0)

    @push(terms.next_term(text, edit at, @size + 1) else break)
  }
}

fn TermRow.push(edit self, term: Term) {
  claim @terms() == (old self).terms() + [some(term)]

  @buffer.grow_to(@size + 1, 0)
  if term is :overflow { @overflows.push(@size) }
  @buffer[@size] = if term is :value(value) { value } else { 0 }
  @size += 1
}

fn TermRow.clear(edit self) {
  @size = 0
  @overflows.clear()
}

// Returns false if it gave up. Each block but the first begins where a term has just ended.
simd fn TermRow.read_blocks(edit self, text: [u8], size: Size) -> Bool {
  require size + margin <= text.size
  spec line = text[..size]
  claim if result { @terms() == terms_from(line, 0, 0) }

  @clear()
  var at: Size = text[..size].skip(0, blanks)
  proof blanks_are_skipped(line, 0, at, 0)
  while at < size {
    invariant terms_from(line, 0, 0) == @terms() + terms_from(line, at, 0)

    block = text[at..at + margin]
    marks = Marks.of(block, size - at) else return false
    spec rest = line[at..]
    @add_terms(block, marks, proof_only(rest))
    spec end = marks.last_end()
    proof {
      rest_has_same_terms(line, at, 0, 0)
      rest_has_same_terms(line, at, end, 0)
    }

    if size - at < block_size {
      proof nothing_follows(marks, rest, end)
      break
    }

    if marks.ends == 0 { return false }
    at += marks.ends.bit_width() - 1
  }

  true
}

// The masks mark each term's first digit, the byte after its last, and any digit after a minus.
type Marks { starts: u64, ends: u64, negatives: u64 }

spec fn is_digit_at(text: [u8], at: Int) -> Bool { 0 <= at < text.size and '0' <= text[at] <= '9' }

spec fn is_minus_at(text: [u8], at: Int) -> Bool { 0 <= at < text.size and text[at] == '-' }

// A comma has to come right after a term, and a minus right before one.
spec fn is_usual_at(text: [u8], at: Int) -> Bool {
  require 0 <= at

  at >= text.size
    or text[at] is '0'..='9' | ' ' | '\t'
    or (text[at] == ',' and (at == 0 or is_digit_at(text, at - 1)))
    or (text[at] == '-'
      and not is_digit_at(text, at - 1)
      and (at == 63 or is_digit_at(text, at + 1)))
}

spec fn are_marks_of(marks: Marks, text: [u8]) -> Bool {
  every k in 0..64 {
    is_usual_at(text, k)
      and has_bit(marks.starts, k) == (is_digit_at(text, k) and not is_digit_at(text, k - 1))
      and has_bit(marks.ends, k) == (is_digit_at(text, k - 1) and not is_digit_at(text, k))
      and has_bit(marks.negatives, k) == is_minus_at(text, k - 1)
  }
}

spec fn Marks.last_end(self) -> Int { max(@ends.bit_width() - 1, 0) }

// Returns none if the block has anything unusual. The text ends after `size` bytes.
inline fn Marks.of(block: [u8], size: Size) -> Marks? {
  require block.size == margin
  spec text = block[..min(size, margin)]
  claim if result is some(marks) { are_marks_of(marks, text) }

  inside = if size < block_size { (u64(1) << size) - 1 } else { u64.max_value() }
  digits = masks.bitmask_x64(k => block[k] -% '0' < 10) & inside
  commas = masks.bitmask_x64(k => block[k] == ',')
  signs = masks.bitmask_x64(k => block[k] == '-') & inside
  spaces = masks.bitmask_x64(k => (block[k] == ' ') | (block[k] == '\t'))
  Marks.of_masks(inside, digits, commas, signs, spaces)
}

inline fn Marks.of_masks(inside: u64, digits: u64, commas: u64, signs: u64, spaces: u64) -> Marks? {
  claim if result is some(marks) {
    every k in 0..64 {
      has_bit(marks.starts, k) == (has_bit(digits, k) and not has_bit(digits, k - 1))
        and has_bit(marks.ends, k) == (has_bit(digits, k - 1) and not has_bit(digits, k))
        and has_bit(marks.negatives, k) == has_bit(signs, k - 1)
        and (not has_bit(signs, k) or k == 63 or has_bit(digits, k + 1))
        and (not has_bit(inside, k)
          or has_bit(digits, k)
          or has_bit(spaces, k)
          or (has_bit(commas, k) and (k == 0 or has_bit(digits, k - 1)))
          or (has_bit(signs, k) and not has_bit(digits, k - 1)))
    }
  }

  after_digit = digits <<% 1
  usual = digits | spaces | (commas & (after_digit | 1)) | (signs & ~after_digit)
  if ((inside & ~usual) | ((signs <<% 1) & ~digits)) != 0 { return none }
  Marks { starts: digits & ~after_digit, ends: after_digit & ~digits, negatives: signs <<% 1 }
}

// Adds the terms that end in the block, which has the start of `text`.
inline fn TermRow.add_terms(edit self, block: [u8], marks: Marks, text: ProofOnly<List<u8>>) {
  require block.size == margin
  proved require are_marks_of(marks, text), every k in 0..min(text.size, 64) { block[k] == text[k] }
  claim (old self).terms() + terms_from(text, 0, 0)
    == @terms() + terms_from(text, marks.last_end(), 0)

  spec before = @terms()
  if @buffer.size < @size + most_terms_in_block { @buffer.grow_by(most_terms_in_block, 0) }
  first = @size
  count = marks.ends.count_ones()
  var starts = marks.starts, ends = marks.ends
  spec var from = 0
  for number, edit value in @buffer[first..first + count] {
    invariant @size == first
      and first + count <= @buffer.size
      and are_positions(@overflows, first + number)
    invariant ends.count_ones() == count - number and are_left(marks, starts, ends, from)
    invariant before + terms_from(text, 0, 0)
      == row_of(@buffer, @overflows, first + number) + terms_from(text, from, 0)

    spec (values_before, overflows_before) = (@buffer, @overflows)
    start = masks.first_set_bit(starts)
    end = masks.first_set_bit(ends)
    is_negative = (starts & (0 -% starts) & marks.negatives) != 0
    proof {
      lowest_bit_is_first(starts, ends, marks.negatives)
      next_word(marks, text, starts, ends, from)
      prove block[start - Int(is_negative)..end] == text[start - Int(is_negative)..end]
    }

    starts = masks.clear_first_set_bit(starts)
    ends = masks.clear_first_set_bit(ends)
    if read_term(block, start, end, is_negative) is some(fitting) {
      value = fitting
    } else {
      value = 0
      @overflows.push(first + number)
    }

    prove row_of(@buffer, @overflows, first + number + 1)
      == row_of(values_before, overflows_before, first + number)
        + [term_of(text[start - Int(is_negative)..end])]
    spec from = end
  }

  proof last_end_is_highest(marks, starts, ends, from)
  @size += count
}

spec fn are_digits(text: [u8], from: Int, to: Int) -> Bool {
  0 <= from < to <= text.size and every at in from..to { '0' <= text[at] <= '9' }
}

// The digits are `start..end`. Returns none if the term overflows.
inline fn read_term(block: [u8], start: Int, end: Int, is_negative: Bool) -> Int? {
  require block.size == margin
  proved require end < 64,
    are_digits(block, start, end),
    not is_negative or is_minus_at(block, start - 1)
  claim term_of(block[start - Int(is_negative)..end])
    == if result is some(value) { Term.value(value) } else { Term.overflow }

  proof signed_digits_parse(block, start, end, is_negative)
  sign = 1 - 2 * Int(is_negative)
  length = end - start
  if 1 <= length <= 8 { return sign * read_digits(block, start, length) }
  if 8 < length <= 16 {
    high = read_digits(block, start, length - 8)
    proof digits_join(block, start, end - 8, end)
    return sign * (Int(high) * 100_000_000 + read_digits(block, end - 8, 8))
  }

  if length > 19 and block[start] != '0' {
    proof long_number_is_large(block, start, end)
    return none
  }

  block[start - Int(is_negative)..end].to_int()
}

// Joins the digits in pairs, then in fours, and then all together.
inline fn read_digits(block: [u8], at: Size, count: Int) -> u32 {
  require 1 <= count <= 8, at + 8 <= block.size
  proved require are_digits(block, at, at + count)
  claim result == value_of_digits(block[at..at + count], 10) and result < 100_000_000

  ones = (block.load_le64(at) <<% (64 - 8 * count)) & 0x0f0f_0f0f_0f0f_0f0f
  proof loaded_digits(block, at, count, ones)
  join_digits(ones)
}

spec fn digits_in(word: u64, count: Int) -> Int {
  if 1 <= count <= 8 { 10 * digits_in(word, count - 1) + byte_of(word, count - 1) } else { 0 }
}

inline fn join_digits(ones: u64) -> u32 {
  claim if every k in 0..8 { byte_of(ones, k) <= 9 } {
    result == digits_in(ones, 8) and result < 100_000_000
  }

  pairs = ((ones *% (10 * 256 + 1)) >> 8) & 0x00ff_00ff_00ff_00ff
  fours = ((pairs *% (100 * 65_536 + 1)) >> 16) & 0x0000_ffff_0000_ffff
  u32((fours *% (10_000 * (1 << 32) + 1)) >> 32)
}

// Reads a sequence's terms 64 bytes at a time. Any text that's unusual, or wrong, is left to
// `terms.next_term`.
import masks
import ./terms

// One sequence's terms. A term that overflows is stored as 0, and its position is in `overflows`.
pub type TermRow { buffer: List<Int> = [], size: Size = 0, pub readonly overflows: List<Int> = [] }

const block_size = 64
const most_terms_in_block = block_size / 2

// Terms are only read quickly if this many bytes, of any kind, follow them.
pub const margin = block_size + 8

const blanks = ascii_set(" \t")

pub fn TermRow.new() -> TermRow { TermRow {} }

pub fn TermRow.values(self) -> [Int] { @buffer[..@size] }

// Replaces the row with the terms in the first `size` bytes of `text`. After a failure, it holds
// those that came before the mistake.
pub fn TermRow.read(edit self, text: [u8], size: Size) {
  if size + margin > text.size or not @read_blocks(text, size) { @read_plainly(text[..size]) }
}

fn TermRow.read_plainly(edit self, text: [u8]) {
  @clear()
  var at: Size = 0
  while terms.next_term(text, edit at, @size + 1) is some(term) {
    @buffer.grow_to(@size + 1, 0)
    if term is :overflow { @overflows.push(@size) }
    @buffer[@size] = if term is :value(value) { value } else { 0 }
    @size += 1
  }
}

fn TermRow.clear(edit self) {
  @size = 0
  @overflows.clear()
}

// Returns false if it gave up. Each block but the first begins where a term has just ended.
simd fn TermRow.read_blocks(edit self, text: [u8], size: Size) -> Bool {
  require size + margin <= text.size

  @clear()
  var at: Size = text[..size].skip(0, blanks)
  while at < size {
    block = text[at..at + margin]
    is_last = size - at < block_size
    inside = if is_last { (u64(1) << (size - at)) - 1 } else { u64.max_value() }
    digits = masks.bitmask_x64(k => block[k] -% '0' < 10) & inside
    commas = masks.bitmask_x64(k => block[k] == ',')
    signs = masks.bitmask_x64(k => block[k] == '-') & inside
    spaces = masks.bitmask_x64(k => (block[k] == ' ') | (block[k] == '\t'))

    after_digit = digits <<% 1
    usual = digits | spaces | (commas & (after_digit | 1)) | (signs & ~after_digit)
    if ((inside & ~usual) | ((signs <<% 1) & ~digits)) != 0 { return false }

    ends = after_digit & ~digits
    @add_terms(block, digits & ~after_digit, ends, signs <<% 1)
    if is_last { break }
    if ends == 0 { return false }
    at += ends.bit_width() - 1
  }

  true
}

// The masks mark each term's first digit, the byte after its last, and any digit after a minus.
inline fn TermRow.add_terms(
  edit self,
  block: [u8],
  take starts: u64,
  take ends: u64,
  negatives: u64,
) {
  require block.size == margin

  if @buffer.size < @size + most_terms_in_block { @buffer.grow_by(most_terms_in_block, 0) }
  first = @size
  count = ends.count_ones()
  for number, edit value in @buffer[first..first + count] {
    start = masks.first_set_bit(starts)
    end = masks.first_set_bit(ends)
    is_negative = (starts & (0 -% starts) & negatives) != 0
    starts = masks.clear_first_set_bit(starts)
    ends = masks.clear_first_set_bit(ends)

    sign = 1 - 2 * Int(is_negative)
    length = end - start
    if 1 <= length <= 8 {
      value = sign * read_digits(block, start, length)
    } else if 8 < length <= 16 {
      high = read_digits(block, start, length - 8)
      value = sign * (Int(high) * 100_000_000 + read_digits(block, end - 8, 8))
    } else if read_long_term(block[start - Int(is_negative)..end], length) is some(long) {
      value = long
    } else {
      value = 0
      @overflows.push(first + number)
    }
  }

  @size += count
}

// Joins the digits in pairs, then in fours, and then all together.
inline fn read_digits(block: [u8], at: Size, count: Int) -> u32 {
  require 1 <= count <= 8, at + 8 <= block.size

  ones = (block.load_le64(at) <<% (64 - 8 * count)) & 0x0f0f_0f0f_0f0f_0f0f
  pairs = ((ones *% (10 * 256 + 1)) >> 8) & 0x00ff_00ff_00ff_00ff
  fours = ((pairs *% (100 * 65_536 + 1)) >> 16) & 0x0000_ffff_0000_ffff
  u32((fours *% (10_000 * (1 << 32) + 1)) >> 32)
}

fn read_long_term(word: [u8], digit_count: Int) -> Int? {
  if digit_count > 19 and word[word.size - digit_count] != '0' { none } else { word.to_int() }
}

// Reads a collection of named sequences, from lines such as `fibonacci: 0, 1, 1, 2`. It's cut into
// batches of lines, which any core can parse, and a `Tally` then checks them in order.
import io
import unicode
import ./names { NameSet, Names }
import ./record_writer { Records }
import ./suffixes
import ./term_row { TermRow }
import ./terms { SyntaxError }

// The most terms and sequences, together, that a collection may have.
pub const max_size = suffixes.max_size

// A large collection may have overflows in thousands of sequences, so the rest are only counted.
const overflows_to_list = 10

// A sequence in which `count` terms overflow. `first` is the first one's number, counting from 1.
pub data Overflow { name: Text, first: Int, count: Int }

pub type Problem =
  | carriage_return
  | no_name
  | no_colon
  | unprintable_name
  | repeated_name
  | bad_term(SyntaxError)

pub Problem is Shown {
  fn text(self) -> LogLine {
    match self {
      :carriage_return => "a carriage return is inside the line, which only a line feed can end"
      :no_name => "a sequence has to begin with a name, which can't be an integer"
      :no_colon => "a sequence has to begin with a name, which can't be an integer or hide one, so put a colon after the name"
      :unprintable_name => "the name isn't printable UTF-8"
      :repeated_name => "an earlier sequence has the same name"
      :bad_term(error) => error.text()
    }
  }
}

pub type Refusal = bad_line(Int, Problem) | too_large | no_sequences

pub Refusal is Shown {
  fn text(self) -> LogLine {
    match self {
      :bad_line(number, problem) => "line {number}: {problem}"
      :too_large => "overflow: there are over {max_size} terms and sequences"
      :no_sequences => "the collection has no sequences, so nothing was indexed"
    }
  }
}

pub type Input { reader: io.Reader, batch_size: Size, is_done: Bool = false }

pub fn Input.open(source: Path?, batch_size: Size) -> Input {
  Input { reader: io.reader_or_stdin(source), batch_size }
}

// Returns `batch_size` bytes and the rest of their last line, however the input arrives.
pub fn Input.next(edit self) -> List<u8>? {
  var text = List<u8>()
  while not @is_done {
    @is_done = @reader.fill(1) == 0
    chunk = @reader.buffered()
    needed = (@batch_size - text.size).clamp(0, chunk.size)
    line_end = chunk[needed..].find('\n').map(at => needed + at + 1)
    size = line_end else chunk.size
    if text.is_empty() and size > 0 { text.reserve_exact(@batch_size + @batch_size / 64) }
    text.extend(chunk[..size])
    @reader.skip(size)
    if line_end is not none { break }
  }

  if text.is_empty() { none } else { text }
}

// What a batch adds to the collection. Its lines are counted from its own first.
pub type Summary {
  names: Names = Names.new(),
  entries: List<Entry> = [],
  line_count: Int = 0,
  size: Int = 0,
  overflows: List<Overflow> = [],
  overflow_count: Int = 0,
  mistake: Problem? = none,  // This is on the last line that was counted.
}

// A sequence's line, and the number of terms and sequences in its batch up to there.
type Entry { line_number: Int, size_before: Int }

spec fn Summary.is_good(self) -> Bool { @mistake is none and @size <= max_size }

const byte_order_mark: [u8; 3] = [0xef, 0xbb, 0xbf]

spec fn after_marks(line: [u8]) -> [u8] {
  decreases line.size

  if line.starts_with(byte_order_mark) { after_marks(line[byte_order_mark.size..]) } else { line }
}

// Joining files puts a byte order mark at the start of a later line, or several if some were empty.
fn size_of_marks(line: [u8]) -> Size {
  claim result <= line.size and line[result..] == after_marks(line)

  var size: Size = 0
  while line[size..].starts_with(byte_order_mark) { size += byte_order_mark.size }

  size
}

// The line that begins at `at`, without its byte order marks or the white space around it. It's
// empty if none begins there.
spec fn line_at(text: [u8], at: Int) -> [u8] {
  if not (0 <= at < text.size and (at == 0 or text[at - 1] == '\n')) { return [] }
  after_marks(text[at..at + text[at..].find_or_end('\n')]).trim()
}

// A name with a digit may have swallowed a term. So it needs a colon, unless it's a simple word.
spec fn lacks_colon(line: [u8]) -> Bool {
  end = line.find_in_or_end(name_ends)
  (any at in 0..end { line[at] is '0'..='9' })
    and line[0] != '#'
    and (end == line.size or line[end] != ':')
    and not (line[0] is 'a'..='z' | 'A'..='Z' and every at in 0..end {
      line[at] is 'a'..='z' | 'A'..='Z' | '0'..='9' | '-' | '_' | '.'
    })
}

// A carriage return with text on both sides may have been meant to end a line.
spec fn loses_nothing(line: [u8]) -> Bool { not line.has('\r') and not lacks_colon(line) }

// Whether a name is UTF-8, with no control character, space or format character.
spec fn hides_nothing(name: [u8]) -> Bool {
  name.utf8() is some(text) and every character in text.chars {
    not character.is_unsafe_to_print()
      and unicode.category(character) != :space_separator
      and unicode.category(character) != :format
  }
}

// Stops at the first bad line. The records are then left out, and a `Tally` refuses the summary.
pub fn parse_batch(take text: List<u8>) -> (Records, Summary) {
  spec lines = old text

  // No line with an inner carriage return, or that lacks a colon, gets through, wherever it is. Nor
  // is a batch refused for either reason unless it has such a line.
  claim if result.1.is_good() {
    every at in 0..lines.size { loses_nothing(line_at(lines, at)) }
  }

  claim if result.1.mistake is some(:carriage_return) {
    any at in 0..lines.size { line_at(lines, at).has('\r') }
  }

  claim if result.1.mistake is some(:no_colon) {
    any at in 0..lines.size { lacks_colon(line_at(lines, at)) }
  }

  claim before Records.add(_, _, name, _) { hides_nothing(name) }

  size = text.size
  text.grow_by(term_row.margin, 0)
  var found = Records.new(), summary = Summary {}, row = TermRow.new(), at = 0
  while at < size {
    invariant summary.is_good() and 0 <= at and (at == 0 or at > size or lines[at - 1] == '\n')
    invariant every earlier in 0..at { loses_nothing(line_at(lines, earlier)) }

    end = at + text[at..size].find_or_end('\n')
    start = end - text[at + size_of_marks(text[at..end])..end].trim_start().size
    line = text[start..end].trim_end()
    prove line_at(lines, at) == line
    at = end + 1
    summary.line_count += 1
    if line.has('\r') {
      return (Records.new(), Summary { ..summary, mistake: :carriage_return })
    }

    if line.is_empty() or line[0] == '#' { continue }

    name = summary.add_line(text[start..], line.size, edit row) catch e {
      return (Records.new(), Summary { ..summary, mistake: e })
    }

    if summary.size > max_size { return (Records.new(), summary) }
    found.add(summary.names.count() - 1, name, row)
  }

  (found, summary)
}

pub const name_ends = ascii_set(" \t,:")

// The line is the first `size` bytes of `text`. Returns its name, and leaves its terms in `row`.
fn Summary.add_line(edit self, text: [u8], size: Size, edit row: TermRow) -> Str {
  proved require 0 < size <= text.size, text[0] != '#'
  claim (fails Problem.no_colon) == lacks_colon(text[..size])
  claim never fails Problem.carriage_return

  name_end = text[..size].find_in_or_end(name_ends)
  has_colon = text[name_end..size].starts_with(":")
  if not has_colon and may_hide_term(text[..name_end]) { fail Problem.no_colon }
  name = parse_name(text[..name_end])
  @names.push(name)
  @entries.push(Entry { line_number: @line_count, size_before: @size })

  start = name_end + Int(has_colon)
  row.read(text[start..], size - start) catch e { fail Problem.bad_term(e) }
  @size += row.values().size + 1
  @overflow_count += row.overflows.size
  if @overflows.size < overflows_to_list and row.overflows.first() is some(first) {
    @overflows.push(Overflow { name, first: first + 1, count: row.overflows.size })
  }

  name
}

fn may_hide_term(name: [u8]) -> Bool {
  name.any(byte => byte.is_digit())
    and not (name[0].is_letter()
      and name.all(byte => byte.is_letter() or byte is '0'..='9' | '-' | '_' | '.'))
}

pub fn parse_name(word: [u8]) -> Str {
  // A name is only refused if it's empty, is an integer or hides something.
  claim succeeds == (word.size > 0 and terms.term_of(word) is none and hides_nothing(word))
  claim if succeeds { result.bytes == word }

  if word.is_empty() or terms.parse_term(word) is not none { fail Problem.no_name }
  name = word.utf8() else fail Problem.unprintable_name
  if name.chars.any(is_unprintable) { fail Problem.unprintable_name }
  name
}

fn is_unprintable(character: Char) -> Bool {
  character.is_unsafe_to_print() or unicode.category(character) is :space_separator | :format
}

// The batches so far. `overflows` has only the first few.
pub type Tally {
  names: NameSet,
  line_count: Int = 0,
  size: Size = 0,
  pub readonly sequence_count: Int = 0,
  pub readonly overflows: List<Overflow> = [],
  pub readonly overflow_count: Int = 0,
}

pub fn Tally.new() -> Tally { Tally { names: NameSet.new() } }

// Leaves out the terms that overflow.
pub fn Tally.term_count(self) -> Int { @size - @sequence_count - @overflow_count }

// Fails for the earliest line that has anything wrong.
pub fn Tally.add(edit self, batch: Summary) {
  claim if succeeds { batch.is_good() }

  repeat = @names.add_until_repeat(batch.names).map(at => batch.entries[at])
  if @size + (repeat?.size_before else batch.size) > max_size { fail Refusal.too_large }
  if repeat is some(entry) {
    fail Refusal.bad_line(@line_count + entry.line_number, :repeated_name)
  }

  @line_count += batch.line_count
  if batch.mistake is some(problem) { fail Refusal.bad_line(@line_count, problem) }

  @size += batch.size
  @sequence_count += batch.entries.size
  @overflows.extend(batch.overflows.first_items(overflows_to_list - @overflows.size))
  @overflow_count += batch.overflow_count
}

import random
import system { FakeDisk }
import ./plain_collection { Collection }

with Fs, Disk, FileInfo, FileControl = FakeDisk.new()

data Outcome {
  terms: List<Int>,
  sequence_count: Int,
  overflows: List<Overflow>,
  overflow_count: Int,
}

fn read_plainly() -> Outcome {
  var all = Collection.new(), line_number = 0
  io.reader("file").each_line(line => {
    line_number += 1
    all.add_line(line) catch e { fail Refusal.bad_line(line_number, e) }
  })

  Outcome {
    terms: List.filled_by(all.place_count(), at => all.term(at)).filter_map(term => term).sorted(),
    sequence_count: all.starts.size,
    overflows: all.overflows.first_items(10),
    overflow_count: all.overflow_count(),
  }
}

fn read_in_batches(batch_size: Size) -> Outcome {
  var input = Input.open("file", batch_size), tally = Tally.new(), values = List<Int>()
  while input.next() is some(text) {
    (found, summary) = parse_batch(text)
    tally.add(summary)
    var bytes = List<u8>()
    _ = found.write(edit bytes, run => values.extend(run))
  }

  expect tally.term_count() == values.size
  Outcome {
    terms: values.sorted(),
    sequence_count: tally.sequence_count,
    overflows: tally.overflows,
    overflow_count: tally.overflow_count,
  }
}

fn expect_same_as_plain(text: [u8]) {
  io.save("file", text)
  expected = "{read_plainly()}" catch Refusal(e) { "{e}" }
  for batch_size in [0, 20, 1000] {
    expect ("{read_in_batches(batch_size)}" catch Refusal(e) { "{e}" }) == expected
  }
}

const good_endings: List<Text> = [
  ": 1, -2",
  ":1,-2",
  " ,1,-2,\r",
  "\t+1 -2 ",
  " ,,",
  "",
  " 3 9223372036854775808 4",
]

const odd_lines: List<Text> = [
  "",
  " \r",
  " # 1 x",
  "s0 1",
  "s1 x",
  "1, 2",
  ": 1",
  "x 1 2.5",
  "y,,2",
  "k=1 2",
  "k=1: 2",
  "#k=1",
  "# x\ry 1",
  "s0 1\r2",
  "k=1 x\r2",
  "\r# x\r \r",
  "\u{feff}s1 1",
  "\u{feff}\r# x",
  " \u{feff}# x",
]

fn draw_lines(edit rng: random.Rng) -> List<Text> {
  List.filled_by(rng.below(25), number => if rng.below(8) == 0 {
    odd_lines[rng.below(odd_lines.size)]
  } else {
    "s{number}{good_endings[rng.below(good_endings.size)]}"
  })
}

test "batches of any size read as single lines do, and fail at the same one" (seed: u64) {
  var rng = random.new(seed)
  expect_same_as_plain(draw_lines(edit rng).join("\n"))
}

test "any byte at either end of a line, or inside it, reads as it does plainly" {
  for byte in 0..256 {
    odd = [u8(byte)]
    for line in [concat([odd, "a 1"]), concat(["a 1", odd, "2"]), concat(["a 1", odd])] {
      expect_same_as_plain(line)
    }
  }
}

test "any byte in a name, or after it, reads as it does plainly" {
  (before, after) = each(("", "1 2"), ("a", "1 2"), ("a1", " 2"), ("=", " 2"), ("k=1", "2"))
  for byte in 0..256 {
    expect_same_as_plain(concat(["s 0\n", before, [u8(byte)], after]))
  }
}

test "every short text with carriage returns, comments and names reads as it does plainly" {
  pieces = ["", "\r", "\n", " ", "#", "a", "1"]
  start = each(pieces) + each(pieces)
  for third in pieces {
    for fourth in pieces { expect_same_as_plain("{start}{third}{fourth}") }
  }
}

test "any byte beside a carriage return reads as it does plainly" {
  (before, after) = each(("", "\ra 1"), ("a 1\r", ""), ("# x\r", ""))
  for byte in 0..256 { expect_same_as_plain(concat([before, [u8(byte)], after])) }
}

type Ending = unix | windows | old_mac | reversed

test "however its lines end, all of a collection is kept or it's refused" (
  lines: List<(Bool, Ending)>,
) {
  var text = "", terms = List<Int>()
  for number, (is_comment, ending) in lines {
    text.add(if is_comment { "# note" } else { "s{number} {number}" })
    text.add(match ending {
      :unix => "\n"
      :windows => "\r\n"
      :old_mac => "\r"
      :reversed => "\n\r"
    })

    if not is_comment { terms.push(number) }
  }

  io.save("file", text)
  outcome = read_in_batches(20) catch Refusal(_) {
    expect lines.any(line => line.1 is :old_mac)
    return
  }

  expect outcome.terms == terms
}

// The exception is a name that's joined to a term by a letter, a digit or one of `-_.`.
test "whatever joins a name to its terms, all of them are kept or the line is refused" (
  joint: Char,
  is_named: Bool,
  first: u16,
) {
  if joint is 'a'..='z' | 'A'..='Z' | '0'..='9' | '-' | '_' | '.' | '#' { return }
  io.save("file", "{if is_named { "a" } else { "" }}{joint}{first},70000,80000")
  outcome = read_in_batches(1000) catch Refusal(_) { return }
  expect outcome.terms == [Int(first), 70000, 80000]
}

fn read_as_text(text: Str, batch_size: Size) -> Text {
  io.save("file", text)
  "{read_in_batches(batch_size)}" catch Refusal(e) { "{e}" }
}

test "byte order marks at the start of any line change nothing" (seed: u64) {
  var rng = random.new(seed)
  lines = draw_lines(edit rng)
  marked = lines.map(line => "\u{feff}".repeat(rng.below(3)) + line)
  for batch_size in [0, 20, 1000] {
    expect read_as_text(marked.join("\n"), batch_size) == read_as_text(lines.join("\n"), batch_size)
  }
}

test "no space separator or format character gets into a name, wherever it's put" {
  (before, after) = each((" ", "a"), ("a", "b"), ("a1", ""))
  ranges = unicode.category_ranges(each("Zs", "Cf")) else panic("these are categories")
  for range in ranges.chunks(2) {
    for code in range[0]..=range[1] {
      character = Char.of(u32(code)) else panic("these are characters")
      if character == ' ' { continue }
      (_, summary) = parse_batch(copy "s 0\n{before}{character}{after}: 1 2".bytes)
      expect summary.mistake == :unprintable_name
    }
  }
}

test "only the first ten sequences that overflow are listed" {
  expect_same_as_plain(List.filled_by(12, number => "s{number} 1 9223372036854775808").join("\n"))
}

test "a collection that's too large is refused" {
  (_, summary) = parse_batch(copy "a 1 2".bytes)
  var full = Tally { names: NameSet.new(), size: max_size - 2 }
  expect full.add(summary) fails Refusal.too_large

  var nearly_full = Tally { names: NameSet.new(), size: max_size - 3 }
  nearly_full.add(summary)
}

import system { FakeDisk }
import ./fixtures { save_part, terms_text }
import ./record_writer { Records }
import ./term_row { TermRow }

with Fs, Disk, FileInfo, FileControl = FakeDisk.new()

// The last four are too close for their leading bits to tell apart.
const palette = [
  0,
  1,
  -1,
  1000,
  Int.max_value() - 1,
  Int.max_value(),
  Int.min_value() + 1,
  Int.min_value(),
]

type Letter = Int where 0 <= it < 8
type Pattern = List<Letter> where 1 <= it.size <= 3

fn expect_same_as_scan(sequences: [List<Int>], pattern: [Int]) {
  var all = Records.new(), row = TermRow.new()
  for number, terms in sequences {
    text = terms_text(terms.map(term => some(term)))
    row.read(text, text.size)
    all.add(number, "name", row)
  }

  var builder = Builder.new(u32(all.place_count)), bytes = List<u8>(), scanned = List<u32>()
  stored = all.write(edit bytes, terms => {
    for at in 0..terms.size {
      if terms[at..].starts_with(pattern) { scanned.push(u32(builder.size + at)) }
    }

    builder.add(terms)
  })

  saved = builder.write(edit bytes)
  (file, part) = save_part(bytes)
  expect saved.find(file, part, stored, pattern) == scanned
}

test "a search finds what a scan does" (sequences: List<List<Letter>>, wanted: Pattern) {
  expect_same_as_scan(
    sequences.map(letters => letters.map(letter => palette[letter])),
    wanted.map(letter => palette[letter]),
  )
}

test "terms on both sides of the last small one are found" {
  expect_same_as_scan([List.filled_by(160, at => at % 21 - 10)], [each(-11..=11)])
}

test "leading bits keep the order" (first: u64, second: u64) {
  expect leading_bits(min(first, second)) <= leading_bits(max(first, second))
}

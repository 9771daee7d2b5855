import big { Integer }
import random
import system { FakeDisk, FakeStdout }
import ./fixtures { classics, collection_text, open_index, save_index }
import ./plain_collection
import ./first_format/index as plain_index
import ./first_format/search as plain_search
import ./first_format/writer
import ./sieve { few_overlaps }
import ./terms

with Fs, Disk, FileInfo, FileControl = FakeDisk.new(), Stdout, Console = FakeStdout.new()

// One collection, in the third format and in the first.
type BothFormats { fast: Index, plain: plain_index.Index }

fn open_text(text: [u8], batch_size: Size) -> BothFormats {
  save_index(text, batch_size)
  writer.save("plain", plain_collection.parse(text))
  BothFormats { fast: open_index(), plain: plain_index.open(io.open("plain")) }
}

fn open_sequences(sequences: [List<Int?>], batch_size: Size = 50) -> BothFormats {
  open_text(collection_text(sequences), batch_size)
}

// Returns the plain search's matches, and checks that the fast one prints exactly those.
fn find_in_both(edit source: BothFormats, query: [Int]) -> List<Match> {
  matches = plain_search.find(edit source.plain, query)
  expected = matches.map(found => found.line(source.plain.name(found.location.sequence))).join("")
  Stdout.out.clear()
  _ = find(source.fast, query).print()
  expect Stdout.out.utf8() == expected
  matches
}

fn report(sequences: [List<Int?>], query: [Int]) -> List<Text> {
  var source = open_sequences(sequences)
  find_in_both(edit source, query).map(found => {
    found.line("s{found.location.sequence}").trim().replace("\t", " | ")
  })
}

test "matches rank by kind, then by simplicity, and then by place" {
  sequences: List<List<Int?>> = [
    [3, 5, 9],
    [7, 14, 28],
    [2, 4, 8],
    [101, 102, 104],
    [9, 1, 2, 4],
    [1, 2, 4],
    [1, 2, 4],
  ]
  expect report(sequences, [1, 2, 4]) == [
    "s5 | term 1 | plain | q(n) = a(n)",
    "s6 | term 1 | plain | q(n) = a(n)",
    "s4 | term 2 | plain | q(n) = a(n+1)",
    "s3 | term 1 | shifted | q(n) = a(n) - 100",
    "s2 | term 1 | scaled | q(n) = a(n)/2",
    "s1 | term 1 | scaled | q(n) = a(n)/7",
    "s0 | term 1 | scaled+shifted | q(n) = (a(n) - 1)/2",
  ]
}

test "a match doesn't run from one sequence into the next" {
  query: List<Int> = each([2, 4], [1, 2, 4], [2, 4, 8], [2, 0, 4], [3, 1, 5], [8, 0])
  expect report([[1, 2], [4, 8]], query).is_empty()
}

test "a term that overflows is neither wrapped nor skipped, and still counts for the place" {
  expect report([[1, none, 5, 6]], each([1, 0, 5], [1, 5, 6])).is_empty()
  expect report([[1, none, 5, 6]], [5, 6]) == ["s0 | term 3 | plain | q(n) = a(n+2)"]
}

test "equal ratios around a repeated term aren't enough" {
  expect report([[1, 2, 2, 9], [2, 4, 4, 6]], [1, 2, 2, 3])
    == ["s1 | term 1 | scaled | q(n) = a(n)/2"]
}

// The model: the points (term, wanted) lie on one line, which is neither flat nor upright.
fn is_on_a_line(terms: [Int], query: [Int]) -> Bool {
  spans = terms.map(term => Integer.from_int(term).sub_int(terms[0]))
  rises = query.map(term => Integer.from_int(term).sub_int(query[0]))
  query.size.all_below(i => {
    spans[i].is_zero() == rises[i].is_zero()
      and i.all_below(j => spans[i].mul(rises[j]) == spans[j].mul(rises[i]))
  })
}

// Returns each match's sequence and start, and whether it's plain.
fn scan(sequences: [List<Int?>], query: [Int]) -> List<(Int, Int, Bool)> {
  var found = List<(Int, Int, Bool)>()
  for number, terms in sequences {
    for start in 0..=terms.size - query.size {
      window = terms[start..start + query.size].filter_map(term => term)
      if window.size < query.size { continue }
      if window == query or (query.size >= 3 and is_on_a_line(window, query)) {
        found.push((number, start, window == query))
      }
    }
  }

  found
}

// With so few values, most queries match somewhere. The large ones are evenly spaced too.
const palettes: [[Int; 4]; 3] = [
  [-1, 0, 1, 2],
  [10, 7, 4, -2],
  [Int.min_value(), -3074457345618258603, 3074457345618258602, Int.max_value()],
]

test "a search finds what a scan does, and each formula is exact" (seed: u64) {
  var rng = random.new(seed)
  sequences = List.filled_by(1 + rng.below(9), _ => {
    palette = palettes[rng.below(3)]
    List.filled_by(rng.below(20), _ => if rng.below(15) == 0 {
      none
    } else {
      some(palette[rng.below(4)])
    })
  })

  var source = open_sequences(sequences)
  for _ in 0..10 {
    palette = palettes[rng.below(3)]
    query = List.filled_by(1 + rng.below(5), _ => palette[rng.below(4)])
    var found = List<(Int, Int, Bool)>()
    for each in find_in_both(edit source, query) {
      ranking.Location { sequence, skipped } = each.location
      found.push((sequence, skipped, each.formula.kind() == :plain))
      for n, wanted in query {
        term = sequences[sequence][skipped + n] else panic("an overflow was matched")
        expect Integer.from_i128(each.formula.scale)
            .mul_int(term)
            .add(Integer.from_i128(each.formula.offset))
          == Integer.from_i128(each.formula.divisor).mul_int(wanted)
      }
    }

    expect found.sorted() == scan(sequences, query)
  }
}

test "pieces of real sequences are found as they are plainly" {
  var source = open_text(classics, each(200, 2000))
  for line in classics.lines().filter(line => not line.starts_with("#")) {
    values = terms.parse_query(line[line.find_or_end(' ')..])
    for size in [1, 2, 3, 6] {
      expect not find_in_both(edit source, values[..size]).is_empty()
      _ = find_in_both(edit source, values.last_items(size).map(term => 5 - 3 * term))
    }
  }
}

test "sequences of every width are found as they are plainly" (seed: u64) {
  var rng = random.new(seed)
  sequences = List.filled_by(8, _ => {
    scale = (1 + rng.below(1 << rng.below(61))) * (2 * rng.below(2) - 1)
    offset = rng.below(1 << rng.below(61)) * rng.below(2)
    List.filled_by(15 + rng.below(20), _ => some(scale * rng.below(3) + offset))
  })

  var source = open_sequences(sequences, 600)
  for _ in 0..5 {
    query = sequences[rng.below(8)][..1 + rng.below(14)].filter_map(term => term)
    expect not find_in_both(edit source, query).is_empty()
  }
}

test "a search that's shared among the cores finds the same" {
  sequences = List.filled_by(12, number => List.filled_by(150, at => some(at / 30 * (12 - number))))
  var source = open_sequences(sequences, 500)
  expect find_in_both(edit source, [6, 6, 6]).size > places_worth_sharing
}

test "a sequence with many overflows has its name read just once" {
  piece: List<Int?> = [1, 2, 4, none]
  var source = open_sequences([piece.repeat(300) + [1 << 40, 1 << 41, 1 << 42]])
  expect find_in_both(edit source, [1, 2, 4]).size == 301

  segment = source.fast.segments[0]
  var searcher = Searcher.new([1, 2, 4], segment)
  wanted = ratio_index.patterns([1, 2, 4])
  found = searcher.search(source.fast.file, segment, wanted)
  expect found.names.count() == 1
}

test "no place is lost between one long record and the next" {
  var source = open_sequences(List.filled(3, List.filled(600, some(7))), 100_000)
  expect find_in_both(edit source, [1, 1, 1]).size == 3 * 598
  expect find_in_both(edit source, [7]).size == 3 * 600
}

test "a long query finds the same among crowds of places, up to any record's end" (seed: u64) {
  var rng = random.new(seed)
  size = few_overlaps + 1 + rng.below(2 * few_overlaps)
  (step, odd) = (rng.below(2), rng.below(size + size / 2))
  query = List.filled_by(size, at => step * (at - Int(at > odd)))

  // Each sequence has series of equal steps, with a repeated term or an overflow between them.
  sequences = List.filled_by(2, _ => {
    var terms = List<Int?>(), term = 0
    scale = step * (1 + rng.below(3))
    for _ in 0..3 {
      for _ in 0..size - 3 + rng.below(size) {
        term += scale
        terms.push(term)
      }

      terms.push(if rng.below(3) == 0 { none } else { term + 1 - step })
    }

    terms
  })

  var source = open_sequences(sequences, 100_000)
  _ = find_in_both(edit source, query)
}

test "terms with the same packed bits don't share a verdict" {
  // The first four begin with the fields 1, 2 and 4, at two widths and with a sign or none.
  sequences: List<List<Int?>> = [[1, 2, 4], [-1, 1, 2], [1, 2, 4, 15], [-1, 1, 2, -8], [2, 4, 8]]
  var source = open_sequences(sequences, 1000)
  expect find_in_both(edit source, [1, 2, 4]).map(found => found.location.sequence) == [0, 2, 4]
}

import big { Integer }
import random
import system { FakeDisk }
import ../ranking
import ./term_list

with Fs, Disk, FileInfo, FileControl = FakeDisk.new()

// A none stands for a term that overflows. It's written as 2^64, which would wrap to 0.
fn open_sequences(sequences: [List<Int?>]) -> Index {
  var collection = term_list.Collection.new()
  for number, terms in sequences {
    words = terms.map(term => term.map(value => "{value}") else "18446744073709551616")
    collection.add_line("s{number}: {words.join(",")}")
  }

  index.save("index", collection)
  index.open("index")
}

fn report(sequences: [List<Int?>], query: [Int]) -> List<Text> {
  var source = open_sequences(sequences)
  find(edit source, query).map(found => {
    found.line("s{found.location.sequence}").trim().replace("\t", " | ")
  })
}

test "matches rank by kind, then by simplicity, and then by place" {
  sequences: List<List<Int?>> = [
    [3, 5, 9],
    [7, 14, 28],
    [2, 4, 8],
    [101, 102, 104],
    [9, 1, 2, 4],
    [1, 2, 4],
    [1, 2, 4],
  ]
  expect report(sequences, [1, 2, 4]) == [
    "s5 | term 1 | plain | q(n) = a(n)",
    "s6 | term 1 | plain | q(n) = a(n)",
    "s4 | term 2 | plain | q(n) = a(n+1)",
    "s3 | term 1 | shifted | q(n) = a(n) - 100",
    "s2 | term 1 | scaled | q(n) = a(n)/2",
    "s1 | term 1 | scaled | q(n) = a(n)/7",
    "s0 | term 1 | scaled+shifted | q(n) = (a(n) - 1)/2",
  ]
}

test "a match doesn't run from one sequence into the next" {
  query: List<Int> = each([2, 4], [1, 2, 4], [2, 4, 8], [2, 0, 4], [3, 1, 5], [8, 0])
  expect report([[1, 2], [4, 8]], query).is_empty()
}

test "a term that overflows is neither wrapped nor skipped, and still counts for the place" {
  expect report([[1, none, 5, 6]], each([1, 0, 5], [1, 5, 6])).is_empty()
  expect report([[1, none, 5, 6]], [5, 6]) == ["s0 | term 3 | plain | q(n) = a(n+2)"]
}

test "equal ratios around a repeated term aren't enough" {
  expect report([[1, 2, 2, 9], [2, 4, 4, 6]], [1, 2, 2, 3])
    == ["s1 | term 1 | scaled | q(n) = a(n)/2"]
}

// The model: the points (term, wanted) lie on one line, which is neither flat nor upright.
fn is_on_a_line(terms: [Int], query: [Int]) -> Bool {
  runs = terms.map(term => Integer.from_int(term).sub_int(terms[0]))
  rises = query.map(term => Integer.from_int(term).sub_int(query[0]))
  query.size.all_below(i => {
    runs[i].is_zero() == rises[i].is_zero()
      and i.all_below(j => runs[i].mul(rises[j]) == runs[j].mul(rises[i]))
  })
}

// Returns each match's sequence and start, and whether it's plain.
fn scan(sequences: [List<Int?>], query: [Int]) -> List<(Int, Int, Bool)> {
  var found = List<(Int, Int, Bool)>()
  for number, terms in sequences {
    for start in 0..=terms.size - query.size {
      window = terms[start..start + query.size].filter_map(term => term)
      if window.size < query.size { continue }
      if window == query or (query.size >= 3 and is_on_a_line(window, query)) {
        found.push((number, start, window == query))
      }
    }
  }

  found
}

// With so few values, most queries match somewhere. The large ones are evenly spaced too.
const palettes: [[Int; 4]; 3] = [
  [-1, 0, 1, 2],
  [10, 7, 4, -2],
  [Int.min_value(), -3074457345618258603, 3074457345618258602, Int.max_value()],
]

test "a search finds what a scan does, and each formula is exact" (seed: u64) {
  var rng = random.new(seed)
  sequences = List.filled_by(rng.below(10), _ => {
    palette = palettes[rng.below(3)]
    List.filled_by(rng.below(20), _ => if rng.below(15) == 0 {
      none
    } else {
      some(palette[rng.below(4)])
    })
  })

  var source = open_sequences(sequences)
  for _ in 0..10 {
    palette = palettes[rng.below(3)]
    query = List.filled_by(1 + rng.below(5), _ => palette[rng.below(4)])
    var found = List<(Int, Int, Bool)>()
    for each in find(edit source, query) {
      ranking.Location { sequence, skipped } = each.location
      found.push((sequence, skipped, each.formula.kind() == :plain))
      for n, wanted in query {
        term = sequences[sequence][skipped + n] else panic("an overflow was matched")
        expect Integer.from_i128(each.formula.scale)
            .mul_int(term)
            .add(Integer.from_i128(each.formula.offset))
          == Integer.from_i128(each.formula.divisor).mul_int(wanted)
      }
    }

    expect found.sorted() == scan(sequences, query)
  }
}

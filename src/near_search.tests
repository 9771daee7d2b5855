import random
import system { FakeDisk }
import ./fixtures { collection_text, flip_bit_in_records, open_index, save_index }

with Fs, Disk, FileInfo, FileControl = FakeDisk.new()

fn search(written: [Int?]) -> List<Text> {
  query = Query.of(copy written) else panic("five terms are known")
  find(open_index(), query).map(line => line.text.trim().replace("\t", " | "))
}

test "lines rank by exceptions, kind, simplicity, k and then the collection's order" {
  sequences: List<List<Int?>> = [
    [9, 9, 4, 8, 16, 32, 64],
    [4, 8, 16, 32, 64],
    [1, 2, 4, 8, 16, 32, 9],
    [3, 5, 9, 17, 33, 65, 129],
    [7, 14, 28, 56, 112, 224, 448],
    [0, 0, 2, 4, 8, 16, 32, 64, 128],
    [101, 102, 104, 108, 116, 132, 164],
    [9, 1, 2, 4, 8, 16, 32, 64],
    [1, 2, 4, 8, 16, 32, 64, 1 << 40],  // Its record is stored after the narrower ones.
    [1, 2, 4, 8, 16, 32, 64, 1, 2, 4, 8, 16, 32, 64],
    [1, 9, 4, 8, 16, 32, 64],
  ]
  save_index(collection_text(sequences), each(0, 1000))
  expect search([1, 2, 4, 8, 16, 32, 64]).map(line => line.cut(' ').0)
    == ["s8", "s9", "s7", "s6", "s5", "s4", "s3", "s2", "s10", "s1", "s0"]
}

test "a near match takes nothing from a neighbor, not even an expected value" {
  save_index(collection_text([[2, 3, 5], [7, 11, 13, 17, 19], [23, 29, 31]]), each(0, 1000))
  expect search([2, 3, 5, 7, 11, 13]).is_empty()
  expect search([13, 17, 19, 23, 29, 31]).is_empty()
  expect search([none, 5, 7, 11, 13, 17, 19, 23, none])
    == ["s1 | term 1 | nearly plain | q(n) = a(n-2), except q(2) = 5, q(8) = 23"]
}

test "a near match takes nothing from a neighbor whose terms would follow on after its overflows" {
  save_index(collection_text([[2, 3, 5], [none, none, none, none, 11, 13, 17]]), 1000)
  expect search([2, 3, 5, none, 11, 13, 17]).is_empty()
}

test "a sequence is listed once, however many overflows cut it up" {
  piece: List<Int?> = [none, 1, 2, 4, none, 16, 32]
  save_index(collection_text([piece.repeat(300)]), 1000)
  expect search([1, 2, 4, none, 16, 32]) == ["s0 | term 2 | plain | q(n) = a(n+1)"]
}

test "a collection with no terms has nothing to find" {
  sequences: List<List<Int?>> = each([[]], [[none, none]])
  save_index(collection_text(sequences), 1000)
  expect search([0, 0, 0, 0, 0]).is_empty()
}

test "the index gives the lines that each sequence does by itself" (seed: u64) {
  var rng = random.new(seed)
  sequences = List.filled_by(1 + rng.below(11), _ => {
    scale = (1 + rng.below(1 << rng.below(63))) * (2 * rng.below(2) - 1)
    List.filled_by(rng.below(25), _ => if rng.below(6) == 0 {
      none
    } else {
      some(scale * rng.below(2))
    })
  })

  save_index(collection_text(sequences), rng.below(1000))
  written = List.filled_by(8, at => if at == rng.below(3) { none } else { some(rng.below(2)) })
  query = Query.of(written) else panic("five terms are known")
  var wanted = List<(Rank, Text)>()
  for number, terms in sequences {
    found = query.best_in(terms) else continue
    wanted.push((found.rank(), near_line.write("s{number}", found, query, terms)))
  }

  expect find(open_index(), query).map(line => line.text)
    == wanted.sorted_by(each => each.0).map(each => each.1)
}

test "a flipped bit in any page that has records is noticed" (position: u16, bit: u8) {
  save_index(collection_text(List.filled(50, List.filled(50, some(1 << 40)))), 100_000)
  flip_bit_in_records(position, bit)
  expect search([1, 2, 4, 8, 16]) fails Problem.damaged
}

import random
import system { FakeDisk }
import ./fixtures { save_part }

with Fs, Disk, FileInfo, FileControl = FakeDisk.new()

fn ratios(terms: [Int]) -> List<Ratio> {
  List.filled_by(
    max(terms.size - 2, 0),
    at => Ratio.of_differences(terms[at], terms[at + 1], terms[at + 2]),
  )
}

fn proposals(records: [List<Int>], query: [Int]) -> List<u32> {
  place_count = u32(records.sum(terms => terms.size + 1))
  var builder = Builder.new(place_count), bytes: List<u8> = [0]
  for terms in records { builder.add(terms) }
  saved = builder.write(edit bytes)
  expect bytes.size - 1 <= max_byte_count(place_count)

  (file, part) = save_part(bytes)
  var window = Window.new(part)
  saved.find(file, edit window, patterns(query))
}

expect proposals([[1, 2, 4, 8], [5], [3, 5, 9, 2]], [10, 20, 40]) == [0, 1, 7]
expect proposals([[1, 2, 4, 8], [5], [3, 5, 9, 2]], [10, 20, 40, 80]) == [0]
expect proposals([], [0, 0, 0]).is_empty()

test "every place with the query's ratios is proposed, once and in order" (seed: u64) {
  var rng = random.new(seed)
  top = [2, 4, 1000][rng.below(3)]
  records = List.filled_by(4, _ => List.filled_by(14 + rng.below(50), _ => rng.below(top)))
  query = records[1][..3 + rng.below(12)]
  places = proposals(records, query)
  expect places.is_sorted() and Set.of(places).size == places.size

  wanted = ratios(query)
  var start = 0
  for terms in records {
    stored = ratios(terms)
    for at in 0..stored.size {
      if stored[at..].starts_with(wanted) { expect places.has(u32(start + at)) }
    }

    start += terms.size + 1
  }
}

test "a bucket may take several reads" {
  size = max_read_size / 4 + 10
  expect proposals([List.filled(size + 2, 7)], [0, 0, 0]) == List.filled_by(size, at => u32(at))
}

test "a long query isn't proposed for the records that have just its start or its end" {
  (start, end) = (List.filled(12, 0), List.filled_by(12, at => at))
  records = [start + end] + List.filled(5, start + start) + List.filled(5, end + end)
  expect proposals(records, start + end).filter(place => place % 25 == 0) == [0]
}

import crc
import io
import system { FakeDisk }
import ../index_file
import ../plain_collection
import ../ranking
import ./writer

with Fs, Disk, FileInfo, FileControl = FakeDisk.new()

fn open_text(text: Str) -> Index {
  writer.save("index", plain_collection.parse(text))
  open(io.open("index"))
}

const sample = "a 1 2 4 8\nempty\nπ -9223372036854775808 99999999999999999999 3 5 9 2 4"

test "an index keeps the names, the terms and the count of overflows" {
  var index = open_text(sample)
  expect List.filled_by(3, sequence => index.name(sequence)) == ["a", "empty", "π"]
  expect index.term(3) == 8 and index.term(6) == Int.min_value()
  expect index.overflow_count() == 1
}

test "terms and ratios are found at the same places" {
  var index = open_text(sample)
  expect index.find_terms([2, 4]) == [1, 11]
  expect index.find_terms([7]).is_empty()
  expect index.find_ratios([10, 20, 40]) == [0, 1, 8]
}

test "a place is located in its sequence, unless its terms would run past the end" {
  var index = open_text(sample)
  expect index.locate(0, 4) == ranking.Location { sequence: 0, skipped: 0 }
  expect index.locate(11, 2) == ranking.Location { sequence: 2, skipped: 5 }
  expect index.locate(1, 4) fails index_file.Problem.damaged
}

test "an empty collection has nothing to find" {
  var index = open_text("")
  expect index.find_terms([0]).is_empty() and index.find_ratios([0, 0, 0]).is_empty()
}

// This shows that the tests write the very bytes that the old program did.
test "the first format hasn't changed" {
  _ = open_text(sample)
  expect crc.crc64(0, io.read("index")) == 12966034999168719540
}

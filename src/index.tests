import crc
import splitmix
import system { FakeDisk }
import ./fixtures { save_index }
import ./search

with Fs, Disk, FileInfo, FileControl = FakeDisk.new()

// Each line is a segment.
fn index_bytes(text: Str) -> List<u8> {
  save_index(text, batch_size: 0)
  io.read("index")
}

fn has_match(bytes: [u8], format: Format = :third) -> Bool {
  io.save("index", bytes)
  not search.find(open(io.open("index"), format), [1, 2, 4]).is_empty()
}

const sample = "a 1 2 4 8\nempty\nπ -9223372036854775808 99999999999999999999 3 5 9 2 4"

// An earlier program made this from a collection with no sequences.
const empty_index: [u8] = embed "../test/old_indexes/second_empty.idx"

test "an index with no terms has nothing to find" {
  expect has_match(index_bytes(sample))
  expect not has_match(index_bytes(each("empty", "# a comment\nempty", "empty\n# a comment")))
  expect not has_match(empty_index, :second)
}

test "a collection with no sequences is refused, however many segments it has" {
  expect index_bytes(
    each("", "# a comment", "# one\n\n# two\n")
  ) fails collection.Refusal.no_sequences
  expect not io.exists("index")
}

test "a flipped bit in any page is noticed" (position: u16, bit: u8) {
  var bytes = index_bytes(sample)
  bytes[Int(position) % bytes.size] ^= 1 << (bit % 8)
  expect has_match(bytes) fails Problem.damaged
}

test "a file of the wrong size is noticed" {
  var bytes = index_bytes(sample)
  size = bytes.size + each(-pages.page_size, -1, 1, pages.page_size)
  bytes.grow_to(size, 0)
  expect has_match(bytes[..size]) fails Problem.damaged
}

test "a page from an index with the same layout is noticed" {
  (own, other) = (index_bytes("a 1 2 4"), index_bytes("b 1 2 4"))
  number = each(0..own.size / pages.page_size)
  var mixed = copy own
  mixed.chunk(number, pages.page_size).copy_from(other.chunk(number, pages.page_size))
  expect has_match(mixed) fails Problem.damaged
}

// With another layout or other codes, the indexes that people already have would silently miss
// matches. If this changes on purpose, add a `Format`.
test "the third format hasn't changed" {
  varied = List.filled_by(3000, at => "{splitmix.mix(u64(at)) >> (62 - at / 400)}").join(",")
  text = "{sample}\nvaried {varied}\ngrows 1 99999999999999999999"
  expect crc.crc64(0, index_bytes(text)) == 11384902857353246396
}

// Helpers that several modules' tests share.
import io
import ./index { Index }
import ./pages { Part }

pub const classics: [u8] = embed "../demo/classics.txt"

// Saves a file, named "part", that has just these bytes in sealed pages.
pub fn save_part(bytes: [u8]) -> (io.File, Part) {
  sealed = pages.seal(copy bytes)
  io.save("part", sealed.pages)
  page_count = u32(sealed.pages.size / pages.page_size)
  (io.open("part"), Part { first_page: 0, page_count, stamp: sealed.stamp })
}

// A none stands for a term that overflows. It's written as 2^64, which would wrap to 0.
pub fn terms_text(terms: [Int?]) -> Text {
  terms.map(term => term.map(value => "{value}") else "18446744073709551616").join(",")
}

// A collection whose sequences are named s0, s1 and so on.
pub fn collection_text(sequences: [List<Int?>]) -> Text {
  List.filled_by(sequences.size, number => "s{number}: {terms_text(sequences[number])}").join("\n")
}

// Saves a file named "index". With a `batch_size` of 0, each line is a segment.
pub fn save_index(collection: [u8], batch_size: Size) {
  io.save("collection", collection)
  _ = index.build("collection", "index", batch_size)
}

pub fn open_index() -> Index { index.open(io.open("index"), :third) }

// Damages the saved index, among the records of its first segment.
pub fn flip_bit_in_records(position: u16, bit: u8) {
  segment = open_index().segments[0]
  var bytes = io.read("index")
  start = Int(segment.part.first_page) * pages.page_size
  bytes[start + Int(position) % segment.layout.records.directory_at] ^= 1 << (bit % 8)
  io.save("index", bytes)
}

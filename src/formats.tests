import system { FakeDisk }
import ./first_format/writer
import ./index_file { Problem }
import ./plain_collection

with Fs, Disk, FileInfo, FileControl = FakeDisk.new()

fn save_first_format() {
  writer.save("old", plain_collection.parse("a 1 2 4 9223372036854775808"))
}

test "an index in the first format reports its overflows" {
  save_first_format()
  expect find(io.open("old"), [1, 2, 4]).overflow_count == 1
}

test "a flipped bit in the first format's mark or number is noticed" {
  save_first_format()
  (at, bit) = (each(0..8), each(0..8))
  Fs.files["old"][at] ^= 1 << bit
  match (at, Fs.files["old"][7]) {
    (0..=6, _) => { expect find(io.open("old"), [1]) fails Problem.not_index }
    (_, 3) => { expect find(io.open("old"), [1]) fails Problem.damaged }
    else => {
      expect find(io.open("old"), [1]) fails Problem.unknown_format
    }
  }
}

import splitmix
import system { FakeDisk }
import ../index_file
import ./writer

with Fs, Disk, FileInfo, FileControl = FakeDisk.new()

fn save_numbers(columns: [List<u64>]) {
  writer.save_columns("file", columns.map(numbers => writer.pack(numbers, n => n)))
}

fn load_numbers(column_count: u8) -> List<List<u64>> {
  var reader = open(io.open("file"), column_count)
  List.filled_by(column_count, column => {
    List.filled_by(reader.row_count(column), row => reader.get(column, row))
  })
}

fn sample(size: Size, seed: Int = 0) -> List<u64> {
  List.filled_by(size, row => splitmix.mix(u64(seed + row)))
}

test "columns read back" (columns: [List<u64>; 3]) {
  save_numbers(columns)
  expect load_numbers(3) == columns
}

test "a column may end just before, at or just after the end of a page" {
  columns = [sample(each(507..=509))]
  save_numbers(columns)
  expect load_numbers(1) == columns
}

test "a row past the end of its column is refused" {
  save_numbers([[1], [2]])
  var reader = open(io.open("file"), 2)
  expect reader.get(0, each(-1, 1)) fails index_file.Problem.damaged
}

test "a flipped bit is noticed" (position: u16, bit: u8) {
  save_numbers([sample(1200)])
  at = Int(position) % Fs.files["file"].size
  Fs.files["file"][at] ^= 1 << (bit % 8)
  expect load_numbers(1) fails index_file.Problem.damaged
}

test "a file of the wrong size is noticed" {
  save_numbers([sample(1200)])
  io.open_to_write("file").resize(each(8, 4095, 4096, 8192, 12287, 12289, 16384))
  expect open(io.open("file"), 1) fails index_file.Problem.damaged
}

test "an intact page from elsewhere is noticed" {
  save_numbers([sample(1200, seed: 1)])
  other = io.read("file")
  save_numbers([sample(1200)])
  own = io.read("file")
  io.open_to_write("file")
    .write_at(4096, if each(true, false) { other[4096..8192] } else { own[8192..] })
  expect load_numbers(1) fails index_file.Problem.damaged
}

test "only an index or an empty file may be replaced" {
  expect index_file.is_replaceable("file")
  save_numbers([[1]])
  expect index_file.is_replaceable("file")
  for text in ["", "a 1", "primes 2 3 5 7"] {
    io.save("file", text)
    expect index_file.is_replaceable("file") == text.is_empty()
  }
}

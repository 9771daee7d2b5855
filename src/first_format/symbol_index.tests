import io
import system { FakeDisk }
import ./writer { batch_size }

with Fs, Disk, FileInfo, FileControl = FakeDisk.new()

type Letter = Int where 0 <= it <= 2
type Pattern = List<Letter> where 1 <= it.size <= 3

const saved = Saved { first_column: 0 }

fn symbol(number: Int) -> Ratio { Ratio.reduce(number, 1) }

fn open_row(row: [Ratio?]) -> Reader {
  writer.save_columns("file", writer.symbol_columns(row.size, place => row[place]))
  column_file.open(io.open("file"), u8(column_count))
}

test "a search finds what a scan does" (letters: List<Letter?>, wanted: Pattern) {
  row = letters.map(letter => letter.map(each => symbol(each))) + [none]
  pattern = wanted.map(each => symbol(each))
  scanned = List.filled_by(row.size, place => u32(place)).filter(place => {
    pattern.size.all_below(step => row[place + step] == pattern[step])
  })

  var file = open_row(row)
  expect saved.find(edit file, pattern) == scanned
  expect List.filled_by(row.size, place => saved.symbol_at(edit file, place)) == row
}

test "a pattern may span two batches" {
  var file = open_row(List.filled_by(batch_size + 1, place => some(symbol(place))) + [none])
  expect saved.find(edit file, [symbol(batch_size - 1), symbol(batch_size)]) == [batch_size - 1]
}

// A searchable row of symbols and gaps: a dictionary, the row as codes, and its suffix array. An
// index file has one for the terms, and one for the ratios of their differences.
import ./column_file { Reader }
import ./dictionary { gap }
import ../ratio { Ratio }
import ../index_file

const codes_column = dictionary.column_count
const suffixes_column = codes_column + 1
pub const column_count = suffixes_column + 1

// A symbol index in a file.
pub data Saved { first_column: Int }

// Returns every place where `pattern` begins, in increasing order.
pub fn Saved.find(self, edit file: Reader, pattern: [Ratio]) -> List<u32> {
  require pattern.size > 0

  var codes = List<u32>()
  for symbol in pattern {
    codes.push(@dictionary().code(edit file, symbol) else return [])
  }

  ranks = Int(file.row_count(@first_column + suffixes_column))
  first = ranks.partition_point(rank => @compare(edit file, rank, codes) < 0)
  count = (ranks - first).partition_point(at => @compare(edit file, first + at, codes) == 0)
  var places = List.filled_by(count, at => @place(edit file, first + at))
  places.sort_by_int(place => place)
  places
}

// Returns none for a gap.
pub fn Saved.symbol_at(self, edit file: Reader, place: Int) -> Ratio? {
  code = @code_at(edit file, place)
  if code == gap { none } else { @dictionary().symbol(edit file, code) }
}

// Returns 0 if the suffix begins with `codes`, and otherwise the sign says which way it sorts. The
// row ends with a gap, so the comparison stops before it runs out.
fn Saved.compare(self, edit file: Reader, rank: Int, codes: [u32]) -> Int {
  place = @place(edit file, rank)
  for step, wanted in codes {
    found = @code_at(edit file, place + step)
    if found != wanted { return Int(found) - wanted }
  }

  0
}

fn Saved.dictionary(self) -> dictionary.Saved { dictionary.Saved { first_column: @first_column } }

fn Saved.code_at(self, edit file: Reader, place: Int) -> u32 {
  u32.of(file.get(@first_column + codes_column, place)) else fail index_file.Problem.damaged
}

fn Saved.place(self, edit file: Reader, rank: Int) -> u32 {
  u32.of(file.get(@first_column + suffixes_column, rank)) else fail index_file.Problem.damaged
}

// Reads an index in the first format, which only the tests still write. It has a catalog of the
// sequences, an index of their terms, and an index of the ratios of their differences. Both indexes
// use the collection's places, and the ratio at a place is that of the three terms that begin
// there.
import io
import ./column_file { Reader }
import ../ratio { Ratio }
import ./symbol_index
import ../ranking
import ../index_file

// The catalog's columns. Sequence s has the places `starts[s]..starts[s + 1]`, including the gap
// after it, and `name_starts` divides `name_bytes` in the same way.
pub type Catalog = starts | name_starts | name_bytes | overflow_count

const term_index = symbol_index.Saved { first_column: Catalog.all.size }

const ratio_index = symbol_index.Saved {
  first_column: Catalog.all.size + symbol_index.column_count,
}

const column_count = Catalog.all.size + 2 * symbol_index.column_count

pub type Index { file: Reader }

pub fn open(take file: io.File) -> Index {
  Index { file: column_file.open(file, u8(column_count)) }
}

// Returns every place where exactly these terms begin, in increasing order.
pub fn Index.find_terms(edit self, terms: [Int]) -> List<u32> {
  require terms.size > 0

  term_index.find(edit @file, terms.map(term => Ratio.of_term(term)))
}

// Returns every place where terms with the same ratios begin, in increasing order.
pub fn Index.find_ratios(edit self, terms: [Int]) -> List<u32> {
  require terms.size >= ranking.terms_per_ratio

  ratios = List.filled_by(
    terms.size - 2,
    at => Ratio.of_differences(terms[at], terms[at + 1], terms[at + 2]),
  )
  ratio_index.find(edit @file, ratios)
}

// Reads a term of something that was found. Only a damaged index could have found a gap.
pub fn Index.term(edit self, place: Int) -> Int {
  term_index.symbol_at(edit @file, place)?.to_term() else fail index_file.Problem.damaged
}

// Says where the `size` terms that were found at `place` belong, and checks that they end before
// their sequence does.
pub fn Index.locate(edit self, place: u32, size: Size) -> ranking.Location {
  rows = Int(@file.row_count(Int(Catalog.starts)))
  sequence = rows.partition_point(row => @catalog(:starts, row) <= place) - 1
  if place + size >= @catalog(:starts, sequence + 1) { fail index_file.Problem.damaged }
  skipped = place - @catalog(:starts, sequence)
  ranking.Location { sequence: u32(sequence), skipped }
}

pub fn Index.name(edit self, sequence: Int) -> Text {
  var bytes = List<u8>()
  for row in @catalog(:name_starts, sequence)..@catalog(:name_starts, sequence + 1) {
    bytes.push(u8.of(@catalog(:name_bytes, row)) else fail index_file.Problem.damaged)
  }

  bytes.into_text() else fail index_file.Problem.damaged
}

// How many of the collection's terms overflowed, and so can't be found.
pub fn Index.overflow_count(edit self) -> Int { @catalog(:overflow_count, 0) }

fn Index.catalog(edit self, column: Catalog, row: Int) -> u32 {
  u32.of(@file.get(Int(column), row)) else fail index_file.Problem.damaged
}

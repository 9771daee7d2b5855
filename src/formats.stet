// Which formats of the index each command opens, and all that a command does differently for one.
//
//   Format  Its reader      `find`  `near`   `show`
//   first   first_format/   opens   refuses  refuses
//   second  index.stet      opens   opens    opens, with vaguer warnings
//   third   index.stet      opens   opens    opens
//
// The second format brought in segments. The third, which `index` writes, only adds a record that
// marks where a sequence ends in overflows.
import io
import ./first_format/index as first_index
import ./first_format/search as first_search
import ./index { Index }
import ./index_file { Format }
import ./report { Report }
import ./search

pub data Answer { matches: Report, overflow_count: Int }

// Searches an index in any format, for `find`.
pub fn find(take file: io.File, query: [Int]) -> Answer {
  format = Format.of(file)
  match format {
    :first => {
      var source = first_index.open(file)
      matches = first_search.find_with_names(edit source, query)
      Answer { matches, overflow_count: source.overflow_count() }
    }
    :second | :third => {
      source = index.open(file, format)
      Answer { matches: search.find(source, query), overflow_count: source.overflow_count }
    }
  }
}

// The commands that read whole sequences, and so need an index with segments.
pub table Command | verb: Str {
  near            | "search"
  show            | "read"
}

pub data TooOld { command: Command }

pub TooOld is Shown {
  fn text(self) -> LogLine {
    "`{@command.name}` can't {@command.verb} an index in the first format, so index again"
  }
}

pub fn open_for(command: Command, take file: io.File) -> Index {
  format = Format.of(file)
  match format {
    :first => fail TooOld { command }
    :second | :third => index.open(file, format)
  }
}

// How many overflows may follow what the index has of a sequence, which is empty for an unknown
// name. The second format has no trace of those at a sequence's end, but for their part in the
// count.
pub fn unmarked_overflows(source: Index, sequence: [Int?]) -> Int {
  if source.format is :second and not sequence.is_empty() { source.overflow_count } else { 0 }
}

// Reads the sequence that has a given name. The index has no table of names, so this goes through
// each segment's records in turn.
import io
import ./index { Index, Segment }
import ./pages { Window }
import ./records

// Returns the sequence's terms, with none for each overflow before the last of them. The list is
// empty if no sequence has the name, or if it has no terms in the index.
pub fn find(source: Index, name: [u8]) -> List<Int?> {
  claim never uses files except [files.read]

  for segment in source.segments {
    if search_segment(source.file, segment, name) is some(terms) { return terms }
  }

  []
}

fn search_segment(file: io.File, segment: Segment, name: [u8]) -> List<Int?>? {
  var window = Window.new(segment.part)
  all = segment.layout.records.read_all(file, edit window)
  for runs in all.chunks_by(record => record.sequence) {
    if runs[0].is_named(file, edit window, name) {
      return records.read_sequence(file, edit window, runs)
    }
  }

  none
}

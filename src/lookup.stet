// Reads the sequence that has a given name. The index has no table of names, so this goes through
// each segment's records in turn.
import io
import ./index { Index, Segment }
import ./pages { Window }
import ./records { Record, is_from_sequence }

// Whether each of the terms is stored at its place in one sequence, which has just this name.
spec fn is_from_named(terms: [Int?], name: [u8], bytes: [u8]) -> Bool {
  any named: Record {
    named.is_in(bytes)
      and named.has_name(bytes, name)
      and is_from_sequence(terms, named.sequence, bytes)
  }
}

// Returns the sequence's terms, with none for each overflow that the index has a place for. The
// list is empty if no sequence has the name.
pub fn find(source: Index, name: [u8]) -> List<Int?> {
  claim never uses files except [files.read]
  claim every contents: List<u8> {
    if succeeds and io.holds(source.file.name, contents) {
      result.is_empty() or any segment in source.segments {
        is_from_named(result, name, segment.part.bytes_in(contents))
      }
    }
  }

  for segment in source.segments {
    if search_segment(source.file, segment, name) is some(terms) { return terms }
  }

  []
}

fn search_segment(file: io.File, segment: Segment, name: [u8]) -> List<Int?>? {
  claim every contents: List<u8> {
    if succeeds and io.holds(file.name, contents) and result is some(terms) {
      is_from_named(terms, name, segment.part.bytes_in(contents))
    }
  }

  var window = Window.new(segment.part)
  all = segment.layout.records.read_all(file, edit window)
  for runs in all.chunks_by(record => record.sequence) {
    invariant window.part == segment.part
    invariant every contents: List<u8> {
      if io.holds(file.name, contents) { window.shows(contents) }
    }

    if runs[0].is_named(file, edit window, name) {
      return records.read_sequence(file, edit window, runs)
    }
  }

  none
}

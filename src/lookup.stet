// Reads the sequence that has a given name. The index has no table of names, so this goes through
// each segment's sequences in turn.
import io
import ./index { Index, Segment }
import ./records { Record }
import ./sequences { Walk, is_from_sequence }

// Whether each of the terms is stored at its place in one sequence, which has just this name.
spec fn is_from_named(terms: [Int?], name: [u8], bytes: [u8]) -> Bool {
  any named: Record {
    named.is_in(bytes)
      and named.has_name(bytes, name)
      and is_from_sequence(terms, named.sequence, bytes)
  }
}

// Returns the sequence's terms, with none for each overflow that the index has a place for. The
// list is empty if no sequence has the name.
pub fn find(source: Index, name: [u8]) -> List<Int?> {
  claim never uses files except [files.read]
  claim every contents: List<u8> {
    if succeeds and io.holds(source.file.name, contents) {
      result.is_empty() or any segment in source.segments {
        is_from_named(result, name, segment.part.bytes_in(contents))
      }
    }
  }

  for segment in source.segments {
    if search_segment(source.file, segment, name) is some(terms) { return terms }
  }

  []
}

fn search_segment(file: io.File, segment: Segment, name: [u8]) -> List<Int?>? {
  claim every contents: List<u8> {
    if succeeds and io.holds(file.name, contents) and result is some(terms) {
      is_from_named(terms, name, segment.part.bytes_in(contents))
    }
  }

  var walk = Walk.new(file, segment)
  while walk.advance() {
    invariant walk.is_in(file, segment)

    if walk.is_named(file, name) { return walk.read_terms(file) }
  }

  none
}

// Walks through a segment's sequences, for the commands that read them whole.
import io
import ./directory
import ./index { Segment }
import ./index_file { Problem }
import ./pages { Window }
import ./records { Record, read_record }

// The sequence that the walk has come to is made of `records[from..to]`.
pub type Walk { window: Window, records: List<Record>, from: Size = 0, to: Size = 0 }
  claim @from <= @to <= @records.size
  claim every at in @from..@to { @records[at].sequence == @records[@from].sequence }

// Whether all that the walk has read is the segment's, if nothing has changed the file.
pub spec fn Walk.is_in(self, file: io.File, segment: Segment) -> Bool {
  @window.part == segment.part and every contents: List<u8> {
    if io.holds(file.name, contents) {
      @window.shows(contents)
        and every record in @records { record.is_in(segment.part.bytes_in(contents)) }
    }
  }
}

// Begins before the first sequence.
pub fn Walk.new(file: io.File, segment: Segment) -> Walk {
  var window = Window.new(segment.part)
  all = read_records(file, edit window, segment.layout.records)
  Walk { window, records: all }
}

// Returns false if there are no more sequences.
pub inline fn Walk.advance(edit self) -> Bool {
  first = @records.get(@to) else return false
  rest = @records[@to..]
  count = rest.find_where(record => record.sequence != first.sequence) else rest.size
  (@from, @to) = (@to, @to + count)
  true
}

// The sequence's number, which counts from the segment's first.
pub fn Walk.number(self) -> u32 { @records[@from].sequence }

pub inline fn Walk.is_named(edit self, file: io.File, name: [u8]) -> Bool {
  @records[@from].is_named(file, edit @window, name)
}

pub inline fn Walk.read_name(edit self, file: io.File) -> Text {
  @records[@from].read_name(file, edit @window)
}

// Has none for each overflow.
pub inline fn Walk.read_terms(edit self, file: io.File) -> List<Int?> {
  rebuild(file, edit @window, @records[@from..@to])
}

// Reads every record into the window, and lists them. A sequence's come together, and in order.
fn read_records(file: io.File, edit window: Window, saved: directory.Saved) -> List<Record> {
  claim window.part == old window.part
  claim every contents: List<u8> {
    if succeeds and io.holds(file.name, contents) and (old window).shows(contents) {
      window.shows(contents)
        and every record in result { record.is_in(window.part.bytes_in(contents)) }
    }
  }

  window.cover(file, 0, saved.directory_at)
  var all = List<Record>(), place = 0, at: Size = 0
  while place < saved.place_count {
    record = read_record(file, edit window, at)
    all.push(record)
    (place, at) = (place + record.term_count + 1, record.end())
  }

  all
}

// Whether the sequence has each record's terms in their places, and no others.
spec fn is_made_of(sequence: [Int?], records: [Record], bytes: [u8]) -> Bool {
  (every record in records {
    record.skipped + record.term_count <= sequence.size
      and every n, term in record.terms(bytes, 0, record.term_count) {
        sequence[record.skipped + n] == term
      }
  })
    and every at, term in sequence {
      term is none or any record in records { 0 <= at - record.skipped < record.term_count }
    }
}

// Whether each of the terms is stored at its place in a record of this sequence.
pub spec fn is_from_sequence(terms: [Int?], sequence: Int, bytes: [u8]) -> Bool {
  every at, term in terms {
    term is none or any record: Record {
      record.is_in(bytes)
        and record.sequence == sequence
        and record.terms(bytes, 0, record.term_count).get(at - record.skipped) == term
    }
  }
}

// Puts a sequence together from its records, with none for each overflow.
fn rebuild(file: io.File, edit window: Window, records: [Record]) -> List<Int?> {
  // Nothing is taken from a neighbor.
  proved require every record in records { record.sequence == records[0].sequence }
  claim window.part == old window.part
  claim every contents: List<u8> {
    if succeeds and io.holds(file.name, contents) and (old window).shows(contents) {
      window.shows(contents) and is_made_of(result, records, window.part.bytes_in(contents))
    }
  }

  var sequence = List<Int?>()
  for record in records {
    if record.skipped < sequence.size { fail Problem.damaged }
    var terms = List.filled(record.term_count, 0)
    if not terms.is_empty() { record.read_terms(file, edit window, 0, edit terms) }
    sequence.grow_to(record.skipped, none)
    sequence.append(terms.map(term => some(term)))
  }

  sequence
}

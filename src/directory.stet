// Leads from a place to its record. A segment's records are laid end to end, and a *place* is an
// index into that row of terms. Each record is followed by a *gap*, a place with no term.
import io
import ./bit_fields { Width }
import ./index_file { Problem }
import ./pages { Part, Window, max_read_size }
import ./records { Record, max_header_size, read_record }

// The directory has a row for each `stride` places, with the first place and the offset of the
// record that the row's own first place is in. A last row has the end of the records.
const stride = 128

// Records in a file. They begin their part, and their directory follows them.
pub data Saved { place_count: u32, directory_at: Size }

fn Saved.row_width(self) -> Width { bit_fields.width_for(u64(max(@place_count, @directory_at))) }

pub fn max_byte_count(place_count: Size) -> Int {
  max_header_size + 16 * (place_count / stride + 2)
}

pub type Builder { rows: List<u64> = [], place: Int = 0 }

pub fn Builder.new() -> Builder { Builder {} }

// Adds the next record, which is at the offset `at`.
pub inline fn Builder.add(edit self, record: Record, at: Size) {
  next_place = @place + record.term_count + 1
  while @rows.size / 2 * stride < next_place { @rows.extend([u64(@place), u64(at)]) }
  @place = next_place
}

// `out` has to end with the records.
pub inline fn Builder.write(take self, edit out: List<u8>) -> Saved {
  @rows.extend([u64(@place), u64(out.size)])
  out.grow_by(max_header_size, 0)  // A reader asks for this much, even of the last record.
  saved = Saved { place_count: u32(@place), directory_at: out.size }
  bit_fields.append(edit out, @rows, saved.row_width(), number => number)
  saved
}

// Walks through the records. The next one has the first place `start`, and the offset `at`.
pub type Reader { directory: Window, pub records: Window, start: Int = 0, at: Size = 0 }

pub fn Reader.new(part: Part) -> Reader {
  Reader { directory: Window.new(part), records: Window.new(part) }
}

pub fn Reader.move_to(edit self, part: Part) {
  @directory.move_to(part)
  @records.move_to(part)
}

// One read costs about as much as copying and checking this many more bytes.
const bytes_per_read = 3000

// Begins a walk to the records that have `places`, which are in increasing order.
pub inline fn Saved.begin_walk(self, file: io.File, edit reader: Reader, places: [u32]) {
  claim identical(reader.records, old reader.records)

  (reader.start, reader.at) = (0, 0)
  last = places.last() else return
  if last >= @place_count { fail Problem.damaged }
  from = @directory_at + Int(places[0] / stride) * 2 * @row_width() / 8
  to = @directory_at + bit_fields.byte_count((last / stride + 2) * 2, @row_width())
  if to - from < places.size * bytes_per_read { reader.directory.cover(file, from, to) }
}

// A record that a walk has come to. `start` is its own first place, and it has `place_count` of the
// places that were asked for.
pub data Stop { record: Record, start: Int, place_count: Size }

// Walks on to the record that has the first of the places that are left.
pub inline fn Saved.next_record(self, file: io.File, edit reader: Reader, places: [u32]) -> Stop {
  claim reader.records.part == old reader.records.part
  claim if succeeds { 0 < result.place_count <= places.size }
  claim every contents: List<u8> {
    if succeeds and io.holds(file.name, contents) and (old reader.records).shows(contents) {
      reader.records.shows(contents) and result.record.is_in(reader.records.part.bytes_in(contents))
    }
  }

  edit directory = reader.directory
  edit window = reader.records
  var start = reader.start, at = reader.at
  if places[0] - start >= stride {
    start = @row_place(file, edit directory, places[0] / stride)
    at = @row_offset(file, edit directory, places[0] / stride)
    if start > places[0] { fail Problem.damaged }
  }

  if not window.has(at, at + max_header_size) {
    window.cover(file, at, @read_ahead(file, edit directory, at, places))
  }

  loop {
    invariant every contents: List<u8> {
      if io.holds(file.name, contents) and (old reader.records).shows(contents) {
        window.shows(contents)
      }
    }

    record = read_record(file, edit window, at)
    end = start + record.term_count + 1
    if places[0] < end {
      (reader.start, reader.at) = (end, record.end())
      place_count = places.find_where(place => place >= end) else places.size
      return Stop { record, start, place_count }
    }

    (start, at) = (end, record.end())
  }
}

// Says where to end a read from `at`, so as to take in the places that are close together.
fn Saved.read_ahead(self, file: io.File, edit directory: Window, at: Size, places: [u32]) -> Int {
  var end = at, next_row = 0
  for place in places {
    row = Int(place / stride)
    if row < next_row { continue }
    if row > next_row and @row_offset(file, edit directory, row) - end > bytes_per_read { break }
    next_row = row + 1
    end = max(end, @row_offset(file, edit directory, next_row))
    if end - at >= max_read_size { break }
  }

  // The record at `end` may hold one of the places, and is seldom longer than this.
  min(min(end, at + max_read_size) + 200, @directory_at)
}

inline fn Saved.row_place(self, file: io.File, edit directory: Window, row: Int) -> Size {
  Size.of(directory.field(file, @directory_at, 2 * row, @row_width())) else fail Problem.damaged
}

inline fn Saved.row_offset(self, file: io.File, edit directory: Window, row: Int) -> Size {
  Size.of(directory.field(file, @directory_at, 2 * row + 1, @row_width())) else fail Problem.damaged
}

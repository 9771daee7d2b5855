// The names and terms of a segment's sequences. A *record* holds a run of terms with no overflow in
// it, which is usually a whole sequence, each packed in as many bits as the largest needs. If a
// sequence ends in an overflow, its last record has no terms, and only marks where it ends.
//
// The records are laid end to end, and a *place* is an index into that row. Each is followed by a
// *gap*, a place with no term. The narrowest records come first, so a query that matches all over
// the sequences of small numbers reads just those.
//
// A record begins with five varints, in the order that `Record.parse` reads them, and a byte for
// its packing. Then comes the name, unless an earlier record has it, and then the terms.
part proofs/records

import io
import leb128
import cpu/simd512
import ./bit_fields { Width }
import ./index_file { Problem }
import ./names { Names }
import ./packing { Packing, copied_terms }
import ./pages { Part, Window, max_read_size }
import ./term_row { TermRow }
import ./terms { Term }

const max_header_size = 5 * leb128.max_size + 1

pub data Record {
  term_count: u32,
  sequence: u32,  // Counts from the segment's first.
  skipped: u32,   // How many of the sequence's terms come before these.
  name_at: Size,
  name_size: Size,
  terms_at: Size,
  packing: Packing,
}

// What a record begins with. `back_to_name` is 0 if the name comes next.
type Header {
  term_count: u32,
  sequence: u32,
  skipped: u32,
  name_size: Size,
  back_to_name: Size,
  packing: Packing,
}

spec fn Header.encoding(self) -> [u8] {
  leb128.encoding(@term_count)
    + leb128.encoding(@sequence)
    + leb128.encoding(@skipped)
    + leb128.encoding(@name_size)
    + leb128.encoding(@back_to_name)
    + [@packing.to_byte()]
}

inline fn Header.write(self, edit out: List<u8>) {
  claim out == old out + @encoding()

  leb128.put(edit out, @term_count)
  leb128.put(edit out, @sequence)
  leb128.put(edit out, @skipped)
  leb128.put(edit out, u64(@name_size))
  leb128.put(edit out, u64(@back_to_name))
  out.push(@packing.to_byte())
}

// Also returns the header's size.
inline fn Header.read(bytes: [u8]) -> (Header, Size) {
  // A header reads back as it was written.
  claim every header: Header {
    if appears_at(bytes, header.encoding(), 0) {
      succeeds and result.0 == header and result.1 == header.encoding().size
    }
  }

  proof headers_split(bytes)
  var used = 0
  term_count = u32.of(read_size(bytes, edit used)) else fail Problem.damaged
  sequence = u32.of(read_size(bytes, edit used)) else fail Problem.damaged
  skipped = u32.of(read_size(bytes, edit used)) else fail Problem.damaged
  name_size = read_size(bytes, edit used)
  back_to_name = read_size(bytes, edit used)
  byte = bytes.get(used) else fail Problem.damaged
  packing = Packing.from_byte(byte) else fail Problem.damaged
  (Header { term_count, sequence, skipped, name_size, back_to_name, packing }, used + 1)
}

// `bytes` begins at the offset `at`.
inline fn Record.parse(bytes: [u8], at: Size) -> Record {
  (header, size) = Header.read(bytes)
  Header { term_count, sequence, skipped, name_size, back_to_name, packing } = header
  end = at + size
  (name, terms) = if back_to_name == 0 { (end, end + name_size) } else { (at - back_to_name, end) }
  Record {
    term_count,
    sequence,
    skipped,
    name_at: Size.of(name) else fail Problem.damaged,
    name_size,
    terms_at: Size.of(terms) else fail Problem.damaged,
    packing,
  }
}

inline fn read_size(bytes: [u8], edit at: Int) -> Size {
  claim every number: Size {
    if appears_at(bytes, leb128.encoding(number), old at) {
      succeeds and result == number and at == old at + leb128.encoding(number).size
    }
  }

  if bytes.get(at) is some(byte) and byte < 0x80 {
    at += 1
    return byte
  }

  Size.of(leb128.read(bytes, edit at) else fail Problem.damaged) else fail Problem.damaged
}

fn Record.end(self) -> Size {
  @terms_at + bit_fields.byte_count(@term_count, @packing.width)
}

// `count` of the record's terms, from the `first`. The bytes are those that its offsets count in.
pub spec fn Record.terms(self, bytes: [u8], first: Int, count: Int) -> [Int] {
  @packing.terms(bytes, 8 * @terms_at + first * @packing.width, count)
}

// Returns where the name is.
inline fn put_record(edit out: List<u8>, header: Header, name: [u8], terms: [Int]) -> Int {
  proved require header.term_count == terms.size, header.packing.can_hold(terms)
  proved require header.name_size == name.size, header.back_to_name <= out.size

  // A record reads back with the same terms, at the same place in the same sequence.
  claim (old out).is_prefix_of(out)
  claim {
    record = Record.parse(out[old out.size..], old out.size)
    record.terms(out, 0, record.term_count) == terms
      and (record.sequence, record.skipped) == (header.sequence, header.skipped)
      and (record.name_at, record.name_size, record.end()) == (result, name.size, out.size)
  }

  claim if header.back_to_name == 0 { appears_at(out, name, result) }

  start = out.size
  header.write(edit out)
  name_at = if header.back_to_name == 0 { out.size } else { start - header.back_to_name }
  if header.back_to_name == 0 { out.extend(name) }
  header.packing.pack(terms, edit out)
  prove appears_at(out[start..], header.encoding(), 0)
  name_at
}

// Records in memory, with a list of bytes for each width.
pub type Records { by_width: List<List<u8>>, pub readonly place_count: Size = 0 }

pub fn Records.new() -> Records { Records { by_width: List.filled(64, List<u8>()) } }

pub fn Records.max_byte_count(self) -> Int {
  @by_width.sum(bytes => bytes.size) + max_header_size + 16 * (@place_count / stride + 2)
}

pub simd fn Records.add(edit self, sequence: Size, name: [u8], row: TermRow) {
  // Each record has the row's terms from the place that its header gives.
  claim before put_record(_, header, _, run) {
    header.sequence == sequence and every at, term in run {
      row.terms().get(header.skipped + at) == some(some(Term.value(term)))
    }
  }

  // The records say where the sequence ends, even if that's in an overflow.
  claim row.terms().is_empty() or any put_record(_, header, _, run) returned _ {
    header.skipped + run.size == row.terms().size
  }

  packing = Packing.narrowest_for(row.values())
  edit out = @by_width[packing.width - 1]
  var name_at: Int? = none
  for run in 0..=row.overflows.size {
    (start, terms) = row.run(run)
    marks_end = run > 0 and run == row.overflows.size
    if terms.is_empty() and not marks_end { continue }

    header = Header {
      term_count: u32(terms.size),
      sequence: u32(sequence),
      skipped: u32(start),
      name_size: name.size,
      back_to_name: out.size - (name_at else out.size),
      packing,
    }

    name_at = put_record(edit out, header, name, terms)
    @place_count += terms.size + 1
  }
}

// The directory has a row for each `stride` places, with the first place and the offset of the
// record that the row's own first place is in. A last row has the end of the records.
const stride = 128

// Records in a file. They begin their part, and their directory follows them.
pub data Saved { place_count: u32, directory_at: Size }

fn Saved.row_width(self) -> Width { bit_fields.width_for(u64(max(@place_count, @directory_at))) }

// Also passes each record's terms to `visit`, in the order of their places.
pub simd fn Records.write(take self, edit out: List<u8>, visit: fn([Int])) -> Saved {
  require out.is_empty()

  simd512.enable()  // `visit` is compiled into this function, and has loops that gain from it.

  var directory = List<u64>(), terms = List<Int>(), place = 0
  for bytes in @by_width {
    var at: Size = out.size
    out.extend(bytes)
    end = out.size
    out.grow_by(8, 0)
    while at < end {
      record = Record.parse(out[at..], at) catch _ { panic("`add` wrote this record") }
      terms.grow_to(record.term_count, 0)
      record.packing.unpack(out[record.terms_at..], 0, edit terms[..record.term_count])
      visit(terms[..record.term_count])

      next_place = place + record.term_count + 1
      while directory.size / 2 * stride < next_place { directory.extend([u64(place), u64(at)]) }
      (place, at) = (next_place, record.end())
    }

    out.truncate(end)
  }

  directory.extend([u64(place), u64(out.size)])
  out.grow_by(max_header_size, 0)  // A reader asks for this much, even of the last record.
  saved = Saved { place_count: u32(place), directory_at: out.size }
  bit_fields.append(edit out, directory, saved.row_width(), number => number)
  saved
}

// Walks through the records. The next one has the first place `start`, and the offset `at`.
pub type Reader { directory: Window, pub records: Window, start: Int = 0, at: Size = 0 }

pub fn Reader.new(part: Part) -> Reader {
  Reader { directory: Window.new(part), records: Window.new(part) }
}

pub fn Reader.move_to(edit self, part: Part) {
  @directory.move_to(part)
  @records.move_to(part)
}

// One read costs about as much as copying and checking this many more bytes.
const bytes_per_read = 3000

// Begins a walk to the records that have `places`, which are in increasing order.
pub inline fn Saved.begin_walk(self, file: io.File, edit reader: Reader, places: [u32]) {
  claim identical(reader.records, old reader.records)

  (reader.start, reader.at) = (0, 0)
  last = places.last() else return
  if last >= @place_count { fail Problem.damaged }
  from = @directory_at + Int(places[0] / stride) * 2 * @row_width() / 8
  to = @directory_at + bit_fields.byte_count((last / stride + 2) * 2, @row_width())
  if to - from < places.size * bytes_per_read { reader.directory.cover(file, from, to) }
}

// Walks on to the record that has the first of the places that are left. Returns it, its own first
// place, and how many of the places it has.
pub inline fn Saved.next_record(
  self,
  file: io.File,
  edit reader: Reader,
  places: [u32],
) -> (Record, Int, Size) {
  claim reader.records.part == old reader.records.part
  claim if succeeds { 0 < result.2 <= places.size }
  claim every contents: List<u8> {
    if succeeds and io.holds(file.name, contents) and (old reader.records).shows(contents) {
      reader.records.shows(contents) and result.0.is_in(reader.records.part.bytes_in(contents))
    }
  }

  edit directory = reader.directory
  edit window = reader.records
  var start = reader.start, at = reader.at
  if places[0] - start >= stride {
    start = @row_place(file, edit directory, places[0] / stride)
    at = @row_offset(file, edit directory, places[0] / stride)
    if start > places[0] { fail Problem.damaged }
  }

  if not window.has(at, at + max_header_size) {
    window.cover(file, at, @read_ahead(file, edit directory, at, places))
  }

  loop {
    invariant every contents: List<u8> {
      if io.holds(file.name, contents) and (old reader.records).shows(contents) {
        window.shows(contents)
      }
    }

    record = read_record(file, edit window, at)
    end = start + record.term_count + 1
    if places[0] < end {
      (reader.start, reader.at) = (end, record.end())
      return (record, start, places.find_where(place => place >= end) else places.size)
    }

    (start, at) = (end, record.end())
  }
}

// Whether some header in a part's bytes describes this record.
pub spec fn Record.is_in(self, bytes: [u8]) -> Bool {
  opaque
  any at: Size {
    at + max_header_size <= bytes.size
      and Record.parse(bytes[at..at + max_header_size], at) returns record
      and record == self
  }
}

inline fn read_record(file: io.File, edit window: Window, at: Size) -> Record {
  claim window.part == old window.part
  claim every contents: List<u8> {
    if succeeds and io.holds(file.name, contents) and (old window).shows(contents) {
      window.shows(contents) and result.is_in(window.part.bytes_in(contents))
    }
  }

  window.cover(file, at, at + max_header_size)
  Record.parse(window.from(at)[..max_header_size], at)
}

// Reads every record into the window, and lists them. A sequence's come together, and in order.
pub fn Saved.read_all(self, file: io.File, edit window: Window) -> List<Record> {
  claim window.part == old window.part
  claim every contents: List<u8> {
    if succeeds and io.holds(file.name, contents) and (old window).shows(contents) {
      window.shows(contents)
        and every record in result { record.is_in(window.part.bytes_in(contents)) }
    }
  }

  window.cover(file, 0, @directory_at)
  var all = List<Record>(), place = 0, at: Size = 0
  while place < @place_count {
    record = read_record(file, edit window, at)
    all.push(record)
    (place, at) = (place + record.term_count + 1, record.end())
  }

  all
}

// Says where to end a read from `at`, so as to take in the places that are close together.
fn Saved.read_ahead(self, file: io.File, edit directory: Window, at: Size, places: [u32]) -> Int {
  var end = at, next_row = 0
  for place in places {
    row = Int(place / stride)
    if row < next_row { continue }
    if row > next_row and @row_offset(file, edit directory, row) - end > bytes_per_read { break }
    next_row = row + 1
    end = max(end, @row_offset(file, edit directory, next_row))
    if end - at >= max_read_size { break }
  }

  // The record at `end` may hold one of the places, and is seldom longer than this.
  min(min(end, at + max_read_size) + 200, @directory_at)
}

inline fn Saved.row_place(self, file: io.File, edit directory: Window, row: Int) -> Size {
  Size.of(directory.field(file, @directory_at, 2 * row, @row_width())) else fail Problem.damaged
}

inline fn Saved.row_offset(self, file: io.File, edit directory: Window, row: Int) -> Size {
  Size.of(directory.field(file, @directory_at, 2 * row + 1, @row_width())) else fail Problem.damaged
}

// Reads `count` of a record's terms into the window, and returns the offset and the bit where they
// begin.
pub inline fn Record.cover(
  self,
  file: io.File,
  edit window: Window,
  first: u32,
  count: u32,
) -> (Int, Int) {
  // Nothing reads past a record's last term.
  proved require first + count <= @term_count
  claim window.part == old window.part and (fails or @packing.is_aligned(result.1))
  claim every contents: List<u8> {
    if succeeds and io.holds(file.name, contents) and (old window).shows(contents) {
      window.shows(contents)
        and @packing.terms(window.from(result.0), result.1, count)
          == @terms(window.part.bytes_in(contents), first, count)
    }
  }

  bit = Int(first) * @packing.width
  at = @terms_at + (bit >> 3)
  end = @terms_at + bit_fields.byte_count(Int(first) + count, @packing.width)
  window.cover(file, at, end)
  prove every contents: List<u8> {
    if window.shows(contents) {
      @packing.terms(window.from(at), bit & 7, count)
        == @terms(window.part.bytes_in(contents), first, count)
    }
  } by {
    if window.shows(contents) {
      copied_terms(
        @packing,
        window.from(at),
        window.part.bytes_in(contents),
        at,
        end - at,
        bit & 7,
        count,
      )
    }
  }

  (at, bit & 7)
}

pub fn Record.read_terms(self, file: io.File, edit window: Window, first: u32, edit terms: [Int]) {
  proved require first + terms.size <= @term_count
  claim window.part == old window.part
  claim every contents: List<u8> {
    if succeeds and io.holds(file.name, contents) and (old window).shows(contents) {
      window.shows(contents) and terms == @terms(window.part.bytes_in(contents), first, terms.size)
    }
  }

  (at, bit) = @cover(file, edit window, first, u32(terms.size))
  @packing.unpack(window.from(at), bit, edit terms)
}

// Whether the sequence has each record's terms in their places, and no others.
pub spec fn is_made_of(sequence: [Int?], runs: [Record], bytes: [u8]) -> Bool {
  (every record in runs {
    record.skipped + record.term_count <= sequence.size
      and every n, term in record.terms(bytes, 0, record.term_count) {
        sequence[record.skipped + n] == term
      }
  })
    and every at, term in sequence {
      term is none or any record in runs { 0 <= at - record.skipped < record.term_count }
    }
}

// Whether each of the terms is stored at its place in a record of this sequence.
pub spec fn is_from_sequence(terms: [Int?], sequence: Int, bytes: [u8]) -> Bool {
  every at, term in terms {
    term is none or any record: Record {
      record.is_in(bytes)
        and record.sequence == sequence
        and record.terms(bytes, 0, record.term_count).get(at - record.skipped) == term
    }
  }
}

// Puts a sequence together from its records, with none for each overflow.
pub fn read_sequence(file: io.File, edit window: Window, runs: [Record]) -> List<Int?> {
  // Nothing is taken from a neighbor.
  proved require every record in runs { record.sequence == runs[0].sequence }
  claim window.part == old window.part
  claim every contents: List<u8> {
    if succeeds and io.holds(file.name, contents) and (old window).shows(contents) {
      window.shows(contents) and is_made_of(result, runs, window.part.bytes_in(contents))
    }
  }

  var sequence = List<Int?>()
  for done, record in runs {
    invariant every contents: List<u8> {
      if io.holds(file.name, contents) and (old window).shows(contents) {
        window.shows(contents)
          and is_made_of(sequence, runs[..done], window.part.bytes_in(contents))
      }
    }

    if record.skipped < sequence.size { fail Problem.damaged }
    var terms = List.filled(record.term_count, 0)
    if not terms.is_empty() { record.read_terms(file, edit window, 0, edit terms) }
    sequence.grow_to(record.skipped, none)
    sequence.append(terms.map(term => some(term)))
  }

  sequence
}

pub inline fn Record.add_name(self, file: io.File, edit window: Window, edit list: Names) {
  claim window.part == old window.part
  claim every contents: List<u8> {
    if succeeds and io.holds(file.name, contents) and (old window).shows(contents) {
      window.shows(contents)
    }
  }

  list.push(window.read(file, @name_at, @name_size).utf8() else fail Problem.damaged)
}

pub fn Record.read_name(self, file: io.File, edit window: Window) -> Text {
  window.read(file, @name_at, @name_size).utf8() else fail Problem.damaged
}

pub spec fn Record.has_name(self, bytes: [u8], name: [u8]) -> Bool {
  @name_size == name.size and appears_at(bytes, name, @name_at)
}

pub fn Record.is_named(self, file: io.File, edit window: Window, name: [u8]) -> Bool {
  claim window.part == old window.part
  claim every contents: List<u8> {
    if succeeds and io.holds(file.name, contents) and (old window).shows(contents) {
      window.shows(contents) and result == @has_name(window.part.bytes_in(contents), name)
    }
  }

  window.read(file, @name_at, @name_size) == name
}

// The names and terms of a segment's sequences. A *record* holds a run of terms with no overflow in
// it, which is usually a whole sequence, each packed in as many bits as the largest needs. If a
// sequence ends in an overflow, its last record has no terms, and only marks where it ends.
//
// A record begins with five varints, in the order that `Header.read` reads them, and a byte for
// its packing. Then comes the name, unless an earlier record has it, and then the terms.
part proofs/records

import io
import leb128
import ./bit_fields
import ./index_file { Problem }
import ./names { Names }
import ./packing { Packing, copied_terms }
import ./pages { Window }

pub const max_header_size = 5 * leb128.max_size + 1

pub data Record {
  term_count: u32,
  sequence: u32,  // Counts from the segment's first.
  skipped: u32,   // How many of the sequence's terms come before these.
  name_at: Size,
  name_size: Size,
  terms_at: Size,
  packing: Packing,
}

// What a record begins with. `back_to_name` is 0 if the name comes next.
pub data Header {
  term_count: u32,
  sequence: u32,
  skipped: u32,
  name_size: Size,
  back_to_name: Size,
  packing: Packing,
}

pub spec fn Header.encoding(self) -> [u8] {
  leb128.encoding(@term_count)
    + leb128.encoding(@sequence)
    + leb128.encoding(@skipped)
    + leb128.encoding(@name_size)
    + leb128.encoding(@back_to_name)
    + [@packing.to_byte()]
}

pub inline fn Header.write(self, edit out: List<u8>) {
  claim out == old out + @encoding()

  leb128.put(edit out, @term_count)
  leb128.put(edit out, @sequence)
  leb128.put(edit out, @skipped)
  leb128.put(edit out, u64(@name_size))
  leb128.put(edit out, u64(@back_to_name))
  out.push(@packing.to_byte())
}

// Also returns the header's size.
inline fn Header.read(bytes: [u8]) -> (Header, Size) {
  // A header reads back as it was written.
  claim every header: Header {
    if appears_at(bytes, header.encoding(), 0) {
      succeeds and result.0 == header and result.1 == header.encoding().size
    }
  }

  proof headers_split(bytes)
  var used = 0
  term_count = u32.of(read_size(bytes, edit used)) else fail Problem.damaged
  sequence = u32.of(read_size(bytes, edit used)) else fail Problem.damaged
  skipped = u32.of(read_size(bytes, edit used)) else fail Problem.damaged
  name_size = read_size(bytes, edit used)
  back_to_name = read_size(bytes, edit used)
  byte = bytes.get(used) else fail Problem.damaged
  packing = Packing.from_byte(byte) else fail Problem.damaged
  (Header { term_count, sequence, skipped, name_size, back_to_name, packing }, used + 1)
}

// `bytes` begins at the offset `at`.
pub inline fn Record.parse(bytes: [u8], at: Size) -> Record {
  (header, size) = Header.read(bytes)
  Header { term_count, sequence, skipped, name_size, back_to_name, packing } = header
  end = at + size
  (name, terms) = if back_to_name == 0 { (end, end + name_size) } else { (at - back_to_name, end) }
  Record {
    term_count,
    sequence,
    skipped,
    name_at: Size.of(name) else fail Problem.damaged,
    name_size,
    terms_at: Size.of(terms) else fail Problem.damaged,
    packing,
  }
}

inline fn read_size(bytes: [u8], edit at: Int) -> Size {
  claim every number: Size {
    if appears_at(bytes, leb128.encoding(number), old at) {
      succeeds and result == number and at == old at + leb128.encoding(number).size
    }
  }

  if bytes.get(at) is some(byte) and byte < 0x80 {
    at += 1
    return byte
  }

  Size.of(leb128.read(bytes, edit at) else fail Problem.damaged) else fail Problem.damaged
}

pub fn Record.end(self) -> Size {
  @terms_at + bit_fields.byte_count(@term_count, @packing.width)
}

// `count` of the record's terms, from the `first`. The bytes are those that its offsets count in.
pub spec fn Record.terms(self, bytes: [u8], first: Int, count: Int) -> [Int] {
  @packing.terms(bytes, 8 * @terms_at + first * @packing.width, count)
}

// Whether some header in a part's bytes describes this record.
pub spec fn Record.is_in(self, bytes: [u8]) -> Bool {
  opaque
  any at: Size {
    at + max_header_size <= bytes.size
      and Record.parse(bytes[at..at + max_header_size], at) returns record
      and record == self
  }
}

pub inline fn read_record(file: io.File, edit window: Window, at: Size) -> Record {
  claim window.part == old window.part
  claim every contents: List<u8> {
    if succeeds and io.holds(file.name, contents) and (old window).shows(contents) {
      window.shows(contents) and result.is_in(window.part.bytes_in(contents))
    }
  }

  window.cover(file, at, at + max_header_size)
  Record.parse(window.from(at)[..max_header_size], at)
}

// Reads `count` of a record's terms into the window, and returns the offset and the bit where they
// begin.
pub inline fn Record.cover(
  self,
  file: io.File,
  edit window: Window,
  first: u32,
  count: u32,
) -> (Int, Int) {
  // Nothing reads past a record's last term.
  proved require first + count <= @term_count
  claim window.part == old window.part and (fails or @packing.is_aligned(result.1))
  claim every contents: List<u8> {
    if succeeds and io.holds(file.name, contents) and (old window).shows(contents) {
      window.shows(contents)
        and @packing.terms(window.from(result.0), result.1, count)
          == @terms(window.part.bytes_in(contents), first, count)
    }
  }

  bit = Int(first) * @packing.width
  at = @terms_at + (bit >> 3)
  end = @terms_at + bit_fields.byte_count(Int(first) + count, @packing.width)
  window.cover(file, at, end)
  prove every contents: List<u8> {
    if window.shows(contents) {
      @packing.terms(window.from(at), bit & 7, count)
        == @terms(window.part.bytes_in(contents), first, count)
    }
  } by {
    if window.shows(contents) {
      copied_terms(
        @packing,
        window.from(at),
        window.part.bytes_in(contents),
        at,
        end - at,
        bit & 7,
        count,
      )
    }
  }

  (at, bit & 7)
}

pub fn Record.read_terms(self, file: io.File, edit window: Window, first: u32, edit terms: [Int]) {
  proved require first + terms.size <= @term_count
  claim window.part == old window.part
  claim every contents: List<u8> {
    if succeeds and io.holds(file.name, contents) and (old window).shows(contents) {
      window.shows(contents) and terms == @terms(window.part.bytes_in(contents), first, terms.size)
    }
  }

  (at, bit) = @cover(file, edit window, first, u32(terms.size))
  @packing.unpack(window.from(at), bit, edit terms)
}

pub inline fn Record.add_name(self, file: io.File, edit window: Window, edit list: Names) {
  claim window.part == old window.part
  claim every contents: List<u8> {
    if succeeds and io.holds(file.name, contents) and (old window).shows(contents) {
      window.shows(contents)
    }
  }

  list.push(window.read(file, @name_at, @name_size).utf8() else fail Problem.damaged)
}

pub fn Record.read_name(self, file: io.File, edit window: Window) -> Text {
  window.read(file, @name_at, @name_size).utf8() else fail Problem.damaged
}

pub spec fn Record.has_name(self, bytes: [u8], name: [u8]) -> Bool {
  @name_size == name.size and appears_at(bytes, name, @name_at)
}

pub fn Record.is_named(self, file: io.File, edit window: Window, name: [u8]) -> Bool {
  claim window.part == old window.part
  claim every contents: List<u8> {
    if succeeds and io.holds(file.name, contents) and (old window).shows(contents) {
      window.shows(contents) and result == @has_name(window.part.bytes_in(contents), name)
    }
  }

  window.read(file, @name_at, @name_size) == name
}

// A segment's suffix array: every place that has a term, sorted by the terms from there on.
//
// Each distinct term is replaced with a small number, its *code*, for the sort. Codes follow the
// order 0, -1, 1, -2, 2 and so on, after the gap's. So a query compares the terms themselves, and
// the file needs no dictionary.
import io
import leb128 { zigzag }
import sorted/numbers
import ./bit_fields { Width }
import ./directory
import ./index_file { Problem }
import ./pages { Part, Window }
import ./suffixes

const gap: u32 = 0

// An index in a file.
pub data Saved { place_count: u32, term_count: u32, start: Size }

fn Saved.width(self) -> Width { bit_fields.width_for(@place_count) }

pub fn max_byte_count(place_count: u32) -> Int {
  bit_fields.byte_count(place_count, bit_fields.width_for(place_count))
}

// The first `small_count` terms in the order have codes whether or not they occur. The other terms
// wait in `large` until they can be sorted.
pub type Builder {
  codes: List<u32>,
  small_count: u32,
  large: List<u64> = [],
  large_places: List<u32> = [],
  size: Size = 0,
  gap_count: Size = 0,
}

pub fn Builder.new(place_count: u32) -> Builder {
  // Even if every term is large and distinct, the codes have to stay within the sort's limit.
  small_count = min(place_count / 16, u32(suffixes.max_size) - place_count)
  Builder { codes: List.filled(place_count, gap), small_count }
}

// Adds a record's terms and the gap after them.
pub inline fn Builder.add(edit self, terms: [Int]) {
  edit codes = @codes[@size..@size + terms.size]
  for at, term in terms {
    position = zigzag(term)
    if position < @small_count {
      codes[at] = u32(position) + 1
    } else {
      @large.push(position)
      @large_places.push(u32(@size + at))
    }
  }

  @size += terms.size + 1
  @gap_count += 1
}

pub simd fn Builder.write(take self, edit out: List<u8>) -> Saved {
  @number_large_terms()
  saved = Saved { place_count: u32(@size), term_count: u32(@size - @gap_count), start: out.size }
  order = suffixes.sort(take @codes)

  // The suffixes that begin with a gap sort first, and no search wants them.
  bit_fields.append(edit out, order[@gap_count..], saved.width(), place => place)
  saved
}

fn Builder.number_large_terms(edit self) {
  (large, places) = (@large.take(), @large_places.take())

  // Plain numbers sort fastest. So each key is a term's leading bits, as a float has them, and then
  // its row. The few that tie in those bits are sorted again.
  rows = (u64(1) << u64(large.size).bit_width()) - 1
  var keys = List.filled_by(large.size, row => (leading_bits(large[row]) & ~rows) | u64(row))
  numbers.sort_u64s(edit keys)

  var code = @small_count, from = 0
  while from < keys.size {
    first = large[keys[from] & rows]
    var to = from + 1, is_mixed = false
    while to < keys.size and (keys[to] ^ keys[from]) <= rows {
      is_mixed |= large[keys[to] & rows] != first
      to += 1
    }

    if is_mixed { keys[from..to].sort_by(key => large[key & rows]) }
    for at in from..to {
      code += u32(at == from or (is_mixed and large[keys[at] & rows] != large[keys[at - 1] & rows]))
      @codes[places[keys[at] & rows]] = code
    }

    from = to
  }
}

// Never decreases as the number grows.
fn leading_bits(number: u64) -> u64 {
  zeros = (number | 1).leading_zeros()
  (u64(63 - zeros) << 58) | (number << zeros >> 6)
}

// Returns every place where exactly these terms begin, in increasing order.
pub fn Saved.find(
  self,
  file: io.File,
  part: Part,
  stored: directory.Saved,
  terms: [Int],
) -> List<u32> {
  var reader = Reader {
    index: self,
    stored,
    places: Window.new(part),
    terms: directory.Reader.new(part),
  }

  first = Int(@term_count).partition_point(rank => reader.compare(file, rank, terms) < 0)

  // Most segments have few matches or none, so this looks nearby before it looks far.
  var reach = 1
  while first + reach <= @term_count and reader.compare(file, first + reach - 1, terms) == 0 {
    reach *= 8
  }

  most = min(reach - 1, @term_count - first)
  count = most.partition_point(at => reader.compare(file, first + at, terms) == 0)
  var places = List.filled_by(count, at => reader.place(file, first + at))
  numbers.sort_u32s(edit places)
  places
}

type Reader { index: Saved, stored: directory.Saved, places: Window, terms: directory.Reader }

fn Reader.place(edit self, file: io.File, rank: Int) -> u32 {
  u32.of(@places.field(file, @index.start, rank, @index.width())) else fail Problem.damaged
}

// Returns 0 if the suffix at a rank begins with `terms`, and otherwise the sign says which way it
// sorts.
fn Reader.compare(edit self, file: io.File, rank: Int, terms: [Int]) -> Int {
  place = @place(file, rank)
  @stored.begin_walk(file, edit @terms, [place])
  directory.Stop { record, start, .. } = @stored.next_record(file, edit @terms, [place])
  first = u32(place - start)
  if first >= record.term_count { fail Problem.damaged }
  var found = List.filled(min(terms.size, record.term_count - first), 0)
  record.read_terms(file, edit @terms.records, first, edit found)

  same = found.common_prefix(terms).size
  if same == terms.size { return 0 }
  if same == found.size or zigzag(found[same]) < zigzag(terms[same]) { -1 } else { 1 }
}

// A segment's index of the reduced ratios of successive differences. A place's *key* is the codes
// of the ratios that begin there, for as far as they fit. The key's first bits choose a bucket, and
// the bucket has a 32-bit entry with the next bits and the place, so building it takes no sorting.
import io
import sorted/numbers
import ./index_file { Problem }
import ./pages { Window, max_read_size }
import ./ranking { terms_per_ratio }
import ./ratio { Ratio }
import ./ratio_code { Code }

// A key is the highest bits of a u32. The lowest is set to mark a place that has no ratio.
const key_bits = 27
const no_key: u32 = 1

// What follows a record's last ratio. It reads as one of the rarest codes.
const ending: u32 = 0xffff_ffff

inline fn prepend(code: Code, key: u32) -> u32 { (u32(code.bits) << 16) | (key >> code.size) }

// An index in a file: each bucket's first entry, the number of entries, and then the entries.
pub data Saved { place_count: u32, start: Size }

type PlaceBits = Int where 6 <= it <= 31

fn Saved.place_bits(self) -> PlaceBits { max(u64(@place_count).bit_width(), 6) }

// This leaves 16 to 32 places to a bucket, and the rest of the key just fills an entry.
fn Saved.bucket_bits(self) -> Int { @place_bits() - (32 - key_bits) }

fn Saved.entries_at(self) -> Int { @start + 4 * ((1 << @bucket_bits()) + 1) }

pub fn max_byte_count(place_count: u32) -> Int {
  Saved { place_count, start: 0 }.entries_at() + 4 * Int(place_count)
}

pub type Builder { keys: List<u32>, size: Size = 0 }

pub fn Builder.new(place_count: u32) -> Builder {
  Builder { keys: List.filled(place_count, no_key) }
}

// Adds a record's terms and the gap after them.
pub inline fn Builder.add(edit self, terms: [Int]) {
  edit keys = @keys[@size..@size + max(terms.size - 2, 0)]
  ratio_code.find_slots(terms, edit keys)
  var key = ending
  for at in reverse 0..keys.size {
    key = prepend(ratio_code.in_slot(keys[at]), key)
    keys[at] = key & ~no_key
  }

  @size += terms.size + 1
}

const lookahead = 16

pub simd fn Builder.write(take self, edit out: List<u8>) -> Saved {
  saved = Saved { place_count: u32(@keys.size), start: out.size }
  (place_bits, bucket_bits) = (saved.place_bits(), saved.bucket_bits())

  var cursors = List.filled((1 << bucket_bits) + 1, u32(0)), total = u32(0)
  for key in @keys { cursors[key >> (32 - bucket_bits)] += u32(key != no_key) }
  for edit cursor in cursors { total += replace(edit cursor, total) }
  out.put_le32s(cursors, cursor => cursor)

  out.grow_by(4 * Int(total) + 4, 0)
  edit entries = out[saved.entries_at()..]

  // The stores land all over, so each is prefetched. A place with no key is stored in a spare entry
  // at the end.
  for at, key in @keys {
    if @keys.get(at + lookahead) is some(later) {
      entries.prefetch(4 * Int(cursors[later >> (32 - bucket_bits)]))
    }

    edit cursor = cursors[key >> (32 - bucket_bits)]
    target = 4 * Int(if key == no_key { total } else { cursor })
    entries.store_le32(target, rest_of_key(key, place_bits) | u32(at))
    cursor += u32(key != no_key)
  }

  out.truncate(out.size - 4)
  saved
}

// The bits that follow a key's bucket, where an entry has them.
inline fn rest_of_key(key: u32, place_bits: PlaceBits) -> u32 {
  (key >> (32 - key_bits)) <<% place_bits
}

// The key that a match has `offset` places from its start. The query settles the bits in `mask`.
pub data Pattern { offset: u32, key: u32, mask: u32 }

// A long query has a whole key at several offsets. This returns the highest, which begins with the
// rarest code, and then the first and the last.
pub fn patterns(terms: [Int]) -> List<Pattern> {
  require terms.size >= terms_per_ratio

  var all = List<Pattern>(), key = u32(0), mask = u32(0)
  for at in reverse 0..terms.size - 2 {
    code = ratio_code.of_ratio(Ratio.of_differences(terms[at], terms[at + 1], terms[at + 2]))
    key = prepend(code, key)
    mask = ~(~mask >> code.size)
    if at == 0 or mask.count_ones() >= key_bits { all.push(Pattern { offset: u32(at), key, mask }) }
  }

  var chosen: List<Pattern> = [all.max_by(each => each.key) else panic("offset 0 is always there")]
  for other in [all[all.size - 1], all[0]] {
    if chosen.all(each => (each.key ^ other.key) >> (32 - key_bits) != 0) { chosen.push(other) }
  }

  chosen
}

// Looking up another pattern costs about as much as trying this many places.
const few_places = 3

// Returns, in increasing order, every place that fits all of the patterns, and perhaps a few more.
pub fn Saved.find(self, file: io.File, edit window: Window, wanted: [Pattern]) -> List<u32> {
  var places = @find_pattern(file, edit window, wanted[0])
  for pattern in wanted[1..] {
    if places.size <= few_places { break }
    others = @find_pattern(file, edit window, pattern)
    var next = 0
    places.retain(place => {
      while next < others.size and others[next] < place { next += 1 }
      others.get(next) == place
    })
  }

  places
}

fn Saved.find_pattern(self, file: io.File, edit window: Window, pattern: Pattern) -> List<u32> {
  shift = 32 - @bucket_bits()
  (low, high) = (Int(pattern.key >> shift), Int((pattern.key | ~pattern.mask) >> shift))
  from = @entries_at() + 4 * Int(window.field(file, @start, low, 32))
  to = @entries_at() + 4 * Int(window.field(file, @start, high + 1, 32))
  if from > to { fail Problem.damaged }

  var places = List<u32>()
  for at in from..to by max_read_size {
    select(window.read(file, at, min(to - at, max_read_size)), pattern, @place_bits(), edit places)
  }

  if low < high { numbers.sort_u32s(edit places) }
  places
}

fn select(entries: [u8], pattern: Pattern, place_bits: PlaceBits, edit places: List<u32>) {
  (wanted, mask) = (rest_of_key(pattern.key, place_bits), rest_of_key(pattern.mask, place_bits))
  for at in 0..entries.size / 4 {
    entry = entries.load_le32(4 * at)
    place = entry & ((u32(1) << place_bits) - 1)
    if (entry & mask) == wanted and place >= pattern.offset { places.push(place - pattern.offset) }
  }
}

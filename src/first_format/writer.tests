// Writes an index in the first format, as the program used to. The tests use it to see that old
// files still open, and as the plain model that the third format is compared with.
import io
import parallel
import splitmix
import ../index_file
import ../plain_collection { Collection }
import ../ratio { Ratio }
import ../suffixes
import ./column_file { checksum, checksum_at, page_bytes, page_words, stamp_at }
import ./dictionary { Part, fingerprint, gap, home, next_slot }
import ./index { Catalog }
import ./packed { Width, word_count }

pub fn save(path: Path, collection: Collection) {
  require collection.place_count() <= suffixes.max_size

  size = collection.place_count()
  (terms, ratios) = parallel.both_complete(
    () => symbol_columns(size, place => collection.term(place).map(term => Ratio.of_term(term))),
    () => symbol_columns(size, place => ratio_at(collection, place)),
  )

  var columns = catalog_columns(collection)
  columns.append(terms)
  columns.append(ratios)
  save_columns(path, columns)
}

// A ratio that would take in a gap is a gap too, so no ratio mixes two sequences.
fn ratio_at(collection: Collection, place: Int) -> Ratio? {
  first = try collection.term(place)
  second = try collection.term(place + 1)
  third = try collection.term(place + 2)
  Ratio.of_differences(first, second, third)
}

fn catalog_columns(collection: Collection) -> List<Column> {
  var name_starts: List<Int> = [0], name_bytes = List<u8>()
  for name, _ in collection.starts {
    name_bytes.extend(name)
    name_starts.push(name_bytes.size)
  }

  Catalog.all.map(column => match column {
    :starts => pack(collection.starts.values() + [collection.place_count()], place => u64(place))
    :name_starts => pack(name_starts, start => u64(start))
    :name_bytes => pack(name_bytes, byte => byte)
    :overflow_count => pack([collection.overflow_count()], count => u64(count))
  })
}

// Symbols are worked out on all cores, in batches that are small enough to stay in the cache.
pub const batch_size = 1 << 15

// `symbol_at` returns none for a gap, and the last place has to be one.
pub fn symbol_columns(place_count: Size, symbol_at: pure fn(Int) -> Ratio?) -> List<Column> {
  require place_count <= suffixes.max_size

  var known = Dictionary.new(), codes = List<u32>()
  codes.reserve_exact(place_count)
  for start in 0..place_count by batch_size {
    batch = parallel.filled_by(min(batch_size, place_count - start), at => symbol_at(start + at))
    known.encode(batch, edit codes)
  }

  var columns = known.into_columns()
  columns.push(pack(codes, code => code))

  // The suffixes that begin with a gap sort first, and no search wants them.
  gap_count = codes.count(code => code == gap)
  columns.push(pack(suffixes.sort(codes)[gap_count..], place => place))
  columns
}

// The symbol with code c is `symbols[c - 1]`. A slot is 0, or has a symbol's fingerprint in its
// high half and its code in the low half. At most two thirds of the slots are in use.
pub type Dictionary { symbols: List<Ratio>, slots: List<u64> }

const lookahead = 16

pub fn Dictionary.new() -> Dictionary { Dictionary { symbols: [], slots: [0, 0, 0] } }

// Appends each symbol's code to `codes`, or `gap` for a none.
pub fn Dictionary.encode(edit self, symbols: [Ratio?], edit codes: List<u32>) {
  for at, symbol in symbols {
    if symbols.get(at + lookahead) is some(some(later)) {
      @slots.prefetch(home(fingerprint(later), @slots.size))
    }

    codes.push(if symbol is some(present) { @add(present) } else { gap })
  }
}

fn Dictionary.add(edit self, symbol: Ratio) -> u32 {
  print = fingerprint(symbol)
  var slot = home(print, @slots.size)
  while @slots[slot] != 0 {
    code = u32.wrap(@slots[slot])
    if @slots[slot] >> 32 == print and @symbols[code - 1] == symbol { return code }
    slot = next_slot(slot, @slots.size)
  }

  @symbols.push(symbol)
  @slots[slot] = (print << 32) | u64(@symbols.size)
  if @symbols.size * 3 > @slots.size * 2 { @grow() }
  u32(@symbols.size)
}

fn Dictionary.grow(edit self) {
  var slots = List.filled(@slots.size * 2, u64(0))
  for entry in @slots {
    if entry == 0 { continue }
    var slot = home(entry >> 32, slots.size)
    while slots[slot] != 0 { slot = next_slot(slot, slots.size) }
    slots[slot] = entry
  }

  @slots = slots
}

pub fn Dictionary.into_columns(take self) -> List<Column> {
  Part.all.map(part => match part {
    :slots => pack(@slots, entry => u64(u32.wrap(entry)))
    :signs => pack(@symbols, symbol => u64(symbol.is_negative))
    :numerators => pack(@symbols, symbol => symbol.numerator)
    :denominators => pack(@symbols, symbol => symbol.denominator)
  })
}

pub data Column { size: Size, width: Width, words: List<u64> }

pub fn pack<T>(items: [T], number: fn(T) -> u64) -> Column {
  var bits = u64(1)
  for item in items { bits |= number(item) }
  width: Width = bits.bit_width()

  var words = List<u64>(), word = u64(0), used = 0
  words.reserve_exact(word_count(items.size, width))
  for item in items {
    value = number(item)
    word |= value <<% used
    used += width
    if used >= 64 {
      words.push(word)
      used -= 64
      word = if used == 0 { 0 } else { value >> (width - used) }
    }
  }

  if used > 0 { words.push(word) }
  Column { size: items.size, width, words }
}

pub fn save_columns(path: Path, columns: [Column]) {
  var header: List<u64> = [
    concat([index_file.magic, [index_file.Format.first.number]]).load_le64(0),
  ]
  for column in columns { header.extend([u64(column.size), u64(column.width)]) }

  var stamp = hash(0, header)
  for column in columns { stamp = hash(stamp, column.words) }

  io.save_with(path, write => {
    var writer = PageWriter { stamp: u32.wrap(stamp) }
    writer.add(header, write)
    for column in columns { writer.add(column.words, write) }
    while writer.used > 0 { writer.add([0], write) }
  })
}

fn hash(seed: u64, words: [u64]) -> u64 {
  var state = seed
  for word in words { state = (state.rotate_left(23) ^ word) *% splitmix.increment }
  splitmix.mix(state)
}

type PageWriter {
  stamp: u32,
  number: Int = 0,
  page: [u8; page_bytes] = [0; page_bytes],
  used: Int where 0 <= it < page_words = 0,
}

fn PageWriter.add(edit self, words: [u64], write: fn([u8]) fails io.Error) {
  for word in words {
    @page.store_le64(@used * 8, word)
    if @used < page_words - 1 { @used += 1 } else { @seal(write) }
  }
}

fn PageWriter.seal(edit self, write: fn([u8]) fails io.Error) {
  @page.store_le32(stamp_at, @stamp)
  @page.store_le32(checksum_at, checksum(@number, @page))
  write(@page)
  @number += 1
  @used = 0
}

// A *part* of an index file is a row of small pages, so that a query can read and check just the
// bytes that it needs. Each page ends with two 32-bit numbers:
// - a CRC-32C of its contents, which is seeded with the page's number in its part
// - the part's *stamp*, a hash of all its contents, which exposes a page from another part or file.
must only panic explicitly

import crc
import io
import splitmix
import ./bit_fields { Width }
import ./index_file { Problem }

pub const page_size = 1024
const content_size = page_size - 8
const stamp_at = page_size - 4

// Reading more than this at once is no faster, and takes more memory.
pub const max_read_size = 32 * content_size

pub data Sealed { pages: List<u8>, stamp: u32 }

pub fn sealed_size(size: Size) -> Int { size.ceil_div(content_size) * page_size }

// Spreads the bytes out into pages, in place if the list has room for their `sealed_size`.
pub fn seal(take bytes: List<u8>) -> Sealed {
  bytes.grow_to(sealed_size(bytes.size), 0)
  var hash = u64(0)
  for number in reverse 0..bytes.size / page_size {
    bytes.copy_items(number * content_size, number * page_size, content_size)
    edit page = bytes.chunk(number, page_size)
    sum = checksum(number, page)
    page.store_le32(content_size, sum)
    hash = splitmix.mix(hash +% splitmix.increment +% u64(sum))
  }

  stamp = u32.wrap(hash)
  for start in 0..bytes.size by page_size { bytes.store_le32(start + stamp_at, stamp) }
  Sealed { pages: bytes, stamp }
}

fn checksum(number: Int, page: [u8]) -> u32 {
  require page.size == page_size

  crc.crc32c(u32.wrap(number), page[..content_size])
}

// A part in a file.
pub data Part { first_page: u32, page_count: u32, stamp: u32 }

spec fn Part.page_in(self, contents: [u8], number: Int) -> [u8] {
  start = (@first_page + number) * page_size
  if 0 <= start <= contents.size - page_size { contents[start..start + page_size] } else { [] }
}

// What the part holds, in a file with these contents.
pub spec fn Part.bytes_in(self, contents: [u8]) -> [u8] {
  range_list(0, @page_count * content_size).map(at => {
    contents.get((@first_page + at / content_size) * page_size + at % content_size) else 0
  })
}

spec fn is_intact(page: [u8], number: Int, stamp: u32) -> Bool {
  page.size == page_size
    and page.load_le32(stamp_at) == stamp
    and 0 <= number < 1 << 57
    and page.load_le32(content_size) == checksum(number, page)
}

// No other part lists a file's first page, so its stamp is the one that it would be sealed with.
pub fn read_first_page(file: io.File) -> List<u8> {
  page = file.read_exact(0, page_size) else fail Problem.damaged
  if seal(copy page[..content_size]).pages != page { fail Problem.damaged }
  page
}

// The checked contents of a part, from `start` up to `end`.
pub type Window { pub readonly part: Part, start: Size = 0, end: Size = 0, buffer: List<u8> = [] }

// Whether the window has just what a file with these contents has there, all from intact pages.
pub spec fn Window.shows(self, contents: [u8]) -> Bool {
  @start <= @end <= @part.page_count * content_size
    and @end - @start <= @buffer.size
    and (every at in @start..@end { @buffer[at - @start] == @part.bytes_in(contents)[at] })
    and every number in @start / content_size..@end.ceil_div(content_size) {
      is_intact(@part.page_in(contents, number), number, @part.stamp)
    }
}

pub fn Window.new(part: Part) -> Window { Window { part } }

// Keeps the buffer, which saves a query from touching new memory for each part.
pub fn Window.move_to(edit self, part: Part) { (@part, @start, @end) = (part, 0, 0) }

pub fn Window.has(self, from: Int, to: Int) -> Bool { @start <= from < to <= @end }

// Reads the bytes `from..to`, unless they're here already. Callers take their offsets from the
// file, so one that's out of range is a sign of damage.
pub inline fn Window.cover(edit self, file: io.File, from: Int, to: Int) {
  claim @part == old @part and (fails or @has(from, to))
  claim every contents: List<u8> {
    if succeeds and io.holds(file.name, contents) and (old self).shows(contents) {
      @shows(contents)
    }
  }

  if not @has(from, to) { @load(file, from, to) }
}

// The bytes from a covered offset on. At least 8 spare ones follow those that were covered.
pub inline fn Window.from(self, at: Size) -> [u8] {
  claim every contents: List<u8>, to: Size {
    if @shows(contents) and @has(at, to) {
      to - at <= result.size and appears_at(@part.bytes_in(contents), result[..to - at], at)
    }
  }

  @buffer.slice(at - @start, @buffer.size) else panic("the offset was covered")
}

pub inline fn Window.read(edit self, file: io.File, at: Size, size: Size) -> edit [u8]
    fails Problem | io.Error {
  @cover(file, at, at + size)
  if not (@start <= at <= @start + @buffer.size - size) { panic("these bytes were just covered") }
  @buffer[at - @start..at - @start + size]
}

// Reads one of the bit fields that begin at an offset.
pub inline fn Window.field(
  edit self,
  file: io.File,
  start: Size,
  number: Size,
  width: Width,
) -> u64 {
  bit = number * width
  @cover(file, start + (bit >> 3), start + bit_fields.byte_count(number + 1, width))
  bit_fields.load(@from(start + (bit >> 3)), bit & 7, width)
}

fn Window.load(edit self, file: io.File, from: Int, to: Int) {
  claim @part == old @part and (fails or @has(from, to))
  claim every contents: List<u8> {
    if succeeds and io.holds(file.name, contents) { @shows(contents) }
  }

  if not (0 <= from < to <= Int(@part.page_count) * content_size) { fail Problem.damaged }

  (@start, @end) = (0, 0)
  first = from / content_size
  count = to.ceil_div(content_size) - first
  @buffer.grow_to(count * page_size, 0)
  edit bytes = @buffer[..count * page_size]
  if file.read_at((first + @part.first_page) * page_size, edit bytes) < count * page_size {
    fail Problem.damaged
  }

  unseal(edit bytes, first, @part.stamp)
  (@start, @end) = (first * content_size, (first + count) * content_size)
}

// Whether `bytes` begins with the contents of `count` pages, which were intact as pages `first..`.
spec fn is_unsealed(bytes: [u8], pages: [u8], first: Int, count: Int, stamp: u32) -> Bool {
  bytes.size == pages.size
    and 0 <= count * page_size <= pages.size
    and (every at in 0..count * content_size {
      bytes[at] == pages[at / content_size * page_size + at % content_size]
    })
    and every number in 0..count {
      is_intact(pages[number * page_size..(number + 1) * page_size], first + number, stamp)
    }
}

// Checks each page, and moves its contents up to the last one's.
inline fn unseal(edit bytes: [u8], first: Size, stamp: u32) {
  claim if succeeds {
    is_unsealed(bytes, old bytes, first, bytes.size / page_size, stamp)
  }

  for at in 0..bytes.size / page_size {
    // The earlier pages are done, and the later ones haven't been touched.
    invariant is_unsealed(bytes, old bytes, first, at, stamp)
    invariant bytes[at * page_size..] == (old bytes)[at * page_size..]

    page = bytes.chunk(at, page_size)
    if page.load_le32(stamp_at) != stamp { fail Problem.damaged }
    if page.load_le32(content_size) != checksum(first + at, page) { fail Problem.damaged }
    bytes.copy_items(at * page_size, at * content_size, content_size)
  }
}

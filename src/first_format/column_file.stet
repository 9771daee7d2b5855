// A file of packed columns, which is read a page at a time, so that a query touches little of it.
//
// The file is a row of little-endian 64-bit words: the mark and format, each column's size and
// width, and then each column's words. Every 511 words are followed by a seal, to make a page of 4
// KB, and the last page is padded with zeros. A seal has two 32-bit parts:
// - a stamp, which is a hash of the whole file and so exposes a page from another file
// - a CRC-32C of the rest of the page, which is seeded with the page's number.
must only panic explicitly

import crc
import io
import ./packed { Width }
import ../index_file

pub const page_bytes = 4096
pub const page_words = 511
pub const stamp_at = page_words * 8
pub const checksum_at = stamp_at + 4

pub fn checksum(number: Int, page: [u8]) -> u32 {
  require page.size == page_bytes

  crc.crc32c(u32.wrap(number), page[..checksum_at])
}

type Extent { first_word: Size, size: u32, width: Width }

// A page is empty until it's first needed, and is then checked and kept.
pub type Reader { file: io.File, stamp: u32, extents: List<Extent>, pages: List<List<u8>> }

pub fn open(take file: io.File, column_count: u8) -> Reader {
  stamp = file.read_exact(stamp_at, 4)?.le32(0) else fail index_file.Problem.damaged

  file_size = file.size()
  pages = List.filled_by(file_size / page_bytes, _ => List<u8>())
  var reader = Reader { file, stamp, extents: [], pages }
  var first_word: Size = 1 + 2 * Int(column_count)
  for column in 0..Int(column_count) {
    size = u32.of(reader.word(1 + 2 * column)) else fail index_file.Problem.damaged
    width = Width.of(reader.word(2 + 2 * column)) else fail index_file.Problem.damaged
    reader.extents.push(Extent { first_word, size, width })
    first_word =
      Size.of(first_word + packed.word_count(size, width)) else fail index_file.Problem.damaged
  }

  if file_size != first_word.ceil_div(page_words) * page_bytes { fail index_file.Problem.damaged }
  reader
}

pub fn Reader.row_count(self, column: Int) -> u32 { @extent(column).size }

// Callers take their rows from the file, so a row that's out of range is a sign of damage.
pub fn Reader.get(edit self, column: Int, row: Int) -> u64 {
  extent = @extent(column)
  if not (0 <= row < extent.size) { fail index_file.Problem.damaged }
  packed.unpack(extent.width, row, at => @word(extent.first_word + at))
}

fn Reader.extent(self, column: Int) -> Extent {
  @extents.get(column) else panic("the file was opened with fewer columns")
}

fn Reader.word(edit self, at: Int) -> u64 {
  number = at / page_words
  edit page = @pages.get(number) else fail index_file.Problem.damaged
  if page.is_empty() { page = read_page(@file, number, @stamp) }
  page.le64(at % page_words * 8) else panic("only whole pages are kept")
}

fn read_page(file: io.File, number: Int, stamp: u32) -> List<u8> {
  offset = number.checked_mul(page_bytes) else panic("every column lies inside the file")
  page = file.read_exact(offset, page_bytes) else fail index_file.Problem.damaged
  if page.le32(stamp_at) != stamp { fail index_file.Problem.damaged }
  if page.le32(checksum_at) != checksum(number, page) { fail index_file.Problem.damaged }
  page
}

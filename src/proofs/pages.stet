part of pages

spec fn Part.has_pages(self, contents: [u8], first: Int, count: Int, pages: [u8]) -> Bool {
  pages.size == count * page_size and appears_at(contents, pages, (@first_page + first) * page_size)
}

spec fn Part.has_contents(self, contents: [u8], first: Int, count: Int, bytes: [u8]) -> Bool {
  (every at in first * content_size..(first + count) * content_size {
    bytes.get(at - first * content_size) == @bytes_in(contents).get(at)
  })
    and every number in first..first + count {
      is_intact(@page_in(contents, number), number, @stamp)
    }
}

proof fn pages_give_contents(
  part: Part,
  contents: [u8],
  first: Int,
  count: Int,
  pages: [u8],
  bytes: [u8],
) {
  require 0 <= first,
    first + count <= part.page_count,
    part.has_pages(contents, first, count, pages)
  require is_unsealed(bytes, pages, first, count, part.stamp)
  claim part.has_contents(contents, first, count, bytes)

  prove every number in first..first + count {
    part.page_in(contents, number)
      == pages[(number - first) * page_size..(number - first + 1) * page_size]
  }
}

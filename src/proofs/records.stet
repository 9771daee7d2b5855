part of records

spec fn Header.has_parts_in(self, bytes: [u8]) -> Bool {
  (a, b, c) = (leb128.encoding(@term_count), leb128.encoding(@sequence), leb128.encoding(@skipped))
  (d, e) = (leb128.encoding(@name_size), leb128.encoding(@back_to_name))
  appears_at(bytes, a, 0)
    and appears_at(bytes, b, a.size)
    and appears_at(bytes, c, a.size + b.size)
    and appears_at(bytes, d, a.size + b.size + c.size)
    and appears_at(bytes, e, a.size + b.size + c.size + d.size)
    and bytes.get(a.size + b.size + c.size + d.size + e.size) == @packing.to_byte()
}

proof fn headers_split(bytes: [u8]) {
  claim every header: Header {
    if appears_at(bytes, header.encoding(), 0) { header.has_parts_in(bytes) }
  }
}

part of search

proof fn stays_in_segment(site: Site, draft: Draft, before: Draft, segment: Segment, query: [Int]) {
  require site.sequence == segment.first_sequence + site.record.sequence
  require before.is_ended(), draft.is_ended(), before.entries.is_prefix_of(draft.entries)
  require every at in before.entries.size..draft.entries.size {
    draft.entries[at].sequence == site.sequence
  }

  claim every contents: List<u8> {
    bytes = segment.part.bytes_in(contents)
    if is_from_segment(before, segment, contents, query)
        and site.record.is_in(bytes)
        and site.has_added(draft, before, bytes, query) {
      is_from_segment(draft, segment, contents, query)
    }
  }
}

// Turns the places that an index proposes into matches.
part proofs/search

import cores
import io
import ./directory
import ./findings { Draft, Findings }
import ./fitter { Fitter, is_exact }
import ./index { Index, Segment }
import ./index_file { Problem }
import ./pages { Window }
import ./ranking { Location, Match }
import ./ratio_index { Pattern }
import ./records { Record }
import ./report { Report, matches_of }
import ./sieve
import ./small_match { Skipped, SmallMatch }

// Starting the other cores costs about as much as trying this many places.
const places_worth_sharing = 1000

pub fn find(source: Index, query: [Int]) -> Report {
  require query.size > 0

  // Every match that's reported is in the index, as long as nothing changes the file meanwhile.
  claim never uses files except [files.read]
  claim every contents: List<u8> {
    if succeeds and io.holds(source.file.name, contents) {
      every line in result.all_lines() {
        any segment in source.segments { is_in_segment(line.found, segment, contents, query) }
      }
    }
  }

  // Ranking loses none of the matches that were found.
  claim if succeeds {
    any search_segments(_, _) returned found {
      is_permutation(matches_of(result.all_lines()), found.flat_map(each => each.matches()))
    }
  }

  Report.new(search_segments(source, query))
}

spec fn are_in_segments(
  found: [Findings],
  segments: [Segment],
  contents: [u8],
  query: [Int],
) -> Bool {
  found.size == segments.size and every at, segment in segments {
    every each in found[at].matches() { is_in_segment(each, segment, contents, query) }
  }
}

fn search_segments(source: Index, query: [Int]) -> List<Findings> {
  claim if succeeds { result.size == source.segments.size }
  claim every contents: List<u8> {
    if succeeds and io.holds(source.file.name, contents) {
      are_in_segments(result, source.segments, contents, query)
    }
  }

  // A plain match has the query's ratios too, so they find every kind of match at once.
  patterns = if ranking.can_transform(query) { some(ratio_index.patterns(query)) } else { none }
  first = source.segments.first() else return []
  var found = List<Findings>(), searcher = Searcher.new(query, first)
  for done, segment in source.segments {
    rest = source.segments[done..]
    if rest.size > 1 and searcher.place_count * rest.size > places_worth_sharing * done {
      found.append(search_on_all_cores(source.file, rest, query, patterns))
      break
    }

    found.push(searcher.search(source.file, segment, patterns))
  }

  found
}

fn search_on_all_cores(
  file: io.File,
  segments: [Segment],
  query: [Int],
  patterns: List<Pattern>?,
) -> List<Findings> {
  claim if succeeds { result.size == segments.size }
  claim every contents: List<u8> {
    if succeeds and io.holds(file.name, contents) {
      are_in_segments(result, segments, contents, query)
    }
  }

  cores.map(segments, segment => {
    var searcher = Searcher.new(query, segment)
    searcher.search(file, segment, patterns)
  })
}

// One that goes on from segment to segment keeps its buffers and its fitter's verdicts.
type Searcher { ratios: Window, reader: directory.Reader, fitter: Fitter, place_count: Int = 0 }

fn Searcher.new(query: [Int], first: Segment) -> Searcher {
  Searcher {
    ratios: Window.new(first.part),
    reader: directory.Reader.new(first.part),
    fitter: Fitter.new(query),
  }
}

fn Searcher.search(
  edit self,
  file: io.File,
  segment: Segment,
  patterns: List<Pattern>?,
) -> Findings {
  claim @fitter.query == old @fitter.query
  claim every contents: List<u8> {
    if succeeds and io.holds(file.name, contents) {
      every found in result.matches() { is_in_segment(found, segment, contents, @fitter.query) }
    }
  }

  Segment { part, layout, .. } = segment
  @ratios.move_to(part)
  @reader.move_to(part)
  places = match patterns {
    some(ratios) => layout.ratios.find(file, edit @ratios, ratios)
    none => layout.terms.find(file, part, layout.records, @fitter.query)
  }

  @place_count += places.size
  @fit_places(file, segment, places)
}

// Equal codes don't always mean equal ratios, and equal ratios don't always mean a match. They lose
// the scale at a difference of zero, so 1 2 2 3 has the same ones as 1 2 2 9. So each place is
// tried against the terms themselves.
simd fn Searcher.fit_places(edit self, file: io.File, segment: Segment, places: [u32]) -> Findings {
  proved require @reader.records.part == segment.part
  claim @fitter.query == old @fitter.query
  claim every contents: List<u8> {
    if succeeds and io.holds(file.name, contents) and (old @reader.records).shows(contents) {
      every found in result.matches() { is_in_segment(found, segment, contents, @fitter.query) }
    }
  }

  var draft = Draft.new(places.size), done = 0
  stored = segment.layout.records
  stored.begin_walk(file, edit @reader, places)
  while done < places.size {
    invariant every contents: List<u8> {
      if io.holds(file.name, contents) and (old @reader.records).shows(contents) {
        @reader.records.shows(contents) and is_from_segment(draft, segment, contents, @fitter.query)
      }
    }

    stop = stored.next_record(file, edit @reader, places[done..])
    sequence = segment.first_sequence.checked_add(stop.record.sequence) else fail Problem.damaged
    site = Site { record: stop.record, sequence, start: stop.start }
    proposed = places[done..done + stop.place_count]
    tried = if sieve.is_worthwhile(proposed, @fitter.query) {
      sieve.sift(file, edit @reader.records, stop, proposed, @fitter.query)[..]
    } else {
      proposed
    }

    spec before = draft
    fit_record(file, edit @reader.records, edit @fitter, site, tried, edit draft)
    proof stays_in_segment(site, draft, before, segment, @fitter.query)
    done += stop.place_count
  }

  spec all = draft
  found = draft.finish()
  proof permutation_has_same_items(found.entries, all.entries)
  found
}

// Whether the match is in one of the segment's records, in an index file with these contents.
spec fn is_in_segment(found: Match, segment: Segment, contents: [u8], query: [Int]) -> Bool {
  bytes = segment.part.bytes_in(contents)
  any record: Record {
    record.is_in(bytes)
      and is_match_in(found, record, segment.first_sequence + record.sequence, bytes, query)
  }
}

spec fn is_from_segment(draft: Draft, segment: Segment, contents: [u8], query: [Int]) -> Bool {
  (every entry in draft.entries { is_in_segment(entry.full(), segment, contents, query) })
    and every found in draft.large { is_in_segment(found, segment, contents, query) }
}

// A record, its sequence's number in the collection, and its first place.
data Site { record: Record, sequence: u32, start: Int }

// Whether the match names the record's sequence, begins and ends inside the record, and has a
// formula that turns the record's terms from there into the query.
spec fn is_match_in(
  found: Match,
  record: Record,
  sequence: Int,
  bytes: [u8],
  query: [Int],
) -> Bool {
  first = found.location.skipped - record.skipped
  found.location.sequence == sequence
    and 0 <= first <= record.term_count - query.size
    and is_exact(found.formula, record.terms(bytes, first, query.size), query)
}

spec fn small_match_of(found: SmallMatch, sequence: u32) -> Match {
  Match { location: Location { sequence, skipped: found.skipped }, formula: found.formula.full() }
}

// Whether the draft has all that `before` had, and each match that it has added is in the record.
spec fn Site.has_added(self, draft: Draft, before: Draft, bytes: [u8], query: [Int]) -> Bool {
  before.small.is_prefix_of(draft.small)
    and before.large.is_prefix_of(draft.large)
    and (every at in before.small.size..draft.small.size {
      is_match_in(small_match_of(draft.small[at], @sequence), @record, @sequence, bytes, query)
    })
    and every at in before.large.size..draft.large.size {
      is_match_in(draft.large[at], @record, @sequence, bytes, query)
    }
}

// Whether each of the places has a new match in the draft, unless the query can't fit there.
spec fn Site.has_tried(
  self,
  places: [u32],
  draft: Draft,
  before: Draft,
  bytes: [u8],
  query: [Int],
) -> Bool {
  every place in places {
    first = place - @start
    sieve.cannot_match(@record, first, bytes, query)
      or (any at in before.small.size..draft.small.size {
        draft.small[at].skipped == @record.skipped + first
      })
      or any at in before.large.size..draft.large.size {
        draft.large[at].location.skipped == @record.skipped + first
      }
  }
}

inline fn fit_record(
  file: io.File,
  edit window: Window,
  edit fitter: Fitter,
  site: Site,
  places: [u32],
  edit draft: Draft,
) {
  proved require draft.is_ended()
  claim window.part == old window.part and fitter.query == old fitter.query
  claim if succeeds {
    draft.is_ended()
      and (old draft.entries).is_prefix_of(draft.entries)
      and every at in old draft.entries.size..draft.entries.size {
        draft.entries[at].sequence == site.sequence
      }
  }

  claim every contents: List<u8> {
    if succeeds and io.holds(file.name, contents) and (old window).shows(contents) {
      window.shows(contents)
        and site.has_added(draft, old draft, window.part.bytes_in(contents), fitter.query)
        and site.has_tried(places, draft, old draft, window.part.bytes_in(contents), fitter.query)
    }
  }

  Site { record, sequence, start } = site
  (count_before, size) = (draft.count(), fitter.query.size)
  for done, place in places {
    invariant window.part == old window.part and fitter.query == old fitter.query
    invariant draft.entries == old draft.entries
    invariant draft.small.size >= old draft.small.size and draft.large.size >= old draft.large.size
    invariant every contents: List<u8> {
      if io.holds(file.name, contents) and (old window).shows(contents) {
        window.shows(contents)
          and site.has_added(draft, old draft, window.part.bytes_in(contents), fitter.query)
          and site.has_tried(
            places[..done],
            draft,
            old draft,
            window.part.bytes_in(contents),
            fitter.query,
          )
      }
    }

    // A match has to end within its record, and so within its sequence.
    first = u32(place - start)
    if first + size > record.term_count { continue }

    skipped = Skipped.of(Int(record.skipped) + first) else fail Problem.damaged
    (at, bit) = record.cover(file, edit window, first, u32(size))
    match fitter.fit(record.packing, window.from(at), bit) {
      :no_match => {}
      :small(formula) => draft.add_small(SmallMatch { formula, skipped })
      :large(formula) =>
        draft.add_large(Match { location: Location { sequence, skipped }, formula })
    }
  }

  if draft.count() > count_before {
    draft.end_record(sequence, (edit names) => record.add_name(file, edit window, edit names))
  }
}

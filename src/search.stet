// Turns the places that an index proposes into matches.
import cores
import io
import splitmix
import ./findings { Draft, Findings }
import ./formula { Formula }
import ./index { Index, Segment }
import ./index_file { Problem }
import ./pages { Part, Window }
import ./ranking { Location, Match }
import ./ratio_index { Pattern }
import ./records { Record }
import ./report { Report }
import ./small_match { Skipped, SmallFormula, SmallMatch }

// Starting the other cores costs about as much as trying this many places.
const places_worth_sharing = 1000

pub fn find(source: Index, query: [Int]) -> Report {
  require query.size > 0

  // A plain match has the query's ratios too, so they find every kind of match at once.
  patterns = if ranking.can_transform(query) { some(ratio_index.patterns(query)) } else { none }
  var found = List<Findings>(), searcher = Searcher.new(query)
  for done, segment in source.segments {
    rest = source.segments[done..]
    if rest.size > 1 and searcher.place_count * rest.size > places_worth_sharing * done {
      found.append(cores.map(rest, other => {
        var own = Searcher.new(query)
        own.search(source.file, other, query, patterns)
      }))

      break
    }

    found.push(searcher.search(source.file, segment, query, patterns))
  }

  Report.new(found)
}

type Searcher { ratios: Window, reader: records.Reader, fitter: Fitter, place_count: Int = 0 }

fn Searcher.new(query: [Int]) -> Searcher {
  nowhere = Part { first_page: 0, page_count: 0, stamp: 0 }
  Searcher {
    ratios: Window.new(nowhere),
    reader: records.Reader.new(nowhere),
    fitter: Fitter { terms: List.filled(query.size, 0) },
  }
}

fn Searcher.search(
  edit self,
  file: io.File,
  segment: Segment,
  query: [Int],
  patterns: List<Pattern>?,
) -> Findings {
  Segment { part, layout, .. } = segment
  @ratios.move_to(part)
  @reader.move_to(part)
  places = match patterns {
    some(ratios) => layout.ratios.find(file, edit @ratios, ratios)
    none => layout.terms.find(file, part, layout.records, query)
  }

  @place_count += places.size
  @fit_places(file, segment, places, query)
}

// Equal codes don't always mean equal ratios, and equal ratios don't always mean a match. They lose
// the scale at a difference of zero, so 1 2 2 3 has the same ones as 1 2 2 9. So each place is
// tried against the terms themselves.
simd fn Searcher.fit_places(
  edit self,
  file: io.File,
  segment: Segment,
  places: [u32],
  query: [Int],
) -> Findings {
  var draft = Draft.new(places.size)
  edit fitter = @fitter
  stored = segment.layout.records
  stored.each_record(file, edit @reader, places, (edit window, record, start, own) => {
    invariant draft.is_ended()

    sequence = segment.first_sequence.checked_add(record.sequence) else fail Problem.damaged
    count_before = draft.count()
    for place in own {
      invariant draft.count() > count_before or (draft.count() == count_before and draft.is_ended())

      // A match has to end within its record, and so within its sequence.
      first = u32(place - start)
      if first + query.size > record.term_count { break }

      skipped = Skipped.of(Int(record.skipped) + first) else fail Problem.damaged
      small = fitter.fit(file, edit window, record, first, query, large => {
        draft.add_large(Match { location: Location { sequence, skipped }, formula: large })
      })

      if small is some(fitted) { draft.add_small(SmallMatch { formula: fitted, skipped }) }
    }

    if draft.count() > count_before {
      draft.end_record(sequence, (edit names) => record.add_name(file, edit window, edit names))
    }
  })

  draft.finish()
}

// A query with many matches meets the same few terms again and again, so their verdicts are kept.
type Fitter { terms: List<Int>, verdicts: [Verdict; 64] = [Verdict {}; 64] }

// No terms have a `Record.signature` of 0.
type Verdict { signature: u64 = 0, formula: SmallFormula? = none }

// Returns the formula if it's small, and passes it to `on_large` if it isn't.
inline fn Fitter.fit(
  edit self,
  file: io.File,
  edit window: Window,
  record: Record,
  first: u32,
  query: [Int],
  on_large: fn(Formula),
) -> SmallFormula? {
  (at, bit) = record.cover(file, edit window, first, u32(query.size))
  bytes = window.from(at)
  signature = record.signature(bytes, bit, query.size)
  edit verdict = @verdicts[((signature else 0) *% splitmix.increment) >> 58]
  if verdict.signature == signature { return verdict.formula }

  record.unpack(bytes, bit, edit @terms)
  var small: SmallFormula? = none
  if formula.fit(@terms, query) is some(fitted) {
    small = SmallFormula.of(fitted)
    if small is none {
      on_large(fitted)
      return none
    }
  }

  verdict = Verdict { signature: signature else 0, formula: small }
  small
}

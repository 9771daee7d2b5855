// Turns the places that an index proposes into matches.
import cores
import io
import ./findings { Draft, Findings }
import ./fitter { Fitter }
import ./index { Index, Segment }
import ./index_file { Problem }
import ./pages { Part, Window }
import ./ranking { Location, Match }
import ./ratio_index { Pattern }
import ./records
import ./report { Report }
import ./small_match { Skipped, SmallMatch }

// Starting the other cores costs about as much as trying this many places.
const places_worth_sharing = 1000

pub fn find(source: Index, query: [Int]) -> Report {
  require query.size > 0

  // A plain match has the query's ratios too, so they find every kind of match at once.
  patterns = if ranking.can_transform(query) { some(ratio_index.patterns(query)) } else { none }
  var found = List<Findings>(), searcher = Searcher.new(query)
  for done, segment in source.segments {
    rest = source.segments[done..]
    if rest.size > 1 and searcher.place_count * rest.size > places_worth_sharing * done {
      found.append(cores.map(rest, other => {
        var own = Searcher.new(query)
        own.search(source.file, other, patterns)
      }))

      break
    }

    found.push(searcher.search(source.file, segment, patterns))
  }

  Report.new(found)
}

type Searcher { ratios: Window, reader: records.Reader, fitter: Fitter, place_count: Int = 0 }

fn Searcher.new(query: [Int]) -> Searcher {
  nowhere = Part { first_page: 0, page_count: 0, stamp: 0 }
  Searcher {
    ratios: Window.new(nowhere),
    reader: records.Reader.new(nowhere),
    fitter: Fitter.new(query),
  }
}

fn Searcher.search(
  edit self,
  file: io.File,
  segment: Segment,
  patterns: List<Pattern>?,
) -> Findings {
  Segment { part, layout, .. } = segment
  @ratios.move_to(part)
  @reader.move_to(part)
  places = match patterns {
    some(ratios) => layout.ratios.find(file, edit @ratios, ratios)
    none => layout.terms.find(file, part, layout.records, @fitter.query)
  }

  @place_count += places.size
  @fit_places(file, segment, places)
}

// Equal codes don't always mean equal ratios, and equal ratios don't always mean a match. They lose
// the scale at a difference of zero, so 1 2 2 3 has the same ones as 1 2 2 9. So each place is
// tried against the terms themselves.
simd fn Searcher.fit_places(edit self, file: io.File, segment: Segment, places: [u32]) -> Findings {
  var draft = Draft.new(places.size)
  edit judge = @fitter
  size = judge.query.size
  stored = segment.layout.records
  stored.each_record(file, edit @reader, places, (edit window, record, start, own) => {
    invariant draft.is_ended()

    sequence = segment.first_sequence.checked_add(record.sequence) else fail Problem.damaged
    count_before = draft.count()
    for place in own {
      invariant draft.count() > count_before or (draft.count() == count_before and draft.is_ended())

      // A match has to end within its record, and so within its sequence.
      first = u32(place - start)
      if first + size > record.term_count { break }

      skipped = Skipped.of(Int(record.skipped) + first) else fail Problem.damaged
      (at, bit) = record.cover(file, edit window, first, u32(size))
      match judge.fit(record, window.from(at), bit) {
        :no_match => {}
        :small(formula) => draft.add_small(SmallMatch { formula, skipped })
        :large(formula) =>
          draft.add_large(Match { location: Location { sequence, skipped }, formula })
      }
    }

    if draft.count() > count_before {
      draft.end_record(sequence, (edit names) => record.add_name(file, edit window, edit names))
    }
  })

  draft.finish()
}

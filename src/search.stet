// Turns the places that an index proposes into matches.
import cores
import io
import splitmix
import ./formula { Formula }
import ./index { Index, Segment }
import ./index_file { Problem }
import ./pages { Part, Window }
import ./ranking { Location, Match }
import ./ratio_index { Pattern }
import ./records { Record }
import ./report { Findings, Report }
import ./small_match { Skipped, SmallFormula, SmallMatch }

// Starting the other cores costs about as much as trying this many places.
const places_worth_sharing = 1000

pub fn find(source: Index, query: [Int]) -> Report {
  require query.size > 0

  // A plain match has the query's ratios too, so they find every kind of match at once.
  patterns = if ranking.can_transform(query) { some(ratio_index.patterns(query)) } else { none }
  var findings = List<Findings>(), searcher = Searcher.new(query)
  for done, segment in source.segments {
    rest = source.segments[done..]
    if rest.size > 1 and searcher.place_count * rest.size > places_worth_sharing * done {
      findings.append(cores.map(rest, other => {
        var own = Searcher.new(query)
        own.search(source.file, other, query, patterns)
      }))

      break
    }

    findings.push(searcher.search(source.file, segment, query, patterns))
  }

  Report.new(findings)
}

type Searcher { ratios: Window, reader: records.Reader, fitter: Fitter, place_count: Int = 0 }

fn Searcher.new(query: [Int]) -> Searcher {
  nowhere = Part { first_page: 0, page_count: 0, stamp: 0 }
  Searcher {
    ratios: Window.new(nowhere),
    reader: records.Reader.new(nowhere),
    fitter: Fitter { terms: List.filled(query.size, 0) },
  }
}

fn Searcher.search(
  edit self,
  file: io.File,
  segment: Segment,
  query: [Int],
  patterns: List<Pattern>?,
) -> Findings {
  Segment { part, layout, .. } = segment
  @ratios.move_to(part)
  @reader.move_to(part)
  places = match patterns {
    some(ratios) => layout.ratios.find(file, edit @ratios, ratios)
    none => layout.terms.find(file, part, layout.records, query)
  }

  @place_count += places.size
  @fit_places(file, segment, places, query)
}

// The small matches in one record.
type Group { sequence: u32, from: Int, to: Int }

// Equal codes don't always mean equal ratios, and equal ratios don't always mean a match. They lose
// the scale at a difference of zero, so 1 2 2 3 has the same ones as 1 2 2 9. So each place is
// tried against the terms themselves.
simd fn Searcher.fit_places(
  edit self,
  file: io.File,
  segment: Segment,
  places: [u32],
  query: [Int],
) -> Findings {
  var found = Findings {}, groups = List<Group>()
  found.small.reserve_exact(places.size)
  edit fitter = @fitter
  segment.layout.records.each_record(
    file,
    edit @reader,
    places,
    (edit window, record, start, own) => {
      sequence = segment.first_sequence.checked_add(record.sequence) else fail Problem.damaged
      (small_count, large_count) = (found.small.size, found.large.size)
      name = u32(groups.size)
      for place in own {
        // A match has to end within its record, and so within its sequence.
        first = u32(place - start)
        if first + query.size > record.term_count { break }

        skipped = Skipped.of(Int(record.skipped) + first) else fail Problem.damaged
        small = fitter.fit(file, edit window, record, first, query, large => {
          found.large.push(Match { location: Location { sequence, skipped }, formula: large })
        })

        if small is some(fitted) {
          found.small.push(SmallMatch { formula: fitted, skipped, name })
        }
      }

      if found.small.size > small_count {
        groups.push(Group { sequence, from: small_count, to: found.small.size })
        record.with_name(file, edit window, text => found.small_names.push(text))
      }

      if found.large.size > large_count {
        record.with_name(file, edit window, text => { found.large_names[sequence] = text })
      }
    },
  )

  rank(edit found.small, groups)
  found
}

// Records are stored by their width, so ties first have to be put back in the collection's order.
fn rank(edit matches: [SmallMatch], take groups: List<Group>) {
  if matches.size < 2 { return }
  groups.sort_by_int(group => group.sequence)
  var in_order = List<SmallMatch>()
  in_order.reserve_exact(matches.size)
  for group in groups { in_order.extend(matches[group.from..group.to]) }
  for to, from in small_match.ranked_order(in_order) { matches[to] = in_order[from] }
}

// A query with many matches meets the same few terms again and again, so their verdicts are kept.
type Fitter { terms: List<Int>, verdicts: [Verdict; 64] = [Verdict {}; 64] }

// No terms have a `Record.signature` of 0.
type Verdict { signature: u64 = 0, formula: SmallFormula? = none }

// Returns the formula if it's small, and passes it to `on_large` if it isn't.
inline fn Fitter.fit(
  edit self,
  file: io.File,
  edit window: Window,
  record: Record,
  first: u32,
  query: [Int],
  on_large: fn(Formula),
) -> SmallFormula? {
  (at, bit) = record.cover(file, edit window, first, u32(query.size))
  bytes = window.from(at)
  signature = record.signature(bytes, bit, query.size)
  edit verdict = @verdicts[((signature else 0) *% splitmix.increment) >> 58]
  if verdict.signature == signature { return verdict.formula }

  record.unpack(bytes, bit, edit @terms)
  var small: SmallFormula? = none
  if formula.fit(@terms, query) is some(fitted) {
    small = SmallFormula.of(fitted)
    if small is none {
      on_large(fitted)
      return none
    }
  }

  verdict = Verdict { signature: signature else 0, formula: small }
  small
}

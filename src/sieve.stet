// Rules out the places where a long query can't begin, in time that's linear in the terms and the
// query together. In a regular sequence, millions of overlapping places may each agree with most of
// the query, so trying them one by one takes the product of the two.
import io
import ./directory { Stop }
import ./formula { has_no_formula, rough_line_through }
import ./pages { Window }
import ./records { Record }

// Trying a place takes a step for each term of the query. That's only worth avoiding if more places
// than this overlap.
pub const few_overlaps = 64

pub inline fn is_worthwhile(places: [u32], query: [Int]) -> Bool {
  min(places.size, query.size) > few_overlaps
}

// Whether the query would go past the record's end from its term `first`, or no formula fits there.
pub spec fn cannot_match(record: Record, first: Int, bytes: [u8], query: [Int]) -> Bool {
  first + query.size > record.term_count
    or has_no_formula(record.terms(bytes, first, query.size), query)
}

// Returns those of a record's places that are still worth trying.
pub inline fn sift(
  file: io.File,
  edit window: Window,
  stop: Stop,
  places: [u32],
  query: [Int],
) -> List<u32> {
  claim window.part == old window.part

  // A place is only left out if the query can't fit there.
  claim every contents: List<u8> {
    if succeeds and io.holds(file.name, contents) and (old window).shows(contents) {
      window.shows(contents) and every place in places {
        result.has(place)
          or cannot_match(stop.record, place - stop.start, window.part.bytes_in(contents), query)
      }
    }
  }

  // A crowd's places all overlap, so it takes at most twice as many terms as the query has.
  var kept = List<u32>()
  crowds = places.chunks_by(place => place / query.size)
  for done, crowd in crowds {
    invariant every contents: List<u8> {
      if io.holds(file.name, contents) and (old window).shows(contents) {
        window.shows(contents) and every place in crowds[..done].flat_map(each => each) {
          kept.has(place)
            or cannot_match(stop.record, place - stop.start, window.part.bytes_in(contents), query)
        }
      }
    }

    if crowd.size <= few_overlaps {
      kept.extend(crowd)
    } else {
      // allow(slow-guard): checking a crowd's order takes far less than sifting it.
      kept.append(sift_crowd(file, edit window, stop, crowd, query))
    }
  }

  kept
}

fn sift_crowd(
  file: io.File,
  edit window: Window,
  stop: Stop,
  crowd: [u32],
  query: [Int],
) -> List<u32> {
  require crowd.size > 0, crowd.is_sorted()
  claim window.part == old window.part

  // A place is only left out if the query can't fit there.
  claim every contents: List<u8> {
    if succeeds and io.holds(file.name, contents) and (old window).shows(contents) {
      window.shows(contents) and every place in crowd {
        result.has(place)
          or cannot_match(stop.record, place - stop.start, window.part.bytes_in(contents), query)
      }
    }
  }

  Stop { record, start, .. } = stop
  first = u32(crowd[0] - start)
  end = min(crowd[crowd.size - 1] - start + query.size, record.term_count)
  if end - first < query.size { return [] }

  var terms = List.filled(end - first, 0)
  record.read_terms(file, edit window, first, edit terms)
  may_fit = possible_starts(terms, query)
  prove every contents: List<u8> {
    if io.holds(file.name, contents) and (old window).shows(contents) {
      every skipped, is_left in may_fit {
        is_left
          or has_no_formula(
            record.terms(window.part.bytes_in(contents), first + skipped, query.size),
            query,
          )
      }
    }
  } by {
    terms_within(record, window.part.bytes_in(contents), first, terms.size, query.size)
  }

  crowd.filter(place => may_fit.get(place - crowd[0]) == true)
}

// Says whether the query may fit, for each start in `terms` that leaves room for it. This is the Z
// algorithm, with "some formula connects them" in place of "they're equal".
fn possible_starts(terms: [Int], query: [Int]) -> List<Bool> {
  require 0 < query.size <= terms.size
  claim result.size == terms.size - query.size + 1

  // No match is lost.
  claim every start, may_fit in result {
    may_fit or has_no_formula(terms[start..start + query.size], query)
  }

  // The query goes first, so that its overlaps with itself are known by the time they're needed.
  row = query + terms
  other = query.find_where(term => term != query[0]) else query.size

  // `reaches` has how many of the query's first terms fit at each start. Of all those fits,
  // `row[from..to]` ends the latest.
  var reaches: List<Size> = [query.size], from = 0, to = 0
  for start in 1..terms.size + 1 {
    invariant reaches.size == start
    invariant every at, reach in reaches {
      reach == query.size or has_no_formula(row[at..at + query.size], query)
    }

    // Up to `to`, the row is a copy of the query's start, but for a formula, and so fits as that
    // does.
    var reach: Size = if start < to { min(reaches[start - from], to - start) } else { 0 }
    here = row[start..start + query.size]
    while reach != query.size and fits_next(here, query, other, reach) { reach += 1 }
    if start + reach > to { (from, to) = (start, start + reach) }
    reaches.push(reach)
  }

  reaches[query.size..].map(reach => reach == query.size)
}

// If a formula connects the first `n` terms to the query's, says whether one connects the next too.
// `other` is where the query first differs from its first term.
inline fn fits_next(terms: [Int], query: [Int], other: Size, n: Size) -> Bool {
  require terms.size == query.size, n < query.size
  proved require other == (query.find_where(term => term != query[0]) else query.size)
  claim result or has_no_formula(terms, query)

  if n <= other { return (terms[n] == terms[0]) == (n < other) }

  line = rough_line_through(terms[0], query[0], terms[other], query[other])
  if line.maps(terms[n], query[n]) { return true }
  proof if terms[other] != terms[0] { formula.no_other_fits(line, terms, query, other, n) }
  false
}

// Some of a record's terms are the same whether they're read alone or with others around them.
proof fn terms_within(record: Record, bytes: [u8], first: Int, count: Int, size: Int) {
  require 0 <= size
  claim every skipped in 0..count - size + 1 {
    record.terms(bytes, first, count)[skipped..skipped + size]
      == record.terms(bytes, first + skipped, size)
  }
}

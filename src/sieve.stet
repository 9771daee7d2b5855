// Rules out the places where a long query can't begin, in time that's linear in the terms and the
// query together. In a regular sequence, millions of overlapping places may each agree with most of
// the query, so trying them one by one takes the product of the two.
//
// This is the Z algorithm, with "some formula connects them" in place of "they're equal".
import ./formula { has_no_formula, rough_line_through }

// Says whether the query may fit, for each start in `terms` that leaves room for it.
pub fn possible_starts(terms: [Int], query: [Int]) -> List<Bool> {
  require 0 < query.size <= terms.size
  claim result.size == terms.size - query.size + 1

  // No match is lost.
  claim every start, may_fit in result {
    may_fit or has_no_formula(terms[start..start + query.size], query)
  }

  // The query goes first, so that its overlaps with itself are known by the time they're needed.
  row = query + terms
  other = query.find_where(term => term != query[0]) else query.size

  // `reaches` has how many of the query's first terms fit at each start. Of all those fits,
  // `row[from..to]` ends the latest.
  var reaches: List<Size> = [query.size], from = 0, to = 0
  for start in 1..terms.size + 1 {
    invariant reaches.size == start
    invariant every at, reach in reaches {
      reach == query.size or has_no_formula(row[at..at + query.size], query)
    }

    // Up to `to`, the row is a copy of the query's start, but for a formula, and so fits as that
    // does.
    var reach: Size = if start < to { min(reaches[start - from], to - start) } else { 0 }
    here = row[start..start + query.size]
    while reach != query.size and fits_next(here, query, other, reach) { reach += 1 }
    if start + reach > to { (from, to) = (start, start + reach) }
    reaches.push(reach)
  }

  reaches[query.size..].map(reach => reach == query.size)
}

// If a formula connects the first `n` terms to the query's, says whether one connects the next too.
// `other` is where the query first differs from its first term.
inline fn fits_next(terms: [Int], query: [Int], other: Size, n: Size) -> Bool {
  require terms.size == query.size, n < query.size
  proved require other == (query.find_where(term => term != query[0]) else query.size)
  claim result or has_no_formula(terms, query)

  if n <= other { return (terms[n] == terms[0]) == (n < other) }

  line = rough_line_through(terms[0], query[0], terms[other], query[other])
  if line.maps(terms[n], query[n]) { return true }
  proof if terms[other] != terms[0] { formula.no_other_fits(line, terms, query, other, n) }
  false
}

// Finds the best near match for a query in one sequence. Here a sequence is a list of terms, with
// none for each that overflowed.
import ./formula { Formula, line_through, rough_line_through, shift_through }

const min_agreeing = 5
const max_exceptions = 2

// One of a query's known terms, and its position, which counts from 0.
pub data Known { at: Size, value: Int }

// An unknown term is none.
pub type Query { pub readonly terms: List<Int?>, pub readonly known: List<Known> }

// Returns none if too few of the terms are known.
pub fn Query.of(take terms: List<Int?>) -> Query? {
  var known = List<Known>()
  for at, term in terms {
    if term is some(value) { known.push(Known { at, value }) }
  }

  if known.size < min_agreeing { none } else { Query { terms, known } }
}

fn Query.allowance(self) -> Int { min(max_exceptions, @known.size - min_agreeing) }

// Sets each q(n) against a(n+k). The exceptions are in order.
pub data NearMatch { formula: Formula, k: Int, exceptions: List<Known> }

// The smaller comes first.
pub type Rank = (Int, Int, i128, Int)

pub fn NearMatch.rank(self) -> Rank {
  (@exceptions.size, Int(@formula.kind()), @formula.largest_number(), @k)
}

fn NearMatch.is_better(self, other: NearMatch) -> Bool {
  if @rank() != other.rank() { return @rank() < other.rank() }
  @exceptions.map(known => known.at) < other.exceptions.map(known => known.at)
}

// Returns none outside the sequence, and for an overflow.
pub inline fn term_at(terms: [Int?], at: Int) -> Int? { try terms.get(at) }

inline fn Known.is_exception(self, formula: Formula, terms: [Int?], k: Int) -> Bool {
  not (term_at(terms, @at + k) is some(term) and formula.maps(term, @value))
}

pub fn Query.best_in(self, terms: [Int?]) -> NearMatch? {
  // With any other k, too many known terms would fall outside the sequence.
  allowance = @allowance()
  (from, to) = (-@known[allowance].at, terms.size - @known[@known.size - 1 - allowance].at)

  var best: NearMatch? = none
  for k in from..to {
    for first in 0..allowance + 1 { @try_from(first, terms, k, edit best) }
  }

  best
}

// Tries the formulas for which `@known[first]` is the first term that agrees. The next that agrees
// settles the formula, unless it only repeats that one, on both sides. So each term that isn't such
// a repeat is tried as that next one, and is then counted as an exception.
inline fn Query.try_from(self, first: Int, terms: [Int?], k: Int, edit best: NearMatch?) {
  allowed = best?.exceptions.size else @allowance()
  if first > allowed { return }
  x0 = term_at(terms, @known[first].at + k) else return
  y0 = @known[first].value

  var spare = allowed - first
  for next in first + 1..@known.size {
    (term, y1) = (term_at(terms, @known[next].at + k), @known[next].value)
    if term == x0 and y1 == y0 { continue }
    if term is some(x1)
        and x1 != x0
        and y1 != y0
        and has_at_most(spare, @known[next + 1..], rough_line_through(x0, y0, x1, y1), terms, k) {
      @offer(line_through(x0, y0, x1, y1), terms, k, edit best)
    }

    if spare == 0 { return }
    spare -= 1
  }

  // The terms that are left are all equal, so any scale would do, and a shift ranks first.
  @offer(shift_through(x0, y0), terms, k, edit best)
}

// Whether no more than `limit` of the known terms are exceptions.
inline fn has_at_most(limit: Int, known: [Known], formula: Formula, terms: [Int?], k: Int) -> Bool {
  var count = 0
  for each in known {
    count += Int(each.is_exception(formula, terms, k))
    if count > limit { return false }
  }

  true
}

// Makes this formula the best so far, if it's better.
fn Query.offer(self, formula: Formula, terms: [Int?], k: Int, edit best: NearMatch?) {
  exceptions = @known.filter(each => each.is_exception(formula, terms, k))
  found = NearMatch { formula, k, exceptions }
  if best is some(other) and not found.is_better(other) { return }
  best = found
}

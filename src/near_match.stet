// Finds the best near match for a query in one sequence. Here a sequence is a list of terms, with
// none for each that overflowed.
part proofs/near_match

import ./formula { Formula, line_through, rough_line_through, shift_through }
import ./ratio { are_coprime }

const min_agreeing = 5
const max_exceptions = 2

// One of a query's known terms, and its position, which counts from 0.
pub data Known { at: Size, value: Int }

// An unknown term is none.
pub type Query { pub readonly terms: List<Int?>, pub readonly known: List<Known> }
  claim @known.size >= 5 and are_known(@known, @terms)

// Whether these are just the terms that are known, in order.
pub spec fn are_known(known: [Known], terms: [Int?]) -> Bool {
  (every each in known { terms.get(each.at) == some(some(each.value)) })
    and (every at, term in terms {
      term is none or any each in known { each.at == at }
    })
    and every later in 0..known.size, earlier in 0..later { known[earlier].at < known[later].at }
}

// Returns none if too few of the terms are known.
pub fn Query.of(take terms: List<Int?>) -> Query? {
  claim (result is none) == (terms.count(term => term is not none) < 5)
  claim if result is some(query) { query.terms == terms }

  var known = List<Known>()
  for at, term in terms {
    invariant are_known(known, terms[..at])
      and known.size == terms[..at].count(each => each is not none)

    if term is some(value) { known.push(Known { at, value }) }
  }

  if known.size < min_agreeing { none } else { Query { terms, known } }
}

fn Query.allowance(self) -> Int { min(max_exceptions, @known.size - min_agreeing) }

// Sets each q(n) against a(n+k). The exceptions are in order.
pub data NearMatch { formula: Formula, k: Int, exceptions: List<Known> }

// Any way to set a query against a sequence, with numbers of any size:
// q(n) = (scale * a(n+k) + offset) / divisor
pub spec data Guess { scale: Int, offset: Int, divisor: Int, k: Int }

pub spec fn guess_of(formula: Formula, k: Int) -> Guess {
  Guess { scale: formula.scale, offset: formula.offset, divisor: formula.divisor, k }
}

pub spec fn Guess.maps(self, term: Int, value: Int) -> Bool {
  opaque
  @divisor * value == @scale * term + @offset
}

pub spec fn Guess.agrees(self, known: Known, terms: [Int?]) -> Bool {
  terms.get(known.at + @k) is some(some(term)) and @maps(term, known.value)
}

spec fn Guess.exceptions(self, known: [Known], terms: [Int?]) -> [Known] {
  known.filter(each => not @agrees(each, terms))
}

spec fn Guess.is_near(self, known: [Known], terms: [Int?]) -> Bool {
  count = @exceptions(known, terms).size
  @scale != 0 and @divisor > 0 and count <= 2 and known.size - count >= 5
}

// Whether it's a near match, and lists just the terms that don't agree.
pub spec fn NearMatch.is_true(self, known: [Known], terms: [Int?]) -> Bool {
  guess = guess_of(@formula, @k)
  guess.is_near(known, terms) and @exceptions == guess.exceptions(known, terms)
}

spec fn is_sound(best: NearMatch?, known: [Known], terms: [Int?]) -> Bool {
  if best is some(found) { found.is_true(known, terms) }
}

// The order of one sequence's near matches: fewer exceptions, the kind, the largest number, k, and
// then the earlier first and second exceptions.
spec fn Guess.standing(self, known: [Known], terms: [Int?]) -> (Int, Int, Int, Int, Int, Int) {
  odd = @exceptions(known, terms)
  (odd.size, @kind(), @largest_number(), @k, odd.get(0)?.at else 0, odd.get(1)?.at else 0)
}

spec fn Guess.kind(self) -> Int { 2 * Int(@scale != @divisor) + Int(@offset != 0) }

spec fn Guess.largest_number(self) -> Int {
  max(max(max(@scale, -@scale), max(@offset, -@offset)), @divisor)
}

// Whether there's a best so far, and the guess is no better.
spec fn covers(best: NearMatch?, guess: Guess, known: [Known], terms: [Int?]) -> Bool {
  best is some(found)
    and guess_of(found.formula, found.k).standing(known, terms) <= guess.standing(known, terms)
}

// The smaller comes first.
pub type Rank = (Int, Int, i128, Int)

pub fn NearMatch.rank(self) -> Rank {
  (@exceptions.size, Int(@formula.kind()), @formula.largest_number(), @k)
}

fn NearMatch.is_better(self, other: NearMatch) -> Bool {
  if @rank() != other.rank() { return @rank() < other.rank() }
  (@exception_at(0), @exception_at(1)) < (other.exception_at(0), other.exception_at(1))
}

// Matches of equal rank have as many exceptions, so one that's missing from both decides nothing.
fn NearMatch.exception_at(self, number: Int) -> Int { @exceptions.get(number)?.at else 0 }

// Returns none outside the sequence, and for an overflow.
pub inline fn term_at(terms: [Int?], at: Int) -> Int? { try terms.get(at) }

inline fn Known.is_exception(self, formula: Formula, terms: [Int?], k: Int) -> Bool {
  claim result == not guess_of(formula, k).agrees(self, terms)

  not (term_at(terms, @at + k) is some(term) and formula.maps(term, @value))
}

pub fn Query.best_in(self, terms: [Int?]) -> NearMatch? {
  claim is_sound(result, @known, terms)

  // If there's any near match, one is found, and none is better.
  claim every guess: Guess {
    if guess.is_near(@known, terms) { covers(result, guess, @known, terms) }
  }

  // With any other k, too many known terms would fall outside the sequence.
  allowance = @allowance()
  (from, to) = (-@known[allowance].at, terms.size - @known[@known.size - 1 - allowance].at)

  prove every guess: Guess {
    if guess.is_near(@known, terms) { from <= guess.k < to }
  } by {
    stays_close(guess, @known, terms, allowance)
  }

  var best: NearMatch? = none
  for k in from..to {
    // No near match at an earlier k is better than the best so far.
    invariant every guess: Guess {
      if guess.is_near(@known, terms) and guess.k < k { covers(best, guess, @known, terms) }
    }

    for first in 0..allowance + 1 {
      // One at this k can only be better if all of the terms before `first` are exceptions.
      invariant every guess: Guess {
        if guess.is_near(@known, terms)
            and guess.k <= k
            and not covers(best, guess, @known, terms) {
          guess.k == k and guess.exceptions(@known[..first], terms).size == first
        }
      }

      @try_from(first, terms, k, edit best)
    }
  }

  best
}

// Tries the formulas for which `@known[first]` is the first term that agrees. The next that agrees
// settles the formula, unless it only repeats that one, on both sides. So each term that isn't such
// a repeat is tried as that next one, and is then counted as an exception.
inline fn Query.try_from(self, first: Int, terms: [Int?], k: Int, edit best: NearMatch?) {
  proved require 0 <= first <= 2, is_sound(best, @known, terms)
  claim is_sound(best, @known, terms)
  claim every guess: Guess {
    if covers(old best, guess, @known, terms) or guess.begins_at(first, k, @known, terms) {
      covers(best, guess, @known, terms)
    }
  }

  allowed = best?.exceptions.size else @allowance()
  if first > allowed { return }
  x0 = term_at(terms, @known[first].at + k) else return
  y0 = @known[first].value

  var spare = allowed - first
  for next in first + 1..@known.size {
    // No formula through the first term has more exceptions so far than have been counted.
    invariant every guess: Guess {
      if guess.k == k and guess.maps(x0, y0) {
        guess.exceptions(@known[..next], terms).size <= allowed - spare
      }
    }

    // One that could still be better has all of those, and has only agreed with repeats.
    invariant every guess: Guess {
      if not covers(best, guess, @known, terms) {
        not covers(old best, guess, @known, terms)
          and if guess.begins_at(first, k, @known, terms) {
            guess.exceptions(@known[..next], terms).size == allowed - spare
              and guess.exceptions(@known, terms).size <= allowed
              and guess.only_agrees_at(x0, y0, @known[..next], terms)
          }
      }
    }

    (term, y1) = (term_at(terms, @known[next].at + k), @known[next].value)
    if term == x0 and y1 == y0 { continue }

    if term is some(x1) and x1 != x0 and y1 != y0 {
      rough = rough_line_through(x0, y0, x1, y1)
      proof lines_are_alike(guess_of(rough, k), x0, y0, x1, y1, @known[next + 1..], terms)
      if has_at_most(spare, @known[next + 1..], rough, terms, k) {
        line = line_through(x0, y0, x1, y1)
        proof reduced_line_is_best(guess_of(line, k), x0, y0, x1, y1, @known, terms)
        @offer(line, terms, k, edit best)
      }
    }

    proof is_one_to_one(x0, y0)
    if spare == 0 { return }
    spare -= 1
  }

  // The terms that are left are all equal, so any scale would do, and a shift ranks first.
  proof shift_is_best(guess_of(shift_through(x0, y0), k), x0, y0, @known, terms)
  @offer(shift_through(x0, y0), terms, k, edit best)
}

// Whether no more than `limit` of the known terms are exceptions.
inline fn has_at_most(limit: Int, known: [Known], formula: Formula, terms: [Int?], k: Int) -> Bool {
  proved require limit >= 0
  claim result == (guess_of(formula, k).exceptions(known, terms).size <= limit)

  var count = 0
  for done, each in known {
    invariant count == guess_of(formula, k).exceptions(known[..done], terms).size and count <= limit

    count += Int(each.is_exception(formula, terms, k))
    if count > limit { return false }
  }

  true
}

// Makes this formula the best so far, if it's better.
fn Query.offer(self, formula: Formula, terms: [Int?], k: Int, edit best: NearMatch?) {
  proved require guess_of(formula, k).is_near(@known, terms), is_sound(best, @known, terms)
  claim is_sound(best, @known, terms) and covers(best, guess_of(formula, k), @known, terms)
  claim every guess: Guess {
    if covers(old best, guess, @known, terms) { covers(best, guess, @known, terms) }
  }

  exceptions = @known.filter(each => each.is_exception(formula, terms, k))
  found = NearMatch { formula, k, exceptions }
  if best is some(other) and not found.is_better(other) { return }
  best = found
}

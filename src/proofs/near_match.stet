part of near_match

spec fn Guess.is_like(self, other: Guess) -> Bool {
  @k == other.k and every term: Int, value: Int { @maps(term, value) == other.maps(term, value) }
}

// Two points settle a line.
proof fn same_line(one: Guess, other: Guess, x0: Int, y0: Int, x1: Int, y1: Int) {
  require one.k == other.k, one.divisor > 0, other.divisor > 0, x0 != x1
  require one.maps(x0, y0), one.maps(x1, y1), other.maps(x0, y0), other.maps(x1, y1)
  claim one.scale * other.divisor == other.scale * one.divisor
  claim one.offset * other.divisor == other.offset * one.divisor
  claim one.is_like(other)

  prove one.divisor * (y1 - y0) == one.scale * (x1 - x0)
  prove one.scale * other.divisor == other.scale * one.divisor
  prove one.offset * other.divisor == other.offset * one.divisor
  prove every term: Int, value: Int { one.maps(term, value) == other.maps(term, value) } by {
    prove other.divisor * (one.divisor * value - one.scale * term - one.offset)
      == one.divisor * (other.divisor * value - other.scale * term - other.offset)
  }
}

proof fn same_exceptions(one: Guess, other: Guess, known: [Known], terms: [Int?]) {
  require one.is_like(other)
  claim one.exceptions(known, terms) == other.exceptions(known, terms)
}

proof fn exceptions_split(guess: Guess, known: [Known], terms: [Int?], at: Int) {
  require 0 <= at < known.size
  claim guess.exceptions(known, terms).size
    == guess.exceptions(known[..at], terms).size
      + Int(not guess.agrees(known[at], terms))
      + guess.exceptions(known[at + 1..], terms).size
}

// Whether it's a near match at this k, and `known[first]` is the first term that agrees.
spec fn Guess.begins_at(self, first: Int, k: Int, known: [Known], terms: [Int?]) -> Bool {
  @k == k
    and @is_near(known, terms)
    and 0 <= first < known.size
    and @exceptions(known[..first], terms).size == first
    and @agrees(known[first], terms)
}

spec fn Guess.only_agrees_at(self, x: Int, y: Int, known: [Known], terms: [Int?]) -> Bool {
  every each in known {
    if @agrees(each, terms) { terms.get(each.at + @k) == some(some(x)) and each.value == y }
  }
}

spec fn Guess.joins(self, x0: Int, y0: Int, x1: Int, y1: Int) -> Bool {
  @divisor > 0 and x0 != x1 and @maps(x0, y0) and @maps(x1, y1)
}

// A formula gives equal values for equal terms, and for no others.
proof fn is_one_to_one(x0: Int, y0: Int) {
  claim every guess: Guess, x1: Int, y1: Int {
    if guess.scale != 0 and guess.divisor > 0 and guess.maps(x0, y0) and guess.maps(x1, y1) {
      (x0 == x1) == (y0 == y1)
    }
  }
}

// All of the formulas through two points have the same exceptions.
proof fn lines_are_alike(
  line: Guess,
  x0: Int,
  y0: Int,
  x1: Int,
  y1: Int,
  known: [Known],
  terms: [Int?],
) {
  require line.joins(x0, y0, x1, y1)
  claim every guess: Guess {
    if guess.k == line.k and guess.joins(x0, y0, x1, y1) {
      guess.exceptions(known, terms) == line.exceptions(known, terms)
    }
  } by {
    same_line(line, guess, x0, y0, x1, y1)
    same_exceptions(line, guess, known, terms)
  }
}

// Of the formulas through two points, the one in lowest terms ranks first.
proof fn reduced_line_is_best(
  line: Guess,
  x0: Int,
  y0: Int,
  x1: Int,
  y1: Int,
  known: [Known],
  terms: [Int?],
) {
  require line.joins(x0, y0, x1, y1), are_coprime(line.scale, line.divisor)
  claim every guess: Guess {
    if guess.k == line.k and guess.joins(x0, y0, x1, y1) {
      line.standing(known, terms) <= guess.standing(known, terms)
    }
  } by {
    same_line(line, guess, x0, y0, x1, y1)
    same_exceptions(line, guess, known, terms)

    // The guess is the line with each of its numbers multiplied by the same factor.
    ratio.lowest_is_smallest(line.scale, line.divisor, guess.scale, guess.divisor)
    multiple_is_no_simpler(line, guess)
  }
}

proof fn multiple_is_no_simpler(line: Guess, multiple: Guess) {
  require 0 < line.divisor <= multiple.divisor
  require line.scale * multiple.divisor == multiple.scale * line.divisor
  require line.offset * multiple.divisor == multiple.offset * line.divisor
  claim line.kind() == multiple.kind(), line.largest_number() <= multiple.largest_number()
}

// A formula that only agrees at one point is no better than the shift through that point.
proof fn shift_is_best(shift: Guess, x: Int, y: Int, known: [Known], terms: [Int?]) {
  require shift.scale == 1, shift.divisor == 1, shift.maps(x, y)
  claim every guess: Guess {
    if guess.k == shift.k
        and guess.divisor > 0
        and guess.maps(x, y)
        and guess.only_agrees_at(x, y, known, terms) {
      shift.standing(known, terms) <= guess.standing(known, terms)
    }
  } by {
    prove shift.exceptions(known, terms).size <= guess.exceptions(known, terms).size

    // Either it's that same shift, or it's of a worse kind.
    if guess.scale == guess.divisor {
      same_line(shift, guess, x, y, x + 1, y + 1)
      same_exceptions(shift, guess, known, terms)
      multiple_is_no_simpler(shift, guess)
    }
  }
}

// The terms that fall before the sequence, or after it, are exceptions.
proof fn stays_close(guess: Guess, known: [Known], terms: [Int?], allowance: Int) {
  require 0 <= allowance < known.size, guess.exceptions(known, terms).size <= allowance
  require every later in 0..known.size, earlier in 0..later { known[earlier].at < known[later].at }
  claim known[allowance].at + guess.k >= 0
  claim known[known.size - 1 - allowance].at + guess.k < terms.size

  // Otherwise that term and all before it would be exceptions, which is one too many.
  exceptions_split(guess, known, terms, allowance)
  if known[allowance].at + guess.k < 0 { all_are_exceptions(guess, known[..allowance], terms) }

  // The same goes for the other end.
  exceptions_split(guess, known, terms, known.size - 1 - allowance)
  if known[known.size - 1 - allowance].at + guess.k >= terms.size {
    all_are_exceptions(guess, known[known.size - allowance..], terms)
  }
}

proof fn all_are_exceptions(guess: Guess, known: [Known], terms: [Int?]) {
  require every each in known { not guess.agrees(each, terms) }
  claim guess.exceptions(known, terms).size == known.size
}

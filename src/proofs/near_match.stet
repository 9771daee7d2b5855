part of near_match

spec fn Guess.is_like(self, other: Guess) -> Bool {
  @k == other.k and every term: Int, value: Int { @maps(term, value) == other.maps(term, value) }
}

// Two points settle a line.
proof fn same_line(one: Guess, other: Guess, x0: Int, y0: Int, x1: Int, y1: Int) {
  require one.k == other.k, one.divisor > 0, other.divisor > 0, x0 != x1
  require one.maps(x0, y0), one.maps(x1, y1), other.maps(x0, y0), other.maps(x1, y1)
  claim one.scale * other.divisor == other.scale * one.divisor
  claim one.offset * other.divisor == other.offset * one.divisor
  claim one.is_like(other)

  prove one.divisor * (y1 - y0) == one.scale * (x1 - x0)
  prove other.divisor * (y1 - y0) == other.scale * (x1 - x0)
  prove (one.scale * other.divisor - other.scale * one.divisor) * (x1 - x0) == 0
  prove one.scale * other.divisor == other.scale * one.divisor
  prove one.offset * other.divisor == other.offset * one.divisor
  prove every term: Int, value: Int { one.maps(term, value) == other.maps(term, value) } by {
    prove other.divisor * (one.divisor * value - one.scale * term - one.offset)
      == one.divisor * (other.divisor * value - other.scale * term - other.offset)
  }
}

proof fn same_exceptions(one: Guess, other: Guess, known: [Known], terms: [Int?]) {
  require one.is_like(other)
  claim one.exceptions(known, terms) == other.exceptions(known, terms)
}

proof fn exceptions_split(guess: Guess, known: [Known], terms: [Int?], at: Int) {
  require 0 <= at < known.size
  claim guess.exceptions(known, terms).size
    == guess.exceptions(known[..at], terms).size
      + Int(not guess.agrees(known[at], terms))
      + guess.exceptions(known[at + 1..], terms).size
}

// The formula that connects a query to some terms of a sequence. The indexes only propose places,
// and `fit` decides whether each is a match.
must not panic

import ./ratio { Difference, Ratio, are_coprime }

// query = (scale * term + offset) / divisor
pub data Formula { scale: Difference, offset: Offset, divisor: u64 }
pub type Offset = i128 where it >= -0x7fff_ffff_ffff_ffff_ffff_ffff_ffff_ffff

// The kinds of formula, from the best rank to the worst.
pub table Kind       | label: Str {
  plain              | "plain"
  shifted            | "shifted"
  scaled             | "scaled"
  scaled_and_shifted | "scaled+shifted"
}

// The arithmetic in a spec is exact, so nothing here can overflow or round.
spec fn connects(scale: Int, offset: Int, divisor: Int, terms: [Int], query: [Int]) -> Bool {
  scale != 0
    and divisor > 0
    and terms.size == query.size
    and every n in 0..query.size { divisor * query[n] == scale * terms[n] + offset }
}

pub spec fn Formula.reproduces(self, terms: [Int], query: [Int]) -> Bool {
  connects(@scale, @offset, @divisor, terms, query)
}

// A formula whose numbers may be of any size. A quantifier over Int would stop at 64 bits.
spec data Unbounded { scale: Int, offset: Int, divisor: Int }

pub spec fn has_no_formula(terms: [Int], query: [Int]) -> Bool {
  every line: Unbounded {
    not connects(line.scale, line.offset, line.divisor, terms, query)
  }
}

// Returns the formula that turns `terms` into `query`, in lowest terms, if there is one.
pub fn fit(terms: [Int], query: [Int]) -> Formula? {
  require terms.size == query.size, query.size > 0
  claim if result is some(formula) { formula.reproduces(terms, query) }
  claim (result is some(formula) and formula.kind() == :plain) == (terms == query)
  claim if result is none { has_no_formula(terms, query) }

  // Two different terms settle the formula.
  other = terms.find_where(term => term != terms[0]) else return fit_constant(terms[0], query)
  if query[other] == query[0] { return none }

  formula = line_through(terms[0], query[0], terms[other], query[other])
  for n in 0..query.size {
    if not formula.maps(terms[n], query[n]) {
      proof no_other_fits(formula, terms, query, other, n)
      return none
    }
  }

  formula
}

// Constant terms would fit a constant query at any scale, so they get a scale of 1.
fn fit_constant(term: Int, query: [Int]) -> Formula? {
  require query.size > 0

  if query.any(wanted => wanted != query[0]) { return none }
  shift_through(term, query[0])
}

pub fn shift_through(x: Int, y: Int) -> Formula {
  Formula { scale: 1, offset: i128(y) - x, divisor: 1 }
}

// Maps the same terms as `line_through`. It isn't in lowest terms, and so is much quicker to make.
pub inline fn rough_line_through(x0: Int, y0: Int, x1: Int, y1: Int) -> Formula {
  claim if x0 != x1 { result.divisor > 0 }
  claim result.divisor * y0 == result.scale * x0 + result.offset
  claim result.divisor * y1 == result.scale * x1 + result.offset

  (rise, span, offset) = (i128(y1) - y0, i128(x1) - x0, i128(y0) * x1 - i128(y1) * x0)
  if span < 0 {
    Formula { scale: -rise, offset: -offset, divisor: u64(-span) }
  } else {
    Formula { scale: rise, offset, divisor: u64(span) }
  }
}

pub fn line_through(x0: Int, y0: Int, x1: Int, y1: Int) -> Formula {
  require x0 != x1, y0 != y1
  claim result.scale != 0 and result.divisor > 0 and are_coprime(result.scale, result.divisor)
  claim result.divisor * y0 == result.scale * x0 + result.offset
  claim result.divisor * y1 == result.scale * x1 + result.offset

  slope = Ratio.reduce(i128(y1) - y0, i128(x1) - x0)
  (scale, divisor) = (slope.signed_numerator(), slope.denominator)

  // The offset fits in an i128, because it's no larger than y0 * x1 - y1 * x0.
  proof no_larger(divisor * y0 - scale * x0, y0 * x1 - y1 * x0, x1 - x0, divisor)
  Formula { scale, offset: i128(divisor) * y0 - scale * x0, divisor }
}

pub fn Formula.maps(self, term: Int, wanted: Int) -> Bool {
  claim result == (@divisor * wanted == @scale * term + @offset)

  // A difference that's too large for an i128 can't be the offset.
  (i128(@divisor) * wanted).checked_sub(@scale * term) == @offset
}

pub fn Formula.kind(self) -> Kind {
  match (@scale != @divisor, @offset != 0) {
    (false, false) => :plain
    (false, true) => :shifted
    (true, false) => :scaled
    (true, true) => :scaled_and_shifted
  }
}

// A measure of how complicated the formula is.
pub fn Formula.largest_number(self) -> i128 { max(max(@scale.abs(), @offset.abs()), @divisor) }

// How a formula is written. It leaves out a factor of 1, an offset of 0 and a divisor of 1.
pub spec fn Formula.spelling(self, skipped: Int) -> [u8] {
  sum = spelled_factor(@scale) + spelled_term(skipped) + spelled_offset(@offset)
  if @divisor == 1 { return "q(n) = " + sum }
  "q(n) = " + (if @offset == 0 { sum } else { "(" + sum + ")" }) + "/" + signed_decimal(@divisor)
}

pub spec fn spelled_factor(scale: Int) -> [u8] {
  if scale == 1 { [] } else if scale == -1 { "-" } else { signed_decimal(scale) + "*" }
}

pub spec fn spelled_term(skipped: Int) -> [u8] {
  if skipped == 0 { return "a(n)" }
  if skipped < 0 {
    "a(n" + signed_decimal(skipped) + ")"
  } else {
    "a(n+" + signed_decimal(skipped) + ")"
  }
}

pub spec fn spelled_offset(offset: Int) -> [u8] {
  if offset == 0 { return [] }
  if offset < 0 { " - " + signed_decimal(-offset) } else { " + " + signed_decimal(offset) }
}

// Writes the formula for a match that comes after `skipped` terms, as in `q(n) = (3*a(n+2) - 1)/2`.
// That's negative if the query begins before the sequence does.
pub fn Formula.equation(self, skipped: Int) -> Text {
  claim result == @spelling(skipped)

  factor = if @scale == 1 { "" } else if @scale == -1 { "-" } else { "{@scale}*" }
  term = if skipped == 0 {
    "a(n)"
  } else if skipped < 0 {
    "a(n{skipped})"
  } else {
    "a(n+{skipped})"
  }

  division = if @divisor == 1 { "" } else { "/{@divisor}" }
  if @offset == 0 { return "q(n) = {factor}{term}{division}" }

  sum = "{factor}{term} {if @offset < 0 { "-" } else { "+" }} {@offset.abs()}"
  if @divisor == 1 { "q(n) = {sum}" } else { "q(n) = ({sum}){division}" }
}

proof fn no_larger(reduced: Int, whole: Int, span: Int, divisor: Int) {
  require reduced * span == divisor * whole, 0 < divisor <= max(span, -span)
  claim max(reduced, -reduced) <= max(whole, -whole)
}

// If a formula is right at two different terms and wrong at a third, then every formula is wrong.
pub proof fn no_other_fits(formula: Formula, terms: [Int], query: [Int], other: Int, miss: Int) {
  require terms.size == query.size, 0 <= other < terms.size, 0 <= miss < terms.size
  require terms[other] != terms[0]
  require formula.divisor * query[0] == formula.scale * terms[0] + formula.offset
  require formula.divisor * query[other] == formula.scale * terms[other] + formula.offset
  require formula.divisor * query[miss] != formula.scale * terms[miss] + formula.offset
  claim has_no_formula(terms, query)

  (span, rise) = (terms[other] - terms[0], query[other] - query[0])
  (miss_span, miss_rise) = (terms[miss] - terms[0], query[miss] - query[0])
  same_slope(formula.scale, formula.divisor, rise, span, miss_rise, miss_span)
  prove miss_rise * span != rise * miss_span  // So the three points aren't on one line.
  prove every line: Unbounded {
    not connects(line.scale, line.offset, line.divisor, terms, query)
  } by {
    same_slope(rise, span, line.scale, line.divisor, miss_rise, miss_span)
  }
}

// If a/b is c/d, and c/d is e/f, then a/b is e/f.
proof fn same_slope(a: Int, b: Int, c: Int, d: Int, e: Int, f: Int) {
  claim if d != 0 and a * d == c * b and c * f == e * d { a * f == e * b }
}

// Reduced ratios of differences between terms.
must not panic

// The difference of two terms needs 65 bits.
pub type Difference = i128 where -0xffff_ffff_ffff_ffff <= it <= 0xffff_ffff_ffff_ffff

// A ratio in lowest terms, so equal ratios are `==`. A difference may be zero, so 1:0 and 0:0 are
// ratios too. A ratio with a zero in it is never negative.
pub data Ratio { is_negative: Bool, numerator: u64, denominator: u64 }

pub fn Ratio.reduce(top: Difference, bottom: Difference) -> Ratio {
  // Reducing a ratio keeps its value.
  claim result.signed_numerator() * bottom == result.denominator * top
  claim (result.numerator == 0) == (top == 0), (result.denominator == 0) == (bottom == 0)
  claim result.denominator <= bottom.abs()

  if top == 0 or bottom == 0 {
    return Ratio { is_negative: false, numerator: u64(top != 0), denominator: u64(bottom != 0) }
  }

  (numerator, denominator) = (u64(top.abs()), u64(bottom.abs()))
  common = gcd(numerator, denominator)
  Ratio {
    is_negative: (top < 0) != (bottom < 0),
    numerator: numerator / common,
    denominator: denominator / common,
  }
}

// The ratio of the two differences between three successive terms. It stays the same when the terms
// are scaled, or have a constant added.
pub fn Ratio.of_differences(first: Int, second: Int, third: Int) -> Ratio {
  Ratio.reduce(i128(third) - second, i128(second) - first)
}

pub fn Ratio.of_term(term: Int) -> Ratio {
  claim result.to_term() == term

  Ratio { is_negative: term < 0, numerator: u64(i128(term).abs()), denominator: 1 }
}

pub fn Ratio.to_term(self) -> Int? {
  if @denominator == 1 { Int.of(@signed_numerator()) } else { none }
}

pub fn Ratio.signed_numerator(self) -> Difference {
  if @is_negative { -i128(@numerator) } else { i128(@numerator) }
}

// The library's gcd for u64 doesn't claim to divide its arguments, which `reduce` relies on.
fn gcd(first: u64, second: u64) -> u64 {
  require first > 0
  claim result > 0 and first % result == 0 and second % result == 0

  var larger = first, smaller = second

  // The two arguments are always these combinations of the two current numbers.
  spec var a = 1
  spec var b = 0
  spec var c = 0
  spec var d = 1
  while smaller != 0 {
    invariant first == a * larger + b * smaller and second == c * larger + d * smaller

    spec next_a = a * (larger / smaller) + b
    spec next_c = c * (larger / smaller) + d
    spec b = a
    spec d = c
    spec a = next_a
    spec c = next_c
    (larger, smaller) = (smaller, larger % smaller)
  }

  larger
}

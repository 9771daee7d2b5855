// Reduced ratios of differences between terms.
must not panic

part proofs/ratio

// The difference of two terms needs 65 bits.
pub type Difference = i128 where -0xffff_ffff_ffff_ffff <= it <= 0xffff_ffff_ffff_ffff

// A ratio in lowest terms, so equal ratios are `==`. A difference may be zero, so 1:0 and 0:0 are
// ratios too. A ratio with a zero in it is never negative.
pub data Ratio { is_negative: Bool, numerator: u64, denominator: u64 }

spec data Multipliers { first: Int, second: Int }

// Whether some multiples of the two numbers add up to `sum`.
spec fn can_make(first: Int, second: Int, sum: Int) -> Bool {
  opaque
  any times: Multipliers { times.first * first + times.second * second == sum }
}

// Two numbers can make 1 exactly when they have no common factor.
pub spec fn are_coprime(first: Int, second: Int) -> Bool { can_make(first, second, 1) }

pub fn Ratio.reduce(top: Difference, bottom: Difference) -> Ratio {
  // Reducing a ratio keeps its value.
  claim result.signed_numerator() * bottom == result.denominator * top
  claim (result.numerator == 0) == (top == 0), (result.denominator == 0) == (bottom == 0)
  claim result.denominator <= bottom.abs()
  claim if bottom != 0 { are_coprime(result.signed_numerator(), result.denominator) }

  if top == 0 or bottom == 0 {
    proof makes(0, 1, Multipliers { first: 0, second: 1 })
    return Ratio { is_negative: false, numerator: u64(top != 0), denominator: u64(bottom != 0) }
  }

  (numerator, denominator) = (u64(top.abs()), u64(bottom.abs()))
  common = gcd(numerator, denominator)
  proof quotients_are_coprime(numerator / common, denominator / common, common)
  Ratio {
    is_negative: (top < 0) != (bottom < 0),
    numerator: numerator / common,
    denominator: denominator / common,
  }
}

// The ratio of the two differences between three successive terms. It stays the same when the terms
// are scaled, or have a constant added.
pub fn Ratio.of_differences(first: Int, second: Int, third: Int) -> Ratio {
  Ratio.reduce(i128(third) - second, i128(second) - first)
}

pub fn Ratio.of_term(term: Int) -> Ratio {
  claim result.to_term() == term

  Ratio { is_negative: term < 0, numerator: u64(i128(term).abs()), denominator: 1 }
}

pub fn Ratio.to_term(self) -> Int? {
  if @denominator == 1 { Int.of(@signed_numerator()) } else { none }
}

pub fn Ratio.signed_numerator(self) -> Difference {
  if @is_negative { -i128(@numerator) } else { i128(@numerator) }
}

// The library's gcd for u64 doesn't claim to divide its arguments, which `reduce` relies on.
fn gcd(first: u64, second: u64) -> u64 {
  require first > 0
  claim result > 0 and first % result == 0 and second % result == 0
  claim can_make(first, second, result)

  var larger = first, smaller = second

  // The two arguments are always these combinations of the two current numbers.
  spec var a = 1
  spec var b = 0
  spec var c = 0
  spec var d = 1

  // And the other way around.
  spec var for_larger = Multipliers { first: 1, second: 0 }
  spec var for_smaller = Multipliers { first: 0, second: 1 }
  while smaller != 0 {
    invariant first == a * larger + b * smaller and second == c * larger + d * smaller
    invariant larger == for_larger.first * first + for_larger.second * second
    invariant smaller == for_smaller.first * first + for_smaller.second * second

    spec next_a = a * (larger / smaller) + b
    spec next_c = c * (larger / smaller) + d
    spec b = a
    spec d = c
    spec a = next_a
    spec c = next_c
    spec for_rest = Multipliers {
      first: for_larger.first - (larger / smaller) * for_smaller.first,
      second: for_larger.second - (larger / smaller) * for_smaller.second,
    }

    spec for_larger = for_smaller
    spec for_smaller = for_rest
    (larger, smaller) = (smaller, larger % smaller)
  }

  proof makes(first, second, for_larger)  // This is Bézout's identity.
  larger
}

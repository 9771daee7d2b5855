const low = Int.min_value()
const high = Int.max_value()

fn fitted(terms: [Int], query: [Int]) -> Text {
  formula = fit(terms, query) else return "none"
  "{formula.kind().label}: {formula.equation(0)}"
}

test fitted {
  [1, 2, 4], [1, 2, 4]      => "plain: q(n) = a(n)"
  [7, 7, 7], [7, 7, 7]      => "plain: q(n) = a(n)"
  [7, 7, 7], [2, 2, 2]      => "shifted: q(n) = a(n) - 5"
  [1, 2, 4], [-1, -2, -4]   => "scaled: q(n) = -a(n)"
  [2, 4, 8], [3, 6, 12]     => "scaled: q(n) = 3*a(n)/2"
  [1, 1, 4], [3, 3, 9]      => "scaled+shifted: q(n) = 2*a(n) + 1"
  [1, 9, 27], [0, 4, 13]    => "scaled+shifted: q(n) = (a(n) - 1)/2"
  [1, 2, 4], [5, 5, 5]      => "none"
  [5, 5, 5], [1, 1, 4]      => "none"
  [0, 2, 5], [0, 1, 2]      => "none"  // Rounding would accept this.
  [0, 1, high], [0, 2, -2]  => "none"  // Wrapping would accept these.
  [0, 1, high], [1, 2, low] => "none"
}

test "the largest formulas are exact" {
  expect fitted([low], [high]) == "shifted: q(n) = a(n) + 18446744073709551615"
  expect fitted([low, low + 1], [high, low])
    .ends_with("= -18446744073709551615*a(n) - 170141183460469231713240559642174554113")

  expect fitted([0, 1, 0], [low, high, low])
    == "scaled+shifted: q(n) = 18446744073709551615*a(n) - 9223372036854775808"

  expect fitted([low, high], [0, 1]).ends_with("(a(n) + 9223372036854775808)/18446744073709551615")
}

test "any scale and shift is found" (terms: List<i32>, scales: [i16; 2], offsets: [i32; 2]) {
  if terms.is_empty() or scales.has(0) { return }
  stored = terms.map(term => Int(term) * scales[0] + offsets[0])
  query = terms.map(term => Int(term) * scales[1] + offsets[1])
  expect fit(stored, query) is not none
}

expect Formula { scale: -3, offset: -1, divisor: 2 }.equation(4) == "q(n) = (-3*a(n+4) - 1)/2"
expect Formula { scale: 1, offset: 0, divisor: 1 }.equation(-1) == "q(n) = a(n-1)"

fn ratio_text(first: Int, second: Int, third: Int) -> Text {
  ratio = Ratio.of_differences(first, second, third)
  "{ratio.signed_numerator()}:{ratio.denominator}"
}

test ratio_text {
  1, 5, 11 => "3:2"
  1, 5, -1 => "-3:2"
  5, 1, 7  => "-3:2"
  5, 5, -9 => "1:0"
  9, 5, 5  => "0:1"
  5, 5, 5  => "0:0"
  Int.min_value(), Int.max_value(), Int.min_value() => "-1:1"
  Int.min_value(), Int.max_value(), Int.max_value() - 1 => "-1:18446744073709551615"
}

test "a ratio survives scaling and shifting" (terms: [i32; 3], scale: i32, offset: i32) {
  if scale == 0 { return }
  moved = terms.map(term => Int(term) * scale + offset)
  expect Ratio.of_differences(moved[0], moved[1], moved[2])
    == Ratio.of_differences(terms[0], terms[1], terms[2])
}

test "gcd agrees with the library's" (first: u64, second: u64) {
  if first > 0 { expect gcd(first, second) == first.gcd(second) }
}

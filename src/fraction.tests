import big { Nat }
import ./formula { Offset }

fn value(scale: Difference, offset: Offset, divisor: u64, term: Int) -> Text {
  Fraction.of(Formula { scale, offset, divisor }, term).text()
}

test value {
  1, 0, 1, 14                   => "14"
  1, -3, 2, 3                   => "0"
  -1, 0, 2, 7                   => "-7/2"
  -1, 0, 2, 1                   => "-1/2"
  1, 1, 12, 7                   => "2/3"
  5, -2, 6, -2                  => "-2"
  -3, 0, 2, 9223372036854775806 => "-13835058055282163709"
}

test "a value that's too large for 128 bits is written in full" {
  expect value(0xffff_ffff_ffff_ffff, i128.max_value(), 1, Int.max_value())
    == "340282366920938463435704491321203884032"
}

test "a value is exact, and in lowest terms" (formula: Formula, term: Int) {
  if formula.divisor == 0 { return }
  Fraction { numerator, denominator } = Fraction.of(formula, term)
  top = Integer.from_i128(formula.scale).mul_int(term).add(Integer.from_i128(formula.offset))
  expect numerator.mul(Integer.from_i128(formula.divisor))
    == top.mul(Integer.from_i128(denominator))
  expect denominator > 0 and numerator.magnitude.gcd(Nat.from_u64(denominator)) == Nat.from_u64(1)
}

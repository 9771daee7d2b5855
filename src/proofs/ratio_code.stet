part of ratio_code

spec fn is_same_value(a: Ratio, b: Ratio) -> Bool {
  (a.numerator == 0) == (b.numerator == 0)
    and (a.denominator == 0) == (b.denominator == 0)
    and a.signed_numerator() * b.denominator == b.signed_numerator() * a.denominator
}

proof fn same_float(a: Ratio, b: Ratio) {
  require is_same_value(a, b)
  claim float_of(a) == float_of(b)

  if a.numerator != 0 and a.denominator != 0 {
    prove a.numerator * b.denominator > 0 and b.numerator * a.denominator > 0
    quotient.nearest_is_unique(
      nearest(a.numerator, a.denominator),
      a.numerator,
      a.denominator,
      nearest(b.numerator, b.denominator),
      b.numerator,
      b.denominator,
    )
  }
}

proof fn reducing_keeps_float(first: Int, second: Int, third: Int) {
  claim float_of(unreduced(first, second, third))
    == float_of(Ratio.of_differences(first, second, third))

  same_float(unreduced(first, second, third), Ratio.of_differences(first, second, third))
}

proof fn scaling_keeps_slope(
  rise: Int,
  span: Int,
  new_rise: Int,
  new_span: Int,
  scale: Int,
  divisor: Int,
) {
  require scale != 0,
    divisor > 0,
    divisor * new_rise == scale * rise,
    divisor * new_span == scale * span
  claim (rise == 0) == (new_rise == 0),
    (span == 0) == (new_span == 0),
    rise * new_span == new_rise * span
}

spec fn is_slope(ratio: Ratio, rise: Int, span: Int) -> Bool {
  ratio.denominator == max(span, -span)
    and ratio.signed_numerator() == if span < 0 { -rise } else { rise }
}

proof fn slopes_agree(a: Ratio, a_rise: Int, a_span: Int, b: Ratio, b_rise: Int, b_span: Int) {
  require is_slope(a, a_rise, a_span), is_slope(b, b_rise, b_span)
  require (a_rise == 0) == (b_rise == 0),
    (a_span == 0) == (b_span == 0),
    a_rise * b_span == b_rise * a_span
  claim float_of(a) == float_of(b)

  same_float(a, b)
}

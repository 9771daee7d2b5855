// What a formula makes of a term, which needn't be whole, or fit in even 128 bits.
import big { Integer }
import ./formula { Formula }
import ./ratio { Difference, Ratio, are_coprime }

pub data Fraction { numerator: Integer, denominator: u64 }

// Whether this is the formula's exact value at the term, in lowest terms.
pub spec fn Fraction.is_value(self, formula: Formula, term: Int) -> Bool {
  @denominator > 0
    and @numerator.value() * formula.divisor
      == (formula.scale * term + formula.offset) * @denominator
    and are_coprime(@numerator.value(), @denominator)
}

pub fn Fraction.of(formula: Formula, term: Int) -> Fraction {
  require formula.divisor > 0
  claim result.is_value(formula, term)

  top = Integer.from_i128(formula.scale * term).add(Integer.from_i128(formula.offset))
  division = top.div_rem_truncated(Integer.from_i128(formula.divisor)) else panic("it's positive")
  remainder = division.remainder.to_i128() else panic("it's smaller than the divisor")
  part = Ratio.reduce(Difference(remainder), formula.divisor)
  whole = division.quotient.mul(Integer.from_i128(part.denominator))
  proof ratio.stays_coprime(part.signed_numerator(), part.denominator, division.quotient.value())
  Fraction {
    numerator: whole.add(Integer.from_i128(part.signed_numerator())),
    denominator: part.denominator,
  }
}

pub fn Fraction.text(self) -> Text {
  claim result
    == signed_decimal(@numerator.value())
      + if @denominator == 1 { [] } else { "/" + signed_decimal(@denominator) }

  if @denominator == 1 { @numerator.decimal() } else { "{@numerator.decimal()}/{@denominator}" }
}

// What a formula makes of a term, which needn't be whole, or fit in even 128 bits.
import big { Integer }
import ./formula { Formula }
import ./ratio { Difference, Ratio }

// It's in lowest terms.
pub data Fraction { numerator: Integer, denominator: u64 }

pub fn Fraction.of(formula: Formula, term: Int) -> Fraction {
  require formula.divisor > 0

  top = Integer.from_i128(formula.scale * term).add(Integer.from_i128(formula.offset))
  division = top.div_rem_truncated(Integer.from_i128(formula.divisor)) else panic("it's positive")
  remainder = division.remainder.to_i128() else panic("it's smaller than the divisor")
  part = Ratio.reduce(Difference(remainder), formula.divisor)
  whole = division.quotient.mul(Integer.from_i128(part.denominator))
  Fraction {
    numerator: whole.add(Integer.from_i128(part.signed_numerator())),
    denominator: part.denominator,
  }
}

pub fn Fraction.text(self) -> Text {
  if @denominator == 1 { @numerator.decimal() } else { "{@numerator.decimal()}/{@denominator}" }
}

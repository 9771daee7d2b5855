// Fits one query to packed terms, at many places. A query with many matches meets the same few
// terms again and again, so their verdicts are kept.
import splitmix
import ./formula { Formula, has_no_formula }
import ./packing { Packing }
import ./signature { signature_of, terms_in_signature }
import ./small_match { SmallFormula }

pub type Verdict = no_match | small(SmallFormula) | large(Formula)

// Whether a formula reproduces the query from the terms, and is called plain just if they're equal.
pub spec fn is_exact(formula: Formula, terms: [Int], query: [Int]) -> Bool {
  formula.reproduces(terms, query) and (formula.kind() == :plain) == (terms == query)
}

pub spec fn Verdict.is_right(self, terms: [Int], query: [Int]) -> Bool {
  opaque
  match self {
    :no_match => has_no_formula(terms, query)
    :small(small) => is_exact(small.full(), terms, query)
    :large(large) => is_exact(large, terms, query)
  }
}

// No terms have a signature of 0. Only verdicts without a large formula are kept.
type Memo { signature: u64 = 0, formula: SmallFormula? = none }

inline fn Memo.verdict(self) -> Verdict {
  if @formula is some(small) { :small(small) } else { :no_match }
}

pub type Fitter {
  pub readonly query: List<Int>,
  terms: List<Int>,
  memos: [Memo; 64] = [Memo {}; 64],
}
  claim @terms.size == @query.size

  // A verdict that's kept is right for the terms that its signature stands for.
  claim every memo in @memos {
    memo.signature == 0
      or memo.verdict().is_right(terms_in_signature(memo.signature, @query.size), @query)
  }

pub fn Fitter.new(query: [Int]) -> Fitter {
  claim result.query == query

  Fitter { query: copy query, terms: List.filled(query.size, 0) }
}

// Judges the packed terms that begin at a bit of `bytes`.
pub inline fn Fitter.fit(edit self, packing: Packing, bytes: [u8], bit: Int) -> Verdict {
  proved require packing.is_aligned(bit)
  claim @query == old @query
  claim result.is_right(packing.terms(bytes, bit, @query.size), @query)

  signature = signature_of(packing, bytes, bit, @query.size)
  edit memo = @memos[((signature else 0) *% splitmix.increment) >> 58]
  if memo.signature == signature { return memo.verdict() }

  packing.unpack(bytes, bit, edit @terms)
  verdict = judge(@terms, @query)
  match verdict {
    :no_match => memo = Memo { signature: signature else 0, formula: none }
    :small(small) => memo = Memo { signature: signature else 0, formula: small }
    :large(_) => {}
  }

  verdict
}

inline fn judge(terms: [Int], query: [Int]) -> Verdict {
  claim result.is_right(terms, query)

  fitted = formula.fit(terms, query) else return :no_match
  if SmallFormula.of(fitted) is some(small) { :small(small) } else { :large(fitted) }
}

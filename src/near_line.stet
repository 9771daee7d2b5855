// A near match's line of output.
import ./fraction { Fraction }
import ./near_match { Known, NearMatch, Query, guess_of, term_at }

// `terms` are the sequence's. The line has `find`'s four columns, and a fifth if anything is
// expected.
pub fn write(name: Str, found: NearMatch, query: Query, terms: [Int?]) -> Text {
  proved require found.is_true(query.known, terms)

  NearMatch { formula, k, exceptions } = found
  first = first_agreeing(found, query.known)
  nearly = if exceptions.is_empty() { "" } else { "nearly " }
  except = listing(", except ", exceptions.map(known => "q({known.at + 1}) = {known.value}"))
  expected = listing(
    "\texpected ",
    expectations(found, query, terms).map(each => "q({each.at + 1}) = {each.value.text()}"),
  )

  kind = "{nearly}{formula.kind().label}"
  "{name}\tterm {first.at + k + 1}\t{kind}\t{formula.equation(k)}{except}{expected}\n"
}

fn first_agreeing(found: NearMatch, known: [Known]) -> Known {
  claim every terms: List<Int?> {
    if found.is_true(known, terms) {
      known.first_where(each => guess_of(found.formula, found.k).agrees(each, terms)) == result
    }
  }

  known.first_where(each => not found.exceptions.has(each)) else panic("five terms agree")
}

fn listing(heading: Str, items: [Text]) -> Text {
  if items.is_empty() { "" } else { heading + items.join(", ") }
}

// What the sequence suggests for the query's term at a position.
data Expectation { at: Size, value: Fraction }

spec fn Expectation.is_exact(self, found: NearMatch, terms: [Int?]) -> Bool {
  terms.get(@at + found.k) is some(some(term)) and @value.is_value(found.formula, term)
}

// Whether the query's term is unknown or doesn't agree, and is against one of the sequence's.
spec fn is_expected(at: Int, found: NearMatch, query: [Int?], terms: [Int?]) -> Bool {
  terms.get(at + found.k) is some(some(term))
    and not (query.get(at) is some(some(value))
      and guess_of(found.formula, found.k).maps(term, value))
}

fn expectations(found: NearMatch, query: Query, terms: [Int?]) -> List<Expectation> {
  proved require found.is_true(query.known, terms)
  claim every each in result { each.is_exact(found, terms) }
  claim result.map(each => Int(each.at))
    == range_list(0, query.terms.size).filter(at => is_expected(at, found, query.terms, terms))

  var list = List<Expectation>()
  for at, given in query.terms {
    invariant every each in list { each.is_exact(found, terms) }
    invariant list.map(each => Int(each.at))
      == range_list(0, at).filter(earlier => is_expected(earlier, found, query.terms, terms))

    if given is not none and not found.exceptions.any(known => known.at == at) { continue }
    term = term_at(terms, at + found.k) else continue
    list.push(Expectation { at, value: Fraction.of(found.formula, term) })
  }

  list
}

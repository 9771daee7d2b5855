// A near match's line of output.
import ./fraction { Fraction }
import ./near_match { NearMatch, Query, term_at }

// `terms` are the sequence's. The line has `find`'s four columns, and a fifth if anything is
// expected.
pub fn write(name: Str, found: NearMatch, query: Query, terms: [Int?]) -> Text {
  NearMatch { formula, k, exceptions } = found
  first = query.known.first_where(known => not exceptions.has(known)) else panic("five terms agree")
  nearly = if exceptions.is_empty() { "" } else { "nearly " }
  except = listing(", except ", exceptions.map(known => "q({known.at + 1}) = {known.value}"))
  expected = listing(
    "\texpected ",
    expectations(found, query, terms).map(each => "q({each.at + 1}) = {each.value.text()}"),
  )

  kind = "{nearly}{formula.kind().label}"
  "{name}\tterm {first.at + k + 1}\t{kind}\t{formula.equation(k)}{except}{expected}\n"
}

fn listing(heading: Str, items: [Text]) -> Text {
  if items.is_empty() { "" } else { heading + items.join(", ") }
}

// What the sequence suggests for the query's term at a position.
data Expectation { at: Size, value: Fraction }

// There's one for each exception and each unknown term that's against one of the sequence's terms.
fn expectations(found: NearMatch, query: Query, terms: [Int?]) -> List<Expectation> {
  var list = List<Expectation>()
  for at, given in query.terms {
    if given is not none and not found.exceptions.any(known => known.at == at) { continue }
    term = term_at(terms, at + found.k) else continue
    list.push(Expectation { at, value: Fraction.of(found.formula, term) })
  }

  list
}

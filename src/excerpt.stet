// The part of a sequence that `show` prints. Terms are numbered from 1, as in a match.
import ./terms { parse_term }

pub type TermNumber = Int where it >= 1

// Returns none unless the word is an integer of 1 or more.
pub fn parse_from(word: [u8]) -> TermNumber? {
  match try parse_term(word) {
    :value(number) => TermNumber.of(number)
    // No sequence reaches the largest Int, so that stands for any number that's larger.
    :overflow => if word.starts_with("-") { none } else { Int.max_value() }
  }
}

// The terms `first..next` overflowed, and the index has the term `next`.
pub data Gap { first: Int, next: Int }

// Skipping a gap would put the later terms in the wrong places, so an excerpt stops at one.
pub data Excerpt { terms: List<Int>, gap: Gap? }

// The sequence has none for each overflow.
pub fn Excerpt.of(sequence: [Int?], from: TermNumber) -> Excerpt {
  var terms = List<Int>()
  for at in from - 1..sequence.size {
    term = sequence[at] else return Excerpt { terms, gap: gap_at(sequence, at) }
    terms.push(term)
  }

  Excerpt { terms, gap: none }
}

fn gap_at(sequence: [Int?], at: Size) -> Gap? {
  size = try sequence[at..].find_where(term => term is not none)
  Gap { first: at + 1, next: at + 1 + size }
}

// A line of a collection, without its line feed.
pub fn Excerpt.line(self, name: Str) -> Text {
  var line = "{name}: "
  for at, term in @terms {
    if at > 0 { line.add(", ") }
    line.add_int(term)
  }

  line
}

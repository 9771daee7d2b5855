// The part of a sequence that `show` prints. Terms are numbered from 1, as in a match.
import ./terms { parse_term }

pub type TermNumber = Int where it >= 1

// Returns none unless the word is an integer of 1 or more.
pub fn parse_from(word: [u8]) -> TermNumber? {
  claim (result is not none) == (parsed_int(word) is some(number) and number >= 1)
  claim if result is some(from) {
    parsed_int(word) is some(number) and from == min(number, Int.max_value())
  }

  match try parse_term(word) {
    :value(number) => TermNumber.of(number)
    // No sequence reaches the largest Int, so that stands for any number that's larger.
    :overflow => if word.starts_with("-") { none } else { Int.max_value() }
  }
}

// Overflows that follow one another, from the term `first` up to `next`, which the index has. If
// the sequence ends in them, there's no `next`.
pub data Omission { first: Int, next: Int? }

spec fn Omission.is_in(self, sequence: [Int?]) -> Bool {
  end = @next else sequence.size + 1
  1 <= @first < end <= sequence.size + 1
    and (every number in @first..end { sequence[number - 1] is none })
    and (@next is none or (end <= sequence.size and sequence[end - 1] is not none))
}

// Skipping an omission would put the later terms in the wrong places, so an excerpt stops at one.
pub data Excerpt { terms: List<Int>, omission: Omission? }

// The sequence has none for each overflow.
pub fn Excerpt.of(sequence: [Int?], from: TermNumber) -> Excerpt {
  // Each term is in its place, so none is skipped.
  claim every n, term in result.terms { sequence.get(from - 1 + n) == some(some(term)) }

  // An excerpt runs to the end unless an overflow comes next, and its omission leads to any later
  // terms.
  claim match result.omission {
    none => from + result.terms.size > sequence.size
    some(omission) => omission.first == from + result.terms.size and omission.is_in(sequence)
  }

  var terms = List<Int>()
  for at in from - 1..sequence.size {
    term = sequence[at] else return Excerpt { terms, omission: omission_at(sequence, at) }
    terms.push(term)
  }

  Excerpt { terms, omission: none }
}

fn omission_at(sequence: [Int?], at: Size) -> Omission {
  size = sequence[at..].find_where(term => term is not none)
  Omission { first: at + 1, next: size.map(count => at + 1 + count) }
}

// Says why the excerpt stops short of the sequence's end, or might. The index may have left out
// `unmarked` overflows after the last term that it has.
pub fn Excerpt.warning(self, unmarked: Int) -> Text? {
  if @omission is some(omission) {
    advice = match omission.next {
      some(next) => "so give {next} as FROM to go on"
      none => "and there's no later term that does"
    }

    return "overflow: term {omission.first} doesn't fit in 64 bits, {advice}"
  }

  if unmarked == 0 { return none }
  lost = "{unmarked.with_noun("term")} too large for 64 bits"
  "overflow: the index leaves out {lost}, so this sequence may have more"
}

// A line of a collection, without its line feed.
pub fn Excerpt.line(self, name: Str) -> Text {
  claim result == name + ": " + @terms.map(term => signed_decimal(term)).join(", ")

  var line = "{name}: "
  for at, term in @terms {
    if at > 0 { line.add(", ") }
    line.add_int(term)
  }

  line
}

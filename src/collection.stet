// A collection of named sequences, read from lines such as `fibonacci: 0, 1, 1, 2`.
import ./terms { SyntaxError }

// The sequences are laid end to end, and a *place* is an index into that row. A place with no term
// is a *gap*, which nothing matches. A gap follows each sequence, and one stands in for each term
// that overflows, so the terms after it keep their numbers.
pub type Collection {
  pub readonly starts: Map<Text, Int> = Map(),  // Each sequence's first place, by its name.
  pub readonly overflows: List<Overflow> = [],
  values: List<Int> = [],
  is_gap: List<Bool> = [],
}

// A sequence in which `count` terms overflow. `first` is the first one's number, counting from 1.
pub data Overflow { name: Text, first: Int, count: Int }

pub type Problem = no_name | unprintable_name | repeated_name | bad_term(SyntaxError)

pub Problem is Shown {
  fn text(self) -> LogLine {
    match self {
      :no_name => "a sequence has to begin with a name, which can't be an integer"
      :unprintable_name => "the name isn't printable UTF-8"
      :repeated_name => "an earlier sequence has the same name"
      :bad_term(error) => error.text()
    }
  }
}

const name_ends = ascii_set(" \t,:")

pub fn Collection.new() -> Collection { Collection {} }

pub fn Collection.place_count(self) -> Size { @values.size }

pub fn Collection.overflow_count(self) -> Int { @overflows.sum(overflow => overflow.count) }

// Returns none for a gap.
pub fn Collection.term(self, place: Int) -> Int? {
  if @is_gap[place] { none } else { @values[place] }
}

// Skips blank lines and comments. After a failure, the collection may hold part of the line.
pub fn Collection.add_line(edit self, line: [u8]) {
  text = line.trim()
  if text.is_empty() or text.starts_with("#") { return }

  name_end = text.find_in_or_end(name_ends)
  name = parse_name(text[..name_end])
  if @starts.put(name, @values.size) is not none { fail Problem.repeated_name }

  rest = text[name_end..]
  @add_terms(name, rest.strip_prefix(":") else rest) catch e { fail Problem.bad_term(e) }
}

fn parse_name(word: [u8]) -> Str {
  if word.is_empty() or terms.parse_term(word) is not none { fail Problem.no_name }
  name = word.utf8() else fail Problem.unprintable_name
  for character in name.chars {
    if character.is_unsafe_to_print() { fail Problem.unprintable_name }
  }

  name
}

fn Collection.add_terms(edit self, name: Str, text: [u8]) {
  start = @values.size
  var first = 0, count = 0
  terms.each_term(text, term => match term {
    :value(value) => @push(value)
    :overflow => {
      @push(none)
      if count == 0 { first = @values.size - start }
      count += 1
    }
  })

  @push(none)
  if count > 0 { @overflows.push(Overflow { name, first, count }) }
}

fn Collection.push(edit self, term: Int?) {
  @values.push(term else 0)
  @is_gap.push(term is none)
}

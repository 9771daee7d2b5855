// Reads a list of terms, as it's written in a collection or a query.

// A term is a signed 64-bit integer. Any other integer is an overflow.
pub type Term = value(Int) | overflow

// Each case holds the term's number in its list, counting from 1.
pub type SyntaxError = not_integer(Int) | missing(Int)

pub SyntaxError is Shown {
  fn text(self) -> LogLine {
    match self {
      :not_integer(number) => "term {number} isn't an integer"
      :missing(number) => "term {number} is missing between two commas"
    }
  }
}

const separators = ascii_set(" \t\r\n,")

// Returns none if the word isn't an integer of any size.
pub fn parse_term(word: [u8]) -> Term? {
  if word.to_int() is some(value) { return :value(value) }
  digits = word.strip_prefix("-") else word.strip_prefix("+") else word
  if digits.size > 0 and digits.all(byte => byte.is_digit()) { :overflow } else { none }
}

// Terms are separated by spaces or a comma, and there may be a comma at either end.
pub fn each_term<E>(text: [u8], handle: fn(Term) fails E) {
  var at = 0, number = 1, commas = 0
  while at < text.size {
    if separators.has(text[at]) {
      commas += Int(text[at] == ',')
      at += 1
      continue
    }

    if commas > 1 { fail SyntaxError.missing(number) }
    end = at + text[at..].find_in_or_end(separators)
    handle(parse_term(text[at..end]) else fail SyntaxError.not_integer(number))
    (at, number, commas) = (end, number + 1, 0)
  }
}

pub type QueryError = empty | overflow(Int)

pub QueryError is Shown {
  fn text(self) -> LogLine {
    match self {
      :empty => "the query has no terms"
      :overflow(number) => "overflow: term {number} of the query doesn't fit in 64 bits"
    }
  }
}

pub fn parse_query(text: [u8]) -> List<Int> {
  var query = List<Int>()
  each_term(text, term => {
    :value(value) = term else fail QueryError.overflow(query.size + 1)
    query.push(value)
  })

  if query.is_empty() { fail QueryError.empty }
  query
}

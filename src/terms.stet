// Reads a list of terms, as it's written in a collection or a query.

// A term is a signed 64-bit integer. Any other integer is an overflow.
pub type Term = value(Int) | overflow

// Each case holds the term's number in its list, counting from 1.
pub type SyntaxError = not_integer(Int) | missing(Int)

pub SyntaxError is Shown {
  fn text(self) -> LogLine {
    match self {
      :not_integer(number) => "term {number} isn't an integer"
      :missing(number) => "term {number} is missing between two commas"
    }
  }
}

const separators = ascii_set(" \t\r\n,")

// What a word stands for. It's none if the word isn't an integer of any size.
pub spec fn term_of(word: [u8]) -> Term? {
  number = try parsed_int(word)
  if -(1 << 63) <= number < 1 << 63 { :value(number) } else { :overflow }
}

pub spec fn is_separator(byte: u8) -> Bool { byte is ' ' | '\t' | '\r' | '\n' | ',' }

pub spec fn word_end(text: [u8], at: Int) -> Int {
  decreases max(text.size - at, 0)
  claim result >= at and (at > text.size or result <= text.size)

  if 0 <= at < text.size and not is_separator(text[at]) { word_end(text, at + 1) } else { at }
}

// The syntax. Terms are separated by spaces or a comma, and there may be a comma at either end.
// This lists those from `at` on, which comes after some `commas`. A mistake is listed as none.
pub spec fn terms_from(text: [u8], at: Int, commas: Int) -> [Term?] {
  decreases max(text.size - at, 0)

  if not (0 <= at < text.size) { return [] }
  if is_separator(text[at]) {
    return terms_from(text, at + 1, commas + Int(text[at] == ','))
  }

  end = word_end(text, at + 1)
  [if commas > 1 { none } else { term_of(text[at..end]) }] + terms_from(text, end, 0)
}

// The words that those terms are written as. One that comes after two commas is listed as none.
pub spec fn words_from(text: [u8], at: Int, commas: Int) -> [[u8]?] {
  decreases max(text.size - at, 0)

  if not (0 <= at < text.size) { return [] }
  if is_separator(text[at]) {
    return words_from(text, at + 1, commas + Int(text[at] == ','))
  }

  end = word_end(text, at + 1)
  [if commas > 1 { none } else { some(text[at..end]) }] + words_from(text, end, 0)
}

proof fn words_are_terms(text: [u8], at: Int, commas: Int) {
  decreases max(text.size - at, 0)
  claim terms_from(text, at, commas) == words_from(text, at, commas).map(word => term_of(try word))
}

pub fn parse_term(word: [u8]) -> Term? {
  claim result == term_of(word)

  if word.to_int() is some(value) { return :value(value) }
  digits = word.strip_prefix("-") else word.strip_prefix("+") else word
  if digits.size > 0 and digits.all(byte => byte.is_digit()) { :overflow } else { none }
}

// Moves `at` past the word of the term with this number, and returns where that begins. Returns
// none if there are no more.
inline fn next_word(text: [u8], edit at: Size, number: Int) -> Size? {
  spec wanted = words_from(text, old at, 0)
  claim fails == (wanted.size > 0 and wanted[0] is none)
  claim if succeeds {
    match result {
      none => wanted == []
      some(start) =>
        start < at <= text.size and wanted == [some(text[start..at])] + words_from(text, at, 0)
    }
  }

  var commas = 0
  while at < text.size and separators.has(text[at]) {
    commas += Int(text[at] == ',')
    at += 1
  }

  if at >= text.size { return none }
  if commas > 1 { fail SyntaxError.missing(number) }
  start = at
  at += text[at..].find_in_or_end(separators)
  prove every inside in start..at + 1 { word_end(text, inside) == word_end(text, start) }
  start
}

// Reads the term with this number, and moves `at` past it. Returns none if there are no more.
pub inline fn next_term(text: [u8], edit at: Size, number: Int) -> Term? {
  spec wanted = terms_from(text, old at, 0)
  claim fails == (wanted.size > 0 and wanted[0] is none)
  claim if succeeds {
    wanted == if result is none { [] } else { [result] + terms_from(text, at, 0) }
  }

  proof words_are_terms(text, at, 0)
  start = try next_word(text, edit at, number)
  parse_term(text[start..at]) else fail SyntaxError.not_integer(number)
}

pub type QueryError = empty | blank_argument(Int) | overflow(Int)

pub QueryError is Shown {
  fn text(self) -> LogLine {
    match self {
      :empty => "the query has no terms"
      :blank_argument(number) => "a term is missing: argument {number} after the index is blank"
      :overflow(number) => "overflow: term {number} of the query doesn't fit in 64 bits"
    }
  }
}

// A blank argument, as from a variable that isn't set, stands where a term should be.
pub spec fn has_no_blank(arguments: [Text]) -> Bool {
  every argument in arguments { not argument.is_blank() }
}

pub fn join_arguments(arguments: [Text]) -> Text {
  claim succeeds == has_no_blank(arguments)

  if arguments.find_where(argument => argument.is_blank()) is some(at) {
    fail QueryError.blank_argument(at + 1)
  }

  arguments.join(" ")
}

pub fn parse_query(text: [u8]) -> List<Int> {
  spec written = terms_from(text, 0, 0)

  // A query is read exactly, and is only refused if it's empty or has an overflow or a mistake.
  claim succeeds == (written.size > 0 and every term in written { term is some(:value(_)) })
  claim if succeeds { written == result.map(value => some(Term.value(value))) }

  var query = List<Int>(), at: Size = 0
  loop {
    invariant written == query.map(value => some(Term.value(value))) + terms_from(text, at, 0)

    term = next_term(text, edit at, query.size + 1) else break
    :value(value) = term else fail QueryError.overflow(query.size + 1)
    query.push(value)
  }

  if query.is_empty() { fail QueryError.empty }
  query
}

// Whether a word stands for this term of a query, which is none if it's unknown.
pub spec fn spells(word: [u8]?, term: Int?) -> Bool {
  word is some(letters) and match term {
    none => letters == "_"
    some(value) => term_of(letters) == Term.value(value)
  }
}

// Reads a query in which `_` stands for an unknown term. It may be empty.
pub fn parse_partial_query(text: [u8]) -> List<Int?> {
  spec words = words_from(text, 0, 0)

  // Each term is read exactly, and the query is only refused for an overflow or a mistake.
  claim succeeds == every word in words {
    word is some(letters) and (letters == "_" or term_of(letters) is some(:value(_)))
  }

  claim if succeeds {
    result.size == words.size and every at, term in result { spells(words[at], term) }
  }

  var query = List<Int?>(), at: Size = 0
  loop {
    number = query.size + 1
    start = next_word(text, edit at, number) else return query
    word = text[start..at]
    query.push(match parse_term(word) {
      some(:value(value)) => some(value)
      some(:overflow) => fail QueryError.overflow(number)
      none if word == "_" => none
      none => fail SyntaxError.not_integer(number)
    })
  }
}

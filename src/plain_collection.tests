// The plain way to read a collection, a line at a time, which collection.stet and term_row.stet
// are compared with. The tests also write indexes of the first format from it.
import ./collection
import ./terms { SyntaxError, Term, parse_term }

// The sequences are laid end to end, and a *place* is an index into that row. A place with no term
// is a *gap*, which nothing matches. A gap follows each sequence, and one stands in for each term
// that overflows, so the terms after it keep their numbers.
pub type Collection {
  pub readonly starts: Map<Text, Int> = Map(),  // Each sequence's first place, by its name.
  pub readonly overflows: List<collection.Overflow> = [],
  values: List<Int> = [],
  is_gap: List<Bool> = [],
}

pub fn Collection.new() -> Collection { Collection {} }

pub fn parse(text: [u8]) -> Collection {
  var sequences = Collection.new()
  for line in text.lines() { sequences.add_line(line) }
  sequences
}

pub fn Collection.place_count(self) -> Size { @values.size }

pub fn Collection.overflow_count(self) -> Int { @overflows.sum(overflow => overflow.count) }

// Returns none for a gap.
pub fn Collection.term(self, place: Int) -> Int? {
  if @is_gap[place] { none } else { @values[place] }
}

// Skips blank lines and comments. After a failure, the collection may hold part of the line.
pub fn Collection.add_line(edit self, line: [u8]) {
  if line.strip_prefix("\u{feff}") is some(rest) { return @add_line(rest) }

  for at, byte in line {
    if byte == '\r' and has_text(line[..at]) and has_text(line[at + 1..]) {
      fail collection.Problem.carriage_return
    }
  }

  text = line.trim()
  if text.is_empty() or text.starts_with("#") { return }

  name_end = text.find_in_or_end(collection.name_ends)
  (word, rest) = (text[..name_end], text[name_end..])
  if word.any(byte => digits.has(byte)) and not rest.starts_with(":") and not is_simple(word) {
    fail collection.Problem.no_colon
  }

  name = collection.parse_name(word)
  if @starts.put(name, @values.size) is not none { fail collection.Problem.repeated_name }

  @add_terms(name, rest.strip_prefix(":") else rest) catch e { fail collection.Problem.bad_term(e) }
}

fn has_text(bytes: [u8]) -> Bool { bytes.any(byte => not byte.is_space()) }

const digits: [u8] = "0123456789"
const letters: [u8] = "abcdefghijklmnopqrstuvwxyzABCDEFGHIJKLMNOPQRSTUVWXYZ"

fn is_simple(name: [u8]) -> Bool {
  letters.has(name[0]) and name.all(byte => concat([letters, digits, "-_."]).has(byte))
}

fn Collection.add_terms(edit self, name: Str, text: [u8]) {
  start = @values.size
  var first = 0, count = 0
  each_term(text, term => match term {
    :value(value) => @push(value)
    :overflow => {
      @push(none)
      if count == 0 { first = @values.size - start }
      count += 1
    }
  })

  @push(none)
  if count > 0 { @overflows.push(collection.Overflow { name, first, count }) }
}

fn Collection.push(edit self, term: Int?) {
  @values.push(term else 0)
  @is_gap.push(term is none)
}

const separators = ascii_set(" \t\r\n,")

// The plain way to read a list of terms.
pub fn each_term<E>(text: [u8], handle: fn(Term) fails E) {
  var at = 0, number = 1, commas = 0
  while at < text.size {
    if separators.has(text[at]) {
      commas += Int(text[at] == ',')
      at += 1
      continue
    }

    if commas > 1 { fail SyntaxError.missing(number) }
    end = at + text[at..].find_in_or_end(separators)
    handle(parse_term(text[at..end]) else fail SyntaxError.not_integer(number))
    (at, number, commas) = (end, number + 1, 0)
  }
}

fn places(text: Str) -> List<Int?> {
  sequences = parse(text)
  List.filled_by(sequences.place_count(), place => sequences.term(place))
}

test "a line can be written in several ways" {
  line = each("a: 1, -2", "a:1,-2", "a ,1,-2,", "a,1,-2", " a\t1 -2 ")
  expect places(line) == [1, -2, none]
  expect parse(line).starts.keys() == ["a"]
}

test "a gap follows each sequence, even an empty one" {
  text = "# comment\na 1 2\n\nempty ,,\nπ 3"
  expect places(text) == [1, 2, none, none, 3, none]
  expect parse(text).starts == Map.of_pairs([("a", 0), ("empty", 3), ("π", 4)])
}

test "a term that overflows is recorded, and leaves a gap" {
  text = "a 1\nb 2 9223372036854775808 3 -9223372036854775809"
  expect places(text) == [1, none, 2, none, 3, none, none]
  expect parse(text).overflows == [collection.Overflow { name: "b", first: 2, count: 2 }]
}

expect parse("1, 2, 3") fails collection.Problem.no_colon
expect parse("1: 2, 3") fails collection.Problem.no_name
expect parse(": 1") fails collection.Problem.no_name
expect parse("a 1\na 2") fails collection.Problem.repeated_name
expect parse(['a', 0xff]) fails collection.Problem.unprintable_name
expect parse(['a', 0x1b]) fails collection.Problem.unprintable_name
expect parse("a 1 2.5") fails collection.Problem.bad_term(:not_integer(2))
expect parse("a,,2") fails collection.Problem.bad_term(:missing(1))

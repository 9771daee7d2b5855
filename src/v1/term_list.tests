fn parse(text: [u8]) -> Collection {
  var sequences = Collection.new()
  for line in text.lines() { sequences.add_line(line) }
  sequences
}

fn places(text: Str) -> List<Int?> {
  sequences = parse(text)
  List.filled_by(sequences.place_count(), place => sequences.term(place))
}

test "a line can be written in several ways" {
  line = each("a: 1, -2", "a:1,-2", "a ,1,-2,", "a,1,-2", " a\t1 -2 ")
  expect places(line) == [1, -2, none]
  expect parse(line).starts.keys() == ["a"]
}

test "a gap follows each sequence, even an empty one" {
  text = "# comment\na 1 2\n\nempty ,,\nπ 3"
  expect places(text) == [1, 2, none, none, 3, none]
  expect parse(text).starts == Map.of_pairs([("a", 0), ("empty", 3), ("π", 4)])
}

test "a term that overflows is recorded, and leaves a gap" {
  text = "a 1\nb 2 9223372036854775808 3 -9223372036854775809"
  expect places(text) == [1, none, 2, none, 3, none, none]
  expect parse(text).overflows == [collection.Overflow { name: "b", first: 2, count: 2 }]
}

expect parse("1, 2, 3") fails collection.Problem.no_name
expect parse(": 1") fails collection.Problem.no_name
expect parse("a 1\na 2") fails collection.Problem.repeated_name
expect parse(['a', 0xff]) fails collection.Problem.unprintable_name
expect parse(['a', 0x1b]) fails collection.Problem.unprintable_name
expect parse("a 1 2.5") fails collection.Problem.bad_term(:not_integer(2))
expect parse("a,,2") fails collection.Problem.bad_term(:missing(1))

test parse_term {
  "0"                           => :value(0)
  "+7"                          => :value(7)
  "-00000000000000000000000007" => :value(-7)
  "9223372036854775807"         => :value(Int.max_value())
  "-9223372036854775808"        => :value(Int.min_value())
  "9223372036854775808"         => :overflow
  "-9223372036854775809"        => :overflow
  "+18446744073709551617"       => :overflow
  "99999999999999999999x"       => none
  "1.5"                         => none
  "1e3"                         => none
  "-+1"                         => none
  "-"                           => none
  ""                            => none
}

test "a query reads back as it was written" (first: Int, rest: List<Int>) {
  query = [first] + rest
  separator = each(" ", ",", ", ", "\t,\n")
  expect parse_query(query.map(term => "{term}").join(separator)) == query
}

expect parse_query(",1,2,") == [1, 2]
expect parse_query(" , ") fails QueryError.empty
expect parse_query("1 2 9223372036854775808") fails QueryError.overflow(3)
expect parse_query("1 two") fails SyntaxError.not_integer(2)
expect parse_query("1, ,3") fails SyntaxError.missing(2)
expect parse_query("1 _ 3") fails SyntaxError.not_integer(2)

test "a query with unknown terms reads back as it was written" (query: List<Int?>) {
  words = query.map(term => term.map(value => "{value}") else "_")
  expect parse_partial_query(words.join(each(" ", ",", ", ", "\t,\n"))) == query
}

expect parse_partial_query(",_,2,") == [none, 2]
expect parse_partial_query("_ _ 9223372036854775808") fails QueryError.overflow(3)
expect parse_partial_query("1,,_") fails SyntaxError.missing(2)

test "an unknown term is an underscore by itself" {
  word = each("__", "-_", "_1", "1_000", "?")
  expect parse_partial_query("_ {word}") fails SyntaxError.not_integer(2)
}

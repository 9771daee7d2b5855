import ./terms { parse_partial_query }

// In the sequence, `_` stands for an overflow.
fn columns(sequence: Str, written: Str) -> Text {
  query = Query.of(parse_partial_query(written)) else panic("five terms are known")
  terms = parse_partial_query(sequence)
  found = query.best_in(terms) else panic("there's a near match")
  write("s", found, query, terms).replace("\t", " | ")
}

expect columns("9 1 2 4 8 16", "3 5 9 17 33")
  == "s | term 2 | scaled+shifted | q(n) = 2*a(n+1) + 1\n"

test "the place is that of the first term that agrees" {
  expect columns("1 1 2 5 14 42 132", "0 1 1 2 5 14 42 132")
    == "s | term 1 | nearly plain | q(n) = a(n-1), except q(1) = 0\n"
  expect columns("1 1 2 5 14 42 132 429", "_ 7 7 5 14 42 132 429")
    == "s | term 4 | nearly plain | q(n) = a(n), except q(2) = 7, q(3) = 7"
      + " | expected q(1) = 1, q(2) = 1, q(3) = 2\n"
}

test "an unknown term has an expected value, and doesn't make a match only near" {
  expect columns("2 4 -7 8 16 32", "1 2 _ 4 8 16")
    == "s | term 1 | scaled | q(n) = a(n)/2 | expected q(3) = -7/2\n"
}

test "exceptions and unknown terms are expected in the query's order" {
  expect columns("0 1 4 9 16 25 36 49", "1 2 -5 10 _ 26 0 50")
    == "s | term 1 | nearly shifted | q(n) = a(n) + 1, except q(3) = -5, q(7) = 0"
      + " | expected q(3) = 5, q(5) = 17, q(7) = 37\n"
}

test "nothing is expected outside the sequence, or against an overflow" {
  expect columns("3 1 _ 1 5 _ 2", "_ 3 1 4 1 5 _ 2 6 _")
    == "s | term 1 | nearly plain | q(n) = a(n-1), except q(4) = 4, q(9) = 6\n"
}

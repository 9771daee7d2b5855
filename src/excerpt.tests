import ./terms { parse_query }

expect parse_from("1") == 1
expect parse_from(each("5", "+5", "005")) == 5

expect parse_from(each("9223372036854775807", "9223372036854775808", "+18446744073709551617"))
  == Int.max_value()

expect parse_from(each("0", "-0", "-1", "-18446744073709551615")) is none
expect parse_from(each("", "+", "x", "_", "1.0", "1,000", "5,", " 5", "1e3")) is none

test "an excerpt runs from its first term to the end" {
  expect Excerpt.of([7, 8, 9], 1) == Excerpt { terms: [7, 8, 9], omission: none }
  expect Excerpt.of([7, 8, 9], 3) == Excerpt { terms: [9], omission: none }
  expect Excerpt.of([7, 8, 9], each(4, 5, Int.max_value())) == Excerpt { terms: [], omission: none }
  expect Excerpt.of([], 1) == Excerpt { terms: [], omission: none }
}

test "an excerpt stops at an overflow, and counts those before it" {
  sequence: List<Int?> = [none, 2, 3, none, none, 6, none]
  expect Excerpt.of(sequence, 1) == Excerpt { terms: [], omission: Omission { first: 1, next: 2 } }
  expect Excerpt.of(sequence, 2)
    == Excerpt { terms: [2, 3], omission: Omission { first: 4, next: 6 } }
  expect Excerpt.of(sequence, 5) == Excerpt { terms: [], omission: Omission { first: 5, next: 6 } }
  expect Excerpt.of(sequence, 6)
    == Excerpt { terms: [6], omission: Omission { first: 7, next: none } }
  expect Excerpt.of(sequence, 7)
    == Excerpt { terms: [], omission: Omission { first: 7, next: none } }
  expect Excerpt.of(sequence, 8) == Excerpt { terms: [], omission: none }
}

test "going on after each omission shows every term once" (sequence: List<Int?>) {
  var seen = List<Int>(), from: TermNumber = 1
  loop {
    shown = Excerpt.of(sequence, from)
    seen.extend(shown.terms)
    from = (shown.omission else break).next else break
  }

  expect seen == sequence.filter_map(term => term)
}

expect Excerpt { terms: [16], omission: none }.line("k=1") == "k=1: 16"

expect Excerpt { terms: [0, -12345, Int.min_value()], omission: none }.line("a")
  == "a: 0, -12345, -9223372036854775808"

test "a line's terms can be pasted into a query" (first: Int, rest: List<Int>) {
  shown = Excerpt { terms: [first] + rest, omission: none }
  expect parse_query(shown.line("a").trim_prefix("a:")) == shown.terms
}

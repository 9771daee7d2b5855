import random
import ./plain_collection { each_term }

fn expect_same_as_plain(text: Str) {
  var expected = List<terms.Term>(), expected_error: terms.SyntaxError? = none
  each_term(text, term => expected.push(term)) catch e { expected_error = e }

  // Neither what the row held before, nor what follows the text, may show through.
  for filler in ["7", "-", ","] {
    var row = TermRow.new(), error: terms.SyntaxError? = none
    row.read("1 99999999999999999999", 22)
    row.read(text + filler.repeat(margin), text.size) catch e { error = e }
    expect error == expected_error
    expect expected == List.filled_by(row.values().size, at => {
      if row.overflows.has(at) { terms.Term.overflow } else { :value(row.values()[at]) }
    })
  }
}

test "the usual ways to write terms are read in blocks" {
  text = each(" ,", " ", ",") + each("-12,", "3, ", "12345678901234567890 ", "1\t").repeat(50)
  var row = TermRow.new()
  expect row.read_blocks(text + " ".repeat(margin), text.size)
  expect_same_as_plain(text)
}

test "every short text is read as it is plainly, even across the end of a block" {
  before = each("", "1,".repeat(30), "1,".repeat(31))
  for number in 0..Int(5).pow(4) {
    letters = List.filled_by(4, at => ["7", "-", ",", " ", ""][number / Int(5).pow(at) % 5])
    expect_same_as_plain(before + letters.join(""))
  }
}

const odd_words: List<Text> = [
  "9223372036854775807",
  "9223372036854775808",
  "-9223372036854775808",
  "-9223372036854775809",
  "-000000000000000000000000007",
  "9".repeat(70),
  " ".repeat(70),
  "+5",
  "1.5",
  "",
]

test "terms of every length are read as they are plainly" (seed: u64) {
  var rng = random.new(seed), text = ""
  for _ in 0..rng.below(30) {
    if rng.below(12) == 0 {
      text.add(odd_words[rng.below(odd_words.size)])
    } else {
      if rng.below(3) == 0 { text.add("-") }
      for _ in 0..=rng.below(22) { text.add_int(rng.below(10)) }
    }

    text.add([",", ", ", " "][rng.below(3)])
  }

  expect_same_as_plain(text)
}

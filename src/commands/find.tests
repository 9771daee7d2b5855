// The `find` command.
import server/scenarios { CommandResult, run_command }
import ../fixtures { classics }
import ../main { assorted, one_overflow, refusal, with_index }

test "find prints each match's sequence, place and formula" with scenarios {
  with_index(classics, () => {
    expect run_command("find idx 7 11 17 27 43 69")
      == CommandResult { stdout: "fibonacci\tterm 5\tscaled+shifted\tq(n) = 2*a(n+4) + 1\n" }
    expect run_command("find idx -5,-14, -42 -132")
      == CommandResult { stdout: "catalan\tterm 4\tscaled\tq(n) = -a(n+3)\n" }
    expect run_command("find idx 3 1 4 1 5 9")
      == CommandResult { exit_code: 1, stderr: "seqfind: no match\n" }
  })
}

fn expect_found(query: Str, lines: [Str]) {
  expect run_command("find idx {query}")
    == CommandResult { stdout: lines.join("\n") + "\n", stderr: one_overflow }
}

test "find ranks matches by their kind, and then by their formula's numbers" with scenarios {
  with_index(assorted, () => {
    expect_found("1 2 4", [
      "late\tterm 2\tplain\tq(n) = a(n+1)",
      "hundred\tterm 1\tshifted\tq(n) = a(n) - 100",
      "evens\tterm 1\tscaled\tq(n) = a(n)/2",
      "sevens\tterm 1\tscaled\tq(n) = a(n)/7",
      "odd\tterm 1\tscaled+shifted\tq(n) = (a(n) - 1)/2",
    ])
  })
}

test "find doesn't go on from one sequence into the next" with scenarios {
  with_index(assorted, () => {
    expect run_command("find idx 5 9 7 14")
      == CommandResult { exit_code: 1, stderr: one_overflow + "seqfind: no match\n" }
  })
}

test "find takes a scale of over 64 bits, but not such a term" with scenarios {
  with_index(assorted, () => {
    expect_found("-9223372036854775808 9223372036854775807 -9223372036854775808", [
      "blink\tterm 1\tscaled+shifted\tq(n) = 18446744073709551615*a(n) - 9223372036854775808",
    ])
    expect run_command("find idx 1 2 9223372036854775808")
      == refusal("overflow: term 3 of the query doesn't fit in 64 bits")
  })
}

test "find gives every match of a long query, up to the sequence's end" with scenarios {
  with_index(assorted, () => {
    expect_found(List.filled_by(100, at => "{2 * at + 1}").join(" "), [
      "steps\tterm 1\tscaled+shifted\tq(n) = 2*a(n) + 1",
      "steps\tterm 2\tscaled+shifted\tq(n) = 2*a(n+1) - 1",
      "steps\tterm 3\tscaled+shifted\tq(n) = 2*a(n+2) - 3",
    ])
  })
}

test "find says what it couldn't search for" with scenarios {
  with_index(classics, () => {
    expect run_command("find idx 89 144") == CommandResult {
      stdout: "fibonacci\tterm 12\tplain\tq(n) = a(n+11)\n",
      stderr: "seqfind: it takes 3 terms to find shifted or scaled matches\n",
    }

    expect run_command(
      "index - idx",
      input: "a 0 4611686018427387904 9223372036854775808",
    ).exit_code == 0
    expect run_command("find idx 0 1 2") == CommandResult {
      exit_code: 1,
      stderr: "seqfind: overflow: searches leave out 1 term too large for 64 bits\nseqfind: no match\n",
    }
  })
}

test "find counts all of the overflows, even if it has a match" with scenarios {
  with_index("a 1 2 4" + " 9223372036854775808".repeat(300), () => {
    expect run_command("find idx 1 2 4") == CommandResult {
      stdout: "a\tterm 1\tplain\tq(n) = a(n)\n",
      stderr: "seqfind: overflow: searches leave out 300 terms too large for 64 bits\n",
    }
  })
}

test "find refuses a bad query" with scenarios {
  with_index(classics, () => {
    expect run_command("find idx 1 9223372036854775808")
      == refusal("overflow: term 2 of the query doesn't fit in 64 bits")
    expect run_command("find idx 1 2.5") == refusal("term 2 isn't an integer")
    expect run_command("find idx") == refusal("the query has no terms")
  })
}

// The `find` command.
import server/scenarios { CommandResult, run_command }
import ../fixtures { classics }
import ../main { refusal, with_index }

test "find prints each match's sequence, place and formula" with scenarios {
  with_index(classics, () => {
    expect run_command("find idx 7 11 17 27 43 69")
      == CommandResult { stdout: "fibonacci\tterm 5\tscaled+shifted\tq(n) = 2*a(n+4) + 1\n" }
    expect run_command("find idx -5,-14, -42 -132")
      == CommandResult { stdout: "catalan\tterm 4\tscaled\tq(n) = -a(n+3)\n" }
    expect run_command("find idx 3 1 4 1 5 9")
      == CommandResult { exit_code: 1, stderr: "seqfind: no match\n" }
  })
}

test "find says what it couldn't search for" with scenarios {
  with_index(classics, () => {
    expect run_command("find idx 89 144") == CommandResult {
      stdout: "fibonacci\tterm 12\tplain\tq(n) = a(n+11)\n",
      stderr: "seqfind: it takes 3 terms to find shifted or scaled matches\n",
    }

    expect run_command(
      "index - idx",
      input: "a 0 4611686018427387904 9223372036854775808",
    ).exit_code == 0
    expect run_command("find idx 0 1 2") == CommandResult {
      exit_code: 1,
      stderr: "seqfind: overflow: searches leave out 1 term too large for 64 bits\nseqfind: no match\n",
    }
  })
}

test "find counts all of the overflows, even if it has a match" with scenarios {
  with_index("a 1 2 4" + " 9223372036854775808".repeat(300), () => {
    expect run_command("find idx 1 2 4") == CommandResult {
      stdout: "a\tterm 1\tplain\tq(n) = a(n)\n",
      stderr: "seqfind: overflow: searches leave out 300 terms too large for 64 bits\n",
    }
  })
}

test "find refuses a bad query" with scenarios {
  with_index(classics, () => {
    expect run_command("find idx 1 9223372036854775808")
      == refusal("overflow: term 2 of the query doesn't fit in 64 bits")
    expect run_command("find idx 1 2.5") == refusal("term 2 isn't an integer")
    expect run_command("find idx") == refusal("the query has no terms")
  })
}

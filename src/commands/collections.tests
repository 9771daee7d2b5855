// What `index` makes of a collection, and which lines it refuses.
import server/scenarios { CommandResult, read_file, read_file_bytes, run_command, write_file }
import ../main { assorted, expect_shown, one_overflow, lookalikes, oddities, refusal, with_tool }

test "indexing counts the terms, and reports those that overflow" with scenarios {
  with_tool(() => {
    expect run_command("index classics idx")
      == CommandResult { stdout: "indexed 168 terms in 12 sequences\n" }
    expect run_command("index - idx", input: assorted) == CommandResult {
      stdout: "indexed 125 terms in 8 sequences\n",
      stderr: "seqfind: overflow in gap, at term 3\n" + one_overflow,
    }

    expect run_command("index - idx", input: oddities).stdout == "indexed 48 terms in 7 sequences\n"
    expect run_command("index - idx", input: lookalikes)
      == CommandResult { stdout: "indexed 25 terms in 6 sequences\n" }
    expect run_command("index - idx", input: "big 1 9223372036854775808 -9223372036854775809\r\n")
      == CommandResult {
        stdout: "indexed 1 term in 1 sequence\n",
        stderr: "seqfind: overflow in big, at term 2 and 1 more\n"
          + "seqfind: overflow: searches leave out 2 terms too large for 64 bits\n",
      }
  })
}

test "a bad collection leaves no index" with scenarios {
  with_tool(() => {
    expect run_command("index - idx", input: "a 1\n\nb 1 x")
      == refusal("line 3: term 2 isn't an integer")
    expect run_command("index absent idx") == refusal(`"absent": no such file or folder`)
    expect read_file("idx") is none
  })
}

fn expect_bad_line(text: Str, message: Str) {
  expect run_command("index one idx").exit_code == 0
  old_index = read_file_bytes("idx")
  expect run_command("index - idx", input: text) == refusal(message)
  expect read_file_bytes("idx") == old_index
}

const no_sequences = "the collection has no sequences, so nothing was indexed"

test "input with no sequences neither creates an index nor replaces one" with scenarios {
  with_tool(() => {
    for text in ["", "\n \r\n", "# a 1 2 4\n", "\u{feff}"] {
      expect run_command("index - fresh", input: text) == refusal(no_sequences)
      expect read_file_bytes("fresh") is none
      expect_bad_line(text, no_sequences)
    }
  })
}

test "a sequence with no terms still counts" with scenarios {
  with_tool(() => {
    expect run_command("index - idx", input: "# none yet\nempty:\n")
      == CommandResult { stdout: "indexed 0 terms in 1 sequence\n" }
  })
}

const colon_message = "a sequence has to begin with a name, which can't be an integer or hide one, "
  + "so put a colon after the name"

test "a first term never vanishes into a name" with scenarios {
  with_tool(() => {
    expect_bad_line("b 1 2\na=1,2,4,8,16,31\n", "line 2: {colon_message}")
    for line in ["moser\u{a0}1 2 4 8 16 31\n", "\u{2212}1, 2, 4, 8\n", "1.0, 2, 4", "k=1 1 2"] {
      expect_bad_line(line, "line 1: {colon_message}")
    }
  })
}

test "a name may have digits if it's simple, or has a colon after it" with scenarios {
  with_tool(() => {
    write_file(
      "good",
      "# mine\r\nk=1: 1,2,4,8,16,31\r\nA000290 ,0,1,4,9,\r\npowers-of-2 1 2 4 8\n"
        + "Möbius 1 -1 -1 0\n1.2: 7 8\na-1,2,4\np: 1,024,7\n",
    )
    expect run_command("index good idx")
      == CommandResult { stdout: "indexed 25 terms in 7 sequences\n" }
    expect run_command("find idx 1 2 4 8 16 31")
      == CommandResult { stdout: "k=1\tterm 1\tplain\tq(n) = a(n)\n" }
    expect run_command("find idx 2").stdout
      == "a-1\tterm 1\tplain\tq(n) = a(n)\n"
        + "k=1\tterm 2\tplain\tq(n) = a(n+1)\n"
        + "powers-of-2\tterm 2\tplain\tq(n) = a(n+1)\n"
  })
}

const unprintable = "the name isn't printable UTF-8"

test "files that begin with byte order marks can be joined" with scenarios {
  with_tool(() => {
    joined = "\u{feff}catalan: 1, 1, 2, 5, 14, 42, 132\r\n\u{feff}#old: 4, 5, 7\r\n"
      + "\u{feff}pell: 0, 1, 2, 5, 12\r\n\u{feff}\u{feff}A000142 ,1,2,6,\n"
    expect run_command("index - idx", input: joined)
      == CommandResult { stdout: "indexed 15 terms in 3 sequences\n" }
    expect_shown("pell", "pell: 0, 1, 2, 5, 12")
    expect_shown("A000142", "A000142: 1, 2, 6")
    expect_bad_line(
      "catalan: 7, 7, 7\n\u{feff}catalan: 1, 1, 2, 5, 14\n",
      "line 2: an earlier sequence has the same name",
    )
  })
}

test "a name can't hide a character" with scenarios {
  with_tool(() => {
    for name in ["fib\u{200b}", "fib\u{a0}", "f\u{feff}ib", " \u{feff}fib", "\u{ad}fib1"] {
      expect_bad_line("{name}: 1 1 2 3\nfib: 7 7 7\n", "line 1: {unprintable}")
    }

    expect_bad_line("fib1\u{200b} 1 1 2 3", "line 1: {colon_message}")
  })
}

test "lines that end in carriage returns alone are refused, even after a comment" with scenarios {
  with_tool(() => {
    for text in ["# mine\ra 1 2 4 8\rb 1 1 2 5 14\r", "a 1 2 4\r8 16 31\n"] {
      expect_bad_line(
        text,
        "line 1: a carriage return is inside the line, which only a line feed can end",
      )
    }
  })
}

test "a blank cell between tabs is skipped, and a term that's cut off stands" with scenarios {
  with_tool(() => {
    expect run_command("index - idx", input: "t\t1\t\t3\t8\ncatalan: 14, 42, 13")
      == CommandResult { stdout: "indexed 6 terms in 2 sequences\n" }
    expect_shown("t", "t: 1, 3, 8")
    expect_shown("catalan", "catalan: 14, 42, 13")
  })
}

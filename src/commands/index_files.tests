// What the queries make of an index that's old, unknown or damaged.
import server/scenarios { CommandResult, read_file_bytes, run_command, write_file }
import ../fixtures { classics }
import ../main { nothing_to_show, overflowing, refusal, with_index, with_tool }

// Earlier programs made these, from `classics` and from `overflowing`.
const first_classics: [u8] = embed "../../test/old_indexes/first_classics.idx"
const second_classics: [u8] = embed "../../test/old_indexes/second_classics.idx"
const second_overflowing: [u8] = embed "../../test/old_indexes/second_overflowing.idx"

test "an index in the first format gives the same answers to find" with scenarios {
  with_index(classics, () => {
    write_file("old", first_classics)
    for query in ["7 15 31 63", "1 2", "3 1 4 1 5 9"] {
      expect run_command("find old {query}") == run_command("find idx {query}")
    }
  })
}

test "an index in the second format gives the same answers to all three queries" with scenarios {
  with_index(classics, () => {
    write_file("old", second_classics)
    for (command, operands) in [
      ("find", "7 15 31 63"),
      ("find", "1 2"),
      ("near", "1 1 2 5 15 42 132 _"),
      ("show", "catalan 5"),
    ] {
      expected = run_command("{command} idx {operands}")
      expect expected.exit_code == 0 and run_command("{command} old {operands}") == expected
    }
  })
}

test "from the second format, show warns that any sequence may end in overflows" with scenarios {
  with_index(overflowing, () => {
    write_file("old", second_overflowing)
    warning = "seqfind: overflow: the index leaves out 3 terms too large for 64 bits, "
      + "so this sequence may have more\n"
    expect run_command("show old fact")
      == CommandResult { stdout: "fact: 1, 2, 6\n", stderr: warning }
    expect run_command("show old fact 4")
      == CommandResult { exit_code: 1, stderr: warning + nothing_to_show }
    expect run_command("show old gap") == run_command("show idx gap")

    // That format has no name for a sequence whose terms all overflowed.
    for name in ["nope", "huge"] {
      expect run_command("show old {name}")
        == CommandResult { exit_code: 1, stderr: nothing_to_show }
    }
  })
}

test "near and show refuse an index in the first format" with scenarios {
  with_tool(() => {
    write_file("old", first_classics)
    expect run_command("near old 1 2 4 8 16")
      == refusal("`near` can't search an index in the first format, so index again")
    expect run_command("show old catalan")
      == refusal("`show` can't read an index in the first format, so index again")
  })
}

fn expect_every_query_refused(file: Str, message: Str) {
  for command in ["find {file} 1 2 3", "near {file} 1 2 4 8 16", "show {file} catalan"] {
    expect run_command(command) == refusal(message)
  }
}

test "every query refuses an index in an unknown format" with scenarios {
  with_tool(() => {
    write_file("later", concat([first_classics[..7], [4], first_classics[8..]]))
    expect_every_query_refused(
      "later",
      "the index is in another version's format, so build it again",
    )
  })
}

test "every query refuses a file that isn't an index" with scenarios {
  with_tool(() => expect_every_query_refused("classics", "this isn't an index"))
}

test "every query refuses an index whose first page or records are damaged" with scenarios {
  with_index(classics, () => {
    var bytes = read_file_bytes("idx") else panic("the index was saved")
    bytes[each(1000, 1100)] ^= 1
    write_file("idx", bytes)
    expect_every_query_refused("idx", "the index is damaged, so build it again")
  })
}

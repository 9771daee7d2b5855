// These tests run the real main on a simulated machine.
import server/scenarios {
  CommandResult, check_all_or_nothing, check_concurrent, read_file, run_command,
}

const classics: [u8] = embed "../demo/classics.txt"

fn with_tool(scene: fn()) {
  files: List<(Str, [u8])> = [("classics", classics), ("one", "a 1 2 4"), ("two", "b 2 4 8")]
  scenarios.run(main, autostart: false, files: files, scene)
}

fn refusal(message: Str) -> CommandResult {
  CommandResult { exit_code: 2, stderr: "seqfind: {message}\n" }
}

test "indexing counts the terms, and reports those that overflow" with scenarios {
  with_tool(() => {
    expect run_command("index classics idx")
      == CommandResult { stdout: "indexed 168 terms in 12 sequences\n" }
    expect run_command("index - idx", input: "big 1 9223372036854775808 -9223372036854775809\r\n")
      == CommandResult {
        stdout: "indexed 1 term in 1 sequence\n",
        stderr: "seqfind: overflow in big, at term 2 and 1 more\n"
          + "seqfind: overflow: searches leave out 2 terms too large for 64 bits\n",
      }
  })
}

test "a bad collection leaves no index" with scenarios {
  with_tool(() => {
    expect run_command("index - idx", input: "a 1\n\nb 1 x")
      == refusal("line 3: term 2 isn't an integer")
    expect run_command("index absent idx") == refusal(`"absent": no such file or folder`)
    expect read_file("idx") is none
  })
}

test "a collection is never replaced" with scenarios {
  with_tool(() => {
    for source in ["one", "two"] {
      expect run_command("index {source} one")
        == refusal("the output exists and isn't an index, so it won't be replaced")
    }

    expect read_file("one") == "a 1 2 4"
  })
}

test "whatever fails, the index is the old one or the new one" with scenarios {
  with_tool(() => {
    expect run_command("index one idx").exit_code == 0
    check_all_or_nothing("index two idx")
  })
}

test "two commands at once act as if one ran after the other" with scenarios {
  with_tool(() => check_concurrent("index one idx", "index two idx"))
}

// The `show` command.
import random
import server/scenarios { CommandResult, run_command }
import ../fixtures { collection_text }
import ../main {
  assorted, expect_shown, lookalikes, nothing_to_show, oddities, overflowing, refusal, with_index,
}

test "show prints a sequence as a line of a collection, from any term on" with scenarios {
  with_index(lookalikes, () => {
    expect_shown("catalan", "catalan: 1, 1, 2, 5, 14, 42, 132, 429")
    expect_shown("catalan 5", "catalan: 14, 42, 132, 429")
    expect_shown("A000290 5", "A000290: 16")
    expect_shown("k=1", "k=1: 7, 7, 0, -12345, 9223372036854775807, -9223372036854775808")
    expect_shown("last", "last: 3")
  })
}

test "there's nothing to show for another name, or past a sequence's end" with scenarios {
  with_index(lookalikes, () => {
    for operands in ["A000290 6", "Catalan", "cat", "empty", "catalan 18446744073709551617"] {
      expect run_command("show idx {operands}")
        == CommandResult { exit_code: 1, stderr: nothing_to_show }
    }
  })
}

test "FROM has to be an integer of 1 or more, whatever the name" with scenarios {
  with_index(lookalikes, () => {
    for operands in ["catalan 0", "catalan -1", "catalan 1.5", "catalan five", "absent 0"] {
      expect run_command("show idx {operands}") == refusal("FROM has to be an integer of 1 or more")
    }
  })
}

test "show takes a name that looks like an option" with scenarios {
  with_index("-phi -1 -1 -2\n--help 4", () => {
    expect_shown("-phi 2", "-phi: -1, -2")
    expect_shown("-- --help", "--help: 4")
  })
}

test "show never skips an overflow, and says where to go on" with scenarios {
  with_index(oddities, () => {
    gap = "seqfind: overflow: term 4 doesn't fit in 64 bits, so give 5 as FROM to go on\n"
    expect_shown("gap", "gap: 3, 1, 4", gap)
    expect run_command("show idx gap 4") == CommandResult { exit_code: 2, stderr: gap }

    // FROM counts the overflow, as a match's place does.
    expect run_command("find idx 5 9 2 6").stdout == "gap\tterm 5\tplain\tq(n) = a(n+4)\n"
    expect run_command("show idx gap 5").stdout == "gap: 5, 9, 2, 6\n"
  })
}

test "show prints the terms before an overflow, and still succeeds" with scenarios {
  with_index(assorted, () => {
    warning = "seqfind: overflow: term 3 doesn't fit in 64 bits, so give 4 as FROM to go on\n"
    expect_shown("gap", "gap: 3, 1", warning)
  })
}

fn last_overflow(number: Int) -> Text {
  "seqfind: overflow: term {number} doesn't fit in 64 bits, and there's no later term that does\n"
}

test "show doesn't warn of another sequence's overflows" with scenarios {
  with_index(overflowing, () => {
    expect_shown("cat", "cat: 1, 1, 2, 5")
    expect run_command("show idx nope") == CommandResult { exit_code: 1, stderr: nothing_to_show }
  })
}

test "show treats overflows at the end like those in the middle" with scenarios {
  with_index(overflowing, () => {
    expect_shown("fact", "fact: 1, 2, 6", last_overflow(4))
    expect run_command("show idx fact 4")
      == CommandResult { exit_code: 2, stderr: last_overflow(4) }
    expect run_command("show idx fact 5") == CommandResult { exit_code: 1, stderr: nothing_to_show }
    expect run_command("show idx huge") == CommandResult { exit_code: 2, stderr: last_overflow(1) }
  })
}

test "show warns just if its sequence has an overflow from FROM on" (seed: u64) with scenarios {
  var rng = random.new(seed)
  sequences = List.filled_by(3, _ => {
    List.filled_by(rng.below(5), at => if rng.below(3) == 0 { none } else { some(at) })
  })

  with_index(collection_text(sequences), () => {
    // There's no s3.
    for number, written in sequences + [[]] {
      from = 1 + rng.below(written.size + 1)
      rest = written[from - 1..]
      shown = run_command("show idx s{number} {from}")
      expect shown.exit_code == match rest {
        [] => 1
        [none, ..] => 2
        else => 0
      }

      if rest.find(none) is some(at) {
        expect shown.stderr.starts_with("seqfind: overflow: term {from + at} doesn't fit")
        expect shown.stderr.contains("FROM") == rest[at..].any(term => term is not none)
      } else {
        expect shown.stderr == if rest.is_empty() { nothing_to_show } else { "" }
      }
    }
  })
}

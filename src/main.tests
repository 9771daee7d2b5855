// These tests run the real main on a simulated machine.
import random
import server/scenarios {
  CommandResult, check_all_or_nothing, check_concurrent, read_file, read_file_bytes, run_command,
  main_host, start_command, write_file,
}
import shlex
import sim
import system { FakeDisk }
import ./fixtures { classics, collection_text }
import ./plain_collection
import ./v1/writer

fn with_tool(scene: fn()) {
  files: List<(Str, [u8])> = [("classics", classics), ("one", "a 1 2 4"), ("two", "b 2 4 8")]
  scenarios.run(main, autostart: false, files: files, scene)
}

// Begins with the collection's index in the file idx.
fn with_index(collection: [u8], scene: fn()) {
  with_tool(() => {
    write_file("collection", collection)
    expect run_command("index collection idx").exit_code == 0
    scene()
  })
}

fn refusal(message: Str) -> CommandResult {
  CommandResult { exit_code: 2, stderr: "seqfind: {message}\n" }
}

test "indexing counts the terms, and reports those that overflow" with scenarios {
  with_tool(() => {
    expect run_command("index classics idx")
      == CommandResult { stdout: "indexed 168 terms in 12 sequences\n" }
    expect run_command("index - idx", input: oddities).stdout == "indexed 48 terms in 7 sequences\n"
    expect run_command("index - idx", input: lookalikes)
      == CommandResult { stdout: "indexed 25 terms in 6 sequences\n" }
    expect run_command("index - idx", input: "big 1 9223372036854775808 -9223372036854775809\r\n")
      == CommandResult {
        stdout: "indexed 1 term in 1 sequence\n",
        stderr: "seqfind: overflow in big, at term 2 and 1 more\n"
          + "seqfind: overflow: searches leave out 2 terms too large for 64 bits\n",
      }
  })
}

test "a bad collection leaves no index" with scenarios {
  with_tool(() => {
    expect run_command("index - idx", input: "a 1\n\nb 1 x")
      == refusal("line 3: term 2 isn't an integer")
    expect run_command("index absent idx") == refusal(`"absent": no such file or folder`)
    expect read_file("idx") is none
  })
}

fn expect_bad_line(text: Str, message: Str) {
  expect run_command("index one idx").exit_code == 0
  old_index = read_file_bytes("idx")
  expect run_command("index - idx", input: text) == refusal(message)
  expect read_file_bytes("idx") == old_index
}

const no_sequences = "the collection has no sequences, so nothing was indexed"

test "input with no sequences neither creates an index nor replaces one" with scenarios {
  with_tool(() => {
    for text in ["", "\n \r\n", "# a 1 2 4\n", "\u{feff}"] {
      expect run_command("index - fresh", input: text) == refusal(no_sequences)
      expect read_file_bytes("fresh") is none
      expect_bad_line(text, no_sequences)
    }
  })
}

test "a sequence with no terms still counts" with scenarios {
  with_tool(() => {
    expect run_command("index - idx", input: "# none yet\nempty:\n")
      == CommandResult { stdout: "indexed 0 terms in 1 sequence\n" }
  })
}

const colon_message = "a sequence has to begin with a name, which can't be an integer or hide one, "
  + "so put a colon after the name"

test "a first term never vanishes into a name" with scenarios {
  with_tool(() => {
    expect_bad_line("b 1 2\na=1,2,4,8,16,31\n", "line 2: {colon_message}")
    for line in ["moser\u{a0}1 2 4 8 16 31\n", "\u{2212}1, 2, 4, 8\n", "1.0, 2, 4", "k=1 1 2"] {
      expect_bad_line(line, "line 1: {colon_message}")
    }
  })
}

test "a name may have digits if it's simple, or has a colon after it" with scenarios {
  with_tool(() => {
    write_file(
      "good",
      "# mine\r\nk=1: 1,2,4,8,16,31\r\nA000290 ,0,1,4,9,\r\npowers-of-2 1 2 4 8\n"
        + "Möbius 1 -1 -1 0\n1.2: 7 8\na-1,2,4\np: 1,024,7\n",
    )
    expect run_command("index good idx")
      == CommandResult { stdout: "indexed 25 terms in 7 sequences\n" }
    expect run_command("find idx 1 2 4 8 16 31")
      == CommandResult { stdout: "k=1\tterm 1\tplain\tq(n) = a(n)\n" }
    expect run_command("find idx 2").stdout
      == "a-1\tterm 1\tplain\tq(n) = a(n)\n"
        + "k=1\tterm 2\tplain\tq(n) = a(n+1)\n"
        + "powers-of-2\tterm 2\tplain\tq(n) = a(n+1)\n"
  })
}

const unprintable = "the name isn't printable UTF-8"

test "files that begin with byte order marks can be joined" with scenarios {
  with_tool(() => {
    joined = "\u{feff}catalan: 1, 1, 2, 5, 14, 42, 132\r\n\u{feff}#old: 4, 5, 7\r\n"
      + "\u{feff}pell: 0, 1, 2, 5, 12\r\n\u{feff}\u{feff}A000142 ,1,2,6,\n"
    expect run_command("index - idx", input: joined)
      == CommandResult { stdout: "indexed 15 terms in 3 sequences\n" }
    expect_shown("pell", "pell: 0, 1, 2, 5, 12")
    expect_shown("A000142", "A000142: 1, 2, 6")
    expect_bad_line(
      "catalan: 7, 7, 7\n\u{feff}catalan: 1, 1, 2, 5, 14\n",
      "line 2: an earlier sequence has the same name",
    )
  })
}

test "a name can't hide a character" with scenarios {
  with_tool(() => {
    for name in ["fib\u{200b}", "fib\u{a0}", "f\u{feff}ib", " \u{feff}fib", "\u{ad}fib1"] {
      expect_bad_line("{name}: 1 1 2 3\nfib: 7 7 7\n", "line 1: {unprintable}")
    }

    expect_bad_line("fib1\u{200b} 1 1 2 3", "line 1: {colon_message}")
  })
}

test "lines that end in carriage returns alone are refused, even after a comment" with scenarios {
  with_tool(() => {
    for text in ["# mine\ra 1 2 4 8\rb 1 1 2 5 14\r", "a 1 2 4\r8 16 31\n"] {
      expect_bad_line(
        text,
        "line 1: a carriage return is inside the line, which only a line feed can end",
      )
    }
  })
}

test "a blank cell between tabs is skipped, and a term that's cut off stands" with scenarios {
  with_tool(() => {
    expect run_command("index - idx", input: "t\t1\t\t3\t8\ncatalan: 14, 42, 13")
      == CommandResult { stdout: "indexed 6 terms in 2 sequences\n" }
    expect_shown("t", "t: 1, 3, 8")
    expect_shown("catalan", "catalan: 14, 42, 13")
  })
}

const in_the_way = "the output exists and isn't an index, so it won't be replaced"

test "indexing never replaces a collection" with scenarios {
  with_tool(() => {
    for source in ["one", "two"] {
      expect run_command("index {source} one") == refusal(in_the_way)
    }

    expect read_file("one") == "a 1 2 4"
  })
}

test "indexing never replaces a folder, or a file that begins almost as an index does"
    with scenarios {
  with_tool(() => {
    write_file("folder/inside", "a 1")
    write_file("nearly", "xseqidx 1 2 3")
    for target in ["folder", "nearly"] {
      expect run_command("index one {target}") == refusal(in_the_way)
    }

    expect read_file("nearly") == "xseqidx 1 2 3"
  })
}

test "indexing never replaces a picture, whose first byte is the same as an index's"
    with scenarios {
  with_tool(() => {
    png: [u8; 8] = [0x89, 0x50, 0x4e, 0x47, 0x0d, 0x0a, 0x1a, 0x0a]
    write_file("picture", png)
    expect run_command("index one picture") == refusal(in_the_way)
    expect read_file_bytes("picture") == copy png[..]
  })
}

// This is what `generate | tee fresh | seqfind index - fresh` does.
test "indexing keeps a collection that's saved at the output's path while it runs" with scenarios {
  with_tool(() => {
    write_file("fresh", "")
    indexing = start_command("index - fresh")
    indexing.type_text("a 1 2 4\n")
    expect indexing.wait_for_exit(1s) is none
    write_file("fresh", "a 1 2 4\n")
    indexing.close_input()

    exit_code = indexing.wait_for_exit(1m)
    expect read_file("fresh") == "a 1 2 4\n"
    expect exit_code == 2
    expect indexing.stderr() == refusal(in_the_way).stderr
  })
}

// Nothing can stop another program from saving a file in the instant before the index is renamed.
test "indexing keeps a file that arrives at any time before the index is complete" with scenarios {
  with_tool(() => {
    expect run_command("index two complete").exit_code == 0
    complete = read_file_bytes("complete") else panic("the index was saved")
    match each("missing", "empty", "index") {
      "empty" => write_file("idx", "")
      "index" => expect run_command("index one idx").exit_code == 0
      else => {}
    }

    operation = each(1..=40)
    (result, copy_count) = sim.pause_at_file_operation(
      operation,
      1m,
      () => run_command("index two idx"),
      _ => {
        count = main_host().edit_disk(disk => disk.files.count((_, bytes) => bytes == complete))
        write_file("idx", "c 3 6 12")
        count
      },
    )

    if operation == 40 { expect copy_count is none }  // So no operation was left out.

    // Once the new index is complete, the disk has a second copy of it.
    if copy_count == 1 {
      expect read_file("idx") == "c 3 6 12"
      expect result == refusal(in_the_way)
    }
  })
}

test "whatever fails, the index is the old one or the new one" with scenarios {
  with_tool(() => {
    expect run_command("index one idx").exit_code == 0
    check_all_or_nothing("index two idx")
  })
}

test "whatever fails, the index is old or new even if a segment is synced by itself"
    with scenarios {
  with_tool(() => {
    write_file("large", "n".repeat(270_000) + " 1 2 4")
    expect run_command("index one idx").exit_code == 0
    check_all_or_nothing("index large idx")
  })
}

test "two commands at once act as if one ran after the other" with scenarios {
  with_index(classics, () => {
    check_concurrent(
      each("index one idx", "find idx 1 2 4"),
      each("index two idx", "find idx 1 2 4", "near idx 1 2 4 8 16 31", "show idx a"),
    )
  })
}

test "find prints each match's sequence, place and formula" with scenarios {
  with_index(classics, () => {
    expect run_command("find idx 7 11 17 27 43 69")
      == CommandResult { stdout: "fibonacci\tterm 5\tscaled+shifted\tq(n) = 2*a(n+4) + 1\n" }
    expect run_command("find idx -5,-14, -42 -132")
      == CommandResult { stdout: "catalan\tterm 4\tscaled\tq(n) = -a(n+3)\n" }
    expect run_command("find idx 3 1 4 1 5 9")
      == CommandResult { exit_code: 1, stderr: "seqfind: no match\n" }
  })
}

test "find says what it couldn't search for" with scenarios {
  with_index(classics, () => {
    expect run_command("find idx 89 144") == CommandResult {
      stdout: "fibonacci\tterm 12\tplain\tq(n) = a(n+11)\n",
      stderr: "seqfind: it takes 3 terms to find shifted or scaled matches\n",
    }

    expect run_command(
      "index - idx",
      input: "a 0 4611686018427387904 9223372036854775808",
    ).exit_code == 0
    expect run_command("find idx 0 1 2") == CommandResult {
      exit_code: 1,
      stderr: "seqfind: overflow: searches leave out 1 term too large for 64 bits\nseqfind: no match\n",
    }
  })
}

test "find counts all of the overflows, even if it has a match" with scenarios {
  with_index("a 1 2 4" + " 9223372036854775808".repeat(300), () => {
    expect run_command("find idx 1 2 4") == CommandResult {
      stdout: "a\tterm 1\tplain\tq(n) = a(n)\n",
      stderr: "seqfind: overflow: searches leave out 300 terms too large for 64 bits\n",
    }
  })
}

test "find refuses a bad query" with scenarios {
  with_index(classics, () => {
    expect run_command("find idx 1 9223372036854775808")
      == refusal("overflow: term 2 of the query doesn't fit in 64 bits")
    expect run_command("find idx 1 2.5") == refusal("term 2 isn't an integer")
    expect run_command("find idx") == refusal("the query has no terms")
  })
}

// The old program made this from demo/classics.txt.
const first_classics: [u8] = embed "../test/old_indexes/first_classics.idx"

test "an index in the first format gives the same answers to find" with scenarios {
  with_index(classics, () => {
    write_file("old", first_classics)
    for query in ["7 15 31 63", "1 2", "3 1 4 1 5 9"] {
      expect run_command("find old {query}") == run_command("find idx {query}")
    }
  })
}

test "an index in the first format reports its overflows"
    with Fs, Disk, FileInfo, FileControl = FakeDisk.new() {
  writer.save("old", plain_collection.parse("a 1 2 4 9223372036854775808"))
  expect search_file(io.open("old"), [1, 2, 4]).1 == 1
}

const oddities = """
  catalan: 1, 1, 2, 5, 14, 42, 132, 429
  more: 1430, 4862, 16796
  mersenne: 0, 1, 3, 7, 15, 31, 63, 127
  powers-of-2: 1, 2, 4, 8, 16, 32, 64, 128
  twice-moser: 2, 4, 8, 16, 32, 62, 114
  gap: 3, 1, 4, 99999999999999999999, 5, 9, 2, 6
  wide: 0, 2, 6, 12, 21, 30, 9223372036854775806
  """

const one_overflow = "seqfind: overflow: searches leave out 1 term too large for 64 bits\n"

fn expect_near(query: Str, stdout: Str) {
  expect run_command("near idx {query}") == CommandResult { stdout, stderr: one_overflow }
}

test "near prints each sequence's best match, its exceptions and what's expected" with scenarios {
  with_index(oddities, () => {
    expect_near(
      "0 1 1 2 5 15 42 132",
      "catalan\tterm 1\tnearly plain\tq(n) = a(n-1), except q(1) = 0, q(6) = 15\texpected q(6) = 14\n",
    )
    expect_near(
      "1 2 4 8 16 31",
      "twice-moser\tterm 1\tscaled\tq(n) = a(n)/2\n"
        + "powers-of-2\tterm 1\tnearly plain\tq(n) = a(n), except q(6) = 31\texpected q(6) = 32\n"
        + "mersenne\tterm 1\tnearly shifted\tq(n) = a(n) + 1, except q(6) = 31\texpected q(6) = 32\n",
    )
    expect_near(
      "2 5 14 42 132 429 1430 4862 _",
      "catalan\tterm 3\tnearly plain\tq(n) = a(n+2), except q(7) = 1430, q(8) = 4862\n",
    )
    expect_near(
      "_ 3, 1, 4, 1, 5, _, 2, 6",
      "gap\tterm 1\tnearly plain\tq(n) = a(n-1), except q(5) = 1\texpected q(7) = 9\n",
    )
    expect_near(
      each("0 -3 -9 -18 -31 -45 _", "0 -3,-9,-18,-31,-45,_"),
      "wide\tterm 1\tnearly scaled\tq(n) = -3*a(n)/2, except q(5) = -31"
        + "\texpected q(5) = -63/2, q(7) = -13835058055282163709\n",
    )
  })
}

test "three exceptions are too many for near" with scenarios {
  with_index(oddities, () => {
    expect run_command("near idx 0 1 1 2 5 15 42 133 429")
      == CommandResult { exit_code: 1, stderr: one_overflow + "seqfind: no match\n" }
  })
}

test "near takes five known terms, and only near takes unknown ones" with scenarios {
  with_index(classics, () => {
    for query in ["1 2 _ 8 16 _", "1 2 4 8", "_ _ _ _ _", ""] {
      expect run_command("near idx {query}")
        == refusal("it takes five known terms to find a near match")
    }

    expect run_command("near idx _ 1 2 4 8 9223372036854775808")
      == refusal("overflow: term 6 of the query doesn't fit in 64 bits")
    expect run_command("near idx _ 1 2.5") == refusal("term 3 isn't an integer")
    expect run_command("find idx 1 2 _ 8 16 32") == refusal("term 3 isn't an integer")
  })
}

fn blank_argument(number: Int) -> CommandResult {
  refusal("a term is missing: argument {number} after the index is blank")
}

test "an empty argument is a missing term" with scenarios {
  with_index(classics, () => {
    expect run_command(`near idx 1 1 2 "" 14 42 132`) == blank_argument(4)
    expect run_command(`find idx 1 1 "" 2 5`) == blank_argument(3)
  })
}

test "any blank argument is refused, and white space beside a term changes nothing" (seed: u64)
    with scenarios {
  var rng = random.new(seed)
  spaces = ["", "", " ", "\t", "\r", "\n"]
  words = ["1", "1", "2,", "5 14", ",", "42"].map(word => {
    spaces[rng.below(spaces.size)] + word + spaces[rng.below(spaces.size)]
  })

  blanks = spaces[..] + ["\u{b}", "\u{c}", "\u{a0}"]
  blank = blanks[rng.below(blanks.size)] + blanks[rng.below(blanks.size)]
  at = rng.below(words.size + 1)
  with_index(
    classics,
    () => for command in ["find", "near"] {
      expect run_command("{command} idx {shlex.join(words)}").stdout
        == "catalan\tterm 1\tplain\tq(n) = a(n)\n"
      expect run_command("{command} idx {shlex.join(words[..at] + [blank] + words[at..])}")
        == blank_argument(at + 1)
    },
  )
}

const lookalikes = """
  catalan-2: 2, 2, 4, 10, 28
  catalan: 1, 1, 2, 5, 14, 42, 132, 429
  A000290 ,0,1,4,9,16,
  k=1: +7 007 -0 -12345 9223372036854775807 -9223372036854775808
  empty:
  last 3
  """

fn expect_shown(operands: Str, line: Str, stderr: Str = "") {
  expect run_command("show idx {operands}") == CommandResult { stdout: "{line}\n", stderr }
}

const nothing_to_show = "seqfind: nothing to show\n"

test "show prints a sequence as a line of a collection, from any term on" with scenarios {
  with_index(lookalikes, () => {
    expect_shown("catalan", "catalan: 1, 1, 2, 5, 14, 42, 132, 429")
    expect_shown("catalan 5", "catalan: 14, 42, 132, 429")
    expect_shown("A000290 5", "A000290: 16")
    expect_shown("k=1", "k=1: 7, 7, 0, -12345, 9223372036854775807, -9223372036854775808")
    expect_shown("last", "last: 3")
  })
}

test "there's nothing to show for another name, or past a sequence's end" with scenarios {
  with_index(lookalikes, () => {
    for operands in ["A000290 6", "Catalan", "cat", "empty", "catalan 18446744073709551617"] {
      expect run_command("show idx {operands}")
        == CommandResult { exit_code: 1, stderr: nothing_to_show }
    }
  })
}

test "FROM has to be an integer of 1 or more, whatever the name" with scenarios {
  with_index(lookalikes, () => {
    for operands in ["catalan 0", "catalan -1", "catalan 1.5", "catalan five", "absent 0"] {
      expect run_command("show idx {operands}") == refusal("FROM has to be an integer of 1 or more")
    }
  })
}

test "show takes a name that looks like an option" with scenarios {
  with_index("-phi -1 -1 -2\n--help 4", () => {
    expect_shown("-phi 2", "-phi: -1, -2")
    expect_shown("-- --help", "--help: 4")
  })
}

test "show never skips an overflow, and says where to go on" with scenarios {
  with_index(oddities, () => {
    gap = "seqfind: overflow: term 4 doesn't fit in 64 bits, so give 5 as FROM to go on\n"
    expect_shown("gap", "gap: 3, 1, 4", gap)
    expect run_command("show idx gap 4") == CommandResult { exit_code: 2, stderr: gap }

    // FROM counts the overflow, as a match's place does.
    expect run_command("find idx 5 9 2 6").stdout == "gap\tterm 5\tplain\tq(n) = a(n+4)\n"
    expect run_command("show idx gap 5").stdout == "gap: 5, 9, 2, 6\n"
  })
}

const overflowing = """
  cat: 1 1 2 5
  fact: 1 2 6 99999999999999999999
  huge: 99999999999999999999
  gap: 3 1 4 99999999999999999999 5 9 2 6
  """

fn last_overflow(number: Int) -> Text {
  "seqfind: overflow: term {number} doesn't fit in 64 bits, and there's no later term that does\n"
}

test "show doesn't warn of another sequence's overflows" with scenarios {
  with_index(overflowing, () => {
    expect_shown("cat", "cat: 1, 1, 2, 5")
    expect run_command("show idx nope") == CommandResult { exit_code: 1, stderr: nothing_to_show }
  })
}

test "show treats overflows at the end like those in the middle" with scenarios {
  with_index(overflowing, () => {
    expect_shown("fact", "fact: 1, 2, 6", last_overflow(4))
    expect run_command("show idx fact 4")
      == CommandResult { exit_code: 2, stderr: last_overflow(4) }
    expect run_command("show idx fact 5") == CommandResult { exit_code: 1, stderr: nothing_to_show }
    expect run_command("show idx huge") == CommandResult { exit_code: 2, stderr: last_overflow(1) }
  })
}

test "show warns just if its sequence has an overflow from FROM on" (seed: u64) with scenarios {
  var rng = random.new(seed)
  sequences = List.filled_by(3, _ => {
    List.filled_by(rng.below(5), at => if rng.below(3) == 0 { none } else { some(at) })
  })

  with_index(collection_text(sequences), () => {
    // There's no s3.
    for number, written in sequences + [[]] {
      from = 1 + rng.below(written.size + 1)
      rest = written[from - 1..]
      shown = run_command("show idx s{number} {from}")
      expect shown.exit_code == match rest {
        [] => 1
        [none, ..] => 2
        else => 0
      }

      if rest.find(none) is some(at) {
        expect shown.stderr.starts_with("seqfind: overflow: term {from + at} doesn't fit")
        expect shown.stderr.contains("FROM") == rest[at..].any(term => term is not none)
      } else {
        expect shown.stderr == if rest.is_empty() { nothing_to_show } else { "" }
      }
    }
  })
}

// The program before version 3 made these, from demo/classics.txt and from `overflowing`.
const second_classics: [u8] = embed "../test/old_indexes/second_classics.idx"
const second_overflowing: [u8] = embed "../test/old_indexes/second_overflowing.idx"

test "an index in the second format gives the same answers to all three queries" with scenarios {
  with_index(classics, () => {
    write_file("old", second_classics)
    for (command, operands) in [
      ("find", "7 15 31 63"),
      ("find", "1 2"),
      ("near", "1 1 2 5 15 42 132 _"),
      ("show", "catalan 5"),
    ] {
      expected = run_command("{command} idx {operands}")
      expect expected.exit_code == 0 and run_command("{command} old {operands}") == expected
    }
  })
}

test "from the second format, show warns that any sequence may end in overflows" with scenarios {
  with_index(overflowing, () => {
    write_file("old", second_overflowing)
    warning = "seqfind: overflow: the index leaves out 3 terms too large for 64 bits, "
      + "so this sequence may have more\n"
    expect run_command("show old fact")
      == CommandResult { stdout: "fact: 1, 2, 6\n", stderr: warning }
    expect run_command("show old fact 4")
      == CommandResult { exit_code: 1, stderr: warning + nothing_to_show }
    expect run_command("show old gap") == run_command("show idx gap")

    // That format has no name for a sequence whose terms all overflowed.
    for name in ["nope", "huge"] {
      expect run_command("show old {name}")
        == CommandResult { exit_code: 1, stderr: nothing_to_show }
    }
  })
}

test "near and show refuse an index in the first format" with scenarios {
  with_tool(() => {
    write_file("old", first_classics)
    expect run_command("near old 1 2 4 8 16")
      == refusal("`near` can't search an index in the first format, so index again")
    expect run_command("show old catalan")
      == refusal("`show` can't read an index in the first format, so index again")
  })
}

fn expect_every_query_refused(file: Str, message: Str) {
  for command in ["find {file} 1 2 3", "near {file} 1 2 4 8 16", "show {file} catalan"] {
    expect run_command(command) == refusal(message)
  }
}

test "every query refuses an index in an unknown format" with scenarios {
  with_tool(() => {
    write_file("later", concat([first_classics[..7], [4], first_classics[8..]]))
    expect_every_query_refused(
      "later",
      "the index is in another version's format, so build it again",
    )
  })
}

test "every query refuses a file that isn't an index" with scenarios {
  with_tool(() => expect_every_query_refused("classics", "this isn't an index"))
}

test "every query refuses an index whose first page or records are damaged" with scenarios {
  with_index(classics, () => {
    var bytes = read_file_bytes("idx") else panic("the index was saved")
    bytes[each(1000, 1100)] ^= 1
    write_file("idx", bytes)
    expect_every_query_refused("idx", "the index is damaged, so build it again")
  })
}

// Runs the real main on a simulated machine, for the tests here and in commands/.
import server/scenarios { CommandResult, check_concurrent, run_command, write_file }
import ./fixtures { classics }

pub fn with_tool(scene: fn()) {
  files: List<(Str, [u8])> = [("classics", classics), ("one", "a 1 2 4"), ("two", "b 2 4 8")]
  scenarios.run(main, autostart: false, files: files, scene)
}

// Begins with the collection's index in the file idx.
pub fn with_index(collection: [u8], scene: fn()) {
  with_tool(() => {
    write_file("collection", collection)
    expect run_command("index collection idx").exit_code == 0
    scene()
  })
}

pub fn refusal(message: Str) -> CommandResult {
  CommandResult { exit_code: 2, stderr: "seqfind: {message}\n" }
}

pub fn expect_shown(operands: Str, line: Str, stderr: Str = "") {
  expect run_command("show idx {operands}") == CommandResult { stdout: "{line}\n", stderr }
}

pub const one_overflow = "seqfind: overflow: searches leave out 1 term too large for 64 bits\n"

pub const nothing_to_show = "seqfind: nothing to show\n"

// A match of each kind for 1 2 4, and sequences for the largest formulas and for a long query.
pub const assorted = """
  odd: 3, 5, 9
  sevens: 7, 14, 28
  evens: 2, 4, 8
  hundred: 101, 102, 104
  late: 9, 1, 2, 4
  gap: 3, 1, 99999999999999999999, 5, 6
  blink: 0, 1, 0
  steps: {List.filled_by(102, at => "{at}").join(" ")}
  """

// Sequences that queries nearly match.
pub const oddities = """
  catalan: 1, 1, 2, 5, 14, 42, 132, 429
  more: 1430, 4862, 16796
  mersenne: 0, 1, 3, 7, 15, 31, 63, 127
  powers-of-2: 1, 2, 4, 8, 16, 32, 64, 128
  twice-moser: 2, 4, 8, 16, 32, 62, 114
  gap: 3, 1, 4, 99999999999999999999, 5, 9, 2, 6
  wide: 0, 2, 6, 12, 21, 30, 9223372036854775806
  """

// Names that are easily mixed up.
pub const lookalikes = """
  catalan-2: 2, 2, 4, 10, 28
  catalan: 1, 1, 2, 5, 14, 42, 132, 429
  A000290 ,0,1,4,9,16,
  k=1: +7 007 -0 -12345 9223372036854775807 -9223372036854775808
  empty:
  last 3
  """

// Overflows at each position in a sequence.
pub const overflowing = """
  cat: 1 1 2 5
  fact: 1 2 6 99999999999999999999
  huge: 99999999999999999999
  gap: 3 1 4 99999999999999999999 5 9 2 6
  """

test "two commands at once act as if one ran after the other" with scenarios {
  with_index(classics, () => {
    check_concurrent(
      each("index one idx", "find idx 1 2 4"),
      each("index two idx", "find idx 1 2 4", "near idx 1 2 4 8 16 31", "show idx a"),
    )
  })
}

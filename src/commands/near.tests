// The `near` command.
import server/scenarios { CommandResult, run_command }
import ../fixtures { classics }
import ../main { oddities, one_overflow, refusal, with_index }

fn expect_near(query: Str, stdout: Str) {
  expect run_command("near idx {query}") == CommandResult { stdout, stderr: one_overflow }
}

test "near prints each sequence's best match, its exceptions and what's expected" with scenarios {
  with_index(oddities, () => {
    expect_near(
      "0 1 1 2 5 15 42 132",
      "catalan\tterm 1\tnearly plain\tq(n) = a(n-1), except q(1) = 0, q(6) = 15\texpected q(6) = 14\n",
    )
    expect_near(
      "1 2 4 8 16 31",
      "twice-moser\tterm 1\tscaled\tq(n) = a(n)/2\n"
        + "powers-of-2\tterm 1\tnearly plain\tq(n) = a(n), except q(6) = 31\texpected q(6) = 32\n"
        + "mersenne\tterm 1\tnearly shifted\tq(n) = a(n) + 1, except q(6) = 31\texpected q(6) = 32\n",
    )
    expect_near(
      "2 5 14 42 132 429 1430 4862 _",
      "catalan\tterm 3\tnearly plain\tq(n) = a(n+2), except q(7) = 1430, q(8) = 4862\n",
    )
    expect_near(
      "_ 3, 1, 4, 1, 5, _, 2, 6",
      "gap\tterm 1\tnearly plain\tq(n) = a(n-1), except q(5) = 1\texpected q(7) = 9\n",
    )
    expect_near(
      each("0 -3 -9 -18 -31 -45 _", "0 -3,-9,-18,-31,-45,_"),
      "wide\tterm 1\tnearly scaled\tq(n) = -3*a(n)/2, except q(5) = -31"
        + "\texpected q(5) = -63/2, q(7) = -13835058055282163709\n",
    )
  })
}

test "three exceptions are too many for near" with scenarios {
  with_index(oddities, () => {
    expect run_command("near idx 0 1 1 2 5 15 42 133 429")
      == CommandResult { exit_code: 1, stderr: one_overflow + "seqfind: no match\n" }
  })
}

test "near takes five known terms, and only near takes unknown ones" with scenarios {
  with_index(classics, () => {
    for query in ["1 2 _ 8 16 _", "1 2 4 8", "_ _ _ _ _", ""] {
      expect run_command("near idx {query}")
        == refusal("it takes five known terms to find a near match")
    }

    expect run_command("near idx _ 1 2 4 8 9223372036854775808")
      == refusal("overflow: term 6 of the query doesn't fit in 64 bits")
    expect run_command("near idx _ 1 2.5") == refusal("term 3 isn't an integer")
    expect run_command("find idx 1 2 _ 8 16 32") == refusal("term 3 isn't an integer")
  })
}

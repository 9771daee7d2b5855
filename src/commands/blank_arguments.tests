// Blank arguments among the terms of `find` and `near`.
import random
import shlex
import server/scenarios { CommandResult, run_command }
import ../fixtures { classics }
import ../main { refusal, with_index }

fn blank_argument(number: Int) -> CommandResult {
  refusal("a term is missing: argument {number} after the index is blank")
}

test "an empty argument is a missing term" with scenarios {
  with_index(classics, () => {
    expect run_command(`near idx 1 1 2 "" 14 42 132`) == blank_argument(4)
    expect run_command(`find idx 1 1 "" 2 5`) == blank_argument(3)
  })
}

test "any blank argument is refused, and white space beside a term changes nothing" (seed: u64)
    with scenarios {
  var rng = random.new(seed)
  spaces = ["", "", " ", "\t", "\r", "\n"]
  words = ["1", "1", "2,", "5 14", ",", "42"].map(word => {
    spaces[rng.below(spaces.size)] + word + spaces[rng.below(spaces.size)]
  })

  blanks = spaces[..] + ["\u{b}", "\u{c}", "\u{a0}"]
  blank = blanks[rng.below(blanks.size)] + blanks[rng.below(blanks.size)]
  at = rng.below(words.size + 1)
  with_index(
    classics,
    () => for command in ["find", "near"] {
      expect run_command("{command} idx {shlex.join(words)}").stdout
        == "catalan\tterm 1\tplain\tq(n) = a(n)\n"
      expect run_command("{command} idx {shlex.join(words[..at] + [blank] + words[at..])}")
        == blank_argument(at + 1)
    },
  )
}

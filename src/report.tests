import random
import system { FakeStdout }
import ./formula { Formula }
import ./ranking { Location }
import ./small_match { SmallFormula }

with Stdout, Console = FakeStdout.new()

// These lie on both sides of the largest small number.
const sizes = [1, 1, 1, 2, 3, 100, 0x7fff_ffff, 0x8000_0000, Int.max_value()]

fn any_matches(seed: u64, count: Size, size_count: Int) -> List<Match> {
  var rng = random.new(seed)
  List.filled_by(count, sequence => Match {
    location: Location {
      sequence: u32(sequence),
      skipped: u32(min(sizes[rng.below(size_count)], 1 << 31) - 1),
    },
    formula: Formula {
      scale: sizes[rng.below(size_count)] * (2 * rng.below(2) - 1),
      offset: sizes[rng.below(size_count)] * (rng.below(3) - 1),
      divisor: u64(sizes[rng.below(size_count)]),
    },
  })
}

fn findings_of(matches: [Match]) -> Findings {
  var draft = findings.Draft.new(matches.size)
  for found in reverse matches {
    Location { sequence, skipped } = found.location
    match SmallFormula.of(found.formula) {
      some(small) => draft.add_small(SmallMatch { formula: small, skipped })
      none => draft.add_large(found)
    }

    draft.end_record(sequence, (edit names) => names.push("s{sequence}"))
  }

  draft.finish()
}

fn plain_lines(take matches: List<Match>) -> Text {
  ranking.rank(edit matches)
  matches.map(found => found.line("s{found.location.sequence}")).join("")
}

test "stretches of any size give the plain ranking's lines" (seed: u64, count: u8, choice: u8) {
  matches = any_matches(seed, count, 1 + Int(choice) % sizes.size)
  report = Report.new(matches.chunks(40).map(some_matches => findings_of(some_matches)))
  expect report.is_empty() == matches.is_empty()
  for size in [1, 50] {
    expect report.stretches(size).flat_map(stretch => report.write(stretch).text)
      == plain_lines(matches).bytes
  }
}

test "a short report and a long one are printed in order" {
  matches = any_matches(1, each(10, lines_per_stretch + 500), 6)
  _ = Report.new([findings_of(matches)]).print()
  expect Stdout.out == plain_lines(matches).bytes
}

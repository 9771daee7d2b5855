// A match, its rank among the others, and its line of output.
import ./formula { Formula }

// It takes three terms to make a ratio of differences.
pub const terms_per_ratio = 3

// A sequence's number in the collection, and how many of its terms come before a place.
pub data Location { sequence: u32, skipped: u32 }

pub data Match { location: Location, formula: Formula }

// Any two terms can be scaled and shifted into any other two, so that would say nothing.
pub fn can_transform(query: [Int]) -> Bool { query.size >= terms_per_ratio }

pub spec fn has_plain_first(matches: [Match]) -> Bool {
  every later in 0..matches.size, earlier in 0..later {
    if matches[later].formula.kind() == :plain { matches[earlier].formula.kind() == :plain }
  }
}

pub spec fn has_kinds_in_order(matches: [Match]) -> Bool {
  every later in 0..matches.size, earlier in 0..later {
    Int(matches[earlier].formula.kind()) <= Int(matches[later].formula.kind())
  }
}

// Within a kind, smaller numbers in the formula come first, and then an earlier start.
pub fn rank(edit matches: [Match]) {
  claim has_plain_first(matches), has_kinds_in_order(matches)
  claim is_permutation(matches, old matches)

  matches.sort_by(
    found => (
      Int(found.formula.kind()),
      found.formula.largest_number(),
      found.location.skipped,
      found.location.sequence,
    )
  )
}

// What follows the name in a line of output.
pub spec fn rest_of_line(formula: Formula, skipped: Int) -> [u8] {
  "\tterm "
    + signed_decimal(skipped + 1)
    + "\t"
    + formula.kind().label
    + "\t"
    + formula.spelling(skipped)
    + "\n"
}

// A line of output, with tabs between the name, the place, the kind of match and the formula.
pub fn Match.line(self, name: Str) -> Text {
  claim result == name + rest_of_line(@formula, @location.skipped)

  skipped = Int(@location.skipped)
  "{name}\tterm {skipped + 1}\t{@formula.kind().label}\t{@formula.equation(skipped)}\n"
}

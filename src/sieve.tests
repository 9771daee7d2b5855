import random

expect possible_starts([1, 2, 4, 8, 9], [3, 5, 9]) == [true, true, false]
expect possible_starts([7, 7, 7, 8, 8], [0, 0]) == [true, true, false, true]
expect possible_starts([1, 2, 2, 9, 9, 16], [1, 2, 2, 3]) == [false, false, true]

// The large values are evenly spaced too.
const palettes: [[Int; 3]; 3] = [[0, 1, 2], [5, 2, -4], [Int.min_value(), -1, Int.max_value() - 1]]

// A short period with a few odd terms, so that it overlaps with itself in many ways.
fn draw_terms(edit rng: random.Rng, period: [Int], size: Int) -> List<Int> {
  palette = palettes[rng.below(3)]
  List.filled_by(size, at => {
    palette[if rng.below(12) == 0 { rng.below(3) } else { period[at % period.size] }]
  })
}

test "the starts that are left are just those where a formula fits" (seed: u64) {
  var rng = random.new(seed)
  period = List.filled_by(1 + rng.below(4), _ => rng.below(3))
  size = 1 + rng.below(15)
  query = draw_terms(edit rng, period, size)
  terms = draw_terms(edit rng, period, size + rng.below(60))
  expect possible_starts(terms, query) == List.filled_by(terms.size - size + 1, start => {
    formula.fit(terms[start..start + size], query) is not none
  })
}

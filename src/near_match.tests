import random
import ./formula as formulas
import ./terms { parse_partial_query }

// In the sequence, `_` stands for an overflow.
fn best(sequence: Str, written: Str) -> Text {
  query = Query.of(parse_partial_query(written)) else return "too few"
  found = query.best_in(parse_partial_query(sequence)) else return "none"
  found.formula.equation(found.k) + found.exceptions.map(known => " !{known.at + 1}").join("")
}

test best {
  "1 2 4 8 16", "1 2 _ 8 16 _"                   => "too few"
  "1 2 4 8 16", "1 2 4 8 16"                     => "q(n) = a(n)"
  "", "1 2 4 8 16"                               => "none"

  // Five terms have to agree, and two at most may not.
  "1 2 4 8 16", "1 2 4 8 17"                     => "none"
  "1 2 4 8 16 32", "1 2 4 9 17 32"               => "none"
  "1 2 4 8 16 32 64", "1 2 4 9 17 32 64"         => "q(n) = a(n) !4 !5"
  "1 2 4 8 16 32 64 128", "1 2 4 9 17 33 64 128" => "none"

  // Only a known term is an exception outside the sequence, or against an overflow.
  "1 1 2 5 14", "7 1 1 2 5 14 7"                 => "q(n) = a(n-1) !1 !7"
  "1 1 2 5 14", "_ _ _ 1 1 2 5 14 _ _ _"         => "q(n) = a(n-3)"
  "3 1 _ 1 5 _ 2", "3 1 0 1 5 _ 2"               => "q(n) = a(n) !3"
  "3 1 _ 1 5 9", "3 1 1 5 9"                     => "none"

  // A scale can't be zero, and equal terms get a shift unless another term settles the scale.
  "1 2 4 8 16", "7 7 7 7 7"                      => "none"
  "2 2 2 2 2 2", "6 6 6 6 6 9"                   => "q(n) = a(n) + 4 !6"
  "2 2 2 2 2 3", "6 6 6 6 6 9"                   => "q(n) = 3*a(n)"

  // Fewer exceptions, the kind, smaller numbers, a smaller k, and then earlier exceptions.
  "0 1 3 4 9 7 0 2 6 8 18 16", "0 1 3 4 9 8"     => "q(n) = a(n+6)/2"
  "0 2 6 8 18 50 51 53 54 59", "0 1 3 4 9"       => "q(n) = a(n+5) - 50"
  "0 3 9 12 27 0 2 6 8 18", "0 1 3 4 9"          => "q(n) = a(n+5)/2"
  "5 5 5 5 5 5 5", "_ _ 5 5 5 5 5"               => "q(n) = a(n-2)"
  "0 0 0 0 1 1", "0 0 0 0 2 -2"                  => "q(n) = -2*a(n) !5"
  "0 0 0 0 1 1 7", "1 0 0 0 0 2 -2"              => "q(n) = -2*a(n-1) !1 !6"
}

// The model sets aside every choice of exceptions, at every k, and fits the rest as `find` would.
fn best_by_model(terms: [Int?], query: [Int?]) -> NearMatch? {
  known = List
    .filled_by(query.size, at => query[at].map(value => Known { at, value }))
    .filter_map(each => each)
  var choices: List<List<Known>> = [[]], matches = List<NearMatch>()
  for at, first in known {
    choices.push([first])
    for second in known[at + 1..] { choices.push([first, second]) }
  }

  for k in -query.size..terms.size {
    for exceptions in choices {
      rest = known.filter(each => not exceptions.has(each))
      against = rest.filter_map(each => try terms.get(each.at + k))
      if rest.size < 5 or against.size < rest.size { continue }
      formula = formulas.fit(against, rest.map(each => each.value)) else continue
      matches.push(NearMatch { formula, k, exceptions })
    }
  }

  matches.min_by(found => {
    Formula { scale, offset, divisor } = found.formula
    largest = max(max(scale.abs(), offset.abs()), divisor)
    positions = found.exceptions.map(each => each.at)
    (positions.size, Int(found.formula.kind()), largest, found.k, positions)
  })
}

// With so few values, many queries nearly match, and often in several ways.
const palettes: [[Int; 4]; 4] = [
  [0, 1, -1, 2],
  [0, -2, 2, 5],
  [7, 4, 10, -2],
  [Int.min_value(), Int.max_value(), -3074457345618258603, 3074457345618258602],
]

fn draw(edit rng: random.Rng, size: Size) -> List<Int?> {
  (palette, variety) = (palettes[rng.below(4)], 1 + rng.below(4))
  List.filled_by(size, _ => {
    if rng.below(8) == 0 { none } else { some(palette[rng.below(1 + rng.below(variety))]) }
  })
}

test "the best near match is the model's" (seed: u64) {
  var rng = random.new(seed)
  for _ in 0..20 {
    (sequence_size, query_size) = (rng.below(16), 5 + rng.below(6))
    (terms, written) = (draw(edit rng, sequence_size), draw(edit rng, query_size))
    expect Query.of(written)?.best_in(terms) == best_by_model(terms, written)
  }
}

test "two odd terms and an unknown one may fall anywhere" {
  terms: List<Int?> = [2, 3, 5, 7, 11, 13, 17, 19]
  for unknown in 0..8 {
    for second in 0..8 {
      for first in 0..second {
        if unknown == first or unknown == second { continue }
        var written = terms.map(term => term.map(value => 1 - 3 * value))
        (written[first], written[second], written[unknown]) = (100, 200, none)
        expect Query.of(written)?.best_in(terms) == NearMatch {
          formula: Formula { scale: -3, offset: 1, divisor: 1 },
          k: 0,
          exceptions: [Known { at: first, value: 100 }, Known { at: second, value: 200 }],
        }
      }
    }
  }
}

// Turns the places that an index proposes into ranked matches.
import ./formula { Formula }
import ./index { Index, Location }

pub data Match { location: Location, formula: Formula }

// Any two terms can be scaled and shifted into any other two, so that would say nothing.
pub fn can_transform(query: [Int]) -> Bool { query.size >= index.terms_per_ratio }

// Returns every match, with the best first.
pub fn find(edit source: Index, query: [Int]) -> List<Match> {
  require query.size > 0
  claim if succeeds { has_plain_first(result) }

  places = source.find_terms(query)
  var matches = fit_places(edit source, places, query)
  if can_transform(query) {
    // A plain match has the query's ratios too, and mustn't be listed twice.
    var others = source.find_ratios(query)
    remove_sorted(edit others, places)
    matches.append(fit_places(edit source, others, query))
  }

  rank(edit matches)
  matches
}

pub spec fn has_plain_first(matches: [Match]) -> Bool {
  every later in 0..matches.size, earlier in 0..later {
    if matches[later].formula.kind() == :plain { matches[earlier].formula.kind() == :plain }
  }
}

// Both lists are in increasing order.
fn remove_sorted(edit places: List<u32>, unwanted: [u32]) {
  var next = 0
  places.retain(place => {
    while next < unwanted.size and unwanted[next] < place { next += 1 }
    unwanted.get(next) != place
  })
}

// Equal ratios don't always mean a match. They lose the scale at a difference of zero, so 1 2 2 3
// has the same ones as 1 2 2 9. So each place is tried against the terms themselves.
fn fit_places(edit source: Index, places: [u32], query: [Int]) -> List<Match> {
  var matches = List<Match>(), window = List<Int>(), window_start = 0
  for place in places {
    // The places are in order, so terms that two of them share are only read once.
    window.remove_range(0, min(place - window_start, window.size))
    window_start = place
    while window.size < query.size { window.push(source.term(place + window.size)) }

    if formula.fit(window, query) is some(fitted) {
      matches.push(Match { location: source.locate(place, query.size), formula: fitted })
    }
  }

  matches
}

// Within a kind, smaller numbers in the formula come first, and then an earlier start.
fn rank(edit matches: [Match]) {
  claim has_plain_first(matches)
  claim is_permutation(matches, old matches)

  matches.sort_by(
    found => (
      Int(found.formula.kind()),
      found.formula.largest_number(),
      found.location.skipped,
      found.location.sequence,
    )
  )
}

// A line of output, with tabs between the name, the place, the kind of match and the formula.
pub fn Match.line(self, name: Str) -> Text {
  skipped = Int(@location.skipped)
  "{name}\tterm {skipped + 1}\t{@formula.kind().label}\t{@formula.equation(skipped)}\n"
}

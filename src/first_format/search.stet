// Turns the places that an index proposes into ranked matches.
import ../formula { Formula }
import ../report { Report }
import ./index { Index }
import ../ranking

pub fn find_with_names(edit source: Index, query: [Int]) -> Report {
  matches = find(edit source, query)
  var names = Map<u32, Text>()
  for found in matches {
    sequence = found.location.sequence
    if not names.has(sequence) { names[sequence] = source.name(sequence) }
  }

  Report.of_ranked(matches, names)
}

// Returns every match, with the best first.
pub fn find(edit source: Index, query: [Int]) -> List<ranking.Match> {
  require query.size > 0
  claim if succeeds {
    ranking.has_plain_first(result) and ranking.has_kinds_in_order(result)
  }

  places = source.find_terms(query)
  var matches = fit_places(edit source, places, query)
  if ranking.can_transform(query) {
    // A plain match has the query's ratios too, and mustn't be listed twice.
    var others = source.find_ratios(query)
    remove_sorted(edit others, places)
    matches.append(fit_places(edit source, others, query))
  }

  ranking.rank(edit matches)
  matches
}

// Both lists are in increasing order.
fn remove_sorted(edit places: List<u32>, unwanted: [u32]) {
  var next = 0
  places.retain(place => {
    while next < unwanted.size and unwanted[next] < place { next += 1 }
    unwanted.get(next) != place
  })
}

// Equal ratios don't always mean a match. They lose the scale at a difference of zero, so 1 2 2 3
// has the same ones as 1 2 2 9. So each place is tried against the terms themselves.
fn fit_places(edit source: Index, places: [u32], query: [Int]) -> List<ranking.Match> {
  var matches = List<ranking.Match>(), window = List<Int>(), window_start = 0
  for place in places {
    // The places are in order, so terms that two of them share are only read once.
    window.remove_range(0, min(place - window_start, window.size))
    window_start = place
    while window.size < query.size { window.push(source.term(place + window.size)) }

    if formula.fit(window, query) is some(fitted) {
      matches.push(ranking.Match { location: source.locate(place, query.size), formula: fitted })
    }
  }

  matches
}

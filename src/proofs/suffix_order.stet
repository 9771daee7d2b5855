part of suffix_order

// The place that a step goes back to, which is -1 if there's none.
spec fn place_at(order: [u32], step: Int) -> Int {
  if 1 <= step <= order.size { order[step - 1] - 1 } else { order.size - 1 }
}

spec fn has_met(met: [Int], order: [u32], text: [u32], bounds: [u32], cursors: [u32]) -> Bool {
  cursors.size + 1 == bounds.size
    and (every first in 0..cursors.size { bounds[first] <= cursors[first] })
    and (every step in 0..met.size {
      place = place_at(order, step)
      place < 0
        or (place < text.size
          and text[place] < cursors.size
          and bounds[text[place]] <= met[step] < cursors[text[place]]
          and met[step] < order.size
          and order[met[step]] == place)
    })
    and every later in 0..met.size, earlier in 0..later {
      (one, other) = (place_at(order, earlier), place_at(order, later))
      if one >= 0 and other >= 0 and text.get(one) == text.get(other) { met[earlier] < met[later] }
    }
}

spec fn has_met_all(met: [Int], order: [u32], text: [u32], bounds: [u32]) -> Bool {
  order.size == text.size
    and met.size == order.size + 1
    and bounds.size > 0
    and has_met(met, order, text, bounds, bounds[1..])
}

// Follows the steps back from the empty suffix, whose rank is -1.
spec fn rank_of(met: [Int], place: Int) -> Int {
  decreases max(met.size - place, 0)

  if place >= met.size - 1 { -1 } else { met.get(rank_of(met, place + 1) + 1) else -1 }
}

proof fn place_has_rank(met: [Int], order: [u32], text: [u32], bounds: [u32], place: Int) {
  require has_met_all(met, order, text, bounds), 0 <= place < text.size
  decreases text.size - place

  spec step = rank_of(met, place + 1) + 1
  claim 0 <= step < met.size and place_at(order, step) == place and rank_of(met, place) == met[step]
  claim 0 <= rank_of(met, place) < order.size and order[rank_of(met, place)] == place

  if place + 1 < text.size { place_has_rank(met, order, text, bounds, place + 1) }
}

proof fn ranks_give_order(
  met: [Int],
  order: [u32],
  text: [u32],
  bounds: [u32],
  one: Int,
  other: Int,
) {
  require has_met_all(met, order, text, bounds), 0 <= one <= text.size, 0 <= other <= text.size
  decreases text.size - one
  claim if rank_of(met, one) < rank_of(met, other) { precedes(text, one, other) }

  if one < text.size { place_has_rank(met, order, text, bounds, one) }
  if one < text.size and other < text.size {
    place_has_rank(met, order, text, bounds, other)
    ranks_give_order(met, order, text, bounds, one + 1, other + 1)
  }
}

proof fn steps_give_order(met: [Int], order: [u32], text: [u32], bounds: [u32]) {
  require has_met_all(met, order, text, bounds)
  claim is_suffix_array(order, text)

  prove every place in 0..text.size {
    0 <= rank_of(met, place) < order.size and order[rank_of(met, place)] == place
  }

  // Each place has a rank of its own, so each rank is some place's.
  pigeonhole_in_range(range_list(0, text.size), place => rank_of(met, place), 0, text.size)

  // So `order` lists the places by rank.
  prove every rank in 0..order.size {
    order[rank] < text.size and rank_of(met, order[rank]) == rank
  }

  prove every later in 0..order.size, earlier in 0..later {
    precedes(text, order[earlier], order[later])
  } by {
    ranks_give_order(met, order, text, bounds, order[earlier], order[later])
  }
}

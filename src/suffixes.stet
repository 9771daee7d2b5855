// Builds a suffix array by induced sorting (SA-IS, by Nong, Zhang and Chan).
//
// A suffix is *rising* if it sorts before the suffix one place later, and otherwise *falling*. A
// *valley* is a rising suffix just after a falling one. (The paper calls these S, L and LMS.) Once
// the valleys are in order, two passes put every other suffix in order.
//
// The paper orders the valleys with two more passes over everything. Here they're sorted directly,
// since a sequence that only grows, or stays the same, has hardly any.
import masks
import sorted/numbers
import ./suffix_order { is_suffix_array, symbol, untagged }

// A tagged symbol has to fit in a u32, and a text may have as many symbols as places.
pub const max_size = (1 << 31) - 1

const lookahead = 24

// Returns every place in `text`, ordered by the suffix that starts there.
pub fn sort(take text: List<u32>) -> List<u32> {
  require text.size <= max_size

  // The sort itself isn't proved. This holds because its answer is checked on every call.
  claim is_suffix_array(result, text)

  largest = text.max() else return []
  bounds = tag_and_count(edit text, Int(largest) + 1)
  order = induced_order(text, bounds)
  if not suffix_order.is_confirmed(order, text, bounds) {
    panic("the suffixes were sorted wrongly")
  }

  order
}

fn induced_order(text: [u32], bounds: [u32]) -> List<u32> {
  valleys = sorted_valleys(text)

  // A zero marks an empty slot, which is safe because the passes only use an entry to reach the
  // place before it, and place 0 has none.
  var order = List.filled(text.size, u32(0)), cursors = copy bounds[1..]
  for place in reverse valleys {
    edit cursor = cursors[symbol(text[place])]
    cursor -= 1
    order[cursor] = place
  }

  cursors.copy_from(bounds[..cursors.size])
  induce_falling(text, edit cursors, edit order)
  cursors.copy_from(bounds[1..])
  induce_rising(text, edit cursors, edit order)
  order
}

// Gives each symbol a low bit that says whether its suffix is rising, so one read fetches both.
// Returns the buckets: suffixes that begin with symbol s have the ranks `bounds[s]..bounds[s + 1]`.
fn tag_and_count(edit text: [u32], symbol_count: Int) -> List<u32> {
  claim untagged(text) == old text

  var bounds = List.filled(symbol_count + 1, u32(0)), next = u32(0), total = u32(0)
  for place in reverse 0..text.size {
    invariant every at in 0..text.size {
      (old text)[at] == if at < place { text[at] } else { symbol(text[at]) }
    }

    bounds[text[place]] += 1
    doubled = text[place] * 2
    next = doubled + u32(doubled < next)
    text[place] = next
  }

  for edit bound in bounds { total += replace(edit bound, total) }
  bounds
}

fn is_rising(tagged: u32) -> Bool { (tagged & 1) == 1 }

fn is_valley(text: [u32], place: Int) -> Bool { is_rising(text[place] & ~text[place - 1]) }

// While the passes run, this bit marks each entry whose place comes just after a rising one. So
// each pass reads the text only for the entries that it acts on.
const after_rising: u32 = 1 << 31

inline fn entry(text: [u32], place: u32) -> u32 {
  if place == 0 { 0 } else { place | (text[place - 1] <<% 31) }
}

// Fills each bucket's front with its falling suffixes.
fn induce_falling(text: [u32], edit cursors: [u32], edit order: [u32]) {
  push_up(text, edit cursors, edit order, u32(text.size - 1))
  for rank in 0..order.size {
    if order.get(rank + lookahead) is some(later) {
      text.prefetch(Int(max(i32.wrap(later), 0)) - 1)
    }

    current = order[rank]
    if 0 < current < after_rising { push_up(text, edit cursors, edit order, current - 1) }
  }
}

inline fn push_up(text: [u32], edit cursors: [u32], edit order: [u32], place: u32) {
  edit cursor = cursors[symbol(text[place])]
  order[cursor] = entry(text, place)
  cursor += 1
}

// Fills each bucket's back with its rising suffixes, and takes the marks off.
fn induce_rising(text: [u32], edit cursors: [u32], edit order: [u32]) {
  for rank in reverse 0..order.size {
    if order.get(rank - lookahead) is some(later) {
      text.prefetch(Int(max(later, after_rising) - after_rising) - 1)
    }

    current = order[rank]
    if current <= after_rising { continue }

    order[rank] = current - after_rising
    place = current - after_rising - 1
    edit cursor = cursors[symbol(text[place])]
    cursor -= 1
    order[cursor] = entry(text, place)
  }
}

// Valleys are numbered in the text's order. Each gets a *name*, which is the lowest rank among
// those that the sort couldn't tell it from.
fn sorted_valleys(text: [u32]) -> List<u32> {
  places = find_valleys(text)
  number_mask = (u64(1) << u64(places.size).bit_width()) - 1
  var keys = valley_keys(text, places, number_mask)
  numbers.sort_u64s(edit keys)

  var order = keys.map(key => u32(key & number_mask)), names = List.filled(keys.size, u32(0))
  var from = 0
  for to in 1..=keys.size {
    if to < keys.size and (keys[to] ^ keys[from]) <= number_mask { continue }
    if to - from == 1 {
      names[order[from]] = u32(from)
    } else {
      name_by_stretch(text, places, u32(from), edit order[from..to], edit names)
    }

    from = to
  }

  keys = []
  break_ties(names, edit order)
  for edit valley in order { valley = places[valley] }
  order
}

simd fn find_valleys(text: [u32]) -> List<u32> {
  var places = List<u32>(), start = 0
  while start + 33 <= text.size {
    block = text[start..start + 33]
    var found = u64(masks.bitmask_x32(k => is_valley(block, k + 1)))
    while found != 0 {
      places.push(u32(start + 1 + masks.first_set_bit(found)))
      found = masks.clear_first_set_bit(found)
    }

    start += 32
  }

  for place in start + 1..text.size {
    if is_valley(text, place) { places.push(u32(place)) }
  }

  places
}

// No key has room for more symbols than this.
const symbols_per_key = 22

// A key has as many of a valley's symbols as fit, and then its number.
simd fn valley_keys(text: [u32], places: [u32], number_mask: u64) -> List<u64> {
  var keys = List.filled(places.size, u64(0)), all = [u64(0); 512], next = 0
  while next < places.size {
    start = Int(places[next])
    nearby = places[next..].first_items(all.size)
      .partition_point(place => place + symbols_per_key <= start + all.size)
    block = text[start..min(places[next + nearby - 1] + symbols_per_key, text.size)]
    var key = u64(0)
    for at in reverse 0..block.size {
      key = prepend(symbol(block[at]), key)
      all[at] = key
    }

    for number in next..next + nearby {
      keys[number] = (all[places[number] - start] & ~number_mask) | u64(number)
    }

    next += nearby
  }

  keys
}

// An exponential Golomb code, which is short for small symbols and keeps their order.
inline fn prepend(first: u32, key: u64) -> u64 {
  number = u64(first) + 4
  zeros = number.leading_zeros()
  extra = 61 - zeros
  code = ~(((number << zeros) ^ (u64.max_value() >> 1)) >> extra)
  code | (key >> (extra + 3) >> extra)
}

// Marks a name that several valleys have.
const shared_name: u32 = 1 << 31

// Sorts and names valleys with the same key by their *stretch*, the text up to the next valley.
fn name_by_stretch(text: [u32], places: [u32], rank: u32, edit tied: [u32], edit names: [u32]) {
  first = stretch(text, places, tied[0])
  if tied[1..].all(number => stretch(text, places, number) == first) {
    for number in tied { names[number] = rank | shared_name }
    return
  }

  tied.sort_with((a, b) => stretch(text, places, a) < stretch(text, places, b))
  var name = rank
  for same in tied.chunks_by(number => stretch(text, places, number)) {
    for number in same {
      names[number] = if same.size > 1 { name | shared_name } else { name }
    }

    name += u32(same.size)
  }
}

inline fn stretch(text: [u32], places: [u32], number: u32) -> [u32] {
  text[places[number]..(places.get(number + 1).map(next => Int(next) + 1) else text.size)]
}

// Valleys with the same name are ordered by the names that follow, up to the first that's unique.
// So the text of just those names is sorted in turn. That's at most half as long, so the recursion
// is at most 31 deep.
fn break_ties(names: [u32], edit order: [u32]) {
  var kept = List<u32>(), previous = u32(0)
  for number, name in names {
    if (name | previous) >= shared_name { kept.push(u32(number)) }
    previous = name
  }

  var rank = u32(0)
  for at in sort(kept.map(number => names[number] & ~shared_name)) {
    rank = max(rank, names[kept[at]] & ~shared_name)
    order[rank] = kept[at]
    rank += 1
  }
}

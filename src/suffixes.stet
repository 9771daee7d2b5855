// Builds a suffix array in linear time, by induced sorting (SA-IS, by Nong, Zhang and Chan).
//
// A suffix is *rising* if it sorts before the suffix one place later, and otherwise *falling*. A
// *valley* is a rising suffix just after a falling one. (The paper calls these S, L and LMS.) Once
// the valleys are in order, two passes put every other suffix in order.
//
// Nearly all of the time goes in cache misses, so each pass prefetches what it will soon read.

// A tagged symbol has to fit in a u32, and a text may have as many symbols as places.
pub const max_size = (1 << 31) - 1

const lookahead = 32

// Returns every place in `text`, ordered by the suffix that starts there.
pub fn sort(take text: List<u32>) -> List<u32> {
  require text.size <= max_size

  largest = text.max() else return []
  var order = List.filled(text.size, u32(0))
  sort_into(edit text, Int(largest) + 1, edit order)
  order
}

// `order` starts as zeros. A zero also marks an empty slot, which is safe because the passes only
// use an entry to reach the place before it, and place 0 has none.
fn sort_into(edit text: [u32], symbol_count: Int, edit order: [u32]) {
  require text.size == order.size, text.size > 0

  bounds = bucket_bounds(text, symbol_count)
  tag(edit text)

  // Starting from valleys in any order sorts them by their text up to the next valley.
  var cursors = copy bounds[1..]
  for place in 1..text.size {
    if text.get(place + lookahead) is some(later) { cursors.prefetch(symbol(later)) }
    if is_valley(text, place) {
      push_down(edit order, edit cursors[symbol(text[place])], place)
    }
  }

  induce(text, bounds, edit cursors, edit order)
  valley_count = gather_valleys(text, edit order)
  break_ties(text, valley_count, edit order)

  // Starting from sorted valleys sorts everything.
  order[valley_count..].fill(0)
  cursors.copy_from(bounds[1..])
  for rank in reverse 0..valley_count {
    prefetch(text, cursors, order, rank, -lookahead)
    place = replace(edit order[rank], 0)
    push_down(edit order, edit cursors[symbol(text[place])], place)
  }

  induce(text, bounds, edit cursors, edit order)
}

// The suffixes that begin with symbol s have the ranks `bounds[s]..bounds[s + 1]`.
fn bucket_bounds(text: [u32], symbol_count: Int) -> List<u32> {
  var bounds = List.filled(symbol_count + 1, u32(0))
  for each in text { bounds[each + 1] += 1 }
  for each in 0..symbol_count { bounds[each + 1] += bounds[each] }
  bounds
}

// Gives each symbol a low bit that says whether its suffix is rising, so one read fetches both.
fn tag(edit text: [u32]) {
  var next = u32(0)
  for place in reverse 0..text.size {
    doubled = text[place] * 2
    next = doubled + u32(doubled < next)
    text[place] = next
  }
}

fn symbol(tagged: u32) -> u32 { tagged >> 1 }

fn is_rising(tagged: u32) -> Bool { (tagged & 1) == 1 }

fn is_valley(text: [u32], place: Int) -> Bool {
  place > 0 and is_rising(text[place] & ~text[place - 1])
}

fn push_up(edit order: [u32], edit cursor: u32, place: Int) {
  order[cursor] = u32(place)
  cursor += 1
}

fn push_down(edit order: [u32], edit cursor: u32, place: Int) {
  cursor -= 1
  order[cursor] = u32(place)
}

// Fetches the text for the entry two strides ahead, and the cursor for the one a stride ahead.
inline fn prefetch(text: [u32], cursors: [u32], order: [u32], rank: Int, stride: Int) {
  if order.get(rank + 2 * stride) is some(far) { text.prefetch(Int(far) - 1) }
  if order.get(rank + stride) is some(near) and text.get(Int(near) - 1) is some(before) {
    cursors.prefetch(symbol(before))
  }
}

// Fills each bucket's front with its falling suffixes, and then its back with the rising ones.
fn induce(text: [u32], bounds: [u32], edit cursors: [u32], edit order: [u32]) {
  cursors.copy_from(bounds[..cursors.size])
  last = text.size - 1
  push_up(edit order, edit cursors[symbol(text[last])], last)
  for rank in 0..order.size {
    prefetch(text, cursors, order, rank, lookahead)
    before = Int(order[rank]) - 1
    if before >= 0 and not is_rising(text[before]) {
      push_up(edit order, edit cursors[symbol(text[before])], before)
    }
  }

  cursors.copy_from(bounds[1..])
  for rank in reverse 0..order.size {
    prefetch(text, cursors, order, rank, -lookahead)
    before = Int(order[rank]) - 1
    if before >= 0 and is_rising(text[before]) {
      push_down(edit order, edit cursors[symbol(text[before])], before)
    }
  }
}

// Moves the valleys to the front of `order`, and returns how many there are.
fn gather_valleys(text: [u32], edit order: [u32]) -> Int {
  var count = 0
  for rank in 0..order.size {
    if order.get(rank + lookahead) is some(later) { text.prefetch(later) }
    place = order[rank]
    order[count] = place
    count += Int(is_valley(text, place))
  }

  count
}

// Finishes sorting the valleys in `order[..count]`. Each gets a name for its text up to the next
// valley, and if some share a name, the text of names is sorted in turn. That's at most half as
// long, so it fits in the rest of `order`, and the recursion is at most 31 deep.
fn break_ties(text: [u32], count: Int, edit order: [u32]) {
  name_count = name_valleys(text, order[..count], edit order[count..])
  if name_count < count {
    sort_by_names(text, name_count, edit order[..count], edit order[count..])
  }
}

// Leaves the names at the front of `names`, in the text's order, and returns how many differ.
fn name_valleys(text: [u32], valleys: [u32], edit names: [u32]) -> Int {
  names.fill(0)
  var name_count = u32(0)
  for rank, place in valleys {
    if valleys.get(rank + lookahead) is some(later) {
      text.prefetch(later)
      names.prefetch(later / 2)
    }

    name_count += u32(rank == 0 or not is_same_stretch(text, valleys[rank - 1], place))
    names[place / 2] = name_count  // Valleys are never adjacent, so each has its own slot.
  }

  var kept = 0
  for slot in 0..text.size / 2 {
    name = names[slot]
    if name == 0 { continue }
    names[kept] = name - 1
    kept += 1
  }

  name_count
}

// Compares the text at two valleys, up to and including the next valley.
fn is_same_stretch(text: [u32], first: Int, second: Int) -> Bool {
  for step in 0..text.size - max(first, second) {
    if text[first + step] != text[second + step] { return false }
    if step > 0 and is_valley(text, first + step) { return true }
  }

  false
}

fn sort_by_names(text: [u32], name_count: Int, edit valleys: [u32], edit names: [u32]) {
  valleys.fill(0)
  sort_into(edit names[..valleys.size], name_count, edit valleys)

  // That sorted the valleys' numbers. The names' space is reused to turn those back into places.
  var found = 0
  for place in 1..text.size {
    names[found] = u32(place)
    found += Int(is_valley(text, place))
  }

  for edit valley in valleys { valley = names[valley] }
}

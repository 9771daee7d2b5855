// What a suffix array is, and a check of one that takes a single pass.
//
// Suffixes with the same first symbol are in the order of the suffixes that follow them. So going
// through the array, and stepping one place back from each entry, has to meet each symbol's
// suffixes in their order.
part proofs/suffix_order

// Whether the suffix at one place sorts before the suffix at another. The empty one is first.
pub spec fn precedes(text: [u32], one: Int, other: Int) -> Bool {
  decreases max(text.size - one, 0)

  if not (0 <= one <= text.size and 0 <= other < text.size) { return false }
  one == text.size
    or text[one] < text[other]
    or (text[one] == text[other] and precedes(text, one + 1, other + 1))
}

pub spec fn is_suffix_array(order: [u32], text: [u32]) -> Bool {
  order.size == text.size
    and (every place in 0..text.size {
      any entry in order { entry == place }
    })
    and every later in 0..order.size, earlier in 0..later {
      precedes(text, order[earlier], order[later])
    }
}

// While a text is sorted, each symbol has a tag in its low bit.
pub fn symbol(tagged: u32) -> u32 { tagged >> 1 }

pub spec fn untagged(text: [u32]) -> [u32] { text.map(tagged => symbol(tagged)) }

const lookahead = 24

// The suffixes that begin with symbol s should have the ranks `bounds[s]..bounds[s + 1]`. An order
// that doesn't have each place once may cause a panic.
pub fn is_confirmed(order: [u32], text: [u32], bounds: [u32]) -> Bool {
  require order.size == text.size, text.size > 0
  claim if result { is_suffix_array(order, untagged(text)) }

  var cursors = copy bounds[..bounds.size - 1]
  first = take_rank(text, edit cursors, text.size - 1)
  if order[first] != text.size - 1 { return false }

  // The rank that each step has checked. The first step goes back from the empty suffix.
  spec var met: List<Int> = [first]
  for rank, place in order {
    invariant met.size == rank + 1 and has_met(met, order, untagged(text), bounds, cursors)

    if order.get(rank + lookahead) is some(later) { text.prefetch(Int(later) - 1) }
    if place == 0 {
      spec met = met + [0]
      continue
    }

    expected = take_rank(text, edit cursors, place - 1)
    if order[expected] != place - 1 { return false }
    spec met = met + [expected]
  }

  if cursors != bounds[1..] { return false }
  proof steps_give_order(met, order, untagged(text), bounds)
  true
}

// The next rank in the part of the order that has a place's symbol.
inline fn take_rank(text: [u32], edit cursors: [u32], place: Int) -> u32 {
  edit cursor = cursors[symbol(text[place])]
  cursor += 1
  cursor - 1
}

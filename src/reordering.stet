// Lemmas for showing that a list has only been reordered, with nothing lost or repeated.
import ./small_match { is_ranking }

// Taking items in the order of a ranking takes each of them once.
pub proof fn ranking_reorders<T: Exact>(order: [u64], keys: [u64], items: [T], taken: [T]) {
  require is_ranking(order, keys), items.size == keys.size, taken.size == keys.size
  require every rank in 0..order.size { identical(taken[rank], items[order[rank]]) }
  claim is_permutation(taken, items)

  positions = order.map(at => Int(at))
  all = range_list(0, items.size)
  pigeonhole_in_range(positions, at => at, 0, items.size)
  prove every at in 0..items.size { positions.has(at) and all[at] == at and all.has(at) }

  // Each position is in both lists just once.
  prove every at in positions + all { positions.count_of(at) == all.count_of(at) } by {
    distinct_items_count_once(positions, at)
    distinct_items_count_once(all, at)  // The same goes for the other list.
  }

  if items.size > 0 {
    permutation_map(positions, all, at => items[at.clamp(0, items.size - 1)])
    prove identical(positions.map(at => items[at.clamp(0, items.size - 1)]), taken)
    prove identical(all.map(at => items[at.clamp(0, items.size - 1)]), items)
  }
}

proof fn distinct_items_count_once(numbers: [Int], number: Int) {
  require numbers.all_distinct(each => each)
  claim numbers.count_of(number) == Int(numbers.has(number))
}

// Reordering some pieces only reorders what they hold.
pub proof fn pieces_reordered<T: Exact, U: Exact>(a: [T], b: [T], contents: fn(T) -> [U]) {
  require is_permutation(a, b)
  claim is_permutation(a.flat_map(contents), b.flat_map(contents))

  // An item's count is a sum over the pieces, and a sum doesn't depend on their order.
  prove every item in a.flat_map(contents) + b.flat_map(contents) {
    a.flat_map(contents).count_of(item) == b.flat_map(contents).count_of(item)
  } by {
    count_in_pieces(a, contents, item)
    count_in_pieces(b, contents, item)  // Each count is a sum over the pieces.

    // A sum doesn't depend on their order.
    permutation_sum(a, b, piece => contents(piece).count_of(item))
  }
}

proof fn count_in_pieces<T: Exact, U: Exact>(pieces: [T], contents: fn(T) -> [U], item: U) {
  claim pieces.flat_map(contents).count_of(item)
    == pieces.sum(piece => contents(piece).count_of(item))
}

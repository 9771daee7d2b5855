fn digits(number: Int, size: Size, base: Int) -> List<u32> {
  List.filled_by(size, place => u32(number / base.pow(place) % base))
}

// A check that refused every order would meet its claim.
test "of all the orders of a short text, just the sorted one is confirmed" {
  size: Size = each(1..=4)
  orders = List
    .filled_by(size.pow(size), number => digits(number, size, size))
    .filter(order => Set.of(order).size == size)

  for number in 0..Int(3).pow(size) {
    text = digits(number, size, 3)
    bounds = List.filled_by(4, first => u32(text.count(each => each < first)))
    tagged = text.map(each => 2 * each + 1)
    expect orders.filter(order => is_confirmed(order, tagged, bounds))
      == [orders[0].sorted_by(place => text[place..])]
  }
}

test "a set finds the first repeat, as a plain list does" (batches: List<List<u16>>) {
  var set = NameSet.new(), seen = List<u16>()
  for batch in batches + batches {
    var names = Names.new(), repeat: Int? = none
    for at, number in batch {
      names.push("s{number}")
      if repeat is none and seen.has(number) { repeat = at }
      if repeat is none { seen.push(number) }
    }

    expect set.add_until_repeat(names) == repeat
  }
}

test "names with the same hash stay apart" {
  var set = NameSet.new()
  set.grow()
  hash = u64(u32.max_value())
  expect set.add("a", hash)
  expect set.add("b", hash)
  expect not set.add("b", hash)
}

import random
import system { FakeDisk }
import ./fixtures { collection_text, flip_bit_in_records, open_index, save_index, terms_text }
import ./index_file { Problem }

with Fs, Disk, FileInfo, FileControl = FakeDisk.new()

fn look_up(name: Str) -> List<Int?> { find(open_index(), name) }

test "only the whole name, in the same case, finds a sequence" {
  save_index("cat-2: 2 4\ncat: 1 2\nCat: 3\nbobcat: 4\nkäse: 5\nempty:", each(0, 1000))
  expect look_up("cat") == [1, 2]
  expect look_up("Cat") == [3]
  expect look_up("käse") == [5]
  expect look_up(each("", "ca", "at", "CAT", "cat:", "cat ", "cat-", "Käse", "empty")).is_empty()
}

test "overflows keep their places, and a neighbor's terms don't follow on" {
  (first, second) = (terms_text([none, 1, none, none, 2, none]), terms_text([none; 6]))
  save_index("a: {first}\nb: {second},3\nc: {second}", each(0, 1000))
  expect look_up("a") == [none, 1, none, none, 2, none]
  expect look_up("b") == [none, none, none, none, none, none, 3]
  expect look_up("c") == [none, none, none, none, none, none]
}

test "a collection with no terms has none to look up" {
  save_index(each("a", "b"), 1000)
  expect look_up("a").is_empty()
}

test "each name gives its own sequence, with all of its overflows" (
  first: List<Int?>,
  others: List<List<Int?>>,
  seed: u64,
) {
  var rng = random.new(seed)
  sequences = [first] + others
  save_index(collection_text(sequences), rng.below(1000))
  for number, terms in sequences { expect look_up("s{number}") == terms }
  expect look_up("s{sequences.size}").is_empty()
}

test "a flipped bit in the records is noticed, even if it's in the name" (position: u16, bit: u8) {
  save_index("a {terms_text(List.filled(500, some(1 << 40)))}\nb 1 2", 100_000)
  flip_bit_in_records(position, bit)
  expect look_up(each("a", "b", "c")) fails Problem.damaged
}

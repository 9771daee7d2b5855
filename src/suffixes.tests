import random

fn plain_sort(text: [u32]) -> List<u32> {
  List.filled_by(text.size, place => u32(place)).sorted_by(place => text[place..])
}

expect sort([2, 1, 3, 1, 3, 1]) == [5, 3, 1, 0, 4, 2]  // banana

test "every short text of three symbols sorts as it does plainly" {
  for size in 0..=9 {
    for number in 0..Int(3).pow(size) {
      text = List.filled_by(size, place => u32(number / Int(3).pow(place) % 3))
      expect sort(text) == plain_sort(text)
    }
  }
}

test "a text with repeated pieces sorts as it does plainly" (seed: u64, symbols: u8) {
  var rng = random.new(seed), text = List<u32>()
  while text.size < 300 {
    text.push(u32(rng.below(Int(symbols) + 1)))
    if rng.below(5) == 0 { text.append(copy text[rng.below(text.size)..]) }
  }

  expect sort(text) == plain_sort(text)
}

test "the Fibonacci word, which recurses deeply, sorts as it does plainly" {
  var text: List<u32> = [0], previous: List<u32> = [1]
  while text.size < 2000 { (text, previous) = (text + previous, text) }
  expect sort(text) == plain_sort(text)
}

test "a text with long runs and symbols of every size sorts as it does plainly" (seed: u64) {
  var rng = random.new(seed), text = List<u32>()
  palette = List.filled_by(2 + rng.below(4), _ => u32(rng.below(1 << rng.below(12))))
  while text.size < 700 {
    text.grow_by(1 + rng.below(1 << rng.below(7)), palette[rng.below(palette.size)])
  }

  expect sort(text) == plain_sort(text)
}

test "keys keep the order of their symbols" (symbols: [u32; 2], rests: [u64; 2]) {
  if (symbols[0] / 2, rests[0]) <= (symbols[1] / 2, rests[1]) {
    expect prepend(symbols[0] / 2, rests[0]) <= prepend(symbols[1] / 2, rests[1])
  }
}

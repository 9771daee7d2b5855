import splitmix
import ./writer { Column, pack }

expect pack([1, 2, 5], n => u64(n)) == Column { size: 3, width: 3, words: [0b101_010_001] }

test "numbers of every width read back, at every position in a word" {
  for width in 1..=64 {
    mask = u64.max_value() >> (64 - width)
    numbers = [mask] + List.filled_by(130, row => splitmix.mix(u64(row)) & mask)
    column = pack(numbers, n => n)
    expect column.width == width
    expect List.filled_by(numbers.size, row => unpack(width, row, at => column.words[at]))
      == numbers
  }
}

test "a column takes the words that a reader expects" (numbers: List<u64>) {
  column = pack(numbers, n => n)
  expect column.words.size == word_count(column.size, column.width)
}

import splitmix

test "numbers of every size read back, at every position in a byte" {
  for size in 1..=64 {
    largest = u64.max_value() >> (64 - size)
    numbers = [largest] + List.filled_by(20, row => splitmix.mix(u64(row)) & largest)
    width = width_for(largest)
    var bytes: List<u8> = [0xff]
    append(edit bytes, numbers, width, n => n)
    expect bytes.size == 1 + byte_count(numbers.size, width)

    bytes.grow_by(8, 0xff)
    expect List.filled_by(numbers.size, row => load(bytes, 8 + row * width, width)) == numbers
  }
}

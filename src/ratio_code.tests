test "no code begins with another" {
  distinct = Set.of(codes).keys().sorted_by(code => code.bits)
  for at in 1..distinct.size {
    expect distinct[at].bits - distinct[at - 1].bits >= 1 << (16 - distinct[at - 1].size)
  }
}

fn plain_of_differences(first: Int, second: Int, third: Int) -> Code {
  of_ratio(Ratio.of_differences(first, second, third))
}

fn of_differences(first: Int, second: Int, third: Int) -> Code {
  var slots = [u32(0)]
  find_slots([first, second, third], edit slots)
  in_slot(slots[0])
}

test "a code survives a scale and a shift of any size" (terms: [Int; 3], scale: Int, offset: Int) {
  for term_bits in 1..=61 {
    factor = (scale >> (term_bits + 2)) | 1
    small = terms.map(term => term >> (63 - term_bits))
    moved = small.map(term => term * factor + (offset >> 2))
    expected = plain_of_differences(small[0], small[1], small[2])
    expect of_differences(small[0], small[1], small[2]) == expected
    expect of_differences(moved[0], moved[1], moved[2]) == expected
  }
}

test "terms at the limits of floats and integers get their reduced ratio's code" {
  var terms: List<Int> = [Int.min_value(), Int.max_value(), 0, 1]
  for power in [1 << 52, 1 << 53] {
    terms.extend([power - 1, power, power + 1, -power, -power - 1])
  }

  for a in terms {
    for b in terms {
      for c in terms {
        expect of_differences(a, b, c) == plain_of_differences(a, b, c)
      }
    }
  }
}

test "the nearest float is the one that a division gives" (seed: u64, shifts: [u8; 2]) {
  top = splitmix.mix(seed) >> (11 + shifts[0] % 53)
  bottom = splitmix.mix(~seed) >> (11 + shifts[1] % 53)
  ratio = Ratio { is_negative: false, numerator: top, denominator: bottom }
  expect float_of(ratio) == (F64(top) / F64(bottom)).bits()
}

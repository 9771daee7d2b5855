part of ratio

proof fn makes(first: Int, second: Int, times: Multipliers) {
  claim can_make(first, second, times.first * first + times.second * second)
}

proof fn quotients_are_coprime(first: Int, second: Int, common: Int) {
  require common > 0, can_make(first * common, second * common, common)
  claim are_coprime(first, second), are_coprime(-first, second)

  prove every times: Multipliers {
    if times.first * (first * common) + times.second * (second * common) == common {
      are_coprime(first, second) and are_coprime(-first, second)
    }
  } by {
    prove times.first * first + times.second * second == 1
    makes(first, second, times)
    makes(-first, second, Multipliers { first: -times.first, second: times.second })
  }
}

// Any other way to write a reduced fraction has a denominator that's no smaller.
pub proof fn lowest_is_smallest(top: Int, bottom: Int, other_top: Int, other_bottom: Int) {
  require are_coprime(top, bottom), bottom > 0, other_bottom > 0
  require top * other_bottom == other_top * bottom
  claim bottom <= other_bottom

  // The other denominator is a multiple of this one.
  prove every times: Multipliers {
    if times.first * top + times.second * bottom == 1 { bottom <= other_bottom }
  } by {
    prove other_bottom == bottom * (times.first * other_top + times.second * other_bottom)
  }
}

// Adding a whole number to a reduced fraction leaves it reduced.
pub proof fn stays_coprime(top: Int, bottom: Int, whole: Int) {
  require are_coprime(top, bottom)
  claim are_coprime(whole * bottom + top, bottom)

  prove every times: Multipliers {
    if times.first * top + times.second * bottom == 1 { are_coprime(whole * bottom + top, bottom) }
  } by {
    second = times.second - times.first * whole
    makes(whole * bottom + top, bottom, Multipliers { first: times.first, second })
  }
}

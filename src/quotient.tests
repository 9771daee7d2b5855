import splitmix

// Code that was never sure would meet its claim, and only be slow.
test "the quick way answers for any numbers of up to 31 bits" (seed: u64, shifts: [u8; 2]) {
  top = max(splitmix.mix(seed) >> (33 + shifts[0] % 31), 1)
  bottom = max(splitmix.mix(~seed) >> (33 + shifts[1] % 31), 1)
  expect quick_nearest(top, bottom) == nearest(top, bottom)
}

test "the quick way answers at the ends of its range" {
  (top, bottom) = (each(1, 2, 3, 1 << 30, 0x7fff_ffff), each(1, 2, 3, 1 << 30, 0x7fff_ffff))
  expect quick_nearest(u64(top), u64(bottom)) == (F64(top) / F64(bottom)).bits()
}

test "a guess that's off by the last bit is doubted" {
  (top, bottom) = (u64(each(1, 3, 0x7fff_ffff)), u64(each(1, 7, 0x7fff_fffe)))
  right = nearest(top, bottom)
  expect doubts(each(right - 1, right + 1), top, bottom) != 0
}

// The first two are ties, and the last rounds up to a power of two.
test "a quotient is rounded as a float is" {
  top: u64 = each((1 << 53) + 1, (1 << 53) + 3, u64.max_value())
  expect nearest(top, 1) == F64(top).bits()
}

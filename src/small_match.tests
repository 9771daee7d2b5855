import splitmix

// Keys may differ in any of their fields, and in few bits or too many to leave room for a position.
test "keys are ranked as a stable sort ranks them" (seeds: List<u64>, shifts: [u8; 2]) {
  varying = (u64(3) << 62)
    | ((field_mask >> (shifts[0] % 32)) << field_bits)
    | (field_mask >> (shifts[1] % 32))
  keys = (seeds + seeds).map(seed => splitmix.mix(seed) | ~varying)
  expect ranked_order(keys) == List.filled_by(keys.size, at => u64(at)).sorted_by(at => keys[at])
}

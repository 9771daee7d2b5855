// Numbers of one width, laid end to end in bytes, from the lowest bit.

// One unaligned load has to fetch any field, which rules out most widths over 56.
pub type Width = Int where 1 <= it <= 64 and (it <= 56 or it == 64)

pub fn width_for(largest: u64) -> Width {
  needed = max(largest.bit_width(), 1)
  if needed <= 56 { needed } else { 64 }
}

pub fn byte_count(count: Int, width: Width) -> Int { (count * width + 7) >> 3 }

pub inline fn append<T>(edit out: List<u8>, items: [T], width: Width, number: fn(T) -> u64) {
  if width == 64 { return out.put_le64s(items, number) }

  var at = out.size, word = u64(0), used = 0
  end = at + byte_count(items.size, width)
  out.grow_to(end + 8, 0)
  edit bytes = out[..]
  for item in items {
    word |= number(item) <<% used
    bytes.store_le64(at, word)
    filled = used + width
    at += filled >> 3
    word >>= filled & 56
    used = filled & 7
  }

  out.truncate(end)
}

// Reads the field that begins at a bit. There have to be 8 bytes from there on.
pub inline fn load(bytes: [u8], bit: Int, width: Width) -> u64 {
  (bytes.load_le64(bit >> 3) >> (bit & 7)) & (u64.max_value() >> (64 - width))
}

// A column of numbers, each stored in as many bits as the largest needs.

pub type Width = Int where 1 <= it <= 64

// Numbers fill each word from its lowest bit, and may cross into the next word.
pub fn word_count(size: Size, width: Width) -> Int { (size * width).ceil_div(64) }

// Returns one number of a column, whose words needn't be in memory.
pub fn unpack<E>(width: Width, row: Size, word_at: fn(Int) -> u64 fails E) -> u64 {
  (word, shift) = (row * width / 64, row * width % 64)
  var bits = word_at(word) >> shift
  if shift + width > 64 { bits |= word_at(word + 1) <<% (64 - shift) }
  bits & (u64.max_value() >> (64 - width))
}

// A column of numbers, each stored in as many bits as the largest needs.

pub type Width = Int where 1 <= it <= 64

// Numbers fill each word from its lowest bit, and may cross into the next word.
pub data Column { size: Size, width: Width, words: List<u64> }

pub fn word_count(size: Size, width: Width) -> Int { (size * width).ceil_div(64) }

pub fn pack<T>(items: [T], number: fn(T) -> u64) -> Column {
  var bits = u64(1)
  for item in items { bits |= number(item) }
  width: Width = bits.bit_width()

  var words = List<u64>(), word = u64(0), used = 0
  words.reserve_exact(word_count(items.size, width))
  for item in items {
    value = number(item)
    word |= value <<% used
    used += width
    if used >= 64 {
      words.push(word)
      used -= 64
      word = if used == 0 { 0 } else { value >> (width - used) }
    }
  }

  if used > 0 { words.push(word) }
  Column { size: items.size, width, words }
}

// Returns one number of a column, whose words needn't be in memory.
pub fn unpack<E>(width: Width, row: Size, word_at: fn(Int) -> u64 fails E) -> u64 {
  (word, shift) = (row * width / 64, row * width % 64)
  var bits = word_at(word) >> shift
  if shift + width > 64 { bits |= word_at(word + 1) <<% (64 - shift) }
  bits & (u64.max_value() >> (64 - width))
}

part of small_match

proof fn squeeze_keeps_order(one: u64, other: u64, base: u64, varying: u64) {
  require ((one ^ base) & ~varying) == 0, ((other ^ base) & ~varying) == 0
  claim (squeeze(one, varying) < squeeze(other, varying)) == (one < other) by bits
}

proof fn squeezed_fits(key: u64, varying: u64, bits: Int) {
  require 0 <= bits, squeezed_width(varying) + bits <= 64
  claim squeeze(key, varying) >> (63 - bits) <= 1 by bits
}

spec fn joined(high: u64, low: u64, bits: Int) -> u64 {
  require 0 <= bits < 64

  (high <<% bits) | low
}

proof fn joined_keeps_order(a: u64, i: u64, b: u64, j: u64, bits: Int) {
  require 0 <= bits < 64,
    a >> (63 - bits) <= 1,
    b >> (63 - bits) <= 1,
    i >> bits == 0,
    j >> bits == 0
  claim (joined(a, i, bits) < joined(b, j, bits)) == (a < b or (a == b and i < j)) by bits
  claim low_bits(joined(a, i, bits), bits) == i by bits
}

proof fn packed_keys_rank(
  keys: [u64],
  varying: u64,
  bits: Int,
  packed: [u64],
  in_order: [u64],
  order: [u64],
) {
  require keys.size <= 1 << 56,
    bits == u64(keys.size).bit_width(),
    squeezed_width(varying) + bits <= 64
  require every key in keys { ((key ^ keys[0]) & ~varying) == 0 }
  require packed.size == keys.size
  require every at in 0..keys.size {
    packed[at] == joined(squeeze(keys[at], varying), u64(at), bits)
  }

  require is_permutation(in_order, packed),
    every i in 1..in_order.size { in_order[i - 1] <= in_order[i] }
  require order.size == in_order.size,
    every i in 0..order.size { order[i] == low_bits(in_order[i], bits) }
  claim is_ranking(order, keys)

  prove every i in 0..keys.size, j in 0..keys.size {
    (packed[i] < packed[j]) == is_ahead(keys, i, j) and low_bits(packed[i], bits) == i
  } by {
    squeeze_keeps_order(keys[i], keys[j], keys[0], varying)
    squeeze_keeps_order(keys[j], keys[i], keys[0], varying)
    squeezed_fits(keys[i], varying, bits)
    squeezed_fits(keys[j], varying, bits)
    joined_keeps_order(squeeze(keys[i], varying), u64(i), squeeze(keys[j], varying), u64(j), bits)
  }

  prove every j in 0..order.size, i in 0..j { in_order[i] < in_order[j] }
}

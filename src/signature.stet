// A *signature* is one number that holds a few packed terms. Its lowest byte is their packing, and
// the rest are their bits. The fitter looks up its verdicts by these.
part proofs/signature

import cursor/low_bits
import ./bit_fields
import ./packing { Packing, same_bits_same_terms }

// The `count` terms that a signature stands for. So equal signatures mean equal terms.
pub spec fn terms_in_signature(signature: u64, count: Int) -> [Int] {
  width = bit_fields.Width.of(signature & 0x7f) else return []
  Packing { width, is_signed: (signature & 0x80) != 0 }.terms(signature.le_bytes(), 8, count)
}

// Returns none if the terms are too wide for one number.
pub inline fn signature_of(packing: Packing, bytes: [u8], first_bit: Int, count: Size) -> u64? {
  claim if result is some(signature) {
    signature != 0
      and terms_in_signature(signature, count) == packing.terms(bytes, first_bit, count)
  }

  size = count * packing.width
  if not (1 <= size <= 56) { return none }
  signature = (bit_fields.load(bytes, first_bit, size) << 8) | packing.to_byte()
  proof {
    signature_has_bits(signature, bytes, first_bit, size)
    same_bits_same_terms(packing, signature.le_bytes(), 8, bytes, first_bit, count)
  }

  signature
}

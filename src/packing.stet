// Packs terms end to end, each in a bit field that's as wide as the largest needs.
part proofs/packing

import leb128
import cursor/low_bits { number_at }
import ./bit_fields { Width, fits }

// A signed field has the term in zigzag form, which counts 0, -1, 1, -2, 2 and so on.
pub data Packing { width: Width, is_signed: Bool }

const signed_flag: u8 = 0x80

pub inline fn Packing.to_byte(self) -> u8 { u8(@width) + u8(@is_signed) * signed_flag }

pub inline fn Packing.from_byte(byte: u8) -> Packing? {
  Packing { width: try Width.of(byte & ~signed_flag), is_signed: byte >= signed_flag }
}

// The terms that `count` fields stand for, starting at a bit.
pub spec fn Packing.terms(self, bytes: [u8], first_bit: Int, count: Int) -> [Int] {
  range_list(0, count).map(n => @term_in(number_at(bytes, first_bit + n * @width, @width)))
}

spec fn Packing.term_in(self, field: Int) -> Int {
  if @is_signed {
    return if field % 2 == 0 { field / 2 } else { -(field + 1) / 2 }
  }

  if field < 1 << 63 { field } else { field - (1 << 64) }
}

pub spec fn Packing.can_hold(self, terms: [Int]) -> Bool {
  every term in terms {
    if @is_signed {
      fits(leb128.zigzag(term), @width)
    } else {
      term >= 0 and fits(u64(term), @width)
    }
  }
}

pub inline fn Packing.narrowest_for(terms: [Int]) -> Packing {
  claim result.can_hold(terms)

  var bits = u64(0)
  for done, term in terms {
    invariant every at in 0..done { (leb128.zigzag(terms[at]) & ~bits) == 0 }

    bits |= leb128.zigzag(term)
  }

  is_signed = (bits & 1) == 1
  width = bit_fields.width_for(if is_signed { bits } else { bits >> 1 })
  narrowest = Packing { width, is_signed }
  prove every term in terms { narrowest.can_hold([term]) } by {
    covered_term_fits(term, bits, width)
  }

  narrowest
}

pub inline fn Packing.pack(self, terms: [Int], edit out: List<u8>) {
  proved require @can_hold(terms)

  // Packing loses nothing, and no term is wrapped.
  claim @terms(out, 8 * old out.size, terms.size) == terms
  claim (old out).is_prefix_of(out) and out.size == old out.size + (terms.size * @width + 7) / 8

  if @is_signed {
    bit_fields.append(edit out, terms, @width, term => leb128.zigzag(term))
  } else {
    bit_fields.append(edit out, terms, @width, term => u64.wrap(term))
  }

  prove every n in 0..terms.size {
    @term_in(number_at(out, 8 * old out.size + n * @width, @width)) == terms[n]
  } by {
    field = if @is_signed { leb128.zigzag(terms[n]) } else { u64.wrap(terms[n]) }
    prove number_at(out, 8 * old out.size + n * @width, @width) == field
  }
}

// Whether a field can begin at this bit. The widest ones are always whole bytes.
pub spec fn Packing.is_aligned(self, bit: Int) -> Bool {
  0 <= bit and (@width <= 56 or bit % 8 == 0)
}

// Fills `terms` from packed bytes, starting at a bit.
pub inline fn Packing.unpack(self, bytes: [u8], first_bit: Int, edit terms: [Int]) {
  proved require @is_aligned(first_bit)
  claim terms == @terms(bytes, first_bit, terms.size)

  var bit = first_bit
  for done, edit term in terms {
    invariant bit == first_bit + done * @width and @is_aligned(bit)
    invariant every n in 0..done {
      terms[n] == @term_in(number_at(bytes, first_bit + n * @width, @width))
    }

    field = bit_fields.load(bytes, bit, @width)
    proof field_decodes(self, field)
    term = if @is_signed { leb128.from_zigzag(field) } else { Int.wrap(field) }
    bit += @width
  }
}

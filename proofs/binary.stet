// Facts about writing a number in binary a limb at a time.
part of counters

// Whether these are the limb's lowest bits, with the highest of them first.
spec fn spells(bits: [Ascii], limb: u64) -> Bool {
  every at, bit in bits {
    bit == if has_bit(limb, bits.size - 1 - at) { '1' } else { '0' }
  }
}

proof fn limb_extends_bits(high: Int, limb: u64, bits: [Ascii], count: Int) {
  require high > 0, 0 <= count <= 64, bits.size == count, limb < 1 << count, spells(bits, limb)
  claim bits_of(limb + (1 << count) * high) == bits_of(high) + bits
  decreases count

  if count > 0 {
    limb_extends_bits(high, limb >> 1, bits[..count - 1], count - 1)
  }
}

proof fn top_limb_starts_bits(limb: u64, bits: [Ascii], count: Int) {
  require bits.size == count, limb.bit_width() <= count <= 64, spells(bits, limb)
  claim bits_of(limb) == bits[count - limb.bit_width()..]
  decreases count

  if limb > 0 {
    top_limb_starts_bits(limb >> 1, bits[..count - 1], count - 1)
  }
}

// Proves what the series of updates for an amount does, from what each of them does.
part of counters

// The number that an amount's lowest bits make.
spec fn low_bits_of(amount: Amount, count: Int) -> Int {
  opaque

  require 0 <= count <= amount_bits

  amount % (1 << count)
}

proof fn one_more_bit(amount: Amount, exponent: Int) {
  require 0 <= exponent < amount_bits
  claim low_bits_of(amount, exponent + 1)
    == low_bits_of(amount, exponent) + if has_one_at(amount, exponent) { 1 << exponent } else { 0 }
  claim has_one_at(amount, exponent) == (((amount >> exponent) & 1) == 1)
}

proof fn no_higher_bits(amount: Amount) {
  claim low_bits_of(amount, amount.bit_width()) == amount
  claim every exponent: Size {
    if exponent >= amount.bit_width() { not has_one_at(amount, exponent) }
  }
}

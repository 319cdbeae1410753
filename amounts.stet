// Adds or subtracts a whole amount, as one update for each of its 1 bits, lowest first. It can't be
// a single update, since most amounts take more than four writes however they're made.
part of counters

// From 0 to 2^63 - 1.
pub type Amount = Int where it >= 0

const amount_bits = 63

// The record of the updates that an amount made. It's held inline, so it costs no allocation.
pub type Updates {
  slots: [Rewrite; amount_bits * max_rewrites],
  size: Size,

  // The writes for bit n are in starts[n]..starts[n + 1], if n is below `bits`.
  starts: [u8; amount_bits + 1],
  bits: Size,
}

// Returns every write of every update, in order. A place that was written twice is there twice.
pub fn Updates.rewrites(self) -> [Rewrite] { @slots[..@size] }

// Returns the writes of just the update by 2^exponent. There are none if that bit of the amount
// is 0.
pub fn Updates.rewrites_for(self, exponent: Size) -> [Rewrite] {
  if exponent >= @bits { return @slots[..0] }
  @slots[@starts[exponent]..@starts[exponent + 1]]
}

inline fn update_each_bit<S: Store>(
  edit row: S,
  amount: Amount,
  step: Step,
  update_one: fn(edit S, Size, Step) -> Update,
) -> Updates {
  var record = Updates {
    slots: [Rewrite { place: 0, before: 0, after: 0 }; amount_bits * max_rewrites],
    size: 0,
    starts: [0; amount_bits + 1],
    bits: 0,
  }

  for exponent in 0..amount.bit_width() {
    if ((amount >> exponent) & 1) == 1 {
      made = update_one(edit row, exponent, step)
      record.add_bit(made.rewrites())
    } else {
      record.add_bit([])
    }
  }

  record
}

// Records the writes for the amount's next bit.
inline fn Updates.add_bit(edit self, writes: [Rewrite]) {
  for at, each in writes { @slots[@size + at] = each }
  @size += writes.size
  @bits += 1
  @starts[@bits] = u8(@size)
}

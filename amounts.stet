// Adds or subtracts a whole amount, as one update for each of its 1 bits, lowest first. It can't be
// a single update, since most amounts take more than four writes however they're made.
part of counters

// From 0 to 2^63 - 1.
pub type Amount = Int where it >= 0

const amount_bits = 63

// The most digits that one amount rewrites.
const max_amount_rewrites = amount_bits * max_rewrites

// The record of the updates that an amount made. It's held inline, so it costs no allocation.
pub type Updates {
  slots: [Rewrite; max_amount_rewrites],
  size: Size,

  // The writes for bit n are in starts[n]..starts[n + 1], if n is below `bits`.
  starts: [u8; amount_bits + 1],
  bits: Size,
}
  claim @bits <= amount_bits and @size <= max_rewrites * @bits
  claim @starts[0] == 0 and @starts[@bits] == @size
  claim every bit in 0..@bits {
    @starts[bit] <= @starts[bit + 1] <= min(@starts[bit] + max_rewrites, @size)
  }

// Returns every write of every update, in order. A place that was written twice is there twice.
pub fn Updates.rewrites(self) -> [Rewrite] {
  claim result.size <= max_amount_rewrites

  @slots[..@size]
}

// Returns the writes of just the update by 2^exponent. There are none if that bit of the amount
// is 0.
pub fn Updates.rewrites_for(self, exponent: Size) -> [Rewrite] {
  claim result.size <= max_rewrites

  if exponent >= @bits { return @slots[..0] }
  @slots[@starts[exponent]..@starts[exponent + 1]]
}

inline fn update_each_bit<S: Store>(
  edit row: S,
  amount: Amount,
  step: Step,
  update_one: fn(edit S, Size, Step) -> Update,
) -> Updates {
  spec start = Plan.start(old row)

  proved require row.is_sound() and Plan.start(row).is_in_order(0)
  claim row.is_sound() and Plan.start(row).is_in_order(0)
  claim row.total() == (old row).total() + step * amount
  claim result.has_one_for_each_bit(amount) and result.follows_plan(old row, row, amount, step)
  claim result.rewrites().size <= max_rewrites * ones_in(amount, amount_bits)

  var record = Updates {
    slots: [Rewrite { place: 0, before: 0, after: 0 }; max_amount_rewrites],
    size: 0,
    starts: [0; amount_bits + 1],
    bits: 0,
  }

  // test/tick_loops.stet allows a tick this loop, of at most 63 passes, by the line's exact text.
  for exponent in 0..amount.bit_width() {
    // Each update leaves the runs in order, which is all that the next one needs.
    invariant row.is_sound() and Plan.start(row).is_in_order(0)
    invariant row.total() == (old row).total() + step * low_bits_of(amount, exponent)
    invariant start.update_each_bit(amount, exponent, step).is_stored_in(row)
    invariant start.update_each_bit(amount, exponent, step).is_recorded_in(record.rewrites())
    invariant record.bits == exponent and record.size <= max_rewrites * ones_in(amount, exponent)
    invariant every bit in 0..exponent {
      (record.starts[bit + 1] > record.starts[bit]) == has_one_at(amount, bit)
    }

    proof one_more_bit(amount, exponent)
    if ((amount >> exponent) & 1) == 1 {
      spec before = row
      made = update_one(edit row, exponent, step)
      proof planned_update_is_right(before, row, exponent, step, made)
      proof update_extends_plan(
        start.update_each_bit(amount, exponent, step),
        record.rewrites(),
        before,
        row,
        exponent,
        step,
        made,
      )
      record.add_bit(made.rewrites())
    } else {
      record.add_bit([])
    }
  }

  proof no_higher_bits(amount)
  proof no_higher_ones(amount, amount_bits)
  record
}

// Records the writes for the amount's next bit.
inline fn Updates.add_bit(edit self, writes: [Rewrite]) {
  proved require @bits < amount_bits and writes.size <= max_rewrites
  claim @rewrites() == (old self).rewrites() + writes and @bits == old @bits + 1
  claim every bit in 0..@bits { @starts[bit] == (old @starts)[bit] }

  // test/tick_loops.stet allows a tick this loop, of at most 4 passes, by the line's exact text.
  for at, each in writes { @slots[@size + at] = each }
  @size += writes.size
  @bits += 1
  @starts[@bits] = u8(@size)
}

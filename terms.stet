// Defines the words that the public calls' claims use. None of this is ever compiled.
part of counters

// What a Counter or a PreparedCounter has at each place.
internal trait AnyCounter {
  spec digit_at(self, place: Place) -> Digit
  spec link_at(self, place: Place) -> Int
}

// Whether every digit and link that the record doesn't list is as it was.
pub spec fn Update.covers<C: AnyCounter>(self, before: C, after: C) -> Bool {
  every place: Place {
    @lists(place)
      or (after.digit_at(place) == before.digit_at(place)
        and after.link_at(place) == before.link_at(place))
  }
}

spec fn Update.lists(self, place: Int) -> Bool { @rewrites().any(each => each.place == place) }

// Whether making the record's writes in order turns one counter's digits into the
// other's, and each write changes the digit that it says it found.
pub spec fn Update.replays<C: AnyCounter>(self, before: C, after: C) -> Bool {
  writes_replay(@rewrites(), before, after)
}

internal spec fn writes_replay<C: AnyCounter>(writes: [Rewrite], before: C, after: C) -> Bool {
  (every at, write in writes {
    write.before == digit_after(before, writes[..at], write.place) and write.after != write.before
  }) and every place: Place { after.digit_at(place) == digit_after(before, writes, place) }
}

// The digit that these writes would leave at one of the counter's places.
pub spec fn digit_after(counter: any AnyCounter, writes: [Rewrite], place: Place) -> Digit {
  last = writes.last() else return counter.digit_at(place)
  if last.place == place { return last.after }
  digit_after(counter, writes[..writes.size - 1], place)
}

// What `Update.replays` says, of all the writes.
pub spec fn Updates.replays<C: AnyCounter>(self, before: C, after: C) -> Bool {
  writes_replay(@rewrites(), before, after)
}

// Whether there was an update for each 1 bit of the amount, and for no other bit.
pub spec fn Updates.has_one_for_each_bit(self, amount: Amount) -> Bool {
  every exponent: Size {
    (@rewrites_for(exponent).size > 0) == has_one_at(amount, exponent)
  }
}

pub spec fn has_one_at(amount: Amount, exponent: Int) -> Bool {
  0 <= exponent < amount_bits and (amount >> exponent) % 2 == 1
}

// How many of the amount's lowest bits are 1.
pub spec fn ones_in(amount: Amount, count: Int) -> Int {
  decreases count

  if count <= 0 {
    0
  } else {
    ones_in(amount, count - 1) + Int(has_one_at(amount, count - 1))
  }
}

pub spec fn sign_of(n: Int) -> Int {
  if n < 0 { -1 } else if n == 0 { 0 } else { 1 }
}

// A number in binary, as `binary` writes it.
pub spec fn binary_text(n: Int) -> [u8] {
  if n == 0 { ['0'] } else if n < 0 { ['-'] + bits_of(-n) } else { bits_of(n) }
}

pub spec fn bits_of(n: Int) -> [u8] {
  if n <= 0 {
    []
  } else {
    bits_of(n / 2) + [if n % 2 == 1 { '1' } else { '0' }]
  }
}

// Counters of any width, where adding or subtracting a power of two rewrites at most four digits.
//
// A counter is a binary number whose digits run from -2 to 2. A 2 or a -2 is a carry that has been
// put off. To repair it is to make it 0, and pass the carry to the next place up.
//
// Going up from any place, a "run" is some 1s (or none) that end in a 2, or some -1s that end in a
// -2. Two things hold between updates:
// - A run never starts just above another 2 of its sign. So a repair never carries into a digit
//   that's already full, and is over after one step.
// - Each digit of a run has a link to the run's end. So the 2 is found without a search.
//
// An update could break the first rule only for the run just above it, so it repairs that one.
// Links that a repair leaves behind aren't cleared, as there may be any number of them. They do no
// harm, since it's safe to repair any 2 at any time.
//
// This file has a Counter's calls, and prepared.stet has a PreparedCounter's. Both kinds share
// general.stet, amounts.stet and readings.stet, and terms.stet defines the words in their claims.

pub module

must only panic explicitly

part amounts
part general
part plan
part prepared
part proofs/binary
part proofs/calls
part proofs/laws
part proofs/runs
part proofs/series
part proofs/twins
part proofs/window
part proofs/words
part quick
part readings
part terms

import big
import ./digits { Digits }
import ./flat { FlatDigits }
import ./pages {
  Cell, Code, Page, code_of, digit_of, headroom, link_of, long_link, page_size, short_link,
  weight_gain, weight_of,
}
import ./store { Store }
import ./summaries

// The most digits that one update rewrites.
pub const max_rewrites = 4

// The digit at place n is worth 2^n.
pub type Place = pages.Place

// From -2 to 2.
pub type Digit = pages.Digit

// One write to one digit.
pub data Rewrite { place: Place, before: Digit, after: Digit }

// The record of what one update did. It's held inline, so it costs no allocation.
pub type Update { writes: Writes }

// There's a case for each size, so that an update has no unused slots to fill.
type Writes = one([Rewrite; 1]) | two([Rewrite; 2]) | three([Rewrite; 3]) | four([Rewrite; 4])

// Returns every write that the update made, in order. A place that it wrote twice is there twice.
pub inline fn Update.rewrites(self) -> [Rewrite] {
  claim 1 <= result.size <= max_rewrites

  match @writes {
    :one(writes) => writes[..]
    :two(writes) => writes[..]
    :three(writes) => writes[..]
    :four(writes) => writes[..]
  }
}

pub type Counter { digits: Digits }
  claim @digits.is_sound() and Plan.start(@digits).is_in_order(0)
  // No update searches the digits, or reads them in bulk.
  claim every method {
    Digits.used_pages never called
      and digits.Node.used_pages never called
      and Page.width never called
      and Page.word_value never called
  }

// Counters are equal if their values are, whatever their digits.
Counter is Equal {
  fn equals(self, other: Self) -> Bool {
    claim result == (@sum() == other.sum())

    @compare(other) == 0
  }
}

pub Counter is AnyCounter {
  spec fn digit_at(self, place: Place) -> Digit { @digit(place) }
  spec fn link_at(self, place: Place) -> Int { @digits.cell(place).link }
}

// For claims: the exact number that the digits stand for.
pub spec fn Counter.sum(self) -> Int { @digits.total() }

// Returns a counter whose value is 0.
pub fn Counter.new() -> Counter {
  claim result.sum() == 0 and result.has_bits(0, 0)

  Counter { digits: Digits.new() }
}

// Adds 2^exponent.
pub inline fn Counter.add_power(edit self, exponent: Size) -> ignorable Update {
  claim @sum() == (old self).sum() + (1 << exponent)
  claim result.covers(old self, self) and result.replays(old self, self)
  claim result.follows_plan(old @digits, @digits, exponent, 1)
  claim never panics except [climb, "deep recursion"]
  claim terminates

  record = update_quickly(edit @digits, exponent, 1)
  proof planned_update_is_right(old @digits, @digits, exponent, 1, record)
  proof planned_record_replays(old self, self, old @digits, exponent, 1, record)
  record
}

// Subtracts 2^exponent. The value may go below 0.
pub inline fn Counter.subtract_power(edit self, exponent: Size) -> ignorable Update {
  claim @sum() == (old self).sum() - (1 << exponent)
  claim result.covers(old self, self) and result.replays(old self, self)
  claim result.follows_plan(old @digits, @digits, exponent, -1)
  claim never panics except [climb, "deep recursion"]
  claim terminates

  record = update_quickly(edit @digits, exponent, -1)
  proof planned_update_is_right(old @digits, @digits, exponent, -1, record)
  proof planned_record_replays(old self, self, old @digits, exponent, -1, record)
  record
}

// Adds the amount, as one update for each of its 1 bits. So it may rewrite four digits for each.
pub fn Counter.add_amount(edit self, amount: Amount) -> ignorable Updates {
  claim @sum() == (old self).sum() + amount
  claim result.has_one_for_each_bit(amount) and result.replays(old self, self)
  claim result.follows_plan(old @digits, @digits, amount, 1)
  claim result.rewrites().size <= max_rewrites * ones_in(amount, amount_bits)
  claim never panics except [climb, "deep recursion"]
  claim terminates

  record = update_each_bit(edit @digits, amount, 1, update_quickly)
  proof planned_series_replays(old self, self, old @digits, amount, 1, record)
  record
}

// Subtracts the amount in the same way. The value may go below 0.
pub fn Counter.subtract_amount(edit self, amount: Amount) -> ignorable Updates {
  claim @sum() == (old self).sum() - amount
  claim result.has_one_for_each_bit(amount) and result.replays(old self, self)
  claim result.follows_plan(old @digits, @digits, amount, -1)
  claim result.rewrites().size <= max_rewrites * ones_in(amount, amount_bits)
  claim never panics except [climb, "deep recursion"]
  claim terminates

  record = update_each_bit(edit @digits, amount, -1, update_quickly)
  proof planned_series_replays(old self, self, old @digits, amount, -1, record)
  record
}

// Returns the digit as it's stored, which depends on the order of the updates as well as their sum.
pub fn Counter.digit(self, place: Place) -> Digit { @digits.digit(place) }

// Returns how many places it takes to show the digits, without leading zeros. The value is less
// than 2^(width + 1) away from 0. It may be much closer, since digits can cancel.
pub fn Counter.width(self) -> Int {
  claim result == 0 or (result > 0 and @digit(result - 1) != 0)
  claim every place: Place {
    if place >= result { @digit(place) == 0 }
  }

  claim terminates
  claim never allocates

  claim @sum().abs() < 1 << (result + 1)

  width = @digits.width()
  proof total_is_within_width(@digits, width)
  width
}

// Returns -1, 0 or 1. It usually reads only the two highest digits, but it goes on down for as
// long as they nearly cancel.
pub fn Counter.sign(self) -> Int {
  claim result == sign_of(@sum())
  claim terminates

  width = @width()
  proof total_is_within_width(@digits, width)
  if width == 0 { return 0 }

  // The digits below the top two are worth less than 2 in the lower one's place.
  lead = 2 * @digit(width - 1) + if width > 1 { @digit(width - 2) } else { 0 }
  proof if width > 1 and lead.abs() >= 2 { top_digits_decide(@digits, width) }
  if lead.abs() >= 2 { Int(lead.sign()) } else { compare_rows(@digits, Digits.new()) }
}

// Returns -1, 0 or 1, as this counter's value is less than, equal to or greater than the other's.
pub fn Counter.compare(self, other: Counter) -> Int {
  claim result == sign_of(@sum() - other.sum())
  claim terminates
  claim never allocates

  compare_rows(@digits, other.digits)
}

// Returns the value as an ordinary integer. This is where the long carries are made, on a copy. It
// takes memory in proportion to the value's length, so check `width` first if that could be huge.
pub fn Counter.value(self) -> big.Integer {
  claim result.value() == @sum()
  claim never panics except [Digits.width, "deep recursion"]
  claim terminates

  is_negative = @sign() < 0
  big.Integer.from_sign_and_magnitude(is_negative, magnitude(@digits, is_negative))
}

// Returns the value in 0s and 1s, highest first, after a minus sign if it's negative.
pub fn Counter.binary(self) -> Text {
  claim result.bytes == binary_text(@sum())
  claim never panics except [Digits.width, "deep recursion"]
  claim terminates

  binary_digits(@value())
}

// A counter that does all its slow work as it's made. Its updates are the general code's, so they
// make the same writes as any other counter's, but to a store that has every place ready.
part of counters

// The most places that a counter can be prepared for.
pub const max_places = flat.max_places

pub type PrepareError = places_out_of_range | start_out_of_range

PrepareError is Shown {
  fn text(self) -> LogLine {
    match self {
      :places_out_of_range => "a prepared counter has from 1 to 2^28 places"
      :start_out_of_range => "a prepared counter has to start less than 2^places away from 0"
    }
  }
}

// No update, amount or request for its sign does a long job, or waits for a page of its memory or
// of this package's code. A copy is prepared too, and takes as much memory.
pub type PreparedCounter {
  // Exponents have to be below this, and amounts below 2^places. The value and the digits may go
  // higher.
  pub readonly places: Size,
  digits: FlatDigits,
}
  claim @digits.is_sound() and Plan.start(@digits).is_in_order(0)
  // No update searches the digits.
  claim every method { summaries.Summarized.width never called }

// Prepared counters are equal if their values are, whatever their digits or their places.
PreparedCounter is Equal {
  fn equals(self, other: Self) -> Bool {
    claim result == (@sum() == other.sum())

    @compare(other) == 0
  }
}

pub PreparedCounter is AnyCounter {
  spec fn digit_at(self, place: Place) -> Digit { @digit(place) }
  spec fn link_at(self, place: Place) -> Int { @digits.cell(place).link }
}

// Returns a counter whose digits are the bits of `start`, all negated if it's negative. This takes
// time and memory in proportion to `places`.
pub fn PreparedCounter.new(places: Int, start: big.Integer) -> PreparedCounter fails PrepareError {
  claim succeeds == (1 <= places <= 1 << 28 and start.value().abs() < 1 << places)
  claim if succeeds {
    result.places == places and result.sum() == start.value() and every place: Place {
      result.digit(place) == flat.signed_bit(start.value(), place) and result.link_at(place) == 0
    }
  }

  // Only the rehearsal could panic, and that takes no input. The prover can't rule that out through
  // an amount's loop unless the call is inlined, and then a tick wouldn't run the rehearsed copy.
  claim never panics except [climb, flat.out_of_places]
  claim never uses climb except [rehearse]
  claim never uses flat.out_of_places except [rehearse]
  claim terminates

  if not (1 <= places <= max_places) { fail :places_out_of_range }
  proof flat.bit_length_decides(start.value().abs(), places)
  if start.magnitude.bit_length() > places { fail :start_out_of_range }
  digits = FlatDigits.new(places, start)
  rehearse()
  PreparedCounter { places, digits }
}

// Runs all the code that a tick can, on a scratch counter, so that the system has mapped it. That
// only helps if a caller's ticks run this same copy of the code, and not one that was inlined.
// test/code_pages.stet fails if these calls miss an instruction.
fn rehearse() {
  // Two groups, so that carries cross from one into the next.
  places = 2 * summaries.group_size
  var scratch = PreparedCounter { places, digits: FlatDigits.new(places, big.Integer.from_int(0)) }

  // There's a turn for each amount of five bits. The powers take turns among a few neighboring
  // places, so that each meets the runs that the others leave.
  (turns, neighbors) = (1 << 5, 3)

  // From here, four of an amount's bits are at the top of a group, and the fifth is in the next.
  near_edge = summaries.group_size - 4

  // Each call makes every kind of carry and repair, starting from digits of the other sign. At the
  // top of a group, they also make every kind of summary.
  for lowest in [0, near_edge] {
    for turn in 0..turns { scratch.add_power(lowest + turn % neighbors) }
    for turn in 0..turns { scratch.subtract_power(lowest + turn % neighbors) }
    for amount in reverse 0..turns { scratch.add_amount(amount << lowest) }
    for amount in reverse 0..turns { scratch.subtract_amount(amount << lowest) }
    _ = scratch.sign()
  }
}

// Adds 2^exponent.
pub fn PreparedCounter.add_power(edit self, exponent: Size) -> ignorable Update {
  require exponent < @places
  claim @sum() == (old self).sum() + (1 << exponent) and @places == old @places
  claim result.covers(old self, self) and result.replays(old self, self)
  claim result.follows_plan(old @digits, @digits, exponent, 1)
  claim never panics except [climb, flat.out_of_places]
  claim never allocates
  claim never frees
  claim terminates

  record = update_anywhere(edit @digits, exponent, 1)
  proof planned_update_is_right(old @digits, @digits, exponent, 1, record)
  proof planned_record_replays(old self, self, old @digits, exponent, 1, record)
  record
}

// Subtracts 2^exponent. The value may go below 0.
pub fn PreparedCounter.subtract_power(edit self, exponent: Size) -> ignorable Update {
  require exponent < @places
  claim @sum() == (old self).sum() - (1 << exponent) and @places == old @places
  claim result.covers(old self, self) and result.replays(old self, self)
  claim result.follows_plan(old @digits, @digits, exponent, -1)
  claim never panics except [climb, flat.out_of_places]
  claim never allocates
  claim never frees
  claim terminates

  record = update_anywhere(edit @digits, exponent, -1)
  proof planned_update_is_right(old @digits, @digits, exponent, -1, record)
  proof planned_record_replays(old self, self, old @digits, exponent, -1, record)
  record
}

// Adds an amount that's below 2^places, as one update for each of its 1 bits. So it may rewrite
// four digits for each.
//
// `simd` isn't here for vectors. It prevents inlining, so that a tick runs the copy of this code
// that `rehearse` ran.
pub simd fn PreparedCounter.add_amount(edit self, amount: Amount) -> ignorable Updates {
  require amount.bit_width() <= @places
  claim @sum() == (old self).sum() + amount and @places == old @places
  claim result.has_one_for_each_bit(amount) and result.replays(old self, self)
  claim result.follows_plan(old @digits, @digits, amount, 1)
  claim result.rewrites().size <= max_rewrites * ones_in(amount, amount_bits)
  claim never panics except [climb, flat.out_of_places]
  claim never allocates
  claim never frees
  claim terminates

  record = update_each_bit(edit @digits, amount, 1, update_anywhere)
  proof planned_series_replays(old self, self, old @digits, amount, 1, record)
  record
}

// Subtracts the amount in the same way. The value may go below 0.
//
// `simd` only prevents inlining, so that a tick runs the copy of this code that `rehearse` ran.
pub simd fn PreparedCounter.subtract_amount(edit self, amount: Amount) -> ignorable Updates {
  require amount.bit_width() <= @places
  claim @sum() == (old self).sum() - amount and @places == old @places
  claim result.has_one_for_each_bit(amount) and result.replays(old self, self)
  claim result.follows_plan(old @digits, @digits, amount, -1)
  claim result.rewrites().size <= max_rewrites * ones_in(amount, amount_bits)
  claim never panics except [climb, flat.out_of_places]
  claim never allocates
  claim never frees
  claim terminates

  record = update_each_bit(edit @digits, amount, -1, update_anywhere)
  proof planned_series_replays(old self, self, old @digits, amount, -1, record)
  record
}

// Returns -1, 0 or 1. It reads 32 digits of a summary, however many of the counter's cancel.
//
// `simd` only prevents inlining, so that a tick runs the copy of this code that `rehearse` ran.
pub simd fn PreparedCounter.sign(self) -> Int {
  claim result == sign_of(@sum())
  claim never panics
  claim never allocates
  claim never frees
  claim terminates
  claim summaries.value_of.calls.size <= 1 and summaries.Summarized.width never called

  @digits.sign()
}

// The other readings are just as a Counter's are.

pub spec fn PreparedCounter.sum(self) -> Int { @digits.total() }

pub fn PreparedCounter.digit(self, place: Place) -> Digit { @digits.digit(place) }

pub fn PreparedCounter.width(self) -> Int {
  claim result == 0 or (result > 0 and @digit(result - 1) != 0)
  claim every place: Place {
    if place >= result { @digit(place) == 0 }
  }

  claim terminates
  claim never allocates

  claim @sum().abs() < 1 << (result + 1)

  width = @digits.width()
  proof total_is_within_width(@digits, width)
  width
}

pub fn PreparedCounter.compare(self, other: PreparedCounter) -> Int {
  claim result == sign_of(@sum() - other.sum())
  claim terminates
  claim never allocates

  compare_rows(@digits, other.digits)
}

// Does what `compare` does, with a counter that isn't prepared.
pub fn PreparedCounter.compare_unprepared(self, other: Counter) -> Int {
  claim result == sign_of(@sum() - other.sum())
  claim terminates
  claim never allocates

  compare_rows(@digits, other.digits)
}

pub fn PreparedCounter.value(self) -> big.Integer {
  claim result.value() == @sum()
  claim never panics except ["deep recursion"]
  claim terminates

  is_negative = @sign() < 0
  big.Integer.from_sign_and_magnitude(is_negative, magnitude(@digits, is_negative))
}

pub fn PreparedCounter.binary(self) -> Text {
  claim result.bytes == binary_text(@sum())
  claim never panics except ["deep recursion"]
  claim terminates

  binary_digits(@value())
}

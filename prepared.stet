// A counter that does all its slow work as it's made. Its updates are the general code's, so they
// make the same writes as any other counter's, but to a store that has every place ready.
part of counters

// The most places that a counter can be prepared for.
pub const max_places = flat.max_places

pub type PrepareError = places_out_of_range | start_out_of_range

PrepareError is Shown {
  fn text(self) -> LogLine {
    match self {
      :places_out_of_range => "a prepared counter has from 1 to 2^28 places"
      :start_out_of_range => "a prepared counter has to start less than 2^places away from 0"
    }
  }
}

// No update and no request for its sign waits for memory or does a long job. A copy is prepared
// too, and takes as much memory.
pub type PreparedCounter {
  // Exponents have to be below this. The value and the digits may go higher.
  pub readonly places: Size,
  digits: FlatDigits,
}

// Prepared counters are equal if their values are, whatever their digits or their places.
PreparedCounter is Equal {
  fn equals(self, other: Self) -> Bool { @compare(other) == 0 }
}

pub PreparedCounter is AnyCounter {
  fn digit(self, place: Place) -> Digit { @digits.digit(place) }
  spec fn link(self, place: Place) -> Int { @digits.cell(place).link }
  spec fn sum(self) -> Int { @digits.total() }
  fn compare_from(self, row: any Store) -> Int { compare_rows(row, @digits) }
}

// Returns a counter whose digits are the bits of `start`, all negated if it's negative. This takes
// time and memory in proportion to `places`.
pub fn PreparedCounter.new(places: Int, start: big.Integer) -> PreparedCounter fails PrepareError {
  if not (1 <= places <= max_places) { fail :places_out_of_range }
  if start.magnitude.bit_length() > places { fail :start_out_of_range }
  PreparedCounter { places, digits: FlatDigits.new(places, start) }
}

// Adds 2^exponent.
pub fn PreparedCounter.add_power(edit self, exponent: Size) -> ignorable Update {
  require exponent < @places

  update_anywhere(edit @digits, exponent, 1)
}

// Subtracts 2^exponent. The value may go below 0.
pub fn PreparedCounter.subtract_power(edit self, exponent: Size) -> ignorable Update {
  require exponent < @places

  update_anywhere(edit @digits, exponent, -1)
}

// Returns -1, 0 or 1. It reads 32 digits of a summary, however many of the counter's cancel.
pub fn PreparedCounter.sign(self) -> Int { @digits.sign() }

// The other readings are just as a Counter's are.

pub fn PreparedCounter.width(self) -> Int { @digits.width() }

pub fn PreparedCounter.compare(self, other: any AnyCounter) -> Int { other.compare_from(@digits) }

pub fn PreparedCounter.value(self) -> big.Integer {
  is_negative = @sign() < 0
  big.Integer.from_sign_and_magnitude(is_negative, magnitude(@digits, is_negative))
}

pub fn PreparedCounter.binary(self) -> Text { binary_digits(@value()) }

// The plain version of a counter, which keeps each digit and link in a Map. The real one has to
// make the very same writes, since a caller can see them.
import big
import ./counters { Digit, Rewrite }
import ./testing/values { Change }

pub data Cell { digit: Digit = 0, link: Int = 0 }

pub data PlainCounter { cells: Map<Int, Cell> = Map(), record: List<Rewrite> = [] }

// Returns the update's writes.
pub fn PlainCounter.apply(edit self, change: Change) -> List<Rewrite> {
  match change {
    :add(exponent) => @update(exponent, 1)
    :subtract(exponent) => @update(exponent, -1)
  }

  @record.take()
}

// Returns each place that has ever been written, and its digit.
pub fn PlainCounter.digits(self) -> List<(Int, Digit)> {
  @cells.map((place, cell) => (place, cell.digit))
}

// Adds up the digits from the top. Once their sum so far isn't 0, a gap of two places settles the
// sign.
pub fn PlainCounter.sign(self) -> Int {
  var sum = big.Integer.from_int(0), last = Int.max_value()
  for (place, digit) in reverse @digits().sorted() {
    sum = sum.shl(min(last - place, 3)).add_int(digit)
    last = place
  }

  sum.sign()
}

fn PlainCounter.update(edit self, place: Int, step: i8) {
  before = @get(place).digit
  match before * step {
    0 => {
      @repair_above(place, step)
      @write(place, step)
    }
    1 => {
      @repair_above(place, step)
      @carry(place, step)
    }
    2 => {
      @bump(place + 1, step)
      @repair_above(place, step)
      @write(place, step)
    }
    else => @write(place, before + step)
  }
}

fn PlainCounter.repair_above(edit self, place: Int, step: i8) {
  above = @get(place + 1)
  end = place + 1 + above.link
  if above.digit * step > 0 and @get(end).digit == 2 * step { @carry(end, step) }
}

fn PlainCounter.carry(edit self, place: Int, step: i8) {
  @write(place, 0)
  @bump(place + 1, step)
}

fn PlainCounter.bump(edit self, place: Int, step: i8) {
  before = @get(place).digit
  @write(place, before + step, if before == 0 { @get(place + 1).link + 1 } else { 0 })
}

fn PlainCounter.write(edit self, place: Int, after: Digit, link: Int = 0) {
  @record.push(Rewrite { place, before: @get(place).digit, after })
  @cells[place] = Cell { digit: after, link }
}

fn PlainCounter.get(self, place: Int) -> Cell { @cells.get(place) else Cell {} }

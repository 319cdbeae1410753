// Stores a prepared counter's digits and links, in lists that never grow. Every byte of them is
// written as they're made or copied, so no later write waits for the allocator or a page fault.

part proofs/start

import big
import ./pages { Cell, Digit, Place, page_size, word_size }
import ./store { Store, max_words }
import ./summaries {
  Group, Summarized, digit_in, group_base, group_in, group_size, group_worth, worth_from,
}

pub const max_places = 1 << 28

// Carries have this many places more. The digits' sizes, each times its place's worth, add up to
// less than 2^places at first. An update adds at most half of that, and a carry adds nothing, so
// it would take over 2^64 updates to carry past these.
const spare_places = 64

pub type FlatDigits {
  summarized: Summarized,

  // The place that each link leads to. The links themselves would all start as 0, and the allocator
  // can hand over a block of zeros without touching it.
  ends: List<u32>,
}
  claim @ends.size == @summarized.size()

// Its digits are the bits of the start's magnitude, with the start's sign.
pub fn FlatDigits.new(places: Size, start: big.Integer) -> FlatDigits {
  require places <= max_places
  proved require start.value().abs() < 1 << places
  claim result.is_sound() and result.total() == start.value()
  claim every place: Place {
    result.cell(place) == Cell { digit: signed_bit(start.value(), place) }
  }

  count = (places + spare_places).ceil_div(group_size)
  row = FlatDigits {
    summarized: Summarized.new(List.filled_by(count, number => bits_in_group(start, number))),
    ends: List.filled_by(count * group_size, place => u32(place)),
  }

  proof bits_make_worth(row, start.value(), 0)
  row
}

fn bits_in_group(start: big.Integer, number: Size) -> Group {
  claim every at in 0..group_size {
    result[at] == signed_bit(start.value(), number * group_size + at)
  }

  var group: Group = [0; group_size]
  for at in 0..group_size { group[at] = digit_for(start, number * group_size + at) }
  group
}

fn digit_for(start: big.Integer, place: Place) -> Digit {
  claim result == signed_bit(start.value(), place)

  proof big_power_is_shift(place)
  if not start.magnitude.has_bit(place) { 0 } else if start.negative { -1 } else { 1 }
}

// Returns -1, 0 or 1.
pub fn FlatDigits.sign(self) -> Int {
  claim result == @total().clamp(-1, 1)

  proof worth_is_the_rows(self, 0)
  @summarized.sign()
}

pub FlatDigits is Store {
  inline fn get(self, place: Place) -> Cell {
    end = @ends.get(place) else return Cell {}
    Cell { digit: @summarized.digit(place), link: Int(end) - place }
  }

  inline fn digit(self, place: Place) -> Digit { @summarized.digit(place) }

  fn set(edit self, place: Place, cell: Cell) {
    if place >= @ends.size or cell.link > @ends.size - place { out_of_places() }
    @ends[place] = u32(place + cell.link)
    @summarized.set(place, cell.digit)
  }

  fn width(self) -> Int { @summarized.width(@ends.size) }

  fn used_words(self, count: Place) -> Place {
    @summarized.width(min(count, @ends.size) * word_size).ceil_div(word_size)
  }

  fn used_page_numbers(self) -> List<Size> {
    var numbers = List<Size>(), count = @width().ceil_div(page_size)
    while count > 0 {
      decreases count

      numbers.push(count - 1)
      count = @summarized.width((count - 1) * page_size).ceil_div(page_size)
    }

    numbers
  }

  fn word_value(self, number: Place) -> i128 {
    proof word_is_two_groups(self, number)
    if number >= @ends.size.ceil_div(word_size) { return 0 }
    i128(@summarized.group_value(2 * number + 1)) * group_base + @summarized.group_value(2 * number)
  }

  spec fn cell(self, place: Int) -> Cell {
    opaque

    if not (0 <= place < @ends.size) { return Cell {} }
    Cell { digit: digit_in(@summarized.groups(), place), link: max(@ends[place] - place, 0) }
  }

  spec fn is_sound(self) -> Bool {
    opaque

    every place, end in @ends { end >= place }
  }
}

pub fn out_of_places() -> never { panic("carries stay within the spare places") }

// For claims: one bit of a number's magnitude, with the number's sign.
pub spec fn signed_bit(n: Int, place: Int) -> Digit {
  opaque

  require place >= 0

  if n.abs() / (1 << place) % 2 == 0 { 0 } else if n < 0 { -1 } else { 1 }
}

// Stores a prepared counter's digits and links, in lists that never grow. Every byte of them is
// written as they're made or copied, so no later write waits for the allocator or a page fault.

import arrays
import big
import ./pages { Cell, Digit, Place, page_size, word_size }
import ./store { Store }
import ./summaries { Group, Summarized, group_base, group_size }

pub const max_places = 1 << 28

// Carries have this many places more. The digits' sizes, each times its place's worth, add up to
// less than 2^places at first. An update adds at most half of that, and a carry adds nothing, so
// it would take over 2^64 updates to carry past these.
const spare_places = 64

pub type FlatDigits {
  digits: Summarized,

  // The place that each link leads to. The links themselves would all start as 0, and the allocator
  // can hand over a block of zeros without touching it.
  ends: List<u32>,
}

// Its digits are the bits of the start's magnitude, with the start's sign.
pub fn FlatDigits.new(places: Size, start: big.Integer) -> FlatDigits {
  require places <= max_places

  count = (places + spare_places).ceil_div(group_size)
  FlatDigits {
    digits: Summarized.new(List.filled_by(count, number => bits_in_group(start, number))),
    ends: List.filled_by(count * group_size, place => u32(place)),
  }
}

fn bits_in_group(start: big.Integer, number: Size) -> Group {
  one: Digit = if start.negative { -1 } else { 1 }
  arrays.filled_by(at => if start.magnitude.has_bit(number * group_size + at) { one } else { 0 })
}

// Returns -1, 0 or 1.
pub fn FlatDigits.sign(self) -> Int { @digits.sign() }

pub FlatDigits is Store {
  inline fn get(self, place: Place) -> Cell {
    end = @ends.get(place) else return Cell {}
    Cell { digit: @digits.digit(place), link: Int(end) - place }
  }

  inline fn digit(self, place: Place) -> Digit { @digits.digit(place) }

  fn set(edit self, place: Place, cell: Cell) {
    if place >= @ends.size or cell.link > @ends.size - place { out_of_places() }
    @ends[place] = u32(place + cell.link)
    @digits.set(place, cell.digit)
  }

  fn width(self) -> Int { @digits.width(@ends.size) }

  fn used_words(self, count: Place) -> Place {
    @digits.width(min(count, @ends.size) * word_size).ceil_div(word_size)
  }

  fn used_page_numbers(self) -> List<Size> {
    var numbers = List<Size>(), count = @width().ceil_div(page_size)
    while count > 0 {
      decreases count

      numbers.push(count - 1)
      count = @digits.width((count - 1) * page_size).ceil_div(page_size)
    }

    numbers
  }

  fn word_value(self, number: Place) -> i128 {
    if number >= @ends.size.ceil_div(word_size) { return 0 }
    i128(@digits.group_value(2 * number + 1)) * group_base + @digits.group_value(2 * number)
  }

  spec fn cell(self, place: Int) -> Cell {
    opaque

    if not (0 <= place < @ends.size) { return Cell {} }
    Cell { digit: @digits.digit(place), link: max(@ends[place] - place, 0) }
  }

  spec fn is_sound(self) -> Bool { @ends.size == @digits.size() }
}

pub fn out_of_places() -> never { panic("carries stay within the spare places") }

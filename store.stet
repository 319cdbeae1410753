// Says what a counter needs of whatever stores its digits, so that the code that updates and reads
// them, and its proofs, can serve more than one way of storing them.

part proofs/worth

import ./pages { Cell, Digit, Place, page_size, word_size, words_per_page }

// It takes this many words or pages to hold every place that an Int can number.
pub const max_words = 1 << 57
pub const max_pages = max_words / words_per_page

// Has a cell for every place, which is blank until it's set. A "row" is always one whole store.
pub trait Store {
  // For claims: what's stored for a place.
  spec cell(self, place: Int) -> Cell

  // For claims: whether all that's kept beside the cells agrees with them.
  spec is_sound(self) -> Bool

  get(self, place: Place) -> Cell uses nothing
    proved require @is_sound()
    claim result == @cell(place)

  // Does what `get` does, but never has to look up a link.
  digit(self, place: Place) -> Digit uses nothing
    claim result == @cell(place).digit

  set(edit self, place: Place, cell: Cell) uses nothing
    proved require @is_sound()
    claim @is_sound()
    claim @cell(place) == cell
    claim every other: Place { other == place or @cell(other) == (old self).cell(other) }

  // Returns one more than the highest place whose digit isn't 0, or 0 if there's no such place.
  width(self) -> Int uses nothing
    proved require @is_sound()
    claim result == 0 or (result > 0 and @cell(result - 1).digit != 0)
    claim every place: Place {
      if place >= result { @cell(place).digit == 0 }
    }

  // Takes the lowest `count` words, drops those at the top that are all 0, and returns how many
  // remain.
  used_words(self, count: Place) -> Place uses nothing
    require count <= max_words
    proved require @is_sound()
    claim result <= count
    claim result == 0 or not @is_blank((result - 1) * word_size, result * word_size)
    claim @is_blank(result * word_size, count * word_size)

  // Returns the numbers of the pages that have a digit other than 0, highest first.
  used_page_numbers(self) -> List<Size> uses nothing
    proved require @is_sound()
    claim @has_no_other_pages(result, 0)

  // Returns the number that one word's digits make by themselves.
  word_value(self, number: Place) -> i128 uses nothing
    proved require @is_sound()
    claim result
      == if number < max_words { @worth(number * word_size, (number + 1) * word_size) } else { 0 }
    claim -(1 << 66) < result < 1 << 66
}

// The claims above are written in terms of these definitions, which are never compiled.

// Whether every digit in start..end is 0.
pub spec fn Store.is_blank(self, start: Int, end: Int) -> Bool {
  every place: Place {
    if start <= place < end { @cell(place).digit == 0 }
  }
}

// Whether the list, highest first, has every page from `lowest` up that has a digit other than 0.
pub spec fn Store.has_no_other_pages(self, numbers: [Size], lowest: Int) -> Bool {
  (every at, number in numbers {
    lowest <= number < max_pages and every earlier in 0..at { numbers[earlier] > number }
  })
    and every place: Place {
      if place / page_size >= lowest and @cell(place).digit != 0 { numbers.has(place / page_size) }
    }
}

// The number that the digits in start..end make by themselves.
pub spec fn Store.worth(self, start: Int, end: Int) -> Int {
  decreases end - start

  if start >= end { 0 } else { @cell(start).digit + 2 * @worth(start + 1, end) }
}

// The number that all the digits make.
pub spec fn Store.total(self) -> Int {
  opaque

  @worth(0, max_words * word_size)
}

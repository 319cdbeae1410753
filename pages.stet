// Stores the digits and links of 4,096 neighboring places, in a byte each.

part proofs/bits

import masks

pub const page_size = 4096

// Digits are read a word at a time, which is as many places as a limb of a big integer has.
pub const word_size = 64
pub const words_per_page = page_size / word_size

// A page grows by this many places at a time.
const growth = 128

// With short links, an update needs no more places than this, counting from its own. A page keeps
// that many above each place that's set, so that the next update there finds them.
pub const headroom = 20

pub type Place = Int where it >= 0
pub type Digit = i8 where -2 <= it <= 2
pub type Slot = Int where 0 <= it < page_size
pub type Word = Int where 0 <= it < words_per_page

// What's kept for one place. The link is a distance to a higher place (see counters.stet).
pub data Cell { digit: Digit = 0, link: Place = 0 }

// A cell in one byte, as 32 times its digit, plus its link or `long_link`.
pub type Code = i8 where -64 <= it < 96

// Links this long are rare. They're kept apart, and their codes have this number in their place.
pub const long_link = 31
pub type LinkBits = Int where 0 <= it <= long_link

pub inline fn digit_of(code: Code) -> Digit { code >> 5 }
pub inline fn link_of(code: Code) -> LinkBits { Int(code & 31) }
pub inline fn code_of(digit: Digit, link: LinkBits = 0) -> Code { i8(32 * Int(digit) + link) }

// Returns the link, if it's less than 16.
pub inline fn short_link(code: Code) -> Int? {
  if (code & 16) == 0 { Int(code & 15) } else { none }
}

// Returns how much a write adds to its page's weight.
pub inline fn weight_gain(before: Digit, change: i8) -> Int {
  Int(change) * (2 * Int(before) + Int(change))
}

pub type Page {
  // The places past the end are blank.
  pub codes: List<Code> = [],

  // The sum of the digits' squares, which is 0 only if they all are. It's cheaper to keep up than a
  // count, since a step changes it by `2 * digit * step + 1` whatever the digit is.
  weight: Int = 0,

  long_links: Box<[Box<[Place; word_size]>?; words_per_page]>? = none,
}

pub fn Page.new() -> Page {
  claim result.is_sound()

  Page {}
}

// Returns whether any digit isn't 0.
pub inline fn Page.is_used(self) -> Bool { @weight != 0 }

pub inline fn Page.add_weight(edit self, gain: Int) {
  proved require 0 <= @weight + gain <= 4 * page_size

  @weight = @weight.checked_add(gain) else never
}

pub inline fn Page.get(self, slot: Slot) -> Cell {
  proved require @is_sound()
  claim result == @cell(slot)

  code = @codes.get(slot) else return Cell {}
  link = link_of(code)
  Cell { digit: digit_of(code), link: if link < long_link { link } else { @long_link_at(slot) } }
}

pub inline fn Page.digit(self, slot: Slot) -> Digit {
  claim result == @cell(slot).digit

  if @codes.get(slot) is some(code) { digit_of(code) } else { 0 }
}

pub inline fn Page.set(edit self, slot: Slot, cell: Cell) {
  proved require @is_sound()
  claim @is_sound()
  claim @cell(slot) == cell
  claim every other: Slot { other == slot or @cell(other) == (old self).cell(other) }

  needed = min(slot + headroom, page_size)
  if needed > @codes.size { @grow_to(needed) }
  if cell.link >= long_link { @set_long_link(slot, cell.link) }
  before = digit_of(@codes[slot])
  @add_weight(weight_gain(before, cell.digit - before))
  @codes[slot] = code_of(cell.digit, min(cell.link, long_link))
}

// Looks at the lowest `count` words. Returns one more than the highest slot there whose digit isn't
// 0, or 0 if there's no such slot.
pub simd fn Page.width(self, count: Size) -> Size {
  proved require @is_sound()
  claim result <= min(count * word_size, page_size)
  claim result == 0 or @cell(result - 1).digit != 0
  claim every slot: Slot {
    if result <= slot < count * word_size { @cell(slot).digit == 0 }
  }

  proof used_page_has_a_digit(self)  // So a page with no weight needs no search.
  if not @is_used() { return 0 }
  for word in reverse 0..min(count, @codes.size / word_size) {
    invariant every slot: Slot {
      if word * word_size <= slot < count * word_size { @cell(slot).digit == 0 }
    }

    codes = @codes[word * word_size..(word + 1) * word_size]
    used = masks.bitmask_x64(k => u8.wrap(codes[k]) >= 32)
    proof highest_bit(used)

    if used != 0 { return word * word_size + used.bit_width() }
  }

  0
}

// Returns the number that one word's digits make by themselves.
pub simd fn Page.word_value(self, word: Word) -> i128 {
  spec start = word * word_size

  proved require @is_sound()
  claim result == @worth(start, start + word_size)

  codes = @codes.slice(word * word_size, (word + 1) * word_size) else {
    proof masks_make_worth(self, start, start + word_size, 0, 0, 0)
    return 0
  }

  // A digit's three bits are worth 1, 2 and -4.
  ones = masks.bitmask_x64(k => (codes[k] & 32) != 0)
  twos = masks.bitmask_x64(k => (codes[k] & 64) != 0)
  signs = masks.bitmask_x64(k => codes[k] < 0)
  proof masks_make_worth(self, start, start + word_size, ones, twos, signs)
  i128(ones) + 2 * i128(twos) - 4 * i128(signs)
}

// The first block is only as large as it has to be, to keep small and sparse counters small. The
// second has room for the whole page, so growing never copies more than one page.
fn Page.grow_to(edit self, needed: Size) {
  require @codes.size < needed <= page_size
  proved require @is_sound()
  claim @is_sound() and @codes.size >= needed
  claim every slot: Slot { @cell(slot) == (old self).cell(slot) }

  size = needed.round_up(growth)
  @codes.reserve_exact(if @codes.is_empty() { size } else { page_size - @codes.size })
  @codes.grow_to(size, 0)
}

fn Page.long_link_at(self, slot: Slot) -> Place {
  proved require @has_link_apart(slot)

  words = @long_links else never
  links = words.value[slot / word_size] else never
  links.value[slot % word_size]
}

fn Page.set_long_link(edit self, slot: Slot, link: Place) {
  claim @has_link_apart(slot) and @link_apart(slot) == link
  claim every other: Slot {
    if other != slot and (old self).has_link_apart(other) {
      @has_link_apart(other) and @link_apart(other) == (old self).link_apart(other)
    }
  }

  if @long_links is none { @long_links = Box.of([none; words_per_page]) }
  edit words = @long_links else never
  edit word = words.value[slot / word_size]
  if word is none { word = Box.of([0; word_size]) }
  edit links = word else never
  links.value[slot % word_size] = link
}

// For claims: whether the size and the weight are as they should be, and each long link is stored.
pub spec fn Page.is_sound(self) -> Bool {
  opaque

  @codes.size <= page_size
    and @codes.size % growth == 0
    and @weight == weight_of(@codes)
    and every slot in 0..@codes.size {
      if (@codes[slot] & 31) == long_link { @link_apart(slot) >= long_link }
    }
}

// For claims: the sum of the digits' squares.
pub spec fn weight_of(codes: [Code]) -> Int {
  claim 0 <= result <= 4 * codes.size

  codes.sum(code => square(code >> 5))
}

spec fn square(digit: Int) -> Int {
  if digit == 0 { 0 } else if digit.abs() == 1 { 1 } else { 4 }
}

spec fn Page.has_link_apart(self, slot: Slot) -> Bool {
  @long_links is some(words) and words.value[slot / word_size] is not none
}

// For claims: the number that the digits in start..end make by themselves.
pub spec fn Page.worth(self, start: Int, end: Int) -> Int {
  require 0 <= start, end <= page_size
  decreases end - start

  if start >= end { 0 } else { @cell(start).digit + 2 * @worth(start + 1, end) }
}

// For claims: what's stored for a slot.
pub spec fn Page.cell(self, slot: Slot) -> Cell {
  code = @codes.get(slot) else return Cell {}
  Cell {
    digit: code >> 5,
    link: if (code & 31) < long_link { code & 31 } else { @link_apart(slot) },
  }
}

spec fn Page.link_apart(self, slot: Slot) -> Place {
  words = @long_links else return 0
  links = words.value[slot / word_size] else return 0
  links.value[slot % word_size]
}

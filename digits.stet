// Stores a counter's digits, in a tree like a processor's page table.
//
// A list would be simpler, but growing one copies every digit, and reaching a distant place fills
// the whole gap with zeros. Either would spoil a deadline just as a long carry does. Here, a write
// visits a few nodes on each level at most, and no digit is ever moved.

part proofs/worth

// A page has 64 places, and a table has 64 children.
const bits_per_level = 6
pub const page_size = 64

// It takes this many pages to hold every place that an Int can number, and this many levels of
// tables to reach them.
pub const max_pages = 1 << 57
const max_height = 10

pub type Place = Int where it >= 0
pub type Digit = i8 where -2 <= it <= 2

// What's kept for one place. The link is a distance to a higher place (see counters.stet).
pub data Cell { digit: Digit = 0, link: Place = 0 }

type Slot = Int where 0 <= it < 64
type Height = Int where 0 <= it <= max_height

type Page {
  digits: [Digit; page_size] = [0; page_size],
  links: [Place; page_size] = [0; page_size],
  used: u64 = 0,  // A bit for each digit that isn't 0.
}
  claim every at in 0..page_size { has_bit(@used, at) == (@digits[at] != 0) }

type Table {
  children: [Node; 64] = [:absent; 64],
  used: u64 = 0,  // A bit for each child that has a digit other than 0.
}
  claim every slot in 0..64 { has_bit(@used, slot) == @children[slot].is_used() }

// A node of height 0 is a page, and any other is a table. An absent one has only blank cells.
type Node = absent | page(Box<Page>) | table(Box<Table>)

// Has a cell for every place, which is blank until it's set. An update mostly stays on one page, so
// that page is kept open, outside the tree, where it's reached without a walk.
pub type Digits { open: Box<Page>, open_number: Place, root: Node, height: Height }
  claim @open_number < pages_under(@height)

pub fn Digits.new() -> Digits {
  claim every place: Place { result.cell(place) == Cell {} }
  claim result.total() == 0

  blank = Digits { open: Box.of(Page {}), open_number: 0, root: :absent, height: 0 }
  proof zeros_are_worthless(blank, 0, max_pages * page_size)
  blank
}

pub inline fn Digits.get(self, place: Place) -> Cell {
  claim result == @cell(place)

  page = @page(place >> bits_per_level) else return Cell {}
  Cell { digit: page.digits[place & 63], link: page.links[place & 63] }
}

pub inline fn Digits.set(edit self, place: Place, cell: Cell) {
  claim @cell(place) == cell
  claim every other: Place { other == place or @cell(other) == (old self).cell(other) }
  claim @total() == (old self).total() + (cell.digit - (old self).cell(place).digit) * (1 << place)

  @open_at(place)
  @open.set(place & 63, cell)
  proof one_digit_changed(old self, self, place, 0, max_pages * page_size)
}

// Makes the places around this one quick to reach. It changes no cell.
pub inline fn Digits.open_at(edit self, place: Place) {
  claim @open_number == place / page_size
  claim every other: Place { @cell(other) == (old self).cell(other) }
  claim @total() == (old self).total()

  number = place >> bits_per_level
  if number != @open_number { @turn_to(number) }
  proof one_digit_changed(old self, self, place, 0, max_pages * page_size)
}

// Returns one more than the highest place whose digit isn't 0, or 0 if there's no such place.
pub fn Digits.width(self) -> Int {
  number = @used_pages(max_pages) - 1
  if number < 0 { return 0 }
  page = @page(number) else panic("a used page is there")
  (number * page_size).checked_add(page.used.bit_width()) else panic("the highest place is blank")
}

// Takes the lowest `count` pages, drops those at the top that are all 0, and returns how many
// remain.
pub fn Digits.used_pages(self, count: Place) -> Place {
  claim result <= count
  claim every place: Place {
    if result <= place / page_size < count { @cell(place).digit == 0 }
  }

  in_tree = @root.used_pages(@height, min(count, pages_under(@height)))
  if @open.used != 0 and in_tree <= @open_number < count { @open_number + 1 } else { in_tree }
}

// Returns the numbers of the pages that have a digit other than 0, highest first.
pub fn Digits.used_page_numbers(self) -> List<Place> {
  claim @has_no_other_pages(result, 0)

  var numbers = List<Place>(), count = @used_pages(max_pages)
  while count > 0 {
    decreases count

    numbers.push(count - 1)
    count = @used_pages(count - 1)
  }

  numbers
}

// Returns the number that one page's digits make by themselves.
pub fn Digits.page_value(self, number: Place) -> i128 {
  claim result == @worth(number * page_size, (number + 1) * page_size)
  claim -(1 << 65) < result < 1 << 65

  proof worth_is_bounded(self, number * page_size, (number + 1) * page_size)
  page = @page(number) else {
    proof zeros_are_worthless(self, number * page_size, (number + 1) * page_size)
    return 0
  }

  var value: i128 = 0
  for at, digit in reverse page.digits {
    invariant value == @worth(number * page_size + at, (number + 1) * page_size)

    value = 2 * value + digit
  }

  value
}

fn pages_under(height: Height) -> Int { 1 << (bits_per_level * height) }

// Returns which child of a table has a page, and the page's number within that child.
inline fn locate(height: Height, number: Place) -> (Slot, Place) {
  require height > 0, number < pages_under(height)
  claim result.0 == number / pages_under(height - 1)
  claim result.1 == number % pages_under(height - 1)

  shift = bits_per_level * (height - 1)
  (number >> shift, number & ((1 << shift) - 1))
}

inline fn Page.set(edit self, at: Slot, cell: Cell) {
  claim @digits[at] == cell.digit and @links[at] == cell.link
  claim every other in 0..page_size {
    other == at or (@digits[other] == old @digits[other] and @links[other] == old @links[other])
  }

  @digits[at] = cell.digit
  @links[at] = cell.link
  @used = with_bit(@used, at, cell.digit != 0)
}

inline fn Digits.page(self, number: Place) -> read Page? {
  claim if result is some(page) { page == @contents(number) } else { @contents(number) == Page {} }

  if number == @open_number { return @open.value }
  if number >= pages_under(@height) { return none }
  var node: read Node = @root, height = @height, within = number
  while height > 0 {
    invariant 0 <= within < pages_under(height)
    invariant node.contents(height, within) == @contents(number)

    :table(table) = node else return none
    (slot, rest) = locate(height, within)
    (node, height, within) = (table.children[slot], height - 1, rest)
  }

  :page(page) = node else return none
  page.value
}

// Opens another page, and puts the one that was open back in the tree.
fn Digits.turn_to(edit self, number: Place) {
  require number != @open_number, number < pages_under(max_height)
  claim @open_number == number
  claim every other: Place { @contents(other) == (old self).contents(other) }

  while number >= pages_under(@height) {
    decreases max_height - @height

    @add_level()
  }

  next = match take @root.exchange(@height, number, :absent) {
    :page(page) => page
    else => Box.of(Page {})
  }

  _ = @root.exchange(@height, @open_number, :page(replace(edit @open, next)))
  @open_number = number
}

fn Digits.add_level(edit self) {
  require @height < max_height
  claim @height == old @height + 1 and @open_number == old @open_number
  claim every number: Place { @contents(number) == (old self).contents(number) }

  var table = Box.of(Table {})
  table.used = with_bit(0, 0, @root.is_used())
  swap(edit table.children[0], edit @root)
  @root = :table(table)
  @height += 1
}

// Puts a node at the bottom of the tree, and returns the one that was there.
fn Node.exchange(edit self, height: Height, number: Place, take leaf: Node) -> Node {
  require number < pages_under(height)
  claim result.contents(0, 0) == (old self).contents(height, number)
  claim @contents(height, number) == (old leaf).contents(0, 0)
  claim every other in 0..pages_under(height) {
    other == number or @contents(height, other) == (old self).contents(height, other)
  }

  decreases height

  if height == 0 { return replace(edit self, leaf) }
  if self is not :table(_) { self = :table(Box.of(Table {})) }
  :table(table) = edit self else never
  (slot, rest) = locate(height, number)
  previous = table.children[slot].exchange(height - 1, rest, leaf)
  table.used = with_bit(table.used, slot, table.children[slot].is_used())
  previous
}

fn Node.is_used(self) -> Bool {
  match self {
    :absent => false
    :page(page) => page.used != 0
    :table(table) => table.used != 0
  }
}

// The pages are counted from this node's first. Only the child that `count` ends in can be searched
// in vain, so this follows at most two paths down.
fn Node.used_pages(self, height: Height, count: Place) -> Place {
  require count <= pages_under(height)
  claim result <= count
  claim every number in result..count { @contents(height, number).used == 0 }
  decreases height

  if count == 0 { return 0 }
  if height == 0 { return Int(self is :page(page) and page.used != 0) }
  :table(table) = self else return 0
  span = pages_under(height - 1)
  var left = table.used & (u64.max_value() >> (63 - locate(height, count - 1).0))
  while left != 0 {
    invariant every slot in 0..64 {
      if has_bit(left, slot) { slot * span < count }
    }

    invariant every number in 0..count {
      has_bit(left, number / span) or @contents(height, number).used == 0
    }

    decreases left

    slot = left.bit_width() - 1
    first = slot * span
    found = table.children[slot].used_pages(height - 1, min(count - first, span))
    if found > 0 { return first + found }
    left = with_bit(left, slot, false)
  }

  0
}

fn with_bit(bits: u64, at: Slot, is_set: Bool) -> u64 {
  claim every other in 0..64 {
    has_bit(result, other) == if other == at { is_set } else { has_bit(bits, other) }
  }

  (bits & ~(u64(1) << at)) | (u64(Int(is_set)) << at)
}

// The claims above are written in terms of these definitions, which are never compiled.

pub spec fn Digits.cell(self, place: Int) -> Cell {
  opaque

  if place < 0 { return Cell {} }
  page = @contents(place / page_size)
  Cell { digit: page.digits[place % page_size], link: page.links[place % page_size] }
}

// Whether the list, highest first, has every page from `lowest` up that has a digit other than 0.
pub spec fn Digits.has_no_other_pages(self, numbers: [Place], lowest: Int) -> Bool {
  (every at, number in numbers {
    lowest <= number < max_pages and every earlier in 0..at { numbers[earlier] > number }
  })
    and every place: Place {
      if place / page_size >= lowest and @cell(place).digit != 0 { numbers.has(place / page_size) }
    }
}

// The number that the digits in start..end make by themselves.
pub spec fn Digits.worth(self, start: Int, end: Int) -> Int {
  decreases end - start

  if start >= end { 0 } else { @cell(start).digit + 2 * @worth(start + 1, end) }
}

// The number that all the digits make.
pub spec fn Digits.total(self) -> Int {
  opaque

  @worth(0, max_pages * page_size)
}

spec fn Digits.contents(self, number: Int) -> Page {
  if number == @open_number { @open.value } else { @root.contents(@height, number) }
}

spec fn Node.contents(self, height: Height, number: Int) -> Page {
  claim if not @is_used() { result.used == 0 }
  decreases height

  if not (0 <= number < pages_under(height)) { return Page {} }
  if height == 0 {
    return if self is :page(page) { page.value } else { Page {} }
  }

  :table(table) = self else return Page {}
  span = pages_under(height - 1)
  table.children[number / span].contents(height - 1, number % span)
}

// Stores a counter's digits, in a tree like a processor's page table.
//
// A list would be simpler, but growing one copies every digit, and reaching a distant place fills
// the whole gap with zeros. Either would spoil a deadline just as a long carry does. Here, a write
// visits a few nodes on each level at most.

part proofs/paged, proofs/region

import ./pages { Cell, Digit, Page, Place, page_size, word_size, words_per_page }
import ./store { Store, max_pages, max_words, zeros_are_worthless }

// A shelf has 64 pages, and a table has 64 children. A region is the pages under a table of
// shelves.
const bits_per_level = 6
const pages_per_region = 64 * 64

// It takes this many levels of tables to reach every place that an Int can number.
const max_height = 8

type Slot = Int where 0 <= it < 64
type Height = Int where 0 <= it <= max_height
type PageNumber = Int where 0 <= it < max_pages

type Shelf {
  pages: [Page; 64] = [Page.new(); 64],
  used: u64 = 0,  // A bit for each page that has a digit other than 0.
}

type Table {
  children: [Node; 64] = [:absent; 64],
  used: u64 = 0,  // A bit for each child that has a digit other than 0.
}

// A node of height 0 is a shelf, and any other is a table. An absent one has only blank cells.
type Node = absent | shelf(Box<Shelf>) | table(Box<Table>)

// Has a cell for every place, which is blank until it's set. Two parts are kept outside the tree,
// where they're reached without a walk: the first page, which is all that a small counter needs,
// and the region that was last written to, which is said to be open.
pub type Digits { first: Page, open: Node, open_number: Size, root: Node, height: Height }
  claim @height > 0 and @open_number * pages_per_region < pages_under(@height)

pub fn Digits.new() -> Digits {
  claim every place: Place { result.cell(place) == Cell {} }
  claim result.is_sound() and result.total() == 0

  blank = Digits { first: Page.new(), open: :absent, open_number: 0, root: :absent, height: 1 }
  proof zeros_are_worthless(blank, 0, max_words * word_size)
  blank
}

pub Digits is Store {
  inline fn get(self, place: Place) -> Cell {
    page = @page(place / page_size) else return Cell {}
    page.get(place % page_size)
  }

  inline fn digit(self, place: Place) -> Digit {
    page = @page(place / page_size) else return 0
    page.digit(place % page_size)
  }

  fn set(edit self, place: Place, cell: Cell) {
    number = place / page_size
    if number == 0 {
      @first.set(place, cell)
    } else {
      if number / pages_per_region != @open_number { @turn_to(number / pages_per_region) }
      @open.set(number % pages_per_region, place % page_size, cell)
    }
  }

  fn width(self) -> Int {
    number = @used_pages(max_pages) - 1
    if number < 0 { return 0 }
    page = @page(number) else never
    proof pages.used_page_has_a_digit(page)
    (number * page_size).checked_add(page.width(words_per_page))
      else panic("the highest place is blank")
  }

  fn used_words(self, count: Place) -> Place {
    // Only the page that `count` ends in can be searched in vain, so this goes around at most
    // twice.
    var left = count
    while left > 0 {
      invariant left <= count and @is_blank(left * word_size, count * word_size)
      decreases left

      number = (left - 1) / words_per_page
      start = number * words_per_page
      found = if @page(number) is some(page) { page.width(left - start) } else { 0 }
      prove @is_blank(number * page_size + found, left * word_size)
      prove found == 0 or @cell(number * page_size + found - 1).digit != 0
      if found > 0 { return start + found.ceil_div(word_size) }
      left = @used_pages(number) * words_per_page
    }

    0
  }

  fn used_page_numbers(self) -> List<Size> {
    var numbers = List<Size>(), count = @used_pages(max_pages)
    while count > 0 {
      decreases count

      numbers.push(count - 1)
      count = @used_pages(count - 1)
    }

    numbers
  }

  fn word_value(self, number: Place) -> i128 {
    spec start = number * word_size

    if number >= max_words { return 0 }
    page = @page(number / words_per_page) else {
      proof zeros_are_worthless(self, start, start + word_size)
      return 0
    }

    proof worth_on_one_page(
      self,
      number / words_per_page,
      start % page_size,
      start % page_size + word_size,
    )
    page.word_value(number % words_per_page)
  }

  spec fn cell(self, place: Int) -> Cell {
    opaque

    if not (0 <= place <= Int.max_value()) { return Cell {} }
    @contents(place / page_size).cell(place % page_size)
  }

  // Whether every page's weight and every `used` bit is right, which the searches rely on.
  spec fn is_sound(self) -> Bool {
    @first.is_sound() and @open.is_sound(1) and @root.is_sound(@height) and @has_no_hidden_digits()
  }
}

// Returns the page that has this place, if it's quick to reach and writing to it needs no change
// above it. If the caller leaves any page but the first blank, it has to call `mark_blank`.
pub fn Digits.ready_page(self, place: Size) -> edit Page? {
  if place < page_size { return @first }
  number = place / page_size
  if number / pages_per_region != @open_number { return none }
  :table(region) = edit @open else return none
  :shelf(shelf) = edit region.children[number / 64 % 64] else return none
  if shelf.pages[number % 64].is_used() { shelf.pages[number % 64] } else { none }
}

// Notes that a page from `ready_page` has no digits left.
pub fn Digits.mark_blank(edit self, place: Size) {
  spec page = place / page_size

  proved require page > 0 and @is_open(page) and not @open_page(page).is_used()
  claim @differs_only_at(old self, page) and @is_marked(page)
  claim identical(@open_page(page), (old self).open_page(page))

  number = place / page_size
  edit region = @open.as_table()
  edit shelf = region.children[number / 64 % 64].as_shelf()
  shelf.used = with_bit(shelf.used, number % 64, false)
  is_used = shelf.used != 0
  region.used = with_bit(region.used, number / 64 % 64, is_used)
}

fn pages_under(height: Height) -> Int { 64 << (bits_per_level * height) }

// Returns which child of a table has a page, and the page's number within that child.
inline fn locate(height: Height, number: Place) -> (Slot, Place) {
  require height > 0, number < pages_under(height)
  claim result.0 == number / pages_under(height - 1)
  claim result.1 == number % pages_under(height - 1)

  shift = bits_per_level * height
  (number >> shift, number & ((1 << shift) - 1))
}

inline fn Digits.page(self, number: PageNumber) -> read Page? {
  claim identical(if result is some(page) { page } else { Page.new() }, @contents(number))

  if number == 0 { return @first }
  if number / pages_per_region != @open_number { return @closed_page(number) }
  :table(region) = @open else return none
  :shelf(shelf) = region.children[number / 64 % 64] else return none
  shelf.pages[number % 64]
}

fn Digits.closed_page(self, number: PageNumber) -> read Page? {
  claim identical(
    if result is some(page) { page } else { Page.new() },
    @root.contents(@height, number),
  )

  if number >= pages_under(@height) { return none }
  var node: read Node = @root, height = @height, within = number
  while height > 0 {
    // Each step down still leads to the same page.
    invariant identical(node.contents(height, within), @root.contents(@height, number))

    :table(table) = node else return none
    (slot, rest) = locate(height, within)
    (node, height, within) = (table.children[slot], height - 1, rest)
  }

  :shelf(shelf) = node else return none
  shelf.pages[within]
}

// Does for pages what `used_words` does for words.
fn Digits.used_pages(self, count: Size) -> Size {
  proved require @is_sound()
  claim result <= count and (result == 0 or @contents(result - 1).is_used())
  claim @is_blank(result * page_size, count * page_size)

  start = @open_number * pages_per_region
  in_open = @open.used_pages(1, (count - start).clamp(0, pages_per_region))
  in_tree = @root.used_pages(@height, min(count, pages_under(@height)))
  used = max(if in_open > 0 { start + in_open } else { min(count, Int(@first.is_used())) }, in_tree)
  prove @is_blank(used * page_size, count * page_size) by {
    unused_pages_are_blank(self, used, count)
  }

  used
}

// Opens another region, and puts the one that was open back in the tree.
fn Digits.turn_to(edit self, number: Size) {
  require number != @open_number, number < max_pages / pages_per_region
  proved require @is_sound()
  claim @is_sound() and @open_number == number
  claim every other: Place { identical(@contents(other), (old self).contents(other)) }

  while number * pages_per_region >= pages_under(@height) {
    invariant @is_sound()
    decreases max_height - @height

    @add_level()
  }

  next = @root.exchange(@height, number * pages_per_region, :absent)
  _ = @root.exchange(@height, @open_number * pages_per_region, replace(edit @open, next))
  @open_number = number
}

fn Digits.add_level(edit self) {
  require @height < max_height
  proved require @is_sound()
  claim @is_sound()
  claim @height == old @height + 1 and @open_number == old @open_number
  claim every number: Place { identical(@contents(number), (old self).contents(number)) }

  if @root is not :absent {
    var table = Box.of(Table {})
    table.used = with_bit(0, 0, @root.is_used())
    swap(edit table.children[0], edit @root)
    @root = :table(table)
  }

  @height += 1
}

// Puts a region in the tree, given its first page's number, and returns the one that was there.
fn Node.exchange(edit self, height: Height, number: Place, take region: Node) -> Node {
  require height > 0, number < pages_under(height), number % pages_per_region == 0
  proved require @is_sound(height) and region.is_sound(1)
  claim @is_sound(height) and result.is_sound(1)
  claim every at in 0..pages_per_region {
    identical(result.contents(1, at), (old self).contents(height, number + at))
  }

  claim every other in 0..pages_under(height) {
    identical(
      @contents(height, other),
      if number <= other < number + pages_per_region {
        (old region).contents(1, other - number)
      } else {
        (old self).contents(height, other)
      },
    )
  }

  decreases height

  if height == 1 { return replace(edit self, region) }
  if self is :absent and region is :absent { return :absent }
  edit table = @as_table()
  (slot, rest) = locate(height, number)
  previous = table.children[slot].exchange(height - 1, rest, region)
  table.used = with_bit(table.used, slot, table.children[slot].is_used())
  previous
}

// Sets a cell in a region.
inline fn Node.set(edit self, number: Size, slot: pages.Slot, cell: Cell) {
  require number < pages_per_region
  proved require @is_sound(1)
  claim @is_sound(1)
  claim @contents(1, number).cell(slot) == cell
  claim every at: pages.Slot {
    at == slot or @contents(1, number).cell(at) == (old self).contents(1, number).cell(at)
  }

  claim every other in 0..pages_per_region {
    other == number or identical(@contents(1, other), (old self).contents(1, other))
  }

  edit region = @as_table()
  prove region.is_sound_region()
  prove region.children[number / 64].is_sound(0)
  proof shelf_is_sound(region.children[number / 64])  // This goes down to the shelf.
  spec before = region
  edit shelf = region.children[number / 64].as_shelf()
  prove shelf.is_sound()  // It's either new, or a child of a sound region.
  shelf.set(number % 64, slot, cell)
  is_used = shelf.used != 0
  region.used = with_bit(region.used, number / 64, is_used)
  proof shelf_is_sound(region.children[number / 64])  // And this comes back up.
  proof region_is_sound(self)
  prove every other in 0..pages_per_region {
    identical(@contents(1, other), region.page(other))
      and identical((old self).contents(1, other), before.page(other))
  }
}

inline fn Shelf.set(edit self, number: Slot, slot: pages.Slot, cell: Cell) {
  proved require @is_sound()
  claim @is_sound()
  claim @pages[number].cell(slot) == cell
  claim every at: pages.Slot {
    at == slot or @pages[number].cell(at) == (old self).pages[number].cell(at)
  }

  claim every other: Slot {
    other == number or identical(@pages[other], old @pages[other])
  }

  @pages[number].set(slot, cell)
  @used = with_bit(@used, number, @pages[number].is_used())
}

inline fn Node.as_table(edit self) -> edit Table {
  if self is not :table(_) { self = :table(Box.of(Table {})) }
  :table(table) = edit self else never
  table.value
}

inline fn Node.as_shelf(edit self) -> edit Shelf {
  if self is not :shelf(_) { self = :shelf(Box.of(Shelf {})) }
  :shelf(shelf) = edit self else never
  shelf.value
}

fn Node.is_used(self) -> Bool {
  match self {
    :absent => false
    :shelf(shelf) => shelf.used != 0
    :table(table) => table.used != 0
  }
}

// The pages are counted from this node's first. Only the child that `count` ends in can be searched
// in vain, so this follows at most two paths down.
fn Node.used_pages(self, height: Height, count: Place) -> Place {
  require count <= pages_under(height)
  proved require @is_sound(height)
  claim result <= count and (result == 0 or @contents(height, result - 1).is_used())
  claim every number in result..count { not @contents(height, number).is_used() }
  decreases height

  if count == 0 { return 0 }
  if height == 0 {
    proof if self is :shelf(shelf) { pages.highest_bit(bits_through(shelf.used, count - 1)) }
    return if self is :shelf(shelf) { bits_through(shelf.used, count - 1).bit_width() } else { 0 }
  }

  :table(table) = self else return 0
  span = pages_under(height - 1)
  var left = bits_through(table.used, locate(height, count - 1).0)
  while left != 0 {
    invariant every slot in 0..64 {
      if has_bit(left, slot) { slot * span < count }
    }

    invariant every number in 0..count {
      has_bit(left, number / span) or not @contents(height, number).is_used()
    }

    decreases left

    slot = left.bit_width() - 1
    proof pages.highest_bit(left)
    first = slot * span
    found = table.children[slot].used_pages(height - 1, min(count - first, span))
    if found > 0 { return first + found }
    left = with_bit(left, slot, false)
  }

  0
}

fn bits_through(bits: u64, highest: Slot) -> u64 {
  claim every at in 0..64 { has_bit(result, at) == (at <= highest and has_bit(bits, at)) }

  bits & (u64.max_value() >> (63 - highest))
}

fn with_bit(bits: u64, at: Slot, is_set: Bool) -> u64 {
  claim every other in 0..64 {
    has_bit(result, other) == if other == at { is_set } else { has_bit(bits, other) }
  }

  (bits & ~(u64(1) << at)) | (u64(Int(is_set)) << at)
}

// The claims above are written in terms of these definitions, which are never compiled.

// Whether the gaps that the first page and the open region leave are blank.
spec fn Digits.has_no_hidden_digits(self) -> Bool {
  (@open_number != 0 or not @open.contents(1, 0).is_used()) and every number: Place {
    if number == 0 or number / pages_per_region == @open_number {
      not @root.contents(@height, number).is_used()
    }
  }
}

spec fn Shelf.is_sound(self) -> Bool {
  every at in 0..64 {
    @pages[at].is_sound() and has_bit(@used, at) == @pages[at].is_used()
  }
}

spec fn Node.is_sound(self, height: Height) -> Bool {
  decreases height

  match self {
    :absent => true
    :shelf(shelf) => height == 0 and shelf.is_sound()
    :table(table) => height > 0 and every at in 0..64 {
      table.children[at].is_sound(height - 1)
        and has_bit(table.used, at) == table.children[at].is_used()
    }
  }
}

pub spec fn Digits.contents(self, number: Int) -> Page {
  claim if @is_sound() { result.is_sound() }

  if number == 0 { return @first }
  if number / pages_per_region == @open_number {
    return @open.contents(1, number % pages_per_region)
  }

  @root.contents(@height, number)
}

spec fn Node.contents(self, height: Height, number: Int) -> Page {
  claim if @is_sound(height) { result.is_sound() and (@is_used() or not result.is_used()) }
  decreases height

  if not (0 <= number < pages_under(height)) { return Page.new() }
  if height == 0 {
    return if self is :shelf(shelf) { shelf.pages[number] } else { Page.new() }
  }

  :table(table) = self else return Page.new()
  span = pages_under(height - 1)
  table.children[number / span].contents(height - 1, number % span)
}

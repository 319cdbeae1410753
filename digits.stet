// Stores a counter's digits, in a tree like a processor's page table.
//
// A list would be simpler, but growing one copies every digit, and reaching a distant place fills
// the whole gap with zeros. Either would spoil a deadline just as a long carry does. Here, a write
// visits one node on each level, and nothing is ever moved.

// A page has 64 places, and a table has 64 children.
const bits_per_level = 6
pub const page_size = 64

// With this many levels of tables, the tree has room for every place that an Int can number.
const max_height = 10

pub type Place = Int where it >= 0
pub type Digit = i8 where -2 <= it <= 2

// What's kept for one place. The link is a distance to a higher place (see counters.stet).
pub data Cell { digit: Digit = 0, link: Place = 0 }

type Height = Int where 0 <= it <= max_height

type Page {
  digits: [Digit; page_size] = [0; page_size],
  links: [Place; page_size] = [0; page_size],
}

type Table { children: [Node; 64] = [:absent; 64] }

// A node of height 0 is a page, and any other is a table. An absent one has only blank cells.
type Node = absent | page(Box<Page>) | table(Box<Table>)

// Has a cell for every place, which is blank until it's set.
pub type Digits { root: Node = :absent, height: Height = 0 }

pub fn Digits.new() -> Digits { Digits {} }

pub fn Digits.get(self, place: Place) -> Cell {
  page = @page(place >> bits_per_level) else return Cell {}
  Cell { digit: page.digits[place & 63], link: page.links[place & 63] }
}

pub fn Digits.set(edit self, place: Place, cell: Cell) {
  number = place >> bits_per_level
  while number >= pages_under(@height) { @add_level() }
  @root.set(@height, number, place & 63, cell)
}

fn pages_under(height: Height) -> Int { 1 << (bits_per_level * height) }

fn Digits.page(self, number: Place) -> read Page? {
  if number >= pages_under(@height) { return none }
  var node: read Node = @root
  for height in reverse 0..@height {
    :table(table) = node else return none
    node = table.children[(number >> (bits_per_level * height)) & 63]
  }

  :page(page) = node else return none
  page.value
}

fn Digits.add_level(edit self) {
  var table = Box.of(Table {})
  swap(edit table.children[0], edit @root)
  @root = :table(table)
  @height += 1
}

fn Node.set(edit self, height: Height, number: Place, offset: Int, cell: Cell) {
  if self is :absent {
    self = if height == 0 { :page(Box.of(Page {})) } else { :table(Box.of(Table {})) }
  }

  match edit self {
    :page(page) => {
      page.digits[offset] = cell.digit
      page.links[offset] = cell.link
    }
    :table(table) => {
      slot = (number >> (bits_per_level * (height - 1))) & 63
      table.children[slot].set(height - 1, number, offset, cell)
    }
    :absent => panic("the node was made above")
  }
}

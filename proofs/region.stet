// Facts about the open region, whose two levels are written to without a walk.
part of digits

spec fn Table.is_sound_region(self) -> Bool {
  every at in 0..64 {
    @children[at].is_sound(0) and has_bit(@used, at) == @children[at].is_used()
  }
}

spec fn Table.page(self, number: Int) -> Page {
  require 0 <= number < pages_per_region

  if @children[number / 64] is :shelf(shelf) { shelf.pages[number % 64] } else { Page.new() }
}

proof fn region_is_sound(node: Node) {
  claim if node is :table(table) { node.is_sound(1) == table.is_sound_region() }
}

proof fn shelf_is_sound(node: Node) {
  claim if node is :shelf(shelf) { node.is_sound(0) == shelf.is_sound() }
}

// The rest is for a caller who writes to a page from `ready_page`, and so goes around `set`.

spec fn Digits.region(self) -> Table {
  if @open is :table(table) { table.value } else { Table {} }
}

spec fn Digits.shelf(self, number: Size) -> Shelf {
  if @region().children[number / 64 % 64] is :shelf(shelf) { shelf.value } else { Shelf {} }
}

pub spec fn Digits.open_page(self, number: Size) -> Page {
  if number == 0 { @first } else { @shelf(number).pages[number % 64] }
}

// Whether this page is reached without a walk.
pub spec fn Digits.is_open(self, number: Size) -> Bool {
  number == 0
    or (number / pages_per_region == @open_number
      and @open is :table(region)
      and region.children[number / 64 % 64] is :shelf(_))
}

// Whether the two `used` bits above this page are right.
pub spec fn Digits.is_marked(self, number: Size) -> Bool {
  number == 0
    or (has_bit(@shelf(number).used, number % 64) == @open_page(number).is_used()
      and has_bit(@region().used, number / 64 % 64) == (@shelf(number).used != 0))
}

// Whether nothing has changed but this page and those two bits.
pub spec fn Digits.differs_only_at(self, before: Digits, number: Size) -> Bool {
  if number == 0 { return identical(self, Digits { ..before, first: @first }) }
  @is_open(number)
    and before.is_open(number)
    and identical(self, Digits { ..before, open: @open })
    and @region().differs_only_at(before.region(), number / 64 % 64)
    and @shelf(number).differs_only_at(before.shelf(number), number % 64)
}

spec fn Table.differs_only_at(self, before: Table, slot: Slot) -> Bool {
  every at in 0..64 {
    at == slot
      or (identical(@children[at], before.children[at])
        and has_bit(@used, at) == has_bit(before.used, at))
  }
}

spec fn Shelf.differs_only_at(self, before: Shelf, slot: Slot) -> Bool {
  every at in 0..64 {
    at == slot
      or (identical(@pages[at], before.pages[at])
        and has_bit(@used, at) == has_bit(before.used, at))
  }
}

proof fn open_nodes_are_sound(row: Digits, number: Size) {
  require number > 0, row.is_open(number), row.open.is_sound(1)
  claim row.region().is_sound_region() and row.shelf(number).is_sound()

  // These go down a level at a time.
  region_is_sound(row.open)
  shelf_is_sound(row.region().children[number / 64 % 64])
}

pub proof fn page_is_lent(row: Digits, number: Size) {
  require row.is_open(number)
  claim identical(row.contents(number), row.open_page(number))
  claim if row.is_sound() { row.open_page(number).is_sound() and row.is_marked(number) }

  if number > 0 and row.is_sound() { open_nodes_are_sound(row, number) }
}

pub proof fn page_is_returned(before: Digits, after: Digits, number: Size) {
  require before.is_sound(), after.differs_only_at(before, number)
  require after.open_page(number).is_sound(), after.is_marked(number)
  claim after.is_sound()
  claim every other: Place {
    other == number or identical(after.contents(other), before.contents(other))
  }

  if number > 0 {
    open_nodes_are_sound(before, number)
    prove after.shelf(number).is_sound()
    shelf_is_sound(after.region().children[number / 64 % 64])  // Then go up a level at a time.
    prove after.region().is_sound_region()  // Only one of its children has changed.
    region_is_sound(after.open)
    prove every at in 0..pages_per_region {
      at == number % pages_per_region
        or identical(after.open.contents(1, at), before.open.contents(1, at))
    }
  }
}

// Ties the digits of one page to those of the whole store.
part of digits

proof fn unused_pages_are_blank(row: Digits, start: Int, end: Int) {
  require row.is_sound(), every number in start..end { not row.contents(number).is_used() }
  claim row.is_blank(start * page_size, end * page_size)

  prove every place: Place {
    if start <= place / page_size < end { row.cell(place).digit == 0 }
  }
}

proof fn worth_on_one_page(row: Digits, number: Int, start: Int, end: Int) {
  require 0 <= number < max_pages, 0 <= start <= end <= page_size
  claim row.worth(number * page_size + start, number * page_size + end)
    == row.contents(number).worth(start, end)
  decreases end - start

  if start < end { worth_on_one_page(row, number, start + 1, end) }
}

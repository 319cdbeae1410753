// Facts about the number that some digits make.
part of digits

pub proof fn zeros_are_worthless(row: Digits, start: Int, end: Int) {
  require every place in start..end { row.cell(place).digit == 0 }
  claim row.worth(start, end) == 0
  decreases end - start

  if start < end { zeros_are_worthless(row, start + 1, end) }
}

pub proof fn worth_splits(row: Digits, start: Int, middle: Int, end: Int) {
  require start <= middle <= end
  claim row.worth(start, end)
    == row.worth(start, middle) + (1 << (middle - start)) * row.worth(middle, end)
  decreases middle - start

  if start < middle { worth_splits(row, start + 1, middle, end) }
}

proof fn unused_pages_are_blank(row: Digits, start: Int, end: Int) {
  require row.is_sound(), every number in start..end { not row.contents(number).is_used() }
  claim row.is_blank(start * page_size, end * page_size)

  prove every place: Place {
    if start <= place / page_size < end { row.cell(place).digit == 0 }
  }
}

pub proof fn worth_is_bounded(row: Digits, start: Int, end: Int) {
  require start <= end
  claim row.worth(start, end).abs() <= 2 * (1 << (end - start)) - 2
  decreases end - start

  if start < end { worth_is_bounded(row, start + 1, end) }
}

proof fn worth_on_one_page(row: Digits, number: Int, start: Int, end: Int) {
  require 0 <= number, 0 <= start <= end <= page_size
  claim row.worth(number * page_size + start, number * page_size + end)
    == row.contents(number).worth(start, end)
  decreases end - start

  if start < end { worth_on_one_page(row, number, start + 1, end) }
}

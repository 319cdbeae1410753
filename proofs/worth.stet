// Facts about the number that some digits make.
part of digits

proof fn zeros_are_worthless(row: Digits, start: Int, end: Int) {
  require every place in start..end { row.cell(place).digit == 0 }
  claim row.worth(start, end) == 0
  decreases end - start

  if start < end { zeros_are_worthless(row, start + 1, end) }
}

proof fn one_digit_changed(before: Digits, after: Digits, place: Int, start: Int, end: Int) {
  require every other in start..end { other == place or after.cell(other) == before.cell(other) }
  claim after.worth(start, end) - before.worth(start, end)
    == if start <= place < end {
      (after.cell(place).digit - before.cell(place).digit) * (1 << (place - start))
    } else {
      0
    }

  decreases end - start

  if start < end { one_digit_changed(before, after, place, start + 1, end) }
}

proof fn worth_splits(row: Digits, start: Int, middle: Int, end: Int) {
  require start <= middle <= end
  claim row.worth(start, end)
    == row.worth(start, middle) + (1 << (middle - start)) * row.worth(middle, end)
  decreases middle - start

  if start < middle { worth_splits(row, start + 1, middle, end) }
}

proof fn total_is_every_place(row: Digits) {
  claim row.total() == row.worth(0, max_words * word_size)

  zeros_are_worthless(row, row.extent(), max_words * word_size)
  worth_splits(row, 0, row.extent(), max_words * word_size)
}

proof fn unused_pages_are_blank(row: Digits, start: Int, end: Int) {
  require row.is_sound(), every number in start..end { not row.contents(number).is_used() }
  claim row.is_blank(start * page_size, end * page_size)

  prove every place: Place {
    if start <= place / page_size < end { row.cell(place).digit == 0 }
  } by {
    pages.used_page_has_a_digit(row.contents(place / page_size))
  }
}

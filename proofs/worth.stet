// Facts about the number that some digits make.
part of store

pub proof fn zeros_are_worthless(row: any Store, start: Int, end: Int) {
  require every place in start..end { row.cell(place).digit == 0 }
  claim row.worth(start, end) == 0
  decreases end - start

  if start < end { zeros_are_worthless(row, start + 1, end) }
}

pub proof fn worth_splits(row: any Store, start: Int, middle: Int, end: Int) {
  require start <= middle <= end
  claim row.worth(start, end)
    == row.worth(start, middle) + (1 << (middle - start)) * row.worth(middle, end)
  decreases middle - start

  if start < middle { worth_splits(row, start + 1, middle, end) }
}

pub proof fn worth_is_bounded(row: any Store, start: Int, end: Int) {
  require start <= end
  claim row.worth(start, end).abs() <= 2 * (1 << (end - start)) - 2
  decreases end - start

  if start < end { worth_is_bounded(row, start + 1, end) }
}

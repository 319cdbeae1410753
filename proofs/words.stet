// Facts about reading a counter a word at a time.
part of counters

// The number that the digits make, from this word up.
spec fn from_word(row: any Store, number: Int) -> Int {
  opaque

  row.worth(64 * number, 64 * store.max_words)
}

proof fn one_more_word(row: any Store, number: Int) {
  require 0 <= number
  claim from_word(row, number)
    == (if number < store.max_words { row.worth(64 * number, 64 * number + 64) } else { 0 })
      + word_base * from_word(row, number + 1)

  if number < store.max_words {
    store.worth_splits(row, 64 * number, 64 * (number + 1), 64 * store.max_words)
  }
}

proof fn blank_words_scale(row: any Store, low: Int, high: Int) {
  require 0 <= low <= high, row.is_blank(64 * low, 64 * high)
  claim from_word(row, low) == (1 << (64 * (high - low))) * from_word(row, high)

  if low < store.max_words {
    middle = min(high, store.max_words)
    store.zeros_are_worthless(row, 64 * low, 64 * middle)
    store.worth_splits(row, 64 * low, 64 * middle, 64 * store.max_words)
  }
}

proof fn upper_words_decide(a: any Store, b: any Store, number: Int) {
  spec difference = from_word(a, number) - from_word(b, number)

  require 0 <= number <= store.max_words
  require number == 0 or difference.abs() >= 4

  claim sign_of(a.total() - b.total()) == sign_of(difference)

  store.worth_splits(a, 0, 64 * number, 64 * store.max_words)
  store.worth_splits(b, 0, 64 * number, 64 * store.max_words)
  store.worth_is_bounded(a, 0, 64 * number)
  store.worth_is_bounded(b, 0, 64 * number)
  larger_part_decides(
    a.worth(0, 64 * number) - b.worth(0, 64 * number),
    1 << (64 * number),
    difference,
    if number == 0 { 0 } else { 4 },
  )
}

proof fn larger_part_decides(low: Int, scale: Int, high: Int, limit: Int) {
  require scale > 0, high.abs() >= limit, low == 0 or low.abs() < limit * scale
  claim sign_of(low + scale * high) == sign_of(high)
}

proof fn total_is_within_width(row: any Store, width: Place) {
  require row.is_blank(width, 64 * store.max_words)
  claim row.total() == row.worth(0, width) and row.total().abs() < 1 << (width + 1)

  store.zeros_are_worthless(row, width, 64 * store.max_words)
  store.worth_splits(row, 0, width, 64 * store.max_words)
  store.worth_is_bounded(row, 0, width)
}

proof fn top_digits_decide(row: any Store, width: Int) {
  spec lead = 2 * row.cell(width - 1).digit + row.cell(width - 2).digit

  require width >= 2, lead.abs() >= 2

  claim sign_of(row.worth(0, width)) == sign_of(lead)

  store.worth_splits(row, 0, width - 2, width)
  store.worth_is_bounded(row, 0, width - 2)
}

proof fn limb_place_is_shift(at: Int) {
  require at >= 0
  claim big.place_value(2 * at) == 1 << (64 * at)
  decreases at

  if at > 0 {
    limb_place_is_shift(at - 1)
    shift_of_sum(64 * (at - 1), 64)
  }
}

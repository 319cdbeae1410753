// Facts about reading a counter a word at a time.
part of counters

// The number that the digits make, from this word up.
spec fn from_word(row: Digits, number: Int) -> Int {
  opaque

  row.worth(64 * number, 64 * digits.max_words)
}

proof fn one_more_word(row: Digits, number: Int) {
  require 0 <= number < digits.max_words
  claim from_word(row, number)
    == row.worth(64 * number, 64 * (number + 1)) + word_base * from_word(row, number + 1)

  digits.worth_splits(row, 64 * number, 64 * (number + 1), 64 * digits.max_words)
}

proof fn blank_words_scale(row: Digits, low: Int, high: Int) {
  require 0 <= low <= high
  require every place: Place {
    if low <= place / 64 < high { row.cell(place).digit == 0 }
  }

  claim from_word(row, low) == (1 << (64 * (high - low))) * from_word(row, high)

  if low < digits.max_words {
    middle = min(high, digits.max_words)
    digits.zeros_are_worthless(row, 64 * low, 64 * middle)
    digits.worth_splits(row, 64 * low, 64 * middle, 64 * digits.max_words)
  }
}

proof fn upper_words_decide(a: Digits, b: Digits, number: Int) {
  spec difference = from_word(a, number) - from_word(b, number)

  require 0 <= number <= digits.max_words
  require number == 0 or difference.abs() >= 4

  claim sign_of(a.total() - b.total()) == sign_of(difference)

  digits.worth_splits(a, 0, 64 * number, 64 * digits.max_words)
  digits.worth_splits(b, 0, 64 * number, 64 * digits.max_words)
  digits.worth_is_bounded(a, 0, 64 * number)
  digits.worth_is_bounded(b, 0, 64 * number)
}

proof fn limb_place_is_shift(at: Int) {
  require at >= 0
  claim big.place_value(2 * at) == 1 << (64 * at)
  decreases at

  if at > 0 {
    limb_place_is_shift(at - 1)
    shift_of_sum(64 * (at - 1), 64)
  }
}

// Ties a flat store's digits to its starting value, and to the groups that they're kept in.
part of flat

pub proof fn big_power_is_shift(n: Int) {
  require n >= 0
  claim big.power(2, n) == 1 << n
  decreases n

  if n > 0 { big_power_is_shift(n - 1) }
}

pub proof fn bit_length_decides(n: Int, places: Int) {
  require n >= 0, places >= 0
  claim (big.bit_size(n) <= places) == (n < 1 << places)

  big_power_is_shift(places)
  big.bit_size_upper_bound(n)
  if n < 1 << places { big.bit_size_at_most(n, places) }
  if big.bit_size(n) <= places { big.power_of_two_is_monotonic(big.bit_size(n), places) }
}

pub proof fn high_bits_are_zero(n: Int, places: Int, place: Int) {
  require 0 <= places <= place, 0 <= n < 1 << places
  claim n / (1 << place) == 0
}

proof fn bits_make_worth(row: FlatDigits, n: Int, start: Int) {
  spec end = max_words * word_size
  spec upper = n.abs() / (1 << start)

  require 0 <= start <= end, n.abs() / (1 << end) == 0
  require every place: Place { row.cell(place).digit == signed_bit(n, place) }

  claim row.worth(start, end) == if n < 0 { -upper } else { upper }

  decreases end - start

  if start < end {
    bits_make_worth(row, n, start + 1)
    halving_a_quotient(n.abs(), 1 << start)
  }
}

proof fn halving_a_quotient(n: Int, divisor: Int) {
  require n >= 0, divisor > 0
  claim n / (2 * divisor) == n / divisor / 2
}

proof fn worth_is_the_rows(row: FlatDigits, start: Int) {
  spec end = max_words * word_size

  require 0 <= start

  claim row.worth(start, end) == worth_from(row.summarized.groups(), start)

  decreases end - start

  if start < end { worth_is_the_rows(row, start + 1) }
}

proof fn worth_in_one_group(row: FlatDigits, number: Int, at: Int) {
  require 0 <= number, 0 <= at <= group_size
  claim row.worth(number * group_size + at, (number + 1) * group_size)
    == group_worth(group_in(row.summarized.groups(), number), at)
  decreases group_size - at

  if at < group_size { worth_in_one_group(row, number, at + 1) }
}

proof fn word_is_two_groups(row: FlatDigits, number: Place) {
  spec start = number * word_size
  spec groups = row.summarized.groups()

  claim row.worth(start, start + word_size)
    == group_worth(group_in(groups, 2 * number), 0)
      + group_base * group_worth(group_in(groups, 2 * number + 1), 0)
  claim if start >= row.ends.size { row.worth(start, start + word_size) == 0 }

  store.worth_splits(row, start, start + group_size, start + word_size)
  worth_in_one_group(row, 2 * number, 0)
  worth_in_one_group(row, 2 * number + 1, 0)  // The upper half goes the same way.
}

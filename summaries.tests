import random

fn blank(groups: Size) -> Summarized { Summarized.new(List.filled(groups, blank_group)) }

// Reads from the top, a digit at a time, until the sign is settled.
fn plain_lead(lead: Int, lowest_first: [Digit]) -> Int {
  var so_far = lead
  for digit in reverse lowest_first {
    if so_far.abs() >= 2 { break }
    so_far = 2 * so_far + digit
  }

  so_far.clamp(-2, 2)
}

// Returns digits, lowest first, that leave a lead unsettled all the way down.
fn unsettling(edit rng: random.Rng, lead: Int, count: Size) -> List<Digit> {
  var digits = List<Digit>(), so_far = lead
  stays_in_ten = rng.below(11)
  for _ in 0..count {
    choices = [-1, 0, 1].filter(next => (next - 2 * so_far).abs() <= 2)
    next = if rng.below(10) < stays_in_ten { so_far } else { choices[rng.below(choices.size)] }
    digits.push(i8(next - 2 * so_far))
    so_far = next
  }

  digits.reversed()
}

fn groups_of(digits: [Digit]) -> List<Group> {
  var groups = List.filled(digits.size.ceil_div(group_size), blank_group)
  for place, digit in digits { groups[place / group_size][place % group_size] = digit }
  groups
}

fn expect_summary_is_right(group: Group) {
  summary = summarize(group, value_of(group))
  for lead in -2..=2 {
    expect plain_lead(lead, [summary.low, summary.high]) == plain_lead(lead, group)
  }

  expect (summary == Summary { low: 0, high: 0 }) == group.all(digit => digit == 0)
}

test "a summary does to each lead what its group does" (group: Group) {
  expect_summary_is_right(group)
}

test "so does that of a group that's only settled by its lowest digit, if at all" (seed: u32) {
  var rng = random.new(seed)
  for lead in -1..=1 {
    var group = groups_of(unsettling(edit rng, lead, group_size))[0]
    for lowest in -2..=2 {
      group[0] = i8(lowest)
      expect_summary_is_right(group)
    }
  }
}

test "the sign and the width follow writes to digits that nearly cancel" (seed: u32) {
  var rng = random.new(seed)
  var digits = unsettling(edit rng, 0, 1 + rng.below(1500))
  var summarized = Summarized.new(groups_of(digits))
  for _ in 0..10 {
    place = rng.below(digits.size)

    // The second write undoes the first, so that the next place matters too.
    for digit in [i8(rng.below(5) - 2), digits[place]] {
      digits[place] = digit
      summarized.set(place, digit)
      expect summarized.digit(place) == digit
      expect summarized.sign() == plain_lead(0, digits).sign()
      count = rng.below(digits.size + 40)
      highest = digits.first_items(count).find_last_where(each => each != 0)
      expect summarized.width(count) == (highest else -1) + 1
    }
  }
}

test "the lowest digit settles the sign, across a blank gap below digits that cancel" {
  high = each(1, 31, 511, 8191, 131_071)
  var summarized = blank(5000)
  summarized.set(high + 1, 1)
  summarized.set(high, -2)
  expect summarized.sign() == 0 and summarized.width(Int.max_value()) == high + 2
  expect summarized.width(high) == 0
  summarized.set(0, -1)
  expect summarized.sign() == -1 and summarized.width(high) == 1
}

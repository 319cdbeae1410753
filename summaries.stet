// Keeps a fixed number of digits, so that their sign is known without reading them all.
//
// Read a row of digits from the top, and call the number that they've made so far the "lead". The
// digits that are left are worth less than 2 in its lowest place, so a lead of 2 or more settles
// the sign, and so does one of -2 or less. All that matters about a group of 32 digits, then, is
// what it does to a lead of -1, 0 or 1, and there are always two digits that do the same. They're
// the group's "summary".
//
// The summaries of a row's groups make another row, which is 16 times shorter and has the same
// sign. The seventh row is a single group. A write changes at most one summary in each row.

import ./pages { Digit, Place }

pub const group_size = 32
pub const group_base = 1 << group_size

const summaries_per_group = group_size / 2
const top = 6

// The most groups that come down to one in the top row.
pub const max_groups = 1 << (4 * top)

type Level = Int where 0 <= it <= top

// Its lowest digit is first.
pub type Group = [Digit; group_size]

const blank_group: Group = [0; group_size]

data Summary { low: Digit, high: Digit }

// Row 0 has the digits themselves.
pub type Summarized { rows: [List<Group>; top + 1] }

pub fn Summarized.new(take groups: List<Group>) -> Summarized {
  require 1 <= groups.size <= max_groups

  var rows = [List<Group>(); top + 1]
  rows[0] = groups
  for level in 0..top { rows[level + 1] = summarize_row(rows[level]) }
  Summarized { rows }
}

// Returns how many places there are. Any higher one reads as 0.
pub fn Summarized.size(self) -> Int { @rows[0].size * group_size }

pub inline fn Summarized.digit(self, place: Place) -> Digit {
  group = @rows[0].get(place / group_size) else return 0
  group[place % group_size]
}

pub fn Summarized.set(edit self, place: Place, digit: Digit) {
  require place < @size()

  var number = place / group_size
  @rows[0][number][place % group_size] = digit
  for level in 0..top {
    summary = summarize(@rows[level][number])
    edit above = @rows[level + 1][number / summaries_per_group]
    at = 2 * (number % summaries_per_group)
    if above[at] == summary.low and above[at + 1] == summary.high { return }
    above[at] = summary.low
    above[at + 1] = summary.high
    number /= summaries_per_group
  }
}

// Returns -1, 0 or 1.
pub fn Summarized.sign(self) -> Int { value_of(@rows[top][0]).sign() }

// Returns the number that one group's digits make by themselves.
pub fn Summarized.group_value(self, number: Place) -> Int {
  if @rows[0].get(number) is some(group) { value_of(group) } else { 0 }
}

// Looks at the lowest `count` places of a row. Returns one more than the highest of them whose
// digit isn't 0, or 0 if there's no such place. It reads at most two groups in each row.
pub fn Summarized.width(self, count: Place, level: Level = 0) -> Size {
  decreases top - level

  row = @rows[level]
  end = min(count, row.size * group_size)
  if end == 0 { return 0 }
  last = (end - 1) / group_size
  found = width_of(row[last], end - last * group_size)
  if found > 0 { return last * group_size + found }
  if level == top { return 0 }

  // The row above says which of the lower groups are blank.
  above = @width(2 * last, level + 1)
  if above == 0 { return 0 }
  number = (above - 1) / 2
  number * group_size + width_of(row[number], group_size)
}

fn summarize_row(row: [Group]) -> List<Group> {
  List.filled_by(row.size.ceil_div(summaries_per_group), number => {
    var above = blank_group
    for at, group in row[number * summaries_per_group..].first_items(summaries_per_group) {
      summary = summarize(group)
      above[2 * at] = summary.low
      above[2 * at + 1] = summary.high
    }

    above
  })
}

fn summarize(group: Group) -> Summary {
  value = value_of(group)

  // Digits that cancel get a summary that cancels, so that only a blank group has a blank one.
  if value == 0 and group != blank_group { return Summary { low: -2, high: 1 } }

  // The one lead that the group might leave unsettled is the opposite of this.
  nearest = if value > group_base / 2 { 1 } else if value < -group_base / 2 { -1 } else { 0 }
  Summary { low: i8((value - nearest * group_base).clamp(-2, 2)), high: i8(2 * nearest) }
}

fn value_of(group: Group) -> Int {
  var value = 0
  for digit in reverse group { value = 2 * value + digit }
  value
}

fn width_of(group: Group, count: Size) -> Size {
  require count <= group_size

  if group[..count].find_last_where(digit => digit != 0) is some(at) { at + 1 } else { 0 }
}

// Keeps a fixed number of digits, so that their sign is known without reading them all.
//
// Read some digits from the top, and call the number that they've made so far the "lead". The
// digits that are left are worth less than 2 in its lowest place, so a lead of 2 or more settles
// the sign, and so does one of -2 or less. All that matters about a group of 32 digits, then, is
// what it does to a lead of -1, 0 or 1, and there are always two digits that do the same. They're
// the group's "summary".
//
// The digits themselves are level 0. The summaries of a level's groups make the next, which is 16
// times shorter and has the same sign. Level 6 is a single group. A write changes at most one
// summary on each level.

part proofs/leads

import ./pages { Digit, Place }

pub const group_size = 32
pub const group_base = 1 << group_size

const summaries_per_group = group_size / 2
const top = 6

// The most groups that come down to one on the top level.
pub const max_groups = 1 << (4 * top)

type Level = Int where 0 <= it <= top

// Its lowest digit is first.
pub type Group = [Digit; group_size]

const blank_group: Group = [0; group_size]

data Summary { low: Digit, high: Digit }

// The group of digits that was last written, and the number that they make. An update's writes are
// usually close together, so this saves summing that group again.
type LastWritten { number: Size, value: Int }

pub type Summarized { levels: [List<Group>; top + 1], last_written: LastWritten }
  claim @last_written.is_true_of(@levels[0])
  claim 1 <= @levels[0].size <= max_groups and @levels[top].size == 1
  claim every level in 0..top { summarizes(@levels[level + 1], @levels[level]) }

pub fn Summarized.new(take groups: List<Group>) -> Summarized {
  require 1 <= groups.size <= max_groups
  claim result.groups() == groups

  var levels = [List<Group>(); top + 1]
  levels[0] = groups
  for level in 0..top {
    invariant levels[0] == old groups and 1 <= levels[level].size <= 1 << (4 * (top - level))

    levels[level + 1] = summarize_level(levels[level])
  }

  last_written = LastWritten { number: 0, value: value_of(levels[0][0]) }
  Summarized { levels, last_written }
}

// Returns how many places there are. Any higher one reads as 0.
pub fn Summarized.size(self) -> Int { @levels[0].size * group_size }

pub inline fn Summarized.digit(self, place: Place) -> Digit {
  claim result == digit_in(@groups(), place)

  group = @levels[0].get(place / group_size) else return 0
  group[place % group_size]
}

pub fn Summarized.set(edit self, place: Place, digit: Digit) {
  require place < @size()
  claim @size() == (old self).size() and digit_in(@groups(), place) == digit
  claim every other: Place {
    other == place or digit_in(@groups(), other) == digit_in((old self).groups(), other)
  }

  // It sums one group on each level at most.
  claim value_of.calls.size <= 6

  write_digit(edit @levels[0], edit @last_written, place, digit)
  pass_up(edit @levels, @last_written)
}

inline fn write_digit(edit groups: [Group], edit last: LastWritten, place: Place, digit: Digit) {
  proved require place < groups.size * group_size and last.is_true_of(groups)
  claim last.is_true_of(groups) and last.number == place / group_size

  (number, at) = (place / group_size, place % group_size)
  edit group = groups[number]
  if number != last.number { last = LastWritten { number, value: value_of(group) } }
  spec before = group
  last.value += Int(digit - group[at]) << at
  group[at] = digit
  proof write_changes_worth(before, group, at, 0)
}

// Brings each level above the group that was just written up to date. It stops at the first that
// doesn't change.
//
// Speed comes before tidiness here. Summarizing level 0 before the loop would remove its special
// case, and run fewer instructions. But on an AMD processor, a tick where every digit cancels then
// takes over a tenth longer. So time any change with bench/tick.stet, on AMD as well as Intel.
inline fn pass_up(edit levels: [List<Group>; top + 1], written: LastWritten) {
  proved require levels[top].size == 1 and is_stale_only_at(levels, 0, written.number)
  proved require written.number < levels[0].size and written.is_true_of(levels[0])
  claim levels[0] == (old levels)[0] and levels[top].size == 1
  claim every level in 0..top { summarizes(levels[level + 1], levels[level]) }

  var number = written.number

  // test/tick_loops.stet allows a tick this loop, of at most 6 passes, by the line's exact text.
  for level in 0..top {
    invariant levels[0] == (old levels)[0] and levels[top].size == 1
    invariant 0 <= number < levels[level].size and (level > 0 or number == written.number)
    invariant is_stale_only_at(levels, level, number)

    value = if level == 0 { written.value } else { value_of(levels[level][number]) }
    summary = summarize(levels[level][number], value)
    edit above = levels[level + 1][number / summaries_per_group]
    at = 2 * (number % summaries_per_group)
    if above[at] == summary.low and above[at + 1] == summary.high { return }
    above[at] = summary.low
    above[at + 1] = summary.high
    number /= summaries_per_group
  }
}

// Returns -1, 0 or 1.
pub fn Summarized.sign(self) -> Int {
  claim result == worth_from(@groups(), 0).clamp(-1, 1)

  proof levels_have_one_sign(self, top)
  value_of(@levels[top][0]).sign()
}

// Returns the number that one group's digits make by themselves.
pub fn Summarized.group_value(self, number: Place) -> Int {
  claim result == group_worth(group_in(@groups(), number), 0) and result.abs() < 2 * group_base

  if @levels[0].get(number) is some(group) { value_of(group) } else { 0 }
}

// Looks at the lowest `count` places of a level. Returns one more than the highest of them whose
// digit isn't 0, or 0 if there's no such place. It reads at most two groups on each level.
pub fn Summarized.width(self, count: Place, level: Level = 0) -> Size {
  claim result <= min(count, @levels[level].size * group_size)
  claim result == 0 or digit_in(@levels[level], result - 1) != 0
  claim every place in result..count { digit_in(@levels[level], place) == 0 }
  decreases top - level

  groups = @levels[level]
  end = min(count, groups.size * group_size)
  if end == 0 { return 0 }
  last = (end - 1) / group_size
  found = width_of(groups[last], end - last * group_size)
  if found > 0 { return last * group_size + found }
  if level == top { return 0 }

  // The level above says which of the lower groups are blank.
  above = @width(2 * last, level + 1)
  proof blank_summaries_have_blank_groups(@levels[level + 1], groups, (above + 1) / 2, last)
  if above == 0 { return 0 }
  proof used_summary_has_a_used_group(@levels[level + 1], groups, above - 1)
  number = (above - 1) / 2
  number * group_size + width_of(groups[number], group_size)
}

fn summarize_level(groups: [Group]) -> List<Group> {
  claim summarizes(result, groups)

  List.filled_by(groups.size.ceil_div(summaries_per_group), number => summaries_in(groups, number))
}

// Returns one group of the level above this one.
fn summaries_in(groups: [Group], number: Size) -> Group {
  claim every at in 0..summaries_per_group {
    summary_at(result, at).stands_for(group_in(groups, number * summaries_per_group + at))
  }

  var above = blank_group
  for at in 0..summaries_per_group {
    group = groups.get(number * summaries_per_group + at) else blank_group
    summary = summarize(group, value_of(group))
    above[2 * at] = summary.low
    above[2 * at + 1] = summary.high
  }

  above
}

fn summarize(group: Group, value: Int) -> Summary {
  proved require value == group_worth(group, 0) and value.abs() < 2 * group_base
  claim result.stands_for(group)

  // Digits that cancel get a summary that cancels, so that only a blank group has a blank one.
  if value == 0 and group != blank_group { return Summary { low: -2, high: 1 } }

  // The one lead that the group might leave unsettled is the opposite of this.
  nearest = if value > group_base / 2 { 1 } else if value < -group_base / 2 { -1 } else { 0 }
  Summary { low: i8((value - nearest * group_base).clamp(-2, 2)), high: i8(2 * nearest) }
}

fn value_of(group: Group) -> Int {
  claim result == group_worth(group, 0) and result.abs() <= 2 * group_base - 2

  // The processor can sum these parts side by side.
  var value = 0
  for start in reverse 0..group_size by 8 {
    var part = 0
    for at in reverse 0..8 { part = 2 * part + group[start + at] }
    value = 256 * value + part
  }

  value
}

fn width_of(group: Group, count: Size) -> Size {
  require count <= group_size
  claim result <= count and (result == 0 or group[result - 1] != 0)
  claim every at in result..count { group[at] == 0 }

  if group[..count].find_last_where(digit => digit != 0) is some(at) { at + 1 } else { 0 }
}

// The claims above are written in terms of these definitions, which are never compiled.

pub spec fn Summarized.groups(self) -> [Group] { @levels[0] }

spec fn LastWritten.is_true_of(self, groups: [Group]) -> Bool {
  @value == group_worth(group_in(groups, @number), 0) and @value.abs() < 2 * group_base
}

pub spec fn group_in(groups: [Group], number: Int) -> Group { groups.get(number) else blank_group }

pub spec fn digit_in(groups: [Group], place: Int) -> Digit {
  if place < 0 { 0 } else { group_in(groups, place / group_size)[place % group_size] }
}

// The number that a group's digits make, from this one up.
pub spec fn group_worth(group: Group, start: Int) -> Int {
  decreases group_size - start

  if 0 <= start < group_size { group[start] + 2 * group_worth(group, start + 1) } else { 0 }
}

// The number that a level's digits make, from this place up.
pub spec fn worth_from(groups: [Group], place: Int) -> Int {
  decreases groups.size * group_size - place

  if place >= groups.size * group_size { return 0 }
  digit_in(groups, place) + 2 * worth_from(groups, place + 1)
}

// Whether one level has the summaries of another's groups.
spec fn summarizes(above: [Group], groups: [Group]) -> Bool {
  summarizes_all_but(above, groups, -1)
}

// Whether every summary is up to date, except perhaps that of one group.
spec fn is_stale_only_at(levels: [List<Group>; top + 1], level: Int, number: Int) -> Bool {
  every other in 0..top {
    summarizes_all_but(levels[other + 1], levels[other], if other == level { number } else { -1 })
  }
}

spec fn summarizes_all_but(above: [Group], groups: [Group], skipped: Int) -> Bool {
  above.size == groups.size.ceil_div(summaries_per_group)
    and every number in 0..above.size * summaries_per_group {
      number == skipped
        or summary_at(above[number / summaries_per_group], number % summaries_per_group)
          .stands_for(group_in(groups, number))
    }
}

spec fn summary_at(group: Group, at: Int) -> Summary {
  require 0 <= at < summaries_per_group

  Summary { low: group[2 * at], high: group[2 * at + 1] }
}

// Whether it does to every lead what the group does, and is blank just if the group is.
spec fn Summary.stands_for(self, group: Group) -> Bool {
  opaque

  (every lead in -2..=2 {
    (4 * lead + 2 * @high + @low).clamp(-2, 2)
      == (group_base * lead + group_worth(group, 0)).clamp(-2, 2)
  }) and (@low == 0 and @high == 0) == (group == blank_group)
}

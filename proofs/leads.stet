// Proves that every level of summaries has the sign of the digits themselves, and is blank where
// they are.
part of summaries

proof fn one_more_group(groups: [Group], number: Int, at: Int) {
  require 0 <= number, 0 <= at <= group_size
  claim worth_from(groups, number * group_size + at)
    == group_worth(group_in(groups, number), at)
      + (1 << (group_size - at)) * worth_from(groups, (number + 1) * group_size)
  decreases group_size - at

  if at < group_size { one_more_group(groups, number, at + 1) }
}

proof fn write_changes_worth(before: Group, after: Group, at: Int, start: Int) {
  require 0 <= at < group_size, 0 <= start <= group_size
  require every other in 0..group_size { other == at or after[other] == before[other] }
  claim group_worth(after, start)
    == group_worth(before, start)
      + if start <= at { (after[at] - before[at]) * (1 << (at - start)) } else { 0 }
  claim group_worth(after, start).abs() <= (2 << (group_size - start)) - 2
  decreases group_size - start

  if start < group_size { write_changes_worth(before, after, at, start + 1) }
}

// Reading down to any group leaves the lead that reading down to its summary does.
proof fn leads_agree(above: [Group], groups: [Group], number: Int) {
  require summarizes(above, groups), 0 <= number
  claim worth_from(above, 2 * number).clamp(-2, 2)
    == worth_from(groups, number * group_size).clamp(-2, 2)
  decreases above.size * summaries_per_group - number

  if number < above.size * summaries_per_group {
    summary = summary_at(above[number / summaries_per_group], number % summaries_per_group)
    leads_agree(above, groups, number + 1)
    one_more_group(groups, number, 0)
    prove worth_from(above, 2 * number)
      == summary.low + 2 * summary.high + 4 * worth_from(above, 2 * number + 2)
  }
}

proof fn levels_have_one_sign(summarized: Summarized, level: Level) {
  claim worth_from(summarized.levels[level], 0).clamp(-2, 2)
    == worth_from(summarized.levels[0], 0).clamp(-2, 2)
  decreases level

  if level > 0 {
    levels_have_one_sign(summarized, level - 1)
    leads_agree(summarized.levels[level], summarized.levels[level - 1], 0)
  }
}

proof fn blank_summaries_have_blank_groups(above: [Group], groups: [Group], start: Int, end: Int) {
  require summarizes(above, groups), 0 <= start, end <= groups.size
  require every place in 2 * start..2 * end { digit_in(above, place) == 0 }
  claim every place in start * group_size..end * group_size { digit_in(groups, place) == 0 }

  prove every number in start..end { groups[number] == blank_group } by {
    prove digit_in(above, 2 * number) == 0 and digit_in(above, 2 * number + 1) == 0
  }
}

proof fn used_summary_has_a_used_group(above: [Group], groups: [Group], place: Int) {
  spec number = place / 2

  require summarizes(above, groups), digit_in(above, place) != 0

  claim number < groups.size and groups[number] != blank_group

  prove summary_at(above[number / summaries_per_group], number % summaries_per_group)
    .stands_for(group_in(groups, number))
}

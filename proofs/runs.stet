// States the two rules about runs from the top of counters.stet, which give each carry its room.
part of counters

spec fn is_run(row: Digits, start: Int, end: Int, step: Step) -> Bool {
  start <= end
    and row.cell(end).digit == 2 * step
    and every place in start..end { row.cell(place).digit == step }
}

spec fn starts_run(row: Digits, start: Int, step: Step) -> Bool {
  any end: Place { is_run(row, start, end, step) }
}

// Places below `lowest` are ignored, so that this can hold partway through an update.
spec fn runs_are_in_order(row: Digits, lowest: Int) -> Bool {
  every start: Place {
    every end: Place {
      every step: Step {
        if start >= lowest and is_run(row, start, end, step) {
          row.cell(start).link == end - start
            and (start == lowest or row.cell(start - 1).digit != 2 * step)
        }
      }
    }
  }
}

spec fn same_below(before: Digits, after: Digits, limit: Int) -> Bool {
  every place in 0..limit { after.cell(place) == before.cell(place) }
}

// A step of an update keeps what was recorded, and adds every place that it changes.
spec fn records(earlier: Draft, later: Draft, before: Digits, after: Digits) -> Bool {
  every place: Place {
    later.lists(place) or (not earlier.lists(place) and after.cell(place) == before.cell(place))
  }
}

// The runs from one place up don't depend on anything below it.
proof fn order_holds_above(before: Digits, after: Digits, lowest: Place) {
  require runs_are_in_order(before, 0)
  require every place: Place { place < lowest or after.cell(place) == before.cell(place) }
  claim runs_are_in_order(after, lowest)
  claim every step: Step {
    if before.cell(lowest - 1).digit == 2 * step { not starts_run(after, lowest, step) }
  }
}

// If no run reaches up to a place or through it, the rules hold on each side of it separately.
proof fn order_extends_down(before: Digits, after: Digits, lowest: Int, place: Place) {
  require 0 <= lowest <= place
  require runs_are_in_order(before, lowest), same_below(before, after, place)
  require runs_are_in_order(after, place + 1)
  require -1 <= after.cell(place).digit <= 1
  require every step: Step {
    if after.cell(place).digit == step { not starts_run(after, place + 1, step) }
  }

  claim runs_are_in_order(after, lowest)
}

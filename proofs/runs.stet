// Proves the two rules about runs from the top of counters.stet, which give each carry its room.
part of counters

spec fn Plan.is_run(self, start: Int, end: Int, step: Step) -> Bool {
  start <= end and @digit(end) == 2 * step and every place in start..end { @digit(place) == step }
}

spec fn Plan.starts_run(self, start: Int, step: Step) -> Bool {
  any end: Place { @is_run(start, end, step) }
}

spec fn Plan.is_in_range(self) -> Bool {
  every place: Place { -2 <= @digit(place) <= 2 }
}

// Places below `lowest` are ignored, so that this can hold partway through an update.
spec fn Plan.is_in_order(self, lowest: Int) -> Bool {
  @is_in_range() and every start: Place {
    every end: Place {
      every step: Step {
        if start >= lowest and @is_run(start, end, step) {
          @link(start) == end - start and (start == lowest or @digit(start - 1) != 2 * step)
        }
      }
    }
  }
}

spec fn Plan.agrees_with(self, other: Plan<S>, start: Int, end: Int) -> Bool {
  every place: Place {
    if start <= place < end {
      @digit(place) == other.digit(place) and @link(place) == other.link(place)
    }
  }
}

const no_end: i128 = 1 << 63

proof fn update_keeps_order<S: Store>(plan: Plan<S>, place: Size, step: Step) {
  require plan.is_in_order(0)
  claim plan.update(place, step).is_in_order(0)

  before = plan.digit(place)
  if before == 0 {
    repair_keeps_order(plan, place, step)
    write_leaves_above(plan.repair_above(place, step), place, step)
  } else if before == step {
    repair_keeps_order(plan, place, step)
    carry_keeps_order(plan.repair_above(place, step), place, step)
  } else if before == 2 * step {
    bumped = plan.bump(place + 1, step)
    bump_keeps_order(plan, place + 1, step)
    repair_keeps_order(bumped, place, step)
    write_leaves_above(bumped.repair_above(place, step), place, step)
  } else {
    write_leaves_above(plan, place, before + step)
  }

  order_extends_down(plan, plan.update(place, step), 0, place)
}

// What the general code needs of the rules, on its way through each case.
proof fn update_has_room<S: Store>(plan: Plan<S>, place: Size, step: Step) {
  require plan.is_in_order(0)
  claim plan.is_in_order(place + 1) and plan.repair_above(place, step).digit(place + 1) != 2 * step
  claim plan.repair_above(place, step).digit(place) == plan.digit(place)
  claim if plan.digit(place) == 2 * step {
    plan.digit(place + 1) != 2 * step and plan.bump(place + 1, step).is_in_order(place + 1)
  }

  if plan.digit(place) == 2 * step { bump_keeps_order(plan, place + 1, step) }
}

proof fn repair_keeps_order<S: Store>(plan: Plan<S>, place: Size, step: Step) {
  spec after = plan.repair_above(place, step)

  require plan.is_in_order(place + 1)

  claim after.is_in_order(place + 1) and not after.starts_run(place + 1, step)
  claim after.agrees_with(plan, 0, place + 1)

  end = place + 1 + plan.link(place + 1)
  if plan.digit(place + 1) * step > 0 and plan.digit(end) == 2 * step {
    carry_keeps_order(plan, end, step)
    order_extends_down(plan, after, place + 1, end)
  }
}

proof fn carry_keeps_order<S: Store>(plan: Plan<S>, place: Int, step: Step) {
  spec after = plan.carry(place, step)

  require place >= 0, plan.is_in_order(place + 1), not plan.starts_run(place + 1, step)

  claim after.is_in_order(place + 1) and after.digit(place) == 0
  claim after.agrees_with(plan, 0, place)

  bump_keeps_order(plan.write(place, 0, 0), place + 1, step)
}

proof fn bump_keeps_order<S: Store>(plan: Plan<S>, place: Int, step: Step) {
  spec after = plan.bump(place, step)

  require place >= 0, plan.is_in_order(place), not plan.starts_run(place, step)

  claim after.is_in_order(place) and after.agrees_with(plan, 0, place)

  order_holds_above(plan, after, place, place + 1)
}

proof fn write_leaves_above<S: Store>(plan: Plan<S>, place: Int, digit: Int) {
  spec after = plan.write(place, digit, 0)

  require place >= 0, -2 <= digit <= 2, plan.is_in_order(place + 1)

  claim after.is_in_order(place + 1) and after.agrees_with(plan, 0, place)
  claim every step: Step {
    after.starts_run(place + 1, step) == plan.starts_run(place + 1, step)
  }

  order_holds_above(plan, after, place + 1, place + 1)
}

// The runs from one place up don't depend on anything below it.
proof fn order_holds_above<S: Store>(before: Plan<S>, after: Plan<S>, lowest: Int, place: Int) {
  require 0 <= lowest <= place
  require before.is_in_order(lowest), after.agrees_with(before, place, no_end)
  require after.is_in_range()
  claim after.is_in_order(place)
  claim every step: Step {
    after.starts_run(place, step) == before.starts_run(place, step)
  }

  claim every step: Step {
    if lowest < place and before.digit(place - 1) == 2 * step { not after.starts_run(place, step) }
  }
}

// If no run reaches up to a place or through it, the rules hold on each side of it separately.
proof fn order_extends_down<S: Store>(before: Plan<S>, after: Plan<S>, lowest: Int, place: Int) {
  require 0 <= lowest <= place
  require before.is_in_order(lowest), after.agrees_with(before, 0, place)
  require after.is_in_order(place + 1)
  require -1 <= after.digit(place) <= 1
  require every step: Step {
    if after.digit(place) == step { not after.starts_run(place + 1, step) }
  }

  claim after.is_in_order(lowest)
}

// A 2 links to itself, and there's no other just above it, or above a 1 that's just above it.
proof fn twos_are_apart<S: Store>(plan: Plan<S>, lowest: Int, place: Place, step: Step) {
  require plan.is_in_order(lowest), lowest <= place, plan.digit(place) == 2 * step
  claim plan.link(place) == 0
  claim place + 1 >= no_end or plan.digit(place + 1) != 2 * step
  claim place + 2 >= no_end or plan.digit(place + 1) != step or plan.digit(place + 2) != 2 * step
}

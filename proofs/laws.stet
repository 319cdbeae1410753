// Proves what an update does to the sum and the digits, given that it follows the plan.
part of counters

proof fn planned_update_is_right<S: Store>(
  before: S,
  after: S,
  place: Size,
  step: Step,
  record: Update,
) {
  require Plan.start(before).is_in_order(0), record.follows_plan(before, after, place, step)
  claim Plan.start(after).is_in_order(0)
  claim after.total() == before.total() + step * (1 << place)
  claim every other: Place {
    record.lists(other) or after.cell(other) == before.cell(other)
  }

  plan = Plan.start(before).update(place, step)
  update_keeps_order(:start(before), place, step)
  order_holds_above(plan, :start(after), 0, 0)
  update_gains_its_power(before, place, step)
  total_has_gain(plan, record.rewrites())
  stored_worth(plan, after, 0)
  record_has_every_change(plan, record.rewrites())
}

spec fn Plan.origin(self) -> S {
  match self {
    :start(row) => row
    :then(earlier, _) => earlier.origin()
  }
}

// How much the writes add to the value.
spec fn Plan.gain(self) -> Int {
  :then(earlier, write) = self else return 0
  earlier.gain() + (write.after - earlier.digit(write.place)) * (1 << max(write.place, 0))
}

// The number that the digits make, from this place up.
spec fn Plan.worth(self, start: Int) -> Int {
  decreases no_end - start

  if start >= no_end { 0 } else { @digit(start) + 2 * @worth(start + 1) }
}

proof fn update_gains_its_power<S: Store>(row: S, place: Size, step: Step) {
  spec plan = Plan.start(row)

  claim plan.update(place, step).gain() == step * (1 << place)
  claim identical(plan.update(place, step).origin(), row)

  repair_gains_nothing(plan, place, step)
  repair_gains_nothing(plan.bump(place + 1, step), place, step)
}

proof fn repair_gains_nothing<S: Store>(plan: Plan<S>, place: Size, step: Step) {
  spec after = plan.repair_above(place, step)

  claim after.gain() == plan.gain() and after.digit(place) == plan.digit(place)
  claim identical(after.origin(), plan.origin())
}

proof fn total_has_gain<S: Store>(plan: Plan<S>, record: [Rewrite]) {
  require plan.is_recorded_in(record)
  claim plan.worth(0) == plan.origin().total() + plan.gain()

  if plan is :then(earlier, write) {
    total_has_gain(earlier, record[..record.size - 1])
    one_write_changes_worth(earlier, write, 0)
  } else {
    stored_worth(plan, plan.origin(), 0)
  }
}

proof fn one_write_changes_worth<S: Store>(plan: Plan<S>, write: Write, start: Int) {
  claim Plan.then(plan, write).worth(start) - plan.worth(start)
    == if start <= write.place < no_end {
      (write.after - plan.digit(write.place)) * (1 << (write.place - start))
    } else {
      0
    }

  decreases no_end - start

  if start < no_end { one_write_changes_worth(plan, write, start + 1) }
}

proof fn stored_worth<S: Store>(plan: Plan<S>, row: S, start: Int) {
  require start >= 0, plan.is_stored_in(row)
  claim plan.worth(start) == row.worth(start, no_end)
  decreases no_end - start

  if start < no_end { stored_worth(plan, row, start + 1) }
}

proof fn record_has_every_change<S: Store>(plan: Plan<S>, record: [Rewrite]) {
  require plan.is_recorded_in(record)
  claim every place: Place {
    record.any(each => each.place == place)
      or (plan.digit(place) == plan.origin().cell(place).digit
        and plan.link(place) == plan.origin().cell(place).link)
  }

  if plan is :then(earlier, _) { record_has_every_change(earlier, record[..record.size - 1]) }
}

proof fn planned_record_replays<C: AnyCounter, S: Store>(
  before: C,
  after: C,
  row: S,
  place: Size,
  step: Step,
  record: Update,
) {
  spec plan = Plan.start(row)

  require plan.is_shown_by(before), plan.update(place, step).is_shown_by(after)
  require plan.update(place, step).is_recorded_in(record.rewrites())

  claim record.replays(before, after)

  update_gains_its_power(row, place, step)
  update_is_never_idle(row, place, step)
  record_replays(plan.update(place, step), before, record.rewrites())
}

// Whether a caller sees the digits that the writes leave.
spec fn Plan.is_shown_by(self, counter: any AnyCounter) -> Bool {
  every place: Place { counter.digit_at(place) == @digit(place) }
}

// Whether some write leaves its digit as it was.
spec fn Plan.has_idle_write(self) -> Bool {
  self is :then(earlier, write)
    and (write.after == earlier.digit(write.place) or earlier.has_idle_write())
}

proof fn update_is_never_idle<S: Store>(row: S, place: Size, step: Step) {
  spec plan = Plan.start(row)

  claim not plan.update(place, step).has_idle_write()

  repair_is_never_idle(plan, place, step)
}

proof fn repair_is_never_idle<S: Store>(plan: Plan<S>, place: Size, step: Step) {
  claim plan.repair_above(place, step).has_idle_write() == plan.has_idle_write()
  claim plan.repair_above(place, step).digit(place) == plan.digit(place)
}

proof fn record_replays<S: Store>(plan: Plan<S>, before: any AnyCounter, record: [Rewrite]) {
  require plan.is_recorded_in(record),
    Plan.start(plan.origin()).is_shown_by(before),
    not plan.has_idle_write()
  claim every place: Place { plan.digit(place) == digit_after(before, record, place) }
  claim every at, write in record {
    write.before == digit_after(before, record[..at], write.place) and write.after != write.before
  }

  if plan is :then(earlier, _) { record_replays(earlier, before, record[..record.size - 1]) }
}

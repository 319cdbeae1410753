// Proves what the series of updates for an amount does, from what each of them does.
part of counters

// The number that an amount's lowest bits make.
spec fn low_bits_of(amount: Amount, count: Int) -> Int {
  opaque

  require 0 <= count <= amount_bits

  amount % (1 << count)
}

proof fn one_more_bit(amount: Amount, exponent: Int) {
  require 0 <= exponent < amount_bits
  claim low_bits_of(amount, exponent + 1)
    == low_bits_of(amount, exponent) + if has_one_at(amount, exponent) { 1 << exponent } else { 0 }
  claim has_one_at(amount, exponent) == (((amount >> exponent) & 1) == 1)
}

proof fn no_higher_bits(amount: Amount) {
  claim low_bits_of(amount, amount.bit_width()) == amount
  claim every exponent: Size {
    if exponent >= amount.bit_width() { not has_one_at(amount, exponent) }
  }
}

proof fn no_higher_ones(amount: Amount, count: Int) {
  require amount.bit_width() <= count <= amount_bits
  claim ones_in(amount, count) == ones_in(amount, amount.bit_width())
  decreases count

  if count > amount.bit_width() { no_higher_ones(amount, count - 1) }
}

// This plan's writes, made after another's in place of its own start.
spec fn Plan.after(self, base: Plan<S>) -> Plan<S> {
  match self {
    :start(_) => base
    :then(earlier, write) => :then(earlier.after(base), write)
  }
}

// A plan may read above the highest place, so this is a number with no limit.
spec data Spot { place: Int }

spec fn Plan.reads_as<S: Store, T: Store>(self, other: Plan<T>) -> Bool {
  every spot: Spot {
    if spot.place >= 0 {
      @digit(spot.place) == other.digit(spot.place) and @link(spot.place) == other.link(spot.place)
    }
  }
}

proof fn nothing_is_above_the_top<S: Store>(plan: Plan<S>, record: [Rewrite], place: Int) {
  require plan.is_recorded_in(record), place >= no_end
  claim plan.digit(place) == 0 and plan.link(place) == 0

  if plan is :then(earlier, _) {
    nothing_is_above_the_top(earlier, record[..record.size - 1], place)
  }
}

proof fn stored_plan_reads_as_its_row<S: Store>(plan: Plan<S>, record: [Rewrite], row: S) {
  require plan.is_stored_in(row), plan.is_recorded_in(record)
  claim plan.reads_as(Plan.start(row))

  prove every spot: Spot {
    if spot.place >= no_end { plan.digit(spot.place) == 0 and plan.link(spot.place) == 0 }
  } by {
    nothing_is_above_the_top(plan, record, spot.place)
  }
}

proof fn later_writes_read_alike<S: Store>(plan: Plan<S>, base: Plan<S>) {
  require base.reads_as(Plan.start(plan.origin()))
  claim plan.after(base).reads_as(plan)

  if plan is :then(earlier, _) { later_writes_read_alike(earlier, base) }
}

proof fn later_bump<S: Store>(plan: Plan<S>, base: Plan<S>, place: Int, step: Step) {
  require base.reads_as(Plan.start(plan.origin())), place >= 0
  claim identical(plan.after(base).bump(place, step), plan.bump(place, step).after(base))

  later_writes_read_alike(plan, base)
}

proof fn later_repair<S: Store>(plan: Plan<S>, base: Plan<S>, place: Size, step: Step) {
  require base.reads_as(Plan.start(plan.origin()))
  claim identical(
    plan.after(base).repair_above(place, step),
    plan.repair_above(place, step).after(base),
  )

  later_writes_read_alike(plan, base)
}

proof fn later_update<S: Store>(row: S, base: Plan<S>, place: Size, step: Step) {
  spec plan = Plan.start(row)

  require base.reads_as(plan)

  claim identical(base.update(place, step), plan.update(place, step).after(base))

  later_repair(plan, base, place, step)
  later_bump(plan.repair_above(place, step).write(place, 0, 0), base, place + 1, step)
}

proof fn records_join<S: Store>(plan: Plan<S>, base: Plan<S>, first: [Rewrite], second: [Rewrite]) {
  require base.reads_as(Plan.start(plan.origin()))
  require base.is_recorded_in(first), plan.is_recorded_in(second)
  claim plan.after(base).is_recorded_in(first + second)

  if plan is :then(earlier, write) {
    records_join(earlier, base, first, second[..second.size - 1])
    later_writes_read_alike(earlier, base)
  }
}

// An update that follows its own plan carries on the plan that led up to it.
proof fn update_extends_plan<S: Store>(
  plan: Plan<S>,
  earlier: [Rewrite],
  before: S,
  after: S,
  place: Size,
  step: Step,
  record: Update,
) {
  spec own = Plan.start(before).update(place, step)

  require plan.is_stored_in(before), plan.is_recorded_in(earlier)
  require record.follows_plan(before, after, place, step)

  claim plan.update(place, step).is_stored_in(after)
  claim plan.update(place, step).is_recorded_in(earlier + record.rewrites())

  stored_plan_reads_as_its_row(plan, earlier, before)
  update_gains_its_power(before, place, step)
  later_update(before, plan, place, step)
  later_writes_read_alike(own, plan)

  records_join(own, plan, earlier, record.rewrites())
}

proof fn series_is_never_idle<S: Store>(row: S, amount: Amount, count: Int, step: Step) {
  spec plan = Plan.start(row).update_each_bit(amount, count, step)

  require 0 <= count <= amount_bits

  claim identical(plan.origin(), row) and not plan.has_idle_write()

  decreases count

  if count > 0 {
    series_is_never_idle(row, amount, count - 1, step)
    one_more_is_never_idle(
      Plan.start(row).update_each_bit(amount, count - 1, step),
      count - 1,
      step,
    )
  }
}

proof fn one_more_is_never_idle<S: Store>(plan: Plan<S>, place: Size, step: Step) {
  claim plan.update(place, step).has_idle_write() == plan.has_idle_write()
  claim identical(plan.update(place, step).origin(), plan.origin())
}

proof fn planned_series_replays<C: AnyCounter, S: Store>(
  before: C,
  after: C,
  row: S,
  amount: Amount,
  step: Step,
  record: Updates,
) {
  spec plan = Plan.start(row).update_each_bit(amount, amount.bit_width(), step)

  require Plan.start(row).is_shown_by(before), plan.is_shown_by(after)
  require plan.is_recorded_in(record.rewrites())

  claim record.replays(before, after)

  series_is_never_idle(row, amount, amount.bit_width(), step)
  record_replays(plan, before, record.rewrites())
}

proof fn zeros_make_no_update<S: Store>(plan: Plan<S>, exponent: Size, count: Int, step: Step) {
  require 0 <= count <= exponent < amount_bits
  claim identical(plan.update_each_bit(1 << exponent, count, step), plan)
  decreases count

  if count > 0 { zeros_make_no_update(plan, exponent, count - 1, step) }
}

proof fn power_is_one_update<S: Store>(plan: Plan<S>, exponent: Size, step: Step) {
  spec amount = 1 << exponent

  require exponent < amount_bits

  claim identical(
    plan.update_each_bit(amount, amount.bit_width(), step),
    plan.update(exponent, step),
  )

  zeros_make_no_update(plan, exponent, exponent, step)
}

proof fn plan_has_one_record<S: Store>(plan: Plan<S>, a: [Rewrite], b: [Rewrite]) {
  require plan.is_recorded_in(a), plan.is_recorded_in(b)
  claim a == b

  if plan is :then(earlier, _) {
    plan_has_one_record(earlier, a[..a.size - 1], b[..b.size - 1])
  }
}

internal proof fn power_records_match<S: Store>(
  before: S,
  after_power: S,
  after_amount: S,
  exponent: Size,
  step: Step,
  by_power: [Rewrite],
  by_amount: [Rewrite],
) {
  spec plan = Plan.start(before)

  require exponent < amount_bits
  require Call { operand: :power(exponent), step }.follows_plan(before, after_power, by_power)
  require Call { operand: :amount(1 << exponent), step }.follows_plan(
    before, after_amount, by_amount,
  )

  claim by_power == by_amount

  power_is_one_update(plan, exponent, step)
  plan_has_one_record(plan.update(exponent, step), by_power, by_amount)
}

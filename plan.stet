// Says which writes an update makes, with no thought for storage or speed. It's never compiled. The
// general code and the quick code are each proved to make just these writes, so the rules only have
// to be proved once, of the plan.
part of counters

// Some digits, and the writes that have been made to them so far.
spec type Plan<S: Store> = start(S) | then(Plan<S>, Write)

spec data Write { place: Int, after: Int, link: Int } where link >= 0

spec fn Plan.update(self, place: Int, step: Step) -> Plan<S> {
  before = @digit(place)
  if before == 0 {
    @repair_above(place, step).write(place, step, 0)
  } else if before == step {
    @repair_above(place, step).carry(place, step)
  } else if before == 2 * step {
    @bump(place + 1, step).repair_above(place, step).write(place, step, 0)
  } else {
    @write(place, before + step, 0)
  }
}

// The updates for the lowest `count` bits of an amount.
spec fn Plan.update_each_bit(self, amount: Amount, count: Int, step: Step) -> Plan<S> {
  decreases count

  if count <= 0 { return self }
  earlier = @update_each_bit(amount, count - 1, step)
  if has_one_at(amount, count - 1) { earlier.update(count - 1, step) } else { earlier }
}

spec fn Plan.repair_above(self, place: Int, step: Step) -> Plan<S> {
  end = place + 1 + @link(place + 1)
  if @digit(place + 1) * step > 0 and @digit(end) == 2 * step { @carry(end, step) } else { self }
}

spec fn Plan.carry(self, place: Int, step: Step) -> Plan<S> {
  @write(place, 0, 0).bump(place + 1, step)
}

spec fn Plan.bump(self, place: Int, step: Step) -> Plan<S> {
  @write(place, @digit(place) + step, if @digit(place) == 0 { @link(place + 1) + 1 } else { 0 })
}

spec fn Plan.write(self, place: Int, after: Int, link: Int) -> Plan<S> {
  require link >= 0

  :then(self, Write { place, after, link })
}

spec fn Plan.digit(self, place: Int) -> Int {
  match self {
    :start(row) => row.cell(place).digit
    :then(earlier, write) => if write.place == place { write.after } else { earlier.digit(place) }
  }
}

spec fn Plan.link(self, place: Int) -> Int {
  claim result >= 0

  match self {
    :start(row) => row.cell(place).link
    :then(earlier, write) => if write.place == place { write.link } else { earlier.link(place) }
  }
}

// Whether an update made just the planned writes, and this is their record.
spec fn Update.follows_plan<S: Store>(self, before: S, after: S, place: Int, step: Step) -> Bool {
  plan = Plan.start(before).update(place, step)
  plan.is_stored_in(after) and plan.is_recorded_in(@rewrites())
}

// The same, for the updates of an amount.
spec fn Updates.follows_plan<S: Store>(
  self,
  before: S,
  after: S,
  amount: Amount,
  step: Step,
) -> Bool {
  plan = Plan.start(before).update_each_bit(amount, amount.bit_width(), step)
  plan.is_stored_in(after) and plan.is_recorded_in(@rewrites())
}

// Whether the store holds what the writes leave.
spec fn Plan.is_stored_in(self, row: S) -> Bool {
  every place: Place {
    row.cell(place).digit == @digit(place) and row.cell(place).link == @link(place)
  }
}

// Whether the record has these writes and no others, in this order, each with the digit that it
// found.
spec fn Plan.is_recorded_in(self, record: [Rewrite]) -> Bool {
  match self {
    :start(_) => record.size == 0
    :then(earlier, write) => record.last() is some(last)
      and last.place == write.place
      and last.before == earlier.digit(write.place)
      and last.after == write.after
      and earlier.is_recorded_in(record[..record.size - 1])
  }
}

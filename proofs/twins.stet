// Proves that the writes of an update depend only on the digits and links that it finds, and not on
// which kind of counter holds them. proved.stet uses this.
part of counters

// Whether the two have the same digit and link at every place.
internal spec fn PreparedCounter.is_twin_of(self, other: Counter) -> Bool {
  Plan.start(@digits).has_cells_of(Plan.start(other.digits))
}

// Whether its digits are a number's lowest bits, with no links.
internal spec fn Counter.has_bits(self, n: Int, count: Int) -> Bool {
  every place: Place {
    @digits.cell(place) == Cell { digit: if place < count { flat.signed_bit(n, place) } else { 0 } }
  }
}

spec fn Plan.has_cells_of<S: Store, T: Store>(self, other: Plan<T>) -> Bool {
  every place: Place {
    @digit(place) == other.digit(place) and @link(place) == other.link(place)
  }
}

spec fn Plan.has_writes_of<S: Store, T: Store>(self, other: Plan<T>) -> Bool {
  :then(earlier, write) = self else return other is :start(_) and @has_cells_of(other)
  other is :then(other_earlier, other_write)
    and write == other_write
    and earlier.has_writes_of(other_earlier)
}

proof fn same_writes_leave_same_cells(a: Plan<FlatDigits>, b: Plan<Digits>) {
  require a.has_writes_of(b)
  claim a.has_cells_of(b)

  if a is :then(earlier, _) and b is :then(other, _) {
    same_writes_leave_same_cells(earlier, other)
  }
}

proof fn same_writes_have_one_record(
  a: Plan<FlatDigits>,
  b: Plan<Digits>,
  ours: [Rewrite],
  theirs: [Rewrite],
) {
  require a.has_writes_of(b), a.is_recorded_in(ours), b.is_recorded_in(theirs)
  claim ours == theirs

  if a is :then(earlier, _) and b is :then(other, _) {
    same_writes_leave_same_cells(earlier, other)
    same_writes_have_one_record(earlier, other, ours[..ours.size - 1], theirs[..theirs.size - 1])
  }
}

proof fn same_writes_read_alike(a: Plan<FlatDigits>, b: Plan<Digits>, place: Int) {
  require a.has_writes_of(b), place >= 0
  claim a.digit(place) == b.digit(place) and a.link(place) == b.link(place)

  if a is :then(earlier, _) and b is :then(other, _) {
    same_writes_read_alike(earlier, other, place)
  }
}

proof fn bumps_match(a: Plan<FlatDigits>, b: Plan<Digits>, place: Int, step: Step) {
  require a.has_writes_of(b), 0 <= place
  claim a.bump(place, step).has_writes_of(b.bump(place, step))

  same_writes_read_alike(a, b, place)
}

proof fn repairs_match(a: Plan<FlatDigits>, b: Plan<Digits>, place: Size, step: Step) {
  require a.has_writes_of(b)
  claim a.repair_above(place, step).has_writes_of(b.repair_above(place, step))

  same_writes_read_alike(a, b, place + 1)
}

proof fn updates_match(a: Plan<FlatDigits>, b: Plan<Digits>, place: Size, step: Step) {
  require a.has_writes_of(b)
  claim a.update(place, step).has_writes_of(b.update(place, step))

  same_writes_read_alike(a, b, place)
  repairs_match(a, b, place, step)
  bumps_match(a, b, place + 1, step)
}

proof fn series_match(
  a: Plan<FlatDigits>,
  b: Plan<Digits>,
  amount: Amount,
  count: Int,
  step: Step,
) {
  require a.has_writes_of(b), 0 <= count <= amount_bits
  claim a.update_each_bit(amount, count, step).has_writes_of(b.update_each_bit(amount, count, step))
  decreases count

  if count > 0 {
    series_match(a, b, amount, count - 1, step)
    updates_match(
      a.update_each_bit(amount, count - 1, step),
      b.update_each_bit(amount, count - 1, step),
      count - 1,
      step,
    )
  }
}

internal proof fn twins_stay_twins(
  prepared: PreparedCounter,
  prepared_after: PreparedCounter,
  ours: [Rewrite],
  counter: Counter,
  counter_after: Counter,
  theirs: [Rewrite],
  call: Call,
) {
  spec a = Plan.start(prepared.digits)
  spec b = Plan.start(counter.digits)

  require prepared.is_twin_of(counter)
  require call.follows_plan(prepared.digits, prepared_after.digits, ours)
  require call.follows_plan(counter.digits, counter_after.digits, theirs)

  claim prepared_after.is_twin_of(counter_after) and ours == theirs

  match call.operand {
    :power(exponent) => updates_match(a, b, exponent, call.step)
    :amount(amount) => series_match(a, b, amount, amount.bit_width(), call.step)
  }

  same_writes_have_one_record(a.make(call), b.make(call), ours, theirs)
}

internal proof fn next_bit_is_one_write(
  before: Counter,
  after: Counter,
  record: [Rewrite],
  n: Int,
  place: Size,
  step: Step,
) {
  require before.has_bits(n, place), flat.signed_bit(n, place) == step
  require Call { operand: :power(place), step }.follows_plan(before.digits, after.digits, record)
  claim after.has_bits(n, place + 1)

  prove identical(
    Plan.start(before.digits).update(place, step),
    Plan.start(before.digits).write(place, step, 0),
  )
}

internal proof fn same_bits_make_twins(
  prepared: PreparedCounter,
  counter: Counter,
  n: Int,
  count: Size,
) {
  require counter.has_bits(n, count), n.abs() < 1 << count
  require every place: Place {
    prepared.digit(place) == flat.signed_bit(n, place) and prepared.link_at(place) == 0
  }

  claim prepared.is_twin_of(counter)

  prove every place: Place {
    if place >= count { flat.signed_bit(n, place) == 0 }
  } by {
    flat.high_bits_are_zero(n.abs(), count, place)
  }
}

// Makes any update, a cell at a time, for either kind of counter. A PreparedCounter makes all its
// updates this way. A Counter makes most of its own the faster way, in quick.stet.
part of counters

// Adding and subtracting are mirror images, so the comments below speak only of adding.
internal type Step = i8 where it == 1 or it == -1

// A record that's still being written.
type Draft<S: Store> { slots: [Rewrite; max_rewrites], size: Size, plan: ProofOnly<Plan<S>> }
  where size <= max_rewrites

fn update_anywhere<S: Store>(edit row: S, place: Size, step: Step) -> Update {
  proved require row.is_sound() and Plan.start(row).is_in_order(0)
  claim row.is_sound() and result.follows_plan(old row, row, place, step)

  // It finds its repair without a search.
  claim Digits.set.calls.size <= max_rewrites
  claim Digits.get.calls.size <= 3 and Digits.digit.calls.size <= 4
  claim FlatDigits.set.calls.size <= max_rewrites
  claim FlatDigits.get.calls.size <= 3 and FlatDigits.digit.calls.size <= 4

  var record = Draft<S> {
    slots: [Rewrite { place: 0, before: 0, after: 0 }; max_rewrites],
    size: 0,
    plan: proof_only(:start(row)),
  }

  prove record.tracks(row)  // Nothing has been written yet.
  before = row.digit(place)
  proof update_has_room(record.plan, place, step)
  match before * step {
    // 0 + 1 is 1, which would join the run above to whatever is below.
    0 => {
      repair_above(edit row, place, step, edit record)
      write(edit row, Rewrite { place, before, after: step }, 0, edit record)
    }
    // 1 + 1 is 0 and a carry, which needs room above.
    1 => {
      repair_above(edit row, place, step, edit record)
      carry(edit row, place, before, step, edit record)
    }
    // 2 + 1 is 1 and a carry. There's always room above a 2, but the carry may start a run there.
    2 => {
      bump(edit row, place + 1, step, edit record)
      repair_above(edit row, place, step, edit record)
      write(edit row, Rewrite { place, before, after: step }, 0, edit record)
    }
    // A negative digit just gets closer to 0.
    else => {
      write(edit row, Rewrite { place, before, after: before + step }, 0, edit record)
    }
  }

  record.finish()
}

// Whether the store and the record both have just the writes that the plan has so far.
spec fn Draft.tracks(self, row: S) -> Bool {
  opaque

  row.is_sound() and @plan.is_stored_in(row) and @plan.is_recorded_in(@slots[..@size])
}

fn Draft.finish(self) -> Update {
  claim result.rewrites() == @slots[..@size]

  [a, b, c, d] = @slots
  match @size {
    1 => Update { writes: :one([a]) }
    2 => Update { writes: :two([a, b]) }
    3 => Update { writes: :three([a, b, c]) }
    4 => Update { writes: :four([a, b, c, d]) }
    else => panic("an update writes its own place")
  }
}

// Repairs the 2 at the end of the run that starts just above this place, if there's such a run.
fn repair_above<S: Store>(edit row: S, place: Place, step: Step, edit record: Draft<S>) {
  proved require record.tracks(row) and record.size <= max_rewrites - 2
  proved require record.plan.is_in_order(place + 1)
  claim record.tracks(row) and old record.size <= record.size <= old record.size + 2
  claim identical(record.plan, (old record.plan).repair_above(place, step))

  start = climb(place, 1)
  above = row.get(start)
  if above.digit * step <= 0 { return }
  end = climb(start, above.link)
  if row.digit(end) != 2 * step { return }
  proof twos_are_apart(record.plan, place + 1, end, step)
  carry(edit row, end, 2 * step, step, edit record)
}

// Clears a digit, and adds one to the next.
fn carry<S: Store>(edit row: S, place: Place, before: Digit, step: Step, edit record: Draft<S>) {
  proved require record.tracks(row) and record.size <= max_rewrites - 2
  proved require before == record.plan.digit(place)
  proved require place == Int.max_value() or record.plan.digit(place + 1) != 2 * step
  claim record.tracks(row) and record.size == old record.size + 2
  claim identical(record.plan, (old record.plan).carry(place, step))

  write(edit row, Rewrite { place, before, after: 0 }, 0, edit record)
  bump(edit row, climb(place, 1), step, edit record)
}

// Adds one to a digit that has room for it. A new 1 joins any run above it, and so shares its end.
fn bump<S: Store>(edit row: S, place: Place, step: Step, edit record: Draft<S>) {
  proved require record.tracks(row) and record.size < max_rewrites
  proved require record.plan.digit(place) != 2 * step
  claim record.tracks(row) and record.size == old record.size + 1
  claim identical(record.plan, (old record.plan).bump(place, step))

  before = row.digit(place)
  if before == 2 * step { never }
  link = if before == 0 { climb(row.get(climb(place, 1)).link, 1) } else { 0 }
  write(edit row, Rewrite { place, before, after: before + step }, link, edit record)
}

// Every write of `update_anywhere` comes through here, so the record can't miss one.
fn write<S: Store>(edit row: S, rewrite: Rewrite, link: Place, edit record: Draft<S>) {
  proved require record.tracks(row) and record.size < max_rewrites
  proved require rewrite.before == record.plan.digit(rewrite.place)
  claim record.tracks(row) and record.size == old record.size + 1
  claim identical(record.plan, (old record.plan).write(rewrite.place, rewrite.after, link))

  row.set(rewrite.place, Cell { digit: rewrite.after, link })
  record.slots[record.size] = rewrite
  record.size += 1
  record.plan = proof_only(record.plan.write(rewrite.place, rewrite.after, link))
}

// An exponent is at most 2^56, and it takes more updates than could ever be made for their carries
// to climb from there to 2^63.
fn climb(place: Place, distance: Place) -> Place {
  place.checked_add(distance) else panic("carries stay far below the highest place")
}

// Times every update of a large counter, and every tick of a prepared one, to catch one that's
// rarely slow. No claim limits an update's time, or sees a copy, a walk or a freeing of the tree.
//
// A busy machine or a page fault can stall any update, but not the same one in run after run. So an
// update only fails if it's late every time.
import big
import counters { Counter, PreparedCounter }
import random

// An honest update takes under a tenth of this, and just walking the large tree takes far longer.
const deadline = 100us
const runs = 6

// A tick is an update and then the sign. An honest one takes under a tenth of this too.
const tick_deadline = 20us
const places = 16_000_001

data Change { exponent: Size, is_add: Bool }

fn changes() -> List<Change> {
  var rng = random.new(1), all = List<Change>()

  // A row of ones, a run along all of it, and then updates below that run.
  width = 1 << 22
  all += List.filled_by(width, n => Change { exponent: n, is_add: true })
  all += List.filled_by(width, n => Change { exponent: width - 1 - n, is_add: true })
  all += List.filled_by(1000, turn => Change { exponent: 0, is_add: turn % 3 > 0 })

  // A large tree, which then has to grow by every level that it can.
  scattered = List.filled_by(30_000, _ => Change { exponent: rng.below(1 << 32), is_add: true })
  all += scattered
  all += List.filled_by(25, n => Change { exponent: 1 << (32 + n), is_add: true })

  // Large parts of the tree go blank, and are left behind.
  distant = scattered.map(each => Change { ..each, exponent: each.exponent + (1 << 48) })
  for batch in [distant, distant.map(each => Change { ..each, is_add: false })] { all += batch }
  all += scattered.map(each => Change { ..each, is_add: false })
  all
}

// Returns the positions of the updates that missed the deadline.
fn late_updates(all: [Change], run: Size) -> Set<Int> {
  // This takes up a different amount of memory in each run, so that page faults fall elsewhere.
  var ballast = Counter.new()
  for n in 0..run * 1000 { ballast.add_power(n * 1_000_003) }

  var counter = Counter.new(), late = Set<Int>()
  for at, change in all {
    start = Clock.monotonic()
    if change.is_add {
      counter.add_power(change.exponent)
    } else {
      counter.subtract_power(change.exponent)
    }

    if Clock.monotonic() - start > deadline { late.add(at) }
  }

  // Using the counters keeps the compiler from dropping the work.
  if counter.compare(ballast) != 1 { panic("expected that the highest digits are there") }
  late
}

// These start from a row of ones.
fn ticks() -> List<Change> {
  var rng = random.new(1), all = [Change { exponent: places - 1, is_add: false }].list()

  // Every digit cancels, and each of these changes the sign.
  all += List.filled_by(1000, turn => Change { exponent: 0, is_add: turn % 2 == 0 })
  for _ in 0..30_000 {
    exponent = rng.below(places)
    all += [Change { exponent, is_add: true }, Change { exponent, is_add: false }]
  }

  // A long run, updates below it, and carries past the top.
  all += List.filled_by(1 << 20, n => Change { exponent: (1 << 20) - n, is_add: true })
  all += List.filled_by(1000, turn => Change { exponent: 0, is_add: turn % 3 > 0 })
  all + List.filled(100_000, Change { exponent: places - 1, is_add: true })
}

fn late_ticks(all: [Change]) -> Set<Int> {
  var timer = PreparedCounter.new(places, big.Integer.from_int(1).shl(places - 1).sub_int(1))
  var late = Set<Int>(), times_negative = 0
  for at, change in all {
    start = Clock.monotonic()
    if change.is_add {
      timer.add_power(change.exponent)
    } else {
      timer.subtract_power(change.exponent)
    }

    if timer.sign() < 0 { times_negative += 1 }
    if Clock.monotonic() - start > tick_deadline { late.add(at) }
  }

  if times_negative != 30_501 { panic("expected that the digits cancel") }
  late
}

// An amount is up to 63 updates, so its tick has the longer deadline. Each of these is subtracted
// from digits that all cancel, and then added back.
fn late_amounts(amounts: [Int]) -> Set<Int> {
  var timer = PreparedCounter.new(places, big.Integer.from_int(1).shl(places - 1).sub_int(1))
  timer.subtract_power(places - 1)
  timer.add_power(0)
  var late = Set<Int>()
  for at, amount in amounts {
    for is_add in [false, true] {
      start = Clock.monotonic()
      if is_add { timer.add_amount(amount) } else { timer.subtract_amount(amount) }
      sign = timer.sign()
      if Clock.monotonic() - start > deadline { late.add(at) }
      if sign != (if is_add { 0 } else { -1 }) { panic("expected that the digits cancel") }
    }
  }

  late
}

fn expect_none_always_late<E>(name: fn(Int) -> Text, late_in_run: fn(Size) -> Set<Int> fails E) {
  var always_late = late_in_run(0)
  for run in 1..runs {
    if always_late.is_empty() { break }
    always_late = always_late.intersection(late_in_run(run))
  }

  for at in always_late {
    Log.line("change {at}, of {name(at)}, was late in every run")
  }

  if not always_late.is_empty() { panic("expected that no update is always late") }
}

fn main() {
  updates = changes()
  expect_none_always_late(at => "2^{updates[at].exponent}", run => late_updates(updates, run))
  prepared = ticks()
  expect_none_always_late(at => "2^{prepared[at].exponent}", _ => late_ticks(prepared))
  var rng = random.new(1)
  amounts = List.filled(1000, Int.max_value())
    + List.filled_by(50_000, at => 1 + rng.below(Int.max_value() >> (at % 63)))
  expect_none_always_late(at => "{amounts[at]}", _ => late_amounts(amounts))
}

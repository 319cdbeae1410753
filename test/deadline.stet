// Times every update of a large counter, and every tick of a prepared one, to catch one that's
// rarely slow. No claim limits an update's time, or sees a copy, a walk or a freeing of the tree.
//
// A busy machine or a page fault can stall any update, but not the same one in run after run. So an
// update only fails if it's late every time.
import counters { Counter, PreparedCounter }
import random
import /testing/scripts { check }
import /testing/values { Change, apply, apply_prepared, change_of, opposite, power_of_two }

// An honest update takes under a tenth of this, and just walking the large tree takes far longer.
const deadline = 100us
const runs = 6

// A tick is an update and then the sign. An honest one takes under a tenth of this too.
const tick_deadline = 20us
const places = 16_000_001

// Times each turn by itself, and returns the numbers of those that took longer than the limit.
fn late_turns(count: Size, limit: Duration, take_turn: fn(Size)) -> Set<Int> {
  var late = Set<Int>()
  for turn in 0..count {
    start = Clock.monotonic()
    take_turn(turn)
    if Clock.monotonic() - start > limit { late.add(turn) }
  }

  late
}

fn changes() -> List<Change> {
  var rng = random.new(1), all = List<Change>()

  // A row of ones, a run along all of it, and then updates below that run.
  width = 1 << 22
  all += List.filled_by(width, n => Change.add(n))
  all += List.filled_by(width, n => Change.add(width - 1 - n))
  all += List.filled_by(1000, turn => change_of(0, turn % 3 > 0))

  // A large tree, which then has to grow by every level that it can.
  scattered = List.filled_by(30_000, _ => Change.add(rng.below(1 << 32)))
  all += scattered
  all += List.filled_by(25, n => Change.add(1 << (32 + n)))

  // Large parts of the tree go blank, and are left behind.
  distant = scattered.map(each => Change.add(each.exponent() + (1 << 48)))
  for batch in [distant, distant.map(opposite)] { all += batch }
  all += scattered.map(opposite)
  all
}

// Returns the positions of the updates that missed the deadline.
fn late_updates(all: [Change], run: Size) -> Set<Int> {
  // This takes up a different amount of memory in each run, so that page faults fall elsewhere.
  var ballast = Counter.new()
  for n in 0..run * 1000 { ballast.add_power(n * 1_000_003) }

  var counter = Counter.new()
  late = late_turns(all.size, deadline, at => { apply(edit counter, all[at]) })

  // Using the counters keeps the compiler from dropping the work.
  check(counter.compare(ballast) == 1, "the highest digits are there")
  late
}

fn row_of_ones() -> PreparedCounter {
  PreparedCounter.new(places, power_of_two(places - 1).sub_int(1))
}

// These start from a row of ones.
fn ticks() -> List<Change> {
  var rng = random.new(1), all = [Change.subtract(places - 1)].list()

  // Every digit cancels, and each of these changes the sign.
  all += List.filled_by(1000, turn => change_of(0, turn % 2 == 0))
  for _ in 0..30_000 {
    exponent = rng.below(places)
    all += [Change.add(exponent), Change.subtract(exponent)]
  }

  // A long run, updates below it, and carries past the top.
  all += List.filled_by(1 << 20, n => Change.add((1 << 20) - n))
  all += List.filled_by(1000, turn => change_of(0, turn % 3 > 0))
  all + List.filled(100_000, Change.add(places - 1))
}

fn late_ticks(all: [Change]) -> Set<Int> {
  var timer = row_of_ones(), times_negative = 0
  late = late_turns(all.size, tick_deadline, at => {
    apply_prepared(edit timer, all[at])
    if timer.sign() < 0 { times_negative += 1 }
  })

  check(times_negative == 30_501, "the digits cancel")
  late
}

// An amount is up to 63 updates, so its tick has the longer deadline. Each of these is subtracted
// from digits that all cancel, and then added back.
fn late_amounts(amounts: [Int]) -> Set<Int> {
  var timer = row_of_ones()
  timer.subtract_power(places - 1)
  timer.add_power(0)
  late = late_turns(2 * amounts.size, deadline, turn => {
    (amount, is_add) = (amounts[turn / 2], turn % 2 == 1)
    if is_add { timer.add_amount(amount) } else { timer.subtract_amount(amount) }
    check(timer.sign() == (if is_add { 0 } else { -1 }), "the digits cancel")
  })

  Set.of(late.map(turn => turn / 2))
}

fn expect_none_always_late<E>(name: fn(Int) -> Text, late_in_run: fn(Size) -> Set<Int> fails E) {
  var always_late = late_in_run(0)
  for run in 1..runs {
    if always_late.is_empty() { break }
    always_late = always_late.intersection(late_in_run(run))
  }

  for at in always_late {
    Log.line("change {at}, of {name(at)}, was late in every run")
  }

  check(always_late.is_empty(), "no update is always late")
}

fn main() {
  updates = changes()
  expect_none_always_late(at => "2^{updates[at].exponent()}", run => late_updates(updates, run))
  prepared = ticks()
  expect_none_always_late(at => "2^{prepared[at].exponent()}", _ => late_ticks(prepared))
  var rng = random.new(1)
  amounts = List.filled(1000, Int.max_value())
    + List.filled_by(50_000, at => 1 + rng.below(Int.max_value() >> (at % 63)))
  expect_none_always_late(at => "{amounts[at]}", _ => late_amounts(amounts))
}

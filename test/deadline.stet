// Times every update of a large counter, to catch one that's rarely slow. No claim limits an
// update's time, or sees a copy, a walk or a freeing of the tree.
//
// A busy machine or a page fault can stall any update, but not the same one in run after run. So an
// update only fails if it's late every time.
import counters { Counter }
import random

// An honest update takes under a tenth of this, and just walking the large tree takes far longer.
const deadline = 100us
const runs = 6

data Change { exponent: Size, is_add: Bool }

fn changes() -> List<Change> {
  var rng = random.new(1), all = List<Change>()

  // A row of ones, a run along all of it, and then updates below that run.
  width = 1 << 22
  all += List.filled_by(width, n => Change { exponent: n, is_add: true })
  all += List.filled_by(width, n => Change { exponent: width - 1 - n, is_add: true })
  all += List.filled_by(1000, turn => Change { exponent: 0, is_add: turn % 3 > 0 })

  // A large tree, which then has to grow by every level that it can.
  scattered = List.filled_by(30_000, _ => Change { exponent: rng.below(1 << 32), is_add: true })
  all += scattered
  all += List.filled_by(25, n => Change { exponent: 1 << (32 + n), is_add: true })

  // Large parts of the tree go blank, and are left behind.
  distant = scattered.map(each => Change { ..each, exponent: each.exponent + (1 << 48) })
  for batch in [distant, distant.map(each => Change { ..each, is_add: false })] { all += batch }
  all += scattered.map(each => Change { ..each, is_add: false })
  all
}

// Returns the positions of the updates that missed the deadline.
fn late_updates(all: [Change], run: Size) -> Set<Int> {
  // This takes up a different amount of memory in each run, so that page faults fall elsewhere.
  var ballast = Counter.new()
  for n in 0..run * 1000 { ballast.add_power(n * 1_000_003) }

  var counter = Counter.new(), late = Set<Int>()
  for at, change in all {
    start = Clock.monotonic()
    if change.is_add {
      counter.add_power(change.exponent)
    } else {
      counter.subtract_power(change.exponent)
    }

    if Clock.monotonic() - start > deadline { late.add(at) }
  }

  // Using the counters keeps the compiler from dropping the work.
  if counter.compare(ballast) != 1 { panic("expected that the highest digits are there") }
  late
}

fn main() {
  all = changes()
  var always_late = late_updates(all, 0)
  for run in 1..runs {
    if always_late.is_empty() { break }
    always_late = always_late.intersection(late_updates(all, run))
  }

  for at in always_late {
    Log.line("update {at}, of 2^{all[at].exponent}, was late in every run")
  }

  if not always_late.is_empty() { panic("expected that no update is always late") }
}

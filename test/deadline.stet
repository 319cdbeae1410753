// Times every update of a large counter, to catch one that's rarely slow. The claims on an update's
// steps don't count freeing memory, or what the allocator does, and this does.
//
// A busy machine can stall any update, but not the same one in run after run. So an update only
// fails if it's late every time.
import counters { Counter }
import random

// The slowest honest update, which waits for the allocator, takes about a tenth of this. Copying or
// freeing this counter takes many times more.
const deadline = 1ms
const runs = 6

data Change { exponent: Size, is_add: Bool }

fn changes() -> List<Change> {
  var rng = random.new(1), all = List<Change>()

  // A row of ones, a run along all of it, and then updates below that run.
  width = 1 << 22
  all += List.filled_by(width, n => Change { exponent: n, is_add: true })
  all += List.filled_by(width, n => Change { exponent: width - 1 - n, is_add: true })
  all += List.filled_by(1000, turn => Change { exponent: 0, is_add: turn % 3 > 0 })

  // A large tree, which then has to grow by every level that it can.
  scattered = List.filled_by(50_000, _ => Change { exponent: rng.below(1 << 30), is_add: true })
  all += scattered
  all += List.filled_by(27, n => Change { exponent: 1 << (30 + n), is_add: true })

  // Large parts of the tree go blank, and are left behind.
  distant = scattered.map(each => Change { ..each, exponent: each.exponent + (1 << 48) })
  for batch in [distant, distant.map(each => Change { ..each, is_add: false })] { all += batch }
  all += scattered.map(each => Change { ..each, is_add: false })
  all
}

// Returns the positions of the updates that missed the deadline.
fn late_updates(all: [Change]) -> Set<Int> {
  var counter = Counter.new(), late = Set<Int>()
  for at, change in all {
    start = Clock.monotonic()
    if change.is_add {
      counter.add_power(change.exponent)
    } else {
      counter.subtract_power(change.exponent)
    }

    if Clock.monotonic() - start > deadline { late.add(at) }
  }

  // Using the counter keeps the compiler from dropping the work.
  if counter.width() != (1 << 56) + 1 { panic("expected that the highest digit is there") }
  late
}

fn main() {
  all = changes()
  var always_late = late_updates(all)
  for _ in 1..runs {
    if always_late.is_empty() { break }
    always_late = always_late.intersection(late_updates(all))
  }

  if always_late.keys().first() is some(at) {
    panic("update {at}, {all[at]}, took over {deadline} in each of {runs} runs")
  }
}

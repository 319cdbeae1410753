// Times a counter beside an ordinary one, whose carries run through 64 bits at a time.
import counters { Counter }
import random

const updates = 2_000_000

// An ordinary counter is given all its room at the start, and wraps around if it goes below 0.
fn ripple(edit words: [u64], exponent: Size, is_add: Bool) {
  var amount = u64(1) << (exponent % 64)
  for edit word in words[exponent / 64..] {
    before = word
    word = if is_add { word +% amount } else { word -% amount }
    if (word > before) == is_add { return }
    amount = 1
  }
}

fn row(label: Str, width: Size, count: Size, change: fn(Int) -> (Size, Bool)) {
  var counter = Counter.new(), words = List.filled(width / 64 + 2, u64(0))
  for exponent in 0..width {
    counter.add_power(exponent)
    ripple(edit words, exponent, true)
  }

  changes = List.filled_by(count, change)
  start = Clock.monotonic()
  for (exponent, is_add) in changes {
    if is_add { counter.add_power(exponent) } else { counter.subtract_power(exponent) }
  }

  switched = Clock.monotonic()
  for (exponent, is_add) in changes { ripple(edit words, exponent, is_add) }
  end = Clock.monotonic()

  // Comparing the answers also keeps the compiler from dropping the work.
  value = counter.value()
  if not value.negative and value.magnitude.low_limbs(words.size) != words {
    panic("the two counters disagree")
  }

  times = [switched - start, end - switched].map(time => nanoseconds_each(time, count))
  Console.print("{label.pad_end(12)}{width.with_commas().pad_start(12)}{times.join("")}")
}

fn nanoseconds_each(time: Duration, count: Size) -> Text {
  (time.float_seconds() * 1e9 / F64(count)).to_fixed(0).pad_start(12)
}

fn main() {
  Console.print("Mean nanoseconds for an update, starting from a row of ones")
  Console.print("updates             ones   redundant    ordinary")
  var rng = random.new(1)
  for width in [64, 4096, 1 << 20, 1 << 24] {
    row("+1, +1, ...", width, updates, _ => (0, true))
    row("random", width, updates, _ => (rng.below(width), rng.below(4) > 0))
    row("+1, -1, ...", width, min(updates, (1 << 35) / width), turn => (0, turn % 2 == 0))
  }
}

// Times a tick that subtracts a whole amount and then asks the sign, on both kinds of counter.
import big
import counters { Counter, PreparedCounter }
import random

const ticks = 200_000
const top = 16_000_000

// Returns the mean nanoseconds for a tick. Checking the signs keeps the compiler from dropping it.
fn mean_time(amounts: [Int], tick: fn(Int) -> Int) -> Text {
  start = Clock.monotonic()
  for amount in amounts {
    if tick(amount) != 1 { panic("expected that the timer never runs out") }
  }

  ((Clock.monotonic() - start).float_seconds() * 1e9 / F64(amounts.size)).to_fixed(0).pad_start(12)
}

fn row(label: Str, amount_at: fn(Int) -> Int) {
  amounts = List.filled_by(ticks, amount_at)
  var counter = Counter.new()
  counter.add_power(top)
  var timer = PreparedCounter.new(top + 1, big.Integer.from_int(1).shl(top))
  unprepared = mean_time(amounts, amount => {
    counter.subtract_amount(amount)
    counter.sign()
  })

  prepared = mean_time(amounts, amount => {
    timer.subtract_amount(amount)
    timer.sign()
  })

  if timer.compare_unprepared(counter) != 0 { panic("the two counters disagree") }
  Console.print("{label.pad_end(20)}{unprepared}{prepared}")
}

fn main() {
  Console.print("Mean nanoseconds for a tick, counting down from 2^{top.with_commas()}")
  Console.print("amounts                  Counter    prepared")
  var rng = random.new(1)
  row("1", _ => 1)
  row("random, 20 bits", _ => rng.below(1 << 20))
  row("random, 63 bits", _ => rng.below(Int.max_value()))
  row("2^63 - 1", _ => Int.max_value())
}

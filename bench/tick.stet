// Times a prepared counter's tick, which is an update and then a request for the sign.
import big
import counters { PreparedCounter }
import random

const ticks = 2_000_000

fn row(label: Str, take timer: PreparedCounter, change: fn(Int) -> (Size, Bool)) {
  changes = List.filled_by(ticks, change)
  var signs = 0
  start = Clock.monotonic()
  for (exponent, is_add) in changes {
    if is_add { timer.add_power(exponent) } else { timer.subtract_power(exponent) }
    signs += timer.sign()
  }

  mean = (Clock.monotonic() - start).float_seconds() * 1e9 / F64(ticks)

  // Printing the signs' sum keeps the compiler from dropping the work.
  cells = [timer.places.with_commas(), mean.to_fixed(0), signs.with_commas()]
  Console.print(label.pad_end(28) + cells.map(cell => cell.pad_start(13)).join(""))
}

fn main() {
  Console.print("ticks                              places      mean ns sum of signs")
  var rng = random.new(1)
  for top in [4096, 16_000_000] {
    start = Clock.monotonic()
    var timer = PreparedCounter.new(top + 1, big.Integer.from_int(1).shl(top).sub_int(1))
    Log.line("preparing {top + 1} places took {Clock.monotonic() - start}")
    row("-1, -1, ...", timer, _ => (0, false))
    row("random", timer, _ => (rng.below(top), rng.below(2) == 0))

    timer.subtract_power(top)
    row("cancelling: +1, -1, ...", timer, turn => (0, turn % 2 == 0))

    // Each of these changes the sign, and so a summary in every row.
    var exponent = 0
    row("cancelling: random, undone", timer, turn => {
      if turn % 2 == 0 { exponent = rng.below(top) }
      (exponent, turn % 2 == 0)
    })
  }
}

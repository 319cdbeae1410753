// Prepares a counter for the case that's named, and then makes its ticks, unless it's told to stop
// first. The scripts in test/ build this, to look at the code that a caller's tick runs.
import big
import counters { PreparedCounter }
import random

// What a tick does before it asks for the sign.
type Tick = add_power(Size) | subtract_power(Size) | add_amount(Int) | subtract_amount(Int)

data Case { places: Size, start: Int, is_on_copy: Bool = false, ticks: List<Tick> }

fn case_named(name: Str) -> Case {
  match name {
    "powers" => Case { places: 8, start: 10, ticks: List.filled(3, Tick.subtract_power(0)) }
    "copy" => Case { places: 8, start: 10, is_on_copy: true, ticks: [:subtract_amount(3)] }
    "carries" => Case { places: 8, start: 255, ticks: [:add_amount(3)] }
    "drawn" => Case { places: 10_000, start: -1, ticks: drawn_ticks(10_000) }
    else => panic("there's no such case")
  }
}

// Returns batches of ticks that meet, and lean one way or the other, so that they make every kind
// of carry and repair. Some batches are then undone, which leaves digits that cancel.
fn drawn_ticks(places: Size) -> List<Tick> {
  var rng = random.new(1), ticks = List<Tick>()
  for _ in 0..500 {
    span = 1 + rng.below(63)
    lowest = rng.below(places - span + 1) >> rng.below(14)
    (adds_in_ten, amounts_in_ten) = (rng.below(11), rng.below(4))
    batch = List.filled_by(rng.below(100), _ => {
      is_add = rng.below(10) < adds_in_ten
      if rng.below(10) < amounts_in_ten {
        amount = rng.below(Int.max_value() >> (63 - span))
        if is_add { Tick.add_amount(amount) } else { Tick.subtract_amount(amount) }
      } else {
        exponent = lowest + rng.below(span)
        if is_add { Tick.add_power(exponent) } else { Tick.subtract_power(exponent) }
      }
    })

    ticks += batch
    if rng.below(2) == 0 { ticks += batch.map(opposite) }
  }

  ticks
}

fn opposite(tick: Tick) -> Tick {
  match tick {
    :add_power(exponent) => :subtract_power(exponent)
    :subtract_power(exponent) => :add_power(exponent)
    :add_amount(amount) => :subtract_amount(amount)
    :subtract_amount(amount) => :add_amount(amount)
  }
}

fn run_tick(edit timer: PreparedCounter, tick: Tick) -> Int {
  match tick {
    :add_power(exponent) => timer.add_power(exponent)
    :subtract_power(exponent) => timer.subtract_power(exponent)
    :add_amount(amount) => timer.add_amount(amount)
    :subtract_amount(amount) => timer.subtract_amount(amount)
  }

  timer.sign()
}

fn main() {
  [name, stage] = Env.args() else panic("give a case, and then `prepare` or `tick`")
  case = case_named(name)
  ticks = if stage == "tick" { case.ticks[..] } else { case.ticks[..0] }
  original = PreparedCounter.new(case.places, big.Integer.from_int(case.start))
  var timer = if case.is_on_copy { copy original } else { take original }

  // Using the signs keeps the compiler from dropping the work.
  var zeros = 0
  for tick in ticks {
    if run_tick(edit timer, tick) == 0 { zeros += 1 }
  }

  if zeros > ticks.size / 2 { panic("expected that the value is seldom 0") }
}

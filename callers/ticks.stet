// Prepares a counter for the case that's named, and then makes its ticks, unless it's told to stop
// first. The scripts in test/ build this, to look at the code that a caller's tick runs.
import big
import counters { PreparedCounter }
import random

type Change = add_power(Size) | subtract_power(Size) | add_amount(Int) | subtract_amount(Int)

data Case { places: Size, start: Int, is_on_copy: Bool = false, changes: List<Change> }

fn case_named(name: Str) -> Case {
  match name {
    "powers" => Case { places: 8, start: 10, changes: List.filled(3, Change.subtract_power(0)) }
    "copy" => Case { places: 8, start: 10, is_on_copy: true, changes: [:subtract_amount(3)] }
    "carries" => Case { places: 8, start: 255, changes: [:add_amount(3)] }
    "drawn" => Case { places: 10_000, start: -1, changes: drawn_changes(10_000) }
    else => panic("there's no such case")
  }
}

// Returns batches of changes that meet, and lean one way or the other, so that they make every kind
// of carry and repair. Some batches are then undone, which leaves digits that cancel.
fn drawn_changes(places: Size) -> List<Change> {
  var rng = random.new(1), changes = List<Change>()
  for _ in 0..500 {
    span = 1 + rng.below(63)
    lowest = rng.below(places - span + 1) >> rng.below(14)
    (adds_in_ten, amounts_in_ten) = (rng.below(11), rng.below(4))
    batch = List.filled_by(rng.below(100), _ => {
      is_add = rng.below(10) < adds_in_ten
      if rng.below(10) < amounts_in_ten {
        amount = rng.below(Int.max_value() >> (63 - span))
        if is_add { Change.add_amount(amount) } else { Change.subtract_amount(amount) }
      } else {
        exponent = lowest + rng.below(span)
        if is_add { Change.add_power(exponent) } else { Change.subtract_power(exponent) }
      }
    })

    changes += batch
    if rng.below(2) == 0 { changes += batch.map(opposite) }
  }

  changes
}

fn opposite(change: Change) -> Change {
  match change {
    :add_power(exponent) => :subtract_power(exponent)
    :subtract_power(exponent) => :add_power(exponent)
    :add_amount(amount) => :subtract_amount(amount)
    :subtract_amount(amount) => :add_amount(amount)
  }
}

fn tick(edit timer: PreparedCounter, change: Change) -> Int {
  match change {
    :add_power(exponent) => timer.add_power(exponent)
    :subtract_power(exponent) => timer.subtract_power(exponent)
    :add_amount(amount) => timer.add_amount(amount)
    :subtract_amount(amount) => timer.subtract_amount(amount)
  }

  timer.sign()
}

fn main() {
  [name, stage] = Env.args() else panic("give a case, and then `prepare` or `tick`")
  case = case_named(name)
  changes = if stage == "tick" { case.changes[..] } else { case.changes[..0] }
  original = PreparedCounter.new(case.places, big.Integer.from_int(case.start))
  var timer = if case.is_on_copy { copy original } else { take original }

  // Using the signs keeps the compiler from dropping the work.
  var zeros = 0
  for change in changes {
    if tick(edit timer, change) == 0 { zeros += 1 }
  }

  if zeros > changes.size / 2 { panic("expected that the value is seldom 0") }
}

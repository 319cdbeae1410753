// Prepares a counter for the case that's named, and then makes its ticks, unless it's told to stop
// first. The scripts in test/ build this, to look at the code that a caller's tick runs.
import big
import counters { PreparedCounter }

type Change = add_power(Size) | subtract_power(Size) | add_amount(Int) | subtract_amount(Int)

data Case { places: Size, start: Int, is_on_copy: Bool = false, changes: List<Change> }

fn case_named(name: Str) -> Case {
  match name {
    "powers" => Case { places: 8, start: 10, changes: List.filled(3, Change.subtract_power(0)) }
    "copy" => Case { places: 8, start: 10, is_on_copy: true, changes: [:subtract_amount(3)] }
    "carries" => Case { places: 8, start: 255, changes: [:add_amount(3)] }
    else => panic("there's no such case")
  }
}

fn tick(edit timer: PreparedCounter, change: Change) -> Int {
  match change {
    :add_power(exponent) => timer.add_power(exponent)
    :subtract_power(exponent) => timer.subtract_power(exponent)
    :add_amount(amount) => timer.add_amount(amount)
    :subtract_amount(amount) => timer.subtract_amount(amount)
  }

  timer.sign()
}

fn main() {
  [name, stage] = Env.args() else panic("give a case, and then `prepare` or `tick`")
  case = case_named(name)
  changes = if stage == "tick" { case.changes[..] } else { case.changes[..0] }
  original = PreparedCounter.new(case.places, big.Integer.from_int(case.start))
  var timer = if case.is_on_copy { copy original } else { take original }

  // Using the signs keeps the compiler from dropping the work.
  for change in changes {
    if tick(edit timer, change) != 1 { panic("expected that the timer never runs out") }
  }
}

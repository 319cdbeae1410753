// Shows a counter putting off its carries, and then what that saves when a long one comes along.
import counters { Counter, Update }

fn pattern(counter: Counter) -> Text {
  List.filled_by(6, at => "{counter.digit(5 - at)}".pad_start(3)).join("")
}

fn show(label: Str, counter: Counter, update: Update) {
  writes = update.rewrites().map(each => "[{each.place}] {each.before}>{each.after}").join(", ")
  Console.print("{label} {pattern(counter)}  {counter.binary().pad_start(6)}   {writes}")
}

// Adds or subtracts 1 in ordinary binary, and returns how many bits that rewrote.
fn ripple(edit lowest_first: [Bool], is_add: Bool) -> Int {
  for at, edit bit in lowest_first {
    bit = not bit
    if bit == is_add { return at + 1 }
  }

  panic("the demo leaves room for the carry")
}

// Fills both kinds of counter with ones, and then adds and subtracts 1, over and over.
fn show_worst_update(width: Size) {
  var counter = Counter.new(), bits = List.filled(width, true) + [false]
  for exponent in 0..width { counter.add_power(exponent) }

  var ordinary = 0, redundant = 0
  for turn in 0..20 {
    is_add = turn % 2 == 0
    update = if is_add { counter.add_power(0) } else { counter.subtract_power(0) }
    redundant = max(redundant, update.rewrites().size)
    ordinary = max(ordinary, ripple(edit bits, is_add))
  }

  cells = [width, ordinary, redundant].map(n => n.with_commas().pad_start(11))
  Console.print(cells.join(""))
}

fn main() {
  Console.print("       digits (5 to 0)   binary   writes, as [place] before>after")
  var counter = Counter.new()
  for exponent in [0, 1, 2, 0, 0, 0] {
    update = counter.add_power(exponent)
    show("+2^{exponent}", counter, update)
  }

  for exponent in [4, 2, 2, 0] {
    update = counter.subtract_power(exponent)
    show("-2^{exponent}", counter, update)
  }

  Console.print("\nThe most digits that one update rewrites, in adding and subtracting 1:")
  Console.print("       ones   ordinary  redundant")
  for width in [10, 1000, 100_000] { show_worst_update(width) }
}

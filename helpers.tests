// What the tests share: lists of updates, and the plain counter that they're checked against.
import big
import random
import tasks
import ./counters { Counter, Digit, Rewrite }
import ./testing/values { Change, apply, change_of, integer, opposite, power_of_two }

// A test that expects this to be true has to call `sim.allow_panics` first.
pub fn panics(call: fn()) -> Bool {
  _ = tasks.isolated(() => call()) catch tasks.StopReport(_) { return true }
  false
}

// Returns each write as its place, the digit before and the digit after.
pub fn triples(writes: [Rewrite]) -> List<(Int, Digit, Digit)> {
  writes.map(each => (Int(each.place), each.before, each.after))
}

pub fn counter_of(changes: [Change]) -> Counter {
  var counter = Counter.new()
  for change in changes { apply(edit counter, change) }
  counter
}

// The plain counter is an ordinary big integer, which carries as far as it has to.
pub fn plain_apply(sum: big.Integer, change: Change) -> big.Integer {
  match change {
    :add(exponent) => sum.add(power_of_two(exponent))
    :subtract(exponent) => sum.sub(power_of_two(exponent))
  }
}

pub fn plain_sum(changes: [Change]) -> big.Integer {
  var sum = integer(0)
  for change in changes { sum = plain_apply(sum, change) }
  sum
}

// Returns updates to a few neighboring places, so that they often meet. Each batch leans one way,
// since long runs of one sign are rare when adding and subtracting are equally likely.
pub fn random_changes(seed: u32, count: Size) -> List<Change> {
  var rng = random.new(seed), changes = List<Change>(), adds_in_ten = 0
  lowest = rng.below(130)
  span = 1 + rng.below(if rng.below(4) == 0 { 150 } else { 12 })
  for at in 0..count {
    if at % 40 == 0 { adds_in_ten = rng.below(11) }
    exponent = lowest + rng.below(span)
    changes.push(if rng.below(10) < adds_in_ten { :add(exponent) } else { :subtract(exponent) })
  }

  changes
}

// Returns updates around a few powers of two, where storage has its edges. They come in sweeps up
// and down, which make long runs and long links, and in batches that scatter or undo earlier ones.
pub fn changes_near_edges(seed: u32, batches: Size) -> List<Change> {
  var rng = random.new(seed), changes = List<Change>()
  edges = List.filled_by(2, _ => (1 + rng.below(2)) << (6 * rng.below(7)))
  for _ in 0..batches {
    lowest = max(0, edges[rng.below(2)] - rng.below(50))
    span = 1 + rng.below(50)
    up = List.filled_by(span, at => lowest + at)
    is_add = rng.below(2) == 0
    match rng.below(6) {
      0 => changes += up.map(n => change_of(n, is_add))
      1 => changes += (up + up.reversed()).map(n => change_of(n, is_add))
      2 => changes += up.map(_ => change_of(lowest, is_add))
      3 => changes += changes.last_items(2 * span).reversed().map(change => opposite(change))
      else => for _ in 0..2 * span {
        changes.push(change_of(lowest + rng.below(span), is_add == (rng.below(4) > 0)))
      }
    }
  }

  changes
}

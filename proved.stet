// Laws about several calls, in terms of what a caller can see. This file is only here for its
// claims, and the package's users can't import it.
import big
import ./counters { Counter, Place, Update }

pub data Change { exponent: Size, is_add: Bool }

spec fn amount(change: Change) -> Int {
  if change.is_add { 1 << change.exponent } else { -(1 << change.exponent) }
}

// Whatever came before, the digits that a caller can see change are among four that it's told of.
pub fn apply(edit counter: Counter, change: Change) -> Update {
  claim counter.sum() == (old counter).sum() + amount(change)
  claim every place: Place {
    counter.digit(place) == (old counter).digit(place) or any at in 0..4 {
      result.rewrites().get(at) is some(each) and each.place == place
    }
  }

  claim result.replays(old counter, counter)

  if change.is_add {
    counter.add_power(change.exponent)
  } else {
    counter.subtract_power(change.exponent)
  }
}

fn counter_of(changes: [Change]) -> Counter {
  claim result.sum() == changes.sum(change => amount(change))

  var counter = Counter.new()
  for change in changes { _ = apply(edit counter, change) }

  counter
}

// No update is ever lost or counted twice.
pub fn value_of(changes: [Change]) -> big.Integer {
  claim result.value() == changes.sum(change => amount(change))

  counter_of(changes).value()
}

// The binary value is that sum's too.
pub fn binary_of(changes: [Change]) -> Text {
  claim result.bytes == counters.binary_text(changes.sum(change => amount(change)))

  counter_of(changes).binary()
}

// Two counters are equal exactly when their updates add up to the same number.
pub fn end_up_equal(a: [Change], b: [Change]) -> Bool {
  claim result == (a.sum(change => amount(change)) == b.sum(change => amount(change)))

  counter_of(a) == counter_of(b)
}

// Laws about several calls, in terms of what a caller can see. This file is only here for its
// claims, and the package's users can't import it.
import big
import ./counters { Counter, Place, PrepareError, PreparedCounter, Update }
import ./flat

pub data Change { exponent: Size, is_add: Bool }

spec fn amount(change: Change) -> Int {
  if change.is_add { 1 << change.exponent } else { -(1 << change.exponent) }
}

// Whatever came before, the digits that a caller can see change are among four that it's told of.
pub fn apply(edit counter: Counter, change: Change) -> Update {
  claim counter.sum() == (old counter).sum() + amount(change)
  claim every place: Place {
    counter.digit(place) == (old counter).digit(place) or any at in 0..4 {
      result.rewrites().get(at) is some(each) and each.place == place
    }
  }

  claim result.replays(old counter, counter)
  claim (old counter).becomes(counter, change.exponent, if change.is_add { 1 } else { -1 }, result)

  if change.is_add {
    counter.add_power(change.exponent)
  } else {
    counter.subtract_power(change.exponent)
  }
}

fn counter_of(changes: [Change]) -> Counter {
  claim result.sum() == changes.sum(change => amount(change))

  var counter = Counter.new()
  for change in changes { _ = apply(edit counter, change) }

  counter
}

// No update is ever lost or counted twice.
pub fn value_of(changes: [Change]) -> big.Integer {
  claim result.value() == changes.sum(change => amount(change))

  counter_of(changes).value()
}

// The binary value is that sum's too.
pub fn binary_of(changes: [Change]) -> Text {
  claim result.bytes == counters.binary_text(changes.sum(change => amount(change)))

  counter_of(changes).binary()
}

// Two counters are equal exactly when their updates add up to the same number.
pub fn end_up_equal(a: [Change], b: [Change]) -> Bool {
  claim result == (a.sum(change => amount(change)) == b.sum(change => amount(change)))

  counter_of(a) == counter_of(b)
}

// A prepared counter's updates change at most four digits too, and its record names each.
pub fn apply_prepared(edit counter: PreparedCounter, change: Change) -> Update {
  require change.exponent < counter.places
  claim counter.sum() == (old counter).sum() + amount(change)
  claim every place: Place {
    counter.digit(place) == (old counter).digit(place) or any at in 0..4 {
      result.rewrites().get(at) is some(each) and each.place == place
    }
  }

  claim result.replays(old counter, counter)
  claim (old counter).becomes(counter, change.exponent, if change.is_add { 1 } else { -1 }, result)

  if change.is_add {
    counter.add_power(change.exponent)
  } else {
    counter.subtract_power(change.exponent)
  }
}

// Its value is exactly its start plus its updates, and its sign is that sum's.
pub fn prepared_value_of(places: Int, start: big.Integer, changes: [Change]) -> (big.Integer, Int)
    fails PrepareError {
  spec sum = start.value() + changes.sum(change => amount(change))

  require every change in changes { change.exponent < places }
  claim if succeeds {
    result.0.value() == sum and result.1 == counters.sign_of(sum)
  }

  var counter = PreparedCounter.new(places, start)
  for at, change in changes {
    invariant counter.sum() == start.value() + changes[..at].sum(each => amount(each))

    _ = apply_prepared(edit counter, change)
  }

  (counter.value(), counter.sign())
}

// Its records are those of a counter that was given the start a bit at a time, lowest first.
pub fn have_same_records(places: Int, start: big.Integer, changes: [Change]) -> Bool
    fails PrepareError {
  require every change in changes { change.exponent < places }
  claim if succeeds { result }

  var prepared = PreparedCounter.new(places, start), counter = given_bit_by_bit(start, places)
  proof counters.same_bits_make_twins(prepared, counter, start.value(), places)
  for change in changes {
    // The same digits and links lead to the same writes, which leave them the same again.
    invariant prepared.places == places and prepared.is_twin_of(counter)

    spec prepared_before = prepared
    spec counter_before = counter
    ours = apply_prepared(edit prepared, change)
    theirs = apply(edit counter, change)
    proof counters.twins_stay_twins(
      prepared_before,
      prepared,
      ours,
      counter_before,
      counter,
      theirs,
      change.exponent,
      if change.is_add { 1 } else { -1 },
    )
    if ours.rewrites() != theirs.rewrites() { return false }
  }

  true
}

fn given_bit_by_bit(start: big.Integer, places: Size) -> Counter {
  claim result.has_bits(start.value(), places)

  var counter = Counter.new()
  for exponent in 0..places {
    invariant counter.has_bits(start.value(), exponent)

    proof flat.big_power_is_shift(exponent)
    if not start.magnitude.has_bit(exponent) { continue }
    spec before = counter
    record = apply(edit counter, Change { exponent, is_add: not start.negative })
    proof counters.next_bit_is_one_write(
      before,
      counter,
      record,
      start.value(),
      exponent,
      if start.negative { -1 } else { 1 },
    )
  }

  counter
}

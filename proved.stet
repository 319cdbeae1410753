// Laws about several calls, in terms of what a caller can see. This file is only here for its
// claims, and the package's users can't import it.
import big
import ./counters { Amount, Counter, Place, PrepareError, PreparedCounter, Update, Updates }
import ./flat

pub data Change { exponent: Size, is_add: Bool }

spec fn amount(change: Change) -> Int {
  if change.is_add { 1 << change.exponent } else { -(1 << change.exponent) }
}

// A call with a power of two, or with a whole amount.
pub type Call = power(Change) | whole(Whole)
pub data Whole { amount: Amount, is_add: Bool }

spec fn gain(call: Call) -> Int {
  match call {
    :power(change) => amount(change)
    :whole(whole) => if whole.is_add { whole.amount } else { -whole.amount }
  }
}

// Whether a counter that's prepared for this many places takes the call.
fn is_allowed(call: Call, places: Int) -> Bool {
  match call {
    :power(change) => change.exponent < places
    :whole(whole) => whole.amount.bit_width() <= places
  }
}

// Whatever came before, the digits that a caller can see change are among four that it's told of.
pub fn apply(edit counter: Counter, change: Change) -> Update {
  claim counter.sum() == (old counter).sum() + amount(change)
  claim every place: Place {
    counter.digit(place) == (old counter).digit(place) or any at in 0..4 {
      result.rewrites().get(at) is some(each) and each.place == place
    }
  }

  claim result.replays(old counter, counter)
  claim (old counter).becomes(counter, change.exponent, if change.is_add { 1 } else { -1 }, result)

  if change.is_add {
    counter.add_power(change.exponent)
  } else {
    counter.subtract_power(change.exponent)
  }
}

// Whatever came before, an amount's record has every write, and at most four for each update.
pub fn apply_whole(edit counter: Counter, whole: Whole) -> Updates {
  claim counter.sum() == (old counter).sum() + gain(:whole(whole))
  claim result.replays(old counter, counter)
  claim if whole.amount == 0 { result.rewrites().is_empty() }
  claim (old counter).becomes_by(counter, whole.amount, if whole.is_add { 1 } else { -1 }, result)

  if whole.is_add {
    counter.add_amount(whole.amount)
  } else {
    counter.subtract_amount(whole.amount)
  }
}

// An amount that's a power of two makes that power's writes.
pub fn power_is_same_as_amount(counter: Counter, change: Change) -> Bool {
  require change.exponent < 63
  claim result

  var first = copy counter, second = copy counter
  by_power = apply(edit first, change)
  by_amount =
    apply_whole(edit second, Whole { amount: 1 << change.exponent, is_add: change.is_add })
  proof counters.power_records_match(
    counter,
    first,
    second,
    change.exponent,
    1 << change.exponent,
    if change.is_add { 1 } else { -1 },
    by_power,
    by_amount,
  )
  by_power.rewrites() == by_amount.rewrites()
}

fn counter_of(calls: [Call]) -> Counter {
  claim result.sum() == calls.sum(call => gain(call))

  var counter = Counter.new()
  for call in calls {
    match call {
      :power(change) => _ = apply(edit counter, change)
      :whole(whole) => _ = apply_whole(edit counter, whole)
    }
  }

  counter
}

// No power or amount is ever lost or counted twice.
pub fn value_of(calls: [Call]) -> big.Integer {
  claim result.value() == calls.sum(call => gain(call))

  counter_of(calls).value()
}

// The binary value is that sum's too.
pub fn binary_of(calls: [Call]) -> Text {
  claim result.bytes == counters.binary_text(calls.sum(call => gain(call)))

  counter_of(calls).binary()
}

// Two counters are equal exactly when what they were given adds up to the same number.
pub fn end_up_equal(a: [Call], b: [Call]) -> Bool {
  claim result == (a.sum(call => gain(call)) == b.sum(call => gain(call)))

  counter_of(a) == counter_of(b)
}

// A prepared counter's updates change at most four digits too, and its record names each.
pub fn apply_prepared(edit counter: PreparedCounter, change: Change) -> Update {
  require change.exponent < counter.places
  claim counter.sum() == (old counter).sum() + amount(change)
  claim every place: Place {
    counter.digit(place) == (old counter).digit(place) or any at in 0..4 {
      result.rewrites().get(at) is some(each) and each.place == place
    }
  }

  claim result.replays(old counter, counter)
  claim (old counter).becomes(counter, change.exponent, if change.is_add { 1 } else { -1 }, result)

  if change.is_add {
    counter.add_power(change.exponent)
  } else {
    counter.subtract_power(change.exponent)
  }
}

pub fn apply_whole_prepared(edit counter: PreparedCounter, whole: Whole) -> Updates {
  require whole.amount.bit_width() <= counter.places
  claim counter.sum() == (old counter).sum() + gain(:whole(whole))
  claim result.replays(old counter, counter)
  claim if whole.amount == 0 { result.rewrites().is_empty() }
  claim (old counter).becomes_by(counter, whole.amount, if whole.is_add { 1 } else { -1 }, result)

  if whole.is_add {
    counter.add_amount(whole.amount)
  } else {
    counter.subtract_amount(whole.amount)
  }
}

pub fn prepared_power_is_same_as_amount(counter: PreparedCounter, change: Change) -> Bool {
  require change.exponent < min(counter.places, 63)
  claim result

  var first = copy counter, second = copy counter
  by_power = apply_prepared(edit first, change)
  by_amount =
    apply_whole_prepared(edit second, Whole { amount: 1 << change.exponent, is_add: change.is_add })
  proof counters.prepared_power_records_match(
    counter,
    first,
    second,
    change.exponent,
    1 << change.exponent,
    if change.is_add { 1 } else { -1 },
    by_power,
    by_amount,
  )
  by_power.rewrites() == by_amount.rewrites()
}

// Its value is exactly its start plus its powers and amounts, and its sign is that sum's.
pub fn prepared_value_of(places: Int, start: big.Integer, calls: [Call]) -> (big.Integer, Int)
    fails PrepareError {
  spec sum = start.value() + calls.sum(call => gain(call))

  require every call in calls { is_allowed(call, places) }
  claim if succeeds {
    result.0.value() == sum and result.1 == counters.sign_of(sum)
  }

  var counter = PreparedCounter.new(places, start)
  for call in calls {
    match call {
      :power(change) => _ = apply_prepared(edit counter, change)
      :whole(whole) => _ = apply_whole_prepared(edit counter, whole)
    }
  }

  (counter.value(), counter.sign())
}

// Its records are those of a counter that was given the start a bit at a time, lowest first.
pub fn have_same_records(places: Int, start: big.Integer, calls: [Call]) -> Bool
    fails PrepareError {
  require every call in calls { is_allowed(call, places) }
  claim if succeeds { result }

  var prepared = PreparedCounter.new(places, start), counter = given_bit_by_bit(start, places)
  proof counters.same_bits_make_twins(prepared, counter, start.value(), places)
  for call in calls {
    // The same digits and links lead to the same writes, which leave them the same again.
    invariant prepared.places == places and prepared.is_twin_of(counter)

    spec prepared_before = prepared
    spec counter_before = counter
    match call {
      :power(change) => {
        ours = apply_prepared(edit prepared, change)
        theirs = apply(edit counter, change)
        proof counters.twins_stay_twins(
          prepared_before,
          prepared,
          ours,
          counter_before,
          counter,
          theirs,
          change.exponent,
          if change.is_add { 1 } else { -1 },
        )
        if ours.rewrites() != theirs.rewrites() { return false }
      }
      :whole(whole) => {
        ours = apply_whole_prepared(edit prepared, whole)
        theirs = apply_whole(edit counter, whole)
        proof counters.twins_stay_twins_by(
          prepared_before,
          prepared,
          ours,
          counter_before,
          counter,
          theirs,
          whole.amount,
          if whole.is_add { 1 } else { -1 },
        )
        if ours.rewrites() != theirs.rewrites() { return false }
      }
    }
  }

  true
}

fn given_bit_by_bit(start: big.Integer, places: Size) -> Counter {
  claim result.has_bits(start.value(), places)

  var counter = Counter.new()
  for exponent in 0..places {
    invariant counter.has_bits(start.value(), exponent)

    proof flat.big_power_is_shift(exponent)
    if not start.magnitude.has_bit(exponent) { continue }
    spec before = counter
    record = apply(edit counter, Change { exponent, is_add: not start.negative })
    proof counters.next_bit_is_one_write(
      before,
      counter,
      record,
      start.value(),
      exponent,
      if start.negative { -1 } else { 1 },
    )
  }

  counter
}

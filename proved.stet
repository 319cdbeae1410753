// Laws about several calls, in terms of what a caller can see. This file is only here for its
// claims, and the package's users can't import it.
import big
import ./counters { AnyCounter, Call, Counter, Place, PrepareError, PreparedCounter, Rewrite, Step }
import ./digits { Digits }
import ./flat { FlatDigits }
import ./store { Store }

// What a call should add to the value.
spec fn gain(call: Call) -> Int {
  match call.operand {
    :power(exponent) => call.step * (1 << exponent)
    :amount(amount) => call.step * amount
  }
}

// How many places a counter has to be prepared for, to take the call.
fn places_needed(call: Call) -> Int {
  match call.operand {
    :power(exponent) => exponent + 1
    :amount(amount) => amount.bit_width()
  }
}

// The laws of one call, whatever came before. Each kind of counter has to prove them below.
trait Lawful: AnyCounter {
  type Row: Store
  spec stored(self) -> Self.Row
  spec total(self) -> Int
  places_allowed(self) -> Int uses nothing

  // Makes the call, and returns the writes in its record.
  make(edit self, call: Call) -> List<Rewrite> uses nothing
    require places_needed(call) <= @places_allowed()
    claim @places_allowed() == (old self).places_allowed()
    claim @total() == (old self).total() + gain(call)
    // The digits that a caller can see a power change are among four that it's told of.
    claim if call.operand is :power(_) {
      every place: Place {
        @digit_at(place) == (old self).digit_at(place)
          or any at in 0..4 { result.get(at) is some(each) and each.place == place }
      }
    }
    claim if call.operand is :amount(0) { result.is_empty() }
    claim counters.writes_replay(result, old self, self)
    claim call.follows_plan((old self).stored(), @stored(), result)
}

Counter is Lawful {
  Row = Digits
  spec fn stored(self) -> Digits { @row() }
  spec fn total(self) -> Int { @sum() }
  fn places_allowed(self) -> Int { Int.max_value() }

  fn make(edit self, call: Call) -> List<Rewrite> {
    match call.operand {
      :power(n) if call.step > 0 => @add_power(n).rewrites()
      :power(n) => @subtract_power(n).rewrites()
      :amount(n) if call.step > 0 => @add_amount(n).rewrites()
      :amount(n) => @subtract_amount(n).rewrites()
    }
  }
}

PreparedCounter is Lawful {
  Row = FlatDigits
  spec fn stored(self) -> FlatDigits { @row() }
  spec fn total(self) -> Int { @sum() }
  fn places_allowed(self) -> Int { @places }

  fn make(edit self, call: Call) -> List<Rewrite> {
    match call.operand {
      :power(n) if call.step > 0 => @add_power(n).rewrites()
      :power(n) => @subtract_power(n).rewrites()
      :amount(n) if call.step > 0 => @add_amount(n).rewrites()
      :amount(n) => @subtract_amount(n).rewrites()
    }
  }
}

// An amount that's a power of two makes that power's writes, on either kind of counter.
pub fn power_is_same_as_amount(
  counter: Counter,
  prepared: PreparedCounter,
  exponent: Size,
  step: Step,
) -> Bool {
  require exponent < 63
  claim result

  has_same_writes_both_ways(counter, exponent, step)
    and (exponent >= prepared.places or has_same_writes_both_ways(prepared, exponent, step))
}

fn has_same_writes_both_ways<C: Lawful + Copy>(counter: C, exponent: Size, step: Step) -> Bool {
  require exponent < min(counter.places_allowed(), 63)
  claim result

  var first = copy counter, second = copy counter
  by_power = first.make(Call { operand: :power(exponent), step })
  by_amount = second.make(Call { operand: :amount(1 << exponent), step })
  proof counters.power_records_match(
    counter.stored(),
    first.stored(),
    second.stored(),
    exponent,
    step,
    by_power,
    by_amount,
  )
  by_power == by_amount
}

// No power or amount is ever lost or counted twice.
fn make_all(edit counter: any Lawful, calls: [Call]) {
  require every call in calls { places_needed(call) <= counter.places_allowed() }
  claim counter.total() == (old counter).total() + calls.sum(call => gain(call))

  for call in calls { _ = counter.make(call) }
}

fn counter_of(calls: [Call]) -> Counter {
  claim result.sum() == calls.sum(call => gain(call))

  var counter = Counter.new()
  make_all(edit counter, calls)
  counter
}

// The value that a caller is given is that sum.
pub fn value_of(calls: [Call]) -> big.Integer {
  claim result.value() == calls.sum(call => gain(call))

  counter_of(calls).value()
}

// The binary value is that sum's too.
pub fn binary_of(calls: [Call]) -> Text {
  claim result.bytes == counters.binary_text(calls.sum(call => gain(call)))

  counter_of(calls).binary()
}

// Two counters are equal exactly when what they were given adds up to the same number.
pub fn end_up_equal(a: [Call], b: [Call]) -> Bool {
  claim result == (a.sum(call => gain(call)) == b.sum(call => gain(call)))

  counter_of(a) == counter_of(b)
}

// A prepared counter's value is exactly its start plus its powers and amounts, and its sign is that
// sum's.
pub fn prepared_value_of(places: Int, start: big.Integer, calls: [Call]) -> (big.Integer, Int)
    fails PrepareError {
  spec sum = start.value() + calls.sum(call => gain(call))

  require every call in calls { places_needed(call) <= places }
  claim if succeeds {
    result.0.value() == sum and result.1 == counters.sign_of(sum)
  }

  var counter = PreparedCounter.new(places, start)
  make_all(edit counter, calls)
  (counter.value(), counter.sign())
}

// Its records are those of a counter that was given the start a bit at a time, lowest first.
pub fn have_same_records(places: Int, start: big.Integer, calls: [Call]) -> Bool
    fails PrepareError {
  require every call in calls { places_needed(call) <= places }
  claim if succeeds { result }

  var prepared = PreparedCounter.new(places, start), counter = given_bit_by_bit(start, places)
  proof counters.same_bits_make_twins(prepared, counter, start.value(), places)
  for call in calls {
    // The same digits and links lead to the same writes, which leave them the same again.
    invariant prepared.places == places and prepared.is_twin_of(counter)

    spec prepared_before = prepared
    spec counter_before = counter
    ours = prepared.make(call)
    theirs = counter.make(call)
    proof counters.twins_stay_twins(
      prepared_before, prepared, ours, counter_before, counter, theirs, call,
    )
    if ours != theirs { return false }
  }

  true
}

fn given_bit_by_bit(start: big.Integer, places: Size) -> Counter {
  claim result.has_bits(start.value(), places)

  step: Step = if start.negative { -1 } else { 1 }
  var counter = Counter.new()
  for exponent in 0..places {
    invariant counter.has_bits(start.value(), exponent)

    proof flat.big_power_is_shift(exponent)
    if not start.magnitude.has_bit(exponent) { continue }
    spec before = counter
    record = counter.make(Call { operand: :power(exponent), step })
    proof counters.next_bit_is_one_write(before, counter, record, start.value(), exponent, step)
  }

  counter
}

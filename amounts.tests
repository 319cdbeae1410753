import random
import sim
import ./helpers { counter_of, panics, plain_apply, random_changes, triples }
import ./plain { PlainCounter }
import ./testing/values { apply, apply_prepared, change_of, integer, power_of_two }

fn Counter.move_by(edit self, amount: Int, is_add: Bool) -> ignorable Updates {
  if is_add { @add_amount(amount) } else { @subtract_amount(amount) }
}

fn PreparedCounter.move_by(edit self, amount: Int, is_add: Bool) -> ignorable Updates {
  if is_add { @add_amount(amount) } else { @subtract_amount(amount) }
}

// Returns an amount below 2^bits. Its 1s may be few or many, since long rows of them carry most.
fn random_amount(edit rng: random.Rng, bits: Size) -> Int {
  ones_in_ten = rng.below(11)
  var amount = 0
  for _ in 0..rng.below(min(bits, 63) + 1) {
    amount = 2 * amount + Int(rng.below(10) < ones_in_ten)
  }

  amount
}

// Splits the amount into powers by hand, and checks the record against the plain version's updates.
fn expect_plain_updates(record: Updates, edit model: PlainCounter, amount: Int, is_add: Bool) {
  var left = amount, all = List<Rewrite>()
  for exponent in 0..70 {
    writes = if left % 2 == 1 { model.apply(change_of(exponent, is_add)) } else { List<Rewrite>() }
    expect record.rewrites_for(exponent) == writes and writes.size <= 4
    all += writes
    left /= 2
  }

  expect record.rewrites() == all
}

test "adding 10 and subtracting 3 leaves 7" {
  var counter = Counter.new()
  counter.add_amount(10)
  expect counter.binary() == "1010"
  counter.subtract_amount(3)
  expect counter.value() == integer(7)
  expect counter == counter_of([:add(3), :subtract(0)])
}

test "adding 5 to 5 carries at each of its 1 bits" {
  var counter = Counter.new()
  counter.add_amount(5)
  record = counter.add_amount(5)
  expect triples(record.rewrites_for(0)) == [(0, 1, 0), (1, 0, 1)]
  expect triples(record.rewrites_for(2)) == [(2, 1, 0), (3, 0, 1)]
  expect record.rewrites_for(1).is_empty() and record.rewrites_for(63).is_empty()
  expect counter.value() == integer(10)
}

test "an amount of 0 leaves a new counter with no width" {
  var counter = Counter.new()
  expect counter.add_amount(0).rewrites().is_empty()
  expect counter.subtract_amount(0).rewrites().is_empty()
  expect counter.width() == 0
}

test "an amount is taken from a value that's far wider" {
  var counter = counter_of([:add(100)])
  counter.subtract_amount(4_611_686_018_427_387_905)
  expect "{counter.value()}" == "1267650600223617715478275817471"
}

test "a negative amount is a caller's mistake" {
  sim.allow_panics(1)
  (amount, is_add) = (each(-1, Int.min_value()), each(true, false))
  expect panics(() => {
    var counter = Counter.new()
    counter.move_by(amount, is_add)
  })
}

test "an amount that's a power of two makes that power's writes" (seed: u32) {
  var by_amount = Counter.new(), by_power = Counter.new()
  for change in random_changes(seed, 200) {
    (exponent, is_add) = (change.exponent() % 63, change is :add(_))
    record = by_amount.move_by(1 << exponent, is_add)
    expect record.rewrites() == apply(edit by_power, change_of(exponent, is_add)).rewrites()
  }
}

// The claims use these names, and callers are promised these numbers.
expect max_rewrites == 4 and max_amount_rewrites == 252

test "the largest amount is 63 updates, and none rewrites over four digits" {
  is_add = each(true, false)
  var counter = Counter.new(), model = PlainCounter {}
  for _ in 0..20 {
    record = counter.move_by(Int.max_value(), is_add)
    expect_plain_updates(record, edit model, Int.max_value(), is_add)
    expect record.rewrites().size >= 63 and record.rewrites_for(1 << 56).is_empty()
  }

  expect counter.value() == integer(Int.max_value()).mul_int(if is_add { 20 } else { -20 })
}

test "any mix of powers and amounts has the exact sum and the plain version's writes" (seed: u32) {
  var rng = random.new(seed), counter = Counter.new(), model = PlainCounter {}
  var sum = integer(0)
  for change in random_changes(seed, 40) {
    expect apply(edit counter, change).rewrites() == model.apply(change)
    (amount, is_add) = (random_amount(edit rng, 63), change is :add(_))
    expect_plain_updates(counter.move_by(amount, is_add), edit model, amount, is_add)
    sum = plain_apply(sum, change).add_int(if is_add { amount } else { -amount })
    expect counter.value() == sum and counter.sign() == sum.sign()
  }

  expect model.digits().all(((place, digit)) => counter.digit(place) == digit)
}

test "a copy's first tick subtracts 3 from 10, and leaves the original alone" {
  original = PreparedCounter.new(8, integer(10))
  var copied = copy original
  expect copied.subtract_amount(3).rewrites()
    == [Rewrite { place: 0, before: 0, after: -1 }, Rewrite { place: 1, before: 1, after: 0 }]

  expect copied.value() == integer(7) and original.value() == integer(10)
}

const ten = PreparedCounter.new(8, integer(10))

test "so does that of a constant's copy" {
  var copied = copy ten
  expect triples(copied.subtract_amount(3).rewrites()) == [(0, 0, -1), (1, 1, 0)]
  expect copied.value() == integer(7) and ten.value() == integer(10)
}

test "a first tick that adds 3 to 255 makes six writes" {
  var timer = PreparedCounter.new(8, integer(255))
  expect triples(timer.add_amount(3).rewrites())
    == [(0, 1, 0), (1, 1, 2), (2, 1, 2), (2, 2, 0), (3, 1, 2), (1, 2, 1)]

  expect timer.value() == integer(258)
}

test "a countdown from 12 by amounts runs out, and goes below 0" {
  var timer = PreparedCounter.new(8, integer(12))
  for sign in [1, 1, 0] {
    timer.subtract_amount(4)
    expect timer.sign() == sign
  }

  timer.subtract_amount(3)
  expect timer.sign() == -1 and timer.binary() == "-11"
}

test "an amount of 0 leaves a prepared counter's digits as they are" {
  var counter = PreparedCounter.new(4, integer(-13))
  for is_add in [true, false] {
    expect counter.move_by(0, is_add).rewrites().is_empty()
    expect List.filled_by(4, place => counter.digit(place)) == [-1, 0, -1, -1]
  }
}

test "amounts carry past the places, with the writes of their powers" {
  var counter = PreparedCounter.new(4, integer(15))
  expect counter.add_amount(1).rewrites()
    == [Rewrite { place: 0, before: 1, after: 0 }, Rewrite { place: 1, before: 1, after: 2 }]
  expect counter.add_amount(8).rewrites()
    == [Rewrite { place: 3, before: 1, after: 0 }, Rewrite { place: 4, before: 0, after: 1 }]
  expect counter.value() == integer(24)
}

test "an amount is taken from a prepared start that's far wider" {
  var counter = PreparedCounter.new(101, power_of_two(100))
  counter.subtract_amount(4_611_686_018_427_387_905)
  expect "{counter.value()}" == "1267650600223617715478275817471"
}

test "a prepared counter takes any amount below 2^places" {
  (places, amount) = each(
    (1, 1),
    (4, 12),
    (4, 15),
    (62, (1 << 62) - 1),
    (63, Int.max_value()),
    (64, Int.max_value()),
    (5000, Int.max_value()),
  )
  is_add = each(true, false)
  var counter = PreparedCounter.new(places, integer(0))
  counter.move_by(amount, is_add)
  expect counter.value() == integer(if is_add { amount } else { -amount })
}

test "an amount that's negative, or isn't below 2^places, is a caller's mistake" {
  sim.allow_panics(1)
  (places, amount) = each((1, 2), (4, 16), (4, 17), (62, 1 << 62), (4, -1), (64, -1))
  is_add = each(true, false)
  expect panics(() => {
    var counter = PreparedCounter.new(places, integer(0))
    counter.move_by(amount, is_add)
  })
}

test "a prepared counter has the exact sum and the plain version's writes in any mix" (seed: u32) {
  var rng = random.new(seed), model = PlainCounter {}
  places = 1 + rng.below(100)
  start = random_amount(edit rng, places) * (1 - 2 * rng.below(2))
  var counter = PreparedCounter.new(places, integer(start)), sum = integer(start)
  for exponent in 0..63 {
    if (start.abs() >> exponent) % 2 == 1 { _ = model.apply(change_of(exponent, start > 0)) }
  }

  for change in random_changes(seed, 40) {
    (exponent, is_add) = (change.exponent() % places, change is :add(_))
    record = apply_prepared(edit counter, change_of(exponent, is_add))
    expect record.rewrites() == model.apply(change_of(exponent, is_add))
    amount = random_amount(edit rng, places)
    expect_plain_updates(counter.move_by(amount, is_add), edit model, amount, is_add)
    sum = plain_apply(sum, change_of(exponent, is_add))
      .add_int(if is_add { amount } else { -amount })
    expect counter.value() == sum and counter.sign() == sum.sign()
  }
}

test "a prepared counter's amounts, and reading their records, ask for no memory" {
  var counter = PreparedCounter.new(63, integer(0)), writes = 0
  bytes = sim.bytes_allocated(() => {
    for turn in 0..100 {
      record = counter.move_by(Int.max_value() - turn, turn % 3 > 0)
      writes += record.rewrites().size + record.rewrites_for(0).size
    }
  })

  expect bytes == 0 and writes > 0 and counter.width() > 63
}

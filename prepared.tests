import big
import random
import sim
import ./helpers { changes_near_edges, counter_of, panics, plain_apply, random_changes }
import ./testing/values { Change, apply, apply_prepared, change_of, integer, power_of_two }

// Returns the updates that give a counter this value a bit at a time, lowest first.
fn bit_by_bit(start: big.Integer) -> List<Change> {
  List
    .filled_by(start.magnitude.bit_length(), n => n)
    .filter(n => start.magnitude.has_bit(n))
    .map(n => change_of(n, not start.negative))
}

// Returns a number below 2^places, with long stretches of 1s and of 0s.
fn random_start(seed: u32, places: Size) -> big.Integer {
  var rng = random.new(seed), start = integer(0)
  for _ in 0..rng.below(8) {
    start = start.bit_xor(power_of_two(rng.below(places + 1)).sub_int(1))
  }

  if rng.below(2) == 0 { start.neg() } else { start }
}

// Checks each update against a counter that isn't prepared, and against a big integer.
fn expect_same_as_unprepared(places: Size, start: big.Integer, changes: [Change]) {
  var prepared = PreparedCounter.new(places, start), counter = counter_of(bit_by_bit(start))
  var sum = copy start
  expect prepared.sign() == sum.sign() and prepared.width() == counter.width()
  for change in changes {
    record = apply_prepared(edit prepared, change)
    expect record.rewrites() == apply(edit counter, change).rewrites()
    sum = plain_apply(sum, change)
    expect prepared.sign() == sum.sign() and prepared.width() == counter.width()
  }

  expect prepared.value() == sum and prepared.binary() == sum.to_radix(2)
  expect prepared.compare_unprepared(counter) == 0
  for place in 0..places + 100 {
    expect prepared.digits.get(place) == counter.digits.get(place)
  }
}

test "a countdown from 5 runs out, and goes below 0" {
  var timer = PreparedCounter.new(8, integer(5))
  expect List.filled_by(4, place => timer.digit(place)) == [1, 0, 1, 0] and timer.binary() == "101"
  for sign in [1, 1, 1, 1, 0] {
    timer.subtract_power(0)
    expect timer.sign() == sign
  }

  expect timer.subtract_power(0).rewrites() == [
    Rewrite { place: 1, before: -2, after: 0 },
    Rewrite { place: 2, before: 1, after: 0 },
    Rewrite { place: 0, before: 0, after: -1 },
  ]

  expect timer.sign() == -1 and timer.binary() == "-1"
}

test "preparing leaves only the start's digits, even on one place" {
  var counter = PreparedCounter.new(1, integer(-1))
  expect counter.width() == 1 and List.filled_by(3, place => counter.digit(place)) == [-1, 0, 0]
  expect counter.subtract_power(0).rewrites()
    == [Rewrite { place: 0, before: -1, after: 0 }, Rewrite { place: 1, before: 0, after: -1 }]

  expect counter.value() == integer(-2)
}

test "the first three ticks from 10 leave 7" {
  var timer = PreparedCounter.new(8, integer(10))
  expect timer.subtract_power(0).rewrites() == [Rewrite { place: 0, before: 0, after: -1 }]
  expect timer.sign() == 1
  for _ in 0..2 {
    timer.subtract_power(0)
    expect timer.sign() == 1
  }

  expect timer.value() == integer(7)
}

test "a negative start has negative digits, and compares by value with any counter" {
  var counter = PreparedCounter.new(4, integer(-13))
  expect List.filled_by(5, place => counter.digit(place)) == [-1, 0, -1, -1, 0]
  expect counter.add_power(3).rewrites() == [Rewrite { place: 3, before: -1, after: 0 }]
  expect counter.value() == integer(-5) and counter.digit(Int.max_value()) == 0
  expect counter.compare_unprepared(counter_of([:subtract(3), :add(1), :add(0)])) == 0
  expect counter == PreparedCounter.new(5000, integer(-5))
  expect counter != PreparedCounter.new(4, integer(-4))
  expect counter.compare_unprepared(Counter.new()) == -1
}

test "a start has to be less than 2^places away from 0" {
  places = each(1, 4, 63, 64, 65, 128)
  sign = each(1, -1)
  largest = PreparedCounter.new(places, power_of_two(places).sub_int(1).mul_int(sign))
  expect largest.places == places and largest.width() == places and largest.sign() == sign
  expect PreparedCounter.new(places, power_of_two(places).mul_int(sign)) fails :start_out_of_range
}

test "there are from 1 to 2^28 places" {
  places = each(0, (1 << 28) + 1, -1, Int.min_value(), Int.max_value())
  expect PreparedCounter.new(places, integer(each(0, 1))) fails :places_out_of_range
}

fn failure_text(places: Int, start: Int) -> Text? {
  _ = PreparedCounter.new(places, integer(start)) catch failure { return "{failure}" }
  none
}

test "a failure says which argument is wrong, and the places come first" {
  expect failure_text(0, 5) == "a prepared counter has from 1 to 2^28 places"
  expect failure_text(2, 4) == "a prepared counter has to start less than 2^places away from 0"
}

test "the sign and the width follow updates on both sides of a group's edge" {
  var counter = PreparedCounter.new(100, integer(0))
  changes = [Change.add(31), :add(32), :subtract(31), :subtract(31), :subtract(31), :subtract(0)]
  readings = changes.map(change => {
    apply_prepared(edit counter, change)
    (counter.sign(), counter.width())
  })

  expect readings == [(1, 32), (1, 33), (1, 33), (1, 33), (0, 0), (-1, 1)]
}

test "an exponent that isn't below the places is a caller's mistake" {
  sim.allow_panics(1)
  is_add = each(true, false)
  (exponent, is_mistake) = each((3, false), (4, true), (5, true), (1 << 56, true))
  expect is_mistake == panics(() => {
    var counter = PreparedCounter.new(4, integer(0))
    apply_prepared(edit counter, change_of(exponent, is_add))
  })
}

test "a carry goes past the places" {
  var counter = PreparedCounter.new(4, integer(15))
  expect counter.add_power(0).rewrites()
    == [Rewrite { place: 0, before: 1, after: 0 }, Rewrite { place: 1, before: 1, after: 2 }]

  expect sim.bytes_allocated(() => {
    for _ in 0..1000 { counter.add_power(3) }
  }) == 0

  expect counter.value() == integer(8016) and counter.binary() == "1111101010000"
  expect counter.width() > 4
}

test "random updates make the writes that a counter that isn't prepared makes" (seed: u32) {
  changes = random_changes(seed, 200)
  places = 1 + (changes.map(change => change.exponent()).max() else 0)
  expect_same_as_unprepared(places, random_start(seed, places), changes)
}

test "so do sweeps that make long runs and long links" (seed: u32) {
  // Place 512 is at the edge of a group of summaries.
  changes = changes_near_edges(seed, 10)
    .map(each => { change_of((each.exponent() + 448) % 600, each is :add(_)) })
  expect_same_as_unprepared(600, random_start(seed, 600), changes)
}

test "the sign is right while a value is taken down to nothing from the top" (seed: u32) {
  start = random_start(seed, 600).add_int(1)
  var rng = random.new(seed), left = copy start, changes = List<Change>()

  // Each update takes away the highest bit, or overshoots it, so that the digits cancel.
  while not left.is_zero() {
    change = change_of(left.magnitude.bit_length() - 1 + rng.below(4) / 3, left.negative)
    left = plain_apply(left, change)
    changes.push(change)
  }

  expect_same_as_unprepared(602, start, changes + [:subtract(0), :add(0), :add(0)])
}

test "a copy is prepared too, and doesn't change its original" {
  places = 3000
  original = PreparedCounter.new(places, integer(0))
  var copied = copy original
  up = List.filled_by(places, n => Change.add(n))
  changes = up + up.reversed() + [:add(0)]
  bytes = sim.bytes_allocated(() => {
    for change in changes {
      apply_prepared(edit copied, change)
      _ = copied.sign()
    }
  })

  expect bytes == 0 and copied.value() == power_of_two(places + 1).sub_int(1)
  expect original.sign() == 0 and original.width() == 0
  expect_same_as_unprepared(places, integer(0), changes)
}

test "counters of either kind and any size compare as their values do" (seed: u32, other: u32) {
  var rng = random.new(seed)
  a = random_start(seed, rng.below(9000))
  b = a.add(random_start(other, rng.below(1 << rng.below(14))))
  ours = PreparedCounter.new(a.magnitude.bit_length() + 1 + rng.below(100), a)
  theirs = PreparedCounter.new(b.magnitude.bit_length() + 1 + rng.below(5000), b)
  expect ours.compare(theirs) == a.compare(b) and (ours == theirs) == (a == b)
  expect ours.compare_unprepared(counter_of(bit_by_bit(b))) == a.compare(b)
  expect theirs.compare_unprepared(counter_of(bit_by_bit(a))) == b.compare(a)
  expect ours.value() == a and theirs.value() == b
}

test "it compares with a counter whose value is too large for memory, or whose top cancels" {
  prepared = PreparedCounter.new(4, integer(2))
  top = 1 << 56
  expect prepared.compare_unprepared(counter_of([:add(top)])) == -1
  expect prepared.compare_unprepared(counter_of([:subtract(top)])) == 1
  cancelled = counter_of([:add(top), :subtract(top - 1), :subtract(top - 2), :subtract(top - 2)])
  expect cancelled.width() == top + 1 and prepared.compare_unprepared(cancelled) == 1
}

// Returns how much a record adds to the digits' sizes, each times its place's worth.
fn growth(record: Update) -> big.Integer {
  var sum = integer(0)
  for write in record.rewrites() {
    sum = sum.add(power_of_two(write.place).mul_int(write.after.abs() - write.before.abs()))
  }

  sum
}

// This is why the spare places last for over 2^64 updates, even where the digits cancel.
test "an update adds no more than its own power to the size of the digits" (seed: u32) {
  var counter = PreparedCounter.new(300, random_start(seed, 300))
  for change in random_changes(seed, 200) {
    expect growth(apply_prepared(edit counter, change)).compare(power_of_two(change.exponent()))
      <= 0
  }
}

test "carries work in the spare places, as they would after 2^63 updates" {
  places = each(1, 31, 32, 33, 448)
  var row = FlatDigits.new(places, integer(0))
  for exponent in [places + 61, places + 60, places + 60, places + 62, places + 62, places + 59] {
    _ = update_anywhere(edit row, exponent, -1)
  }

  counter = PreparedCounter { places, digits: row }
  expect counter.value() == power_of_two(places + 59).mul_int(-25)
  expect counter.width() == places + 64 and counter.sign() == -1
}

// Runs very wide prepared counters through the built code, up to the most places that there can be.
import counters { Counter, PreparedCounter, max_places }
import random
import /testing/scripts { check }
import /testing/values { integer, power_of_two }

// Returns -1, as a row of ones less the power above them.
fn cancelling_digits(places: Size) -> PreparedCounter {
  var timer = PreparedCounter.new(places, power_of_two(places - 1).sub_int(1))
  timer.subtract_power(places - 1)
  check(timer.sign() == -1, "the ones are one short of the power above them")
  timer
}

fn tick_where_every_digit_cancels(places: Size) {
  top = places - 1
  var timer = cancelling_digits(places)
  start = Clock.monotonic()
  for _ in 0..1_000_000 {
    timer.add_power(0)
    check(timer.sign() == 0, "the sign is 0 after each addition")
    timer.subtract_power(0)
    check(timer.sign() == -1, "the sign is -1 after each subtraction")
    check(Clock.monotonic() - start < 5s, "two million ticks take a few seconds at most")
  }

  check(timer.binary() == "-1" and timer.width() == places, "all but -1 cancels")
  check(timer == PreparedCounter.new(1, integer(-1)), "it equals the smallest counter of -1")

  for _ in 0..1000 { timer.add_amount(Int.max_value()) }
  check(timer.value() == integer(Int.max_value()).mul_int(1000).sub_int(1), "amounts add up")
  for _ in 0..1000 { timer.subtract_amount(Int.max_value()) }
  check(timer.sign() == -1 and timer.binary() == "-1", "the same amounts take it back")

  for _ in 0..1000 { timer.add_power(top) }
  check(timer.value() == power_of_two(top).mul_int(1000).sub_int(1), "it doesn't wrap")
}

fn undo_random_powers_where_every_digit_cancels() {
  var rng = random.new(1), timer = cancelling_digits(4097)
  for _ in 0..1_000_000 {
    exponent = rng.below(4096)
    timer.add_power(exponent)
    check(timer.sign() == (if exponent == 0 { 0 } else { 1 }), "only 2^0 takes it to 0")
    timer.subtract_power(exponent)
    check(timer.sign() == -1, "the sign is -1 after each subtraction")
  }

  check(timer.value() == integer(-1), "each subtraction undoes an addition")
}

fn count_down_from_a_row_of_ones() {
  var timer = PreparedCounter.new(4097, power_of_two(4096).sub_int(1))
  for _ in 0..2_000_000 {
    timer.subtract_power(0)
    check(timer.sign() == 1, "some is always left")
  }

  check(timer.value() == power_of_two(4096).sub_int(2_000_001), "each tick takes 1")
}

fn count_down_by_the_largest_amount() {
  start = power_of_two(16_000_000)
  var timer = PreparedCounter.new(16_000_001, start)
  for _ in 0..1000 {
    timer.subtract_amount(Int.max_value())
    check(timer.sign() == 1, "some is always left")
  }

  check(timer.value() == start.sub(integer(Int.max_value()).mul_int(1000)), "amounts add up")
}

// A busy machine can stall one round, but not all of them.
fn tick_below_a_negative_digit() {
  var timer = PreparedCounter.new(max_places, integer(-32)), fastest = 1s
  for _ in 0..10 {
    start = Clock.monotonic()
    for turn in 0..10_000 {
      if turn % 2 == 0 { timer.add_power(0) } else { timer.subtract_power(0) }
      check(timer.sign() == -1, "it stays below 0")
    }

    fastest = min(fastest, Clock.monotonic() - start)
    check(timer.value() == integer(-32), "each subtraction undoes an addition")
  }

  check(fastest < 3us * 10_000, "a tick takes a few microseconds at most")
}

fn count_down_from_the_top() {
  var timer = PreparedCounter.new(1_000_001, power_of_two(1_000_000))
  for exponent in reverse 0..1_000_000 {
    timer.subtract_power(exponent)
    check(timer.sign() == 1, "some is always left")
  }

  check(timer.value() == integer(1), "1 is left")
  timer.subtract_power(0)
  check(
    timer.sign() == 0 and timer.compare_unprepared(Counter.new()) == 0,
    "it equals a new counter",
  )
  timer.subtract_power(0)
  check(timer.sign() == -1, "it goes below 0")
}

fn make_a_long_run_on_a_copy() {
  places = 1_000_000
  original = PreparedCounter.new(places, integer(0))
  var copied = copy original, unprepared = Counter.new()
  up = List.filled_by(places, exponent => exponent)
  for exponent in up + up.reversed() {
    (ours, theirs) = (copied.add_power(exponent), unprepared.add_power(exponent))
    check(ours.rewrites() == theirs.rewrites(), "each record is the other counter's")
  }

  check(copied.value() == power_of_two(places + 1).sub_int(2), "the value is the sum")
  check(original.sign() == 0 and original.width() == 0, "the original is still 0")
}

fn main() {
  tick_where_every_digit_cancels(4097)
  tick_where_every_digit_cancels(16_000_001)
  undo_random_powers_where_every_digit_cancels()
  count_down_from_a_row_of_ones()
  count_down_by_the_largest_amount()
  count_down_from_the_top()
  make_a_long_run_on_a_copy()
  tick_where_every_digit_cancels(max_places)
  tick_below_a_negative_digit()
}

// Runs very wide counters through the built code. If an update searched along the digits, or filled
// the gap below a distant place, this would take hours or run out of memory.
import big
import counters { Counter }
import random
import /testing/scripts { check }
import /testing/values { power_of_two }

const width = 1 << 24

fn flip_under_a_row_of_ones() {
  var counter = Counter.new()
  for exponent in 0..width { counter.add_power(exponent) }

  start = Clock.monotonic()
  for _ in 0..1_000_000 {
    counter.add_power(0)
    counter.subtract_power(0)
    check(Clock.monotonic() - start < 30s, "updates don't slow down with the width")
  }

  check(counter.binary() == "1".repeat(width), "the ones are all still there")
}

fn repair_from_far_below() {
  var counter = Counter.new()
  for exponent in 0..=width { counter.add_power(exponent) }
  for exponent in reverse 0..width { counter.add_power(exponent) }

  update = counter.add_power(0)
  check(update.rewrites().map(each => each.place) == [width, width + 1, 0], "the far 2 is repaired")
  check(counter.value() == power_of_two(width).mul_int(3).sub_int(1), "the value is the sum")
}

fn compare_digits_that_cancel() {
  var counter = Counter.new(), one = Counter.new()
  one.add_power(0)
  counter.add_power(width)
  for exponent in 0..width { counter.subtract_power(exponent) }
  check(counter.sign() == 1 and counter == one and counter.binary() == "1", "all but 1 cancels")
}

fn scatter_over_every_exponent() {
  var rng = random.new(1), counter = Counter.new()
  exponents = [1 << 56] + List.filled_by(20_000, _ => rng.below(1 << 56))
  for exponent in exponents { counter.add_power(exponent) }
  check(counter.sign() == 1 and counter.width() == (1 << 56) + 1, "the highest digit is found")
  for exponent in exponents { counter.subtract_power(exponent) }
  check(counter == Counter.new() and counter.binary() == "0", "nothing is left")
}

// The updates reach over two regions, and an ordinary counter adds up those of each sign.
fn scatter_over_a_wide_row() {
  var rng = random.new(1), counter = Counter.new()
  var sums = List.filled(2, List.filled(2 * width / 64 + 1, u64(0)))
  for _ in 0..3_000_000 {
    (exponent, is_add) = (rng.below(2 * width), rng.below(4) > 0)
    if is_add { counter.add_power(exponent) } else { counter.subtract_power(exponent) }
    var amount = u64(1) << (exponent % 64)
    for edit limb in sums[Int(is_add)][exponent / 64..] {
      limb +%= amount
      if limb >= amount { break }
      amount = 1
    }
  }

  sum = big.Nat.from_limbs(sums[1]).to_integer().sub(big.Nat.from_limbs(sums[0]).to_integer())
  check(counter.value() == sum and counter.sign() == sum.sign(), "the value is the sum")
  check(counter.binary() == sum.to_radix(2), "the binary value is the sum's")
}

fn main() {
  flip_under_a_row_of_ones()
  repair_from_far_below()
  compare_digits_that_cancel()
  scatter_over_every_exponent()
  scatter_over_a_wide_row()
}

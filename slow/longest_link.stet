// Makes the longest link that a prepared counter's places allow, and repairs a carry through it.
// That takes 2^28 updates, so the gate doesn't run it.
import counters { PreparedCounter, max_places }
import /testing/scripts { check }
import /testing/values { power_of_two }

fn main() {
  half = power_of_two(max_places - 1)
  var counter = PreparedCounter.new(max_places, half.mul_int(-2).add_int(1))
  for exponent in reverse 0..max_places - 1 { counter.subtract_power(exponent) }

  update = counter.subtract_power(0)
  written = update.rewrites().map(each => each.place)
  check(written == [max_places - 1, max_places, 0], "the far -2 is repaired")
  sum = half.mul_int(-3).add_int(1)
  check(counter.sign() == -1 and counter.value() == sum, "the value is the sum")
}

// Makes the longest link that a prepared counter's places allow, and repairs a carry through it.
// That takes 2^28 updates, so the gate doesn't run it.
import big
import counters { PreparedCounter, max_places }

fn main() {
  half = big.Integer.from_int(1).shl(max_places - 1)
  var counter = PreparedCounter.new(max_places, half.mul_int(-2).add_int(1))
  for exponent in reverse 0..max_places - 1 { counter.subtract_power(exponent) }

  update = counter.subtract_power(0)
  if update.rewrites().map(each => each.place) != [max_places - 1, max_places, 0] {
    panic("expected that the far -2 is repaired")
  }

  if counter.sign() != -1 or counter.value() != half.mul_int(-3).add_int(1) {
    panic("expected that the value is the sum")
  }
}

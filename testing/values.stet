// Makes the numbers and updates that the tests and the scripts both use. A script can't
// import helpers.tests, which has what only the tests need.
import big
import /counters { Counter, PreparedCounter, Update }

pub fn integer(n: Int) -> big.Integer { big.Integer.from_int(n) }
pub fn power_of_two(exponent: Size) -> big.Integer { integer(1).shl(exponent) }

// One update, by 2 to the power that it holds.
pub type Change = add(Size) | subtract(Size)

pub fn change_of(exponent: Size, is_add: Bool) -> Change {
  if is_add { :add(exponent) } else { :subtract(exponent) }
}

pub fn Change.exponent(self) -> Size {
  match self {
    :add(exponent) | :subtract(exponent) => exponent
  }
}

pub fn opposite(change: Change) -> Change { change_of(change.exponent(), change is :subtract(_)) }

pub fn apply(edit counter: Counter, change: Change) -> ignorable Update {
  match change {
    :add(exponent) => counter.add_power(exponent)
    :subtract(exponent) => counter.subtract_power(exponent)
  }
}

pub fn apply_prepared(edit counter: PreparedCounter, change: Change) -> ignorable Update {
  match change {
    :add(exponent) => counter.add_power(exponent)
    :subtract(exponent) => counter.subtract_power(exponent)
  }
}

import big
import ./helpers { Change, apply, counter_of, plain_apply, random_changes }

// Returns the lowest digits, with the lowest first.
fn Counter.lowest(self, count: Size) -> List<Digit> {
  List.filled_by(count, place => @digit(place))
}

fn worth(lowest_first: [Digit]) -> big.Integer {
  var sum = big.Integer.from_int(0)
  for digit in reverse lowest_first { sum = sum.mul_int(2).add_int(digit) }
  sum
}

// Checks the two rules at the top of counters.stet, by following each run down from its end.
fn expect_runs_are_in_order(counter: Counter, count: Size) {
  for end in 0..count {
    digit = counter.digit(end)
    if digit != 2 and digit != -2 { continue }
    var start = end
    while start > 0 and counter.digit(start - 1) == digit / 2 { start -= 1 }
    expect start == 0 or counter.digit(start - 1) != digit
    for place in start..=end { expect place + counter.digits.get(place).link == end }
  }
}

// Makes an update, and checks it against every rule. No digit may be at `count` or above.
fn checked_apply(edit counter: Counter, change: Change, count: Size) {
  var replayed = counter.lowest(count)
  sum = plain_apply(worth(replayed), change)
  record = apply(edit counter, change)
  expect 1 <= record.rewrites().size <= 4
  for rewrite in record.rewrites() {
    expect replayed[rewrite.place] == rewrite.before and rewrite.before != rewrite.after
    replayed[rewrite.place] = rewrite.after
  }

  expect counter.lowest(count) == replayed
  expect worth(replayed) == sum
  expect_runs_are_in_order(counter, count)
}

test "a carry is put off, and repaired by the next update below it" {
  var counter = counter_of([:add(0), :add(1), :add(2), :add(0)])
  expect counter.lowest(4) == [0, 2, 1, 0]
  expect counter.add_power(0).rewrites() == [
    Rewrite { place: 1, before: 2, after: 0 },
    Rewrite { place: 2, before: 1, after: 2 },
    Rewrite { place: 0, before: 0, after: 1 },
  ]
}

test "random updates keep every rule" (seed: u32) {
  var counter = Counter.new()
  for change in random_changes(seed, 120) { checked_apply(edit counter, change, 300) }
}

test "every state that eight updates to five places can reach keeps every rule" {
  var seen = Set<List<Cell>>(), latest: List<Counter> = [Counter.new()]
  for _ in 0..8 {
    var next = List<Counter>()
    for counter in latest {
      for exponent in 0..5 {
        for change in [Change.add(exponent), :subtract(exponent)] {
          var changed = copy counter
          checked_apply(edit changed, change, 10)
          cells = List.filled_by(10, place => changed.digits.get(place))
          if not seen.has(cells) {
            seen.add(cells)
            next.push(changed)
          }
        }
      }
    }

    latest = next
  }

  expect seen.size > 1000
}

test "going back and forth over a long row of ones never starts a long carry" {
  var counter = counter_of(List.filled_by(200, place => Change.add(place)))
  for _ in 0..50 {
    checked_apply(edit counter, :add(0), 210)
    checked_apply(edit counter, :subtract(0), 210)
  }
}

test "a 2 is found from the far end of a run that crosses several pages" {
  sign = each(i8(1), -1)
  up_and_down = List.filled_by(401, at => 200 - (at - 200).abs())
  var counter =
    counter_of(up_and_down.map(n => if sign > 0 { Change.add(n) } else { :subtract(n) }))
  expect counter.lowest(202) == [0] + List.filled(199, sign) + [2 * sign, 0]
  checked_apply(edit counter, if sign > 0 { :add(0) } else { :subtract(0) }, 210)
  expect counter.lowest(202) == List.filled(200, sign) + [0, sign]
}

test "the largest exponent can carry" {
  top = 1 << 56
  var counter = Counter.new()
  for _ in 0..4 { counter.add_power(top) }
  expect counter.digit(top) + 2 * counter.digit(top + 1) + 4 * counter.digit(top + 2) == 4
}

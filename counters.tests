import big
import random
import sim
import ./helpers {
  changes_near_edges, counter_of, panics, plain_apply, plain_sum, random_changes, triples,
}
import ./plain { PlainCounter }
import ./testing/values { Change, apply, change_of, integer, power_of_two }

// Returns the lowest digits, with the lowest first.
fn Counter.lowest(self, count: Size) -> List<Digit> {
  List.filled_by(count, place => @digit(place))
}

fn worth(lowest_first: [Digit]) -> big.Integer {
  var sum = integer(0)
  for digit in reverse lowest_first { sum = sum.mul_int(2).add_int(digit) }
  sum
}

// Checks the two rules at the top of counters.stet, by following each run down from its end.
fn expect_runs_are_in_order(counter: Counter, count: Size) {
  for end in 0..count {
    digit = counter.digit(end)
    if digit != 2 and digit != -2 { continue }
    var start = end
    while start > 0 and counter.digit(start - 1) == digit / 2 { start -= 1 }
    expect start == 0 or counter.digit(start - 1) != digit
    for place in start..=end { expect place + counter.digits.get(place).link == end }
  }
}

// Makes an update, and checks it against every rule. No digit may be at `count` or above.
fn checked_apply(edit counter: Counter, change: Change, count: Size) -> ignorable Update {
  var replayed = counter.lowest(count)
  sum = plain_apply(worth(replayed), change)
  record = apply(edit counter, change)
  expect 1 <= record.rewrites().size <= 4
  for rewrite in record.rewrites() {
    expect replayed[rewrite.place] == rewrite.before and rewrite.before != rewrite.after
    replayed[rewrite.place] = rewrite.after
  }

  expect counter.lowest(count) == replayed
  expect worth(replayed) == sum
  expect counter.sign() == sum.sign() and counter.value() == sum
  expect counter.width() == (replayed.find_last_where(digit => digit != 0) else -1) + 1
  expect_runs_are_in_order(counter, count)
  record
}

test "a carry is put off, and repaired by the next update below it" {
  var counter = counter_of([:add(0), :add(1), :add(2), :add(0)])
  expect counter.lowest(4) == [0, 2, 1, 0]
  expect counter.add_power(0).rewrites() == [
    Rewrite { place: 1, before: 2, after: 0 },
    Rewrite { place: 2, before: 1, after: 2 },
    Rewrite { place: 0, before: 0, after: 1 },
  ]
}

test "random updates keep every rule" (seed: u32) {
  var counter = Counter.new()
  for change in random_changes(seed, 120) { checked_apply(edit counter, change, 300) }
}

test "every state that eight updates to five places can reach keeps every rule" {
  var seen = Set<List<Cell>>(), latest: List<Counter> = [Counter.new()]
  for _ in 0..8 {
    var next = List<Counter>()
    for counter in latest {
      for exponent in 0..5 {
        for change in [Change.add(exponent), :subtract(exponent)] {
          var changed = copy counter
          checked_apply(edit changed, change, 10)
          cells = List.filled_by(10, place => changed.digits.get(place))
          if not seen.has(cells) {
            seen.add(cells)
            next.push(changed)
          }
        }
      }
    }

    latest = next
  }

  expect seen.size > 1000
}

test "going back and forth over a long row of ones never starts a long carry" {
  var counter = counter_of(List.filled_by(200, place => Change.add(place)))
  for _ in 0..50 {
    checked_apply(edit counter, :add(0), 210)
    checked_apply(edit counter, :subtract(0), 210)
  }
}

test "a 2 is found from the far end of a run, on one page or across several" {
  (top, sign) = (each(200, 10_000), each(i8(1), -1))
  up_and_down = List.filled_by(2 * top + 1, at => top - (at - top).abs())
  var counter = counter_of(up_and_down.map(n => change_of(n, sign > 0)))
  expect counter.lowest(top + 2) == [0] + List.filled(top - 1, sign) + [2 * sign, 0]
  expect counter.digits.used_page_numbers().size == if top == 200 { 1 } else { 3 }

  record = checked_apply(edit counter, change_of(0, sign > 0), top + 10)
  expect triples(record.rewrites()) == [(top, 2 * sign, 0), (top + 1, 0, sign), (0, 0, sign)]
  expect counter.lowest(top + 2) == List.filled(top, sign) + [0, sign]
  expect counter.value() == power_of_two(top).mul_int(3).sub_int(1).mul_int(sign)
}

test "an exponent outside 0 to 2^56 is a caller's mistake" {
  sim.allow_panics(1)
  (exponent, is_add) = (each(-1, (1 << 56) + 1), each(true, false))
  expect panics(() => {
    var counter = Counter.new()
    if is_add { counter.add_power(exponent) } else { counter.subtract_power(exponent) }
  })
}

test "so is reading the digit at a negative place" {
  sim.allow_panics(1)
  place = each(-1, 0)
  expect panics(() => { _ = Counter.new().digit(place) }) == (place < 0)
}

test "the largest exponent can carry" {
  top = 1 << 56
  var counter = Counter.new()
  for _ in 0..4 { counter.add_power(top) }
  expect counter.digit(top) + 2 * counter.digit(top + 1) + 4 * counter.digit(top + 2) == 4
}

test "the top digit doesn't settle the sign" {
  // 4 - 2 - 1 - 1 is 0, but it's stored as a 1 above a -2.
  low = each(0, 62, 63, 64, 4095, 1 << 40)
  var counter = counter_of([:add(low + 2), :subtract(low + 1), :subtract(low), :subtract(low)])
  expect counter.digit(low + 2) == 1 and counter.digit(low + 1) == -2
  expect counter.sign() == 0 and counter == Counter.new()
  counter.subtract_power(0)
  expect counter.sign() == -1 and counter != Counter.new()
}

test "readings leave digits that cancel as they are" {
  counter = counter_of([:add(2), :subtract(1), :subtract(0), :subtract(0)])
  expect counter.sign() == 0 and counter.value() == integer(0) and counter.binary() == "0"
  expect counter == Counter.new()
  expect counter.width() == 3 and counter.lowest(3) == [0, -2, 1]
}

test "the lowest digit can settle a comparison of wide counters" {
  // 2^500, less each power below it, is 1.
  var counter = counter_of([Change.add(500)] + List.filled_by(500, n => Change.subtract(n)))
  expect counter.width() == 501 and counter.sign() == 1
  expect counter == counter_of([:add(0)])
  expect counter.compare(counter_of([:add(1)])) == -1
}

test "the same updates in another order give an equal counter, and one more doesn't" (seed: u32) {
  var changes = random_changes(seed, 200), rng = random.new(seed)
  first = counter_of(changes)
  rng.shuffle(edit changes)
  var second = counter_of(changes)
  expect first == second and second == first
  second.add_power(rng.below(300))
  expect first != second and first.compare(second) == -1 and second.compare(first) == 1
}

test "counters compare as their sums do" (seed: u32, cut: u8) {
  changes = random_changes(seed, 256)
  (a, b) = (changes[..cut], changes[cut..])
  expect counter_of(a).compare(counter_of(b)) == plain_sum(a).compare(plain_sum(b))
}

test "a copy doesn't change with its original" {
  var counter = counter_of([:add(0), :add(5000)])
  saved = copy counter
  counter.add_power(5000)
  expect saved == counter_of([:add(5000), :add(0)]) and saved != counter
}

fn binary_of(changes: [Change]) -> Text { counter_of(changes).binary() }

test "the binary value has only 0s and 1s" {
  expect binary_of([]) == "0"
  expect binary_of([:add(0), :add(0), :add(0)]) == "11"
  expect binary_of([:add(4), :subtract(0)]) == "1111"
  expect binary_of([:subtract(4), :add(1)]) == "-1110"
  expect binary_of([:add(3), :subtract(3)]) == "0"
  expect binary_of([:add(63), :add(63)]) == "1" + "0".repeat(64)
  expect binary_of([:add(300), :subtract(0)]) == "1".repeat(300)
  expect binary_of([:subtract(300), :subtract(0)]) == "-1" + "0".repeat(299) + "1"
}

test "the value is the sum when updates are pages apart" (updates: List<(u16, Bool)>) {
  changes = updates.map(((n, is_add)) => change_of(n, is_add))
  expect counter_of(changes).value() == plain_sum(changes)
}

test "a small value takes little memory, even if huge digits cancel in it" {
  low = (1 << 50) + each(0, 62, 63)
  var counter = counter_of([:add(low + 2), :subtract(low + 1), :subtract(low), :subtract(low)])
  counter.subtract_power(2)
  expect counter.width() == low + 3 and counter.binary() == "-100"
}

fn expect_same_as_plain(changes: [Change]) {
  var counter = Counter.new(), model = PlainCounter {}
  for change in changes {
    record = apply(edit counter, change)
    expect record.rewrites() == model.apply(change)
  }

  expect model.digits().all(((place, digit)) => counter.digit(place) == digit)
  top = model.digits().filter(((_, digit)) => digit != 0).max()
  expect counter.width() == (top?.0 else -1) + 1
  expect counter.sign() == model.sign()
  used = Set.of(model.digits().filter(((_, digit)) => digit != 0).map(each => each.0 / page_size))
  expect counter.digits.used_page_numbers() == used.keys().sorted().reversed()
}

test "generated updates make the same writes as the plain version" (seed: u32) {
  expect_same_as_plain(changes_near_edges(seed, 30))
}

test "a small deadline experiment makes the same writes as the plain version" {
  width = each(40, 4096, 9000)
  var rng = random.new(1)
  expect_same_as_plain(
    List.filled_by(width, n => Change.add(n))
      + List.filled(10_000, Change.add(0))
      + List.filled_by(100, turn => change_of(0, turn % 2 == 0))
      + List.filled_by(20_000, _ => change_of(rng.below(width), rng.below(4) > 0))
  )
}

test "a page that an update leaves blank no longer counts toward the width" {
  low = each(4096, 5000, 1 << 18, 1 << 24, 1 << 40)
  expect counter_of([:add(7), :add(low), :subtract(low)]).width() == 8

  // The last update's carry cancels the -1 above it.
  var counter = counter_of([:add(7), :subtract(low + 1), :add(low), :add(low)])
  expect counter.width() == 8 and counter.binary() == "10000000"
  counter.subtract_power(low)
  expect counter.width() == low + 1 and counter.sign() == -1
}

test "the binary value is the sum's when updates are pages apart" (updates: List<(u16, Bool)>) {
  changes = updates.map(((n, is_add)) => change_of(n / 4, is_add))
  expect counter_of(changes).binary() == plain_sum(changes).to_radix(2)
}

test "a borrow runs across blank pages, and across the edge of a shelf" {
  top = each(4095, 4096, 3 * 4096 + 1, 1 << 18)
  counter = counter_of([:add(top), :subtract(1)])
  expect counter.binary() == "1".repeat(top - 1) + "0"
  expect counter.compare(counter_of([:add(top), :subtract(0)])) == -1
}

test "the same updates near edges in another order give an equal counter" (seed: u32) {
  changes = changes_near_edges(seed, 10)
  var second = counter_of(changes.reversed())
  expect counter_of(changes) == second
  second.subtract_power(0)
  expect counter_of(changes).compare(second) == 1
}

// The quick update takes links up to 15, and a code holds them up to 30.
test "a carry that joins a long chain of links makes the same writes as the plain version" (
  seed: u32,
) {
  var rng = random.new(seed)
  for length in [15, 16, 29, 30, 31, 32] {
    is_add = rng.below(2) == 0
    run = List.filled_by(2 * length, at => change_of(4 + length - at / 2, is_add))
    below = List.filled_by(25, _ => change_of(rng.below(5), is_add))

    // This puts a 2 where the links lead, so that a link of the wrong length misses a repair.
    end = [change_of(6 + length, is_add), change_of(5 + length, is_add)]
    expect_same_as_plain(run + below + end + List.filled_by(6, at => change_of(at, is_add)))
  }
}

// Returns how many bytes each update asks the heap for.
fn allocations(edit counter: Counter, changes: [Change]) -> List<Int> {
  changes.map(change => sim.bytes_allocated(() => { apply(edit counter, change) }))
}

test "an update allocates no more in a large counter than in a small one" {
  var small = counter_of([:add(1 << 24), :add(4096)])
  var large = counter_of(List.filled_by(600, n => Change.add(n << 20)) + [Change.add(4096)])

  // Each of these adds a level to the tree, or a path to it.
  changes = List.filled_by(27, n => Change.add(1 << (30 + n)))
  bytes = allocations(edit small, changes)
  expect allocations(edit large, changes) == bytes
  expect bytes.all(each => 0 < each < 32_000)
}

test "filling a page moves it once, and then its updates allocate nothing" {
  var counter = Counter.new()
  filling = allocations(edit counter, List.filled_by(4096, n => Change.add(n)))
  expect filling.filter(bytes => bytes > 0) == [128, 4096 - 128]  // Only the growth counts.
  expect allocations(edit counter, random_changes(1, 200)).all(bytes => bytes == 0)
}

test "a value of 1 takes little memory, even if a long row of digits cancels in it" {
  width = 1 << 17
  counter = counter_of([Change.add(width)] + List.filled_by(width, n => Change.subtract(n)))
  expect counter.binary() == "1"
  expect sim.bytes_allocated(() => { _ = counter.value() }) < 1000
}

// Returns updates that add up to 0, but leave a 1 above a -2, or a -1 above a 2.
fn cancelling(low: Size, is_add: Bool) -> List<Change> {
  [change_of(low + 2, is_add)] + [low + 1, low, low].map(n => change_of(n, not is_add))
}

test "a reading takes memory for its own length, however many digits cancel" (
  updates: List<(u16, Bool)>,
  seed: u32,
) {
  var changes = updates.map(((n, is_add)) => change_of(n / 16, is_add)), rng = random.new(seed)
  span = 1 << rng.below(56)
  for _ in 0..rng.below(100) { changes += cancelling(rng.below(span), rng.below(2) == 0) }
  counter = counter_of(changes)
  bits = counter.binary().size

  // A list may take twice what it needs. Besides the answer, there's one of the pages to read.
  allowed = 2 * (bits / 8 + 8 * counter.digits.used_page_numbers().size + 64)
  expect sim.bytes_allocated(() => { _ = counter.value() }) <= allowed
  expect sim.bytes_allocated(() => { _ = counter.binary() }) <= allowed + 2 * (bits + 64)
  expect sim.bytes_allocated(() => { _ = counter.sign() }) == 0
}

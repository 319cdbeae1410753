// Counters of any width, where adding or subtracting a power of two rewrites at most four digits.
//
// A counter is a binary number whose digits run from -2 to 2. A 2 or a -2 is a carry that has been
// put off. To repair it is to make it 0, and pass the carry to the next place up.
//
// Going up from any place, a "run" is some 1s (or none) that end in a 2, or some -1s that end in a
// -2. Two things hold between updates:
// - A run never starts just above another 2 of its sign. So a repair never carries into a digit
//   that's already full, and is over after one step.
// - Each digit of a run has a link to the run's end. So the 2 is found without a search.
//
// An update could break the first rule only for the run just above it, so it repairs that one.
// Links that a repair leaves behind aren't cleared, as there may be any number of them. They do no
// harm, since it's safe to repair any 2 at any time.

pub module

must only panic explicitly

part amounts
part plan
part prepared
part proofs/binary
part proofs/laws
part proofs/runs
part proofs/series
part proofs/twins
part proofs/window
part proofs/words
part quick

import big
import ./digits { Digits }
import ./flat { FlatDigits }
import ./pages {
  Cell, Code, Page, code_of, digit_of, headroom, link_of, long_link, page_size, short_link,
  weight_gain, weight_of,
}
import ./store { Store }
import ./summaries

// The most digits that one update rewrites.
pub const max_rewrites = 4

// The digit at place n is worth 2^n.
pub type Place = pages.Place

// From -2 to 2.
pub type Digit = pages.Digit

// One write to one digit.
pub data Rewrite { place: Place, before: Digit, after: Digit }

// The record of what one update did. It's held inline, so it costs no allocation.
pub type Update { writes: Writes }

// There's a case for each size, so that an update has no unused slots to fill.
type Writes = one([Rewrite; 1]) | two([Rewrite; 2]) | three([Rewrite; 3]) | four([Rewrite; 4])

// A record that's still being written.
type Draft<S: Store> { slots: [Rewrite; max_rewrites], size: Size, plan: ProofOnly<Plan<S>> }
  where size <= max_rewrites

// Returns every write that the update made, in order. A place that it wrote twice is there twice.
pub inline fn Update.rewrites(self) -> [Rewrite] {
  claim 1 <= result.size <= max_rewrites

  match @writes {
    :one(writes) => writes[..]
    :two(writes) => writes[..]
    :three(writes) => writes[..]
    :four(writes) => writes[..]
  }
}

// For claims: whether every digit and link that the record doesn't list is as it was.
pub spec fn Update.covers<C: AnyCounter>(self, before: C, after: C) -> Bool {
  every place: Place {
    @lists(place)
      or (after.digit_at(place) == before.digit_at(place)
        and after.link_at(place) == before.link_at(place))
  }
}

spec fn Update.lists(self, place: Int) -> Bool { @rewrites().any(each => each.place == place) }

// For claims: whether making the record's writes in order turns one counter's digits into the
// other's, and each write changes the digit that it says it found.
pub spec fn Update.replays<C: AnyCounter>(self, before: C, after: C) -> Bool {
  writes_replay(@rewrites(), before, after)
}

spec fn writes_replay<C: AnyCounter>(writes: [Rewrite], before: C, after: C) -> Bool {
  (every at, write in writes {
    write.before == digit_after(before, writes[..at], write.place) and write.after != write.before
  }) and every place: Place { after.digit_at(place) == digit_after(before, writes, place) }
}

pub spec fn digit_after(counter: any AnyCounter, writes: [Rewrite], place: Place) -> Digit {
  last = writes.last() else return counter.digit_at(place)
  if last.place == place { return last.after }
  digit_after(counter, writes[..writes.size - 1], place)
}

pub spec fn Counter.digit_after(self, writes: [Rewrite], place: Place) -> Digit {
  digit_after(self, writes, place)
}

// For claims: what a Counter or a PreparedCounter has at each place.
trait AnyCounter {
  spec digit_at(self, place: Place) -> Digit
  spec link_at(self, place: Place) -> Int
}

pub type Counter { digits: Digits }
  claim @digits.is_sound() and Plan.start(@digits).is_in_order(0)
  // No update searches the digits, or reads them in bulk.
  claim every method {
    Digits.used_pages never called
      and digits.Node.used_pages never called
      and Page.width never called
      and Page.word_value never called
  }

// Counters are equal if their values are, whatever their digits.
Counter is Equal {
  fn equals(self, other: Self) -> Bool {
    claim result == (@sum() == other.sum())

    @compare(other) == 0
  }
}

pub Counter is AnyCounter {
  spec fn digit_at(self, place: Place) -> Digit { @digit(place) }
  spec fn link_at(self, place: Place) -> Int { @digits.cell(place).link }
}

// For claims: the exact number that the digits stand for.
pub spec fn Counter.sum(self) -> Int { @digits.total() }

pub spec fn sign_of(n: Int) -> Int {
  if n < 0 { -1 } else if n == 0 { 0 } else { 1 }
}

// For claims: a number in binary, as `binary` writes it.
pub spec fn binary_text(n: Int) -> [u8] {
  if n == 0 { ['0'] } else if n < 0 { ['-'] + bits_of(-n) } else { bits_of(n) }
}

pub spec fn bits_of(n: Int) -> [u8] {
  if n <= 0 {
    []
  } else {
    bits_of(n / 2) + [if n % 2 == 1 { '1' } else { '0' }]
  }
}

// Returns a counter whose value is 0.
pub fn Counter.new() -> Counter {
  claim result.sum() == 0 and result.has_bits(0, 0)

  Counter { digits: Digits.new() }
}

// Adds 2^exponent.
pub inline fn Counter.add_power(edit self, exponent: Size) -> ignorable Update {
  claim @sum() == (old self).sum() + (1 << exponent)
  claim result.covers(old self, self) and result.replays(old self, self)
  claim result.follows_plan(old @digits, @digits, exponent, 1)
  claim never panics except [climb, "deep recursion"]
  claim terminates

  record = update(edit @digits, exponent, 1)
  proof planned_update_is_right(old @digits, @digits, exponent, 1, record)
  proof planned_record_replays(old self, self, old @digits, exponent, 1, record)
  record
}

// Subtracts 2^exponent. The value may go below 0.
pub inline fn Counter.subtract_power(edit self, exponent: Size) -> ignorable Update {
  claim @sum() == (old self).sum() - (1 << exponent)
  claim result.covers(old self, self) and result.replays(old self, self)
  claim result.follows_plan(old @digits, @digits, exponent, -1)
  claim never panics except [climb, "deep recursion"]
  claim terminates

  record = update(edit @digits, exponent, -1)
  proof planned_update_is_right(old @digits, @digits, exponent, -1, record)
  proof planned_record_replays(old self, self, old @digits, exponent, -1, record)
  record
}

// Adds the amount, as one update for each of its 1 bits. So it may rewrite four digits for each.
pub fn Counter.add_amount(edit self, amount: Amount) -> ignorable Updates {
  claim @sum() == (old self).sum() + amount
  claim result.has_one_for_each_bit(amount) and result.replays(old self, self)
  claim result.follows_plan(old @digits, @digits, amount, 1)
  claim result.rewrites().size <= max_rewrites * ones_in(amount, amount_bits)
  claim never panics except [climb, "deep recursion"]
  claim terminates

  record = update_each_bit(edit @digits, amount, 1, update)
  proof planned_series_replays(old self, self, old @digits, amount, 1, record)
  record
}

// Subtracts the amount in the same way. The value may go below 0.
pub fn Counter.subtract_amount(edit self, amount: Amount) -> ignorable Updates {
  claim @sum() == (old self).sum() - amount
  claim result.has_one_for_each_bit(amount) and result.replays(old self, self)
  claim result.follows_plan(old @digits, @digits, amount, -1)
  claim result.rewrites().size <= max_rewrites * ones_in(amount, amount_bits)
  claim never panics except [climb, "deep recursion"]
  claim terminates

  record = update_each_bit(edit @digits, amount, -1, update)
  proof planned_series_replays(old self, self, old @digits, amount, -1, record)
  record
}

// Returns the digit as it's stored, which depends on the order of the updates as well as their sum.
pub fn Counter.digit(self, place: Place) -> Digit { @digits.digit(place) }

// Returns how many places it takes to show the digits, without leading zeros. The value is less
// than 2^(width + 1) away from 0. It may be much closer, since digits can cancel.
pub fn Counter.width(self) -> Int {
  claim result == 0 or (result > 0 and @digit(result - 1) != 0)
  claim every place: Place {
    if place >= result { @digit(place) == 0 }
  }

  claim terminates
  claim never allocates

  claim @sum().abs() < 1 << (result + 1)

  width = @digits.width()
  proof total_is_within_width(@digits, width)
  width
}

// Returns -1, 0 or 1. It usually reads only the two highest digits, but it goes on down for as
// long as they nearly cancel.
pub fn Counter.sign(self) -> Int {
  claim result == sign_of(@sum())
  claim terminates

  width = @width()
  proof total_is_within_width(@digits, width)
  if width == 0 { return 0 }

  // The digits below the top two are worth less than 2 in the lower one's place.
  lead = 2 * @digit(width - 1) + if width > 1 { @digit(width - 2) } else { 0 }
  proof if width > 1 and lead.abs() >= 2 { top_digits_decide(@digits, width) }
  if lead.abs() >= 2 { Int(lead.sign()) } else { compare_rows(@digits, Digits.new()) }
}

// Returns -1, 0 or 1, as this counter's value is less than, equal to or greater than the other's.
pub fn Counter.compare(self, other: Counter) -> Int {
  claim result == sign_of(@sum() - other.sum())
  claim terminates
  claim never allocates

  compare_rows(@digits, other.digits)
}

// Returns the value as an ordinary integer. This is where the long carries are made, on a copy. It
// takes memory in proportion to the value's length, so check `width` first if that could be huge.
pub fn Counter.value(self) -> big.Integer {
  claim result.value() == @sum()
  claim never panics except [Digits.width, "deep recursion"]
  claim terminates

  is_negative = @sign() < 0
  big.Integer.from_sign_and_magnitude(is_negative, magnitude(@digits, is_negative))
}

// Returns the value in 0s and 1s, highest first, after a minus sign if it's negative.
pub fn Counter.binary(self) -> Text {
  claim result.bytes == binary_text(@sum())
  claim never panics except [Digits.width, "deep recursion"]
  claim terminates

  binary_digits(@value())
}

fn binary_digits(value: big.Integer) -> Text {
  claim result.bytes == binary_text(value.value())

  limbs = value.magnitude.limbs
  if limbs.is_empty() { return "0" }
  var text = ""
  text.reserve(1 + limbs.size * pages.word_size)
  if value.negative { text.push('-') }
  add_bits(edit text, limbs)
  text
}

// Adds the limbs' bits, from the highest 1 down.
simd fn add_bits(edit text: Text, limbs: [u64]) {
  require limbs.size > 0, limbs[limbs.size - 1] != 0
  claim big.limbs_value(limbs) > 0
  claim text.bytes == (old text).bytes + bits_of(big.limbs_value(limbs))

  top = limbs[limbs.size - 1]
  top_bits = limb_bits(top)
  text.add(top_bits[64 - top.bit_width()..].as_str())
  proof top_limb_starts_bits(top, top_bits, 64)
  for at in reverse 0..limbs.size - 1 {
    invariant text.bytes == (old text).bytes + bits_of(big.limbs_value(limbs[at..]))

    bits = limb_bits(limbs[at])
    text.add(bits.as_str())
    proof limb_extends_bits(big.limbs_value(limbs[at + 1..]), limbs[at], bits, 64)
  }
}

inline fn limb_bits(limb: u64) -> [Ascii; 64] {
  claim spells(result, limb)

  var bits: [Ascii; 64] = ['0'; 64]
  for k in 0..64 {
    bits[k] = if ((limb >> (63 - k)) & 1) != 0 { '1' } else { '0' }
  }

  bits
}

const word_base: i128 = 1 << pages.word_size

// Subtracts a word at a time, from the top. Two digits differ by at most 4, so once the difference
// so far is 4 or more, all the lower places together can't undo it.
fn compare_rows(a: any Store, b: any Store) -> Int {
  proved require a.is_sound() and b.is_sound()
  claim result == sign_of(a.total() - b.total())

  var difference: i128 = 0, words_left = store.max_words, may_be_in_gap = true
  while words_left > 0 and -4 < difference < 4 {
    invariant difference == from_word(a, words_left) - from_word(b, words_left)
    decreases words_left

    if difference == 0 and may_be_in_gap {
      used = max(a.used_words(words_left), b.used_words(words_left))
      proof blank_words_scale(a, used, words_left)
      proof blank_words_scale(b, used, words_left)
      words_left = used
      if words_left == 0 { break }
    }

    words_left -= 1
    proof one_more_word(a, words_left)
    proof one_more_word(b, words_left)  // Both sides take the same step.
    (ours, theirs) = (a.word_value(words_left), b.word_value(words_left))
    difference = difference * word_base + ours - theirs
    may_be_in_gap = ours == 0 and theirs == 0
  }

  proof upper_words_decide(a, b, words_left)
  Int(difference.sign())
}

// A word makes one 64-bit limb and a carry. Limbs of 0 are only stored once a higher one needs
// them, so digits that cancel take no memory, however high up they are.
fn magnitude(row: any Store, is_negative: Bool) -> big.Nat {
  spec sign = if is_negative { -1 } else { 1 }

  proved require row.is_sound() and sign * row.total() >= 0
  claim result.value() == sign * row.total()

  var unread = row.used_page_numbers(), limbs = List<u64>(), number = 0, pending: i128 = 0
  while pending != 0 or not unread.is_empty() {
    invariant limbs.size <= number and -8 <= pending <= 8  // The carry between words stays small.
    invariant row.has_no_other_pages(unread, number / pages.words_per_page)
    invariant sign * row.total()
      == big.limbs_value(limbs) + (1 << (64 * number)) * (pending + sign * from_word(row, number))

    // What's left is never negative, so no borrow runs on past the highest word.
    invariant pending + sign * from_word(row, number) >= 0
    invariant number <= store.max_words or pending == 0
    decreases store.max_words + 1 - number

    if unread.last() is some(page) {
      if pending == 0 {
        next = max(number, page * pages.words_per_page)
        proof blank_words_scale(row, number, next)
        proof shift_of_sum(64 * number, 64 * (next - number))
        number = next
      }

      if number == (page + 1) * pages.words_per_page - 1 { _ = unread.pop() }
    }

    prove sign * row.total()
      == big.limbs_value(limbs) + (1 << (64 * number)) * (pending + sign * from_word(row, number))
    proof one_more_word(row, number)
    pending += if is_negative { -row.word_value(number) } else { row.word_value(number) }
    spec rest = pending + sign * word_base * from_word(row, number + 1)
    limb = u64.wrap(pending)
    put_limb(edit limbs, number, limb)
    pending >>= pages.word_size
    prove rest == limb + word_base * (pending + sign * from_word(row, number + 1))
    proof shift_of_sum(64 * number, 64)
    number += 1
  }

  proof blank_words_scale(row, number, max(number, store.max_words))
  big.Nat { limbs }
}

fn put_limb(edit limbs: List<u64>, at: Int, limb: u64) {
  require limbs.size <= at
  claim limbs.size <= at + 1
  claim big.limbs_value(limbs) == big.limbs_value(old limbs) + (1 << (64 * at)) * limb

  if limb == 0 { return }
  limbs.grow_to(at, 0)
  proof big.value_of_zeros(limbs[old limbs.size..])
  proof big.value_of_concat(old limbs, limbs[old limbs.size..])
  proof big.value_after_push(limbs, limb)
  proof limb_place_is_shift(at)
  limbs.push(limb)
}

// Adding and subtracting are mirror images, so the comments below speak only of adding.
type Step = i8 where it == 1 or it == -1

// Makes any update, a cell at a time. Most take the faster way in quick.stet.
fn update_anywhere<S: Store>(edit row: S, place: Size, step: Step) -> Update {
  proved require row.is_sound() and Plan.start(row).is_in_order(0)
  claim row.is_sound() and result.follows_plan(old row, row, place, step)

  // It finds its repair without a search.
  claim Digits.set.calls.size <= max_rewrites
  claim Digits.get.calls.size <= 3 and Digits.digit.calls.size <= 4
  claim FlatDigits.set.calls.size <= max_rewrites
  claim FlatDigits.get.calls.size <= 3 and FlatDigits.digit.calls.size <= 4

  var record = Draft<S> {
    slots: [Rewrite { place: 0, before: 0, after: 0 }; max_rewrites],
    size: 0,
    plan: proof_only(:start(row)),
  }

  prove record.tracks(row)  // Nothing has been written yet.
  before = row.digit(place)
  proof update_has_room(record.plan, place, step)
  match before * step {
    // 0 + 1 is 1, which would join the run above to whatever is below.
    0 => {
      repair_above(edit row, place, step, edit record)
      write(edit row, Rewrite { place, before, after: step }, 0, edit record)
    }
    // 1 + 1 is 0 and a carry, which needs room above.
    1 => {
      repair_above(edit row, place, step, edit record)
      carry(edit row, place, before, step, edit record)
    }
    // 2 + 1 is 1 and a carry. There's always room above a 2, but the carry may start a run there.
    2 => {
      bump(edit row, place + 1, step, edit record)
      repair_above(edit row, place, step, edit record)
      write(edit row, Rewrite { place, before, after: step }, 0, edit record)
    }
    // A negative digit just gets closer to 0.
    else => {
      write(edit row, Rewrite { place, before, after: before + step }, 0, edit record)
    }
  }

  record.finish()
}

// Whether the store and the record both have just the writes that the plan has so far.
spec fn Draft.tracks(self, row: S) -> Bool {
  opaque

  row.is_sound() and @plan.is_stored_in(row) and @plan.is_recorded_in(@slots[..@size])
}

fn Draft.finish(self) -> Update {
  claim result.rewrites() == @slots[..@size]

  [a, b, c, d] = @slots
  match @size {
    1 => Update { writes: :one([a]) }
    2 => Update { writes: :two([a, b]) }
    3 => Update { writes: :three([a, b, c]) }
    4 => Update { writes: :four([a, b, c, d]) }
    else => panic("an update writes its own place")
  }
}

// Repairs the 2 at the end of the run that starts just above this place, if there's such a run.
fn repair_above<S: Store>(edit row: S, place: Place, step: Step, edit record: Draft<S>) {
  proved require record.tracks(row) and record.size <= max_rewrites - 2
  proved require record.plan.is_in_order(place + 1)
  claim record.tracks(row) and old record.size <= record.size <= old record.size + 2
  claim identical(record.plan, (old record.plan).repair_above(place, step))

  start = climb(place, 1)
  above = row.get(start)
  if above.digit * step <= 0 { return }
  end = climb(start, above.link)
  if row.digit(end) != 2 * step { return }
  proof twos_are_apart(record.plan, place + 1, end, step)
  carry(edit row, end, 2 * step, step, edit record)
}

// Clears a digit, and adds one to the next.
fn carry<S: Store>(edit row: S, place: Place, before: Digit, step: Step, edit record: Draft<S>) {
  proved require record.tracks(row) and record.size <= max_rewrites - 2
  proved require before == record.plan.digit(place)
  proved require place == Int.max_value() or record.plan.digit(place + 1) != 2 * step
  claim record.tracks(row) and record.size == old record.size + 2
  claim identical(record.plan, (old record.plan).carry(place, step))

  write(edit row, Rewrite { place, before, after: 0 }, 0, edit record)
  bump(edit row, climb(place, 1), step, edit record)
}

// Adds one to a digit that has room for it. A new 1 joins any run above it, and so shares its end.
fn bump<S: Store>(edit row: S, place: Place, step: Step, edit record: Draft<S>) {
  proved require record.tracks(row) and record.size < max_rewrites
  proved require record.plan.digit(place) != 2 * step
  claim record.tracks(row) and record.size == old record.size + 1
  claim identical(record.plan, (old record.plan).bump(place, step))

  before = row.digit(place)
  if before == 2 * step { never }
  link = if before == 0 { climb(row.get(climb(place, 1)).link, 1) } else { 0 }
  write(edit row, Rewrite { place, before, after: before + step }, link, edit record)
}

// Every write of `update_anywhere` comes through here, so the record can't miss one.
fn write<S: Store>(edit row: S, rewrite: Rewrite, link: Place, edit record: Draft<S>) {
  proved require record.tracks(row) and record.size < max_rewrites
  proved require rewrite.before == record.plan.digit(rewrite.place)
  claim record.tracks(row) and record.size == old record.size + 1
  claim identical(record.plan, (old record.plan).write(rewrite.place, rewrite.after, link))

  row.set(rewrite.place, Cell { digit: rewrite.after, link })
  record.slots[record.size] = rewrite
  record.size += 1
  record.plan = proof_only(record.plan.write(rewrite.place, rewrite.after, link))
}

// An exponent is at most 2^56, and it takes more updates than could ever be made for their carries
// to climb from there to 2^63.
fn climb(place: Place, distance: Place) -> Place {
  place.checked_add(distance) else panic("carries stay far below the highest place")
}

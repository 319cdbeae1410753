// Reads the digits of either kind of counter, to compare them or to give their value. Nothing here
// changes a digit, and nothing has a bound on its time.
part of counters

const word_base: i128 = 1 << pages.word_size

// Subtracts a word at a time, from the top. Two digits differ by at most 4, so once the difference
// so far is 4 or more, all the lower places together can't undo it.
fn compare_rows(a: any Store, b: any Store) -> Int {
  proved require a.is_sound() and b.is_sound()
  claim result == sign_of(a.total() - b.total())

  var difference: i128 = 0, words_left = store.max_words, may_be_in_gap = true
  while words_left > 0 and -4 < difference < 4 {
    invariant difference == from_word(a, words_left) - from_word(b, words_left)
    decreases words_left

    if difference == 0 and may_be_in_gap {
      used = max(a.used_words(words_left), b.used_words(words_left))
      proof blank_words_scale(a, used, words_left)
      proof blank_words_scale(b, used, words_left)
      words_left = used
      if words_left == 0 { break }
    }

    words_left -= 1
    proof one_more_word(a, words_left)
    proof one_more_word(b, words_left)  // Both sides take the same step.
    (ours, theirs) = (a.word_value(words_left), b.word_value(words_left))
    difference = difference * word_base + ours - theirs
    may_be_in_gap = ours == 0 and theirs == 0
  }

  proof upper_words_decide(a, b, words_left)
  Int(difference.sign())
}

// A word makes one 64-bit limb and a carry. Limbs of 0 are only stored once a higher one needs
// them, so digits that cancel take no memory, however high up they are.
fn magnitude(row: any Store, is_negative: Bool) -> big.Nat {
  spec sign = if is_negative { -1 } else { 1 }

  proved require row.is_sound() and sign * row.total() >= 0
  claim result.value() == sign * row.total()

  var unread = row.used_page_numbers(), limbs = List<u64>(), number = 0, pending: i128 = 0
  while pending != 0 or not unread.is_empty() {
    invariant limbs.size <= number and -8 <= pending <= 8  // The carry between words stays small.
    invariant row.has_no_other_pages(unread, number / pages.words_per_page)
    invariant sign * row.total()
      == big.limbs_value(limbs) + (1 << (64 * number)) * (pending + sign * from_word(row, number))

    // What's left is never negative, so no borrow runs on past the highest word.
    invariant pending + sign * from_word(row, number) >= 0
    invariant number <= store.max_words or pending == 0
    decreases store.max_words + 1 - number

    if unread.last() is some(page) {
      if pending == 0 {
        next = max(number, page * pages.words_per_page)
        proof blank_words_scale(row, number, next)
        proof shift_of_sum(64 * number, 64 * (next - number))
        number = next
      }

      if number == (page + 1) * pages.words_per_page - 1 { _ = unread.pop() }
    }

    prove sign * row.total()
      == big.limbs_value(limbs) + (1 << (64 * number)) * (pending + sign * from_word(row, number))
    proof one_more_word(row, number)
    pending += if is_negative { -row.word_value(number) } else { row.word_value(number) }
    spec rest = pending + sign * word_base * from_word(row, number + 1)
    limb = u64.wrap(pending)
    put_limb(edit limbs, number, limb)
    pending >>= pages.word_size
    prove rest == limb + word_base * (pending + sign * from_word(row, number + 1))
    proof shift_of_sum(64 * number, 64)
    number += 1
  }

  proof blank_words_scale(row, number, max(number, store.max_words))
  big.Nat { limbs }
}

fn put_limb(edit limbs: List<u64>, at: Int, limb: u64) {
  require limbs.size <= at
  claim limbs.size <= at + 1
  claim big.limbs_value(limbs) == big.limbs_value(old limbs) + (1 << (64 * at)) * limb

  if limb == 0 { return }
  limbs.grow_to(at, 0)
  proof big.value_of_zeros(limbs[old limbs.size..])
  proof big.value_of_concat(old limbs, limbs[old limbs.size..])
  proof big.value_after_push(limbs, limb)
  proof limb_place_is_shift(at)
  limbs.push(limb)
}

fn binary_digits(value: big.Integer) -> Text {
  claim result.bytes == binary_text(value.value())

  limbs = value.magnitude.limbs
  if limbs.is_empty() { return "0" }
  var text = ""
  text.reserve(1 + limbs.size * pages.word_size)
  if value.negative { text.push('-') }
  add_bits(edit text, limbs)
  text
}

// Adds the limbs' bits, from the highest 1 down.
simd fn add_bits(edit text: Text, limbs: [u64]) {
  require limbs.size > 0, limbs[limbs.size - 1] != 0
  claim big.limbs_value(limbs) > 0
  claim text.bytes == (old text).bytes + bits_of(big.limbs_value(limbs))

  top = limbs[limbs.size - 1]
  top_bits = limb_bits(top)
  text.add(top_bits[64 - top.bit_width()..].as_str())
  proof top_limb_starts_bits(top, top_bits, 64)
  for at in reverse 0..limbs.size - 1 {
    invariant text.bytes == (old text).bytes + bits_of(big.limbs_value(limbs[at..]))

    bits = limb_bits(limbs[at])
    text.add(bits.as_str())
    proof limb_extends_bits(big.limbs_value(limbs[at + 1..]), limbs[at], bits, 64)
  }
}

inline fn limb_bits(limb: u64) -> [Ascii; 64] {
  claim spells(result, limb)

  var bits: [Ascii; 64] = ['0'; 64]
  for k in 0..64 {
    bits[k] = if ((limb >> (63 - k)) & 1) != 0 { '1' } else { '0' }
  }

  bits
}

// Makes the usual update straight on one page's bytes. It makes the same writes, in the same order,
// as `update_anywhere`, which takes over near a page's end, on a blank page and at a long link.
//
// Each shape of record has a branch of its own, so that its size and many of its digits are
// constants. Every branch tests all that it needs before its first write.
part of counters

inline fn update(edit row: Digits, place: Size, step: Step) -> Update {
  proved require row.is_sound()
  claim row.is_sound()
  claim terminates
  claim never uses Digits.used_pages
  claim never uses Page.width
  claim never uses Page.word_value

  spec number = place / page_size
  proof if row.is_open(number) { digits.page_is_lent(row, number) }
  if edit row.ready_page(place) is some(page)
      and update_page(edit page, place, step) is some(record) {
    if not page.is_used() and place >= page_size { row.mark_blank(place) }
    proof digits.page_is_returned(old row, row, number)
    return record
  }

  prove identical(row, old row)
  record = update_anywhere(edit row, place, step)
  proof if Plan.start(old row).is_in_order(0) {
    planned_update_is_right(old row, row, place, step, record)
  }

  record
}

// Returns none, and changes nothing, if the update needs the general code.
inline fn update_page(edit page: Page, place: Size, step: Step) -> Update? {
  proved require page.is_sound()
  claim page.is_sound()
  claim if result is none { identical(page, old page) }
  claim never allocates
  claim never frees

  slot = place % page_size
  if slot + headroom > page.codes.size { return none }
  var gain = 0
  record = try update_codes(edit page.codes[slot..slot + headroom], edit gain, place, step)
  page.add_weight(gain)
  record
}

// Here and below, `codes` starts at `place`, and `gain` is what the writes add to the page's
// weight.
inline fn update_codes(edit codes: [Code], edit gain: Int, place: Size, step: Step) -> Update? {
  proved require codes.size == headroom
  claim keeps_page_sound(old codes, codes, gain - old gain)
  claim if result is none { codes == old codes }

  before = digit_of(codes[0])
  above = digit_of(codes[1])
  end = 1 + try short_link(codes[1])
  two = code_of(2 * step)

  if before * step <= 0 {
    // One test of both halves is easier to predict than one of each.
    if (before | (codes[end] ^ two)) != 0 or above * step <= 0 {
      own = write_code(edit codes, edit gain, place, 0, before, step)
      return Update { writes: :one([own]) }
    }

    _ = try short_link(codes[end + 2])
    cleared = write_code(edit codes, edit gain, place, end, 2 * step, -2 * step)
    repaired = bump_code(edit codes, edit gain, place, end + 1, step)
    own = write_code(edit codes, edit gain, place, 0, 0, step)
    return Update { writes: :three([cleared, repaired, own]) }
  }

  next_end = 2 + try short_link(codes[2])
  if before == step {
    if codes[end] != two or above * step <= 0 {
      own = write_code(edit codes, edit gain, place, 0, step, -step)
      carried = bump_code(edit codes, edit gain, place, 1, step)
      return Update { writes: :two([own, carried]) }
    }

    _ = try short_link(codes[end + 2])
    cleared = write_code(edit codes, edit gain, place, end, 2 * step, -2 * step)
    repaired = bump_code(edit codes, edit gain, place, end + 1, step)
    own = write_code(edit codes, edit gain, place, 0, step, -step)
    carried = bump_code(edit codes, edit gain, place, 1, step)
    return Update { writes: :four([cleared, repaired, own, carried]) }
  }

  // The carry comes first. It starts a run if it makes a 1 into a 2, or a 0 into a 1 below a run.
  (run_end, wanted) = if above == 0 { (next_end, 2 * step) } else { (1, step) }
  if digit_of(codes[run_end]) != wanted {
    carried = bump_code(edit codes, edit gain, place, 1, step)
    own = write_code(edit codes, edit gain, place, 0, 2 * step, -step)
    return Update { writes: :two([carried, own]) }
  }

  _ = try short_link(codes[run_end + 2])
  carried = bump_code(edit codes, edit gain, place, 1, step)
  cleared = write_code(edit codes, edit gain, place, run_end, 2 * step, -2 * step)
  repaired = bump_code(edit codes, edit gain, place, run_end + 1, step)
  own = write_code(edit codes, edit gain, place, 0, 2 * step, -step)
  Update { writes: :four([carried, cleared, repaired, own]) }
}

// Does what `bump` does. The next link has to be short, so that one more still fits in a code.
inline fn bump_code(
  edit codes: [Code],
  edit gain: Int,
  place: Size,
  at: Int,
  step: Step,
) -> Rewrite {
  proved require 0 <= at < codes.size - 1 and link_of(codes[at + 1]) + 1 < long_link
  claim keeps_page_sound(old codes, codes, gain - old gain)
  claim every other in 0..codes.size { other == at or codes[other] == (old codes)[other] }
  claim link_of(codes[at]) <= link_of(codes[at + 1]) + 1
  claim digit_of(codes[at]) == digit_of((old codes)[at]) + step

  before = digit_of(codes[at])
  if before == 2 * step { panic("every carry has room") }
  link = link_of(codes[at + 1]) + 1
  codes[at] = code_of(before + step, if before == 0 { link } else { 0 })
  gain += weight_gain(before, step)
  Rewrite { place: place + at, before, after: before + step }
}

inline fn write_code(
  edit codes: [Code],
  edit gain: Int,
  place: Size,
  at: Int,
  before: Digit,
  change: Digit,
) -> Rewrite {
  proved require 0 <= at < codes.size and digit_of(codes[at]) == before
  claim keeps_page_sound(old codes, codes, gain - old gain)
  claim every other in 0..codes.size { other == at or codes[other] == (old codes)[other] }
  claim link_of(codes[at]) == 0

  codes[at] = code_of(before + change)
  gain += weight_gain(before, change)
  Rewrite { place: place + at, before, after: before + change }
}

// The gain is exact, and no code has come to stand for a long link.
spec fn keeps_page_sound(before: [Code], after: [Code], gain: Int) -> Bool {
  after.size == before.size
    and weight_of(after) == weight_of(before) + gain
    and every at in 0..after.size { link_of(after[at]) < long_link or after[at] == before[at] }
}

// Makes a Counter's usual update straight on one page's bytes. It makes the same writes, in the
// same order, as `update_anywhere` in general.stet, which takes over near a page's end, on a blank
// page and at a long link.
//
// Each shape of record has a branch of its own, so that its size and many of its digits are
// constants. Every branch tests all that it needs before its first write, and then says which of
// the plan's steps it stands for.
part of counters

inline fn update_quickly(edit row: Digits, place: Size, step: Step) -> Update {
  proved require row.is_sound() and Plan.start(row).is_in_order(0)
  claim row.is_sound() and result.follows_plan(old row, row, place, step)

  spec number = place / page_size
  proof if row.is_open(number) { digits.page_is_lent(row, number) }
  if edit row.ready_page(place) is some(page)
      and update_page(edit page, place, step, proof_only(old row)) is some(record) {
    if not page.is_used() and place >= page_size { row.mark_blank(place) }
    proof digits.page_is_returned(old row, row, number)
    proof digits.page_is_lent(row, number)
    proof one_page_is_enough(Plan.start(old row).update(place, step), old row, row, number)
    return record
  }

  prove identical(row, old row)
  update_anywhere(edit row, place, step)
}

// Returns none, and changes nothing, if the update needs the general code. `row` is only for
// claims, and is the store as it was before the update.
inline fn update_page(edit page: Page, place: Size, step: Step, row: ProofOnly<Digits>) -> Update? {
  spec planned = Plan.start(row).update(place, step)

  proved require page.is_sound() and identical(page, row.contents(place / page_size))
  proved require Plan.start(row).is_in_order(0)
  claim page.is_sound()
  claim if result is some(record) {
    planned.is_recorded_in(record.rewrites()) and planned.is_on_page(page, place / page_size, row)
  } else {
    identical(page, old page)
  }

  claim never panics
  claim never allocates
  claim never frees

  slot = place % page_size
  if slot + headroom > page.codes.size { return none }
  var gain = 0
  proof window_shows_row(row, place, step)
  record = try update_codes(edit page.codes[slot..slot + headroom], edit gain, place, step, row)
  proof window_keeps_weight((old page).codes, page.codes, slot, gain)
  page.add_weight(gain)
  proof update_gains_its_power(row, place, step)
  proof window_is_enough(planned, row, page, place)
  record
}

// Here and below, `codes` starts at `place`, and `gain` is what the writes add to the page's
// weight.
inline fn update_codes(
  edit codes: [Code],
  edit gain: Int,
  place: Size,
  step: Step,
  row: ProofOnly<Digits>,
) -> Update? {
  spec start = Plan.start(row)
  spec planned = start.update(place, step)

  proved require codes.size == headroom and has_room(codes, step) and gain == 0
  proved require start.is_shown_in(codes, place)
  claim never panics
  claim keeps_page_sound(old codes, codes, gain - old gain)
  claim if result is some(record) {
    planned.is_recorded_in(record.rewrites()) and planned.is_shown_in(codes, place)
  } else {
    codes == old codes
  }

  before = digit_of(codes[0])
  above = digit_of(codes[1])
  end = 1 + try short_link(codes[1])
  two = code_of(2 * step)

  if before * step <= 0 {
    // One test of both halves is easier to predict than one of each.
    if (before | (codes[end] ^ two)) != 0 or above * step <= 0 {
      prove identical(planned, start.write(place, before + step, 0))
      own = write_code(edit codes, edit gain, place, 0, before, step)
      return Update { writes: :one([own]) }
    }

    far = try short_link(codes[end + 2])
    prove identical(planned, start.carry(place + end, step).write(place, step, 0))
    cleared = write_code(edit codes, edit gain, place, end, 2 * step, -2 * step)
    repaired = bump_code(edit codes, edit gain, place, end + 1, far, step)
    own = write_code(edit codes, edit gain, place, 0, 0, step)
    return Update { writes: :three([cleared, repaired, own]) }
  }

  near = try short_link(codes[2])
  next_end = 2 + near
  if before == step {
    if codes[end] != two or above * step <= 0 {
      prove identical(planned, start.carry(place, step))
      own = write_code(edit codes, edit gain, place, 0, step, -step)
      carried = bump_code(edit codes, edit gain, place, 1, near, step)
      return Update { writes: :two([own, carried]) }
    }

    far = try short_link(codes[end + 2])
    prove identical(planned, start.carry(place + end, step).carry(place, step))
    cleared = write_code(edit codes, edit gain, place, end, 2 * step, -2 * step)
    repaired = bump_code(edit codes, edit gain, place, end + 1, far, step)
    own = write_code(edit codes, edit gain, place, 0, step, -step)

    // This only needs a link if the repair cleared it, and then the next digit is the repaired one.
    next_link = if repaired.before == 0 { far + 1 } else { 0 }
    carried = bump_code(edit codes, edit gain, place, 1, next_link, step)
    return Update { writes: :four([cleared, repaired, own, carried]) }
  }

  // The carry comes first. It starts a run if it makes a 1 into a 2, or a 0 into a 1 below a run.
  (run_end, wanted) = if above == 0 { (next_end, 2 * step) } else { (1, step) }
  if digit_of(codes[run_end]) != wanted {
    // No repair is due.
    prove identical(planned, start.bump(place + 1, step).write(place, step, 0))
    carried = bump_code(edit codes, edit gain, place, 1, near, step)
    own = write_code(edit codes, edit gain, place, 0, 2 * step, -step)
    return Update { writes: :two([carried, own]) }
  }

  far = try short_link(codes[run_end + 2])
  prove identical(
    planned,
    start.bump(place + 1, step).carry(place + run_end, step).write(place, step, 0),
  )
  carried = bump_code(edit codes, edit gain, place, 1, near, step)
  cleared = write_code(edit codes, edit gain, place, run_end, 2 * step, -2 * step)
  repaired = bump_code(edit codes, edit gain, place, run_end + 1, far, step)
  own = write_code(edit codes, edit gain, place, 0, 2 * step, -step)
  Update { writes: :four([carried, cleared, repaired, own]) }
}

// Does what `bump` does. The next link has to be short, so that one more still fits in a code. It's
// passed in, since a caller's build has to show that at every call, and is slow to show it of a
// link that's read back after other writes.
inline fn bump_code(
  edit codes: [Code],
  edit gain: Int,
  place: Size,
  at: Int,
  next_link: Int,
  step: Step,
) -> Rewrite {
  proved require 0 <= at < codes.size - 1 and 0 <= next_link < long_link - 1
  proved require digit_of(codes[at]) != 0 or next_link == link_of(codes[at + 1])
  proved require digit_of(codes[at]) != 2 * step and gain.abs() <= 100 and at < headroom
  claim every plan: Plan<Digits> {
    if plan.is_shown_in(old codes, place) {
      plan.bump(place + at, step).is_shown_in(codes, place)
        and result.before == plan.digit(place + at)
    }
  }

  claim result.place == place + at and result.after == result.before + step
  claim never panics
  claim keeps_page_sound(old codes, codes, gain - old gain)
  claim every other in 0..codes.size { other == at or codes[other] == (old codes)[other] }
  claim link_of(codes[at]) == if result.before == 0 { next_link + 1 } else { 0 }
  claim digit_of(codes[at]) == digit_of((old codes)[at]) + step

  before = digit_of(codes[at])
  if before == 2 * step { never }
  codes[at] = code_of(before + step, if before == 0 { next_link + 1 } else { 0 })
  gain += weight_gain(before, step)
  Rewrite { place: place + at, before, after: before + step }
}

inline fn write_code(
  edit codes: [Code],
  edit gain: Int,
  place: Size,
  at: Int,
  before: Digit,
  change: Digit,
) -> Rewrite {
  proved require 0 <= at < codes.size and digit_of(codes[at]) == before
  claim every plan: Plan<Digits> {
    if plan.is_shown_in(old codes, place) {
      plan.write(place + at, before + change, 0).is_shown_in(codes, place)
        and result.before == plan.digit(place + at)
    }
  }

  claim result.place == place + at and result.after == before + change
  claim keeps_page_sound(old codes, codes, gain - old gain)
  claim every other in 0..codes.size { other == at or codes[other] == (old codes)[other] }
  claim link_of(codes[at]) == 0 and digit_of(codes[at]) == before + change

  codes[at] = code_of(before + change)
  gain += weight_gain(before, change)
  Rewrite { place: place + at, before, after: before + change }
}

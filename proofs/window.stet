// Ties the few codes that the quick update works on to their page, and that page to the whole row.
part of counters

// The gain is exact, and no code has come to stand for a long link.
spec fn keeps_page_sound(before: [Code], after: [Code], gain: Int) -> Bool {
  after.size == before.size
    and weight_of(after) == weight_of(before) + gain
    and every at in 0..after.size { link_of(after[at]) < long_link or after[at] == before[at] }
}

// Whether the codes, which start at `place`, hold all that the plan has written, and agree with it.
spec fn Plan.is_shown_in(self, codes: [Code], place: Int) -> Bool {
  opaque

  (every at in 0..codes.size {
    digit_of(codes[at]) == @digit(place + at)
      and @link(place + at)
        == if link_of(codes[at]) < long_link {
          link_of(codes[at])
        } else {
          @origin().cell(place + at).link
        }
  })
    and every other: Place {
      place <= other < place + codes.size or @holds(other, @origin().cell(other))
    }
}

spec fn Plan.holds(self, place: Int, cell: Cell) -> Bool {
  cell.digit == @digit(place) and cell.link == @link(place)
}

// Whether this page holds all that the plan has written to the row.
spec fn Plan.is_on_page(self, page: Page, number: Int, row: S) -> Bool {
  every place: Place {
    @holds(
      place,
      if place / page_size == number { page.cell(place % page_size) } else { row.cell(place) },
    )
  }
}

// What the quick update needs of the rules about runs.
spec fn has_room(codes: [Code], step: Step) -> Bool {
  every at in 0..codes.size - 2 {
    if digit_of(codes[at]) == 2 * step {
      codes[at] == code_of(2 * step)
        and digit_of(codes[at + 1]) != 2 * step
        and (digit_of(codes[at + 1]) != step or digit_of(codes[at + 2]) != 2 * step)
    }
  }
}

proof fn window_shows_row(row: Digits, place: Size, step: Step) {
  spec page = row.contents(place / page_size)
  spec slot = place % page_size
  spec plan = Plan.start(row)

  require page.is_sound(), slot + headroom <= page.codes.size, plan.is_in_order(0)

  claim plan.is_shown_in(page.codes[slot..slot + headroom], place)
  claim has_room(page.codes[slot..slot + headroom], step)

  prove every at in 0..headroom {
    if plan.digit(place + at) == 2 * step {
      plan.link(place + at) == 0
        and plan.digit(place + at + 1) != 2 * step
        and (plan.digit(place + at + 1) != step or plan.digit(place + at + 2) != 2 * step)
    }
  } by {
    twos_are_apart(plan, 0, place + at, step)  // This is where the rules about runs come in.
  }
}

proof fn window_keeps_weight(before: [Code], after: [Code], slot: Int, gain: Int) {
  spec end = slot + headroom

  require 0 <= slot, end <= before.size, after.size == before.size
  require after[..slot] == before[..slot], after[end..] == before[end..]
  require weight_of(after[slot..end]) == weight_of(before[slot..end]) + gain

  claim weight_of(after) == weight_of(before) + gain
}

proof fn window_is_enough(plan: Plan<Digits>, row: Digits, page: Page, place: Size) {
  spec before = row.contents(place / page_size)
  spec slot = place % page_size

  require slot + headroom <= page.codes.size <= page_size, identical(plan.origin(), row)
  require plan.is_shown_in(page.codes[slot..slot + headroom], place)
  require every at: pages.Slot {
    page.cell(at) == before.cell(at)
      or (slot <= at < slot + headroom and link_of(page.codes[at]) < long_link)
  }

  claim plan.is_on_page(page, place / page_size, row)
}

proof fn one_page_is_enough(plan: Plan<Digits>, before: Digits, after: Digits, number: Size) {
  require plan.is_on_page(after.contents(number), number, before)
  require every other: Place {
    other == number or identical(after.contents(other), before.contents(other))
  }

  claim plan.is_stored_in(after)
}

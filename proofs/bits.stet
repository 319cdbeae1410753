// Facts about a page's weight, and about the masks that its digits are read through.
part of pages

pub proof fn used_page_has_a_digit(page: Page) {
  require page.is_sound()
  claim page.is_used() == any slot: Slot { page.cell(slot).digit != 0 }
}

pub proof fn highest_bit(bits: u64) {
  claim bits == 0 or has_bit(bits, bits.bit_width() - 1)
  claim every at in bits.bit_width()..64 { not has_bit(bits, at) }
}

// The digits in start..end are worth what their masks are, if bit 0 of each is for `start`.
proof fn masks_make_worth(page: Page, start: Int, end: Int, ones: u64, twos: u64, signs: u64) {
  require 0 <= start <= end <= page_size, end - start <= 64
  require every k in 0..64 {
    if start + k < end {
      page.cell(start + k).digit
        == Int(has_bit(ones, k)) + 2 * Int(has_bit(twos, k)) - 4 * Int(has_bit(signs, k))
    } else {
      not has_bit(ones, k) and not has_bit(twos, k) and not has_bit(signs, k)
    }
  }

  claim page.worth(start, end) == ones + 2 * twos - 4 * signs
  decreases end - start

  halving_moves_bits(ones)
  halving_moves_bits(twos)
  halving_moves_bits(signs)
  if start < end {
    masks_make_worth(page, start + 1, end, ones >> 1, twos >> 1, signs >> 1)
  }
}

proof fn halving_moves_bits(bits: u64) {
  claim bits == 2 * (bits >> 1) + Int(has_bit(bits, 0))
  claim every k in 0..64 { has_bit(bits >> 1, k) == has_bit(bits, k + 1) }
  claim bits == 0 or any k in 0..64 { has_bit(bits, k) }
}

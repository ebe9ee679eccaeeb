// A deed with no number on any back is one-sided, so its numbers have to run 1, 2, 3. `slots` has
// each sheet's front and then its back, and `highest_page` is the highest that any scan told of.
import ./companion { PageCount }
import ./extent { has_every_number }
import ./pages { Page }

pub spec fn has_no_numbered_back(slots: [Page?]) -> Bool {
  every at, slot in slots { at % 2 == 0 or slot?.number() is none }
}

// It lacks a number, or has too few sheets for one.
pub spec fn shows_a_gap(slots: [Page?], highest_page: Int) -> Bool {
  not has_every_number(slots, highest_page)
    or highest_page > slots.size / 2
    or any at, slot in slots { (slot?.number() else 0) > at / 2 + 1 }
}

// Whether the deed is one-sided, and lacks a page that filling its holes wouldn't supply.
pub fn is_short(slots: [Page?], highest_page: PageCount) -> Bool {
  claim if result {
    has_no_numbered_back(slots) and shows_a_gap(slots, highest_page)
  }

  claim if not result and has_no_numbered_back(slots) and every slot in slots { slot is not none } {
    has_every_number(slots, highest_page)
  }

  if not has_unnumbered_backs(slots) or slots.all(slot => slot?.number() is none) { return false }
  if slots.any(slot => slot is none) { return has_too_few_sheets(slots, highest_page) }
  not extent.runs_up_to(slots, extent.last_page(slots, highest_page))
}

// A back that's still wanted may turn out to have a number.
pub fn has_unnumbered_backs(slots: [Page?]) -> Bool {
  for at, slot in slots {
    if at % 2 == 1 and (slot is none or slot?.number() is not none) { return false }
  }

  true
}

// Page n needs n - 1 sheets before it.
fn has_too_few_sheets(slots: [Page?], highest_page: PageCount) -> Bool {
  claim if result { shows_a_gap(slots, highest_page) }

  for at, slot in slots {
    if (slot?.number() else 0) > at / 2 + 1 { return true }
  }

  highest_page > slots.size / 2
}

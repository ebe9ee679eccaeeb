// Which sides a deed's folder shows. The record keeps every side in its slot, so that blank ones
// are counted, paired and replaced like any others.
import ./deed { Deed }
import ./extent
import ./pages { Page }

// `kept` has what's numbered 0001, 0002 and so on, with none for a wanted side.
pub data Parted { kept: List<Page?> = [], left_out: List<Page> = [] }

// `kept` is `slots` with none, some or all of them taken out.
spec fn is_in_order(kept: [Page?], slots: [Page?]) -> Bool {
  if kept.is_empty() { return true }
  if slots.is_empty() { return false }
  earlier = slots[..slots.size - 1]
  is_in_order(kept, earlier)
    or (kept[kept.size - 1] == slots[slots.size - 1]
      and is_in_order(kept[..kept.size - 1], earlier))
}

spec fn is_plain_blank(slot: Page?) -> Bool {
  slot is some(page) and page.is_blank and page.label is not :numbered(_)
}

spec fn tells_of(shown: Deed, number: Int) -> Bool {
  number <= shown.highest_page or any slot in shown.slots { number <= (slot?.least_pages() else 0) }
}

// A page bears this number, or else every side up to the one in its place is there.
spec fn has_page(kept: [Page?], slots: [Page?], number: Int) -> Bool {
  (any side in kept { side?.number() == number })
    or (number <= kept.size
      and number <= slots.size
      and every at in 0..number { kept[at] == slots[at] })
}

pub fn part_sides(shown: Deed) -> Parted {
  // No side is lost or doubled, and those that stay keep their order.
  claim every page: Page {
    result.kept.count_of(some(page)) + result.left_out.count_of(page)
      == shown.slots.count_of(some(page))
  }

  claim is_in_order(result.kept, shown.slots)

  // Only a blank side with no number is left out, and never the whole deed.
  claim every page in result.left_out { is_plain_blank(page) }
  claim if shown.is_complete() { result.kept.size > 0 and not result.kept.has(none) }
  claim if not shown.is_complete()
      or (every slot in shown.slots { slot?.is_blank == true })
      or every slot in shown.slots { slot?.is_blank == false } {
    result.kept == shown.slots
  }

  // Leaving sides out never takes away a page that a number or total has told of.
  claim every number in 1..=shown.slots.size {
    if tells_of(shown, number) { has_page(result.kept, shown.slots, number) }
  }

  // Where the numbers need none of them, they all go.
  claim if shown.is_complete()
      and (any slot in shown.slots { slot?.is_blank == false })
      and extent.has_pages_up_to(shown.slots, shown.highest_page)
      and extent.has_every_number(shown.slots, shown.highest_page) {
    every side in result.kept { not is_plain_blank(side) }
  }

  if not shown.is_complete() or shown.slots.all(slot => slot?.is_blank == true) {
    return Parted { kept: shown.slots }
  }

  counted = sides_counted_as_pages(shown)
  var parted = Parted {}
  for at, slot in shown.slots {
    invariant is_in_order(parted.kept, shown.slots[..at])
    invariant every done in shown.slots[..at] { done?.number() is none or parted.kept.has(done) }
    invariant min(at, counted) <= parted.kept.size
      and every done in 0..min(at, counted) { parted.kept[done] == shown.slots[done] }

    if slot is some(page) and page.is_blank and page.number() is none and at >= counted {
      parted.left_out.push(page)
    } else {
      parted.kept.push(slot)
    }
  }

  parted
}

// In `1, blank, 3, 4` the blank side is page 2, and without it the numbers would show a gap.
fn sides_counted_as_pages(shown: Deed) -> Size {
  claim every number in 1..=shown.slots.size {
    if tells_of(shown, number) {
      number <= result or any slot in shown.slots { slot?.number() == number }
    }
  }

  last_page = extent.last_page(shown.slots, shown.highest_page)
  if extent.runs_up_to(shown.slots, last_page) { 0 } else { last_page }
}

// Which sides a deed's folder shows. The record keeps every side in its slot, so that blank ones
// are counted, paired and replaced like any others.
import ./deed { Deed }
import ./one_sided
import ./pages { Page }

// `kept` has what's numbered 0001, 0002 and so on, with none for a wanted side.
pub data Parted { kept: List<Page?> = [], left_out: List<Page> = [] }

pub fn part_sides(shown: Deed) -> Parted {
  if not shown.is_complete() or shown.slots.all(slot => slot?.is_blank == true) {
    return Parted { kept: shown.slots }
  }

  counted = sides_counted_as_pages(shown)
  var parted = Parted {}
  for at, slot in shown.slots {
    if slot is some(page) and page.is_blank and page.number() is none and at >= counted {
      parted.left_out.push(page)
    } else {
      parted.kept.push(slot)
    }
  }

  parted
}

// In `1, blank, 3, 4` the blank side is page 2, and without it the numbers would show a gap.
fn sides_counted_as_pages(shown: Deed) -> Size {
  last_page = max(shown.highest_page, one_sided.highest_placed(shown.slots))
  if one_sided.runs_up_to(shown.slots, last_page) { 0 } else { last_page }
}

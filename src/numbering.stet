// Whether a deed's numbers could let it be published, once its wanted sides are filled. They have
// to count every side, or else run 1, 2, 3. `slots` has each sheet's front and then its back, and
// `highest_page` is the highest that any scan told of.
import ./companion { PageCount }
import ./extent { has_every_number, has_pages_up_to }
import ./one_sided { has_no_numbered_back, has_unnumbered_backs }
import ./pages { Page }

pub type Misfit = out_of_place(Page) | no_room_for(PageCount)

// There's a side for every page that's told of. Either each of their numbers is there, or the deed
// is two-sided and each numbered page is on the side that its number says.
pub spec fn has_no_gap(slots: [Page?], highest_page: Int) -> Bool {
  has_room(slots, highest_page)
    and (has_every_number(slots, highest_page)
      or (not has_no_numbered_back(slots) and counts_every_side(slots)))
}

pub spec fn has_room(slots: [Page?], highest_page: Int) -> Bool {
  highest_page <= slots.size and every slot in slots { (slot?.least_pages() else 0) <= slots.size }
}

spec fn counts_every_side(slots: [Page?]) -> Bool {
  every at, slot in slots { slot?.number() is none or slot?.number() == at + 1 }
}

// Returns none if some way of filling the wanted sides would do.
pub fn misfit(slots: [Page?], highest_page: PageCount) -> Misfit? {
  claim if result is none { has_room(slots, highest_page) }
  claim if result is none and every slot in slots { slot is not none } {
    has_no_gap(slots, highest_page)
  }

  last_page = extent.last_page(slots, highest_page)
  if may_count_every_side(slots, last_page) { return none }
  broken = break_in_run(slots, last_page) else return none

  // The page at fault is the one where the way that gets further breaks down.
  astray = first_astray(slots)
  if broken == slots.size or (astray is none and last_page > slots.size) {
    return :no_room_for(last_page)
  }

  :out_of_place(slots[max(broken, astray else 0)] else panic("only a page can break either way"))
}

// Whether numbers that fit have to skip some sides.
pub fn is_irregular(slots: [Page?]) -> Bool {
  first_astray(slots) is not none or (slots.any(slot => slot is none) and is_one_sided(slots))
}

fn may_count_every_side(slots: [Page?], last_page: PageCount) -> Bool {
  first_astray(slots) is none and last_page <= slots.size and not is_one_sided(slots)
}

fn is_one_sided(slots: [Page?]) -> Bool {
  has_unnumbered_backs(slots) and slots.any(slot => slot?.number() is not none)
}

// The first slot whose page has another side's number.
fn first_astray(slots: [Page?]) -> Size? {
  claim if result is none { counts_every_side(slots) }

  for at, slot in slots {
    if slot?.number() is some(number) and number != at + 1 { return at }
  }

  none
}

// The first slot where the numbers can't be running 1, 2, 3, or the end if they can't reach the
// last page. Each wanted side may turn out to have the next number, or none.
fn break_in_run(slots: [Page?], last_page: PageCount) -> Size? {
  claim if result is none { last_page <= slots.size }
  claim if result is none and every slot in slots { slot is not none } {
    has_pages_up_to(slots, last_page)
  }

  var latest: PageCount = 0, wanted: Size = 0
  for at, slot in slots {
    invariant latest + wanted <= at
    invariant if every side in slots { side is not none } {
      wanted == 0 and has_pages_up_to(slots, latest)
    }

    if slot is none { wanted += 1 }
    number = slot?.number() else continue
    if number <= latest or number > latest + wanted + 1 { return at }
    latest = number
    wanted = 0
  }

  if last_page > latest + wanted { slots.size } else { none }
}

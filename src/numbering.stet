// Whether a deed's numbers could let it be published, once its wanted sides are filled. They have
// to count every side, or else run 1, 2, 3. `slots` has each sheet's front and then its back, and
// `highest_page` is the highest that any scan told of.
import ./companion { PageCount }
import ./one_sided { has_blank_backs, highest_placed }
import ./pages { Page }

pub type Misfit = out_of_place(Page) | no_room_for(PageCount)

// Returns none if some way of filling the wanted sides would do.
pub fn misfit(slots: [Page?], highest_page: PageCount) -> Misfit? {
  last_page = max(highest_page, highest_placed(slots))
  if may_count_every_side(slots, last_page) { return none }
  broken = break_in_run(slots, last_page) else return none

  // The page at fault is the one where the way that gets further breaks down.
  astray = first_astray(slots)
  if broken == slots.size or (astray is none and last_page > slots.size) {
    return :no_room_for(last_page)
  }

  :out_of_place(slots[max(broken, astray else 0)] else panic("only a page can break either way"))
}

// Whether numbers that fit have to skip some sides.
pub fn is_irregular(slots: [Page?]) -> Bool {
  first_astray(slots) is not none or (slots.any(slot => slot is none) and is_one_sided(slots))
}

fn may_count_every_side(slots: [Page?], last_page: PageCount) -> Bool {
  first_astray(slots) is none and last_page <= slots.size and not is_one_sided(slots)
}

fn is_one_sided(slots: [Page?]) -> Bool {
  has_blank_backs(slots) and slots.any(slot => slot?.number() is not none)
}

// The first slot whose page has another side's number.
fn first_astray(slots: [Page?]) -> Size? {
  for at, slot in slots {
    if slot?.number() is some(number) and number != at + 1 { return at }
  }

  none
}

// The first slot where the numbers can't be running 1, 2, 3, or the end if they can't reach the
// last page. Each wanted side may turn out to have the next number, or none.
fn break_in_run(slots: [Page?], last_page: PageCount) -> Size? {
  var latest: PageCount = 0, wanted: Size = 0
  for at, slot in slots {
    if slot is none { wanted += 1 }
    number = slot?.number() else continue
    if number <= latest or number > latest + wanted + 1 { return at }
    latest = number
    wanted = 0
  }

  if last_page > latest + wanted { slots.size } else { none }
}

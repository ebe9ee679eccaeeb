// The terms that a deed's claims are stated in. The code that the claims check doesn't call these.
part of deed

spec fn Deed.times_held(self, page: Page) -> Int {
  @slots.count_of(some(page))
    + @separators.count_of(page)
    + @replaced.count_of(page)
    + @set_aside.count_of(page)
    + @refused.count_of(page)
}

// Whether it runs to this page. If its numbers skip sides, only a printed number can show that.
spec fn Deed.reaches(self, number: Int) -> Bool {
  number <= @slots.size
    and (number == 0
      or not @is_irregular
      or any slot in @slots { (slot?.number() else 0) >= number })
}

spec fn Deed.times_filed(self, files: List<File>) -> Int {
  times_placed(@slots, files)
    + times_among(@separators, files)
    + times_among(@replaced, files)
    + times_among(@set_aside, files)
    + times_among(@refused, files)
}

// Second feeds aren't counted.
fn has_equal_counts(trip: Trip) -> Bool {
  :clear(sides) = trip.sides else return false
  sifted = without_refeeds(sides)
  sifted.fronts.pages.size == sifted.backs.pages.size
}

// Each page that's new in its slot bears the slot's number, or that of the page that was there.
spec fn is_placed_by_number(before: [Page?], after: [Page?]) -> Bool {
  every at, slot in after {
    if slot is some(page) and not (at < before.size and before[at] == slot) {
      page.number() is some(number)
        and (number == at + 1 or (at < before.size and before[at]?.number() == number))
    }
  }
}

// Each side that had a scan still has one, and with the same number if it had one.
spec fn keeps_good_scans(before: [Page?], after: [Page?]) -> Bool {
  before.size <= after.size
    and every at in 0..before.size { keeps_good_scan(before[at], after[at]) }
}

spec fn keeps_good_fronts(before: [Page?], after: [Page?]) -> Bool {
  before.size <= after.size
    and every at in 0..before.size { at % 2 == 1 or keeps_good_scan(before[at], after[at]) }
}

spec fn keeps_good_scan(before: Page?, after: Page?) -> Bool {
  good = before else return true
  after is some(page) and (good.number() is none or page.number() == good.number())
}

// A spoiled scan doesn't count if its sheet was fed again.
fn is_flawed(trip: Trip) -> Bool {
  :clear(sides) = trip.sides else return true
  without_refeeds(sides).has_spoiled()
}

spec fn Deed.has_numbers_of(self, trip: Trip) -> Bool {
  :clear(sides) = trip.sides else return true
  not @is_irregular
    or every page in sides.fronts + sides.backs { placement.has_number_of(@slots, page) }
}

spec fn times_in_trip(trip: Trip, page: Page) -> Int {
  trip.separators.count_of(page) + match trip.sides {
    :clear(sides) => sides.fronts.count_of(page) + sides.backs.count_of(page)
    :doubtful(doubt) => doubt.pages.count_of(page)
  }
}

// Some of the placed pages have totals, and this page's isn't one of them.
spec fn has_other_total(slots: [Page?], page: Page) -> Bool {
  page.total() is not none
    and (any slot in slots { slot?.total() is not none })
    and every slot in slots { slot?.total() != page.total() }
}

// If these are two different totals, the slots have both.
spec fn has_both(slots: [Page?], one: PageNumber?, other: PageNumber?) -> Bool {
  one is none
    or other is none
    or one == other
    or ((any slot in slots { slot?.total() == one })
      and any slot in slots { slot?.total() == other })
}

// Any two totals that are side by side afterwards were so before.
spec fn joins_no_totals(before: [Page?], after: [Page?]) -> Bool {
  every one in after {
    every other in after { has_both(before, one?.total(), other?.total()) }
  }
}

spec fn has_nothing_new(before: [Page?], after: [Page?]) -> Bool {
  every at, slot in after { slot is none or (at < before.size and before[at] == slot) }
}

spec fn has_only(slots: [Page?], trip: Trip) -> Bool {
  every slot in slots {
    if slot is some(page) { trip.sides is :clear(sides) and is_among(sides, page) }
  }
}

spec fn is_among(sides: FedSides, page: Page) -> Bool {
  sides.fronts.count_of(page) + sides.backs.count_of(page) > 0
}

// Either nothing from the trip is placed, or it's taken for the whole deed and nothing else
// stays.
spec fn is_kept_apart(trip: Trip, before: [Page?], after: [Page?]) -> Bool {
  has_nothing_new(before, after) or (has_equal_counts(trip) and has_only(after, trip))
}

// Each page that's new in its slot was sent there by one of the moves.
spec fn follows(moves: [Move], before: [Page?], after: [Page?]) -> Bool {
  every at, slot in after {
    if slot is some(page) and not (at < before.size and before[at] == slot) {
      any move in moves { move.page == page and move.slot == at }
    }
  }
}

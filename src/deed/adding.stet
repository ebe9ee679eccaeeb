// Adds one trip to a deed. The claims on `add` are the rules that any trip keeps.
part of deed

// Returns the pages that have no place in a complete deed. `was_published` says that the clerk
// takes the deed to be published, and so hasn't been asked for any sheet.
pub fn Deed.add(edit self, trip: Trip, was_published: Bool = false) -> List<Page> {
  // Using its last marked separator again is no way to start a published deed afresh.
  spec is_rescan =
    trip.mode is :usual or ((old self).is_complete() and trip.mode == (old self).last_mark())

  // A sheet that was once known of is never forgotten, unless the separator asks for that.
  claim if is_rescan { @slots.size >= old @slots.size }

  // Nor is a page that a number or total has told of, wherever the scan that bore it ends up.
  claim if is_rescan { @highest_page >= old @highest_page }
  claim match trip.sides {
    :clear(sides) => extent.covers(
      @highest_page,
      extent.own_pages(sides.fronts, :front),
      extent.own_pages(sides.backs, :back),
    )
    :doubtful(doubt) => every page in doubt.own { page.least_pages() <= @highest_page }
  }

  // The deed isn't complete until it has that page.
  claim if @is_complete() { @reaches(@highest_page) }

  // Nor is a one-sided deed, while a number or total shows that any page is missing.
  claim if @is_complete() and has_no_numbered_back(@slots) {
    has_every_number(@slots, @highest_page)
  }

  // Nor is one that's held on its layout, unless none of the earlier pages stay.
  claim if is_rescan and old @is_laid_out and (old @slots).has(none) and @is_complete() {
    numbering.has_no_gap(@slots, @highest_page) or has_only(@slots, trip)
  }

  claim if is_rescan and old @is_laid_out and not @is_complete() {
    @is_laid_out or has_only(@slots, trip)
  }

  // If the counts differ, or it isn't clear which are fronts, only its number can place a page.
  claim if not has_equal_counts(trip) { is_placed_by_number(old @slots, @slots) }

  // A trip that's spoiled or in doubt leaves no hole where there was a good scan, unless it
  // shows that the deed has more sheets or pages. A one-sided deed with a gap keeps only its
  // fronts.
  claim if is_rescan
      and is_flawed(trip)
      and @slots.size == old @slots.size
      and (old self).reaches(@highest_page)
      and (old self).has_numbers_of(trip) {
    keeps_good_scans(old @slots, @slots)
      or (has_no_numbered_back(old @slots)
        and shows_a_gap(@slots, @highest_page)
        and keeps_good_fronts(old @slots, @slots))
  }

  // A rescan with another deed's total isn't mixed with this deed's pages.
  claim if is_rescan and any page in trip.pages() { has_other_total(old @slots, page) } {
    is_kept_apart(trip, old @slots, @slots)
  }

  // However long a rescan is, and whatever was placed, it never brings two totals together.
  claim if is_rescan and not (old @separators).is_empty() { joins_no_totals(old @slots, @slots) }

  // No page is lost, and none is in two places.
  claim every page: Page {
    @times_held(page) + result.count_of(page)
      == (old self).times_held(page) + times_in_trip(trip, page)
  }

  starts_afresh = marks.starts_afresh(self, trip.mode)
  is_first = @separators.is_empty() or starts_afresh
  if starts_afresh { @start_afresh() }

  told_before = @highest_page
  was_wanted = @slots.map(slot => slot is none)
  prove if is_rescan and (old @slots).has(none) { was_wanted.has(true) }
  @record_facts(trip)
  left_over = @place_or_refuse(trip, told_before, is_first, was_published)
  @hold_for_missing_pages(was_wanted)
  prove if @is_complete() { @reaches(@highest_page) }
  @settle(left_over)
}

fn Deed.start_afresh(edit self) {
  @set_aside_placed()
  @slots.clear()
  @highest_page = 0
  @numbers_mislead = false
}

// These count whatever becomes of the trip's pages.
fn Deed.record_facts(edit self, trip: Trip) {
  claim every page: Page {
    @times_held(page) == (old self).times_held(page) + trip.separators.count_of(page)
  }

  @separators.extend(trip.separators)
  @highest_page = max(@highest_page, highest_page_in(trip))
  @sheets_fed = max(@sheets_fed, sheets_fed_in(trip))
}

fn highest_page_in(trip: Trip) -> PageCount {
  match trip.sides {
    :clear(sides) =>
      extent.of_passes(extent.own_pages(sides.fronts, :front), extent.own_pages(sides.backs, :back))
    :doubtful(doubt) => extent.of_pages(doubt.own)
  }
}

fn sheets_fed_in(trip: Trip) -> Size {
  match trip.sides {
    :clear(sides) => sides.sheets_fed
    :doubtful(doubt) => doubt.sheets_fed
  }
}

// Returns the pages that were neither placed nor refused. `is_first` says that it isn't a rescan.
fn Deed.place_or_refuse(
  edit self,
  trip: Trip,
  told_before: PageCount,
  is_first: Bool,
  was_published: Bool,
) -> List<Page> {
  claim if not is_first { joins_no_totals(old @slots, @slots) }
  claim @is_laid_out == old @is_laid_out or has_only(@slots, trip)
  claim if any page in trip.pages() { has_other_total(old @slots, page) } {
    is_kept_apart(trip, old @slots, @slots)
  }

  claim if not has_equal_counts(trip) { is_placed_by_number(old @slots, @slots) }
  claim every page: Page {
    @times_held(page) + result.count_of(page) + trip.separators.count_of(page)
      == (old self).times_held(page) + times_in_trip(trip, page)
  }

  match @judge_totals(trip, told_before, is_first) {
    :same_deed => {}
    :longer_deed(sheets) => {
      @set_aside_placed()
      @grow_to(sheets)
    }
    :other_deed => {
      @refuse(trip)
      return []
    }
  }

  spec kept = @slots
  prove if not is_first and trip.sides is :clear(sides) {
    every page: Page {
      if is_among(sides, page) {
        (every slot in kept { has_both(old @slots, page.total(), slot?.total()) })
          and every other: Page {
            if is_among(sides, other) { has_both(old @slots, page.total(), other.total()) }
          }
      }
    }
  }

  match trip.sides {
    :clear(sides) => @add_passes(sides, was_published)
    :doubtful(doubt) => {
      // A trip that may have another deed's pages can't overrule one that was clear.
      if @slots.all(slot => slot is none) { @grow_to(doubt.least_sheets) }
      @trouble = doubt.cause
      copy doubt.pages
    }
  }
}

// Leaves a hole wherever the numbers show that a page is missing, so that the deed is held and the
// list asks for the right sheets. `was_wanted` says which slots were empty before this trip.
fn Deed.hold_for_missing_pages(edit self, was_wanted: [Bool]) {
  require was_wanted.size <= @slots.size
  claim @slots.size >= old @slots.size and has_nothing_new(old @slots, @slots)
  claim every page: Page { @times_held(page) == (old self).times_held(page) }

  @grow_to(@highest_page.ceil_div(2))
  if @is_complete() and @lacks_highest_page() {
    // Nothing says where that page goes, so every side is wanted.
    @set_aside_placed()
    @trouble = :numbers_disagree
  } else if one_sided.is_short(@slots, @highest_page) {
    @set_aside_backs()
    @trouble = :numbers_disagree
  } else if @is_laid_out and numbering.misfit(@slots, @highest_page) is not none {
    // Only a layout leaves holes inside a run of numbers, and an unnumbered page mustn't close one.
    @reopen(was_wanted)
  }
}

// Where the numbers skip sides, a full set of slots doesn't show that every page is there.
fn Deed.lacks_highest_page(self) -> Bool {
  @is_irregular
    and @highest_page > 0
    and not @slots.any(slot => (slot?.number() else 0) >= @highest_page)
}

// Every sheet is then wanted, and the fronts still say what the deed's numbers and totals are.
fn Deed.set_aside_backs(edit self) {
  claim not @is_complete()
  claim @slots.size == old @slots.size and every at, slot in @slots {
    slot == if at % 2 == 0 { (old @slots)[at] } else { none }
  }

  claim if has_no_numbered_back(old @slots) and shows_a_gap(old @slots, @highest_page) {
    shows_a_gap(@slots, @highest_page)
  }

  claim every page: Page { @times_held(page) == (old self).times_held(page) }

  for sheet in 0..@sheet_count() {
    if @slots[sheet * 2 + 1].take() is some(back) { @set_aside.push(back) }
  }
}

fn Deed.reopen(edit self, was_wanted: [Bool]) {
  require was_wanted.size <= @slots.size
  claim @slots.size == old @slots.size and every at, slot in @slots {
    slot == if at < was_wanted.size and was_wanted[at] { none } else { (old @slots)[at] }
  }

  claim if @is_complete() { @slots == old @slots and not was_wanted.has(true) }
  claim every page: Page { @times_held(page) == (old self).times_held(page) }

  for at, is_reopened in was_wanted {
    if is_reopened and @slots[at].take() is some(page) {
      @set_aside.push(page)
      @trouble = :numbers_disagree
    }
  }
}

// When a deed's fronts and backs may be paired by position, so that the third front goes with the
// third back. That's right only if each pass has every sheet once. Equal counts don't show that,
// since a scan too many can make up for a sheet that was missed.
import ./pages { Page }
import ./passes { Pass, StopRisk }
import ./stack { FedSides }
import ./trouble { Trouble }

// Both passes of a deed without their known second feeds, and how many of its files never arrived.
pub data SiftedSides { fronts: Pass, backs: Pass, lost: Size, least_sheets: Size }

pub fn without_refeeds(sides: FedSides) -> SiftedSides {
  SiftedSides {
    fronts: Pass(sides.fronts, :front, sides.fronts_end_in_jam),
    backs: Pass(sides.backs, :back, sides.backs_end_in_jam),
    lost: sides.lost,
    least_sheets: sides.least_sheets,
  }
}

pub spec fn SiftedSides.times_kept(self, page: Page) -> Int {
  @fronts.pages.count_of(page) + @backs.pages.count_of(page)
}

pub fn SiftedSides.has_spoiled(self) -> Bool {
  @fronts.pages.any(page => page.is_spoiled()) or @backs.pages.any(page => page.is_spoiled())
}

pub fn SiftedSides.has_numbers(self) -> Bool {
  @fronts.pages.any(page => page.number() is not none)
    or @backs.pages.any(page => page.number() is not none)
}

// `was_numbered` says that a page with a number is already placed in the deed.
pub fn SiftedSides.can_pair_by_position(self, was_numbered: Bool) -> Bool {
  claim if result { @fronts.pages.size == @backs.pages.size }

  @why_not_by_position(was_numbered) is none
}

fn SiftedSides.why_not_by_position(self, was_numbered: Bool) -> Trouble? {
  if @lost > 0 { return :files_lost }
  if @fronts.pages.size != @backs.pages.size { return :counts_differ }
  if @may_hide_a_separator() { return :spoiled }
  if @may_have_dropped_a_sheet() { return :jammed_twice }
  trouble_from_stops(@fronts.risk, @backs.risk, was_numbered or @has_numbers())
}

// A steady pass has no scan too many, so it vouches for the other's count. That isn't enough if a
// scan in the other looks like a jam's, as an unnumbered one does where numbers are to be expected.
table trouble_from_stops(fronts: StopRisk, backs: StopRisk, is_numbered: Bool) -> Trouble? {
  :steady           | :likely_extra     | _    => :jammed
  :likely_extra     | :steady           | _    => :jammed
  :steady           | :after_unnumbered | true => :jammed
  :after_unnumbered | :steady           | true => :jammed
  :steady           | _                 | _    => none
  _                 | :steady           | _    => none
  _                 | _                 | _    => :jammed_twice
}

// A sheet that can't be read on either side may be a separator, with another deed under it.
fn SiftedSides.may_hide_a_separator(self) -> Bool {
  require @fronts.pages.size == @backs.pages.size

  for sheet in 0..@fronts.pages.size - 1 {
    if @fronts.pages[sheet].label is :unreadable and @backs.pages[sheet].label is :unreadable {
      return true
    }
  }

  false
}

// Two jams at the same place look just like an unnumbered sheet that's fed by hand in both passes.
pub fn SiftedSides.may_have_dropped_a_sheet(self) -> Bool {
  @fronts.jams_before.any(front => @backs.jams_before.has(front + 1))
}

// What to tell the clerk, if these passes leave the deed incomplete.
pub fn SiftedSides.trouble(self, was_numbered: Bool) -> Trouble {
  reason = @why_not_by_position(was_numbered) else Trouble.numbers_disagree
  if reason is :files_lost | :counts_differ { return reason }
  if @fronts.pages.is_empty() { return :no_pages }
  if @has_spoiled() { :spoiled } else { reason }
}

// All that has been scanned of one deed. Each page is in one of its five lists.
import json { Json }
import ./arrangement { times_among, times_placed }
import ./companion { Mode, PageCount, PageNumber }
import ./extent
import ./layout { Fault, Layout }
import ./marks
import ./numbering
import ./one_sided { has_every_number, has_no_numbered_back, shows_a_gap }
import ./pages { Page }
import ./passes { Pass }
import ./placement { Known, Move, Plan, Scanned }
import ./scans { File }
import ./stack { Passes, Reading }
import ./trouble { Trouble }

pub type Deed {
  pub readonly code: Text,
  pub readonly slots: List<Page?> = [],  // each known sheet's front, and then its back
  pub readonly separators: List<Page> = [],
  pub readonly replaced: List<Page> = [],
  pub readonly set_aside: List<Page> = [],  // what couldn't be placed while the deed is incomplete
  pub readonly refused: List<Page> = [],  // rescans with another deed's total, until it's complete
  pub readonly trouble: Trouble = :no_pages,  // what went wrong last, if the deed is incomplete
  is_irregular: Bool = false,
  pub readonly highest_page: PageCount = 0,  // that any of its scans has told of, placed or not
  sheets_fed: Size = 0,  // the most that went through under its separator, whoever's they were
  pub readonly layouts: List<File> = [],  // every one that was accepted
  numbers_mislead: Bool = false,  // as a layout has said, since the last mark that counted
  is_laid_out: Bool = false,  // It's held, with its pages where a layout put them.
}
  claim @slots.size % 2 == 0
  claim every slot in @slots {
    if slot is some(page) { not page.is_spoiled() }
  }

  // There's a slot for every page that a printed number or total tells of.
  claim every slot in @slots {
    if slot is some(page) and page.label is :numbered(printed) {
      printed.number <= @slots.size and (printed.total else 0) <= @slots.size
    }
  }

pub Deed is Json { is_saved = true }

pub fn Deed.new(code: Str) -> Deed { Deed { code } }

pub fn Deed.is_complete(self) -> Bool {
  // Each side of each known sheet has an image and a companion that could be read.
  claim result
    == (@slots.size >= 2 and every slot in @slots {
      slot is some(page) and page.has_image and page.label is not :unreadable
    })

  @slots.size > 0 and @slots.all(slot => slot is not none)
}

pub fn Deed.placed(self) -> List<Page> {
  claim every page: Page { result.count_of(page) == @slots.count_of(some(page)) }
  claim every files: List<File> { times_among(result, files) == times_placed(@slots, files) }

  @slots.filter_map(slot => slot)
}

pub fn Deed.all_pages(self) -> List<Page> {
  @placed() + @separators + @replaced + @set_aside + @refused
}

pub fn Deed.all_files(self) -> List<File> { pages.files_of(@all_pages()) + @layouts }

pub fn Deed.sheet_count(self) -> Size { @slots.size / 2 }

// Whether a sheet can be found by the page numbers that its place implies.
pub fn Deed.numbers_every_side(self) -> Bool {
  not @is_irregular and @slots.any(slot => slot?.number() is not none)
}

// The mode of the last separator that started the deed afresh, or `usual` if none has.
pub fn Deed.last_mark(self) -> Mode {
  for page in reverse @separators {
    if page.label is :separator(separator)
        and separator.face is :front(mode)
        and mode is not :usual {
      return mode
    }
  }

  :usual
}

pub fn Deed.ignores_numbers(self) -> Bool { @numbers_mislead or @last_mark() is :unnumbered }

// Whether it may be shorter than it's thought to be, as when a separator's scan or another deed's
// page was counted with it, or a number was misread.
pub fn Deed.has_doubtful_length(self) -> Bool {
  is_vouched_for = @trouble is :layout_has_a_gap or extent.of_pages(@placed()) >= @slots.size - 1
  @sheet_count() > 1 and (not is_vouched_for or @trouble is :numbers_disagree)
}

// The sheets that lack a side, counted from 0.
pub fn Deed.wanted_sheets(self) -> List<Size> {
  var wanted = List<Size>()
  for sheet in 0..@sheet_count() {
    if @slots[sheet * 2] is none or @slots[sheet * 2 + 1] is none { wanted.push(sheet) }
  }

  wanted
}

spec fn Deed.times_held(self, page: Page) -> Int {
  @slots.count_of(some(page))
    + @separators.count_of(page)
    + @replaced.count_of(page)
    + @set_aside.count_of(page)
    + @refused.count_of(page)
}

// Whether it runs to this page. If its numbers skip sides, only a printed number can show that.
spec fn Deed.reaches(self, number: Int) -> Bool {
  number <= @slots.size
    and (number == 0
      or not @is_irregular
      or any slot in @slots { (slot?.number() else 0) >= number })
}

// Second feeds aren't counted.
fn has_equal_counts(reading: Reading) -> Bool {
  :clear(sides) = reading.sides else return false
  scanned = without_refeeds(sides)
  scanned.fronts.pages.size == scanned.backs.pages.size
}

// Each page that's new in its slot bears the slot's number, or that of the page that was there.
spec fn is_placed_by_number(before: [Page?], after: [Page?]) -> Bool {
  every at, slot in after {
    if slot is some(page) and not (at < before.size and before[at] == slot) {
      page.number() is some(number)
        and (number == at + 1 or (at < before.size and before[at]?.number() == number))
    }
  }
}

// Each side that had a scan still has one, and with the same number if it had one.
spec fn keeps_good_scans(before: [Page?], after: [Page?]) -> Bool {
  before.size <= after.size
    and every at in 0..before.size { keeps_good_scan(before[at], after[at]) }
}

spec fn keeps_good_fronts(before: [Page?], after: [Page?]) -> Bool {
  before.size <= after.size
    and every at in 0..before.size { at % 2 == 1 or keeps_good_scan(before[at], after[at]) }
}

spec fn keeps_good_scan(before: Page?, after: Page?) -> Bool {
  good = before else return true
  after is some(page) and (good.number() is none or page.number() == good.number())
}

// A spoiled scan doesn't count if its sheet was fed again.
fn is_flawed(reading: Reading) -> Bool {
  :clear(sides) = reading.sides else return true
  without_refeeds(sides).has_spoiled()
}

spec fn Deed.has_numbers_of(self, reading: Reading) -> Bool {
  :clear(sides) = reading.sides else return true
  not @is_irregular
    or every page in sides.fronts + sides.backs { placement.has_number_of(@slots, page) }
}

spec fn times_read(reading: Reading, page: Page) -> Int {
  reading.separators.count_of(page) + match reading.sides {
    :clear(sides) => sides.fronts.count_of(page) + sides.backs.count_of(page)
    :doubtful(doubt) => doubt.pages.count_of(page)
  }
}

// Some of the placed pages have totals, and this page's isn't one of them.
spec fn has_other_total(slots: [Page?], page: Page) -> Bool {
  page.total() is not none
    and (any slot in slots { slot?.total() is not none })
    and every slot in slots { slot?.total() != page.total() }
}

// If these are two different totals, the slots have both.
spec fn has_both(slots: [Page?], one: PageNumber?, other: PageNumber?) -> Bool {
  one is none
    or other is none
    or one == other
    or ((any slot in slots { slot?.total() == one })
      and any slot in slots { slot?.total() == other })
}

// Any two totals that are side by side afterwards were so before.
spec fn joins_no_totals(before: [Page?], after: [Page?]) -> Bool {
  every one in after {
    every other in after { has_both(before, one?.total(), other?.total()) }
  }
}

spec fn has_nothing_new(before: [Page?], after: [Page?]) -> Bool {
  every at, slot in after { slot is none or (at < before.size and before[at] == slot) }
}

spec fn has_only(slots: [Page?], reading: Reading) -> Bool {
  every slot in slots {
    if slot is some(page) { reading.sides is :clear(sides) and is_among(sides, page) }
  }
}

spec fn is_among(sides: Passes, page: Page) -> Bool {
  sides.fronts.count_of(page) + sides.backs.count_of(page) > 0
}

// Either nothing from the reading is placed, or it's taken for the whole deed and nothing else
// stays.
spec fn is_kept_apart(reading: Reading, before: [Page?], after: [Page?]) -> Bool {
  has_nothing_new(before, after) or (has_equal_counts(reading) and has_only(after, reading))
}

// Returns the pages that have no place in a complete deed. `was_published` says that the clerk
// takes the deed to be published, and so hasn't been asked for any sheet.
pub fn Deed.add(edit self, reading: Reading, was_published: Bool = false) -> List<Page> {
  // Using its last marked separator again is no way to start a published deed afresh.
  spec is_rescan =
    reading.mode is :usual or ((old self).is_complete() and reading.mode == (old self).last_mark())

  // A sheet that was once known of is never forgotten, unless the separator asks for that.
  claim if is_rescan { @slots.size >= old @slots.size }

  // Nor is a page that a number or total has told of, wherever the scan that bore it ends up.
  claim if is_rescan { @highest_page >= old @highest_page }
  claim match reading.sides {
    :clear(sides) => extent.covers(
      @highest_page,
      extent.own_pages(sides.fronts, :front),
      extent.own_pages(sides.backs, :back),
    )
    :doubtful(doubt) => every page in doubt.own { page.least_pages() <= @highest_page }
  }

  // The deed isn't complete until it has that page.
  claim if @is_complete() { @reaches(@highest_page) }

  // Nor is a one-sided deed, while a number or total shows that any page is missing.
  claim if @is_complete() and has_no_numbered_back(@slots) {
    has_every_number(@slots, @highest_page)
  }

  // Nor is one that's held on its layout, unless none of the earlier pages stay.
  claim if is_rescan and old @is_laid_out and (old @slots).has(none) and @is_complete() {
    numbering.has_no_gap(@slots, @highest_page) or has_only(@slots, reading)
  }

  claim if is_rescan and old @is_laid_out and not @is_complete() {
    @is_laid_out or has_only(@slots, reading)
  }

  // If the counts differ, or it isn't clear which are fronts, only its number can place a page.
  claim if not has_equal_counts(reading) { is_placed_by_number(old @slots, @slots) }

  // A reading that's spoiled or in doubt leaves no hole where there was a good scan, unless it
  // shows that the deed has more sheets or pages. A one-sided deed with a gap keeps only its
  // fronts.
  claim if is_rescan
      and is_flawed(reading)
      and @slots.size == old @slots.size
      and (old self).reaches(@highest_page)
      and (old self).has_numbers_of(reading) {
    keeps_good_scans(old @slots, @slots)
      or (has_no_numbered_back(old @slots)
        and shows_a_gap(@slots, @highest_page)
        and keeps_good_fronts(old @slots, @slots))
  }

  // A rescan with another deed's total isn't mixed with this deed's pages.
  claim if is_rescan and any page in reading.pages() { has_other_total(old @slots, page) } {
    is_kept_apart(reading, old @slots, @slots)
  }

  // However long a rescan is, and whatever was placed, it never brings two totals together.
  claim if is_rescan and not (old @separators).is_empty() { joins_no_totals(old @slots, @slots) }

  // No page is lost, and none is in two places.
  claim every page: Page {
    @times_held(page) + result.count_of(page)
      == (old self).times_held(page) + times_read(reading, page)
  }

  starts_afresh = marks.starts_afresh(self, reading.mode)
  is_first = @separators.is_empty() or starts_afresh
  if starts_afresh {
    @set_aside_placed()
    @slots.clear()
    @highest_page = 0
    @numbers_mislead = false
  }

  @separators.extend(reading.separators)
  told_before = @highest_page
  @highest_page = max(told_before, highest_page_in(reading))
  @sheets_fed = max(@sheets_fed, sheets_fed_in(reading))
  was_wanted = @slots.map(slot => slot is none)
  prove if is_rescan and (old @slots).has(none) { was_wanted.has(true) }
  left_over = @place_or_refuse(reading, told_before, is_first, was_published)
  @grow_to(@highest_page.ceil_div(2))
  if @is_complete() and @lacks_highest_page() {
    @set_aside_placed()
    @trouble = :numbers_disagree
  }

  if one_sided.is_short(@slots, @highest_page) {
    @set_aside_backs()
    @trouble = :numbers_disagree
  } else if @is_laid_out and numbering.misfit(@slots, @highest_page) is not none {
    // Only a layout leaves holes inside a run of numbers, and an unnumbered page mustn't close one.
    @reopen(was_wanted)
  }

  prove if @is_complete() { @reaches(@highest_page) }
  @settle(left_over)
}

spec fn Deed.times_filed(self, files: List<File>) -> Int {
  times_placed(@slots, files)
    + times_among(@separators, files)
    + times_among(@replaced, files)
    + times_among(@set_aside, files)
    + times_among(@refused, files)
}

// Gives the deed just the sheets that a clerk asked for, in `file`. Returns the pages that have no
// place in a complete deed, or fails with a Fault.
pub fn Deed.lay_out(edit self, asked: Layout, file: File) -> List<Page> {
  // A layout that's refused changes nothing, and one that's accepted is kept.
  claim if fails { identical(self, old self) } else { @layouts == old @layouts + [file] }
  claim if succeeds { @is_complete() or (@is_laid_out and @slots.has(none)) }

  // No scan is lost, and none is in two places.
  claim if succeeds {
    every files: List<File> {
      @times_filed(files) + times_among(result, files) == (old self).times_filed(files)
    }
  }

  // Unless the numbers are ignored, none is forgotten, and the deed isn't complete with a gap in
  // them.
  claim if succeeds and not asked.numbers_mislead and not (old self).ignores_numbers() {
    @highest_page >= old @highest_page
      and (not @is_complete() or numbering.has_no_gap(@slots, @highest_page))
  }

  if @separators.is_empty() { fail Fault.unknown_deed }
  sorted = arrangement.arrange(asked, @placed() + @set_aside, @replaced)

  // A scan may date from before the deed's numbers were ignored, or from while they were.
  is_believed = not asked.numbers_mislead and not @ignores_numbers()
  slots = sorted.slots.map(slot => slot.map(page => if is_believed {
    page.as_printed()
  } else {
    page.without_number()
  }))

  if is_believed {
    arrangement.check_numbers(slots, @highest_page, @all_pages())
  }

  @highest_page = if is_believed { max(@highest_page, one_sided.highest_placed(slots)) } else { 0 }
  @numbers_mislead = @numbers_mislead or asked.numbers_mislead
  @is_irregular = numbering.is_irregular(slots)
  @slots = slots
  @set_aside = sorted.unused
  @replaced = sorted.replaced
  @is_laid_out = true
  @trouble = :layout_has_a_gap
  @layouts.push(file)
  @settle([])
}

// Once the deed is complete, nothing waits any longer. Returns the pages that are then strays.
fn Deed.settle(edit self, left_over: [Page]) -> List<Page> {
  claim @slots == old @slots and (@is_complete() or @is_laid_out == old @is_laid_out)
  claim every page: Page {
    @times_held(page) + result.count_of(page)
      == (old self).times_held(page) + left_over.count_of(page)
  }

  claim every files: List<File> {
    @times_filed(files) + times_among(result, files)
      == (old self).times_filed(files) + times_among(left_over, files)
  }

  if not @is_complete() {
    @set_aside.extend(left_over)
    return []
  }

  @is_laid_out = false

  // A shorter deed can't have replaced them all. Some may be those of a deed that nobody knows of.
  earlier = replace(edit @set_aside, [])
  strays = replace(edit @refused, []) + left_over
  was_longer = replace(edit @sheets_fed, @sheet_count()) > @sheet_count()
  if was_longer { return earlier + strays }
  @replaced.append(earlier)
  strays
}

// Returns the pages that were neither placed nor refused. `is_first` says that it isn't a rescan.
fn Deed.place_or_refuse(
  edit self,
  reading: Reading,
  told_before: PageCount,
  is_first: Bool,
  was_published: Bool,
) -> List<Page> {
  claim if not is_first { joins_no_totals(old @slots, @slots) }
  claim @is_laid_out == old @is_laid_out or has_only(@slots, reading)
  claim if any page in reading.pages() { has_other_total(old @slots, page) } {
    is_kept_apart(reading, old @slots, @slots)
  }

  if not is_first and @would_join_totals(reading) { return @refuse(reading) }
  if @meets_another_total(reading) {
    sheets = @longer_length_in(reading, told_before) else return @refuse(reading)
    @set_aside_placed()
    @grow_to(sheets)
  }

  spec kept = @slots
  prove if not is_first and reading.sides is :clear(sides) {
    every page: Page {
      if is_among(sides, page) {
        (every slot in kept { has_both(old @slots, page.total(), slot?.total()) })
          and every other: Page {
            if is_among(sides, other) { has_both(old @slots, page.total(), other.total()) }
          }
      }
    }
  }

  match reading.sides {
    :clear(sides) => @add_passes(sides, was_published)
    :doubtful(doubt) => {
      // A reading that may have another deed's pages can't overrule one that was clear.
      if @slots.all(slot => slot is none) { @grow_to(doubt.least_sheets) }
      @trouble = doubt.cause
      copy doubt.pages
    }
  }
}

// Returns the pages that are left over, which is none.
fn Deed.refuse(edit self, reading: Reading) -> List<Page> {
  @refused.extend(reading.pages())
  @trouble = :numbers_disagree
  []
}

// Whether the reading has two totals, and the placed pages don't have both.
fn Deed.would_join_totals(self, reading: Reading) -> Bool {
  claim if not result and reading.sides is :clear(_) {
    every one in reading.pages() {
      every other in reading.pages() { has_both(@slots, one.total(), other.total()) }
    }
  }

  totals = totals_in(reading)
  placed = @placed_totals()
  totals.any(total => total != totals[0]) and totals.any(total => not placed.has(total))
}

// Whether the placed pages have totals, and the reading has one that none of them has.
fn Deed.meets_another_total(self, reading: Reading) -> Bool {
  claim if reading.sides is :clear(_)
      and any page in reading.pages() { has_other_total(@slots, page) } {
    result
  }

  placed = @placed_totals()
  not placed.is_empty() and totals_in(reading).any(total => not placed.has(total))
}

fn Deed.placed_totals(self) -> Set<PageNumber> {
  claim every total: PageNumber {
    result.has(total) == any slot in @slots { slot?.total() == total }
  }

  Set.of(@slots.filter_map(slot => slot?.total()))
}

fn totals_in(reading: Reading) -> List<PageNumber> {
  own = if reading.sides is :doubtful(doubt) { doubt.own } else { reading.pages() }
  own.filter_map(page => page.total())
}

// How many sheets the reading has, if it's all of the deed and shows it to be longer.
fn Deed.longer_length_in(self, reading: Reading, told_before: PageCount) -> Size? {
  claim if result is some(sheets) {
    has_equal_counts(reading) and (sheets > @sheet_count() or not is_flawed(reading))
  }

  :clear(sides) = reading.sides else return none
  scanned = without_refeeds(sides)
  if placement.shows_longer(@known(), scanned, told_before) {
    scanned.fronts.pages.size
  } else {
    none
  }
}

fn Deed.known(self) -> Known {
  Known {
    slots: @slots,
    wanted_sheets: @wanted_sheets(),
    is_irregular: @is_irregular,
    highest_page: @highest_page,
    is_laid_out: @is_laid_out,
  }
}

fn sheets_fed_in(reading: Reading) -> Size {
  match reading.sides {
    :clear(sides) => sides.sheets_fed
    :doubtful(doubt) => doubt.sheets_fed
  }
}

fn highest_page_in(reading: Reading) -> PageCount {
  match reading.sides {
    :clear(sides) =>
      extent.of_passes(extent.own_pages(sides.fronts, :front), extent.own_pages(sides.backs, :back))
    :doubtful(doubt) => extent.of_pages(doubt.own)
  }
}

// Where the numbers skip sides, a full set of slots doesn't show that every page is there.
fn Deed.lacks_highest_page(self) -> Bool {
  @is_irregular
    and @highest_page > 0
    and not @slots.any(slot => (slot?.number() else 0) >= @highest_page)
}

fn Deed.add_passes(edit self, sides: Passes, was_published: Bool) -> List<Page> {
  claim @slots.size >= old @slots.size
  claim @is_laid_out == old @is_laid_out or every slot in @slots {
    if slot is some(page) { is_among(sides, page) }
  }

  claim every slot in @slots {
    if slot is some(page) { (old @slots).has(slot) or is_among(sides, page) }
  }

  claim if without_refeeds(sides).fronts.pages.size != without_refeeds(sides).backs.pages.size {
    is_placed_by_number(old @slots, @slots)
  }

  claim if without_refeeds(sides).has_spoiled()
      and @slots.size == old @slots.size
      and (not old @is_irregular
        or every page in sides.fronts + sides.backs { placement.has_number_of(old @slots, page) }) {
    keeps_good_scans(old @slots, @slots)
      and (@is_irregular == old @is_irregular or every slot in old @slots { slot is none })
  }

  claim every page: Page {
    @times_held(page) + result.count_of(page)
      == (old self).times_held(page) + sides.fronts.count_of(page) + sides.backs.count_of(page)
  }

  has_placed_numbers = @slots.any(slot => slot?.number() is not none)
  scanned = Scanned { ..without_refeeds(sides), has_placed_numbers }
  plan = placement.plan(@known(), scanned, was_published)
  @replaced.extend(scanned.fronts.fed_again + scanned.backs.fed_again)
  @trouble = trouble_with(scanned)
  @is_irregular = plan.is_irregular
  @follow(plan)
}

fn without_refeeds(sides: Passes) -> Scanned {
  Scanned {
    fronts: Pass(sides.fronts, :front, sides.fronts_end_in_jam),
    backs: Pass(sides.backs, :back, sides.backs_end_in_jam),
    lost: sides.lost,
    least_sheets: sides.least_sheets,
  }
}

fn trouble_with(scanned: Scanned) -> Trouble {
  Scanned { fronts, backs, lost, .. } = scanned
  if lost > 0 { return :files_lost }
  if fronts.pages.size != backs.pages.size { return :counts_differ }
  if fronts.pages.is_empty() { return :no_pages }
  if scanned.has_spoiled() { return :spoiled }
  if (fronts.is_shaky and backs.is_shaky) or scanned.may_have_dropped_a_sheet() {
    return :jammed_twice
  }

  if scanned.has_suspect() { :jammed } else { :numbers_disagree }
}

// Each page that's new in its slot was sent there by one of the moves.
spec fn follows(moves: [Move], before: [Page?], after: [Page?]) -> Bool {
  every at, slot in after {
    if slot is some(page) and not (at < before.size and before[at] == slot) {
      any move in moves { move.page == page and move.slot == at }
    }
  }
}

// Returns the pages that weren't placed.
fn Deed.follow(edit self, plan: Plan) -> List<Page> {
  claim @slots.size >= max(old @slots.size, plan.least_sheets * 2)
  claim if not plan.starts_over { keeps_good_scans(old @slots, @slots) }
  claim follows(plan.moves, old @slots, @slots)
  claim if plan.starts_over {
    follows(plan.moves, [], @slots)
  } else {
    @is_laid_out == old @is_laid_out
  }

  claim every page: Page {
    @times_held(page) + result.count_of(page)
      == (old self).times_held(page) + placement.times_moved(plan.moves, page)
  }

  if plan.starts_over { @set_aside_placed() }
  @grow_to(plan.least_sheets)
  var left_over = List<Page>()
  for at, move in plan.moves {
    invariant follows(plan.moves, old @slots, @slots)
    invariant every page: Page {
      @times_held(page) + left_over.count_of(page)
        == (old self).times_held(page) + placement.times_moved(plan.moves[..at], page)
    }

    if move.slot is some(slot) and not move.page.is_spoiled() and not move.covers_a_number(@slots) {
      @grow_to(move.page.least_pages().ceil_div(2))  // whatever the plan allowed for
      if replace(edit @slots[slot], move.page) is some(earlier) { @replaced.push(earlier) }
    } else {
      left_over.push(move.page)
    }
  }

  left_over
}

fn Deed.set_aside_placed(edit self) {
  claim @slots.size == old @slots.size and every slot in @slots { slot is none }
  claim every page: Page { @times_held(page) == (old self).times_held(page) }

  @set_aside.append(@placed())
  @slots = List.filled(@slots.size, none)
  @is_laid_out = false
}

// Every sheet is then wanted, and the fronts still say what the deed's numbers and totals are.
fn Deed.set_aside_backs(edit self) {
  claim not @is_complete()
  claim @slots.size == old @slots.size and every at, slot in @slots {
    slot == if at % 2 == 0 { (old @slots)[at] } else { none }
  }

  claim if has_no_numbered_back(old @slots) and shows_a_gap(old @slots, @highest_page) {
    shows_a_gap(@slots, @highest_page)
  }

  claim every page: Page { @times_held(page) == (old self).times_held(page) }

  for sheet in 0..@sheet_count() {
    if @slots[sheet * 2 + 1].take() is some(back) { @set_aside.push(back) }
  }
}

fn Deed.reopen(edit self, was_wanted: [Bool]) {
  require was_wanted.size <= @slots.size
  claim @slots.size == old @slots.size and every at, slot in @slots {
    slot == if at < was_wanted.size and was_wanted[at] { none } else { (old @slots)[at] }
  }

  claim if @is_complete() { @slots == old @slots and not was_wanted.has(true) }
  claim every page: Page { @times_held(page) == (old self).times_held(page) }

  for at, is_reopened in was_wanted {
    if is_reopened and @slots[at].take() is some(page) {
      @set_aside.push(page)
      @trouble = :numbers_disagree
    }
  }
}

fn Deed.grow_to(edit self, sheets: Size) {
  claim @slots.size == max(old @slots.size, sheets * 2)
  claim every page: Page { @times_held(page) == (old self).times_held(page) }

  @slots.grow_to(sheets * 2, none)
}

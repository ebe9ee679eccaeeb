// Decides where the pages of one trip go. A deed has two slots for each sheet: slot 0 is the
// first sheet's front, and slot 1 is its back.
import ./companion { PageCount }
import ./extent
import ./interleaving { SiftedSides }
import ./numbering
import ./pages { Page }
import ./passes { Side }

pub data Move { page: Page, slot: Size? }

fn Move.sheet(self) -> Size? { (try @slot) / 2 }

pub data Plan {
  moves: List<Move>,
  least_sheets: Size,
  is_irregular: Bool = false,  // The numbers skip some sides, as when the backs have none.
  starts_over: Bool = false,   // The pages that were placed before may be in the wrong slots.
}

// What earlier trips have left in the deed.
pub data Known {
  slots: [Page?],
  wanted_sheets: List<Size>,
  is_numbered: Bool,  // A page with a number is placed.
  is_irregular: Bool,
  highest_page: PageCount,  // This counts the new trip too.
  is_laid_out: Bool,
}

pub spec fn times_moved(moves: [Move], page: Page) -> Int { moves.count(move => move.page == page) }

// The page's own printed number puts it there: it's the slot's number, or that of the page in it.
spec fn is_placed_by_number(known: Known, move: Move) -> Bool {
  slot = move.slot else return true
  number = move.page.number() else return false
  number == slot + 1 or (slot < known.slots.size and known.slots[slot]?.number() == number)
}

pub spec fn has_number_of(slots: [Page?], page: Page) -> Bool {
  page.number() is none or any slot in slots { slot?.number() == page.number() }
}

// The deed has pages in it, and the trip is spoiled and shows no number that the deed can't place.
spec fn is_spoiled_rescan(known: Known, sifted: SiftedSides) -> Bool {
  (any slot in known.slots { slot is not none })
    and sifted.has_spoiled()
    and (not known.is_irregular or every page in sifted.fronts.pages + sifted.backs.pages {
      has_number_of(known.slots, page)
    })
}

// `was_published` says that the clerk takes the deed to be published, so no sheet was asked for.
pub fn plan(known: Known, sifted: SiftedSides, was_published: Bool) -> Plan {
  // Fronts and backs are never paired by position when their counts differ.
  claim if sifted.fronts.pages.size != sifted.backs.pages.size {
    every move in result.moves { is_placed_by_number(known, move) }
  }

  // A spoiled rescan doesn't undo what's placed, unless it shows more sheets.
  claim if is_spoiled_rescan(known, sifted) and result.least_sheets * 2 <= known.slots.size {
    not result.starts_over and result.is_irregular == known.is_irregular
  }

  // Each page is in one move.
  claim every page: Page { times_moved(result.moves, page) == sifted.times_kept(page) }

  if sifted.may_have_dropped_a_sheet() { return as_unusable(known, sifted) }
  if known.is_laid_out and as_wanted_sheets(known, sifted) is some(filling) { return filling }

  if sifted.can_pair_by_position(known.is_numbered)
      and could_be_whole(known, sifted)
      and as_whole_deed(sifted) is some(whole) {
    is_reshaped = whole.moves.size != known.slots.size
      or whole.is_irregular != known.is_irregular
      or whole.moves.any(move => known.slot_for(move.page) is some(slot) and move.slot != slot)

    // A bad scan may hide a number, so it's no reason to think that the numbering has changed.
    is_bad = sifted.has_spoiled() or known.would_lose_a_number(whole)
    if not is_reshaped or not is_bad or known.is_outgrown_by(whole) {
      return Plan { ..whole, starts_over: is_reshaped }
    }
  }

  if known.is_empty() { return as_first_trip(sifted) }
  as_rescan(known, sifted, was_published)
}

// Whether it's a trip of the whole deed, with more sheets than the deed had. `told_before` is the
// highest page that earlier trips told of.
pub fn shows_longer(known: Known, sifted: SiftedSides, told_before: Size) -> Bool {
  claim if result {
    sifted.fronts.pages.size == sifted.backs.pages.size
      and (sifted.fronts.pages.size > known.slots.size / 2 or not sifted.has_spoiled())
  }

  if not sifted.can_pair_by_position(known.is_numbered)
      or not could_be_whole(known, sifted)
      or as_whole_deed(sifted) is none {
    return false
  }

  sheets = sifted.fronts.pages.size
  last_page = extent.of_pages(sifted.fronts.pages + sifted.backs.pages)
  last_known_page = extent.of_pages(known.slots.filter_map(slot => slot))
  if sheets > known.slots.size / 2 { return last_page >= last_known_page }

  // An earlier rescan's total may have added the sheets already, and then a sound trip will do.
  last_used_slot = known.slots.find_last_where(slot => slot is not none) else 0
  min(told_before, last_page) > last_known_page
    and sheets > max(last_used_slot + 1, last_known_page).ceil_div(2)
    and not sifted.has_spoiled()
}

fn Known.is_empty(self) -> Bool { @slots.all(slot => slot is none) }

fn Known.is_outgrown_by(self, whole: Plan) -> Bool { @is_empty() or whole.moves.size > @slots.size }

// A held deed's numbered pages may be in the wrong slots, so this is only asked of a complete one.
fn Known.would_lose_a_number(self, whole: Plan) -> Bool {
  @wanted_sheets.is_empty() and whole.moves.any(move => move.covers_a_number(@slots))
}

// Whether it goes on a page whose number it lacks. It may be a blur, or another sheet's.
pub fn Move.covers_a_number(self, slots: [Page?]) -> Bool {
  @slot is some(slot)
    and slot < slots.size
    and slots[slot]?.number() is some(number)
    and @page.number() != number
}

// If a sheet is missing, each pass may lack a different one, so equal counts prove nothing.
fn could_be_whole(known: Known, sifted: SiftedSides) -> Bool {
  sifted.fronts.pages.size + sifted.backs.pages.size >= max(known.slots.size, known.highest_page)
    and (not known.is_numbered or sifted.has_numbers())
}

// Places nothing, and leaves what's placed as it is.
fn as_unusable(known: Known, sifted: SiftedSides) -> Plan {
  claim every page: Page { times_moved(result.moves, page) == sifted.times_kept(page) }

  Plan {
    moves: nowhere(sifted.fronts.pages + sifted.backs.pages),
    least_sheets: if known.is_empty() { sifted.least_sheets } else { 0 },
    is_irregular: known.is_irregular,
  }
}

// A clerk has said where the wanted sheets go, so a clean rescan of just those needs no number to
// find them by. Returns none unless the deed's numbers then fit.
fn as_wanted_sheets(known: Known, sifted: SiftedSides) -> Plan? {
  claim if result is some(filling) {
    every page: Page { times_moved(filling.moves, page) == sifted.times_kept(page) }
  }

  if sifted.fronts.pages.size != known.wanted_sheets.size
      or not sifted.can_pair_by_position(known.is_numbered)
      or sifted.has_spoiled() {
    return none
  }

  sheets = known.wanted_sheets.map(sheet => some(sheet))
  moves = on_sheets(nowhere(sifted.fronts.pages), sheets, 0)
    + on_sheets(nowhere(sifted.backs.pages), sheets, 1)
  var filled = copy known.slots
  for move in moves {
    slot = move.slot else panic("each page has a sheet")
    if not move.covers_a_number(known.slots) {
      filled[slot] = move.page
    } else if move.page.number() is not none {
      return none  // It's another sheet.
    }
  }

  if numbering.misfit(filled, known.highest_page) is not none { return none }
  Plan { moves, least_sheets: 0, is_irregular: numbering.is_irregular(filled) }
}

fn nowhere(pass: [Page]) -> List<Move> { pass.map(page => Move { page, slot: none }) }

fn as_whole_deed(sifted: SiftedSides) -> Plan? {
  require sifted.fronts.pages.size == sifted.backs.pages.size
  claim if result is some(whole) { whole.least_sheets * 2 >= whole.moves.size }
  claim if result is some(whole) {
    every page: Page { times_moved(whole.moves, page) == sifted.times_kept(page) }
  }

  var moves = List<Move>()
  for sheet, front in sifted.fronts.pages {
    invariant every page: Page {
      times_moved(moves, page)
        == sifted.fronts.pages[..sheet].count_of(page) + sifted.backs.pages[..sheet].count_of(page)
    }

    moves.push(Move { page: front, slot: sheet * 2 })
    moves.push(Move { page: sifted.backs.pages[sheet], slot: sheet * 2 + 1 })
  }

  least_sheets = max(sifted.fronts.pages.size, sheets_needed(moves))
  if moves.all(move => move.page.number() is none or regular_slot(move.page) == move.slot) {
    return Plan { moves, least_sheets }
  }

  // Numbers that skip sides say less about a miscount, so they need two steady passes.
  is_steady = sifted.fronts.risk is :steady and sifted.backs.risk is :steady
  if not is_steady or not counts_from_one(moves) { return none }

  Plan { moves, least_sheets, is_irregular: true }
}

fn counts_from_one(moves: [Move]) -> Bool {
  if moves.any(move => move.page.is_spoiled() and move.page.number() is not none) { return false }
  printed = moves.filter_map(move => move.page.printed())
  for at, mark in printed {
    if mark.number != at + 1 or (mark.total else 0) > printed.size { return false }
  }

  true
}

// Only numbered pages are placed. If the others can't be those of the holes that this leaves, the
// holes don't say what's missing, so nothing is placed.
fn as_first_trip(sifted: SiftedSides) -> Plan {
  claim every page: Page { times_moved(result.moves, page) == sifted.times_kept(page) }

  fronts = sifted.fronts.pages.map(page => on_side(page, regular_slot(page), :front))
  backs = sifted.backs.pages.map(page => on_side(page, regular_slot(page), :back))
  moves = fronts + backs
  prove every page: Page {
    times_moved(fronts, page) == sifted.fronts.pages.count_of(page)
  }

  prove every page: Page {
    times_moved(backs, page) == sifted.backs.pages.count_of(page)
  }

  // A number that's out of order was probably misread.
  is_in_order = rises(fronts) and rises(backs)
  least_sheets = max(sifted.least_sheets, if is_in_order { sheets_needed(moves) } else { 0 })
  fits = sheets_taken(fronts) is some(front_sheets)
    and sheets_taken(backs) is some(back_sheets)
    and max(front_sheets, back_sheets) <= least_sheets
    and moves.size + sifted.lost <= least_sheets * 2
  Plan { moves: if fits { moves } else { unplaced(moves) }, least_sheets }
}

fn as_rescan(known: Known, sifted: SiftedSides, was_published: Bool) -> Plan {
  claim if is_spoiled_rescan(known, sifted) and result.least_sheets * 2 <= known.slots.size {
    not result.starts_over and result.is_irregular == known.is_irregular
  }

  claim every page: Page { times_moved(result.moves, page) == sifted.times_kept(page) }

  fronts = sifted.fronts.pages.map(page => on_side(page, known.slot_for(page), :front))
  backs = sifted.backs.pages.map(page => on_side(page, known.slot_for(page), :back))
  var moves = fronts + backs
  prove every page: Page {
    times_moved(fronts, page) == sifted.fronts.pages.count_of(page)
  }

  prove every page: Page {
    times_moved(backs, page) == sifted.backs.pages.count_of(page)
  }

  // A number that's there twice suggests another deed's sheets, with their separator forgotten.
  claimed = moves.filter_map(move => move.slot)
  if Set.of(claimed).size < claimed.size { return as_unusable(known, sifted) }

  // The deed has a sheet that we didn't know of, and nothing says where it goes.
  least_sheets = sheets_needed(moves)
  is_held = not known.wanted_sheets.is_empty()
  has_unknown_sheet = sifted.least_sheets > max(least_sheets, known.slots.size / 2)
    or (not is_held
      and moves.any(move => move.page.number() is not none and known.slot_for(move.page) is none))

  // We may have misjudged how the deed is numbered, and asking for the same sheets wouldn't help.
  is_astray = is_held and known.is_astray(moves)
  is_misjudged = (is_astray or (is_held and has_misfit(moves))) and not sifted.has_spoiled()
  if has_unknown_sheet or is_misjudged {
    return Plan { moves: unplaced(moves), least_sheets: sifted.least_sheets, starts_over: true }
  }

  if is_astray or known.suspects_a_misread(fronts, backs) {
    return Plan { moves: unplaced(moves), least_sheets, is_irregular: known.is_irregular }
  }

  // With no number, only having been asked for says which sheets these are.
  if (sifted.has_numbers() or not was_published)
      and sifted.can_pair_by_position(known.is_numbered)
      and find_sheets(fronts, backs, known.lacking_sheets()) is some(sheets) {
    moves = on_sheets(fronts, sheets, 0) + on_sheets(backs, sheets, 1)
  }

  Plan { moves, least_sheets, is_irregular: known.is_irregular }
}

// Whether the first numbers to be seen point at a sheet that wasn't asked for, as when that sheet
// is a cover.
fn Known.is_astray(self, moves: [Move]) -> Bool {
  not @is_numbered
    and moves.any(
      move => move.slot is some(slot) and slot < @slots.size and not @wanted_sheets.has(slot / 2)
    )
}

// A misread number would put a page in another sheet's place, so something has to bear each one
// out: the other side of its sheet, what was asked for, or the sheet that it would replace.
fn Known.suspects_a_misread(self, fronts: [Move], backs: [Move]) -> Bool {
  // Unequal passes don't show which back goes with which front.
  if fronts.size != backs.size { return false }
  if not rises(fronts) and backs.all(back => back.slot is none) { return true }

  named = Set.of((fronts + backs).filter_map(move => move.sheet()))
  has_all_wanted = @wanted_sheets.all(sheet => named.has(sheet))
  for at, front in fronts {
    back = backs[at]
    sheet = front.sheet() else back.sheet() else continue
    is_borne_out = if front.slot is not none and back.slot is not none {
      back.sheet() == sheet
    } else {
      @wanted_sheets.has(sheet)
        or (has_all_wanted and @has_sheet_like(sheet, front.page, back.page))
    }

    if not is_borne_out { return true }
  }

  false
}

// Whether the deed has this sheet, and neither side lacks a number that's on it, unless it's
// spoiled.
fn Known.has_sheet_like(self, sheet: Size, front: Page, back: Page) -> Bool {
  sides = [Move { page: front, slot: sheet * 2 }, Move { page: back, slot: sheet * 2 + 1 }]
  sheet < @slots.size / 2
    and sides.all(side => side.page.is_spoiled() or not side.covers_a_number(@slots))
}

// Those that were asked for, and those that the new trip has told of.
fn Known.lacking_sheets(self) -> List<Size> {
  var lacking = @wanted_sheets
  for sheet in @slots.size / 2..@highest_page.ceil_div(2) { lacking.push(sheet) }
  lacking
}

fn Known.slot_for(self, page: Page) -> Size? {
  if not @is_irregular { return regular_slot(page) }
  number = try page.number()
  @slots.find_where(slot => slot?.number() == number)
}

// A number on either side says which sheet it is. Sheets with none are found only if the rescan is
// just the sheets that were asked for. Returns none if a front and its back disagree, or if a
// sheet that's wanted isn't there, since its back may then be standing in for another's.
fn find_sheets(fronts: [Move], backs: [Move], wanted: [Size]) -> List<Size?>? {
  require fronts.size == backs.size

  if has_misfit(fronts) or has_misfit(backs) { return none }

  var sheets = List<Size?>(), is_as_asked = fronts.size == wanted.size
  for at, front in fronts {
    by_front = front.sheet()
    by_back = backs[at].sheet()
    if by_front is not none and by_back is not none and by_front != by_back { return none }
    sheet = by_front else by_back
    if sheet is not none and sheets.has(sheet) { return none }
    if sheet is not none and sheet != wanted.get(at) { is_as_asked = false }
    sheets.push(sheet)
  }

  if is_as_asked { return wanted.map(sheet => some(sheet)) }
  if wanted.all(sheet => sheets.has(sheet)) { sheets } else { none }
}

fn has_misfit(moves: [Move]) -> Bool {
  moves.any(move => move.page.number() is not none and move.slot is none)
}

fn on_sheets(pass: [Move], sheets: [Size?], offset: Size) -> List<Move> {
  claim every page: Page { times_moved(result, page) == times_moved(pass, page) }

  List.filled_by(pass.size, at => {
    Move { page: pass[at].page, slot: sheets[at].map(sheet => sheet * 2 + offset) }
  })
}

// A number that belongs on the other side of a sheet was probably misread.
fn on_side(page: Page, slot: Size?, side: Side) -> Move {
  Move { page, slot: if slot is some(at) and side_of(at) == side { slot } else { none } }
}

fn regular_slot(page: Page) -> Size? { (try page.number()) - 1 }

fn side_of(slot: Size) -> Side {
  if slot % 2 == 0 { :front } else { :back }
}

fn unplaced(moves: [Move]) -> List<Move> { moves.map(move => Move { page: move.page, slot: none }) }

fn rises(pass: [Move]) -> Bool {
  slots = pass.filter_map(move => move.slot)
  slots.is_sorted() and Set.of(slots).size == slots.size
}

// How many sheets a pass reaches over, or none if its unplaced pages don't fit between the others.
fn sheets_taken(pass: [Move]) -> Size? {
  var next_sheet: Size = 0
  for move in pass {
    if move.slot is some(slot) {
      if slot / 2 < next_sheet { return none }
      next_sheet = slot / 2
    }

    next_sheet += 1
  }

  next_sheet
}

fn sheets_needed(moves: [Move]) -> Size {
  var sheets: Size = 0
  for move in moves {
    slot = move.slot else continue
    sheets = max(sheets, max(slot + 1, move.page.least_pages()).ceil_div(2))
  }

  sheets
}

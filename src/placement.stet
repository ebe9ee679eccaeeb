// Decides where the pages of one reading go. A deed has two slots for each sheet: slot 0 is the
// first sheet's front, and slot 1 is its back.
import ./pages { Page }
import ./passes { Pass, Side }

pub data Move { page: Page, slot: Size? }

pub data Plan {
  moves: List<Move>,
  least_sheets: Size,
  is_irregular: Bool = false,  // The numbers skip some sides, as when the backs are blank.
}

// Both passes of a deed, and how many of its files never arrived.
pub data Scanned { fronts: Pass, backs: Pass, lost: Size, least_sheets: Size }

pub fn plan(scanned: Scanned) -> Plan {
  if scanned.can_pair_by_position() and as_whole_deed(scanned) is some(whole) { return whole }
  as_first_reading(scanned)
}

// A pass that isn't shaky vouches for the other's count.
fn Scanned.can_pair_by_position(self) -> Bool {
  @fronts.pages.size == @backs.pages.size
    and @lost == 0
    and not (@fronts.is_shaky and @backs.is_shaky)
}

fn as_whole_deed(scanned: Scanned) -> Plan? {
  var moves = List<Move>()
  for sheet, front in scanned.fronts.pages {
    moves.push(Move { page: front, slot: sheet * 2 })
    moves.push(Move { page: scanned.backs.pages[sheet], slot: sheet * 2 + 1 })
  }

  least_sheets = sheets_needed(moves)
  if moves.all(move => move.page.number() is none or regular_slot(move.page) == move.slot) {
    return Plan { moves, least_sheets }
  }

  // Numbers that skip sides say less about a miscount, so they need two steady passes.
  if scanned.fronts.is_shaky or scanned.backs.is_shaky or not has_every_number(moves) {
    return none
  }

  Plan { moves, least_sheets, is_irregular: true }
}

fn has_every_number(moves: [Move]) -> Bool {
  printed = moves.filter_map(move => move.page.printed())
  for at, mark in printed {
    if mark.number != at + 1 or (mark.total else 0) > printed.size { return false }
  }

  true
}

// Only numbered pages are placed. If the others can't be those of the holes that this leaves, the
// holes don't say what's missing, so nothing is placed.
fn as_first_reading(scanned: Scanned) -> Plan {
  fronts = by_number(scanned.fronts.pages, :front)
  backs = by_number(scanned.backs.pages, :back)
  moves = fronts + backs

  // A number that's out of order was probably misread.
  is_in_order = rises(fronts) and rises(backs)
  least_sheets = max(scanned.least_sheets, if is_in_order { sheets_needed(moves) } else { 0 })
  fits = sheets_taken(fronts) is some(front_sheets)
    and sheets_taken(backs) is some(back_sheets)
    and max(front_sheets, back_sheets) <= least_sheets
    and moves.size + scanned.lost <= least_sheets * 2
  Plan { moves: if fits { moves } else { unplaced(moves) }, least_sheets }
}

fn by_number(pass: [Page], side: Side) -> List<Move> {
  pass.map(page => {
    slot = regular_slot(page)
    Move { page, slot: if slot is some(at) and side_of(at) == side { slot } else { none } }
  })
}

fn regular_slot(page: Page) -> Size? { (try page.number()) - 1 }

fn side_of(slot: Size) -> Side {
  if slot % 2 == 0 { :front } else { :back }
}

fn unplaced(moves: [Move]) -> List<Move> { moves.map(move => Move { page: move.page, slot: none }) }

fn rises(pass: [Move]) -> Bool { pass.filter_map(move => move.slot).is_sorted() }

// How many sheets a pass reaches over, or none if its unplaced pages don't fit between the others.
fn sheets_taken(pass: [Move]) -> Size? {
  var next_sheet: Size = 0
  for move in pass {
    if move.slot is some(slot) {
      if slot / 2 < next_sheet { return none }
      next_sheet = slot / 2
    }

    next_sheet += 1
  }

  next_sheet
}

fn sheets_needed(moves: [Move]) -> Size {
  var sheets: Size = 0
  for move in moves {
    slot = move.slot else continue
    sheets = max(sheets, max(slot / 2 + 1, (move.page.printed()?.total else 0).ceil_div(2)))
  }

  sheets
}

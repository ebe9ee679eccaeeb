// All that has been scanned of one deed. Each page is in one of its four lists.
import json { Json }
import ./pages { Page }
import ./passes { Pass }
import ./placement { Plan, Scanned }
import ./stack { Passes, Reading }
import ./trouble { Trouble }

pub type Deed {
  pub readonly code: Text,
  pub readonly slots: List<Page?> = [],  // each known sheet's front, and then its back
  pub readonly separators: List<Page> = [],
  pub readonly replaced: List<Page> = [],
  pub readonly set_aside: List<Page> = [],  // what couldn't be placed while the deed is incomplete
  pub readonly trouble: Trouble = :no_pages,  // what went wrong last, if the deed is incomplete
  is_irregular: Bool = false,
}

pub Deed is Json { is_saved = true }

pub fn Deed.new(code: Str) -> Deed { Deed { code } }

pub fn Deed.is_complete(self) -> Bool { @slots.size > 0 and @slots.all(slot => slot is not none) }

pub fn Deed.placed(self) -> List<Page> { @slots.filter_map(slot => slot) }

pub fn Deed.sheet_count(self) -> Size { @slots.size / 2 }

// The sheets that lack a side, counted from 0.
pub fn Deed.wanted_sheets(self) -> List<Size> {
  var wanted = List<Size>()
  for sheet in 0..@sheet_count() {
    if @slots[sheet * 2] is none or @slots[sheet * 2 + 1] is none { wanted.push(sheet) }
  }

  wanted
}

pub fn Deed.add(edit self, reading: Reading) {
  @separators.extend(reading.separators)
  match reading.sides {
    :clear(sides) => {
      scanned = without_refeeds(sides)
      @replaced.extend(scanned.fronts.fed_again + scanned.backs.fed_again)
      @trouble = trouble_with(scanned)
      @set_aside.append(@follow(placement.plan(scanned)))
    }
    :doubtful(doubt) => {
      @grow_to(doubt.least_sheets)
      @trouble = doubt.cause
      @set_aside.extend(doubt.pages)
    }
  }
}

fn without_refeeds(sides: Passes) -> Scanned {
  runs = passes.run_sizes(sides.fronts, :front) + passes.run_sizes(sides.backs, :back)
  Scanned {
    fronts: Pass(sides.fronts, :front),
    backs: Pass(sides.backs, :back),
    lost: sides.lost,
    least_sheets: runs.max() else 0,
  }
}

fn trouble_with(scanned: Scanned) -> Trouble {
  Scanned { fronts, backs, lost, .. } = scanned
  if lost > 0 { return :files_lost }
  if fronts.pages.size != backs.pages.size { return :counts_differ }
  if fronts.pages.is_empty() { return :no_pages }
  if (fronts.pages + backs.pages).any(page => page.is_spoiled()) { return :spoiled }
  if fronts.is_shaky and backs.is_shaky { :jammed_twice } else { :numbers_disagree }
}

// Returns the pages that weren't placed.
fn Deed.follow(edit self, plan: Plan) -> List<Page> {
  @is_irregular = plan.is_irregular
  @grow_to(plan.least_sheets)
  var left_over = List<Page>()
  for move in plan.moves {
    if move.slot is some(slot) and not move.page.is_spoiled() {
      if replace(edit @slots[slot], move.page) is some(earlier) { @replaced.push(earlier) }
    } else {
      left_over.push(move.page)
    }
  }

  left_over
}

fn Deed.grow_to(edit self, sheets: Size) {
  while @slots.size < sheets * 2 { @slots.push(none) }
}

// Follows a stack through its two passes. A stack of deeds A and B comes through as
//
//   A, A's fronts, B, B's fronts, (turned over) B's backs, B back, A's backs, A back
//
// so the back of a deed's separator is the last that's seen of the deed.
import json { Json }
import ./companion { Mode, Separator }
import ./pages { Gap, Page }
import ./passes
import ./trouble { Trouble }

// One trip of one deed through the scanner. Pages are in the order that they were scanned.
pub data Reading { code: Text, mode: Mode, separators: List<Page>, sides: Sides }

pub type Sides = clear(Passes) | doubtful(Doubt)

pub data Passes { fronts: List<Page>, backs: List<Page>, lost: Size }

// The pages may be of either side, or of another deed.
pub data Doubt { pages: List<Page>, least_sheets: Size, cause: Trouble }

// A deed whose separator's back hasn't been seen yet.
pub data OpenDeed is Json {
  code: Text,
  mode: Mode,
  separator: Page,
  fronts: List<Page> = [],
  lost: Size = 0,
  next: Text? = none,  // the deed whose separator ended the fronts
}

pub data Stack is Json { open: List<OpenDeed> = [], last: Separator? = none }

pub data Finished { readings: List<Reading> = [], strays: List<Page> = [] }

// Takes a separator's page, with the pages between it and the previous separator.
pub fn Stack.add(edit self, between: [Page], page: Page, separator: Separator) -> Finished {
  finished = match separator.face {
    :front(mode) => @add_front(between, OpenDeed { code: separator.code, mode, separator: page })
    :back => @add_back(between, page, separator.code)
  }

  @last = separator
  finished
}

fn Stack.is_in_fronts(self) -> Bool { @last is some(last) and last.face is :front(_) }

fn Stack.add_front(edit self, between: [Page], deed: OpenDeed) -> Finished {
  var finished = Finished {}
  if @is_in_fronts() {
    edit top = @open[@open.size - 1]
    top.fronts = between
    top.lost = count_lost(between, deed.separator.gap)
    top.next = deed.code

    // The clerk has gone back to this separator, and is feeding what's under it again.
    if @position(deed.code) is some(at) { finished.readings = @abandon_from(at, :no_backs) }
  } else {
    // A new stack begins. These pages are most likely the backs of the deed that was due next.
    finished.readings =
      @abandon_from(0, if between.is_empty() { :no_backs } else { :separator_missed })
    if edit finished.readings.last() is some(due) and edit due.sides is :doubtful(doubt) {
      doubt.pages.extend(between)
    } else {
      finished.strays = between
    }
  }

  @open.push(deed)
  finished
}

fn Stack.add_back(edit self, between: [Page], page: Page, code: Str) -> Finished {
  previous = copy @last?.code
  if @is_in_fronts() and previous == code {
    bottom = @open.pop() else panic("a front separator opens a deed")
    return Finished {
      readings: [bottom.finish(page, split_at_turn(bottom.mode, between, page.gap))],
    }
  }

  var backs: List<Page> = between
  if @is_in_fronts() { @open[@open.size - 1].fronts = replace(edit backs, []) }

  var readings = List<Reading>()
  if @position(code) is some(at) {
    readings = @abandon_from(at + 1, :separator_missed)
    deed = @open.remove(at)

    // If the same neighbor didn't end both passes, one of them has another deed's pages in it.
    sides: Sides = if not @is_in_fronts() and deed.next == previous {
      :clear(Passes {
        fronts: believed(deed.mode, deed.fronts),
        backs: believed(deed.mode, backs),
        lost: deed.lost + count_lost(backs, page.gap),
      })
    } else {
      least_sheets = sure_sheets(deed.fronts, between)
      :doubtful(Doubt { pages: deed.fronts + backs, least_sheets, cause: :separator_missed })
    }

    readings.push(deed.finish(page, sides))
  } else {
    doubt = Doubt { pages: backs, least_sheets: sure_sheets([], between), cause: :separator_missed }
    readings.push(Reading { code, mode: :usual, separators: [page], sides: :doubtful(doubt) })
  }

  Finished { readings }
}

fn Stack.position(self, code: Str) -> Size? { @open.find_where(deed => deed.code == code) }

fn Stack.abandon_from(edit self, at: Size, cause: Trouble) -> List<Reading> {
  @open.split_off(at).map(deed => {
    doubt = Doubt { pages: deed.fronts, least_sheets: sure_sheets(deed.fronts, []), cause }
    Reading {
      code: deed.code,
      mode: deed.mode,
      separators: [deed.separator],
      sides: :doubtful(doubt),
    }
  })
}

fn OpenDeed.finish(self, separator_back: Page, take sides: Sides) -> Reading {
  Reading { code: @code, mode: @mode, separators: [@separator, separator_back], sides }
}

fn split_at_turn(mode: Mode, between: [Page], last_gap: Gap) -> Sides {
  both = believed(mode, between)
  if passes.find_turn(both, last_gap) is some(turn) {
    return :clear(Passes {
      fronts: both[..turn],
      backs: both[turn..],
      lost: count_lost(both, last_gap),
    })
  }

  least_sheets = min(sure_sheets(both, both), both.size.ceil_div(2))
  :doubtful(Doubt { pages: both, least_sheets, cause: :turn_unknown })
}

fn believed(mode: Mode, scanned: [Page]) -> List<Page> {
  scanned.map(page => {
    if mode is :unnumbered and page.label is :numbered(_) {
      Page { ..page, label: :unmarked }
    } else {
      page
    }
  })
}

fn count_lost(scanned: [Page], last_gap: Gap) -> Size {
  (scanned.map(page => page.gap) + [last_gap]).sum(gap => if gap is :lost(count) {
    count
  } else {
    0
  })
}

// The runs next to a deed's own separator are its sheets, unless one runs on into another deed.
fn sure_sheets(after_front: [Page], before_back: [Page]) -> Size {
  runs = passes.run_sizes(after_front, :front).first_items(1)
    + passes.run_sizes(before_back, :back).last_items(1)
  runs.min() else 0
}

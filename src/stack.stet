// Follows a stack through its two passes. A stack of deeds A and B comes through as
//
//   A, A's fronts, B, B's fronts, (turned over) B's backs, B back, A's backs, A back
//
// so the back of a deed's separator is the last that's seen of the deed.
import json { Json }
import ./companion { Mode, Separator }
import ./pages { Gap, Page }
import ./passes { Side }
import ./trouble { Trouble }

// One trip of one deed through the scanner. Pages are in the order that they were scanned.
pub data Reading { code: Text, mode: Mode, separators: List<Page>, sides: Sides }

pub type Sides = clear(Passes) | doubtful(Doubt)

pub data Passes {
  fronts: List<Page>,
  backs: List<Page>,
  lost: Size,
  least_sheets: Size,
  ends_in_jam: Bool,
}

// The pages may be of either side, or of another deed.
pub data Doubt { pages: List<Page>, least_sheets: Size, cause: Trouble }

// The pages between two separators, and the gap before the second one.
pub data Stretch is Json { pages: List<Page> = [], last_gap: Gap = :unbroken }

// A deed whose separator's back hasn't been seen yet.
pub data OpenDeed is Json {
  code: Text,
  mode: Mode,
  separator: Page,
  fronts: Stretch = Stretch {},
  next: Text? = none,  // the deed whose separator ended the fronts
}

pub data Stack is Json { open: List<OpenDeed> = [], last: Separator? = none }

pub data Finished { readings: List<Reading> = [], strays: List<Page> = [] }

// Takes a separator's page, with the pages between it and the previous separator.
pub fn Stack.add(edit self, between: [Page], page: Page, separator: Separator) -> Finished {
  stretch = Stretch { pages: between, last_gap: page.gap }
  finished = match separator.face {
    :front(mode) => @add_front(stretch, OpenDeed { code: separator.code, mode, separator: page })
    :back => @add_back(stretch, page, separator.code)
  }

  @last = separator
  finished
}

fn Stack.is_in_fronts(self) -> Bool { @last is some(last) and last.face is :front(_) }

fn Stack.add_front(edit self, between: Stretch, deed: OpenDeed) -> Finished {
  var finished = Finished {}
  if @is_in_fronts() {
    edit top = @open[@open.size - 1]
    top.fronts = between
    top.next = deed.code

    // The clerk has gone back to this separator, and is feeding what's under it again.
    if @position(deed.code) is some(at) { finished.readings = @abandon_from(at, :no_backs) }
  } else {
    // A new stack begins. These pages are most likely the backs of the deed that was due next.
    finished.readings =
      @abandon_from(0, if between.pages.is_empty() { :no_backs } else { :separator_missed })
    if edit finished.readings.last() is some(due) and edit due.sides is :doubtful(doubt) {
      doubt.pages.extend(between.pages)
    } else {
      finished.strays = between.pages
    }
  }

  @open.push(deed)
  finished
}

fn Stack.add_back(edit self, between: Stretch, page: Page, code: Str) -> Finished {
  previous = copy @last?.code
  if @is_in_fronts() and previous == code {
    bottom = @open.pop() else panic("a front separator opens a deed")
    return Finished { readings: [bottom.finish(page, split_at_turn(bottom.mode, between))] }
  }

  var backs = between
  if @is_in_fronts() {
    @open[@open.size - 1].fronts = replace(edit backs, Stretch {})
  }

  var readings = List<Reading>()
  if @position(code) is some(at) {
    readings = @abandon_from(at + 1, :separator_missed)
    deed = @open.remove(at)

    // If the same neighbor didn't end both passes, one of them has another deed's pages in it.
    sides: Sides = if not @is_in_fronts() and deed.next == previous {
      clear_sides(deed.fronts.believed(deed.mode), backs.believed(deed.mode))
    } else {
      least_sheets = sure_sheets(deed.fronts, between)
      :doubtful(Doubt {
        pages: deed.fronts.pages + backs.pages,
        least_sheets,
        cause: :separator_missed,
      })
    }

    readings.push(deed.finish(page, sides))
  } else {
    doubt = Doubt {
      pages: backs.pages,
      least_sheets: sure_sheets(Stretch {}, between),
      cause: :separator_missed,
    }

    readings.push(Reading { code, mode: :usual, separators: [page], sides: :doubtful(doubt) })
  }

  Finished { readings }
}

fn Stack.position(self, code: Str) -> Size? { @open.find_where(deed => deed.code == code) }

fn Stack.abandon_from(edit self, at: Size, cause: Trouble) -> List<Reading> {
  @open.split_off(at).map(deed => {
    doubt = Doubt {
      pages: deed.fronts.pages,
      least_sheets: sure_sheets(deed.fronts, Stretch {}),
      cause,
    }

    Reading {
      code: deed.code,
      mode: deed.mode,
      separators: [deed.separator],
      sides: :doubtful(doubt),
    }
  })
}

fn OpenDeed.finish(self, separator_back: Page, take sides: Sides) -> Reading {
  Reading { code: @code, mode: @mode, separators: [@separator, separator_back], sides }
}

fn split_at_turn(mode: Mode, between: Stretch) -> Sides {
  both = between.believed(mode)
  if passes.find_turn(both.pages, both.last_gap) is some(turn) {
    return clear_sides(
      Stretch { pages: both.pages[..turn] },
      Stretch { ..both, pages: both.pages[turn..] },
    )
  }

  least_sheets = min(sure_sheets(both, both), both.pages.size.ceil_div(2))
  :doubtful(Doubt { pages: both.pages, least_sheets, cause: :turn_unknown })
}

fn clear_sides(fronts: Stretch, backs: Stretch) -> Sides {
  :clear(Passes {
    fronts: fronts.pages,
    backs: backs.pages,
    lost: fronts.lost() + backs.lost(),
    least_sheets: (fronts.run_sizes(:front) + backs.run_sizes(:back)).max() else 0,
    ends_in_jam: fronts.ends_in_jam() or backs.ends_in_jam(),
  })
}

// The runs next to a deed's own separator are its sheets, unless one runs on into another deed.
fn sure_sheets(after_front: Stretch, before_back: Stretch) -> Size {
  runs = after_front.run_sizes(:front).first_items(1) + before_back.run_sizes(:back).last_items(1)
  runs.min() else 0
}

// An unnumbered page just before a stop and a separator may be that separator's jammed scan.
fn Stretch.ends_in_jam(self) -> Bool {
  @last_gap is :stop and @pages.last() is some(last) and last.number() is none
}

fn Stretch.run_sizes(self, side: Side) -> List<Size> {
  passes.run_sizes(if @ends_in_jam() { @pages[..@pages.size - 1] } else { @pages[..] }, side)
}

fn Stretch.believed(self, mode: Mode) -> Stretch {
  var believed = self
  for edit page in believed.pages {
    if mode is :unnumbered and page.label is :numbered(_) { page.label = :unmarked }
  }

  believed
}

fn Stretch.lost(self) -> Size {
  gaps = @pages.map(page => page.gap) + [@last_gap]
  gaps.sum(gap => if gap is :lost(count) { count } else { 0 })
}

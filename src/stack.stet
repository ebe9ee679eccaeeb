// Follows a stack through its two passes. A stack of deeds A and B comes through as
//
//   A, A's fronts, B, B's fronts, (turned over) B's backs, B back, A's backs, A back
//
// so the back of a deed's separator is the last that's seen of the deed.
import json { Json }
import ./companion { Mode, Separator }
import ./extent
import ./pages { Gap, Page }
import ./passes { Side }
import ./trouble { Trouble }

// One deed's whole way through the scanner. Pages are in the order that they were scanned.
pub data Trip { code: Text, mode: Mode, separators: List<Page>, sides: Sides }

pub type Sides = clear(FedSides) | doubtful(Doubt)

// Both passes as they were fed, with any second feeds still among them.
pub data FedSides {
  fronts: List<Page>,
  backs: List<Page>,
  lost: Size,
  least_sheets: Size,
  sheets_fed: Size,  // at least, counting those of any deed whose separator was forgotten
  fronts_end_in_jam: Bool,
  backs_end_in_jam: Bool,
}

pub data Doubt {
  pages: List<Page>,  // These may be of either side, or of another deed.
  own: List<Page>,    // those of them that are taken to be this deed's
  least_sheets: Size,
  sheets_fed: Size = 0,  // as in FedSides, but 0 where a missed separator accounts for other sheets
  cause: Trouble,
}

pub fn Trip.pages(self) -> List<Page> {
  match @sides {
    :clear(both) => both.fronts + both.backs
    :doubtful(doubt) => doubt.pages
  }
}

pub fn Trip.without_numbers(self) -> Trip {
  sides: Sides = match @sides {
    :clear(both) => :clear(FedSides {
      ..both,
      fronts: pages.without_numbers(both.fronts),
      backs: pages.without_numbers(both.backs),
    })
    :doubtful(doubt) => :doubtful(Doubt { ..doubt, own: pages.without_numbers(doubt.own) })
  }

  Trip { ..self, sides }
}

// The pages between two separators, and the gap before the second one.
pub data Stretch is Json { pages: List<Page> = [], last_gap: Gap = :unbroken }

// A deed whose separator's back hasn't been seen yet.
pub data OpenDeed is Json {
  code: Text,
  mode: Mode,
  separator: Page,
  fronts: Stretch = Stretch {},
  next: Text? = none,  // the deed whose separator ended the fronts
}

pub data Stack is Json { open: List<OpenDeed> = [], last: Separator? = none }

pub data Finished { trips: List<Trip> = [], strays: List<Page> = [] }

// Takes a separator's page, with the pages between it and the previous separator. After a front,
// call `begin_deed`. That's a step of its own, since the trips that this one finishes can change
// whether the front's mark counts.
pub fn Stack.reach(edit self, between: [Page], page: Page, separator: Separator) -> Finished {
  stretch = Stretch { pages: between, last_gap: page.gap }
  finished = match separator.face {
    :front(_) => @reach_front(stretch, separator.code)
    :back => @reach_back(stretch, page, separator.code)
  }

  @last = separator
  finished
}

pub fn Stack.begin_deed(edit self, code: Str, mode: Mode, separator: Page) {
  @open.push(OpenDeed { code, mode, separator })
}

// Whether the back of each separator has come, or been given up on.
pub fn Stack.is_finished(self) -> Bool { @open.is_empty() }

pub fn Stack.has(self, code: Str) -> Bool { @position(code) is not none }

fn Stack.is_in_fronts(self) -> Bool { @last is some(last) and last.face is :front(_) }

// What may follow the last open deed's own pages, before the next separator.
type Overrun =
  | nothing
  | other_deed  // A separator was missed.
  | refeed      // The clerk went back to the sheets of a deed above it.

// For when the last open deed's back is found to be missing. Its own pages are all there is if the
// backs got as far as this deed's, with no other deed turning up.
fn Stack.overrun(self) -> Overrun {
  is_due = not @is_in_fronts() and @open.last() is some(top) and top.next == @last?.code
  if is_due { :nothing } else { :other_deed }
}

fn Stack.reach_front(edit self, between: Stretch, code: Str) -> Finished {
  var finished = Finished {}
  if @is_in_fronts() {
    edit top = @open[@open.size - 1]
    top.fronts = between
    top.next = code

    // The clerk has gone back to this separator, and is feeding what's under it again.
    if @position(code) is some(at) {
      finished.trips = @abandon_from(at, :no_backs, if at > 0 { :refeed } else { :nothing })
    }
  } else {
    // A new stack begins. These pages are most likely the backs of the deed that was due next.
    cause: Trouble = if between.pages.is_empty() { :no_backs } else { :separator_missed }
    is_one_due = @open.size == 1
    finished.trips = @abandon_from(0, cause, @overrun())
    if edit finished.trips.last() is some(due) and edit due.sides is :doubtful(doubt) {
      doubt.pages.extend(between.pages)
      if is_one_due {
        doubt.own.append(between.own_pages(due.mode, :back, is_mixed: false))
      }
    } else {
      finished.strays = between.pages
    }
  }

  finished
}

fn Stack.reach_back(edit self, between: Stretch, page: Page, code: Str) -> Finished {
  previous = copy @last?.code
  if @is_in_fronts() and previous == code {
    bottom = @open.pop() else panic("a front separator opens a deed")
    return Finished { trips: [bottom.finish(page, split_at_turn(bottom.mode, between))] }
  }

  var backs = between
  if @is_in_fronts() {
    @open[@open.size - 1].fronts = replace(edit backs, Stretch {})
  }

  var trips = List<Trip>()
  if @position(code) is some(at) {
    trips = @abandon_from(at + 1, :separator_missed, @overrun())
    deed = @open.remove(at)

    // If the same neighbor didn't end both passes, one of them has another deed's pages in it.
    sides: Sides = if not @is_in_fronts() and deed.next == previous {
      clear_sides(deed.fronts.believed(deed.mode), backs.believed(deed.mode))
    } else {
      least_sheets = sure_sheets(deed.fronts, between)
      :doubtful(Doubt {
        pages: deed.fronts.pages + backs.pages,
        own: deed.fronts.own_pages(deed.mode, :front, is_mixed: trips.is_empty())
          + between.own_pages(deed.mode, :back, is_mixed: not trips.is_empty()),
        least_sheets,
        cause: :separator_missed,
      })
    }

    trips.push(deed.finish(page, sides))
  } else {
    // If this back has been fed twice, the first try went on into the next deed.
    beside = if previous == code { between.since_last_stop() } else { between }
    doubt = Doubt {
      pages: backs.pages,
      own: beside.own_pages(:usual, :back, is_mixed: @is_in_fronts()),
      least_sheets: sure_sheets(Stretch {}, beside),
      cause: :separator_missed,
    }

    trips.push(Trip { code, mode: :usual, separators: [page], sides: :doubtful(doubt) })
  }

  Finished { trips: trips }
}

fn Stack.position(self, code: Str) -> Size? { @open.find_where(deed => deed.code == code) }

fn Stack.abandon_from(edit self, at: Size, cause: Trouble, overrun: Overrun) -> List<Trip> {
  abandoned = @open.split_off(at)
  abandoned.map(deed => {
    is_top = deed.code == abandoned.last()?.code
    fronts = if is_top and overrun is :refeed {
      deed.fronts.before_last_stop()
    } else {
      deed.fronts
    }

    doubt = Doubt {
      pages: deed.fronts.pages,
      own: fronts.own_pages(deed.mode, :front, is_mixed: is_top and overrun is :other_deed),
      least_sheets: sure_sheets(fronts, Stretch {}),
      cause,
    }

    Trip { code: deed.code, mode: deed.mode, separators: [deed.separator], sides: :doubtful(doubt) }
  })
}

fn OpenDeed.finish(self, separator_back: Page, take sides: Sides) -> Trip {
  Trip { code: @code, mode: @mode, separators: [@separator, separator_back], sides }
}

fn split_at_turn(mode: Mode, between: Stretch) -> Sides {
  both = between.believed(mode)
  if passes.find_turn(both.pages, both.last_gap) is some(turn) {
    return clear_sides(
      Stretch { pages: both.pages[..turn] },
      Stretch { ..both, pages: both.pages[turn..] },
    )
  }

  least_sheets = min(sure_sheets(both, both), both.pages.size.ceil_div(2))
  own = extent.own_pages(both.pages, :front)
  sheets_fed = both.most_without_a_stop().ceil_div(2)
  :doubtful(Doubt { pages: both.pages, own, least_sheets, sheets_fed, cause: :turn_unknown })
}

fn clear_sides(fronts: Stretch, backs: Stretch) -> Sides {
  has_other_deed = not passes.number_restarts(fronts.pages, :front).is_empty()
    or not passes.number_restarts(backs.pages, :back).is_empty()
  longest_run = (fronts.run_sizes(:front) + backs.run_sizes(:back)).max() else 0
  :clear(FedSides {
    fronts: fronts.pages,
    backs: backs.pages,
    lost: fronts.lost() + backs.lost(),
    least_sheets: if has_other_deed { sure_sheets(fronts, backs) } else { longest_run },
    sheets_fed: max(fronts.most_without_a_stop(), backs.most_without_a_stop()),
    fronts_end_in_jam: fronts.ends_in_jam(),
    backs_end_in_jam: backs.ends_in_jam(),
  })
}

// The runs next to a deed's own separator are its sheets, unless one runs on into another deed.
fn sure_sheets(after_front: Stretch, before_back: Stretch) -> Size {
  runs = after_front.run_sizes(:front).first_items(1) + before_back.run_sizes(:back).last_items(1)
  runs.min() else 0
}

// An unnumbered page just before a stop and a separator may be that separator's jammed scan.
fn Stretch.ends_in_jam(self) -> Bool {
  @last_gap is :stop and @pages.last() is some(last) and last.number() is none
}

// A separator may jam more than once, and leave a scan and a stop each time.
fn Stretch.without_jams(self) -> [Page] {
  var end = @pages.size, gap = @last_gap
  while gap is :stop and end > 0 and @pages[end - 1].number() is none {
    end -= 1
    gap = @pages[end].gap
  }

  @pages[..end]
}

fn Stretch.run_sizes(self, side: Side) -> List<Size> { passes.run_sizes(@without_jams(), side) }

// No side of a sheet is among these twice, whatever their numbers say.
fn Stretch.most_without_a_stop(self) -> Size {
  var most: Size = 0, run: Size = 0
  for page in @without_jams() {
    run = if page.gap is :stop { 1 } else { run + 1 }
    most = max(most, run)
  }

  most
}

fn Stretch.last_stop(self) -> Size? {
  if @last_gap is :stop { @pages.size } else { @pages.find_last_where(page => page.gap is :stop) }
}

fn Stretch.before_last_stop(self) -> Stretch {
  Stretch { pages: @pages[..@last_stop() else return self], last_gap: :stop }
}

fn Stretch.since_last_stop(self) -> Stretch {
  Stretch { ..self, pages: @pages[(@last_stop() else 0)..] }
}

fn Stretch.own_pages(self, mode: Mode, side: Side, is_mixed: Bool) -> List<Page> {
  extent.own_pages(@believed(mode).pages, side, is_mixed)
}

fn Stretch.believed(self, mode: Mode) -> Stretch {
  if mode is :unnumbered { Stretch { ..self, pages: pages.without_numbers(@pages) } } else { self }
}

fn Stretch.lost(self) -> Size {
  gaps = @pages.map(page => page.gap) + [@last_gap]
  gaps.sum(gap => if gap is :lost(count) { count } else { 0 })
}

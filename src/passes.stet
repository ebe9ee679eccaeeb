// One side of one deed's sheets, as it went through the scanner.
import ./pages { Gap, Page }

pub table Side | step: Int {
  front        | 2
  back         | -2
}

// The risk that a stop has left a pass with a scan too many, from least to most. Only an unnumbered
// scan can be one, since a number that comes again shows a second feed.
pub type StopRisk =
  | steady            // The scanner didn't stop, or every page has a number.
  | among_unnumbered  // It stopped, and any unnumbered sheet could have been fed twice.
  | after_unnumbered  // It stopped just after an unnumbered scan, which may be the jam's.
  | likely_extra      // That scan is spoiled, or an unnumbered sheet came with a second feed.

fn StopRisk.raise_to(edit self, least: StopRisk) {
  if Int(self) < Int(least) { self = least }
}

// `pages` are in the order of the sheets, so a pass of backs has been turned around.
pub data Pass {
  pages: List<Page>,
  fed_again: List<Page>,  // scans of a sheet that's also in `pages`
  risk: StopRisk,

  // For each sound scan that was left out as a jam's, the number on this side of the next sheet.
  // That's no risk by itself, but it is if the other pass has one in the same place.
  jams_before: List<Int>,
}

// `ends_in_jam` says that the last page has no number, and that the scanner stopped after it.
pub fn Pass.new(scanned: [Page], side: Side, ends_in_jam: Bool = false) -> Pass {
  claim every page: Page {
    result.pages.count_of(page) + result.fed_again.count_of(page) == scanned.count_of(page)
  }

  // A spoiled second feed doesn't take the place of a good first one.
  claim every page in scanned {
    if not page.is_spoiled() and page.number() is not none { has_good_scan(result.pages, page) }
  }

  var kept = List<Page>(), fed_again = List<Page>()
  var risk = StopRisk.steady, jams_before = List<Int>()
  var before_stop = 0  // how many of `kept` the clerk may be feeding again
  for at, page in scanned {
    // A second feed only takes the place of a first if it's good itself.
    invariant every done in scanned[..at] {
      if not done.is_spoiled() and done.number() is not none { has_good_scan(kept, done) }
    }

    if page.gap is :stop { before_stop = kept.size }
    if is_jam_victim(kept, scanned[at..], side) {
      fed_again.push(page)
      next_sheet = if side is :front { scanned.get(at + 1) } else { kept.last() }
      if not page.is_spoiled() and next_sheet?.number() is some(number) { jams_before.push(number) }
    } else if page.number() is some(number)
        and kept[..before_stop].find_where(other => other.number() == number) is some(earlier) {
      // An unnumbered sheet that came since the stop was fed again too, or it wouldn't be here.
      if kept.size > before_stop { risk.raise_to(:likely_extra) }
      fed_again.push(if page.is_spoiled() { page } else { replace(edit kept[earlier], page) })
    } else {
      stops_next = if scanned.get(at + 1) is some(next) { next.gap is :stop } else { ends_in_jam }
      if page.number() is not none {
        before_stop = 0
      } else if stops_next {
        risk.raise_to(if page.is_spoiled() { :likely_extra } else { :after_unnumbered })
      }

      kept.push(page)
    }
  }

  if stops(scanned).any(at => at > 0) and kept.any(page => page.number() is none) {
    risk.raise_to(:among_unnumbered)
  }

  if side is :back { kept.reverse() }
  Pass { pages: kept, fed_again, risk, jams_before }
}

spec fn has_good_scan(kept: [Page], page: Page) -> Bool {
  any other in kept { not other.is_spoiled() and other.number() == page.number() }
}

// A sheet that jams often leaves a scan with no number, and then a stop. If `rest` begins like
// that, this returns the number that the scanner went on with.
fn number_after_jam(rest: [Page]) -> Int? {
  [page, next, ..] = rest else return none
  if page.number() is none and next.gap is :stop { try next.number() } else { none }
}

// It's known to have been fed again if the numbers on both sides leave no room for another sheet.
fn is_jam_victim(kept: [Page], rest: [Page], side: Side) -> Bool {
  after = number_after_jam(rest) else return false
  before = (kept.last() else return side is :front and after == 1).number() else return false
  if side is :front { after <= before + side.step } else { after >= before + side.step }
}

fn stops(scanned: [Page]) -> List<Size> {
  var found = List<Size>()
  for at, page in scanned {
    if page.gap is :stop { found.push(at) }
  }

  found
}

// The bottom deed of a stack has no separator between its fronts and its backs. This returns how
// many of its pages are fronts, or none if nothing shows that. It never just splits them in half,
// since that would hide a miscount. `last_gap` comes after the last page.
pub fn find_turn(scanned: [Page], last_gap: Gap) -> Size? {
  var candidates = stops(scanned)
  if last_gap is :stop { candidates.push(scanned.size) }

  // This comes first because odd and even don't tell the sides apart in every deed.
  if candidates is [only] and only * 2 == scanned.size { return only }

  earliest = if scanned.find_last_where(page => has_parity(page, 1)) is some(at) {
    at + 1
  } else {
    0
  }

  latest = scanned.find_where(page => has_parity(page, 0)) else scanned.size

  // `1 2` and then a stop may be two fronts, whose backs were missed.
  numbers = scanned.filter_map(page => page.number())
  may_be_fronts = candidates is [only]
    and numbers.is_sorted()
    and (only == scanned.size or (only == latest + 1 and may_be_short_and_one_sided(scanned, only)))
  if earliest == latest {
    return if may_be_fronts and earliest < scanned.size { none } else { earliest }
  }

  if earliest < latest { candidates.retain(at => earliest <= at <= latest) }
  if candidates is [only] { only } else { none }
}

// As in `1 3 4`, a stop and an unnumbered side, where taking 4 for a back would hide that page 2 is
// missing.
fn may_be_short_and_one_sided(scanned: [Page], stop: Size) -> Bool {
  numbers = scanned[..stop].filter_map(page => page.number())
  (numbers.last() else 0) > numbers.size and scanned[stop..].all(page => page.number() is none)
}

fn has_parity(page: Page, remainder: Int) -> Bool {
  page.number() is some(number) and number % 2 == remainder
}

// Counts the pages of each stretch in which no sheet can have been fed twice: the scanner didn't
// stop, and the printed numbers didn't turn back. So a deed has at least that many sheets.
pub fn run_sizes(scanned: [Page], side: Side) -> List<Size> {
  var sizes = List<Size>(), size = 0, latest: Int? = none
  for page in scanned {
    turns_back = latest is some(before)
      and page.number() is some(number)
      and (number - before) * side.step <= 0
    if size > 0 and (page.gap is :stop or turns_back) {
      sizes.push(size)
      size = 0
      latest = none
    }

    size += 1
    if page.number() is some(number) { latest = number }
  }

  if size > 0 { sizes.push(size) }
  sizes
}

// Where the numbers turn back and then repeat, other than as a second feed straight after a stop.
// That suggests that another deed begins there, and that its separator was forgotten.
pub fn number_restarts(scanned: [Page], side: Side) -> List<Size> {
  claim if has_no_repeat(scanned) { result.is_empty() }

  var found = List<Size>(), seen = Set<Int>(), may_be_refeed = false
  var latest: Int? = none, turned_back: Size? = none
  for at, page in scanned {
    invariant every number in seen {
      any earlier in 0..at { scanned[earlier].number() == number }
    }

    if page.gap is :stop { may_be_refeed = true }
    number = page.number() else continue
    if may_be_refeed and seen.has(number) { continue }
    may_be_refeed = false
    if latest is some(before) and (number - before) * side.step <= 0 {
      turned_back = turned_back else at
    }

    if seen.has(number) {
      found.push(turned_back.take() else at)
      seen.clear()
    }

    seen.add(number)
    latest = number
  }

  found
}

pub spec fn has_no_repeat(scanned: [Page]) -> Bool {
  every later in 0..scanned.size {
    every earlier in 0..later {
      scanned[later].number() is none or scanned[earlier].number() != scanned[later].number()
    }
  }
}

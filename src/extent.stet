// What printed numbers say about how long a deed is, wherever their pages end up.
import ./companion { PageCount }
import ./pages { Page }
import ./passes { Side }

// Those of the pages beside a deed's separator that are taken to be the deed's. `is_mixed` says
// that another deed's are known to be among them, as its separator was missed.
pub fn own_pages(scanned: [Page], side: Side, is_mixed: Bool = false) -> List<Page> {
  if is_mixed {
    return leading_run(if side is :front { scanned } else { scanned.reversed() })
  }

  restarts = passes.restarts(scanned, side)
  match side {
    :front => scanned[..restarts.first() else scanned.size]
    :back => scanned[(restarts.last() else 0)..]
  }
}

// The pages at the start whose numbers rise as those on one side of a deed's sheets do.
fn leading_run(outward: [Page]) -> List<Page> {
  var run = List<Page>()
  for page in outward {
    number = page.number() else break
    if run.last()?.number() is some(before) and (number <= before or (number - before) % 2 == 1) {
      break
    }

    run.push(page)
  }

  run
}

// The highest page number that the two passes tell of. They're in the order that they were scanned.
pub fn of_passes(fronts: [Page], backs: [Page]) -> PageCount {
  own_fronts = own_pages(fronts, :front)
  own_backs = own_pages(backs, :back)
  own = own_fronts + own_backs
  top = own.map(page => page.number() else 0).max() else 0
  if not looks_misread(top, own_fronts, own_backs) { return of_pages(own) }

  var highest: PageCount = 0
  for page in own {
    printed = page.printed() else continue
    highest = max(highest, printed.total else 0)
    if printed.number != top { highest = max(highest, printed.number) }
  }

  highest
}

// The highest page number that any of these tells of.
pub fn of_pages(own: [Page]) -> PageCount { own.map(page => page.least_pages()).max() else 0 }

// Whether the highest number is on just one page, and doesn't belong there. Where the backs have no
// numbers, a front may well have an even one.
fn looks_misread(top: Int, fronts: [Page], backs: [Page]) -> Bool {
  if (fronts + backs).count(page => page.number() == top) != 1 { return false }
  back_numbers = backs.filter_map(page => page.number())
  if back_numbers.has(top) { return top % 2 == 1 or back_numbers.first() != top }
  last_front = fronts.filter_map(page => page.number()).last()
  last_front != top or (top % 2 == 0 and not back_numbers.is_empty())
}

// What printed numbers say about how long a deed is, wherever their pages end up.
import ./companion { PageCount }
import ./pages { Page }
import ./passes

// The highest page number that the two passes tell of. They're in the order that they were scanned.
pub fn of_passes(fronts: [Page], backs: [Page]) -> PageCount {
  own_fronts = fronts[..passes.restarts(fronts, :front).first() else fronts.size]
  own_backs = backs[(passes.restarts(backs, :back).last() else 0)..]
  own = own_fronts + own_backs
  top = own.map(page => page.number() else 0).max() else 0
  if not looks_misread(top, own_fronts, own_backs) { return of_pages(own) }

  var highest: PageCount = 0
  for page in own {
    printed = page.printed() else continue
    highest = max(highest, printed.total else 0)
    if printed.number != top { highest = max(highest, printed.number) }
  }

  highest
}

// The highest page number that any of these tells of.
pub fn of_pages(own: [Page]) -> PageCount { own.map(page => page.least_pages()).max() else 0 }

// Whether the highest number is on just one page, and doesn't belong there. Where the backs have no
// numbers, a front may well have an even one.
fn looks_misread(top: Int, fronts: [Page], backs: [Page]) -> Bool {
  if (fronts + backs).count(page => page.number() == top) != 1 { return false }
  back_numbers = backs.filter_map(page => page.number())
  if back_numbers.has(top) { return top % 2 == 1 or back_numbers.first() != top }
  last_front = fronts.filter_map(page => page.number()).last()
  last_front != top or (top % 2 == 0 and not back_numbers.is_empty())
}

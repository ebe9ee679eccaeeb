// What printed numbers say about how long a deed is, wherever their pages end up.
import ./companion { PageCount }
import ./pages { Page }
import ./passes { Side }

// Those of the pages beside a deed's separator that are taken to be the deed's. `is_mixed` says
// that another deed's are known to be among them, as its separator was missed.
pub fn own_pages(scanned: [Page], side: Side, is_mixed: Bool = false) -> List<Page> {
  // With no sign of another deed, they all are.
  claim if not is_mixed and passes.has_no_repeat(scanned) { result == scanned }

  if is_mixed {
    return leading_run(if side is :front { scanned } else { scanned.reversed() })
  }

  restarts = passes.number_restarts(scanned, side)
  match side {
    :front => scanned[..restarts.first() else scanned.size]
    :back => scanned[(restarts.last() else 0)..]
  }
}

// The pages at the start whose numbers rise as those on one side of a deed's sheets do.
fn leading_run(outward: [Page]) -> List<Page> {
  var run = List<Page>()
  for page in outward {
    number = page.number() else break
    if run.last()?.number() is some(before) and (number <= before or (number - before) % 2 == 1) {
      break
    }

    run.push(page)
  }

  run
}

// Every total on these passes is within `highest`, and so is every number, apart from a misread.
pub spec fn covers(highest: Int, fronts: [Page], backs: [Page]) -> Bool {
  every page in fronts + backs {
    if page.label is :numbered(printed) {
      (printed.total else 0) <= highest
        and (printed.number <= highest or may_be_misread(printed.number, fronts, backs))
    }
  }
}

// No other page has as high a number, and it's on the wrong side of its sheet or out of order.
spec fn may_be_misread(number: Int, fronts: [Page], backs: [Page]) -> Bool {
  both = fronts + backs
  both.count(page => page.number() == number) == 1
    and (every page in both { (page.number() else 0) <= number })
    and stands_out(number, fronts, backs)
}

spec fn stands_out(number: Int, fronts: [Page], backs: [Page]) -> Bool {
  on_front = any at, front in fronts {
    front.number() == number
      and (number % 2 == 0 or any later in fronts[at + 1..] { later.number() is not none })
  }

  on_back = any at, back in backs {
    back.number() == number
      and (number % 2 == 1 or any earlier in backs[..at] { earlier.number() is not none })
  }

  on_front or on_back
}

// The highest page number that a deed's own pages tell of. Each pass is in the order of scanning.
pub fn of_passes(fronts: [Page], backs: [Page]) -> PageCount {
  claim covers(result, fronts, backs)

  both = fronts + backs
  top = both.map(page => page.number() else 0).max() else 0
  is_misread = both.count(page => page.number() == top) == 1 and is_out_of_place(top, fronts, backs)

  // This is the only number that's left out, and the claim allows for it.
  prove if is_misread { may_be_misread(top, fronts, backs) }

  var highest: PageCount = 0
  for at, page in both {
    invariant every done in both[..at] {
      if done.label is :numbered(printed) {
        (printed.total else 0) <= highest
          and (printed.number <= highest or (is_misread and printed.number == top))
      }
    }

    printed = page.printed() else continue
    highest = max(highest, printed.total else 0)
    if not is_misread or printed.number != top { highest = max(highest, printed.number) }
  }

  highest
}

// The highest page number that any of these tells of.
pub fn of_pages(own: [Page]) -> PageCount {
  claim every page in own {
    if page.label is :numbered(printed) {
      printed.number <= result and (printed.total else 0) <= result
    }
  }

  own.map(page => page.least_pages()).max() else 0
}

// The highest number belongs on the last front or the first back. Where the backs have no numbers,
// a front may well have an even one.
fn is_out_of_place(top: Int, fronts: [Page], backs: [Page]) -> Bool {
  claim if result { stands_out(top, fronts, backs) }

  if fronts.find_where(page => page.number() == top) is some(at) {
    return has_numbers(fronts[at + 1..]) or (top % 2 == 0 and has_numbers(backs))
  }

  at = backs.find_where(page => page.number() == top) else return false
  top % 2 == 1 or has_numbers(backs[..at])
}

fn has_numbers(pass: [Page]) -> Bool { pass.any(page => page.number() is not none) }

// The rest is about a deed's placed pages. `slots` has each sheet's front and then its back, and
// `highest_page` is the highest that any scan told of.

// If the deed has numbers, they leave out no page that was told of.
pub spec fn has_every_number(slots: [Page?], highest_page: Int) -> Bool {
  every slot in slots {
    if slot is some(page) and page.label is :numbered(printed) {
      has_pages_up_to(slots, max(max(printed.number, printed.total else 0), highest_page))
    }
  }
}

pub spec fn has_pages_up_to(slots: [Page?], last: Int) -> Bool {
  every number in 1..=last {
    any slot in slots { slot?.number() == number }
  }
}

pub fn runs_up_to(slots: [Page?], last: PageCount) -> Bool {
  claim result == has_pages_up_to(slots, last)

  var numbers = Set<Int>()
  for at, slot in slots {
    invariant every number: Int {
      numbers.has(number) == any done in slots[..at] { done?.number() == number }
    }

    if slot?.number() is some(number) { numbers.add(number) }
  }

  for number in 1..last + 1 {
    if not numbers.has(number) { return false }
  }

  true
}

// A placed page can tell of more than `highest_page`, if its number was taken for a misread.
pub fn last_page(slots: [Page?], highest_page: PageCount) -> PageCount {
  claim highest_page <= result and every slot in slots { (slot?.least_pages() else 0) <= result }
  claim result == highest_page or any slot in slots { slot?.least_pages() == result }

  max(highest_page, slots.map(slot => slot?.least_pages() else 0).max() else 0)
}

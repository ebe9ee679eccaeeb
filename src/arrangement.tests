import ./helpers { scanned, shown }

// The scans are numbered from 0, and the last two have been replaced.
fn arranged(lines: Str) -> Text {
  all = scanned("_.0 _.1 _.2 _.3 ?.4 _.5 _.6")
  sorted = arrange(layout.parse("deed: A\n{lines}"), all[..5], all[5..])
  sides = sorted.slots.map(slot => copy (slot?.name() else "-")).join(" ")
  "{sides} | {shown(sorted.unused)} | {shown(sorted.replaced)}".replace("_.", "")
}

test "both lists run from the top sheet" {
  expect arranged("fronts: 0 ? 1\nbacks: 3 2 ?\nunused: 4") == "0 3 - 2 1 - | ?.4 | 5 6"
}

test "a span has the placed and unused scans in it, upwards or downwards" {
  expect arranged("fronts: 0-1\nbacks: 3-2\nunused: 4-999999999999") == "0 3 1 2 | ?.4 | 5 6"
  expect arranged("fronts: 1-1 5-6\nbacks: 0\nunused: 9-2") == "1 0 | 2 3 ?.4 | 5 6"
}

test "a replaced scan comes back if it's named" {
  expect arranged("fronts: 5\nbacks: 0\nunused: 1-4") == "5 0 | 1 2 3 ?.4 | 6"
  expect arranged("fronts: 1\nbacks: 0\nunused: 2-4 6") == "1 0 | 2 3 ?.4 6 | 5"
}

test "each placed or unused scan is named once, and the sheets are whole" {
  expect arranged(each("unused: 0-4", "fronts:\nbacks: 7-9\nunused: 0-4")) fails Fault.no_sheet
  expect arranged("fronts: 0-2\nbacks: 3 ?\nunused: 4") fails Fault.counts_differ(3, 2)
  expect arranged("fronts: 0-1\nbacks: 2-3\nunused: 4 1") fails Fault.named_twice(1)
  expect arranged("fronts: 5\nbacks: 5\nunused: 0-4") fails Fault.named_twice(5)
  expect arranged("fronts: 0-1\nbacks: 2-3\nunused: 4 7") fails Fault.not_shown(7)
  expect arranged("fronts: 0-1\nbacks: 2-3") fails Fault.left_out(4)
  expect arranged("fronts: 0-1\nbacks: 3-4\nunused: 2") fails Fault.spoiled(4)
}

fn check(placed: Str, others: Str = "", highest_page: PageCount = 0) {
  slots: List<Page?> = scanned(placed).map(page => some(page))
  check_numbers(slots, highest_page, scanned("{placed} {others}"))
}

test "the placed pages' numbers have to fit, and their totals to agree" {
  check("1/4 2 _ 4/4")
  expect check("1/3 2 3/4 _") fails Fault.totals_differ(0, 2)
  expect check("1 2 4 3") fails Fault.out_of_place(2)
  expect check("1 2", "_ 1/3!", 3) fails Fault.no_room_for(3, 3)
  expect check("1 2", "", 3) fails Fault.no_room_for(3, none)
}

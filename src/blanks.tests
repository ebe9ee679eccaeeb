import ./helpers { FakeOffice, office_after }

// The numbers of the scans that deed A's folder shows, and then of those that are left out. In
// `A 1 3 | 4 2 A'` the scans are 2, 4, 6 and 8.
fn FakeOffice.parted(self) -> Text {
  parted = part_sides(@record())
  kept = parted.kept.map(slot => if slot is some(page) { "{page.serial()}" } else { "?" })
  (kept + ["/"] + parted.left_out.map(page => "{page.serial()}")).join(" ")
}

test "a published deed leaves out its blank sides, whether fronts or backs" {
  expect office_after(["A {each("1 2", "1/2 2/2", "_ _")} | _- _- A'"]).parted() == "2 4 / 8 6"
  expect office_after(["A _- _ | _- _ A'"]).parted() == "8 4 / 2 6"
  expect office_after(["A _- 2/3 | 3/3 1/3 A'"]).parted() == "8 4 6 / 2"
  expect office_after(["A {each("1 3 | _- 2", "1/3 3/3 | _- 2/3")} A'"]).parted() == "2 8 4 / 6"
}

test "every side stays if none is blank, if all are, or if the deed is held" {
  expect office_after(["A 1 2 | _ _ A'"]).parted() == "2 8 4 6 /"
  expect office_after(["A {each("_- _-", "1- 2-")} | _- _- A'"]).parted() == "2 8 4 6 /"
  expect office_after(["A 1 3 | _- 2! A'"]).parted() == "2 ? 4 6 /"
}

test "a blank side stays if the deed's numbers count it as a page" {
  expect office_after(["A 1 2- | _- _- A'"]).parted() == "2 4 / 8 6"
  expect office_after(["A {each("1 3 | 4 2-", "1 3 | 4 _-", "1/4 3/4 | _- 2/4")} A'"]).parted()
    == "2 8 4 6 /"
  expect office_after(["A 1 _- 5 | _- 4 2 A'"]).parted() == "2 12 4 10 6 / 8"
}

test "a blank side stays as a page that only a set-aside scan has told of" {
  expect office_after(["A 1 3 | 4! 2 A' | A 3 | _- A'"]).parted() == "2 8 14 16 /"
}

test "no number keeps a blank side while the deed's numbers are ignored" {
  expect office_after(["A:unnumbered 1 3- | 4 _- A'"]).parted() == "2 6 / 8 4"
  expect office_after(["A 1 3- | 4 _- A'", "fronts: 2 4; backs: 8 6; numbers: mislead"]).parted()
    == "2 6 / 8 4"
}

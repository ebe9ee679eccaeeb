import ./helpers { finished_by, scanned, shown }

// Scans each of these between deed A's separators. One may begin with a front of its own. Returns
// the pages that the deed had no place for, too.
fn scan_trips(trips: [Str]) -> (Deed, Text) {
  var deed = Deed("A"), strays = List<Page>()
  stacks = trips.map(trip => "{if trip.starts_with("A") { "" } else { "A" }} {trip} A'")
  for finished in finished_by(stacks.join(" ")) {
    for trip in finished.trips { strays.append(deed.add(trip)) }
  }

  (deed, shown(strays))
}

fn deed_after(trips: [Str]) -> Deed { scan_trips(trips).0 }

// A hole is shown as "-".
fn Deed.sides(self) -> Text { @slots.map(slot => copy (slot?.name() else "-")).join(" ") }

fn sides_after(trips: [Str]) -> Text { deed_after(trips).sides() }

test "fronts are interleaved with the reversed backs" {
  expect sides_after(["1 3 5 | _ 4 2"]) == "1 2 3 4 5 _"
  expect sides_after(["_.a _.c | _.d _.b"]) == "_.a _.b _.c _.d"
  expect deed_after(["1 | 2"]).is_complete()
}

test "numbers may skip a cover sheet or unnumbered backs, if none is missing" {
  expect sides_after(["_.a 1 | 2 _.b"]) == "_.a _.b 1 2"
  expect sides_after(["1 2 3 | _.c _.b _.a"]) == "1 _.a 2 _.b 3 _.c"
  expect not deed_after([each("1 2 4 | _ _ _", "1/3 2/3 | _ _")]).is_complete()
}

test "when the counts differ, only printed numbers place a page" {
  deed = deed_after(["1 3 5 7 | _ 6 2"])
  expect deed.sides() == "1 2 3 - 5 6 7 -" and deed.wanted_sheets() == [1, 3]
  expect shown(deed.set_aside) == "_" and deed.trouble == :counts_differ
  expect sides_after(["_ _ _ | _ _"]) == "- - - - - -"
}

test "equal counts don't hide a missing page" {
  expect sides_after(["1 5 | 4 2"]) == "1 2 - 4 5 -"
  expect sides_after(["1 5 | _ 2"]) == "1 2 - - 5 -"
  expect sides_after(["3 | 4"]) == "- - 3 4"
  expect sides_after(["1/3 | 2/3"]) == "1/3 2/3 - -"
}

test "if a sheet is missing from both passes, it may not be the same sheet" {
  expect sides_after(["1/3 | _"]) == "1/3 - - -"
  expect sides_after(["1/3 | _", "1/3 | _"]) == "1/3 - - -"
  expect sides_after(["1 3 5 | 2", "3 | _"]) == "1 2 3 - 5 -"
  expect sides_after(["1 | 2", "3/5 | _"]) == "1 2 - - - -"
  expect sides_after(["1/3 | _", "1/3 3/3 | _ 2/3"]) == "1/3 2/3 3/3 _"
}

test "files that the counter shows were lost hold the deed" {
  expect sides_after(["1 ~ 5 | 6 4 2"]) == "1 2 - 4 5 6"
  expect not deed_after([each("1 3 ~ 4 2", "_ ~ _ | _ ~ _")]).is_complete()
}

test "a jam is mended by feeding the sheet again" {
  deed = deed_after(["1 3 | 3.new 5 | 6 ? | 4 2"])
  expect deed.sides() == "1 2 3.new 4 5 6" and shown(deed.replaced) == "3 ?"
}

test "unnumbered pages aren't paired if both passes may have fed a sheet twice" {
  deed = deed_after(["1 _ | _ 7 | 8 _ | _ 2"])
  expect deed.sides() == "1 2 - - - - 7 8" and deed.trouble == :jammed_twice
  expect deed_after(["1 3 5 | 6 | _ 2"]).is_complete()
}

test "a spoiled or misread page leaves a hole" {
  expect sides_after(["_.a ? | _.d _.b"]) == "_.a _.b - _.d"
  expect sides_after(["1 3! | 4 2"]) == "1 2 - 4"
  expect sides_after(["1 8 5 | 6 4 2"]) == "1 2 - 4 5 6"
}

test "if the holes wouldn't say what's missing, nothing is placed" {
  expect sides_after([each("1 9 5 | 6 4 2", "1 _ 3 | 4 2")]) == "- - - - - -"
  expect sides_after(["1 3 1 3 | 4 2 4 2"]) == "- - - -"
}

test "a deed with no pages isn't complete" { expect not deed_after([""]).is_complete() }

test "rescanned sheets fill the holes, by a number on either side" {
  deed = deed_after(["1 3 5 7 | _ 6 2", "7.new 3.new | 4 _.new"])
  expect deed.sides() == "1 2 3.new 4 5 6 7.new _.new"
  expect shown(deed.replaced) == "7 3 _" and deed.set_aside.is_empty()
  expect sides_after(["1 3 | 2", "| 4"]) == "1 2 3 4"
}

test "a rescan goes over a page of a complete deed, unless it's spoiled itself" {
  expect sides_after(["1 3 | 4 2", "3.new | 4.new"]) == "1 2 3.new 4.new"
  (deed, strays) = scan_trips(["1 3 | 4 2", "3! | 4.new"])
  expect deed.sides() == "1 2 3 4.new" and strays == "3!"
  expect sides_after(["1 3 | 4 2", "1.new 3! | 4.new 2.new"]) == "1.new 2.new 3 4.new"
}

test "a spoiled rescan leaves the good scans where they are" {
  (deed, strays) = scan_trips(["1 2 | _.b _.a", "1.new ? | _.y _.x"])
  expect deed.sides() == "1.new _.x 2 _.b" and strays == "? _.y"
  expect sides_after(["_.a 1 | 2 _.b", "_.x ? | ? _.y"]) == "_.a _.b 1 2"
  expect sides_after(["1 ? | _.b _.a", each("2! | _", "2 | ?")]) == "1 _.a - _.b"
  expect sides_after(["1 2 ? | _ _ _", "3! | _.new"]) == "1 _ 2 _ - _"
}

test "an unnumbered scan doesn't take the place of a numbered one" {
  (deed, strays) = scan_trips(["1 3 | 4 2", "_ | 4.new"])
  expect deed.sides() == "1 2 3 4" and strays == "_ 4.new"
  expect sides_after(["1 2 | _.b _.a", "1.new _ | _ _"]).ends_with(" 2 _.b")
  expect sides_after(["1 2 | _.b _.a", "_ 1 | 2 _"]) == "1 _.a 2 _.b"
}

test "an unnumbered sheet is placed only if it's just what was asked for" {
  first = "_.a ? _.e | _.f _.d _.b"
  expect sides_after([first, "_.c | _.new"]) == "_.a _.b _.c _.new _.e _.f"
  expect sides_after([first, "_ _ | _ _"]) == "_.a _.b - _.d _.e _.f"
  (deed, strays) = scan_trips([each("1 | 2", "_.a _.c | _.d _.b"), "_.x | _.y"])
  expect deed.is_complete() and strays == "_.x _.y"
}

test "a part of an unnumbered deed isn't taken for all of it" {
  expect sides_after(["_ _ _ | _ _", "_ _ | _ _"]) == "- - - - - -"
  deed = deed_after(["_ _ | _", "_.a _.c | _.d _.b"])
  expect deed.sides() == "_.a _.b _.c _.d" and shown(deed.replaced) == "_ _ _"
}

test "a rescan's fronts and backs aren't paired if their counts or numbers disagree" {
  expect sides_after(["1 3 5 | 2", "3.new 5.new | _"]) == "1 2 3.new - 5.new -"
  expect sides_after(["1 3 5 7 | 2", "3.new 7.new | _ 6"]) == "1 2 3 - 5 - 7 -"
}

test "a misread number doesn't put a rescan over another sheet's page" {
  expect sides_after(["1 3 5 | 6 4 2", "3.misread | 6.new"]) == "1 2 3 4 5 6"
  expect sides_after(["1 3 5 | _ 4 2", "3.misread | _.new"]) == "1 2 3 4 5 _"
  expect sides_after(["1 3 5 | 6 2", "5.misread | 4"]) == "1 2 3 - 5 6"
  expect sides_after(["1 2 ? | _ _ _", "1.misread | _.new"]) == "1 _ 2 _ - _"
  expect sides_after(["1 | _", "3.misread | _.new"]) == "1 _ - -"
  expect sides_after(["1 | _ _ _", "5.misread 3 | _ _"]) == "1 - - - - -"
}

test "a rescan with a number in it twice isn't used" {
  expect scan_trips(["1 3 | 4 2", "3.x 3.y | 4.y 4.x"]).1 == "3.x 3.y 4.x 4.y"
}

test "a rescan that shows more sheets makes a complete deed incomplete" {
  expect sides_after(["1 | 2", "5 | 6"]) == "1 2 - - 5 6"
  expect sides_after(["_ | _", "_ _ | _"]) == "- - - -"
  expect sides_after(["1 2 | _ _", "4 | _"]) == "- - - -"
}

test "in a deed with unnumbered backs, a rescan goes over the page with its number" {
  expect sides_after(["1 2 3 | _ _ _", "2.new | _.new"]) == "1 _ 2.new _.new 3 _"
}

test "a number or total counts even if its page is replaced, spoiled or set aside" {
  expect sides_after(["1/8 | 1 3 | 4 2"]) == "1 2 3 4 - - - -"
  for first in ["1/8! 3 | 4 2", "5 1 | 2 6", "1/6 9 3 | 4 2", "1 2 5 | _ _", "1 1 | 6 4 2"] {
    deed = deed_after([first, "1 3 | 4 2"])
    expect not deed.is_complete() and deed.sheet_count() >= 3
  }
}

test "in a deed with unnumbered backs, every number that was told of has to be there" {
  for trips in [["1/3 2/3 | _ _", "1 2 | _ _"], ["1 2 | _ _", "2/3 | _"], ["1 2 | _ _", "3! | _"]] {
    expect sides_after(trips) == "- - - -"
    expect sides_after(trips[..] + ["1 2 3 | _ _ _"]) == "1 _ 2 _ 3 _"
  }

  expect not deed_after(["1 2 4 | _ _ _", "1 2 3 | _ _ _"]).is_complete()
}

test "a lone number that's out of order or on the wrong side isn't held against a deed" {
  first = each("1 9 5 | 6 4 2", "1 3 8 | 6 4 2", "1 3 5 | 6 8 2", "1 3 5 | 9 4 2")
  expect sides_after([first, "1 3 5 | 6 4 2"]) == "1 2 3 4 5 6"
}

test "the numbers of a deed whose separator was forgotten aren't held against the one above" {
  expect sides_after(["1 3 | 4 2", "3 1/8 3/8 | 4/8 2/8 4"]) == "1 2 3 4"
}

test "a separator can ask for a deed to be taken afresh" {
  expect sides_after(["1 9 | 4 2", "1 3 | 4 2"]) == "1 2 3 4 - - - - 9 -"
  deed = deed_after(["1 9 | 4 2", "A:afresh 1.new 3 | 4.new 2.new"])
  expect deed.sides() == "1.new 2.new 3 4.new" and deed.replaced.size == 4
  expect sides_after(["101 | 102", "A:unnumbered 101 | 102"]) == "101 102"
}

test "a separator's jammed scan isn't counted as one of the deed's sheets" {
  expect sides_after(["1 | 2 _ |"]) == "- -"
}

test "if a sheet that was asked for doesn't fit the numbering, the whole deed is asked for" {
  expect sides_after(["1 ? | _ _", "2 | _"]) == "- - - -"
}

test "a jammed scan doesn't stand in for a sheet that was missed" {
  expect sides_after(["_ | 3 | 4 2"]) == "- 2 3 4"
  expect sides_after(["1 3 | 4 _ |"]) == "1 - 3 4"
}

test "neither a torn scan nor an unnumbered second feed stands in for a sheet that was missed" {
  expect sides_after(["1 3 5 | _ 4 | _ 4"]) == "1 - 3 4 5 -"
  expect sides_after(["1 3 5 | 6 ? | _"]) == "1 - 3 - 5 6"
}

test "a separator that jams twice isn't counted as a sheet" {
  first = "1 3 5 | 6 4 2 {each("?", "_")} | {each("?", "_")} |"
  expect deed_after([first]).sheet_count() == 3
  expect sides_after([first, "1 3 5 | 6 4 2"]) == "1 2 3 4 5 6"
}

test "the sheets of a deed whose separator was forgotten aren't counted as the one above's" {
  expect sides_after(["1 1 3 5 | 6 4 2 2", "1 | 2"]) == "1 2"
}

test "the sheets under one that can't be read on either side may be another deed's" {
  expect sides_after(["_.a ? _.c | _.d ? _.b", "_.a | _.b"]) == "- - - - - -"
  expect sides_after(["1 ? 5 | 6 ? 2", "3 | 4"]) == "1 2 3 4 5 6"
}

test "a cover sheet isn't overwritten by the pages that were missing behind it" {
  expect sides_after(["_.a ? | ? _.b", "1 | 2"]) == "- - - -"
  expect sides_after(["_.a ? | ? _.b", "1 | ?"]) == "_.a _.b - -"
}

test "a one-sided deed needs every number up to its total, however it's put together" {
  for (trips, sides) in [
    ("1/3 3/3 | _ _", "1/3 - 3/3 -"),
    ("1/2 _ | _ _", "1/2 - _ -"),
    ("1 _ 5 | _ _ _", "1 - _ - 5 -"),
    ("1/3 3/3! | _ _", "1/3 - - -"),
    ("1 3 ? | _ _ _", "1 - 3 - - -"),
    ("1 3 | _ ?, 1 | _", "1 - 3 -"),
    ("1 ? | _ _, 3 | _", "1 - 3 -"),
    ("1 | _, 1/2 | _", "1/2 -"),
    ("1 | _, 2 | _", "1 -"),
    ("1/3 3/3 | _ _, _ _ | _ _", "1/3 - 3/3 -"),
  ] {
    expect sides_after(trips.split(',').map(trip => trip.trim())) == sides
  }
}

test "a number on one back makes a deed two-sided, and a back that wasn't read may have one" {
  expect sides_after(["1 3 5 | _ 4 _"]) == "1 _ 3 4 5 _"
  expect sides_after(["1 3 | _ ?"]) == "1 - 3 _"
  expect sides_after(["1 3 | _ ?", "1 | 2"]) == "1 2 3 _"
  expect sides_after(["1 3 | _ _", "A:unnumbered 1 3 | _ _"]) == "1 _ 3 _"
}

test "a one-sided deed that an earlier version published short stays so until it's scanned again" {
  short = Deed { code: "A", slots: scanned("1/3 _ 3/3 _").map(page => some(page)), highest_page: 3 }
  var deed = json.decode_saved<Deed>(json.encode(short))
  expect deed.is_complete()

  doubt = stack.Doubt { pages: [], own: [], least_sheets: 0, cause: :no_backs }
  _ = deed.add(Trip { code: "A", mode: :usual, separators: [], sides: :doubtful(doubt) })
  expect deed.wanted_sheets() == [0, 1]
}

test "nothing is placed from a rescan that has another deed's total anywhere in it" {
  wrong = each(
    "3/4 | 4/4",
    "3/6 | 4/4",
    "3/4! | 4/6",
    "3/4 | 3/6 | 4/6",
    "3/4 | _ | 4/4",
    "3/4 _ _ 4/4",
    "1/4 2/4 3/4 4/4 | _ _ _ _",
  )

  first = "1/6 3/6 5/6 | 6/6 2/6"
  held = deed_after([first, wrong])
  expect held.sides() == "1/6 2/6 3/6 - 5/6 6/6" and held.trouble == :numbers_disagree
  expect held.replaced.is_empty() and held.refused.size == scanned(wrong).size

  (deed, strays) = scan_trips([first, wrong, "3/6.new | 4/6.new"])
  expect deed.is_complete() and shown(deed.replaced) == "3/6" and strays == shown(scanned(wrong))
}

test "a rescan with no total, or with one that a placed page has, is placed" {
  expect sides_after(["1/4 3/4 | 4/4 2/4", "3 | 4"]) == "1/4 2/4 3 4"
  expect sides_after(["1 3 | 4 2", "1/2 | 2/2"]) == "1/2 2/2 3 4"
  expect sides_after(["1/2 3/4 | 4/4 2/2", "1/4 | 2/4"]) == "1/4 2/4 3/4 4/4"
}

test "a higher total holds the deed, though its pages are refused" {
  trips = ["1/4 3/4 | 4/4 2/4", "3/6 | 4/6", "5/6 | 6/6"]
  expect sides_after(trips[..each(2, 3)]) == "1/4 2/4 3/4 4/4 - -"

  // Only a sound rescan of all of it takes their place.
  expect sides_after(trips[..] + ["1/6 ? 5/6 | 6/6 4/6 2/6"]) == "1/4 2/4 3/4 4/4 - -"
  (deed, strays) = scan_trips(trips[..] + ["1/6 3/6 5/6 | 6/6 4/6 2/6"])
  expect deed.sides() == "1/6 2/6 3/6 4/6 5/6 6/6" and strays == "3/6 4/6 5/6 6/6"
}

test "a rescan of the whole deed is placed if it has more sheets, whatever its total" {
  first = "1/3 3/3 | _ 2/3"
  expect sides_after([first, "1/6 3/6 5/6 | 6/6 4/6 2/6"]) == "1/6 2/6 3/6 4/6 5/6 6/6"
  expect sides_after([first, "1/6 ? 5/6 | 6/6 4/6 2/6"]) == "1/6 2/6 - 4/6 5/6 6/6"
  expect sides_after([first, "1/4 3/4 | 4/4 2/4"]) == "1/3 2/3 3/3 _"
  expect sides_after(["1/2 2/2 | _ _", "1/3 2/3 3/3 | _ _ _"]) == "1/3 _ 2/3 _ 3/3 _"
}

test "a mark that counts starts afresh whatever the total, and what was refused is still a stray" {
  (deed, strays) = scan_trips(["1/4 3/4 | 2/4", "1/2.x | 2/2.x", "A:afresh 1/2 | 2/2"])
  expect deed.sides() == "1/2 2/2" and strays.ends_with("1/2.x 2/2.x")
}

test "a one-sided deed that's held for a gap still knows its total" {
  expect sides_after(["1/3 3/3 | _ _", "1/2 | 2/2"]) == "1/3 - 3/3 -"
}

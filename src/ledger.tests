import ./helpers { FakeOffice, Word, delivered, office_after }

test "a miscount holds one deed, and its rescan releases it" {
  first = "A 1 3 B _ | _ B' 2 A'"
  expect office_after([first]).published() == ["B"] and office_after([first]).ledger.held.has("A")
  expect office_after(["{first} | A 3 | 4 A'"]).published() == ["A", "B"]
}

test "fronts wait for their backs" {
  office = office_after(["A 1 B 1 | 2 B' 2"])
  expect office.published() == ["B"] and office.ledger.waiting_files().size == 6
}

test "a deed's numbers are remembered when a side of a separator is missed" {
  first = each(
    "A 1/8 5/8 | 6/8 2/8",
    "A 1 3 | 8 4 2",
    "1 3 | 8 4 2 A'",
    "A 1 _ _ 8 _ _ A'",
    "A 1 | 3 7 B 1 | 2 2 A'",
    "A 1 1 | 2 B' 8 _ 2 A'",
    "B 1 A 1 | 3 7 | 4 2 2 B'",
    "A 1 B 1 | 2 B' 8 _",
  )

  office = office_after(["{first} | A 1 3 | 4 2 A'"])
  expect office.ledger.held.get("A")?.wanted_sheets() == [2, 3]
}

test "a missed or repeated separator doesn't give a deed its neighbor's numbers" {
  first = each(
    "A 1 1/8 3/8 | 4/8 2/8 B' 2 A'",
    "A 1 B 1/8 3/8 | 4/8 2/8 2 A'",
    "B 1/8 3/8 A 1 | 2 4/8 2/8 B'",
    "B 1/8 3/8 _ | _ A' 4/8 2/8 B'",
    "A _ | 1/8 C 1 | 2 C' 2/8 B' _",
    "B 1/8 3/8 A | 3/8 A 1 | 2 A' 4/8 2/8 B'",
    "B 1/8 3/8 A _ | _ A' 4/8 | A' 4/8 2/8 B'",
    "A:unnumbered 101 | 102",
  )

  expect office_after(["{first} | A _ | _ A'"]).published().has("A")
}

test "a rescan that lacks a separator can still show that a published deed has more sheets" {
  expect office_after(["A 1 | 2 A' | A 3 | 4 | B 1 | 2 B' | C"]).published() == ["B"]
  expect office_after(["A 1 | 2 A' | A 1 1 3 | 4 2 B' 2 A'"]).published() == ["A"]
}

test "the numbers of a deed that's marked unnumbered aren't believed in its rescans" {
  first = "A:unnumbered 101 {each("?", "103")} | 104 102 A'"
  expect office_after(["{first} | A 103 | 104 A'"]).published() == ["A"]
  expect office_after(["{first} | A:afresh 101 | 102 A'"]).published() == []
}

test "a jam next to a separator unsettles a pass, as any other jam does" {
  for stack in ["A _ _ | B 1 | 2 B' _ | _ A'", "A _ ? | B 1 | 2 B' _ _ A'"] {
    expect office_after([stack]).deeds.get("A")?.placed().size == 0
  }
}

test "an unnumbered sheet that stops both passes isn't dropped as two jams" {
  expect office_after(["A 1 | _ | 3 B 1 | 2 B' 4 | _ | 2 A'"]).published() == ["B"]
  expect office_after(["A 1 _ | 3 5 B 1 | 2 B' 6 4 _ | 2 A'"]).published() == ["B"]
  expect office_after(["A 1 _ | 3 5 B 1 | 2 B' 6 _ | 4 2 A'"]).published() == ["A", "B"]
}

test "if a deed turns out shorter than what was scanned for it, those scans are listed" {
  for (words, files) in [
    ("A 1 1 3 | 4 2 2 A' | A 1 | 2 A'", 12),
    ("A _ ? _ | _ ? _ A' | A:afresh _ | _ A'", 10),
    ("A _ _ | _ _ A' | A:afresh _ | _ A'", 8),
    ("A _ _ | _ B 1 | 2 B' _ _ | _ A' | A _ _ | _ _ A'", 0),
  ] {
    office = office_after([words])
    expect office.published().has("A") and office.ledger.strays.size == files
  }
}

test "a slow scanner's lost files hold a deed" {
  var office = FakeOffice {}
  office.receive(delivered("A 1 ~ B 1 | 2 B' ~ 2 A'", per_page: 3s))
  expect office.published() == ["B"]
}

test "what belongs to no deed is a stray" {
  var office = office_after(["? A 1 | 2 A' | A ? | ? A'"])
  thumbs = File { serial: 99, name: "Thumbs.db" }
  office.receive([Arrival { file: thumbs, written: Moment.epoch(), content: :other }])
  expect office.ledger.strays.map(stray => stray.reason)
    == [:outside_any_deed, :unplaced_rescan("A"), :unplaced_rescan("A"), :not_a_page]
}

test "a separator whose companion comes first waits for its image" {
  var files = delivered("A 1 | 2 A'"), office = FakeOffice {}
  swap(edit files[6].file.name, edit files[7].file.name)
  files[7].content = replace(edit files[6].content, files[7].content)
  office.receive(files[..7])
  office.receive(files[7..])
  expect office.published() == ["A"] and office.ledger.waiting_files().is_empty()
}

test "whatever is scanned, each file is in exactly one place" (words: List<Word>, batch: u8) {
  files = delivered(words.map(word => word.text).join(" "))
  var office = FakeOffice {}
  for some_files in files.chunks(Int(batch) + 1) { office.receive(some_files) }
  found = office.ledger.waiting_files()
    + office.ledger.strays.map(stray => stray.file)
    + office.deeds.values().flat_map(known => pages.files_of(known.all_pages()))
  expect found.sorted_by(file => file.serial) == files.map(arrival => arrival.file)
}

test "it makes no difference how often the watcher looks" (words: List<Word>, batch: u8) {
  text = words.map(word => word.text).join(" ")
  var office = FakeOffice {}
  for some_files in delivered(text).chunks(Int(batch) + 1) { office.receive(some_files) }
  expect office.deeds == office_after([text]).deeds
}

test "a one-sided deed whose sheets stuck together is asked for in full" {
  office = office_after([each("A 1/3 3/3 | _ _ A'", "A 1 3 | _ _ A'", "A 1/2 | _ A'")])
  expect office.published() == []
  expect office.listed().contains("A: scan all of it")
}

test "rescanning a sheet under the deed's marked separator doesn't cut a published deed short" {
  office = office_after([
    "A:unnumbered 101 103 105 B:afresh 1 3 | 4 2 B' 106 104 102 A'"
      + " | A:unnumbered 103 B:afresh {each("1 | 2", "3 | 4")} B' 104 A'",
  ])

  expect office.published() == ["A", "B"] and office.ledger.strays.size == 4
  expect office.deeds.get("A")?.sheet_count() == 3 and office.deeds.get("B")?.sheet_count() == 2
}

test "a first mark, a different mark and any mark on a held deed start it afresh" {
  words = each(
    "A 1 3 | 4 2 A' | A:afresh",
    "A:unnumbered 1 3 | 4 2 A' | A:afresh",
    "A:afresh 1 3 | 4 2 A' | A:unnumbered",
    "A:afresh 1 3 | 2 A' | A:afresh",
  )

  office = office_after(["{words} 1 | 2 A'"])
  expect office.published() == ["A"] and office.deeds.get("A")?.sheet_count() == 1
}

test "a published deed is shortened on purpose under the other mark, and then its own" {
  (own, other, shorter) = each(
    ("afresh", "unnumbered", "1 | 2"),
    ("unnumbered", "afresh", "1 | 2"),
    ("unnumbered", "afresh", "101 | 102"),
  )

  office = office_after(["A:{own} 1 3 | 4 2 A' | A:{other} {shorter} A' | A:{own} {shorter} A'"])
  record = office.record()
  expect record.is_complete() and record.sheet_count() == 1 and record.last_mark().name == own
}

test "an unmarked rescan doesn't change which mark was the last" {
  office = office_after(["A:afresh 1 3 | 4 2 A' | A 3 | 4 A' | A:afresh 1 | 2 A'"])
  expect office.published() == ["A"] and office.deeds.get("A")?.sheet_count() == 2
}

test "another deed's sheet neither completes a held deed nor overwrites a published one" {
  held = office_after(["A 1/6 3/6 5/6 | 6/6 2/6 A' | A 3/4 | 4/4 A'"])
  expect held.listed()
    .contains("A: scan sheet 2 (pages 3-4) again, because the pages don't fit the printed numbers.")

  published = office_after(["A 1/4 3/4 | 4/4 2/4 A' | A 1/2 | 2/2 A'"])
  expect published.published() == ["A"] and published.ledger.strays.size == 4
}

const marked_deed = "A:afresh 1 3 5 | 6 4 2 A'"

fn sheets_after(words: Str) -> Size? {
  office_after(["{marked_deed} | {words} 1 | 2 A'"]).deeds.get("A")?.sheet_count()
}

test "a false start doesn't make the last mark count, whichever separator it had" {
  expect sheets_after("{each("A", "A:afresh")} 1 7 | A:afresh") == 4
  expect sheets_after("A:afresh 1 7 B 1 | 2 B' | C 1 A:afresh") == 4
}

test "after a false start, the last mark counts once any stack is finished with the deed held" {
  finished = each("A:afresh 1 B 7 | 8 B' 2 A'", "B 1 | 2 B' | C 1 | 2 C'")
  expect sheets_after("A:afresh 1 7 | {finished} | A:afresh") == 1
}

test "a false start doesn't stop a different mark from counting, or any on a deed held before" {
  expect sheets_after("A:{each("afresh", "unnumbered")} 1 7 | A:unnumbered") == 1
  expect sheets_after("A:afresh 1 7 | A:unnumbered 1 7 | A:unnumbered") == 1
  expect sheets_after("A 7 | A' | A:afresh 1 7 | A:afresh") == 1
}

test "a false start doesn't ask for a sheet, so an unnumbered one isn't published twice" {
  office = office_after([
    "A 1 _ B 1/6 3/6 5/6 | 6/6 4/6 2/6 B' _ 2 A' | A _ 1/6 | A _ B 1/6 | 2/6 B' _ A'",
  ])

  expect office.published() == ["B"] and office.deeds.get("A")?.placed().size == 4
}

test "an unnumbered page that's fed twice doesn't stand in for a numbered deed's missed one" {
  (words, asked) = each(
    ("A 1/5 3/5 5/5 B 1 | 2 B' _- | _- 2/5 A'", "A: scan sheets 2-3 (pages 3-6) again"),
    ("A _ | _ B 1 | 2 B' 4 2 A'", "A: scan all of it"),
  )

  office = office_after([words])
  expect office.published() == ["B"] and office.listed().contains(asked)
}

test "losses that are stacks apart don't give the deeds between them other pages' companions" {
  var files = delivered("A _ _ | _- _- A' | B _ _ | _- _- B' | C _ _ | _- _- C'")
  var office = FakeOffice {}
  _ = files.remove(26)  // C's first image
  _ = files.remove(3)   // A's first companion
  office.receive(files)
  expect office.published() == ["B"]
  expect office.deeds.get("B")?.placed().map(page => page.is_blank) == [false, true, false, true]
}

test "whichever two files are lost, and however often the watcher looks, no page mixes two scans" {
  set_time_limit(120s)
  all = delivered("A _ _ B _ _ _ | _ _ _ B' _ _ A' | C _ | _ C'")
  batch = each(1, 3, 14, 99)
  for second in 0..all.size {
    for first in 0..second {
      var files = copy all, office = FakeOffice {}
      _ = files.remove(second)
      _ = files.remove(first)

      // If a batch ends with a pass's first companion and no image, it's just like a late one.
      if all[second].file.name == "1.tif" and second % batch == 0 { continue }
      for some_files in files.chunks(batch) { office.receive(some_files) }
      for page in office.deeds.values().flat_map(known => known.all_pages()) {
        expect (first, second, page.files.all(file => all[file.serial].written == page.written))
          == (first, second, true)
      }
    }
  }
}

test "a companion that comes after its page has gone to its deed isn't given to the next pass" {
  var files = delivered("A _ B _ | _ B' _ A'"), office = FakeOffice {}
  _ = files.remove(11)  // The companion of the backs' 2.tif is lost, and the fronts' is late.
  var late = files.remove(3)
  for edit arrival in files[7..] { arrival.file.serial += 1 }
  late.file.serial = 8
  office.receive(files[..7])
  office.receive([late] + files[7..])
  expect office.deeds.values().all(known => {
    known.all_pages().all(page => page.files.size == 1 or not page.files.has(late.file))
  })
}

// A clerk lays out deeds. A page's image and its companion each take a serial, so in `A 1 3 | 2 A'`
// the scans are 2, 4 and 6.
import ./blanks
import ./deed { Deed }
import ./helpers { FakeOffice, Word, delivered, layout_file, office_after }
import ./pages { Page }
import ./scans { Arrival }

fn FakeOffice.sides(self) -> Text {
  @record().slots.map(slot => if slot is some(page) { "{page.serial()}" } else { "?" }).join(" ")
}

fn FakeOffice.stray_images(self) -> List<Size> {
  @ledger.strays.filter(stray => stray.file.name.ends_with(".tif")).map(stray => stray.file.serial)
}

fn serials(list: [Page]) -> List<Size> { list.map(page => page.serial()) }

test "a layout with no wanted side publishes the deed, and its unused scans are replaced" {
  office = office_after(["A _ _ | _ | _ _ A'", "fronts: 2 4; backs: 10 8; unused: 6"])
  expect office.sides() == "2 10 4 8" and serials(office.record().replaced) == [6]
  expect office.listed() == "" and office.record().layouts.size == 1
}

test "a layout with a wanted side holds even a published deed, and asks for just that sheet" {
  office = office_after(["A 1 3 5 | 6 4 2 A'", "fronts: 2-6; backs: 12 ? 8; unused: 10"])
  expect office.listed()
    == "To scan again:\n"
      + "  A: scan sheet 2 (pages 3-4) again, because its layout lacks a side. Its scans are in held/A.\n"
  expect office_after(["A 1 | _ A'", "fronts: 2 ?; backs: 4 ?"]).listed().contains("scan sheet 2 ")
  expect office_after(["A 1 | _ _ A'", "fronts: 2 ?; backs: 6 4"])
    .listed()
    .contains("sheet 2 again")
}

test "a deed has just the layout's sheets, and what's left of a longer scan is listed" {
  office = office_after(["A _ _ _ | _ _ _ A'", "fronts: 2 4; backs: 12 10; unused: 6 8"])
  expect office.published() == ["A"] and office.sides() == "2 12 4 10"
  expect office.stray_images() == [6, 8]
}

test "a rescan that was refused for its total can't be named, and ends up as a stray" {
  scans = ["A 1/4 3/4 | 2/4 A'", "A 1/2 | 2/2 A'", "A _ | A'"]
  expect office_after(scans[..] + ["fronts: 2 4; backs: 6 14; unused: 20"])
    .listed()
    .contains("A: layout refused, because scan 14 isn't one that --show lists.")

  office = office_after(scans[..] + ["fronts: 2 4; backs: 6 20"])
  expect office.published() == ["A"] and office.stray_images() == [12, 14]
}

test "a refused layout changes no deed, and is listed with the reason" {
  (text, line) = each(
    ("fronts 2", "mine.layout: layout refused, because line 1 can't be read"),
    ("fronts: 2", "mine.layout: layout refused, because it has no deed line"),
    ("deed: T/9", "T/9: layout refused, because its deed line names an unknown deed"),
    ("deed: A; unused: 0-9", "A: layout refused, because its fronts and backs lines have no sheet"),
    ("deed: A; fronts: 2 4; backs: 6", "its fronts line has 2 sides, and its backs line has 1"),
    ("deed: A; fronts: 2 4; backs: 8 4", "it names scan 4 twice"),
    ("deed: A; fronts: 2 4; backs: 8 0", "scan 0 isn't one that --show lists"),
    ("deed: A; fronts: 2 4; backs: 8 ?", "it doesn't name scan 6"),
    ("deed: A; fronts: 2 4; backs: 8 6", "it places scan 6, which is spoiled"),
    (
      "deed: A; fronts: 4 2; backs: 8 ?; unused: 6",
      "the number on scan 4 doesn't fit where it's placed",
    ),
    (
      "deed: A; fronts: 2; backs: 8; unused: 4 6",
      "it leaves no room for page 4, which scan 6 tells of",
    ),
  )

  var office = office_after(["A 1 3 | 4! 2 A'"])
  before = copy office.deeds
  office.ledger.take_in([layout_file(12, text)], 5s, code => before.get(code) else Deed(code))
  expect office.ledger.changed.is_empty()
  office.ledger.mark_shelved()
  expect office.listed().contains("strays/000000012-mine.layout wasn't used. ")
  expect office.listed().ends_with("{line}.\n")
}

test "a number that was taken for a misread counts once a layout places it" {
  first = "A 1 _ | 2 4 _ A'"
  expect office_after([first]).record().highest_page == 2
  expect office_after([first, "fronts: 2 4; backs: 6 8; unused: 10"]).record().highest_page == 4
}

// The files of these words, with a layout of deed A before the one at `at`.
fn with_layout(words: Str, at: Size, text: Str) -> List<Arrival> {
  var files = delivered(words)
  for edit later in files[at..] { later.file.serial += 1 }
  files.insert(at, layout_file(at, "deed: A; {text}"))
  files
}

test "a layout takes effect in order of arrival, however often the watcher looks" {
  at = each(8..=16)
  files = with_layout("A _ | _ A' | A _ | _ A'", at, "fronts: 4; backs: 2")
  var office = FakeOffice {}
  for batch in files.chunks(each(1, 2, 5, 99)) { office.receive(batch) }

  // Until its separator's back has come, the rescan isn't among the scans that have to be named.
  expect office.listed().contains("it doesn't name scan 10") == (at == 16)
  expect office.record().layouts.size == if at == 16 { 0 } else { 1 }
  expect office.published() == ["A"] and office.record().replaced.size == 2
}

test "a layout doesn't part a slow upload from its stack" {
  var files = with_layout("A _ | _ A' | B 1 2 B'", 16, "fronts: 4; backs: 2")
  var office = FakeOffice {}
  var late = files.remove(13)
  late.file.serial = 17
  office.receive(files + [late])
  expect office.published() == ["A", "B"] and office.listed() == "" and office.sides() == "4 2"
}

test "a layout doesn't make a mark count that didn't when the fronts were scanned" {
  mark = each("afresh", "unnumbered")
  words = "A:{mark} _ _ | _ _ A' | A:{mark} _ | _ A'"
  var office = FakeOffice {}
  office.receive(with_layout(words, 16, "fronts: 2 4; backs: 8 ?; unused: 6"))
  expect office.published() == ["A"] and office.sides() == "2 8 14 17"
}

test "a layout in a stack that's then started again doesn't make the last mark count" {
  office = office_after([
    "A:afresh _ _ | _ _ A'",
    "A:afresh _",
    "fronts: 2 4; backs: 8 ?; unused: 6",
    "A:afresh _ | _ A'",
  ])

  expect office.published() == ["A"] and office.sides() == "2 8 19 21"
}

test "a layout may say that the numbers mislead, which drops only the check of them" {
  misread = "A 1 3/4 9/9 | 6 4 2! A'"
  expect office_after([misread, "fronts: 4 6; backs: 10 8; unused: 2 12"]).published() == []
  expect office_after([misread, "fronts: 2-6; backs: 12-8; numbers: mislead"]).published() == []

  office = office_after([misread, "fronts: 4 6; backs: 10 8; unused: 2 12; numbers: mislead"])
  expect office.published() == ["A"] and office.sides() == "4 10 6 8"
}

const misleading: List<Text> = [
  "A:afresh 101 103 | 104 102 A'",
  "fronts: 2 4; backs: 8 6; numbers: mislead",
]

fn after_misleading(steps: [Str]) -> FakeOffice {
  office_after(misleading.map(step => step[..]) + steps)
}

test "numbers that a layout says mislead stay ignored, even under a mark that doesn't count" {
  expect after_misleading(["fronts: 4 2; backs: 6 8"]).sides() == "4 6 2 8"
  office = after_misleading(["{each("A", "A:afresh")} 101 103 | 104 102 A'"])
  expect office.published() == ["A"] and office.sides() == "15 21 17 19"
  expect after_misleading(["A:afresh 101 | 102 A'"]).sides() == "2 8 4 6"
}

test "a layout ignores the numbers of a deed that's marked unnumbered" {
  office =
    office_after(["A 101 | 102 A'", "A:unnumbered 101 | A'", "fronts: 10; backs: 4; unused: 2"])
  expect office.published() == ["A"]
}

test "after an afresh that counts, ignored numbers are believed again, even on earlier scans" {
  held = "fronts: 2 4; backs: 8 ?; unused: 6"
  expect after_misleading([held, "A:afresh 101 | 102 A'"]).published() == []

  office =
    after_misleading([held, "A:afresh _ _ | _ _ A'", "fronts: 2 4; backs: 8 6; unused: 14-99"])
  expect office.listed().contains("refused, because the number on scan 2")
}

// Each deed lacks a side of its middle sheet, whose two sides come last.
const lacking_a_side: List<(Text, Text, Text)> = [
  ("A 1 3 | _ _ _ A'", "fronts: 2 ? 4; backs: 10-6", "2 | _"),
  ("A 1/3 2/3 3/3 | _ _ A'", "fronts: 2-6; backs: 10 ? 8", "2/3 | _"),
  ("A _ 3 | 4 2 _ A'", "fronts: 2 ? 4; backs: 10-6", "1 | 2"),
  ("A _ 2 4 | _ 1 A'", "fronts: 2-6; backs: 10 ? 8", "2 | 3"),
  ("A _ _ | _ _ _ A'", "fronts: 2 ? 4; backs: 10-6", "_ | _"),
  ("A 1 5 | 6 4 2 A'", "fronts: 2 ? 4; backs: 10-6", "3 | 4"),
  ("A 9 7 | 3 5 8 A'", "fronts: 2 ? 4; backs: 10-6; numbers: mislead", "2 | 2"),
]

test "a clean rescan of just a layout's wanted sheet fills it, however the deed is numbered" {
  (first, text, rescan) = each(lacking_a_side)
  office = office_after([first, text, "A {rescan} A'"])
  expect office.published() == ["A"] and office.listed() == ""
  expect office.sides() == "2 10 17 19 {if text.contains("2-6") { "6 8" } else { "4 6" }}"
}

test "a clean rescan still fills a layout's wanted sheet after one that was spoiled" {
  (first, text, rescan) = each(lacking_a_side)
  var office = office_after([first, text, "A {rescan.replace(" |", "! |")}! A'"])
  expect office.listed().contains("A: scan sheet 2 ") and office.listed().contains("was spoiled")
  office.scan("A {rescan} A'")
  expect office.published() == ["A"] and office.listed() == ""
}

test "a rescan whose numbers wouldn't fit a layout follows the usual rules" {
  (first, text, _) = copy lacking_a_side[0]
  expect office_after([first, text, "A {each("4 | _", "_ | _")} A'"])
    .listed()
    .contains("A: scan all of it")
  expect office_after([first, text, "A 1 | _ A'"]).sides() == "2 10 ? 8 4 6"
  expect office_after([first, text, "A 1 2 3 | _ _ _ A'"]).sides() == "17 27 19 25 21 23"
}

test "neither another sheet's back nor another deed's fills a layout's wanted back" {
  (first, text, _) = copy lacking_a_side[1]
  expect office_after([first, text, "A {each("3/3 | _", "2/4 | _")} A'"]).published() == []
}

test "an unnumbered rescan fills a layout's wanted side, and leaves the numbered one" {
  (first, text, _) = copy lacking_a_side[1]
  office = office_after([first, text, "A _ | _ A'"])
  expect office.sides() == "2 10 4 19 6 8" and office.stray_images() == [17]
}

test "once all of a deed's pages have been set aside, its layout has no more say" {
  (first, text, _) = copy lacking_a_side[0]
  var office = office_after([first, text, "A 2 B 1 | 2 B' A'"])
  expect office.listed().contains("A: scan all of it")
  office.scan("A 1 2 ? | _ _ _ A' | A 3 | _ A'")
  expect office.published() == ["B"]
}

test "the usual rules don't publish a laid-out deed with a hole in its numbers" {
  var office =
    office_after(["A _ 3 | 4 2 _ A'", "fronts: 2 ? 4; backs: 10-6", "A _ | {each("2", "2!")} A'"])
  expect office.published() == [] and office.record().slots[2] is none
  office.scan("A 1 | 2 A'")
  expect office.published() == ["A"] and office.listed() == ""
}

test "a whole rescan with lower numbers doesn't publish a laid-out deed that lost its backs" {
  steps = ["A 1 2 5 | _ _ _ A'", "fronts: 2 4 ? 6; backs: 12 10 ? 8", "A _ | _ A'"]
  expect office_after(steps).listed().contains("A: scan all of it")
  expect office_after(steps[..] + ["A 1 2 _ _ | _ _ 3 _ A'"]).published() == []
}

// A layout of deed A is made from picks among the scans that are shown, with the rest unused.
type Step = scan(fronts: Words, backs: Words) | lay_out(sheets: Picks, numbers_mislead: Bool)
type Words = List<Word> where it.size <= 4
type Picks = List<(u8?, u8?)> where it.size <= 3
type Steps = List<Step> where it.size <= 8

fn FakeOffice.take_step(edit self, step: Step) {
  match step {
    :scan(fronts, backs) => @scan(
      "A {fronts.map(word => word.text).join(" ")} | {backs.map(word => word.text).join(" ")} A'"
    )
    :lay_out(sheets, numbers_mislead) => {
      record = copy @record()
      var left = serials(record.placed() + record.set_aside + record.replaced)
      var fronts = "", backs = ""
      for (front, back) in sheets {
        fronts.add(pick(edit left, front))
        backs.add(pick(edit left, back))
      }

      unused = left.map(serial => "{serial}-{serial}").join(" ")
      last = if numbers_mislead { "numbers: mislead" } else { "" }
      @lay_out("deed: A; fronts:{fronts}; backs:{backs}; unused: {unused}; {last}")
    }
  }
}

fn pick(edit left: List<Size>, choice: u8?) -> Text {
  if choice is some(at) and not left.is_empty() {
    " {left.remove(Int(at) % left.size)}"
  } else {
    " ?"
  }
}

// As a reader would judge it, from what's printed on the published pages.
fn shows_a_missing_page(sides: [Page]) -> Bool {
  printed = sides.filter_map(page => page.as_printed().printed())
  last = printed.map(mark => max(mark.number, mark.total else 0)).max() else 0
  if printed.map(mark => Int(mark.number)) == List.filled_by(last, at => at + 1) { return false }
  last > sides.size
    or sides.chunks(2).all(sheet => sheet[1].number() is none)
    or List.filled_by(sides.size, at => (sides[at].number() else at + 1) != at + 1).has(true)
}

// The same for a folder without its blank sides, where nothing shows which pages are backs.
fn folder_shows_a_missing_page(folder: [Page]) -> Bool {
  last = folder.map(page => page.least_pages()).max() else 0
  List.filled_by(last, at => at + 1).any(number => {
    not folder.any(page => page.number() == number)
      and (number > folder.size or folder[number - 1].number() is not none)
  })
}

test "whatever is scanned and laid out, each file is in one place, and no gap is published" (
  steps: Steps,
) {
  var office = office_after([each("A 1 2 3 | _ _ A'", "A 1 2 | _- _- A'", "A 1 3 | _- 2 A'")])
  for step in steps {
    before = copy office.deeds
    office.take_step(step)
    found = office.ledger.waiting_files()
      + office.ledger.strays.map(stray => stray.file)
      + office.deeds.values().flat_map(known => known.all_files())
    expect found.map(file => file.serial).sorted()
      == List.filled_by(office.ledger.next_serial, serial => serial)

    if step is :lay_out(_, _) and office.record().layouts == before.get("A")?.layouts {
      expect office.deeds == before
    }

    if office.record().is_complete() and not office.record().ignores_numbers() {
      expect not shows_a_missing_page(office.record().placed())
      folder = blanks.part_sides(office.record()).kept.filter_map(side => side)
      expect not folder_shows_a_missing_page(folder)
    }
  }
}

import ./helpers { FakeOffice, delivered, office_after }

fn FakeOffice.layout(self) -> Text { layout_of(@deeds.values()[0]) }

test "a held deed shows its wanted sides, and its scans that were set aside" {
  expect office_after(["A 1/4 3 | 4! 2 A' | A _ | A'"]).layout() == """
    deed: A
    fronts: 2 4
    backs: 8 ?
    unused: 6 14
    # 2 held/A/0001.tif page 1 of 4
    # 4 held/A/0003.tif page 3
    # 6 held/A/unplaced/000000006-1.tif spoiled
    # 8 held/A/0002.tif page 2
    # 14 held/A/unplaced/000000014-2.tif no number

    """
}

test "a published deed shows its replaced scans, and its code as it's printed" {
  expect office_after(["T/9 1 | 1 | 2 T/9'"]).layout() == """
    deed: T/9
    fronts: 4
    backs: 6
    # 2 replaced/T%2F9/000000002-2.tif page 1
    # 4 deeds/T%2F9/0001.tif page 1
    # 6 deeds/T%2F9/0002.tif page 2

    """
}

test "a rescan that was refused for its total isn't shown" {
  first = "A 1/4 3/4 | 2/4 A'"
  expect office_after(["{first} | A 1/2 | 2/2 A'"]).layout() == office_after([first]).layout()
}

test "a deed with no pages has empty lists" {
  expect office_after(["A | A'"]).layout() == "deed: A\nfronts:\nbacks:\n"
}

test "a scan with no image goes by its companion, and a file's name can't forge a line" {
  var files = delivered("A 1 | 2 A'"), office = FakeOffice {}
  files[3].file.name = "x\nunused: 7.txt"
  office.receive(files[..2] + files[3..])
  expect office.layout().contains("\n# 3 held/A/unplaced/000000003-x unused: 7.txt spoiled\n")
}

test "a number is shown even if it's ignored" {
  expect office_after(["A:unnumbered 101 | 102 A'"]).layout().ends_with("0002.tif page 102\n")
}

test "a blank side is listed like any other, and called blank unless there's more to say" {
  expect office_after(["A 1 3- 5 | _- _-! 2 A'"]).layout() == """
    deed: A
    fronts: 2 4 6
    backs: 12 ? 8
    unused: 10
    # 2 held/A/0001.tif page 1
    # 4 held/A/0003.tif page 3
    # 6 held/A/0005.tif page 5
    # 8 held/A/0006.tif blank
    # 10 held/A/unplaced/000000010-2.tif spoiled
    # 12 held/A/0002.tif page 2

    """
}

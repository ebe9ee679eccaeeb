import ./helpers { office_after }

test "the problem list is empty when all is well" {
  expect office_after(["A 1 | 2 A'"]).listed() == ""
}

test "the problem list says which sheets to scan again, and why" {
  expect office_after(["A/1 1 3 5 7 9 11 | 12 10 6 A/1'"]).listed()
    == "To scan again:\n"
      + "  A/1: scan sheets 1-2 (pages 1-4) and sheet 4 (pages 7-8) again, because there weren't as"
      + " many backs as fronts. Its scans are in held/A%2F1.\n"
  expect office_after(["A _ ? | _ _ A'"])
    .listed()
    .contains("A: scan sheet 2 again, because a scan was spoiled.")
  expect office_after(["A _ _ | _ A'"])
    .listed()
    .contains("A: scan all of it (at least 2 sheets) again")
}

test "the problem list says what to do if a deed may be shorter than it's thought to be" {
  expect office_after(["A _ ? _ | _ ? _ A'"])
    .listed()
    .contains("If it has fewer than 3 sheets, scan all of it under a separator marked afresh.")
  expect office_after(["A 1 9 | 4 2 A' | A 1 3 | 4 2 A'"])
    .listed()
    .contains("fewer than 5 sheets, or no page 9,")
  expect not office_after([each("A 1 | A'", "A 1 3 | 2 A'")]).listed().contains("afresh")
}

test "the problem list says what to do if the printed numbers may mislead" {
  expect office_after(["A 101 103 | 104 102 A'"])
    .listed()
    .contains("under a separator marked unnumbered.")
  expect not office_after(["A 1 3 | 2 A'"]).listed().contains("unnumbered")
}

test "the problem list warns against rescanning a part of a deed under its marked separator" {
  expect office_after(["A:{each("afresh", "unnumbered")} _ ? | _ _ A'"])
    .listed()
    .contains("A: scan sheet 2 again under an unmarked separator, because")
}

test "the problem list names each stray, and each file of an unfinished stack" {
  expect office_after(["? A ?"]).listed() == """
    In no deed (remove each file when it's dealt with):
      strays/000000000-1.tif wasn't under a separator.
    Waiting for the rest of the stack:
      A: the back of its separator hasn't come.
      000000001-2.tif
      000000002-2.txt
      000000003-3.tif

    """
}

test "a file's name can't forge a line" {
  expect list(Ledger {}, [Stuck { name: "a\nb", reason: :denied }])
    == "Left in the inbox:\n  inbox/a b may not be read.\n"
}

const hand_feeding = "If a sheet has to be fed by hand, set --pause to longer than that takes."

test "the problem list says what to do about a plan that's fed by hand" {
  expect office_after(["A 1 _ | 3 | 4 _ | 2 A'"]).listed().ends_with(" {hand_feeding}\n")
}

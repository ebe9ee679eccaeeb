import ./helpers { scanned, shown }
import ./stack { Stack }

// Scans each of these between deed A's separators.
fn deed_after(trips: [Str]) -> Deed {
  var deed = Deed("A"), stack = Stack {}, between = List<Page>()
  for page in scanned(trips.map(trip => "A {trip} A'").join(" ")) {
    :separator(separator) = page.label else {
      between.push(page)
      continue
    }

    for reading in stack.add(replace(edit between, []), page, separator).readings {
      deed.add(reading)
    }
  }

  deed
}

// A hole is shown as "-".
fn Deed.layout(self) -> Text { @slots.map(slot => copy (slot?.name() else "-")).join(" ") }

fn layout_after(trips: [Str]) -> Text { deed_after(trips).layout() }

test "fronts are interleaved with the reversed backs" {
  expect layout_after(["1 3 5 | _ 4 2"]) == "1 2 3 4 5 _"
  expect layout_after(["_.a _.c | _.d _.b"]) == "_.a _.b _.c _.d"
  expect deed_after(["1 | 2"]).is_complete()
}

test "numbers may skip a cover sheet or blank backs, if none is missing" {
  expect layout_after(["_.a 1 | 2 _.b"]) == "_.a _.b 1 2"
  expect layout_after(["1 2 3 | _.c _.b _.a"]) == "1 _.a 2 _.b 3 _.c"
  expect not deed_after([each("1 2 4 | _ _ _", "1/3 2/3 | _ _")]).is_complete()
}

test "when the counts differ, only printed numbers place a page" {
  deed = deed_after(["1 3 5 7 | _ 6 2"])
  expect deed.layout() == "1 2 3 - 5 6 7 -" and deed.wanted_sheets() == [1, 3]
  expect shown(deed.set_aside) == "_" and deed.trouble == :counts_differ
  expect layout_after(["_ _ _ | _ _"]) == "- - - - - -"
}

test "equal counts don't hide a missing page" {
  expect layout_after(["1 5 | 4 2"]) == "1 2 - 4 5 -"
  expect layout_after(["1 5 | _ 2"]) == "1 2 - - 5 -"
  expect layout_after(["3 | 4"]) == "- - 3 4"
  expect layout_after(["1/3 | 2/3"]) == "1/3 2/3 - -"
}

test "files that the counter shows were lost hold the deed" {
  expect layout_after(["1 ~ 5 | 6 4 2"]) == "1 2 - 4 5 6"
  expect not deed_after([each("1 3 ~ 4 2", "_ ~ _ | _ ~ _")]).is_complete()
}

test "a jam is mended by feeding the sheet again" {
  deed = deed_after(["1 3 | 3.new 5 | 6 ? | 4 2"])
  expect deed.layout() == "1 2 3.new 4 5 6" and shown(deed.replaced) == "3 ?"
}

test "unnumbered pages aren't paired if both passes may have fed a sheet twice" {
  deed = deed_after(["1 _ | _ 7 | 8 _ | _ 2"])
  expect deed.layout() == "1 2 - - - - 7 8" and deed.trouble == :jammed_twice
  expect deed_after(["1 3 5 | 6 | _ 2"]).is_complete()
}

test "a spoiled or misread page leaves a hole" {
  expect layout_after(["_.a ? | _.d _.b"]) == "_.a _.b - _.d"
  expect layout_after(["1 3! | 4 2"]) == "1 2 - 4"
  expect layout_after(["1 8 5 | 6 4 2"]) == "1 2 - 4 5 6"
}

test "if the holes wouldn't say what's missing, nothing is placed" {
  expect layout_after([each("1 9 5 | 6 4 2", "1 _ 3 | 4 2")]) == "- - - - - -"
  expect layout_after(["1 3 1 3 | 4 2 4 2"]) == "- - - -"
}

test "a deed with no pages isn't complete" { expect not deed_after([""]).is_complete() }

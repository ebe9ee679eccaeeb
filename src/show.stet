// A deed's layout as a text that a clerk can change and hand back.
import ./deed { Deed }
import ./pages { Page }
import ./problems { one_line, title }
import ./shelves

pub fn layout_of(shown: Deed) -> Text {
  var fronts = "fronts:", backs = "backs:"
  for at, slot in shown.slots {
    edit side = if at % 2 == 0 { fronts } else { backs }
    side.add(if slot is some(page) { " {page.serial()}" } else { " ?" })
  }

  var text = "deed: {title(shown.code)}\n{fronts}\n{backs}\n"
  unused = shown.set_aside.map(page => page.serial()).sorted()
  if not unused.is_empty() {
    text.add("unused: {unused.map(serial => "{serial}").join(" ")}\n")
  }

  for (page, path) in shelves.locate(shown).sorted_by(((page, _)) => page.serial()) {
    text.add("# {page.serial()} {one_line(path)} {describe(page.as_printed())}\n")
  }

  text
}

fn describe(page: Page) -> Text {
  if page.is_spoiled() { return "spoiled" }
  printed = page.printed() else return if page.is_blank { "blank" } else { "no number" }
  if printed.total is some(total) {
    "page {printed.number} of {total}"
  } else {
    "page {printed.number}"
  }
}

fn code_of(text: Str) -> Text? {
  :separator(separator) = parse(text) else return none
  separator.code
}

test "a page number, with or without a total" {
  expect parse("page: 3\n") == :numbered(Printed { number: 3 })
  expect parse("\u{feff}dpi: 300\r\n Page :03 of 8 \r\nseparator:\r\n")
    == :numbered(Printed { number: 3, total: 8 })
}

test "a page with no usable number is unmarked" {
  expect parse(each("", "\n", "page:", "page: iv", "page: 0", "page: -1", "page: 100000"))
    == :unmarked
}

test "each face of a separator" {
  expect parse("separator: D-17") == :separator(Separator { code: "D-17", face: :front(:usual) })
  expect parse("separator: D back") == :separator(Separator { code: "D", face: :back })
  expect parse("separator: D afresh") == :separator(Separator { code: "D", face: :front(:afresh) })
  expect parse("separator: D unnumbered")
    == :separator(Separator { code: "D", face: :front(:unnumbered) })
}

test "a companion that can't be understood isn't taken for an unmarked page" {
  expect parse(each("PAGE 3", "page: 1\npage: 2", "page: 1\nseparator: D", "separator: D 17"))
    == :unreadable
  expect parse([0xff]) == :unreadable
  expect parse("separator: {"D".repeat(256)}") == :unreadable
}

test "a code can't leave its folder" (code: Text) {
  expect code_of("separator: AB/12") == "AB%2F12" and code_of("separator: ..") == "%2E."
  if code_of("separator: {code}") is some(name) {
    expect not name.is_empty() and not name.starts_with(".") and not name.contains("/")
  }
}

test "a side is blank if any line says so, and that isn't a second mark" {
  text = each("blank: yes", "\u{feff} BLANK :yes \r\n", "blank: no\nblank: yes\nblank: yes\n")
  expect says_blank(text) and parse(text) == :unmarked
  expect says_blank("{text}\npage: 3") and parse("{text}\npage: 3") == parse("page: 3")
  expect parse("{text}\nseparator: D back") == parse("separator: D back")
}

test "`blank:` with any value but yes is ignored" {
  text = each("", "blank:", "blank: no", "blank: YES", "blank: yes please", "blanks: yes")
  expect not says_blank(text) and parse(text) == :unmarked
}

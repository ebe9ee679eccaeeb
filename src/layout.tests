test "a layout has scans, spans and wanted sides, and may have comments" {
  expect parse("deed: T/9\n\n# Page 4 was missed.\nfronts: 2-6 ? 8\nbacks: 18-10\nunused: 007\n")
    == Layout {
      code: "T%2F9",
      fronts: [:span(2, 6), :wanted, :scan(8)],
      backs: [:span(18, 10)],
      unused: [:scan(7)],
    }
}

test "a layout may come from any editor, with its lines in any order" {
  expect parse("\u{feff}Backs :4\r\n  # note\r\n \t\r\nunused:\r\nfronts:\t2 \r\nDEED: a:b")
    == Layout { code: "a%3Ab", fronts: [:scan(2)], backs: [:scan(4)] }
}

test "the first line that can't be read is named, with the deed wherever that's given" {
  line = each(
    "fronts 2",
    "front: 2",
    "fronts: 2,4",
    "fronts: -2",
    "fronts: 2-",
    "fronts: 2-4-6",
    "fronts: 2 - 4",
    "fronts: +2",
    "fronts: ??",
    "fronts: 99999999999999999999",
    "unused: ?",
    "backs: 6",
    "numbers:",
    "numbers: fine",
    "# \0",
  )

  expect parse("backs: 4\n\n{line}\nrubbish\ndeed: A\n") fails Refusal {
    code: "A",
    fault: :unreadable_line(3),
  }
}

test "a layout has to name one deed" {
  expect parse(each("", "fronts: 2\nbacks: 4\n")) fails Refusal { code: none, fault: :no_deed }
  expect parse(each("deed:", "deed: A B", "deed: {"x".repeat(256)}")) fails Refusal {
    code: none,
    fault: :unreadable_line(1),
  }

  expect parse("deed: A\ndeed: B") fails Refusal { code: "A", fault: :unreadable_line(2) }
}

test "no text makes the reading of a layout panic" (text: Text) {
  _ = parse(text) catch _ { return }
}

import ./helpers { finished_by, shown }

fn describe(trip: Trip) -> Text {
  match trip.sides {
    :clear(sides) =>
      "{trip.code}: {shown(sides.fronts)} / {shown(sides.backs)}{" ~".repeat(sides.lost)}"
    :doubtful(doubt) => "{trip.code} {doubt.cause} {doubt.least_sheets}: {shown(doubt.pages)}"
  }
}

fn follow(words: Str) -> Text {
  var lines = List<Text>()
  for finished in finished_by(words) {
    lines.append(finished.trips.map(trip => describe(trip)))
    if not finished.strays.is_empty() { lines.push("strays: {shown(finished.strays)}") }
  }

  lines.join("; ")
}

test "each deed is finished by the back of its separator" {
  expect follow("A 1 3 B _ _ C 1 | 2 C' _ _ B' 4 2") == "C: 1 / 2; B: _ _ / _ _"
  expect follow("A 1 3 B 1 2 B' 4 2 A' C 1 2 C'") == "B: 1 / 2; A: 1 3 / 4 2; C: 1 / 2"
}

test "lost files are counted, even next to a separator" {
  expect follow("A ~ 3 ~ B 1 ~ 2 B' ~ 2 A'") == "B: 1 / 2 ~; A: 3 / 2 ~ ~ ~"
}

test "a separator that's missed casts doubt on the deeds on both sides of it, and no others" {
  expect follow("A 1 B 1 _ 1 D 1 2 D' 2 C' 2 B' 2 A'")
    == "D: 1 / 2; C separator_missed 1: 2; B separator_missed 1: 1 _ 1 2; A: 1 / 2"
  expect follow("A 1 B 1 3 C 1 2 C' 4 2 2 A'")
    == "C: 1 / 2; B separator_missed 2: 1 3; A separator_missed 1: 1 4 2 2"
  expect follow("A 1 B 1 | 2 2 A'") == "B separator_missed 1: 1 2 2; A separator_missed 1: 1"
  expect follow("A 1 1 | 2 B' 2 A'") == "B separator_missed 1: ; A separator_missed 1: 1 1 2 2"
}

test "a stack that's started again from the top gives up its first try" {
  expect follow("A 1 B 1 | A 1 B 1 2 B' 2 A'")
    == "A no_backs 1: 1; B no_backs 1: 1; B: 1 / 2; A: 1 / 2"
}

test "a new stack ends the one before it" {
  expect follow("A 1 B 1 2 B' | C") == "B: 1 / 2; A no_backs 1: 1"
  expect follow("A 1 B 1 2 B' 2 _ | C") == "B: 1 / 2; A separator_missed 1: 1 2 _"
}

test "pages outside any stack are strays" {
  expect follow("7 A 1 2 A' _ B") == "strays: 7; A: 1 / 2; strays: _"
}

test "with no sign of the turn, the sides are in doubt" {
  expect follow("A _ _ _ _ A'") == "A turn_unknown 2: _ _ _ _"
  expect follow("A:unnumbered 1 2 A'") == "A turn_unknown 1: 1 2"
}

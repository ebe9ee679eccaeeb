// A model of the paper, and of what can go wrong as it's fed through a scanner. It's all in the
// words of helpers.tests, and each side's tag says what it really is. It uses none of the program's
// code, so that one slip can't change both.

// ---- Deeds on paper

pub type Style =
  | with_totals
  | numbered
  | last_back_unnumbered
  | last_back_unnumbered_with_totals
  | unnumbered
  | backs_unnumbered
  | backs_unnumbered_with_totals
  | cover_sheet

pub const styles_with_totals: List<Style> = [
  :with_totals,
  :last_back_unnumbered_with_totals,
  :backs_unnumbered_with_totals,
]

pub type Sheets = Int where 1 <= it <= 4
pub data Paper { style: Style, sheets: Sheets }
pub type Papers = List<Paper> where 1 <= it.size <= 3

pub fn Paper.sides(self, code: Str) -> List<Text> {
  List.filled_by(@sheets * 2, at => {
    mark = match @style {
      :with_totals => "{at + 1}/{@sheets * 2}"
      :numbered => "{at + 1}"
      :last_back_unnumbered => if at + 1 == @sheets * 2 { "_" } else { "{at + 1}" }
      :last_back_unnumbered_with_totals => if at + 1 == @sheets * 2 {
        "_"
      } else {
        "{at + 1}/{@sheets * 2 - 1}"
      }
      :unnumbered => "_"
      :backs_unnumbered => if at % 2 == 1 { "_" } else { "{at / 2 + 1}" }
      :backs_unnumbered_with_totals => if at % 2 == 1 { "_" } else { "{at / 2 + 1}/{@sheets}" }
      :cover_sheet => if at < 2 { "_" } else { "{at - 1}" }
    }

    "{mark}.{code}{at}"
  })
}

pub type Mark = Int where 0 <= it <= 9  // 0 is no number.
pub type Numbering = List<(Mark, Mark)> where 1 <= it.size <= 4

pub fn sides_marked(numbering: Numbering) -> List<Text> {
  marks = numbering.flat_map(((front, back)) => [front, back])
  List.filled_by(marks.size, at => if marks[at] == 0 { "_.A{at}" } else { "{marks[at]}.A{at}" })
}

pub const plans: List<Text> = ["_.plan", "_.plan-back", "_.map", "_.map-back"]

// The sides whose bits are set in `mask` are called blank, whatever is printed on them.
pub fn called_blank(sides: [Text], mask: Int) -> List<Text> {
  List.filled_by(sides.size, at => {
    if ((mask >> at) & 1) == 1 { sides[at].replace(".", "-.") } else { sides[at] }
  })
}

pub fn code_at(position: Size) -> Text { "{Char(u8(position + 'A'))}" }

// The sides of some of a deed's sheets, for each way to choose at least one.
pub fn some_sheets(sides: [Text]) -> List<List<Text>> {
  var choices: List<List<Text>> = [[]]
  for sheet in sides.chunks(2) { choices = choices + choices.map(choice => choice + sheet) }
  choices[1..]
}

pub fn total_of(sides: [Text]) -> Text {
  sides[0].cut('.').0.cut('/').1 else panic("{sides[0]} has no total")
}

// ---- Stacks, as they go through the scanner

// Each deed is its code and the sides of the sheets under its separator.
pub fn both_passes(deeds: [(Text, List<Text>)]) -> List<Text> {
  var fronts = List<Text>(), backs = List<Text>()
  for (code, sides) in deeds {
    fronts.push(code)
    backs.push("{code}'")
    for at, side in sides {
      if at % 2 == 0 { fronts.push(side) } else { backs.push(side) }
    }
  }

  fronts + ["|"] + backs.reversed()
}

pub fn marked_passes(code: Str, mark: Str, sides: [Text]) -> List<Text> {
  ["{code}:{mark}"] + both_passes([(code, sides)])[1..]
}

// A stack with A's first sheet in it, and B's last. The clerk may forget B's separator.
pub fn stack_of_rescans(sides: [Text], is_on_top: Bool, forgets: Bool) -> List<Text> {
  above: List<(Text, List<Text>)> = if is_on_top { [] } else { [("C", ["1.C0", "2.C1"])] }
  words = both_passes(above + [("A", sides[..2]), ("B", ["7.B6", "8.B7"])])
  words.filter(word => not forgets or word is not "B" | "B'")
}

// ---- Mishaps

pub type Mishap =
  | double_feed
  | file_lost
  | no_companion
  | empty_image
  | pause
  | fed_again
  | two_fed_again
  | torn_and_fed_again
  | blurred_and_fed_again

pub fn suffer(edit words: List<Text>, mishap: Mishap, place: u8) {
  at = Int(place) % words.size
  word = copy words[at]
  if not words[at].contains(".") and word is "|" | "~" | "?" { return }
  earlier = if at > 0 and words[at - 1] != "|" { words[at - 1] } else { "" }
  instead = match mishap {
    :double_feed => ""
    :file_lost => "~"
    :no_companion => "?"
    :empty_image => word.replace(".", "!.")
    :pause => "| {word}"
    :fed_again => "{word} | {word}"
    :two_fed_again => "{word} | {earlier} {word}"
    :torn_and_fed_again => "? | {word}"
    :blurred_and_fed_again => "_.blurred | {word}"
  }

  words = words[..at] + instead.words().map(one => copy one) + words[at + 1..]
}

// Every way that one mishap can change these words, and no mishap.
pub fn with_a_mishap(words: [Text], spares_separators: Bool = false) -> List<List<Text>> {
  var ways = Set<List<Text>>()
  ways.add(words)
  for mishap in Mishap.all {
    for place in 0..words.size {
      first = if mishap is :two_fed_again { max(place - 1, 0) } else { place }
      if spares_separators and words[first..=place].any(word => word.bytes[0].is_letter()) {
        continue
      }

      var changed = copy words
      suffer(edit changed, mishap, u8(place))
      ways.add(changed)
    }
  }

  ways.keys()
}

pub fn with_two_mishaps(words: [Text], spares_separators: Bool = false) -> List<List<Text>> {
  once = with_a_mishap(words, spares_separators)
  Set.of(once.flat_map(one => with_a_mishap(one, spares_separators))).keys()
}

// Every way that one number among these words can be read as another.
pub fn with_a_misread(words: [Text]) -> List<List<Text>> {
  var ways = List<List<Text>>()
  for at, word in words {
    if not word.bytes[0].is_digit() { continue }
    for digit in 1..=7 {
      ways.push(words[..at] + ["{digit}{word[1..]}"] + words[at + 1..])
    }
  }

  ways
}

// Each way that one of A's sides can jam and be fed again, while another is missed.
pub fn with_a_jam_and_a_miss(sides: [Text]) -> List<List<Text>> {
  // Under it is another deed, or else the stop would hide the turn.
  clean = both_passes([("A", sides), ("B", ["1.B0", "2.B1"])])
  sides.flat_map(jammed => {
    sides.filter(side => side != jammed).map(missed => {
      clean.flat_map(word => {
        fed: List<Text> = if word == jammed {
          [word, "|", word]
        } else if word == missed {
          []
        } else {
          [word]
        }

        fed
      })
    })
  })
}

// Two deeds, and each way that the lower one's separator can have a mishap in both passes.
pub fn with_a_bad_separator(upper: [Text], lower: [Text]) -> List<List<Text>> {
  clean = both_passes([("A", upper), ("B", lower)])
  Mishap.all.flat_map(on_back => {
    Mishap.all.map(on_front => {
      var words = copy clean
      suffer(edit words, on_back, u8(words.find("B'") else panic("B has a back")))
      suffer(edit words, on_front, u8(words.find("B") else panic("B has a front")))
      words
    })
  })
}

// ---- What can be expected of the watcher

// What the watcher can see of these words: no tags, and no lost file next to a stop.
pub fn as_seen(words: [Text]) -> Text {
  var seen = List<Str>()
  for word in words {
    if word is "|" | "~" and seen.last() == "|" { continue }
    while word == "|" and seen.last() == "~" { seen.pop() }
    seen.push(word.cut('.').0)
  }

  seen.join(" ")
}

// Whether some other deeds, with one mishap at most, would give just the same files. No program
// could then do better than to publish those.
pub fn could_be(words: [Text], others: [(Text, List<Text>)]) -> Bool {
  seen = as_seen(words)
  with_a_mishap(both_passes(others)).any(other => as_seen(other) == seen)
}

// Which side of the paper each of these is, whatever was read on it.
pub fn tags(sides: [Text]) -> List<Text> { sides.map(side => copy (side.cut('.').1 else side)) }

pub fn numbered_only(sides: [Text]) -> List<Text> {
  sides.map(side => if side.starts_with("_") { "_" } else { side })
}

// No number in these styles counts an unnumbered side, so only a side's own number keeps it.
pub fn without_blanks(sides: [Text]) -> List<Text> {
  if sides.all(side => side.contains("-")) { return sides }
  sides.filter(side => not side.starts_with("_-"))
}

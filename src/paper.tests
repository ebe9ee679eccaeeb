// A model of the paper: real deeds go through a scanner that has mishaps, and what's published is
// compared with the paper. Each page's tag says what it really is.
import ./blanks
import ./deed { Deed }
import ./helpers { FakeOffice }
import ./pages
import ./problems

type Style =
  | with_totals
  | numbered
  | last_back_blank
  | last_back_blank_with_totals
  | unnumbered
  | backs_blank
  | backs_blank_with_totals
  | cover_sheet

type Sheets = Int where 1 <= it <= 4
data Paper { style: Style, sheets: Sheets }
type Papers = List<Paper> where 1 <= it.size <= 3

type Mishap =
  | double_feed
  | file_lost
  | no_companion
  | empty_image
  | pause
  | fed_again
  | two_fed_again
  | torn_and_fed_again
  | blurred_and_fed_again

fn Paper.sides(self, code: Str) -> List<Text> {
  List.filled_by(@sheets * 2, at => {
    mark = match @style {
      :with_totals => "{at + 1}/{@sheets * 2}"
      :numbered => "{at + 1}"
      :last_back_blank => if at + 1 == @sheets * 2 { "_" } else { "{at + 1}" }
      :last_back_blank_with_totals => if at + 1 == @sheets * 2 {
        "_"
      } else {
        "{at + 1}/{@sheets * 2 - 1}"
      }
      :unnumbered => "_"
      :backs_blank => if at % 2 == 1 { "_" } else { "{at / 2 + 1}" }
      :backs_blank_with_totals => if at % 2 == 1 { "_" } else { "{at / 2 + 1}/{@sheets}" }
      :cover_sheet => if at < 2 { "_" } else { "{at - 1}" }
    }

    "{mark}.{code}{at}"
  })
}

fn code_at(position: Size) -> Text { "{Char(u8(position + 'A'))}" }

// Each deed is its code and the sides of the sheets under its separator.
fn both_passes(deeds: [(Text, List<Text>)]) -> List<Text> {
  var fronts = List<Text>(), backs = List<Text>()
  for (code, sides) in deeds {
    fronts.push(code)
    backs.push("{code}'")
    for at, side in sides {
      if at % 2 == 0 { fronts.push(side) } else { backs.push(side) }
    }
  }

  fronts + ["|"] + backs.reversed()
}

fn marked_passes(code: Str, mark: Str, sides: [Text]) -> List<Text> {
  ["{code}:{mark}"] + both_passes([(code, sides)])[1..]
}

fn suffer(edit words: List<Text>, mishap: Mishap, place: u8) {
  at = Int(place) % words.size
  word = copy words[at]
  if not words[at].contains(".") and word is "|" | "~" | "?" { return }
  earlier = if at > 0 and words[at - 1] != "|" { words[at - 1] } else { "" }
  instead = match mishap {
    :double_feed => ""
    :file_lost => "~"
    :no_companion => "?"
    :empty_image => word.replace(".", "!.")
    :pause => "| {word}"
    :fed_again => "{word} | {word}"
    :two_fed_again => "{word} | {earlier} {word}"
    :torn_and_fed_again => "? | {word}"
    :blurred_and_fed_again => "_.blurred | {word}"
  }

  words = words[..at] + instead.words().map(one => copy one) + words[at + 1..]
}

// An office, with the word that each of its images was scanned from, by its serial.
data Trial { office: FakeOffice = FakeOffice {}, words: Map<Size, Text> = Map() }

fn Trial.scan(edit self, words: [Text]) {
  files = @office.next_files(words.join(" "))
  sides = words.filter(word => word is not "|" | "~")
  for at, image in files.filter(scan => scan.content is not :companion(_)) {
    @words[image.file.serial] = sides[at]
  }

  @office.receive(files)
}

fn Trial.published(self, code: Str) -> List<Text>? {
  if not @office.published().has(code) { return none }
  @words_of(@office.record(code).placed())
}

fn Trial.words_of(self, scans: [pages.Page]) -> List<Text> {
  scans.map(page => copy (@words.get(page.serial()) else panic("it isn't an image")))
}

// Scans the papers with these mishaps, and then has a clerk do what's asked, without any.
fn check_against_paper(papers: [Paper], mishaps: [(Mishap, u8)]) {
  deeds = List.filled_by(papers.size, at => (code_at(at), papers[at].sides(code_at(at))))
  var words = both_passes(deeds), trial = Trial {}
  for (mishap, place) in mishaps { suffer(edit words, mishap, place) }
  trial.scan(words)

  for (code, sides) in deeds {
    if mishaps.is_empty() { expect trial.published(code) is not none }
    for _ in 0..2 {
      if trial.published(code) is not none { break }
      trial.scan(both_passes([(code, asked_for(trial.office, code, sides))]))
    }
  }

  for (code, sides) in deeds { expect trial.published(code) == sides }
}

// If the list asks for a sheet that the deed doesn't have, the test fails here.
fn asked_for(office: FakeOffice, code: Str, sides: [Text]) -> List<Text> {
  held = office.ledger.held.get(code) else return sides
  wanted = held.wanted_sheets()
  if wanted.size == held.sheet_count() { return sides }
  wanted.flat_map(sheet => copy sides[sheet * 2..sheet * 2 + 2])
}

test "a clean stack is published as it is on paper" (papers: Papers) {
  check_against_paper(papers, [])
}

test "after any one mishap, doing what's asked gives the deeds as they are on paper" (
  papers: Papers,
  mishap: Mishap,
  place: u8,
) {
  check_against_paper(papers, [(mishap, place)])
}

test "every mishap at every place in a stack of two deeds" {
  papers = [
    Paper { style: each(Style.all), sheets: 3 },
    Paper { style: each(Style.all), sheets: 2 },
  ]
  for mishap in Mishap.all {
    for place in 0..15 { check_against_paper(papers, [(mishap, u8(place))]) }
  }
}

test "after any two mishaps, a fully numbered deed is either held or as it is on paper" {
  deeds = [("A", 2), ("B", 3), ("C", 2)].map(((code, sheets)) => {
    (copy code, Paper { style: :with_totals, sheets }.sides(code))
  })

  var first_words = both_passes(deeds)
  suffer(edit first_words, each(Mishap.all), u8(each(0..first_words.size)))
  for mishap in Mishap.all {
    for place in 0..first_words.size {
      var words = copy first_words, trial = Trial {}
      suffer(edit words, mishap, u8(place))

      // If the last front blurs and its second feed never arrives, the files are just those of a
      // sound stack whose last front has no number.
      if words.filter(word => word != "~").join(" ").contains("_.blurred | | 4/4.C3") { continue }
      trial.scan(words)
      for (code, sides) in deeds {
        if trial.published(code) is some(published) { expect (words, published) == (words, sides) }
      }
    }
  }
}

// The clerk does what the problem list asks, and has no mishaps. Returns whether that meant
// scanning the deed afresh.
fn Trial.finish(edit self, code: Str, sides: [Text]) -> Bool {
  for _ in 0..2 {
    if @published(code) is not none { break }
    if @office.ledger.held.get(code) is some(held) and is_shorter(sides, held) {
      if problems.outcome(held).contains("afresh") {
        @scan(marked_passes(code, "afresh", sides))
        return true
      }

      @scan(both_passes([(code, sides)]))
    } else {
      @scan(both_passes([(code, asked_for(@office, code, sides))]))
    }
  }

  false
}

fn is_shorter(sides: [Text], held: Deed) -> Bool {
  has_page = sides.any(side => side.cut('.').0.cut('/').0.to_int() == held.highest_page)
  sides.size < held.sheet_count() * 2 or (held.highest_page > 0 and not has_page)
}

// What the watcher can see of these words: no tags, and no lost file next to a stop.
fn as_seen(words: [Text]) -> Text {
  var seen = List<Str>()
  for word in words {
    if word is "|" | "~" and seen.last() == "|" { continue }
    while word == "|" and seen.last() == "~" { seen.pop() }
    seen.push(word.cut('.').0)
  }

  seen.join(" ")
}

// Whether some other deeds, with one mishap at most, would give just the same files. No program
// could then do better than to publish those.
fn could_be(words: [Text], others: [(Text, List<Text>)]) -> Bool {
  seen = as_seen(words)
  with_a_mishap(both_passes(others)).any(other => as_seen(other) == seen)
}

// Every way that one mishap can change these words, and no mishap.
fn with_a_mishap(words: [Text], spares_separators: Bool = false) -> List<List<Text>> {
  var ways = Set<List<Text>>()
  ways.add(words)
  for mishap in Mishap.all {
    for place in 0..words.size {
      first = if mishap is :two_fed_again { max(place - 1, 0) } else { place }
      if spares_separators and words[first..=place].any(word => word.bytes[0].is_letter()) {
        continue
      }

      var changed = copy words
      suffer(edit changed, mishap, u8(place))
      ways.add(changed)
    }
  }

  ways.keys()
}

fn with_two_mishaps(words: [Text], spares_separators: Bool = false) -> List<List<Text>> {
  once = with_a_mishap(words, spares_separators)
  Set.of(once.flat_map(one => with_a_mishap(one, spares_separators))).keys()
}

// Whatever mishaps these words had, doing what's asked has to publish the deeds as they are on
// paper. Returns whether any had to be scanned afresh.
fn check_ending(deeds: [(Text, List<Text>)], words: [Text]) -> Bool {
  var trial = Trial {}, published = List<(Text, List<Text>)>(), was_afresh = false
  trial.scan(words)
  for (code, sides) in deeds {
    if trial.finish(code, sides) { was_afresh = true }
    published.push((code, trial.published(code) else panic("{code} is still held after {words}")))
  }

  were_seen = published.filter(((code, _)) => words.has(code) or words.has("{code}'"))
  left_no_trace = published != deeds and could_be(words, were_seen)
  if not left_no_trace { expect (words, published) == (words, deeds) }
  was_afresh
}

// Only trouble with a separator can make a deed look longer than it is.
fn check_two_mishaps(papers: [Paper]) {
  deeds = List.filled_by(papers.size, at => (code_at(at), papers[at].sides(code_at(at))))
  separators_spared = Set.of(with_two_mishaps(both_passes(deeds), spares_separators: true))
  for words in with_two_mishaps(both_passes(deeds)) {
    was_afresh = check_ending(deeds, words)
    if separators_spared.has(words) { expect (words, was_afresh) == (words, false) }
  }
}

test "after any two mishaps, doing what's asked gives a deed of any style as it is on paper" {
  check_two_mishaps([Paper { style: each(Style.all), sheets: each(1, 2, 3) }])
}

test "and so it does above or below another deed" {
  set_time_limit(120s)
  var papers = [
    Paper { style: each(Style.all), sheets: 2 },
    Paper { style: each(Style.with_totals, Style.unnumbered), sheets: 1 },
  ]

  if each(false, true) { papers.reverse() }
  check_two_mishaps(papers)
}

test "a rescan may have a mishap too" {
  set_time_limit(120s)
  sides = Paper { style: each(Style.all), sheets: each(1, 2, 3) }.sides("A")
  spares_separators = each(true, false)
  for first in with_a_mishap(both_passes([("A", sides)]), spares_separators) {
    var held = Trial {}
    held.scan(first)
    if held.published("A") is not none { continue }
    asked = both_passes([("A", asked_for(held.office, "A", sides))])
    for second in with_a_mishap(asked, spares_separators) {
      var trial = copy held
      trial.scan(second)
      was_afresh = trial.finish("A", sides)
      expect (first, second, trial.published("A")) == (first, second, sides)
      if spares_separators { expect (first, second, was_afresh) == (first, second, false) }
    }
  }
}

// The sides of some of a deed's sheets, for each way to choose at least one.
fn some_sheets(sides: [Text]) -> List<List<Text>> {
  var choices: List<List<Text>> = [[]]
  for sheet in sides.chunks(2) { choices = choices + choices.map(choice => choice + sheet) }
  choices[1..]
}

fn published_trial(sides: [Text]) -> Trial {
  var trial = Trial {}
  trial.scan(both_passes([("A", sides)]))
  trial
}

test "a published deed stays as it is on paper when any of its sheets are rescanned with a mishap" {
  sides = Paper { style: each(Style.all), sheets: each(1, 2, 3) }.sides("A")
  for rescanned in some_sheets(sides) {
    for words in with_a_mishap(both_passes([("A", rescanned)])) {
      var trial = published_trial(sides)
      trial.scan(words)
      expect (words, trial.published("A")) == (words, sides)
    }
  }
}

// An unnumbered side may be swapped for another sheet's, or for a blur, with nothing to show it.
test "and it keeps its numbered pages through two mishaps" {
  set_time_limit(120s)
  sides = Paper { style: each(Style.all), sheets: each(1, 2, 3) }.sides("A")
  for rescanned in some_sheets(sides) {
    rescan = both_passes([("A", rescanned)])
    separators_spared = Set.of(with_two_mishaps(rescan, spares_separators: true))
    for words in with_two_mishaps(rescan) {
      var trial = published_trial(sides)
      trial.scan(words)
      if not separators_spared.has(words) { _ = trial.finish("A", sides) }
      expect (words, numbered_only(trial.published("A") else [])) == (words, numbered_only(sides))
    }
  }
}

fn numbered_only(sides: [Text]) -> List<Text> {
  sides.map(side => if side.starts_with("_") { "_" } else { side })
}

// If doing what's asked doesn't help, the clerk gives up on the printed numbers, but only when the
// problem list suggests that.
fn Trial.persist(edit self, code: Str, sides: [Text]) {
  _ = @finish(code, sides)
  held = @office.ledger.held.get(code) else return
  if problems.outcome(held).contains("marked unnumbered") {
    @scan(marked_passes(code, "unnumbered", sides))
  }
}

type Mark = Int where 0 <= it <= 9  // 0 is no number.
type Numbering = List<(Mark, Mark)> where 1 <= it.size <= 4

fn sides_marked(numbering: Numbering) -> List<Text> {
  marks = numbering.flat_map(((front, back)) => [front, back])
  List.filled_by(marks.size, at => if marks[at] == 0 { "_.A{at}" } else { "{marks[at]}.A{at}" })
}

test "however a deed is numbered, the problem list leads to its being published" (
  numbering: Numbering,
) {
  sides = sides_marked(numbering)
  var trial = Trial {}
  trial.scan(both_passes([("A", sides)]))
  trial.persist("A", sides)
  expect trial.published("A") == sides
}

test "a scan under a marked separator may have a mishap too" {
  (mark, first_number) = each(("afresh", 0), ("afresh", 1), ("unnumbered", 1), ("unnumbered", 101))
  sides = List.filled_by(each(2, 4, 6), at => {
    if first_number == 0 { "_.A{at}" } else { "{first_number + at}.A{at}" }
  })

  for words in with_a_mishap(marked_passes("A", mark, sides), spares_separators: true) {
    var trial = Trial {}
    trial.scan(words)
    if trial.office.ledger.held.get("A") is some(held) {
      // The clerk uses the separator that's on the deed, unless the list says otherwise.
      asked = asked_for(trial.office, "A", sides)
      is_warned = problems.outcome(held).contains("under an unmarked separator")
      trial.scan(
        if is_warned { both_passes([("A", asked)]) } else { marked_passes("A", mark, asked) }
      )
    }

    expect (words, trial.published("A")) == (words, sides)
  }
}

// Every way that one number among these words can be read as another.
fn with_a_misread(words: [Text]) -> List<List<Text>> {
  var ways = List<List<Text>>()
  for at, word in words {
    if not word.bytes[0].is_digit() { continue }
    for digit in 1..=7 {
      ways.push(words[..at] + ["{digit}{word[1..]}"] + words[at + 1..])
    }
  }

  ways
}

// Which side of the paper each of these is, whatever was read on it.
fn tags(sides: [Text]) -> List<Text> { sides.map(side => copy (side.cut('.').1 else side)) }

test "a misread number in a held deed's rescan doesn't put a page in the wrong place" {
  set_time_limit(120s)
  sides = Paper { style: each(Style.all), sheets: each(1, 2, 3) }.sides("A")
  for first in with_a_mishap(both_passes([("A", sides)]), spares_separators: true) {
    var held = Trial {}
    held.scan(first)
    if held.published("A") is not none { continue }
    for second in with_a_misread(both_passes([("A", asked_for(held.office, "A", sides))])) {
      var trial = copy held
      trial.scan(second)
      trial.persist("A", sides)
      expect (first, second, tags(trial.published("A") else [])) == (first, second, tags(sides))
    }
  }
}

test "nor does one in a published deed's, unless it looks just like a rescan of other sheets" {
  sides = Paper { style: each(Style.all), sheets: each(1, 2, 3) }.sides("A")
  rescans = some_sheets(sides).map(rescanned => both_passes([("A", rescanned)]))
  for words in rescans.flat_map(rescan => with_a_misread(rescan)) {
    if rescans.any(other => other != words and as_seen(other) == as_seen(words)) { continue }
    var trial = published_trial(sides)
    trial.scan(words)
    trial.persist("A", sides)
    expect (words, tags(trial.published("A") else [])) == (words, tags(sides))
  }
}

test "after any two mishaps, a deed with an unnumbered sheet anywhere in it is as it is on paper" {
  set_time_limit(120s)
  numbered = Paper { style: :numbered, sheets: 3 }.sides("A")
  at = each(0..=3) * 2
  sides = numbered[..at] + ["_.plan", "_.plan-back"] + numbered[at..]
  for words in with_two_mishaps(both_passes([("A", sides)])) {
    var trial = Trial {}
    trial.scan(words)
    trial.persist("A", sides)
    published = trial.published("A") else panic("it's still held after {words}")
    left_no_trace = published != sides and could_be(words, [("A", published)])
    if not left_no_trace { expect (words, published) == (words, sides) }
  }
}

const plans: List<Text> = ["_.plan", "_.plan-back", "_.map", "_.map-back"]

// Each way that one of A's sides can jam and be fed again, while another is missed.
fn with_a_jam_and_a_miss(sides: [Text]) -> List<List<Text>> {
  // Under it is another deed, or else the stop would hide the turn.
  clean = both_passes([("A", sides), ("B", ["1.B0", "2.B1"])])
  sides.flat_map(jammed => {
    sides.filter(side => side != jammed).map(missed => {
      clean.flat_map(word => {
        fed: List<Text> = if word == jammed {
          [word, "|", word]
        } else if word == missed {
          []
        } else {
          [word]
        }

        fed
      })
    })
  })
}

test "in a numbered deed, a side that's fed twice is never published in a missed one's place" {
  numbered =
    Paper { style: each(Style.all.filter(style => style is not :unnumbered)), sheets: 3 }.sides("A")
  at = each(0..=3) * 2
  sides = numbered[..at] + plans[..each(0, 2, 4)] + numbered[at..]
  for words in with_a_jam_and_a_miss(sides) {
    var trial = Trial {}
    trial.scan(words)
    expect (words, trial.published("A")) == (words, none)
  }
}

test "nor is it in a rescan of such a deed's unnumbered sheets" {
  numbered = Paper { style: :numbered, sheets: 1 }.sides("A")
  var held = Trial {}
  held.scan(["A", "1.A0", "_!.plan", "_!.map", "|", "_.map-back", "_.plan-back", "2.A1", "A'"])
  if each(false, true) { held.lay_out_by_eye(numbered + plans) }
  for words in with_a_jam_and_a_miss(plans) {
    var trial = copy held
    trial.scan(words)
    expect (words, trial.published("A")) == (words, none)
    _ = trial.finish("A", numbered + plans)
    expect (words, trial.published("A")) == (words, numbered + plans)
  }
}

// Two deeds, and each way that the lower one's separator can have a mishap in both passes.
fn with_a_bad_separator(upper: [Text], lower: [Text]) -> List<List<Text>> {
  clean = both_passes([("A", upper), ("B", lower)])
  Mishap.all.flat_map(on_back => {
    Mishap.all.map(on_front => {
      var words = copy clean
      suffer(edit words, on_back, u8(words.find("B'") else panic("B has a back")))
      suffer(edit words, on_front, u8(words.find("B") else panic("B has a front")))
      words
    })
  })
}

test "scanning all of a held deed again never publishes its neighbor's pages in it" {
  upper = Paper { style: each(Style.all), sheets: each(1, 2) }.sides("A")
  lower = Paper { style: each(Style.all), sheets: each(1, 2) }.sides("B")
  for words in with_a_bad_separator(upper, lower) {
    var trial = Trial {}
    trial.scan(words)
    if trial.published("A") is not none { continue }
    trial.scan(both_passes([("A", upper)]))
    expect (words, trial.published("A") else upper) == (words, upper)
  }
}

test "the problem list isn't empty while a sheet that was scanned is in no published deed" {
  upper = Paper { style: each(Style.all), sheets: each(1, 2) }.sides("A")
  lower = Paper { style: each(Style.all), sheets: each(1, 2) }.sides("B")
  for words in with_a_bad_separator(upper, lower) {
    var trial = Trial {}
    trial.scan(words)

    // The clerk only knows of the deeds that the list names.
    for (code, sides) in [("A", upper), ("B", lower)] {
      if trial.office.ledger.held.has(code) { trial.persist(code, sides) }
    }

    if trial.office.listed().is_empty() {
      published = (trial.published("A") else []) + (trial.published("B") else [])
      expect (words, published) == (words, upper + lower)
    }
  }
}

test "but jams and misfeeds among a deed's own sheets leave nothing on it" {
  sides = Paper { style: each(Style.all), sheets: each(1, 2, 3) }.sides("A")
  for words in with_two_mishaps(both_passes([("A", sides)]), spares_separators: true) {
    var trial = Trial {}
    trial.scan(words)
    _ = trial.finish("A", sides)
    expect (words, trial.office.listed()) == (words, "")
  }
}

// The last sheets can go missing without a trace, unless there's a total.
test "whichever sheets of a one-sided deed stick together, it ends up as it is on paper" {
  style = each(Style.backs_blank, Style.backs_blank_with_totals)
  sides = Paper { style, sheets: each(2, 3, 4) }.sides("A")
  for fed in some_sheets(sides) {
    if style is :backs_blank and fed == sides[..fed.size] { continue }
    for words in with_a_mishap(both_passes([("A", fed)]), spares_separators: true) {
      var trial = Trial {}
      trial.scan(words)
      was_afresh = trial.finish("A", sides)
      expect (words, trial.published("A"), was_afresh) == (words, sides, false)
    }
  }
}

// All that people can see of a deed, apart from its separators.
fn Trial.shelved(self, code: Str) -> (List<Text>?, List<Size>, Text) {
  record = @office.record(code)
  replaced = record.replaced.map(page => page.files[0].serial)
  (@published(code), replaced, @office.listed())
}

test "a published deed's marked separator then does just what an unmarked one does" {
  set_time_limit(120s)
  mark = each("afresh", "unnumbered")
  sides = Paper { style: each(Style.all), sheets: each(1, 2, 3) }.sides("A")
  var published = Trial {}
  published.scan(marked_passes("A", mark, sides))
  for rescanned in some_sheets(sides) {
    for words in with_a_mishap(marked_passes("A", mark, rescanned)) {
      var marked = copy published, unmarked = copy published
      marked.scan(words)
      unmarked.scan(words.map(word => word.replace(":{mark}", "")))
      expect (words, marked.published("A")) == (words, sides)
      expect (words, marked.shelved("A")) == (words, unmarked.shelved("A"))
    }
  }
}

// A stack with A's first sheet in it, and B's last. The clerk may forget B's separator.
fn stack_of_rescans(sides: [Text], is_on_top: Bool, forgets: Bool) -> List<Text> {
  above: List<(Text, List<Text>)> = if is_on_top { [] } else { [("C", ["1.C0", "2.C1"])] }
  words = both_passes(above + [("A", sides[..2]), ("B", ["7.B6", "8.B7"])])
  words.filter(word => not forgets or word is not "B" | "B'")
}

test "and so it does wherever its stack is given up and started again, even twice" {
  set_time_limit(120s)
  mark = each("afresh", "unnumbered")
  sides = Paper { style: each(Style.all), sheets: 3 }.sides("A")
  is_on_top = each(true, false)
  var published = Trial {}
  published.scan(marked_passes("A", mark, sides))
  mistaken = stack_of_rescans(sides, is_on_top, forgets: true)
  for stop in 1..mistaken.size {
    for first in with_a_mishap(mistaken[..stop]) {
      if first.has("A'") and not first.has("C") { continue }  // That looks like a finished stack.
      var marked = copy published, unmarked = copy published
      tries = [first, mistaken[..stop], stack_of_rescans(sides, is_on_top, forgets: false)]
      for words in tries {
        marked.scan(words.map(word => if word == "A" { "A:{mark}" } else { word }))
        unmarked.scan(words)
      }

      expect (tries, (marked.office.deeds.get("A")?.sheet_count() else 0) >= 3) == (tries, true)
      expect (tries, marked.shelved("A")) == (tries, unmarked.shelved("A"))
    }
  }
}

test "whatever a false start told of, the rescan after it puts no page in another's place" {
  numbered = Paper { style: :numbered, sheets: 2 }.sides("A")
  at = each(0..=2) * 2
  sides = numbered[..at] + ["_.plan", "_.plan-back"] + numbered[at..]
  for rescanned in some_sheets(sides) {
    for number in 1..=11 {
      var trial = published_trial(sides)
      trial.scan(["A", "{number}.B"])
      trial.scan(both_passes([("A", rescanned)]))
      expect (rescanned, number, trial.published("A") else sides) == (rescanned, number, sides)
    }
  }
}

const styles_with_totals: List<Style> = [
  :with_totals,
  :last_back_blank_with_totals,
  :backs_blank_with_totals,
]

fn total_of(sides: [Text]) -> Text {
  sides[0].cut('.').0.cut('/').1 else panic("{sides[0]} has no total")
}

// Scans another deed's sheets as a rescan of A, and then has the clerk finish A with its own paper.
fn check_wrong_sheets(take trial: Trial, sides: [Text], wrong: [Text]) {
  before = trial.office.deeds.get("A")?.placed() else []
  first_serial = trial.office.ledger.next_serial
  trial.scan(wrong)
  record = copy trial.office.record()
  expect (wrong, record.placed().all(page => before.has(page))) == (wrong, true)

  separators = pages.files_of(record.separators).map(file => file.serial)
  var refused = List<Size>()
  for serial in first_serial..trial.office.ledger.next_serial {
    if not separators.has(serial) { refused.push(serial) }
  }

  _ = trial.finish("A", sides)
  strays = trial.office.ledger.strays.map(stray => stray.file.serial)
  expect (wrong, trial.published("A")) == (wrong, sides)
  expect (wrong, strays.filter(serial => refused.has(serial)).sorted()) == (wrong, refused)
}

test "sheets with another deed's total end up as strays, whatever else happens to them" {
  set_time_limit(120s)
  sides = Paper { style: each(styles_with_totals), sheets: 2 }.sides("A")
  other = Paper { style: each(styles_with_totals), sheets: each(1, 2, 3) }.sides("B")
  if total_of(other) == total_of(sides) { return }

  // The deed is published, or else held because one of its pages was spoiled.
  var first = both_passes([("A", sides)]), trial = Trial {}
  if each(none, 2, 5) is some(place) { suffer(edit first, :empty_image, u8(place)) }
  trial.scan(first)
  for picked in some_sheets(other) {
    if picked == other and other.size > sides.size { continue }  // It looks like a longer A.
    for wrong in with_a_mishap(both_passes([("A", picked)]), spares_separators: true) {
      if wrong.any(word => word.contains("/")) { check_wrong_sheets(trial, sides, wrong) }
    }
  }
}

test "and so do a deed's own sheets that run on into another's, whatever was placed before" {
  set_time_limit(120s)
  sides = Paper { style: each(styles_with_totals), sheets: 2 }.sides("A")
  other = Paper { style: each(styles_with_totals), sheets: each(1, 2, 3) }.sides("B")
  if total_of(other) == total_of(sides) { return }

  // The deed is published, or held with some of its pages placed, or with none.
  var trial = Trial {}
  trial.scan(both_passes([("A", sides[..each(4, 3, 0)])]))
  for own in some_sheets(sides) {
    for picked in some_sheets(other) {
      check_wrong_sheets(trial, sides, both_passes([("A", own + picked)]))
    }
  }
}

test "a deed that's held for stops in both passes, and no other, has the advice about --pause" {
  numbered = Paper { style: each(Style.numbered, Style.unnumbered), sheets: 2 }.sides("A")
  at = each(0..=2) * 2
  sides = numbered[..at] + ["_.plan", "_.plan-back"] + numbered[at..]
  var advised = 0

  // Under it is another deed, or else the stops would hide the turn of one with no numbers.
  for words in with_two_mishaps(both_passes([("A", sides), ("B", ["1.B0", "2.B1"])])) {
    var trial = Trial {}
    trial.scan(words)
    line = problems.outcome(trial.office.ledger.held.get("A") else continue)
    has_advice = line.ends_with("set --pause to longer than that takes.")
    expect (words, has_advice) == (words, line.contains("both passes stopped among unnumbered"))
    if has_advice { advised += 1 }
  }

  expect advised > 0
}

// The clerk looks at each of A's scans, and places the first good one of each side.
fn Trial.lay_out_by_eye(edit self, sides: [Text]) {
  record = copy @office.record()
  scans = record.placed() + record.set_aside + record.replaced
  seen = @words_of(scans)
  named = sides.map(side => if seen.find(side) is some(at) { "{scans[at].serial()}" } else { "?" })
  fronts = named.chunks(2).map(sheet => copy sheet[0]).join(" ")
  backs = named.chunks(2).map(sheet => copy sheet[1]).join(" ")
  unused = scans.map(page => "{page.serial()}").filter(name => not named.has(name)).join(" ")
  @office.lay_out("deed: A; fronts: {fronts}; backs: {backs}; unused: {unused}")
}

test "after any two mishaps, a layout by eye and a rescan of what it lacks give the paper's deed" {
  set_time_limit(120s)
  sides = Paper { style: each(Style.all), sheets: each(1, 2, 3) }.sides("A")
  for words in with_two_mishaps(both_passes([("A", sides)]), spares_separators: true) {
    var trial = Trial {}
    trial.scan(words)
    trial.lay_out_by_eye(sides)
    if trial.published("A") is none {
      asked = asked_for(trial.office, "A", sides)
      expect (words, asked)
        == (
          words,
          sides.chunks(2)
            .filter(sheet => not sheet.all(side => words.has(side)))
            .flat_map(sheet => copy sheet),
        )
      trial.scan(both_passes([("A", asked)]))
    }

    expect (words, trial.published("A"), trial.office.listed()) == (words, sides, "")
  }
}

test "that rescan may have a mishap too" {
  set_time_limit(120s)
  sides = Paper { style: each(Style.all), sheets: each(1, 2, 3) }.sides("A")
  for first in with_a_mishap(both_passes([("A", sides)]), spares_separators: true) {
    var held = Trial {}
    held.scan(first)
    held.lay_out_by_eye(sides)
    if held.published("A") is not none { continue }
    for second in with_a_mishap(both_passes([("A", asked_for(held.office, "A", sides))])) {
      var trial = copy held
      trial.scan(second)
      _ = trial.finish("A", sides)
      expect (first, second, trial.published("A")) == (first, second, sides)
    }
  }
}

// The sides whose bits are set in `mask` are called blank, whatever is printed on them.
fn called_blank(sides: [Text], mask: Int) -> List<Text> {
  List.filled_by(sides.size, at => {
    if ((mask >> at) & 1) == 1 { sides[at].replace(".", "-.") } else { sides[at] }
  })
}

// No number in these styles counts an unnumbered side, so only a side's own number keeps it.
fn without_blanks(sides: [Text]) -> List<Text> {
  if sides.all(side => side.contains("-")) { return sides }
  sides.filter(side => not side.starts_with("_-"))
}

fn Trial.in_folder(self, code: Str) -> List<Text> {
  record = @office.record(code)
  @words_of(blanks.part_sides(record).kept.filter_map(side => side))
}

test "whichever sides are called blank, the others are published as they are on paper" {
  paper = Paper { style: each(Style.all), sheets: each(1, 2, 3) }
  for mask in 0..1 << (paper.sheets * 2) {
    sides = called_blank(paper.sides("A"), mask)
    var trial = Trial {}
    trial.scan(both_passes([("A", sides)]))
    expect trial.published("A") == sides and trial.in_folder("A") == without_blanks(sides)
  }
}

test "calling sides blank changes nothing that's asked for or logged, whatever the mishap" (
  paper: Paper,
  mask: u8,
  mishap: Mishap,
  place: u8,
) {
  sides = called_blank(paper.sides("A"), mask)
  var words = both_passes([("A", sides)]), trial = Trial {}, plain = Trial {}
  suffer(edit words, mishap, place)
  trial.scan(words)
  plain.scan(words.map(word => word.replace("-", "")))
  expect trial.office.deeds.values().map(known => problems.outcome(known))
    == plain.office.deeds.values().map(known => problems.outcome(known))

  _ = trial.finish("A", sides)
  expect trial.published("A") == sides and trial.in_folder("A") == without_blanks(sides)
}

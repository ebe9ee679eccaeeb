// Deeds from paper_model.tests go through a scanner that has mishaps, and what's published is
// compared with the paper.
import ./pages
import ./paper_model {
  Mishap, Numbering, Paper, Papers, Style, as_seen, both_passes, called_blank, code_at, could_be,
  marked_passes, numbered_only, plans, sides_marked, some_sheets, stack_of_rescans,
  styles_with_totals, suffer, tags, total_of, with_a_bad_separator, with_a_jam_and_a_miss,
  with_a_mishap, with_a_misread, with_two_mishaps, without_blanks,
}
import ./problems
import ./trial { Trial, asked_for, published_trial }

// Scans the papers with these mishaps, and then has a clerk do what's asked, without any.
fn check_against_paper(papers: [Paper], mishaps: [(Mishap, u8)]) {
  deeds = List.filled_by(papers.size, at => (code_at(at), papers[at].sides(code_at(at))))
  var words = both_passes(deeds), trial = Trial {}
  for (mishap, place) in mishaps { suffer(edit words, mishap, place) }
  trial.scan(words)

  for (code, sides) in deeds {
    if mishaps.is_empty() { expect trial.published(code) is not none }
    for _ in 0..2 {
      if trial.published(code) is not none { break }
      trial.scan(both_passes([(code, asked_for(trial.office, code, sides))]))
    }
  }

  for (code, sides) in deeds { expect trial.published(code) == sides }
}

test "a clean stack is published as it is on paper" (papers: Papers) {
  check_against_paper(papers, [])
}

test "after any one mishap, doing what's asked gives the deeds as they are on paper" (
  papers: Papers,
  mishap: Mishap,
  place: u8,
) {
  check_against_paper(papers, [(mishap, place)])
}

test "a stack of two deeds ends up as it is on paper, after every mishap at every place" {
  papers = [
    Paper { style: each(Style.all), sheets: 3 },
    Paper { style: each(Style.all), sheets: 2 },
  ]
  for mishap in Mishap.all {
    for place in 0..15 { check_against_paper(papers, [(mishap, u8(place))]) }
  }
}

test "after any two mishaps, a fully numbered deed is either held or as it is on paper" {
  deeds = [("A", 2), ("B", 3), ("C", 2)].map(((code, sheets)) => {
    (copy code, Paper { style: :with_totals, sheets }.sides(code))
  })

  var first_words = both_passes(deeds)
  suffer(edit first_words, each(Mishap.all), u8(each(0..first_words.size)))
  for mishap in Mishap.all {
    for place in 0..first_words.size {
      var words = copy first_words, trial = Trial {}
      suffer(edit words, mishap, u8(place))

      // If the last front blurs and its second feed never arrives, the files are just those of a
      // sound stack whose last front has no number.
      if words.filter(word => word != "~").join(" ").contains("_.blurred | | 4/4.C3") { continue }
      trial.scan(words)
      for (code, sides) in deeds {
        if trial.published(code) is some(published) { expect (words, published) == (words, sides) }
      }
    }
  }
}

// Whatever mishaps these words had, doing what's asked has to publish the deeds as they are on
// paper. Returns whether any had to be scanned afresh.
fn check_ending(deeds: [(Text, List<Text>)], words: [Text]) -> Bool {
  var trial = Trial {}, published = List<(Text, List<Text>)>(), was_afresh = false
  trial.scan(words)
  for (code, sides) in deeds {
    if trial.finish(code, sides) { was_afresh = true }
    published.push((code, trial.published(code) else panic("{code} is still held after {words}")))
  }

  were_seen = published.filter(((code, _)) => words.has(code) or words.has("{code}'"))
  left_no_trace = published != deeds and could_be(words, were_seen)
  if not left_no_trace { expect (words, published) == (words, deeds) }
  was_afresh
}

// Only trouble with a separator can make a deed look longer than it is.
fn check_two_mishaps(papers: [Paper]) {
  deeds = List.filled_by(papers.size, at => (code_at(at), papers[at].sides(code_at(at))))
  separators_spared = Set.of(with_two_mishaps(both_passes(deeds), spares_separators: true))
  for words in with_two_mishaps(both_passes(deeds)) {
    was_afresh = check_ending(deeds, words)
    if separators_spared.has(words) { expect (words, was_afresh) == (words, false) }
  }
}

test "after any two mishaps, doing what's asked gives a deed of any style as it is on paper" {
  check_two_mishaps([Paper { style: each(Style.all), sheets: each(1, 2, 3) }])
}

test "after any two mishaps, doing what's asked gives both deeds of a stack as they are on paper" {
  set_time_limit(120s)
  var papers = [
    Paper { style: each(Style.all), sheets: 2 },
    Paper { style: each(Style.with_totals, Style.unnumbered), sheets: 1 },
  ]

  if each(false, true) { papers.reverse() }
  check_two_mishaps(papers)
}

test "a deed ends up as it is on paper after a mishap in its first trip and one in its rescan" {
  set_time_limit(120s)
  sides = Paper { style: each(Style.all), sheets: each(1, 2, 3) }.sides("A")
  spares_separators = each(true, false)
  for first in with_a_mishap(both_passes([("A", sides)]), spares_separators) {
    var held = Trial {}
    held.scan(first)
    if held.published("A") is not none { continue }
    asked = both_passes([("A", asked_for(held.office, "A", sides))])
    for second in with_a_mishap(asked, spares_separators) {
      var trial = copy held
      trial.scan(second)
      was_afresh = trial.finish("A", sides)
      expect (first, second, trial.published("A")) == (first, second, sides)
      if spares_separators { expect (first, second, was_afresh) == (first, second, false) }
    }
  }
}

test "a published deed stays as it is on paper when any of its sheets are rescanned with a mishap" {
  sides = Paper { style: each(Style.all), sheets: each(1, 2, 3) }.sides("A")
  for rescanned in some_sheets(sides) {
    for words in with_a_mishap(both_passes([("A", rescanned)])) {
      var trial = published_trial(sides)
      trial.scan(words)
      expect (words, trial.published("A")) == (words, sides)
    }
  }
}

// An unnumbered side may be swapped for another sheet's, or for a blur, with nothing to show it.
test "a published deed keeps its numbered pages through a rescan with two mishaps" {
  set_time_limit(120s)
  sides = Paper { style: each(Style.all), sheets: each(1, 2, 3) }.sides("A")
  for rescanned in some_sheets(sides) {
    rescan = both_passes([("A", rescanned)])
    separators_spared = Set.of(with_two_mishaps(rescan, spares_separators: true))
    for words in with_two_mishaps(rescan) {
      var trial = published_trial(sides)
      trial.scan(words)
      if not separators_spared.has(words) { _ = trial.finish("A", sides) }
      expect (words, numbered_only(trial.published("A") else [])) == (words, numbered_only(sides))
    }
  }
}

test "however a deed is numbered, the problem list leads to its being published" (
  numbering: Numbering,
) {
  sides = sides_marked(numbering)
  var trial = Trial {}
  trial.scan(both_passes([("A", sides)]))
  trial.persist("A", sides)
  expect trial.published("A") == sides
}

test "a deed under a marked separator ends up as it is on paper after any one mishap" {
  (mark, first_number) = each(("afresh", 0), ("afresh", 1), ("unnumbered", 1), ("unnumbered", 101))
  sides = List.filled_by(each(2, 4, 6), at => {
    if first_number == 0 { "_.A{at}" } else { "{first_number + at}.A{at}" }
  })

  for words in with_a_mishap(marked_passes("A", mark, sides), spares_separators: true) {
    var trial = Trial {}
    trial.scan(words)
    if trial.office.ledger.held.get("A") is some(held) {
      // The clerk uses the separator that's on the deed, unless the list says otherwise.
      asked = asked_for(trial.office, "A", sides)
      is_warned = problems.outcome(held).contains("under an unmarked separator")
      trial.scan(
        if is_warned { both_passes([("A", asked)]) } else { marked_passes("A", mark, asked) }
      )
    }

    expect (words, trial.published("A")) == (words, sides)
  }
}

test "a misread number in a held deed's rescan doesn't put a page in the wrong place" {
  set_time_limit(120s)
  sides = Paper { style: each(Style.all), sheets: each(1, 2, 3) }.sides("A")
  for first in with_a_mishap(both_passes([("A", sides)]), spares_separators: true) {
    var held = Trial {}
    held.scan(first)
    if held.published("A") is not none { continue }
    for second in with_a_misread(both_passes([("A", asked_for(held.office, "A", sides))])) {
      var trial = copy held
      trial.scan(second)
      trial.persist("A", sides)
      expect (first, second, tags(trial.published("A") else [])) == (first, second, tags(sides))
    }
  }
}

test "a misread in a published deed's rescan misplaces no page, unless it mimics other sheets" {
  sides = Paper { style: each(Style.all), sheets: each(1, 2, 3) }.sides("A")
  rescans = some_sheets(sides).map(rescanned => both_passes([("A", rescanned)]))
  for words in rescans.flat_map(rescan => with_a_misread(rescan)) {
    if rescans.any(other => other != words and as_seen(other) == as_seen(words)) { continue }
    var trial = published_trial(sides)
    trial.scan(words)
    trial.persist("A", sides)
    expect (words, tags(trial.published("A") else [])) == (words, tags(sides))
  }
}

test "after any two mishaps, a deed with an unnumbered sheet anywhere in it is as it is on paper" {
  set_time_limit(120s)
  numbered = Paper { style: :numbered, sheets: 3 }.sides("A")
  at = each(0..=3) * 2
  sides = numbered[..at] + ["_.plan", "_.plan-back"] + numbered[at..]
  for words in with_two_mishaps(both_passes([("A", sides)])) {
    var trial = Trial {}
    trial.scan(words)
    trial.persist("A", sides)
    published = trial.published("A") else panic("it's still held after {words}")
    left_no_trace = published != sides and could_be(words, [("A", published)])
    if not left_no_trace { expect (words, published) == (words, sides) }
  }
}

test "in a numbered deed, a side that's fed twice is never published in a missed one's place" {
  numbered =
    Paper { style: each(Style.all.filter(style => style is not :unnumbered)), sheets: 3 }.sides("A")
  at = each(0..=3) * 2
  sides = numbered[..at] + plans[..each(0, 2, 4)] + numbered[at..]
  for words in with_a_jam_and_a_miss(sides) {
    var trial = Trial {}
    trial.scan(words)
    expect (words, trial.published("A")) == (words, none)
  }
}

test "in a rescan of a numbered deed's plans, a side that's fed twice never fills a missed one" {
  numbered = Paper { style: :numbered, sheets: 1 }.sides("A")
  var held = Trial {}
  held.scan(["A", "1.A0", "_!.plan", "_!.map", "|", "_.map-back", "_.plan-back", "2.A1", "A'"])
  if each(false, true) { held.lay_out_by_eye(numbered + plans) }
  for words in with_a_jam_and_a_miss(plans) {
    var trial = copy held
    trial.scan(words)
    expect (words, trial.published("A")) == (words, none)
    _ = trial.finish("A", numbered + plans)
    expect (words, trial.published("A")) == (words, numbered + plans)
  }
}

test "scanning all of a held deed again never publishes its neighbor's pages in it" {
  upper = Paper { style: each(Style.all), sheets: each(1, 2) }.sides("A")
  lower = Paper { style: each(Style.all), sheets: each(1, 2) }.sides("B")
  for words in with_a_bad_separator(upper, lower) {
    var trial = Trial {}
    trial.scan(words)
    if trial.published("A") is not none { continue }
    trial.scan(both_passes([("A", upper)]))
    expect (words, trial.published("A") else upper) == (words, upper)
  }
}

test "the problem list isn't empty while a sheet that was scanned is in no published deed" {
  upper = Paper { style: each(Style.all), sheets: each(1, 2) }.sides("A")
  lower = Paper { style: each(Style.all), sheets: each(1, 2) }.sides("B")
  for words in with_a_bad_separator(upper, lower) {
    var trial = Trial {}
    trial.scan(words)

    // The clerk only knows of the deeds that the list names.
    for (code, sides) in [("A", upper), ("B", lower)] {
      if trial.office.ledger.held.has(code) { trial.persist(code, sides) }
    }

    if trial.office.listed().is_empty() {
      published = (trial.published("A") else []) + (trial.published("B") else [])
      expect (words, published) == (words, upper + lower)
    }
  }
}

test "jams and misfeeds among a deed's own sheets leave nothing on the problem list" {
  sides = Paper { style: each(Style.all), sheets: each(1, 2, 3) }.sides("A")
  for words in with_two_mishaps(both_passes([("A", sides)]), spares_separators: true) {
    var trial = Trial {}
    trial.scan(words)
    _ = trial.finish("A", sides)
    expect (words, trial.office.listed()) == (words, "")
  }
}

// The last sheets can go missing without a trace, unless there's a total.
test "whichever sheets of a one-sided deed stick together, it ends up as it is on paper" {
  style = each(Style.backs_unnumbered, Style.backs_unnumbered_with_totals)
  sides = Paper { style, sheets: each(2, 3, 4) }.sides("A")
  for fed in some_sheets(sides) {
    if style is :backs_unnumbered and fed == sides[..fed.size] { continue }
    for words in with_a_mishap(both_passes([("A", fed)]), spares_separators: true) {
      var trial = Trial {}
      trial.scan(words)
      was_afresh = trial.finish("A", sides)
      expect (words, trial.published("A"), was_afresh) == (words, sides, false)
    }
  }
}

test "a published deed's last marked separator does just what an unmarked one does" {
  set_time_limit(120s)
  mark = each("afresh", "unnumbered")
  sides = Paper { style: each(Style.all), sheets: each(1, 2, 3) }.sides("A")
  var published = Trial {}
  published.scan(marked_passes("A", mark, sides))
  for rescanned in some_sheets(sides) {
    for words in with_a_mishap(marked_passes("A", mark, rescanned)) {
      var marked = copy published, unmarked = copy published
      marked.scan(words)
      unmarked.scan(words.map(word => word.replace(":{mark}", "")))
      expect (words, marked.published("A")) == (words, sides)
      expect (words, marked.shelved("A")) == (words, unmarked.shelved("A"))
    }
  }
}

test "a published deed's last mark changes nothing wherever its stack is restarted, even twice" {
  set_time_limit(120s)
  mark = each("afresh", "unnumbered")
  sides = Paper { style: each(Style.all), sheets: 3 }.sides("A")
  is_on_top = each(true, false)
  var published = Trial {}
  published.scan(marked_passes("A", mark, sides))
  mistaken = stack_of_rescans(sides, is_on_top, forgets: true)
  for stop in 1..mistaken.size {
    for first in with_a_mishap(mistaken[..stop]) {
      if first.has("A'") and not first.has("C") { continue }  // That looks like a finished stack.
      var marked = copy published, unmarked = copy published
      tries = [first, mistaken[..stop], stack_of_rescans(sides, is_on_top, forgets: false)]
      for words in tries {
        marked.scan(words.map(word => if word == "A" { "A:{mark}" } else { word }))
        unmarked.scan(words)
      }

      expect (tries, (marked.office.deeds.get("A")?.sheet_count() else 0) >= 3) == (tries, true)
      expect (tries, marked.shelved("A")) == (tries, unmarked.shelved("A"))
    }
  }
}

test "whatever a false start told of, the rescan after it puts no page in another's place" {
  numbered = Paper { style: :numbered, sheets: 2 }.sides("A")
  at = each(0..=2) * 2
  sides = numbered[..at] + ["_.plan", "_.plan-back"] + numbered[at..]
  for rescanned in some_sheets(sides) {
    for number in 1..=11 {
      var trial = published_trial(sides)
      trial.scan(["A", "{number}.B"])
      trial.scan(both_passes([("A", rescanned)]))
      expect (rescanned, number, trial.published("A") else sides) == (rescanned, number, sides)
    }
  }
}

// Scans another deed's sheets as a rescan of A, and then has the clerk finish A with its own paper.
fn check_wrong_sheets(take trial: Trial, sides: [Text], wrong: [Text]) {
  before = trial.office.deeds.get("A")?.placed() else []
  first_serial = trial.office.ledger.next_serial
  trial.scan(wrong)
  record = copy trial.office.record()
  expect (wrong, record.placed().all(page => before.has(page))) == (wrong, true)

  separators = pages.files_of(record.separators).map(file => file.serial)
  var refused = List<Size>()
  for serial in first_serial..trial.office.ledger.next_serial {
    if not separators.has(serial) { refused.push(serial) }
  }

  _ = trial.finish("A", sides)
  strays = trial.office.ledger.strays.map(stray => stray.file.serial)
  expect (wrong, trial.published("A")) == (wrong, sides)
  expect (wrong, strays.filter(serial => refused.has(serial)).sorted()) == (wrong, refused)
}

test "sheets with another deed's total end up as strays, whatever else happens to them" {
  set_time_limit(120s)
  sides = Paper { style: each(styles_with_totals), sheets: 2 }.sides("A")
  other = Paper { style: each(styles_with_totals), sheets: each(1, 2, 3) }.sides("B")
  if total_of(other) == total_of(sides) { return }

  // The deed is published, or else held because one of its pages was spoiled.
  var first = both_passes([("A", sides)]), trial = Trial {}
  if each(none, 2, 5) is some(place) { suffer(edit first, :empty_image, u8(place)) }
  trial.scan(first)
  for picked in some_sheets(other) {
    if picked == other and other.size > sides.size { continue }  // It looks like a longer A.
    for wrong in with_a_mishap(both_passes([("A", picked)]), spares_separators: true) {
      if wrong.any(word => word.contains("/")) { check_wrong_sheets(trial, sides, wrong) }
    }
  }
}

test "a rescan that runs on into another total ends up as strays, whatever was placed before" {
  set_time_limit(120s)
  sides = Paper { style: each(styles_with_totals), sheets: 2 }.sides("A")
  other = Paper { style: each(styles_with_totals), sheets: each(1, 2, 3) }.sides("B")
  if total_of(other) == total_of(sides) { return }

  // The deed is published, or held with some of its pages placed, or with none.
  var trial = Trial {}
  trial.scan(both_passes([("A", sides[..each(4, 3, 0)])]))
  for own in some_sheets(sides) {
    for picked in some_sheets(other) {
      check_wrong_sheets(trial, sides, both_passes([("A", own + picked)]))
    }
  }
}

test "a deed that's held for stops in both passes, and no other, has the advice about --pause" {
  numbered = Paper { style: each(Style.numbered, Style.unnumbered), sheets: 2 }.sides("A")
  at = each(0..=2) * 2
  sides = numbered[..at] + ["_.plan", "_.plan-back"] + numbered[at..]
  var advised = 0

  // Under it is another deed, or else the stops would hide the turn of one with no numbers.
  for words in with_two_mishaps(both_passes([("A", sides), ("B", ["1.B0", "2.B1"])])) {
    var trial = Trial {}
    trial.scan(words)
    line = problems.outcome(trial.office.ledger.held.get("A") else continue)
    has_advice = line.ends_with("set --pause to longer than that takes.")
    expect (words, has_advice) == (words, line.contains("both passes stopped among unnumbered"))
    if has_advice { advised += 1 }
  }

  expect advised > 0
}

test "after any two mishaps, a layout by eye and a rescan of what it lacks give the paper's deed" {
  set_time_limit(120s)
  sides = Paper { style: each(Style.all), sheets: each(1, 2, 3) }.sides("A")
  for words in with_two_mishaps(both_passes([("A", sides)]), spares_separators: true) {
    var trial = Trial {}
    trial.scan(words)
    trial.lay_out_by_eye(sides)
    if trial.published("A") is none {
      asked = asked_for(trial.office, "A", sides)
      expect (words, asked)
        == (
          words,
          sides.chunks(2)
            .filter(sheet => not sheet.all(side => words.has(side)))
            .flat_map(sheet => copy sheet),
        )
      trial.scan(both_passes([("A", asked)]))
    }

    expect (words, trial.published("A"), trial.office.listed()) == (words, sides, "")
  }
}

test "a laid-out deed ends up as it is on paper after a mishap in the rescan of what it lacks" {
  set_time_limit(120s)
  sides = Paper { style: each(Style.all), sheets: each(1, 2, 3) }.sides("A")
  for first in with_a_mishap(both_passes([("A", sides)]), spares_separators: true) {
    var held = Trial {}
    held.scan(first)
    held.lay_out_by_eye(sides)
    if held.published("A") is not none { continue }
    for second in with_a_mishap(both_passes([("A", asked_for(held.office, "A", sides))])) {
      var trial = copy held
      trial.scan(second)
      _ = trial.finish("A", sides)
      expect (first, second, trial.published("A")) == (first, second, sides)
    }
  }
}

test "whichever sides are called blank, the others are published as they are on paper" {
  paper = Paper { style: each(Style.all), sheets: each(1, 2, 3) }
  for mask in 0..1 << (paper.sheets * 2) {
    sides = called_blank(paper.sides("A"), mask)
    var trial = Trial {}
    trial.scan(both_passes([("A", sides)]))
    expect trial.published("A") == sides and trial.in_folder("A") == without_blanks(sides)
  }
}

test "calling sides blank changes nothing that's asked for or logged, whatever the mishap" (
  paper: Paper,
  mask: u8,
  mishap: Mishap,
  place: u8,
) {
  sides = called_blank(paper.sides("A"), mask)
  var words = both_passes([("A", sides)]), trial = Trial {}, plain = Trial {}
  suffer(edit words, mishap, place)
  trial.scan(words)
  plain.scan(words.map(word => word.replace("-", "")))
  expect trial.office.deeds.values().map(known => problems.outcome(known))
    == plain.office.deeds.values().map(known => problems.outcome(known))

  _ = trial.finish("A", sides)
  expect trial.published("A") == sides and trial.in_folder("A") == without_blanks(sides)
}

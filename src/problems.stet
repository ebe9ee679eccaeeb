// The problem list, which clerks read.
import printf
import ./deed { Deed }
import ./layout { Fault, Refusal }
import ./ledger { Ledger, Stray }
import ./scans { File }

// A file that can't be taken from the inbox.
pub data Stuck { name: Text, reason: StuckReason }

pub table StuckReason | message: Str {
  still_open          | "is still being written"
  denied              | "may not be read"
  not_a_file          | "isn't a plain file"
}

// It's empty if there's nothing to do.
pub fn list(state: Ledger, stuck: [Stuck]) -> Text {
  held = state.held.values().sorted_by(one => one.code[..]).map(one => request(one))
  section("To scan again", held)
    + section(
      "In no deed (remove each file when it's dealt with)",
      state.strays.map(stray => stray_line(stray)),
    )
    + section("Left in the inbox", stuck.map(file => "inbox/{file.name} {file.reason.message}."))
    + section("Waiting for the rest of the stack", waiting_lines(state))
}

// A line for the log.
pub fn outcome(changed: Deed) -> Text {
  if not changed.is_complete() { return request(changed) }
  "{title(changed.code)}: published, with {changed.sheet_count().with_noun("sheet", "sheets")}."
}

fn request(held: Deed) -> Text {
  "{title(held.code)}: scan {what_to_scan(held)} again{which_separator(held)}, because {held.trouble.message}."
    + " Its scans are in held/{held.code}.{if_shorter(held)}{if_misnumbered(held)}"
    + if_fed_by_hand(held)
}

// Under the marked one that's likely still on the deed, a few sheets would be taken for all of it.
fn which_separator(held: Deed) -> Str {
  is_part = held.wanted_sheets().size < held.sheet_count()
  if is_part and held.last_mark() is not :usual { " under an unmarked separator" } else { "" }
}

// No usual rescan makes a deed shorter, so without this a clerk could be asked forever.
fn if_shorter(held: Deed) -> Text {
  if not held.has_doubtful_length() { return "" }
  page = if held.highest_page > 0 { ", or no page {held.highest_page}" } else { "" }
  " If it has fewer than {held.sheet_count()} sheets{page}, scan all of it under a separator marked afresh."
}

// Nor does any other rescan get past numbers that don't count from 1, or that are always misread.
fn if_misnumbered(held: Deed) -> Str {
  if held.trouble is not :numbers_disagree { return "" }
  " If no sheet is missing and its numbers mislead, scan all of it under a separator marked unnumbered."
}

// A sheet that's fed by hand stops both passes every time.
fn if_fed_by_hand(held: Deed) -> Str {
  if held.trouble is not :jammed_twice { return "" }
  " If a sheet has to be fed by hand, set --pause to longer than that takes."
}

fn what_to_scan(held: Deed) -> Text {
  wanted = held.wanted_sheets()
  if wanted.size == held.sheet_count() {
    return if wanted.size < 2 { "all of it" } else { "all of it (at least {wanted.size} sheets)" }
  }

  ranges_of(wanted)
    .map(((first, last)) => {
      sheets = if first == last { "sheet {first + 1}" } else { "sheets {first + 1}-{last + 1}" }
      if held.numbers_every_side() {
        "{sheets} (pages {first * 2 + 1}-{last * 2 + 2})"
      } else {
        sheets
      }
    })
    .join(" and ")
}

fn ranges_of(rising: [Size]) -> List<(Size, Size)> {
  var ranges = List<(Size, Size)>()
  for number in rising {
    if edit ranges.last() is some(range) and range.1 + 1 == number {
      range.1 = number
    } else {
      ranges.push((number, number))
    }
  }

  ranges
}

fn stray_line(stray: Stray) -> Text {
  reason = match stray.reason {
    :not_a_page => "isn't an image or a companion"
    :outside_any_deed => "wasn't under a separator"
    :unplaced_rescan(code) => "was scanned for {title(code)}, which is complete without it"
    :refused_layout(refused) => "wasn't used. {refusal(stray.file, refused)}"
  }

  "strays/{stray.file.unique_name()} {reason}."
}

// For the log too.
pub fn refusal(file: File, refused: Refusal) -> Text {
  name = if refused.code is some(code) { title(code) } else { file.name }
  "{name}: layout refused, because {explain(refused.fault)}"
}

fn explain(fault: Fault) -> Text {
  match fault {
    :unreadable_line(number) => "line {number} can't be read"
    :no_deed => "it has no deed line"
    :unknown_deed => "its deed line names an unknown deed"
    :no_sheet => "its fronts and backs lines have no sheet"
    :counts_differ(fronts, backs) =>
      "its fronts line has {fronts.with_noun("side", "sides")}, and its backs line has {backs}"
    :named_twice(scan) => "it names scan {scan} twice"
    :not_shown(scan) => "scan {scan} isn't one that --show lists"
    :left_out(scan) => "it doesn't name scan {scan}"
    :spoiled(scan) => "it places scan {scan}, which is spoiled"
    :totals_differ(scan, other) => "scan {scan} and scan {other} have different totals"
    :out_of_place(scan) => "the number on scan {scan} doesn't fit where it's placed"
    :no_room_for(page, told_by) => {
      teller = if told_by is some(scan) { "scan {scan}" } else { "an earlier scan" }
      "it leaves no room for page {page}, which {teller} tells of"
    }
  }
}

fn waiting_lines(state: Ledger) -> List<Text> {
  deeds = state.stack.open.map(open => "{title(open.code)}: the back of its separator hasn't come.")
  deeds + state.waiting_files().map(file => file.unique_name())
}

// A deed's code as it's printed on the separator.
pub fn title(code: Str) -> Text {
  code.percent_decode() else panic("a code was percent-encoded")
}

fn section(heading: Str, lines: [Text]) -> Text {
  if lines.is_empty() { return "" }
  body = lines.map(line => "  {one_line(line)}\n")
  "{heading}:\n{body.join("")}"
}

// A file's name may have anything in it.
pub fn one_line(text: Str) -> Text { printf.replace_control_chars(text.replace("\n", " ")) }

// Reads the text in which a clerk says what goes where in a deed. show.stet writes one.
import json { Json }
import ./companion { PageCount }

pub data Layout {
  code: Text,
  fronts: List<Entry> = [],
  backs: List<Entry> = [],
  unused: List<Entry> = [],
  numbers_mislead: Bool = false,
}

// Scans go by their serials. A span may run downwards.
pub type Entry = wanted | scan(Size) | span(first: Size, last: Size)

pub type Fault =
  | unreadable_line(Size)
  | no_deed
  | unknown_deed
  | no_sheet
  | counts_differ(fronts: Size, backs: Size)
  | named_twice(scan: Size)
  | not_shown(scan: Size)
  | left_out(scan: Size)
  | spoiled(scan: Size)
  | totals_differ(scan: Size, other: Size)
  | out_of_place(scan: Size)
  | no_room_for(page: PageCount, told_by: Size?)  // The scan that told of it may be a stray by now.

pub Fault is Json

pub data Refusal is Json { code: Text?, fault: Fault }

// Fails with a Refusal. That has the deed's code even if an earlier line can't be read.
pub fn parse(text: Str) -> Layout {
  var found = Layout { code: "" }, keys = Set<Text>(), first_fault: Fault? = none
  for at, line in text.lines() {
    if not found.add_line(line.trim(), edit keys) {
      first_fault = first_fault else :unreadable_line(at + 1)
    }
  }

  if found.code.is_empty() {
    fail Refusal { code: none, fault: first_fault else :no_deed }
  }

  if first_fault is some(fault) { fail Refusal { code: found.code, fault } }
  found
}

// Returns whether the line could be read.
fn Layout.add_line(edit self, line: Str, edit keys: Set<Text>) -> Bool {
  if line.has('\0') { return false }
  if line.is_empty() or line.starts_with("#") { return true }
  (name, some(value)) = line.cut(':') else return false
  key = name.trim().lower_ascii()
  if keys.has(key) { return false }
  keys.add(key)

  words: List<Str> = value.words().list()
  match key {
    "deed" => {
      [title] = words else return false
      @code = companion.parse_code(title) else return false
    }
    "fronts" => @fronts = parse_entries(words) else return false
    "backs" => @backs = parse_entries(words) else return false
    "unused" if not words.has("?") => @unused = parse_entries(words) else return false
    "numbers" if words == ["mislead"] => @numbers_mislead = true
    else => return false
  }

  true
}

fn parse_entries(words: [Str]) -> List<Entry>? {
  var entries = List<Entry>()
  for word in words { entries.push(try parse_entry(word)) }
  entries
}

fn parse_entry(word: Str) -> Entry? {
  if word == "?" { return :wanted }
  (first, some(last)) = word.cut('-') else return :scan(try parse_serial(word))
  :span(try parse_serial(first), try parse_serial(last))
}

fn parse_serial(digits: Str) -> Size? { Size.of(try digits.parse_digits(10)) }

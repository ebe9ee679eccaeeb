// Reads the text file that comes with each image. Its lines look like `page: 3`, `page: 3 of 8`,
// `separator: D-17`, `separator: D-17 back` or `blank: yes`.
import json { Json }

// A deed has a place for every page up to its highest number, so a misread one has to be bounded.
pub type PageNumber = Int where 1 <= it <= 99_999
pub type PageCount = Int where 0 <= it <= 99_999

pub data Printed is Json { number: PageNumber, total: PageNumber? = none }

// How a front separator asks for the sheets under it to be taken.
pub type Mode =
  | usual       // as a new deed, or as rescans if the deed is known
  | afresh      // as the whole deed, whatever was scanned before
  | unnumbered  // afresh, and without believing the printed numbers

pub type Face = front(Mode) | back

// `code` is safe to use as a folder's name.
pub data Separator is Json { code: Text, face: Face }

pub type Label = unmarked | numbered(Printed) | separator(Separator) | unreadable

pub Label is Json

const max_file_name_bytes = 255

pub fn parse(contents: [u8]) -> Label {
  text = contents.utf8() else return :unreadable
  var label = Label.unmarked
  for line in lines_of(text) {
    found = parse_line(line)
    if found is :unmarked { continue }
    if label is not :unmarked { return :unreadable }
    label = found
  }

  label
}

// This is apart from the label, since it has no say in where a page goes.
pub fn says_blank(contents: [u8]) -> Bool {
  text = contents.utf8() else return false
  lines_of(text).any(line => key_and_words(line) is some((key, ["yes"])) and key == "blank")
}

fn lines_of(text: Str) -> List<Str> { text.trim_prefix("\u{feff}").lines() }

fn key_and_words(line: Str) -> (Text, List<Str>)? {
  (key, value) = line.cut(':')
  (key.trim().lower_ascii(), (try value).words().list())
}

fn parse_line(line: Str) -> Label {
  if line.is_blank() { return :unmarked }
  (key, words) = key_and_words(line) else return :unreadable
  if words.is_empty() { return :unmarked }
  match key {
    "page" => if parse_printed(words) is some(printed) { :numbered(printed) } else { :unmarked }
    "separator" => :separator(parse_separator(words) else return :unreadable)
    else => :unmarked
  }
}

// Returns none for a mark such as "iv", which says nothing about the page's place.
fn parse_printed(words: [Str]) -> Printed? {
  match words {
    [number] => Printed { number: try parse_number(number) }
    [number, "of", total] => Printed {
      number: try parse_number(number),
      total: parse_number(total),
    }
    else => none
  }
}

fn parse_number(word: Str) -> PageNumber? { PageNumber.of(try word.parse_digits(10)) }

fn parse_separator(words: [Str]) -> Separator? {
  face: Face = match words {
    [_] => :front(:usual)
    [_, "afresh"] => :front(:afresh)
    [_, "unnumbered"] => :front(:unnumbered)
    [_, "back"] => :back
    else => return none
  }

  Separator { code: try parse_code(words[0]), face }
}

// Takes a deed's code as it's printed on the separator.
pub fn parse_code(word: Str) -> Text? {
  code = folder_name(word)
  if 0 < code.size <= max_file_name_bytes { code } else { none }
}

// Title numbers often have slashes, and a name that begins with a dot would be hidden.
fn folder_name(code: Str) -> Text {
  encoded = code.percent_encode()
  if encoded.strip_prefix(".") is some(rest) { "%2E{rest}" } else { encoded }
}

// The files that the scanner delivers, and what their names say.
import json { Json }
import ./companion { Label }

// Scanners reuse names, so each file gets a serial number as it arrives.
pub data File is Json { serial: Size, name: Text }

pub fn File.unique_name(self) -> Text { "{@serial.zero_pad(9)}-{@name}" }

pub fn File.from_unique_name(unique_name: Str) -> File? {
  (serial, name) = unique_name.cut('-')
  File { serial: try Size.of(try serial.parse_digits(10)), name: try name }
}

pub type Content = image | empty_image | companion(Label) | layout(Text) | other

// A file that has been taken from the inbox, and what was found in it.
pub data Arrival is Json {
  file: File,
  written: Moment,
  content: Content,
  says_blank: Bool = false,  // It's a companion, and calls its side blank.
}

pub fn Arrival.of_companion(file: File, written: Moment, contents: [u8]) -> Arrival {
  content: Content = :companion(companion.parse(contents))
  Arrival { file, written, content, says_blank: companion.says_blank(contents) }
}

pub Content is Json

pub fn apart(a: Moment, b: Moment) -> Duration {
  if a < b { b - a } else { a - b }
}

pub fn is_layout(name: Str) -> Bool { extension(name) == "layout" }

// What part of a page a file is, if any.
pub type Kind = image | companion | other

// A name such as scan_0042 is in the series "scan_".
pub data Counter { series: Str, value: Int }

// A longer number is a timestamp or an id, and its jumps don't mean that pages were lost.
const max_counter_digits = 9

const image_extensions: List<Text> = [
  "bmp", "gif", "jp2", "jpeg", "jpg", "pbm", "pdf", "pgm", "png", "pnm", "ppm", "tif", "tiff",
  "webp",
]

pub fn extension(name: Str) -> Text { (name.cut_last('.').1 else "").lower_ascii() }

pub fn kind_of(name: Str) -> Kind {
  suffix = extension(name)
  if suffix == "txt" { :companion } else if image_extensions.has(suffix) { :image } else { :other }
}

// What an image's name shares with its companion's, which may be a.txt or a.tif.txt.
pub fn stem(name: Str) -> Str {
  base = name.cut_last('.').0
  if kind_of(name) is :companion and kind_of(base) is :image { base.cut_last('.').0 } else { base }
}

pub fn counter(name: Str) -> Counter? {
  base = stem(name)
  start = if base.bytes.find_last_where(byte => not byte.is_digit()) is some(at) {
    at + 1
  } else {
    0
  }

  if base.size - start > max_counter_digits { return none }
  Counter { series: base[..start], value: try base[start..].to_int() }
}

test "what a name says" {
  expect kind_of("a.TIF") == :image and kind_of("a.tif.txt") == :companion
  expect kind_of(each("Thumbs.db", "tif")) == :other
  expect stem(each("v1.2.tif", "v1.2.txt", "v1.2.tif.txt")) == "v1.2"
  expect counter("é_0042.tif.txt") == Counter { series: "é_", value: 42 }
  expect counter(each("cover.tif", "20270108101502.tif")) is none
}

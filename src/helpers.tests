// A short notation for what comes out of the scanner. Each word is one of:
//
//   3, 3/8   a numbered page, with the printed total     _   an unnumbered page
//   A, A'    the front and the back of a separator       ?   a page with no companion
//   A:mode   a front with a word after its code          3!  a page whose image is empty
//   |        a stop                                      ~   a page that the counter shows was lost
//
// A - after any of them, as in _- or 3-, adds `blank: yes` to the companion.
// A word can end in a tag, such as 3.new, to tell two scans apart.
import ./companion
import ./deed { Deed }
import ./ledger { Ledger }
import ./pages { Gap, Page }
import ./problems
import ./scans { File, Arrival }
import ./stack { Finished, Stack }

pub fn companion_text(word: Str) -> Text? {
  mark = word.cut('.').0.trim_chars("!")
  if mark.strip_suffix("-") is some(rest) { return "{try companion_text(rest)}blank: yes\n" }
  if mark == "?" { return none }
  if mark == "_" { return "" }
  if mark.bytes[0].is_digit() { return "page: {mark.replace("/", " of ")}\n" }
  "separator: {mark.replace("'", " back").replace(":", " ")}\n"
}

// Each page is named by its word.
pub fn scanned(words: Str) -> List<Page> {
  var found = List<Page>(), gap = Gap.unbroken
  for word in words.words() {
    if word == "|" or word == "~" {
      gap = if word == "|" { :stop } else { :lost(1) }
      continue
    }

    found.push(Page {
      files: [File { serial: found.size, name: word }],
      written: Moment.epoch(),
      label: if companion_text(word) is some(text) { companion.parse(text) } else { :unreadable },
      has_image: not word.contains("!"),
      gap,
      is_blank: companion.says_blank(companion_text(word) else ""),
    })

    gap = :unbroken
  }

  found
}

// What each separator among these words finishes, if every mark is taken to count.
pub fn finished_by(words: Str) -> List<Finished> {
  var stack = Stack {}, between = List<Page>(), finished = List<Finished>()
  for page in scanned(words) {
    :separator(separator) = page.label else {
      between.push(page)
      continue
    }

    finished.push(stack.reach(replace(edit between, []), page, separator))
    if separator.face is :front(mark) { stack.begin_deed(separator.code, mark, page) }
  }

  finished
}

pub fn shown(list: [Page]) -> Text { list.map(page => copy page.name()).join(" ") }

// The files that a scanner would write for these words. It restarts its counter at each stop.
pub fn delivered(words: Str, per_page: Duration = 1s) -> List<Arrival> {
  var files = List<Arrival>(), counter = 0, now = Moment.epoch()
  for word in words.words() {
    counter += 1
    now = now + if word == "|" { 1m } else { per_page }
    if word == "|" { counter = 0 }
    if word == "|" or word == "~" { continue }
    image = File { serial: files.size, name: "{counter}.tif" }
    files.push(Arrival {
      file: image,
      written: now,
      content: if word.contains("!") { :empty_image } else { :image },
    })

    text = companion_text(word) else continue
    file = File { serial: files.size, name: "{counter}.txt" }
    files.push(Arrival.of_companion(file, now, text))
  }

  files
}

// Each word is a file's name, and "+" is a minute's wait. A companion's page number is its serial.
pub fn arrive(names: Str) -> List<Arrival> {
  var arrived = List<Arrival>(), now = Moment.epoch()
  for name in names.words() {
    now = now + if name == "+" { 1m } else { 100ms }
    if name == "+" { continue }
    serial = arrived.size + 1
    content: scans.Content = if name.ends_with(".txt") {
      :companion(companion.parse("page: {serial}"))
    } else {
      :image
    }

    arrived.push(Arrival { file: File { serial, name }, written: now, content })
  }

  arrived
}

// Shows each page as its files' serials, with "?" if it's spoiled.
pub fn pages_of(names: Str) -> Text {
  pages.from_arrivals(arrive(names), none, 5s)
    .map(page => {
      gap = match page.gap {
        :unbroken => ""
        :stop => "| "
        :lost(count) => "lost {count} "
      }

      serials = page.files.map(file => "{file.serial}").join("+")
      "{gap}{serials}{if page.is_spoiled() { "?" } else { "" }}"
    })
    .join(" ")
}

// Stands in for an Office, with no disk: a ledger, and the deeds that it has shelved.
pub data FakeOffice {
  ledger: Ledger = Ledger {},
  deeds: Map<Text, Deed> = Map(),
  elapsed: Duration = 0s,  // when the scanner can next begin
}

// Each step is a layout of deed A if it has a colon and a space in it, and otherwise words to scan.
pub fn office_after(steps: [Str]) -> FakeOffice {
  var office = FakeOffice {}
  for step in steps {
    if step.contains(": ") { office.lay_out("deed: A; {step}") } else { office.scan(step) }
  }

  office
}

pub fn FakeOffice.receive(edit self, arrived: [Arrival]) {
  deeds = copy @deeds
  @ledger.take_in(arrived, 5s, code => deeds.get(code) else Deed(code))
  for code, shelved in @ledger.changed { @deeds[code] = shelved }
  @ledger.mark_shelved()
}

// The files for these words, if they're scanned after all that has come so far, and a stop.
pub fn FakeOffice.next_files(edit self, words: Str) -> List<Arrival> {
  var files = delivered(words)
  for edit arrival in files {
    arrival.file.serial += @ledger.next_serial
    arrival.written = arrival.written + @elapsed
  }

  if files.last() is some(last) { @elapsed = last.written - Moment.epoch() + 1m }
  files
}

pub fn FakeOffice.scan(edit self, words: Str) {
  files = @next_files(words)
  @receive(files)
}

pub fn layout_file(serial: Size, text: Str) -> Arrival {
  file = File { serial, name: "mine.layout" }
  Arrival { file, written: Moment.epoch(), content: :layout(text.replace("; ", "\n")) }
}

// "; " begins a new line.
pub fn FakeOffice.lay_out(edit self, text: Str) {
  @receive([layout_file(@ledger.next_serial, text)])
}

pub fn FakeOffice.published(self) -> List<Text> {
  @deeds.keys().filter(code => not @ledger.held.has(code)).sorted()
}

pub fn FakeOffice.record(self, code: Str = "A") -> read Deed {
  @deeds.get(code) else panic("{code} was never scanned")
}

pub fn FakeOffice.listed(self) -> Text { problems.list(@ledger, []) }

// For generated stacks.
pub table Word | text: Str {
  a            | "A"
  a_back       | "A'"
  b            | "B"
  b_back       | "B'"
  afresh       | "A:afresh"
  b_unnumbered | "B:unnumbered"
  one          | "1"
  two          | "2"
  three        | "3"
  four         | "4/6"
  other_total  | "1/2"
  unnumbered   | "_"
  blank        | "_-"
  faint        | "2-"
  torn         | "?"
  empty        | "3!"
  stop         | "|"
  lost         | "~"
}

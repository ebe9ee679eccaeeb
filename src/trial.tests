// A clerk who takes the model's paper to the watcher, does what the problem list asks, and sees
// what was published.
import ./blanks
import ./deed { Deed }
import ./helpers { FakeOffice }
import ./pages
import ./paper_model { both_passes, marked_passes }
import ./problems

// An office, with the word that each of its images was scanned from, by its serial.
pub data Trial { office: FakeOffice = FakeOffice {}, words: Map<Size, Text> = Map() }

pub fn published_trial(sides: [Text]) -> Trial {
  var trial = Trial {}
  trial.scan(both_passes([("A", sides)]))
  trial
}

pub fn Trial.scan(edit self, words: [Text]) {
  files = @office.next_files(words.join(" "))
  sides = words.filter(word => word is not "|" | "~")
  for at, image in files.filter(arrival => arrival.content is not :companion(_)) {
    @words[image.file.serial] = sides[at]
  }

  @office.receive(files)
}

pub fn Trial.published(self, code: Str) -> List<Text>? {
  if not @office.published().has(code) { return none }
  @words_of(@office.record(code).placed())
}

pub fn Trial.in_folder(self, code: Str) -> List<Text> {
  record = @office.record(code)
  @words_of(blanks.part_sides(record).kept.filter_map(side => side))
}

// All that people can see of a deed, apart from its separators.
pub fn Trial.shelved(self, code: Str) -> (List<Text>?, List<Size>, Text) {
  record = @office.record(code)
  replaced = record.replaced.map(page => page.files[0].serial)
  (@published(code), replaced, @office.listed())
}

fn Trial.words_of(self, scans: [pages.Page]) -> List<Text> {
  scans.map(page => copy (@words.get(page.serial()) else panic("it isn't an image")))
}

// If the list asks for a sheet that the deed doesn't have, the test fails here.
pub fn asked_for(office: FakeOffice, code: Str, sides: [Text]) -> List<Text> {
  held = office.ledger.held.get(code) else return sides
  wanted = held.wanted_sheets()
  if wanted.size == held.sheet_count() { return sides }
  wanted.flat_map(sheet => copy sides[sheet * 2..sheet * 2 + 2])
}

// The clerk does what the problem list asks, and has no mishaps. Returns whether that meant
// scanning the deed afresh.
pub fn Trial.finish(edit self, code: Str, sides: [Text]) -> Bool {
  for _ in 0..2 {
    if @published(code) is not none { break }
    if @office.ledger.held.get(code) is some(held) and is_shorter(sides, held) {
      if problems.outcome(held).contains("afresh") {
        @scan(marked_passes(code, "afresh", sides))
        return true
      }

      @scan(both_passes([(code, sides)]))
    } else {
      @scan(both_passes([(code, asked_for(@office, code, sides))]))
    }
  }

  false
}

fn is_shorter(sides: [Text], held: Deed) -> Bool {
  has_page = sides.any(side => side.cut('.').0.cut('/').0.to_int() == held.highest_page)
  sides.size < held.sheet_count() * 2 or (held.highest_page > 0 and not has_page)
}

// If doing what's asked doesn't help, the clerk gives up on the printed numbers, but only when the
// problem list suggests that.
pub fn Trial.persist(edit self, code: Str, sides: [Text]) {
  _ = @finish(code, sides)
  held = @office.ledger.held.get(code) else return
  if problems.outcome(held).contains("marked unnumbered") {
    @scan(marked_passes(code, "unnumbered", sides))
  }
}

// The clerk looks at each of A's scans, and places the first good one of each side.
pub fn Trial.lay_out_by_eye(edit self, sides: [Text]) {
  record = copy @office.record()
  scans = record.placed() + record.set_aside + record.replaced
  seen = @words_of(scans)
  named = sides.map(side => if seen.find(side) is some(at) { "{scans[at].serial()}" } else { "?" })
  fronts = named.chunks(2).map(sheet => copy sheet[0]).join(" ")
  backs = named.chunks(2).map(sheet => copy sheet[1]).join(" ")
  unused = scans.map(page => "{page.serial()}").filter(name => not named.has(name)).join(" ")
  @office.lay_out("deed: A; fronts: {fronts}; backs: {backs}; unused: {unused}")
}

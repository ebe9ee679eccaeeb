// The watcher's whole state, apart from the deeds that are complete. It uses no ports, so the same
// files always lead to the same deeds, even when a crash makes the watcher do the work again.
import json { Json }
import ./companion { Mode }
import ./deed { Deed }
import ./layout { Refusal }
import ./marks { WerePublished }
import ./pages { Page }
import ./scans { File, Scan }
import ./stack { Finished, Reading, Stack }

// A file that belongs to no deed.
pub data Stray is Json { file: File, reason: StrayReason }

pub type StrayReason =
  | not_a_page
  | outside_any_deed
  | unplaced_rescan(code: Text)
  | refused_layout(Refusal)

pub StrayReason is Json

pub data Ledger {
  next_serial: Size = 0,        // of the first file that hasn't been taken in
  loose: List<Scan> = [],       // what has come since the last separator
  last_page: Page? = none,      // that separator
  unpaired: Set<Text> = Set(),  // the stems whose latest page up to there lacked a file
  stack: Stack = Stack {},
  were_published: WerePublished = Set(),
  held: Map<Text, Deed> = Map(),
  strays: List<Stray> = [],

  // What the folders don't show yet. It's saved first, so that it's finished after a crash.
  changed: Map<Text, Deed> = Map(),
  new_strays: List<Stray> = [],
}

pub Ledger is Json { is_saved = true }

data LayoutFile { file: File, text: Text }

// `load` returns what's on record for a code, or a new deed.
pub fn Ledger.take_in<E>(
  edit self,
  arrived: [Scan],
  pause: Duration,
  load: fn(Str) -> Deed fails E,
) {
  var owed = @unshelved_files() + arrived.map(scan => scan.file)
  var layouts = Deque<LayoutFile>()
  for scan in arrived {
    @next_serial = scan.file.serial + 1
    match scan.content {
      :other => @new_strays.push(Stray { file: scan.file, reason: :not_a_page })
      :layout(text) => layouts.push_back(LayoutFile { file: scan.file, text })
      :image | :empty_image | :companion(_) => @loose.push(scan)
    }
  }

  owed.append(@follow_stack(layouts, pause, load))
  if serials(owed) != serials(@unshelved_files()) { panic("a scan was lost or counted twice") }
}

// Takes the loose pages up to the last separator. The rest mean nothing until the next one comes.
// The layouts take their turns among the separators, so they don't affect how files make pages.
// Returns the files that were on record for the deeds that it changed.
fn Ledger.follow_stack<E>(
  edit self,
  take layouts: Deque<LayoutFile>,
  pause: Duration,
  load: fn(Str) -> Deed fails E,
) -> List<File> {
  loose_pages = pages.from_scans(@loose, @last_page, pause, @unpaired)
  var on_record = List<File>(), unplaced = List<(Text, List<Page>)>(), used = 0
  for at, page in loose_pages {
    :separator(separator) = page.label else continue
    if at == loose_pages.size - 1 and page.files.size == 1 { break }  // Its image may still come.
    while layouts.first() is some(next) and page.files.any(file => file.serial > next.file.serial) {
      on_record.append(@apply_layout(next, load))
      layouts.pop_front()
    }

    Finished { readings, strays } = @stack.reach(loose_pages[used..at], page, separator)
    @add_strays(strays, :outside_any_deed)
    for reading in readings {
      if not @changed.has(reading.code) {
        known = load(reading.code)
        on_record.append(known.all_files())
        @changed[reading.code] = known
      }

      unplaced.push((reading.code, @add_reading(reading)))
    }

    if separator.face is :front(mark) {
      mode: Mode = if mark is :usual {
        :usual
      } else {
        marks.mode_for(
          mark,
          @changed.get(separator.code) else load(separator.code),
          @were_published,
        )
      }

      @stack.begin_deed(separator.code, mode, page)
    }

    marks.after_separator(edit @were_published, @stack)
    @last_page = page
    used = at + 1
  }

  for next in layouts { on_record.append(@apply_layout(next, load)) }
  for (code, left_over) in unplaced { @add_strays(left_over, :unplaced_rescan(code)) }
  for page in loose_pages[..used] {
    stem = scans.stem(page.name())
    if page.files.size == 1 { @unpaired.add(stem) } else { @unpaired.swap_remove(stem) }
  }

  still_loose = Set.of(serials(pages.files_of(loose_pages[used..])))
  @loose.retain(scan => still_loose.has(scan.file.serial))
  on_record
}

// Returns the pages that have no place in a complete deed.
fn Ledger.add_reading(edit self, take reading: Reading) -> List<Page> {
  edit changing = @changed.get(reading.code) else panic("its deed was just loaded")
  marks.before_reading(edit @were_published, changing, reading.mode)
  was_published = @were_published.has(reading.code)
  changing.add(marks.as_believed(reading, changing), was_published)
}

// Returns the files that were on record for its deed, if it's the first change to that.
fn Ledger.apply_layout<E>(
  edit self,
  sent: LayoutFile,
  load: fn(Str) -> Deed fails E,
) -> List<File> {
  asked = layout.parse(sent.text) catch refusal {
    @new_strays.push(Stray { file: sent.file, reason: :refused_layout(refusal) })
    return []
  }

  var changing = copy (@changed.get(asked.code) else load(asked.code))
  on_record: List<File> = if @changed.has(asked.code) { [] } else { changing.all_files() }
  marks.before_layout(edit @were_published, changing, @stack)
  left_over = changing.lay_out(asked, sent.file) catch fault {
    refusal = Refusal { code: asked.code, fault }
    @new_strays.push(Stray { file: sent.file, reason: :refused_layout(refusal) })
    return []
  }

  @changed[asked.code] = changing
  @add_strays(left_over, :unplaced_rescan(asked.code))
  on_record
}

fn Ledger.add_strays(edit self, stray_pages: [Page], reason: StrayReason) {
  for file in pages.files_of(stray_pages) { @new_strays.push(Stray { file, reason }) }
}

// Call this once the folders show `changed` and `new_strays`.
pub fn Ledger.mark_shelved(edit self) {
  for code, shelved in replace(edit @changed, Map()) {
    if shelved.is_complete() { @held.swap_remove(code) } else { @held[code] = shelved }
  }

  @strays.append(replace(edit @new_strays, []))
}

// The files of a stack that's still being scanned.
pub fn Ledger.waiting_files(self) -> List<File> {
  open_pages = @stack.open.flat_map(open => [open.separator] + open.fronts.pages)
  pages.files_of(open_pages) + @loose.map(scan => scan.file)
}

fn Ledger.unshelved_files(self) -> List<File> {
  var files = @waiting_files() + @new_strays.map(stray => stray.file)
  for _, changing in @changed { files.append(changing.all_files()) }
  files
}

fn serials(files: [File]) -> List<Size> { files.map(file => file.serial).sorted() }

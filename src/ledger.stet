// The watcher's whole state, apart from the deeds that are complete. It uses no ports, so the same
// files always lead to the same deeds, even when a crash makes the watcher do the work again.
import json { Json }
import ./companion { Mode, Separator }
import ./deed { Deed }
import ./layout { Refusal }
import ./marks { WerePublished }
import ./pages { Page }
import ./scans { File, Arrival }
import ./stack { Finished, Trip, Stack }

// A file that belongs to no deed.
pub data Stray is Json { file: File, reason: StrayReason }

pub type StrayReason =
  | not_a_page
  | outside_any_deed
  | unplaced_rescan(code: Text)
  | refused_layout(Refusal)

pub StrayReason is Json

pub data Ledger {
  next_serial: Size = 0,        // of the first file that hasn't been taken in
  loose: List<Arrival> = [],    // what has come since the last separator
  last_page: Page? = none,      // that separator
  unpaired: Set<Text> = Set(),  // the stems whose latest page up to there lacked a file
  stack: Stack = Stack {},
  were_published: WerePublished = Set(),
  held: Map<Text, Deed> = Map(),
  strays: List<Stray> = [],

  // What the folders don't show yet. It's saved first, so that it's finished after a crash.
  changed: Map<Text, Deed> = Map(),
  new_strays: List<Stray> = [],
}

pub Ledger is Json { is_saved = true }

data LayoutFile { file: File, text: Text }

// What can change a deed. A separator is the loose page at `at`, and the pages since the one before
// it begin at `first`.
type Event = separator(first: Size, at: Size, label: Separator) | layout(LayoutFile)

// What `take_in` keeps until it has gone through all of its events.
data Batch {
  owed: List<File>,             // Each of these has to be in exactly one place at the end.
  left_over: List<Stray> = [],  // from trips, and listed after the other strays
}

// `load` returns what's on record for a code, or a new deed.
pub fn Ledger.take_in<E>(
  edit self,
  arrived: [Arrival],
  pause: Duration,
  load: fn(Str) -> Deed fails E,
) {
  var batch = Batch { owed: @unshelved_files() + arrived.map(arrival => arrival.file) }
  layouts = @sort_in(arrived)
  loose_pages = pages.from_arrivals(@loose, @last_page, pause, @unpaired)
  ready = count_ready(loose_pages)
  for event in events_of(loose_pages[..ready], layouts) {
    match event {
      :separator(first, at, label) =>
        @follow_stack(loose_pages[first..at], loose_pages[at], label, edit batch, load)
      :layout(sent) => @apply_layout(sent, edit batch, load)
    }
  }

  @new_strays.extend(batch.left_over)
  @release_loose(loose_pages[..ready], loose_pages[ready..])
  if serials(batch.owed) != serials(@unshelved_files()) {
    panic("a scan was lost or counted twice")
  }
}

// Puts each file among the loose ones or the strays, apart from the layouts, which it returns.
fn Ledger.sort_in(edit self, arrived: [Arrival]) -> Deque<LayoutFile> {
  var layouts = Deque<LayoutFile>()
  for arrival in arrived {
    @next_serial = arrival.file.serial + 1
    match arrival.content {
      :other => @new_strays.push(Stray { file: arrival.file, reason: :not_a_page })
      :layout(text) => layouts.push_back(LayoutFile { file: arrival.file, text })
      :image | :empty_image | :companion(_) => @loose.push(arrival)
    }
  }

  layouts
}

// Counts the pages up to the last separator. The rest mean nothing until the next one comes.
fn count_ready(loose_pages: [Page]) -> Size {
  may_get_its_image = loose_pages.last()?.files.size == 1
  settled = if may_get_its_image { loose_pages[..loose_pages.size - 1] } else { loose_pages }
  if settled.find_last_where(page => page.label is :separator(_)) is some(at) { at + 1 } else { 0 }
}

// The layouts take their turns among the separators, so they don't affect how files make pages.
fn events_of(ready: [Page], take layouts: Deque<LayoutFile>) -> List<Event> {
  var events = List<Event>(), first: Size = 0
  for at, page in ready {
    :separator(label) = page.label else continue
    while layouts.first() is some(next) and page.files.any(file => file.serial > next.file.serial) {
      events.push(:layout(next))
      layouts.pop_front()
    }

    events.push(:separator(first, at, label))
    first = at + 1
  }

  for next in layouts { events.push(:layout(next)) }
  events
}

// Leaves only the waiting pages' files loose, and keeps what the next pages need to know of the
// ones that were used.
fn Ledger.release_loose(edit self, used: [Page], waiting: [Page]) {
  if used.last() is some(separator) { @last_page = separator }
  for page in used {
    stem = scans.stem(page.name())
    if page.files.size == 1 { @unpaired.add(stem) } else { @unpaired.swap_remove(stem) }
  }

  still_loose = Set.of(serials(pages.files_of(waiting)))
  @loose.retain(arrival => still_loose.has(arrival.file.serial))
}

// Takes a separator's page, with the pages between it and the previous separator.
fn Ledger.follow_stack<E>(
  edit self,
  between: [Page],
  page: Page,
  separator: Separator,
  edit batch: Batch,
  load: fn(Str) -> Deed fails E,
) {
  Finished { trips: trips, strays } = @stack.reach(between, page, separator)
  @new_strays.append(strays_of(strays, :outside_any_deed))
  for trip in take trips { @add_trip(trip, edit batch, load) }
  if separator.face is :front(mark) {
    @stack.begin_deed(separator.code, @mode_for(separator.code, mark, load), page)
  }

  marks.after_separator(edit @were_published, @stack)
}

// Most separators have no mark, and then there's no need to load the deed.
fn Ledger.mode_for<E>(self, code: Str, mark: Mode, load: fn(Str) -> Deed fails E) -> Mode {
  if mark is :usual { return :usual }
  marks.mode_for(mark, @changed.get(code) else load(code), @were_published)
}

fn Ledger.add_trip<E>(
  edit self,
  take trip: Trip,
  edit batch: Batch,
  load: fn(Str) -> Deed fails E,
) {
  code = copy trip.code
  if not @changed.has(code) {
    known = load(code)
    batch.owed.append(known.all_files())
    @changed[code] = known
  }

  edit changing = @changed.get(code) else panic("it was just loaded")
  marks.before_trip(edit @were_published, changing, trip.mode)
  left_over = changing.add(marks.as_believed(trip, changing), @were_published.has(code))
  batch.left_over.append(strays_of(left_over, :unplaced_rescan(code)))
}

// The deed only counts as changed if the layout is accepted.
fn Ledger.apply_layout<E>(
  edit self,
  sent: LayoutFile,
  edit batch: Batch,
  load: fn(Str) -> Deed fails E,
) {
  asked = layout.parse(sent.text) catch refusal { return @refuse_layout(sent, refusal) }
  var changing = copy (@changed.get(asked.code) else load(asked.code))
  on_record: List<File> = if @changed.has(asked.code) { [] } else { changing.all_files() }
  marks.before_layout(edit @were_published, changing, @stack)
  left_over = changing.lay_out(asked, sent.file) catch fault {
    return @refuse_layout(sent, Refusal { code: asked.code, fault })
  }

  batch.owed.append(on_record)
  @changed[asked.code] = changing
  @new_strays.append(strays_of(left_over, :unplaced_rescan(asked.code)))
}

fn Ledger.refuse_layout(edit self, sent: LayoutFile, refusal: Refusal) {
  @new_strays.push(Stray { file: sent.file, reason: :refused_layout(refusal) })
}

fn strays_of(stray_pages: [Page], reason: StrayReason) -> List<Stray> {
  pages.files_of(stray_pages).map(file => Stray { file, reason })
}

// Call this once the folders show `changed` and `new_strays`.
pub fn Ledger.mark_shelved(edit self) {
  for code, shelved in replace(edit @changed, Map()) {
    if shelved.is_complete() { @held.swap_remove(code) } else { @held[code] = shelved }
  }

  @strays.append(replace(edit @new_strays, []))
}

// The files of a stack that's still being scanned.
pub fn Ledger.waiting_files(self) -> List<File> {
  open_pages = @stack.open.flat_map(open => [open.separator] + open.fronts.pages)
  pages.files_of(open_pages) + @loose.map(arrival => arrival.file)
}

fn Ledger.unshelved_files(self) -> List<File> {
  var files = @waiting_files() + @new_strays.map(stray => stray.file)
  for _, changing in @changed { files.append(changing.all_files()) }
  files
}

fn serials(files: [File]) -> List<Size> { files.map(file => file.serial).sorted() }

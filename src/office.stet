// Keeps the ledger on disk, and the folders in step with it.
import io
import json { Json }
import system
import ./archive
import ./deed { Deed }
import ./ledger { Ledger }
import ./problems { Stuck }
import ./shelves

const ledger_path = ".store/ledger.json"
const records = ".store/deeds"
const problem_list = "problems.txt"

pub type Office {
  pub readonly top: io.Folder,
  pause: Duration,
  state: Ledger,
  next_serial: Size,  // for the next file from the inbox
}

pub data Damaged { path: Text, cause: json.Error }

pub Damaged is Shown {
  fn text(self) -> LogLine { "{@path} is damaged: {@cause}" }
}

// Finishes whatever a crash interrupted. The caller has to hold the folder's lock.
pub fn Office.open(take top: io.Folder, pause: Duration) -> Office {
  for folder in ["inbox", records] { top.make_folders(folder) }
  state = load<Ledger>(top, ledger_path) else Ledger {}
  var next_serial = state.next_serial

  // A file that's in the ledger was wholly taken, so if it's in the inbox, it was handed in again.
  if archive.files_since(top, next_serial).last() is some(newest) {
    archive.finish_taking(top, newest)
    next_serial = newest.serial + 1
  }

  var office = Office { top, pause, state, next_serial }
  office.save()
  office
}

fn load<T: Json + Owned>(top: io.Folder, path: Str) -> T? {
  saved = top.read(path) catch io.Error { reason: :missing, .. } { return none }
  json.decode_saved<T>(saved) catch cause { fail Damaged { path: top.name_of(path), cause } }
}

// Needs no lock, since each record is saved whole. The ledger comes first, as it may have a change
// that's committed but isn't in the deed's own record yet.
pub fn find_deed(top: io.Folder, code: Str) -> Deed? {
  state = try load<Ledger>(top, ledger_path)
  state.changed.get(code) else load<Deed>(top, "{records}/{code}")
}

pub fn Office.receive(edit self, name: Str) {
  archive.take_from_inbox(@top, name, @next_serial)
  @next_serial += 1
}

// Assembles the files that have been received.
pub fn Office.assemble(edit self) {
  if @state.next_serial == @next_serial { return }
  arrived = archive.files_since(@top, @state.next_serial).map(file => archive.examine(@top, file))
  @state.take_in(arrived, @pause, code => load<Deed>(@top, "{records}/{code}") else Deed(code))
  @save()
}

// The first save commits the changes, and the second notes that the folders show them.
fn Office.save(edit self) {
  @top.save(ledger_path, json.encode(@state))
  shelves.create(@top)
  if @state.changed.is_empty() and @state.new_strays.is_empty() { return }

  strays = @state.new_strays.map(stray => stray.file)
  stray_names = shelves.unique_names(strays)
  for code, changed in @state.changed {
    @top.save("{records}/{code}", json.encode(changed))
    shelves.shelve(@top, changed, stray_names)
    Log.line("{system.unquoted_line(problems.outcome(changed))}")
  }

  shelves.shelve_strays(@top, strays)
  for stray in @state.new_strays {
    :refused_layout(refused) = stray.reason else continue
    Log.line("{system.unquoted_line(problems.refusal(stray.file, refused))}.")
  }

  @state.mark_shelved()
  @top.save(ledger_path, json.encode(@state))
}

// Returns whether there's anything on the list.
pub fn Office.update_problem_list(edit self, stuck: [Stuck]) -> Bool {
  @top.make_folders("strays")
  remaining = Set.of(@top.list_names("strays"))
  @state.strays.retain(stray => remaining.has(stray.file.unique_name()))

  list = problems.list(@state, stuck)
  is_current = @top.exists(problem_list) and @top.read(problem_list) == list.bytes
  if not is_current { @top.save(problem_list, list) }
  not list.is_empty()
}

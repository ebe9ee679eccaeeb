// Takes each file from the inbox as soon as it's complete, before its name can be used again.
import io
import system
import unix
import ./office { Office }
import ./problems { Stuck, StuckReason }
import ./scans

// Programs often give a file such a name until it's complete.
fn is_temporary(name: Str) -> Bool {
  name.starts_with(".") or name.ends_with("~") or scans.extension(name) is "tmp" | "part"
}

pub type Inbox {
  settle: Duration,  // how long a file has to stay the same
  seen: Map<Text, Sighting> = Map(),
  unclosed: Set<Text> = Set(),  // written to, with no close reported since
}

data Sighting { stat: io.Stat, since: MonotonicTime }

pub data Collection {
  stuck: List<Stuck> = [],
  is_scanning: Bool = false,  // A page's file has just come, or is changing.
}

pub fn Inbox.new(settle: Duration) -> Inbox { Inbox { settle } }

pub fn Inbox.note(edit self, change: unix.Change) {
  name = system.decode_file_name(change.name)
  match change.kind {
    :written => @unclosed.add(name)
    :closed_after_write | :removed | :moved_away | :moved_here => @unclosed.swap_remove(name)
    :events_lost => @unclosed.clear()
    :created | :metadata_changed | :unreadable | :watch_ended => {}
  }
}

pub fn Inbox.collect(edit self, edit to: Office) -> Collection {
  entries = to.top.list("inbox").filter(entry => not is_temporary(entry.name))
  now = Clock.monotonic()
  earlier = replace(edit @seen, Map())
  var collection = Collection {}
  for entry in entries.sorted_by(entry => scanning_order(entry)) {
    since = if earlier.get(entry.name) is some(last) and last.stat == entry.stat {
      last.since
    } else {
      now
    }

    if now - since < @settle {
      @seen[entry.name] = Sighting { stat: entry.stat, since }
    } else if @take_file(edit to, entry) is some(reason) {
      @seen[entry.name] = Sighting { stat: entry.stat, since }
      collection.stuck.push(Stuck { name: entry.name, reason })
      continue
    }

    if scans.kind_of(entry.name) is not :other { collection.is_scanning = true }
  }

  collection
}

// Files that are written in one tick of the disk's clock have the same time.
fn scanning_order(entry: io.Entry) -> (system.FileTime, Text, Int) {
  counter = scans.counter(entry.name)
  (entry.stat.modified, counter?.series else entry.name, counter?.value else 0)
}

// Returns why the file has to be left, if it does.
fn Inbox.take_file(self, edit to: Office, entry: io.Entry) -> StuckReason? {
  if entry.stat.kind is not :file { return :not_a_file }
  path = "inbox/{entry.name}"
  _ = to.top.open(path) catch io.Error { reason: :denied | :missing, .. } {
    return if to.top.exists(path) { :denied } else { none }
  }

  // Linux only answers this for a file of our own user's.
  if to.top.is_open_for_writing(path) else @unclosed.has(entry.name) { return :still_open }
  to.receive(entry.name) catch e {
    if e.reason is not :missing or to.top.exists(path) { fail e }
  }

  none
}

// Going on without a page that's on its way would put it among another deed's.
pub fn Collection.holds_up_assembly(self) -> Bool {
  @stuck.any(file => file.reason is :still_open and scans.kind_of(file.name) is not :other)
}

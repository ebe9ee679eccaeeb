// Takes each file from the inbox as soon as it's complete, before its name can be used again.
import io
import system
import ./office { Office }
import ./problems { Stuck, StuckReason }
import ./scans

// Programs often give a file such a name until it's complete.
fn is_temporary(name: Str) -> Bool {
  name.starts_with(".") or name.ends_with("~") or scans.extension(name) is "tmp" | "part"
}

// Returns the files that had to be left.
pub fn collect(edit to: Office) -> List<Stuck> {
  var stuck = List<Stuck>()
  entries = to.top.list("inbox").filter(entry => not is_temporary(entry.name))
  for entry in entries.sorted_by(entry => scanning_order(entry)) {
    reason = take_file(edit to, entry) catch io.Error { reason: :missing, .. } { none }
    if reason is some(why) { stuck.push(Stuck { name: entry.name, reason: why }) }
  }

  stuck
}

// Files that are written in one tick of the disk's clock have the same time.
fn scanning_order(entry: io.Entry) -> (system.FileTime, Text, Int) {
  counter = scans.counter(entry.name)
  (entry.stat.modified, counter?.series else entry.name, counter?.value else 0)
}

fn take_file(edit to: Office, entry: io.Entry) -> StuckReason? {
  if entry.stat.kind is not :file { return :not_a_file }
  path = "inbox/{entry.name}"
  _ = to.top.open(path) catch io.Error { reason: :denied, .. } { return :denied }
  if to.top.is_open_for_writing(path) == true { return :still_open }
  to.receive(entry.name)
  none
}

// Going on without a page that's on its way would put it among another deed's.
pub fn holds_up_assembly(stuck: [Stuck]) -> Bool {
  stuck.any(file => file.reason is :still_open and scans.kind_of(file.name) is not :other)
}

// The loop. It needs no handler for signals, since it can be killed at any point.
import file_watch
import tasks
import ./inbox { Collection, Inbox }
import ./office { Office }

// Some file servers create a file, close it, and open it again to write.
const settle = 400ms

// A busy scanner would otherwise have the inbox listed at every write.
const rest = 100ms

// The inbox is listed this often even with no events, since a network disk may report none.
const idle_interval = 1s

// Runs until it fails or is canceled.
pub fn watch(edit registry: Office, inbox_path: Path, pause: Duration) {
  // The watch begins before the first listing, so that no file can arrive unseen between the two.
  var events = file_watch.watch_tree(inbox_path, [])
  var tray = Inbox(settle), last_scan = Clock.monotonic()
  while tasks.sleep(rest) is :woke {
    collection = tray.collect(edit registry)
    if collection.is_scanning { last_scan = Clock.monotonic() }

    // Companions and slow uploads have had time to catch up once the scanner is quiet.
    is_quiet = Clock.monotonic() - last_scan >= pause
    if is_quiet { _ = catch_up(edit registry, collection) }

    timeout = if is_quiet { idle_interval } else { rest }
    for change in tasks.limit_waits(timeout, () => events.next()) else [] { tray.note(change) }
  }
}

// Returns whether there's anything on the problem list.
pub fn run_once(edit registry: Office) -> Bool {
  var tray = Inbox(0s)
  collection = tray.collect(edit registry)
  catch_up(edit registry, collection)
}

fn catch_up(edit registry: Office, collection: Collection) -> Bool {
  if not collection.holds_up_assembly() { registry.assemble() }
  registry.update_problem_list(collection.stuck)
}

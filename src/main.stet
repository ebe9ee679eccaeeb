// deeds FOLDER [--pause DURATION] [--once]
//
// Assembles the pages that a scanner writes to FOLDER/inbox into FOLDER/deeds.
import cli
import io
import ./office { Office }
import ./watcher

// Assembles a scanner's loose pages into one ordered folder for each deed.
data Options {
  folder: cli.File,   // where to keep inbox/, deeds/ and the rest
  pause: Pause = 5s,  // a wait this long between two pages means that the scanner stopped
  once: Bool,         // deal with what's in the inbox now, and exit
}

Options is cli.Cli { folder as "FOLDER", pause as "--pause DURATION" }

type Pause = Duration where it > 0s, "has to be more than 0s"

const exit_with_problems: u8 = 3

fn run(options: Options) -> u8 {
  top = io.Folder.open_or_create(options.folder.path())

  // The system releases the lock however this process ends, so it's never left stale.
  _lock = top.lock(0s) catch io.Error { reason: :busy, .. } {
    return io.report(1, "deeds: another watcher is using {options.folder}")
  }

  var registry = Office.open(top, options.pause)
  if options.once {
    return if watcher.run_once(edit registry) { exit_with_problems } else { 0 }
  }

  watcher.watch(edit registry, "{options.folder.path()}/inbox", options.pause)
  0
}

fn main() -> u8 {
  options = cli.read<Options>("deeds") catch e { return cli.report(e) }
  run(options) catch e { io.report(1, "deeds: {e}") }
}

// deeds FOLDER [--pause DURATION] [--once]
// deeds FOLDER --show CODE
//
// Assembles the pages that a scanner writes to FOLDER/inbox into FOLDER/deeds.
import cli
import io
import ./companion
import ./office { Office }
import ./show
import ./watcher

// Assembles a scanner's loose pages into one ordered folder for each deed.
data Options {
  folder: cli.File,   // where to keep inbox/, deeds/ and the rest
  pause: Pause = 5s,  // a wait this long between two pages means that the scanner stopped
  once: Bool,         // deal with what's in the inbox now, and exit
  show: Text?,        // print this deed's layout, and change nothing
} where not once or show is none, "--show can't be used with --once"

Options is cli.Cli {
  folder as "FOLDER", pause as "--pause DURATION", show as "--show CODE"
}

type Pause = Duration where it > 0s, "has to be more than 0s"

const exit_with_problems: u8 = 3

fn print_layout(folder: Path, title: Str) -> u8 {
  top = io.Folder.open_to_read(folder)
  found = if companion.parse_code(title) is some(code) { office.find_deed(top, code) } else { none }
  shown = found else return io.report(1, "deeds: there's no deed {title}")
  io.write_stdout(show.layout_of(shown))
  0
}

fn run(options: Options) -> u8 {
  if options.show is some(title) { return print_layout(options.folder.path(), title) }

  top = io.Folder.open_or_create(options.folder.path())

  // The system releases the lock however this process ends, so it's never left stale.
  _lock = top.lock(0s) catch io.Error { reason: :busy, .. } {
    return io.report(1, "deeds: another watcher is using {options.folder}")
  }

  var registry = Office.open(top, options.pause)
  if options.once {
    return if watcher.run_once(edit registry) { exit_with_problems } else { 0 }
  }

  watcher.watch(edit registry, "{options.folder.path()}/inbox", options.pause)
  0
}

fn main() -> u8 {
  options = cli.read<Options>("deeds") catch e { return cli.report(e) }
  run(options) catch e { io.report(1, "deeds: {e}") }
}

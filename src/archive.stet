// Every file that has ever arrived. A file gets here by one rename, and the watcher never changes
// or removes it, so a crash can't lose it and a restarted counter can't overwrite it.
//
// But the other folders link to these files, so someone who edits one there in place, as in mending
// a stray, changes it here too. That does no harm to the ledger, which doesn't read a file again.
import io
import ./scans { Content, File, Arrival }

const files_per_folder = 1000

// This leaves room for the serial in a name of 255 bytes.
const max_name_bytes = 230

// Anything larger is some other text file.
const max_companion_bytes = 65_536

const root = ".store/scans"

fn folder_for(serial: Size) -> Text { "{root}/{(serial / files_per_folder).zero_pad(6)}" }

pub fn path_of(file: File) -> Text { "{folder_for(file.serial)}/{file.unique_name()}" }

pub fn take_from_inbox(top: io.Folder, name: Str, serial: Size) {
  top.make_folders(folder_for(serial))
  top.rename_new("inbox/{name}", path_of(File { serial, name: shortened(name) }))
}

// A power cut in the middle of a rename can leave a file with both names, and it would be taken for
// a second scan. Only the newest file's rename can have been unfinished.
pub fn finish_taking(top: io.Folder, newest: File) {
  archived = top.stat(path_of(newest)) else return
  for entry in top.list("inbox") {
    if shortened(entry.name) == newest.name and entry.stat.is_same_file(archived) {
      top.remove("inbox/{entry.name}")
    }
  }

  // If the last run was killed in that rename, a power cut could still bring the name back.
  top.sync("inbox")
}

// Keeps the counter, and cuts an image's name and its companion's at the same place.
fn shortened(name: Str) -> Text {
  if scans.kind_of(name) is :other { return name.last_bytes(max_name_bytes) }
  stem = scans.stem(name)
  stem.last_bytes(max_name_bytes) + name[stem.size..]
}

// The files from this serial on, in order.
pub fn files_since(top: io.Folder, first: Size) -> List<File> {
  var files = List<File>(), serial = first
  while top.exists(folder_for(serial)) {
    // A run that was killed may have left a rename here that a power cut would still undo.
    top.sync(folder_for(serial))
    for name in top.list_names(folder_for(serial)) {
      if File.from_unique_name(name) is some(file) and file.serial >= first { files.push(file) }
    }

    serial += files_per_folder
  }

  files.sorted_by(file => file.serial)
}

pub fn examine(top: io.Folder, file: File) -> Arrival {
  stat = top.stat(path_of(file)) else fail top.error(path_of(file), :missing)
  written = stat.modified.moment()
  content: Content = match if stat.kind is :file { scans.kind_of(file.name) } else { :other } {
    :image => if stat.size == 0 { :empty_image } else { :image }
    :companion => return read_companion(top, file, written)
    :other if stat.kind is :file and scans.is_layout(file.name) => :layout(read_layout(top, file))
    :other => :other
  }

  Arrival { file, written, content }
}

fn read_companion(top: io.Folder, file: File, written: Moment) -> Arrival {
  contents = top.read(
    path_of(file),
    max_companion_bytes,
  ) catch io.Error { reason: :too_large, .. } {
    return Arrival { file, written, content: :companion(:unreadable) }
  }

  Arrival.of_companion(file, written, contents)
}

type NotText {}

// A layout with a zero byte is refused, so there's no need to read on through a misnamed video.
fn read_layout(top: io.Folder, file: File) -> Text {
  var contents = List<u8>()
  top.open(path_of(file)).read_with(chunk => {
    contents.extend(chunk)
    if chunk.has(0) { fail NotText {} }
  }) catch NotText(_) {}

  contents.utf8_lossy()
}

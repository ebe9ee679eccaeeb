// The folders that people look in. They hold links to the archive's files, so any step here can be
// done again after a crash.
import file_details
import io
import ./archive
import ./blanks
import ./deed { Deed }
import ./pages { Page }
import ./scans { File }

const staging = ".store/staging"
const retired = ".store/retired"

pub fn create(top: io.Folder) {
  for name in ["deeds", "held", "replaced", "strays"] { top.make_folders(name) }
}

// `new_strays` has the unique names of the files that are about to go to strays/.
pub fn shelve(top: io.Folder, changed: Deed, new_strays: Set<Text>) {
  // Nothing goes into deeds/ unless it's complete.
  claim before publish(_, published, _) { published.is_complete() }

  sides = blanks.part_sides(changed)
  if changed.is_complete() {
    publish(top, changed, sides.kept)
    withdraw(top, "held/{changed.code}")
  } else {
    withdraw(top, "deeds/{changed.code}")
    install(top, changed, sides.kept, "held/{changed.code}")
  }

  filed = pages.files_of(changed.replaced + sides.left_out)
  link_as_scanned(top, filed, "replaced/{changed.code}")
  unlink_restored(top, changed, filed, new_strays)
}

// A scan leaves replaced/ if a layout brings it back, or it's a blank side that's no longer left
// out. Either may have become a stray since. What people have put there is left alone.
fn unlink_restored(top: io.Folder, changed: Deed, filed: [File], new_strays: Set<Text>) {
  folder = "replaced/{changed.code}"
  if not top.exists(folder) { return }
  own = unique_names(changed.all_files())
  staying = unique_names(filed)
  for name in top.list_names(folder) {
    if not staying.has(name) and (own.has(name) or new_strays.has(name)) {
      top.remove("{folder}/{name}", durable: false)
    }
  }

  top.sync(folder)
}

pub fn unique_names(files: [File]) -> Set<Text> { Set.of(files.map(file => file.unique_name())) }

fn publish(top: io.Folder, complete: Deed, sides: [Page?]) {
  install(top, complete, sides, "deeds/{complete.code}")
}

pub fn shelve_strays(top: io.Folder, files: [File]) { link_as_scanned(top, files, "strays") }

// Builds the folder out of sight, and puts it in place in one step.
fn install(top: io.Folder, shown: Deed, sides: [Page?], target: Str) {
  top.remove_tree(staging)
  top.make_folders(staging)
  for at, side in sides {
    page = side else continue
    for file in page.files { link(top, file, "{staging}/{placed_name(sides, at, file)}") }
  }

  link_as_scanned(top, pages.files_of(shown.separators), "{staging}/separators")
  link_as_scanned(top, pages.files_of(shown.set_aside + shown.refused), "{staging}/unplaced")
  link_as_scanned(top, shown.layouts, "{staging}/layouts")
  top.sync(staging)

  if top.exists(target) and top.swap(staging, target) { return top.remove_tree(staging) }
  withdraw(top, target)  // for a disk that can't swap
  top.rename_new(staging, target)
}

fn placed_name(sides: [Page?], at: Size, file: File) -> Text {
  digits = max(4, "{sides.size}".size)
  "{(at + 1).zero_pad(digits)}.{scans.extension(file.name)}"
}

// Each placed, set-aside or replaced scan, and where it can be opened once the deed is shelved.
pub fn locate(shown: Deed) -> List<(Page, Text)> {
  folder = "{if shown.is_complete() { "deeds" } else { "held" }}/{shown.code}"
  sides = blanks.part_sides(shown)
  var found = List<(Page, Text)>()
  for at, side in sides.kept {
    page = side else continue
    found.push((page, "{folder}/{placed_name(sides.kept, at, page.files[0])}"))
  }

  filed = shown.replaced + sides.left_out
  found
    + shown.set_aside.map(page => (page, "{folder}/unplaced/{page.files[0].unique_name()}"))
    + filed.map(page => (page, "replaced/{shown.code}/{page.files[0].unique_name()}"))
}

// Renames the folder first, so that it's never seen half removed.
fn withdraw(top: io.Folder, folder: Str) {
  top.remove_tree(retired)
  if top.exists(folder) {
    top.rename_new(folder, retired)
    top.remove_tree(retired)
  }
}

fn link_as_scanned(top: io.Folder, files: [File], folder: Str) {
  if files.is_empty() { return }
  top.make_folders(folder)
  for file in files { link(top, file, "{folder}/{file.unique_name()}") }
  top.sync(folder)
}

// Some disks have no hard links, and Linux may refuse one to a file of the scanner's user.
fn link(top: io.Folder, file: File, at: Str) {
  file_details.make_hard_link_in(top, archive.path_of(file), at) catch e {
    match e.reason {
      :exists => {}
      :denied | :unsupported => top.copy_file(archive.path_of(file), at)
      else => fail e
    }
  }
}

// The folders that people look in. They hold links to the archive's files, so any step here can be
// done again after a crash.
import file_details
import io
import ./archive
import ./deed { Deed }
import ./pages { Page }
import ./scans { File }

const staging = ".store/staging"
const retired = ".store/retired"

pub fn create(top: io.Folder) {
  for name in ["deeds", "held", "replaced", "strays"] { top.make_folders(name) }
}

pub fn shelve(top: io.Folder, changed: Deed) {
  // Nothing goes into deeds/ unless it's complete.
  claim before publish(_, published) { published.is_complete() }

  if changed.is_complete() {
    publish(top, changed)
    withdraw(top, "held/{changed.code}")
  } else {
    withdraw(top, "deeds/{changed.code}")
    install(top, changed, "held/{changed.code}")
  }

  link_as_scanned(top, pages.files_of(changed.replaced), "replaced/{changed.code}")
  if not changed.layouts.is_empty() { unlink_restored(top, changed) }
}

// A layout may have brought scans back from replaced/. What people have put there is left alone.
fn unlink_restored(top: io.Folder, changed: Deed) {
  folder = "replaced/{changed.code}"
  if not top.exists(folder) { return }
  still_replaced = Set.of(pages.files_of(changed.replaced).map(file => file.serial))
  for name in top.list_names(folder) {
    file = File.from_unique_name(name) else continue
    if not still_replaced.has(file.serial)
        and name == file.unique_name()
        and top.exists(archive.path_of(file)) {
      top.remove("{folder}/{name}", durable: false)
    }
  }

  top.sync(folder)
}

fn publish(top: io.Folder, complete: Deed) { install(top, complete, "deeds/{complete.code}") }

pub fn shelve_strays(top: io.Folder, files: [File]) { link_as_scanned(top, files, "strays") }

// Builds the folder out of sight, and puts it in place in one step.
fn install(top: io.Folder, shown: Deed, target: Str) {
  top.remove_tree(staging)
  top.make_folders(staging)
  for slot, filled in shown.slots {
    page = filled else continue
    for file in page.files {
      link(top, file, "{staging}/{placed_name(shown, slot, file)}")
    }
  }

  link_as_scanned(top, pages.files_of(shown.separators), "{staging}/separators")
  link_as_scanned(top, pages.files_of(shown.set_aside + shown.refused), "{staging}/unplaced")
  link_as_scanned(top, shown.layouts, "{staging}/layouts")
  top.sync(staging)

  if top.exists(target) and top.swap(staging, target) { return top.remove_tree(staging) }
  withdraw(top, target)  // for a disk that can't swap
  top.rename_new(staging, target)
}

fn placed_name(shown: Deed, slot: Size, file: File) -> Text {
  digits = max(4, "{shown.slots.size}".size)
  "{(slot + 1).zero_pad(digits)}.{scans.extension(file.name)}"
}

// Each placed, set-aside or replaced scan, and where it can be opened once the deed is shelved.
pub fn locate(shown: Deed) -> List<(Page, Text)> {
  folder = "{if shown.is_complete() { "deeds" } else { "held" }}/{shown.code}"
  var found = List<(Page, Text)>()
  for slot, filled in shown.slots {
    page = filled else continue
    found.push((page, "{folder}/{placed_name(shown, slot, page.files[0])}"))
  }

  found
    + shown.set_aside.map(page => (page, "{folder}/unplaced/{page.files[0].unique_name()}"))
    + shown.replaced.map(page => (page, "replaced/{shown.code}/{page.files[0].unique_name()}"))
}

// Renames the folder first, so that it's never seen half removed.
fn withdraw(top: io.Folder, folder: Str) {
  top.remove_tree(retired)
  if top.exists(folder) {
    top.rename_new(folder, retired)
    top.remove_tree(retired)
  }
}

fn link_as_scanned(top: io.Folder, files: [File], folder: Str) {
  if files.is_empty() { return }
  top.make_folders(folder)
  for file in files { link(top, file, "{folder}/{file.unique_name()}") }
  top.sync(folder)
}

// Some disks have no hard links, and Linux may refuse one to a file of the scanner's user.
fn link(top: io.Folder, file: File, at: Str) {
  file_details.make_hard_link_in(top, archive.path_of(file), at) catch e {
    match e.reason {
      :exists => {}
      :denied | :unsupported => top.copy_file(archive.path_of(file), at)
      else => fail e
    }
  }
}

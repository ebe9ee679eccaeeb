import file_details
import system { FakeDisk }
import ./companion

with Fs, Disk, FileInfo, FileControl = FakeDisk.new()

fn arrive(name: Str, contents: Str, serial: Size) -> io.Folder {
  Fs.files["top/inbox/{name}"] = copy contents.bytes
  top = io.Folder.open_to_edit("top")
  take_from_inbox(top, name, serial)
  top
}

test "files of one name are kept apart, and are found again in order" {
  _ = arrive("a-1.tif", "old", 998)
  _ = arrive("a-1.tif", "", 999)
  top = arrive("a-1.txt", "page: 2", 1000)
  expect top.list_names("inbox").is_empty()
  expect top.read_text(path_of(File { serial: 998, name: "a-1.tif" })) == "old"
  expect files_since(top, 999).map(file => examine(top, file).content)
    == [:empty_image, :companion(companion.parse("page: 2"))]
}

test "the longest names still pair up" {
  stem = "{"x".repeat(246)}0042"
  _ = arrive("{stem}.tiff", "image", 0)
  [image, text] = files_since(arrive("{stem}.txt", "", 1), 0) else panic("two files arrived")
  expect scans.stem(image.name) == scans.stem(text.name) and image.name.ends_with("0042.tiff")
}

test "a huge text file isn't a usable companion" {
  top = arrive("a.txt", "\n".repeat(70_000), 0)
  expect examine(top, files_since(top, 0)[0]).content == :companion(:unreadable)
}

test "a file that a power cut left in both folders isn't taken twice" {
  top = arrive("a.tif", "first", 0)
  newest = File { serial: 0, name: "a.tif" }
  file_details.make_hard_link_in(top, path_of(newest), "inbox/a.tif")
  finish_taking(top, newest)
  expect top.list_names("inbox").is_empty() and top.read_text(path_of(newest)) == "first"

  top.save("inbox/a.tif", "first")
  finish_taking(top, newest)
  expect top.exists("inbox/a.tif")
}

test "a layout may be of any size, but isn't read to its end unless it's text" {
  text = "# note\n".repeat(100_000)
  top = arrive("a.LAYOUT", text, 0)
  _ = arrive("b.layout", "\0".repeat(5_000_000), 1)
  [long, binary] =
    files_since(top, 0).map(file => examine(top, file).content) else panic("two came")
  expect long == :layout(text)
  expect binary is :layout(start) and start.has('\0') and start.size < 5_000_000
}

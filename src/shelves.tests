import system { FakeDisk }
import ./helpers { FakeOffice, office_after }

with Fs, Disk, FileInfo, FileControl = FakeDisk.new()

// Shelves deed A, and lists the images outside the store. Each file holds its serial.
fn FakeOffice.shelved(self) -> Text {
  top = io.Folder.open_or_create("top")
  for file in @record().all_files() {
    path = archive.path_of(file)
    top.make_folders(path.cut_last('/').0)
    if not top.exists(path) { top.save(path, "{file.serial}") }
  }

  create(top)
  shelve(top, @record(), Set())
  images = top.walk("", folder => folder != ".store").filter(entry => entry.name.ends_with(".tif"))
  images.map(entry => "{entry.name.cut_last('/').0}={top.read_text(entry.name)}").join(" ")
}

test "a deed moves between held/ and deeds/, with or without links and swaps" {
  Fs.supports_links = each(true, false)
  Fs.supports_swaps = each(true, false)
  first = "A 1 | A'"
  expect office_after([first]).shelved() == "held/A=2 held/A/separators=0 held/A/separators=4"

  second = "{first} | A 1 | 2 A'"
  expect office_after([second]).shelved().starts_with("deeds/A=8 deeds/A=10 deeds/A/separators=0")
  expect office_after([second]).shelved().ends_with("deeds/A/separators=12 replaced/A=2")
  expect io.list_names("top/deeds/A").join(" ") == "0001.tif 0001.txt 0002.tif 0002.txt separators"
  expect io.list_names("top/held").is_empty()

  expect office_after(["{second} | A 5 | 6 A'"])
    .shelved()
    .starts_with("held/A=8 held/A=10 held/A=16")
  expect io.list_names("top/deeds").is_empty()
}

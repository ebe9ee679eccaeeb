// These tests run the real main on a simulated machine. The scripts in test/ use a real one.
import file_details
import server/scenarios {
  CommandResult, main_host, read_file, run_command, start_command, wait, write_file,
}
import ./helpers { Word, companion_text }

fn with_tool(scene: fn()) { scenarios.run(main, autostart: false, scene) }

// Feeds the words of helpers.tests through a scanner. Each image holds its word. At each stop the
// scanner goes on to the next letter, and restarts its counter.
fn scan(words: Str) {
  var series: u8 = 'a', counter = 0
  for word in words.words() {
    counter += 1
    if word == "|" {
      series += 1
      counter = 0
    } else if word != "~" {
      write_file(
        "top/inbox/{Char(series)}{counter}.tif",
        if word.contains("!") { "" } else { word },
      )
      if companion_text(word) is some(text) {
        write_file("top/inbox/{Char(series)}{counter}.txt", text)
      }
    }
  }
}

// Runs this on the simulated machine's disk, where it's expected to succeed.
fn on_disk<R>(action: fn() -> R fails io.Error) -> R {
  main_host().run_function(() => action() catch e { panic("{e}") })
}

fn names_in(folder: Str) -> List<Text> {
  on_disk(() => {
    top = io.Folder.open_to_read("top")
    if top.exists(folder) { top.list_names(folder) } else { [] }
  })
}

// `read_file` finds a file by only one of its hard links.
fn text_of(path: Str) -> Text { on_disk(() => io.Folder.open_to_read("top").read_text(path)) }

// What the images directly in a folder hold, in the order of their names.
fn images_in(folder: Str) -> Text {
  names = names_in(folder).filter(name => name.ends_with(".tif"))
  names.map(name => text_of("{folder}/{name}")).join(" ")
}

fn problem_list() -> Text {
  read_file("top/problems.txt") else panic("there's no problem list")
}

fn run_once() -> Int { run_command("top --once").exit_code }

test "a stack becomes one ordered folder for each deed" with scenarios {
  with_tool(() => {
    scan("A 1 3 B _.a | _.b B' _ 2 A'")
    expect run_command("top --once")
      == CommandResult { stderr: "B: published, with 1 sheet.\nA: published, with 2 sheets.\n" }
    expect images_in("deeds/A") == "1 2 3 _" and images_in("deeds/B") == "_.a _.b"
    expect images_in("deeds/A/separators") == "A A'" and images_in("inbox") == ""
    expect text_of("deeds/A/0003.txt") == "page: 3\n" and problem_list() == ""
  })
}

test "a later run fits a rescan into a held deed" with scenarios {
  with_tool(() => {
    scan("A 1 3 5 | 6 2 A'")
    expect run_once() == 3 and problem_list().contains("A: scan sheet 2 (pages 3-4) again")
    expect images_in("deeds/A") == "" and images_in("held/A") == "1 2 3 5 6"

    scan("A 3.new | 4 A'")
    expect run_once() == 0 and images_in("deeds/A") == "1 2 3.new 4 5 6"
    expect images_in("replaced/A") == "3" and images_in("held/A") == ""
  })
}

fn expect_run(words: Str, exit_code: Int, logged: Str) {
  scan(words)
  result = run_command("top --once")
  expect result.exit_code == exit_code and result.stdout == "" and result.stderr.contains(logged)
}

test "a one-sided deed is held until it's scanned with every page" with scenarios {
  with_tool(() => {
    expect_run("A 1/3 3/3 | _ _ A'", 3, "A: scan all of it")
    expect_run("A 1/3 2/3 3/3 | _ _ _ A'", 0, "A: published, with 3 sheets.")
    expect images_in("deeds/A") == "1/3 _ 2/3 _ 3/3 _"
  })
}

test "a later run knows which marked separator a published deed has" with scenarios {
  with_tool(() => {
    published = "A: published, with 3 sheets."
    expect_run("A:unnumbered 101 103 105 B:afresh 1 3 | 4 2 B' 106 104 102 A'", 0, published)
    expect_run("A:unnumbered 103.new B:afresh 1.new | 2.new B' 104.new A'", 3, published)
    expect images_in("deeds/A") == "101 102 103 104 105 106"
    expect images_in("deeds/B") == "1.new 2.new 3 4" and images_in("strays") == "103.new 104.new"
  })
}

test "another deed's sheet waits in held/, and is a stray once the deed is published"
    with scenarios {
  with_tool(() => {
    asked = "A: scan sheet 2 (pages 3-4) again"
    expect_run("A 1/6 3/6 5/6 | 6/6 2/6 A'", 3, asked)
    expect_run("A 3/4 | 4/4 A'", 3, "{asked}, because the pages don't fit the printed numbers.")
    expect images_in("held/A/unplaced") == "3/4 4/4"

    expect_run("A 3/6 | 4/6 A'", 3, "A: published, with 3 sheets.")
    expect images_in("deeds/A") == "1/6 2/6 3/6 4/6 5/6 6/6" and images_in("replaced/A") == "3/6"
    expect images_in("strays") == "3/4 4/4"
    expect problem_list().count(".tif was scanned for A") == 2
  })
}

test "a stray is listed until someone removes it" with scenarios {
  with_tool(() => {
    write_file("top/inbox/notes.doc", "notes")
    write_file("top/inbox/a1.tif.part", "half")
    expect run_once() == 3 and text_of("strays/000000000-notes.doc") == "notes"
    on_disk(() => io.remove("top/strays/000000000-notes.doc"))
    expect run_once() == 0 and read_file("top/inbox/a1.tif.part") == "half"
  })
}

test "what can't be taken stays in the inbox, and is listed" with scenarios {
  with_tool(() => {
    write_file("top/inbox/album/a1.tif", "1")
    write_file("top/inbox/secret.tif", "1")
    on_disk(() => file_details.chmod("top/inbox/secret.tif", 0))
    expect run_once() == 3
    expect problem_list().contains("inbox/album isn't a plain file.")
    expect problem_list().contains("inbox/secret.tif may not be read.")
  })
}

test "a damaged ledger stops the program, and isn't overwritten" with scenarios {
  with_tool(() => {
    write_file("top/.store/ledger.json", "\{")
    result = run_command("top --once")
    expect result.exit_code == 1 and result.stderr.contains("ledger.json\" is damaged")
    expect read_file("top/.store/ledger.json") == "\{"
  })
}

test "a wrong command line" with scenarios {
  with_tool(() => {
    expect run_command(each("", "top --pause 0s", "top --show", "top --once --show A")).exit_code
      == 2
  })
}

test "the watcher publishes once the scanner is quiet, and waits any time for the backs"
    with scenarios {
  with_tool(() => {
    watching = start_command("top")
    scan("A 1 3")
    wait(2s)
    expect images_in("inbox") == ""
    wait(10m)
    expect problem_list().contains("A: the back of its separator hasn't come.")

    scan("_ 2 A'")  // These have the same names as the fronts.
    wait(3s)
    expect images_in("deeds/A") == ""
    wait(5s)
    expect images_in("deeds/A") == "1 2 3 _" and problem_list() == ""
    watching.signal(:term)
  })
}

test "a companion that comes late still finds its image" with scenarios {
  with_tool(() => {
    watching = start_command("top")
    scan("A ? | 2 ?")
    wait(1m)
    write_file("top/inbox/a2.txt", "page: 1")
    write_file("top/inbox/b2.txt", "separator: A back")
    wait(1m)
    expect images_in("deeds/A") == "? 2" and problem_list() == ""
    watching.signal(:term)
  })
}

test "only one watcher uses a folder" with scenarios {
  with_tool(() => {
    watching = start_command("top")
    wait(1s)
    expect run_command("top --once")
      == CommandResult { exit_code: 1, stderr: "deeds: another watcher is using top\n" }
    watching.signal(:term)
  })
}

fn everything_shown() -> List<Text> {
  folders = [
    "deeds/A", "deeds/B", "deeds/C", "held/A", "held/B", "held/C", "replaced/A", "replaced/B",
  ]
  (folders[..] + ["held/C/unplaced", "strays", "inbox"]).map(folder => images_in(folder))
}

test "whatever fails, no folder is ever half made, and the next run finishes the work"
    with scenarios {
  set_time_limit(300s)
  with_tool(() => {
    scan("A 1 B 1 | 2 B' A'")
    expect run_once() == 3

    // This completes A, replaces a page of B, holds C and leaves a stray.
    scan("? A B 1.new C _ | C' B' 2 A'")
    _ = simulate(() => run_once())
    if each(false, true) { main_host().power_loss() }
    expect images_in("deeds/A") is "" | "1 2"
    expect images_in("deeds/B") is "1 2" | "1.new 2"
    expect images_in("deeds/C") == ""

    expect run_once() == 3
    main_host().power_loss()
    expect everything_shown() == ["1 2", "1.new 2", "", "", "", "", "", "1", "_", "?", ""]
    expect images_in("deeds/A/separators") == "A A' A A'"
  })
}

test "whatever fails as a deed goes back to held/, it's whole or gone, and no scan is lost"
    with scenarios {
  set_time_limit(300s)
  with_tool(() => {
    scan("A 1 | 2 A'")
    expect run_once() == 0

    scan("A 3 | A'")
    _ = simulate(() => run_once())
    if each(false, true) { main_host().power_loss() }
    expect images_in("deeds/A") is "" | "1 2"

    expect run_once() == 3 and problem_list().contains("A: scan sheet 2 (pages 3-4) again")
    main_host().power_loss()
    expect images_in("deeds/A") == "" and images_in("held/A") == "1 2 3"
  })
}

// What each image that people can find holds: it's in a published deed or among the replaced pages,
// or else the problem list names it or its folder.
fn findable_images() -> List<Text> {
  list = problem_list()
  paths =
    on_disk(() => io.Folder.open_to_read("top").walk("", _ => true).map(entry => copy entry.name))
  paths
    .filter(path => {
      path.ends_with(".tif") and match path.split('/').list() {
        ["deeds" | "replaced", ..] => true
        ["held", code, ..] => list.contains("held/{code}.")
        ["strays", _] => list.contains(path)
        [".store", "scans", _, name] => list.contains("  {name}\n")
        else => false
      }
    })
    .map(path => text_of(path))
}

type Batch = List<Word> where it.size <= 12
type Batches = List<Batch> where it.size <= 4

test "whatever is scanned, each image can be found in exactly one place" (batches: Batches)
    with scenarios {
  with_tool(() => {
    var images = List<Text>()
    for batch in batches {
      var words = List<Text>()
      for word in batch {
        if word is :stop | :lost {
          words.push(word.text)
        } else {
          words.push("{word.text}.{images.size}")
          images.push(if word is :empty { "" } else { words[words.size - 1] })
        }
      }

      scan(words.join(" "))
      expect run_once() == if problem_list().is_empty() { 0 } else { 3 }
      expect findable_images().sorted() == images.sorted()
    }
  })
}

fn shown(code: Str) -> Text {
  result = run_command("top --show {code}")
  expect result.exit_code == 0 and result.stderr == ""
  result.stdout
}

test "--show says where to open each scan, while a watcher runs" with scenarios {
  with_tool(() => {
    watching = start_command("top")
    scan("T/9 1 | 1.new 3 | _ T/9'")
    wait(1m)
    comments = shown("T/9").lines().filter(line => line.starts_with("#")).map(line => copy line)
    expect comments.map(line => text_of(line.words().list()[2])) == ["1", "1.new", "3", "_"]
    watching.signal(:term)
  })
}

test "--show exits with 1 for an unknown code, and changes nothing" with scenarios {
  with_tool(() => {
    expect run_command("top --show A").exit_code == 1
    expect not on_disk(() => io.exists("top"))

    expect_run("A 1 | 2 A'", 0, "A: published")
    scan("B 1 | 2 B'")
    code = each("B", "a", "..", "../ledger.json", "x".repeat(300))
    result = run_command("top --show {code}")
    expect result.exit_code == 1 and result.stdout == "" and result.stderr.contains("no deed")
    expect images_in("inbox") == "B 1 2 B'"
  })
}

test "a layout moves a published deed to held/ and back, and each one is kept" with scenarios {
  with_tool(() => {
    expect_run("A 1 | 1.new | 2 A'", 0, "A: published")
    write_file("top/replaced/A/4-notes.doc", "notes")
    write_file("top/inbox/first.layout", "deed: A\nfronts: 2\nbacks: ?\nunused: 4 6\n")
    expect_run("", 3, "A: scan all of it again, because its layout lacks a side.")
    expect names_in("deeds") == [] and names_in("held/A/layouts") == ["000000010-first.layout"]
    expect images_in("held/A") == "1" and images_in("held/A/unplaced") == "1.new 2"
    expect names_in("replaced/A") == ["4-notes.doc"]

    write_file("top/inbox/second.layout", shown("A").replace("?", "6").replace("4 6", "4"))
    expect_run("", 0, "A: published, with 1 sheet.")
    expect images_in("deeds/A") == "1 2" and images_in("replaced/A") == "1.new"
    expect names_in("held") == [] and names_in("deeds/A/layouts").size == 2
  })
}

test "a refused layout is logged and listed, and its deed's folder isn't touched" with scenarios {
  with_tool(() => {
    write_file("top/inbox/short.layout", "deed: C\nfronts: 2-6\nbacks: 10-8\n")
    expect_run("", 3, "C: layout refused, because its deed line names an unknown deed.\n")
    expect_run("C _ | _ C'", 3, "C: published")

    write_file("top/deeds/C/note.txt", "mine")
    write_file("top/inbox/a.layout", "deed: C\nfronts: 3\nbacks: ?\n")
    write_file("top/inbox/b.layout", [0xff, 0xfe, 'd', 0])
    expect run_command("top --once").stderr
      == "C: layout refused, because it doesn't name scan 5.\n"
        + "b.layout: layout refused, because line 1 can't be read.\n"
    expect names_in("strays").size == 3 and text_of("deeds/C/note.txt") == "mine"
    expect problem_list().contains("strays/000000009-a.layout wasn't used. C: layout refused")
  })
}

test "a watcher takes a layout between a stack's two passes" with scenarios {
  with_tool(() => {
    expect_run("A _.a _.c | _.b A'", 3, "A: scan all of it")
    watching = start_command("top")
    scan("B _.front")
    wait(1m)
    write_file("top/inbox/mine.layout", "deed: A\nfronts: 2\nbacks: 6\nunused: 4\n")
    wait(1m)
    expect images_in("deeds/A") == "_.a _.b"

    scan("_.back B'")
    wait(1m)
    expect images_in("deeds/B") == "_.front _.back"
    watching.signal(:term)
  })
}

test "whatever fails, a layout takes effect once and whole" with scenarios {
  set_time_limit(300s)
  with_tool(() => {
    expect_run("A 1 | 1.new | 2 A'", 0, "A: published")
    before = shown("A")

    // This brings a scan back from replaced/. Taken twice, it would be in layouts/ twice.
    is_whole = each(true, false)
    lines = if is_whole { "backs: 6\nunused: 4" } else { "backs: ?\nunused: 4 6" }
    write_file("top/inbox/mine.layout", "deed: A\nfronts: 2\n{lines}\n")
    _ = simulate(() => run_once())
    if each(false, true) { main_host().power_loss() }
    expect images_in("deeds/A") == "1.new 2"
      or images_in("deeds/A") == if is_whole { "1 2" } else { "" }
    meanwhile = shown("A")
    expect meanwhile == before or meanwhile.starts_with("deed: A\nfronts: 2\n")

    expect run_once() == if is_whole { 0 } else { 3 }
    main_host().power_loss()
    folders = ["deeds/A", "held/A", "held/A/unplaced", "replaced/A"]
    expect folders.map(folder => images_in(folder)).join(", ")
      == if is_whole { "1 2, , , 1.new" } else { ", 1, 1.new 2, " }
    expect names_in("deeds/A/layouts") + names_in("held/A/layouts") == ["000000010-mine.layout"]
    expect names_in("strays") == [] and names_in("inbox") == []
  })
}

test "a one-sided deed's missed front is laid out, rescanned, and laid out again" with scenarios {
  with_tool(() => {
    expect_run("A 1 2 3 5 | _ _.old _ _ _ A'", 3, "A: scan all of it")
    expect shown("A") == """
      deed: A
      fronts: ? ? ? ? ?
      backs: ? ? ? ? ?
      unused: 2 4 6 8 10 12 14 16 18
      # 2 held/A/unplaced/000000002-a2.tif page 1
      # 4 held/A/unplaced/000000004-a3.tif page 2
      # 6 held/A/unplaced/000000006-a4.tif page 3
      # 8 held/A/unplaced/000000008-a5.tif page 5
      # 10 held/A/unplaced/000000010-b1.tif no number
      # 12 held/A/unplaced/000000012-b2.tif no number
      # 14 held/A/unplaced/000000014-b3.tif no number
      # 16 held/A/unplaced/000000016-b4.tif no number
      # 18 held/A/unplaced/000000018-b5.tif no number

      """

    write_file(
      "top/inbox/mine.layout",
      "deed: A\n\n# The front of page 4 was missed.\nfronts: 2-6 ? 8\nbacks: 18-10\n",
    )
    expect_run("", 3, "A: scan sheet 4 again, because its layout lacks a side")
    expect_run("A 4 | _.new A'", 0, "A: published, with 5 sheets.")
    expect images_in("replaced/A") == "_.old"

    write_file(
      "top/inbox/first.layout",
      "deed: A\nfronts: 2-6 25 8\nbacks: 18-14 12 10\nunused: 27\n",
    )
    write_file("top/inbox/second.layout", "deed: A\nfronts: 2-6 25\nbacks: 18-12\nunused: 8 10\n")
    expect_run(
      "",
      3,
      "A: layout refused, because it leaves no room for page 5, which scan 8 tells of.",
    )
    expect shown("A") == """
      deed: A
      fronts: 2 4 6 25 8
      backs: 18 16 14 12 10
      # 2 deeds/A/0001.tif page 1
      # 4 deeds/A/0003.tif page 2
      # 6 deeds/A/0005.tif page 3
      # 8 deeds/A/0009.tif page 5
      # 10 deeds/A/0010.tif no number
      # 12 deeds/A/0008.tif no number
      # 14 deeds/A/0006.tif no number
      # 16 deeds/A/0004.tif no number
      # 18 deeds/A/0002.tif no number
      # 25 deeds/A/0007.tif page 4
      # 27 replaced/A/000000027-b1.tif no number

      """

    expect names_in("deeds/A/layouts").size == 2 and images_in("replaced/A") == "_.new"
    expect names_in("strays") == ["000000032-second.layout"]
  })
}

test "a layout may come in the same backlog as its deed" with scenarios {
  with_tool(() => {
    scan("T/9 101 103 | 104 102 T/9'")
    write_file("top/inbox/title.layout", "deed: T/9\nfronts: 2 4\nbacks: 8 6\nnumbers: mislead\n")
    expect_run("", 0, "T/9: published, with 2 sheets.")
    expect images_in("deeds/T%2F9") == "101 102 103 104"
  })
}

test "a layout doesn't pair fronts and backs whose counts differ" with scenarios {
  with_tool(() => {
    scan("C _ _ _ | _ _ C'")
    write_file("top/inbox/short.layout", "deed: C\nfronts: 2-6\nbacks: 10-8\n")
    expect_run("", 3, "C: layout refused, because its fronts line has 3 sides")
    expect names_in("deeds") == []
  })
}

test "blank backs are filed in replaced/, and one that's rescanned takes its place" with scenarios {
  with_tool(() => {
    expect_run("A 1 2 3 | _-.c _-.b _-.a A'", 0, "A: published, with 3 sheets.")
    expect names_in("deeds/A").join(" ")
      == "0001.tif 0001.txt 0002.tif 0002.txt 0003.tif 0003.txt separators"
    expect images_in("deeds/A") == "1 2 3" and text_of("deeds/A/0002.txt") == "page: 2\n"
    expect images_in("replaced/A") == "_-.c _-.b _-.a" and names_in("replaced/A").size == 6
    expect shown("A") == """
      deed: A
      fronts: 2 4 6
      backs: 12 10 8
      # 2 deeds/A/0001.tif page 1
      # 4 deeds/A/0002.tif page 2
      # 6 deeds/A/0003.tif page 3
      # 8 replaced/A/000000008-b1.tif blank
      # 10 replaced/A/000000010-b2.tif blank
      # 12 replaced/A/000000012-b3.tif blank

      """

    expect_run("A 2.new | _ A'", 0, "A: published, with 3 sheets.")
    expect images_in("deeds/A") == "1 2.new _ 3" and images_in("replaced/A") == "2 _-.c _-.b _-.a"
    expect shown("A") == """
      deed: A
      fronts: 2 18 6
      backs: 12 20 8
      # 2 deeds/A/0001.tif page 1
      # 4 replaced/A/000000004-a3.tif page 2
      # 6 deeds/A/0004.tif page 3
      # 8 replaced/A/000000008-b1.tif blank
      # 10 replaced/A/000000010-b2.tif blank
      # 12 replaced/A/000000012-b3.tif blank
      # 18 deeds/A/0002.tif page 2
      # 20 deeds/A/0003.tif no number

      """
  })
}

test "a deed that's held or all blank shows every side, and a separator is never blank"
    with scenarios {
  with_tool(() => {
    scan("B _")
    write_file("top/inbox/a2.txt", "blank: no\n")
    scan("~ ~ 1/3 3/3 C _- D 1 3 | _- 2! D' _- C' _- 2/3 _- B'-")  // This goes on from a3.
    expect_run("", 3, "D: scan sheet 1 (pages 1-2) again")
    expect images_in("deeds/B") == "_ 1/3 2/3 3/3" and images_in("deeds/B/separators") == "B B'-"
    expect shown("B") == """
      deed: B
      fronts: 2 4 6
      backs: 32 30 28
      # 2 deeds/B/0001.tif no number
      # 4 deeds/B/0002.tif page 1 of 3
      # 6 deeds/B/0004.tif page 3 of 3
      # 28 replaced/B/000000028-b6.tif blank
      # 30 deeds/B/0003.tif page 2 of 3
      # 32 replaced/B/000000032-b8.tif blank

      """

    expect images_in("deeds/C") == "_- _-" and names_in("replaced") == ["B"]
    expect shown("C")
      == "deed: C\nfronts: 10\nbacks: 24\n# 10 deeds/C/0001.tif blank\n# 24 deeds/C/0002.tif blank\n"

    expect images_in("held/D") == "1 3 _-"
    expect shown("D") == """
      deed: D
      fronts: 14 16
      backs: ? 18
      unused: 20
      # 14 held/D/0001.tif page 1
      # 16 held/D/0003.tif page 3
      # 18 held/D/0004.tif blank
      # 20 held/D/unplaced/000000020-b2.tif spoiled

      """
  })
}

test "a blank side leaves replaced/ when its deed is held, it's published or it's a stray"
    with scenarios {
  with_tool(() => {
    expect_run("A 1 3 | _- 2 A'", 0, "A: published")
    expect images_in("replaced/A") == "_-"
    (rescan, exit_code, folder, images) = each(
      ("A 5 | A'", 3, "held/A", "1 2 3 _- 5"),
      ("A 5 | 6 A'", 0, "deeds/A", "1 2 3 _- 5 6"),
      ("A:afresh _ | A'", 3, "held/A/unplaced", "1 3 _- 2 _"),
      ("A:afresh _ | _ A'", 3, "strays", "1 3 _- 2"),
    )

    expect_run(rescan, exit_code, "A: ")
    expect images_in(folder) == images and names_in("replaced/A") == []
  })
}

test "a stray that someone has moved to replaced/ stays there" with scenarios {
  with_tool(() => {
    expect_run("_.stray A 1 | _- A'", 3, "A: published")
    on_disk(() => io.rename("top/strays/000000000-a1.tif", "top/replaced/A/000000000-a1.tif"))
    expect_run("A 1.new | _ A'", 3, "A: published")
    expect images_in("replaced/A") == "_.stray 1 _-"
  })
}

test "whatever fails as blank sides come and go, the next run leaves each in one place"
    with scenarios {
  set_time_limit(300s)
  with_tool(() => {
    expect_run("A _.a | _-.b A'", 0, "A: published")

    // The layout takes the blank side out of replaced/, and the rescan puts another there.
    is_held = each(true, false)
    if is_held {
      write_file("top/inbox/mine.layout", "deed: A\nfronts: 4\nbacks: ?\nunused: 2\n")
    } else {
      scan("A _-.c | _.d A'")
    }

    _ = simulate(() => run_once())
    if each(false, true) { main_host().power_loss() }
    expect images_in("deeds/A") == "_.a" or images_in("deeds/A") == if is_held { "" } else { "_.d" }

    expect run_once() == if is_held { 3 } else { 0 }
    main_host().power_loss()
    folders = ["deeds/A", "held/A", "held/A/unplaced", "replaced/A"]
    expect folders.map(folder => images_in(folder)).join(", ")
      == if is_held { ", _-.b, _.a, " } else { "_.d, , , _.a _-.b _-.c" }
  })
}

test "a longer rescan with two totals doesn't bring another deed's pages in" with scenarios {
  with_tool(() => {
    expect_run(
      "A 1/4 3/4 | 4/4 2/4 A' | A 1/4.new 3/6 5/6 | 6/6 4/6 2/4.new A'",
      3,
      "A: scan sheet 3 (pages 5-6) again, because the pages don't fit the printed numbers.",
    )
    expect shown("A") == """
      deed: A
      fronts: 2 4 ?
      backs: 8 6 ?
      # 2 held/A/0001.tif page 1 of 4
      # 4 held/A/0003.tif page 3 of 4
      # 6 held/A/0004.tif page 4 of 4
      # 8 held/A/0002.tif page 2 of 4

      """
  })
}

test "a rescan with two totals is refused even if the deed has nothing placed" with scenarios {
  with_tool(() => {
    expect_run(
      "B 1/3 2/3 3/3 | _- _- B' | B 1/3.new 2/2 3/3.new | _- _- _- B'",
      3,
      "B: scan all of it (at least 3 sheets) again, because the pages don't fit the printed numbers.",
    )
    expect_run("B 1/3 2/3 3/3 | _- _- _- B'", 3, "B: published, with 3 sheets.")
    expect images_in("strays") == "1/3.new 2/2 3/3.new _- _- _-"
  })
}

test "a false start under its marked separator doesn't cut a published deed short" with scenarios {
  with_tool(() => {
    expect_run("A:afresh 1 3 5 B 1.b 3.b 5.b 7.b | 8.b 6.b 4.b 2.b B' 6 4 2 A'", 0, "A: published")
    expect_run(
      "A:afresh 1.false 7.false | A:afresh 1.new B 7.new | 8.new B' 2.new A'",
      3,
      "A: scan sheet 4 (pages 7-8) again",
    )
    expect images_in("held/A") == "1.new 2.new 3 4 5 6"
  })
}

test "an image doesn't get the companion of its namesake in the other pass" with scenarios {
  with_tool(() => {
    expect_run("A _.a1 _.a2 B ?.b1 _.b2 _.b3", 3, "")

    // The counter restarts, and the image of a2's back is lost.
    scan("_- _- _- B' ~ _- A'")
    write_file("top/inbox/a5.txt", "blank: yes\n")
    expect_run("", 3, "B: scan sheet 1 again, because a scan was spoiled.")
    expect problem_list().contains("A: scan sheet 2 again, because a scan was spoiled.")
    expect names_in("deeds") == []
  })
}

// Keeps the file itself, as `mv` does, and as an editor that writes in place does.
fn hand_back(path: Str, name: Str, added: Str = "") {
  on_disk(() => {
    top = io.Folder.open_to_edit("top")
    top.open_to_write(path).add(added)
    top.rename(path, "inbox/{name}")
  })
}

test "a layout that's mended in strays/ is read when it's moved back under its first name"
    with scenarios {
  with_tool(() => {
    expect_run("A _.a1 _.a2 | _.b2 _.b1 A'", 0, "A: published")
    write_file("top/inbox/A.layout", "deed: A\nfronts: 4 2\nbacks: 6")
    expect_run("", 3, "A: layout refused")
    hand_back("strays/000000012-A.layout", "A.layout", added: " 8\n")
    expect_run("", 0, "A: published")
    expect images_in("deeds/A") == "_.a2 _.b2 _.a1 _.b1"
  })
}

test "whatever fails, any file that's handed back under its first name is taken exactly once"
    with scenarios {
  set_time_limit(300s)
  with_tool(() => {
    (folder, name, contents) = each(
      ("strays", "A.layout", "deed: A\n"),
      ("strays", "notes.doc", "notes"),
      ("deeds/A/layouts", "A.layout", "deed: A\nfronts: 2\nbacks: 4\n"),
      ("deeds/A/separators", "b2.txt", "separator: A back\n"),
    )

    scan("A _ | _ A'")
    write_file("top/inbox/{name}", contents)
    _ = run_once()
    stored = names_in(".store/scans/000000")
    hand_back("{folder}/{stored[stored.size - 1]}", name)

    _ = simulate(() => run_once())
    if each(false, true) { main_host().power_loss() }
    _ = run_once()
    expect names_in(".store/scans/000000") == stored + ["{stored.size.zero_pad(9)}-{name}"]
    expect names_in("inbox") == []
  })
}

test "a jam's scan that the numbers leave no room for doesn't hold its deed" with scenarios {
  with_tool(() => {
    expect_run(
      "A 1 _.jammed | 3 5 B 1.b | 2.b B' _-.6 _-.4 2 A'",
      0,
      "A: published, with 3 sheets.",
    )
    expect shown("A") == """
      deed: A
      fronts: 2 6 8
      backs: 22 20 18
      # 2 deeds/A/0001.tif page 1
      # 4 replaced/A/000000004-a3.tif no number
      # 6 deeds/A/0003.tif page 3
      # 8 deeds/A/0005.tif page 5
      # 18 replaced/A/000000018-c3.tif blank
      # 20 deeds/A/0004.tif blank
      # 22 deeds/A/0002.tif page 2

      """

    result = run_command("top --show Z")
    expect result.exit_code == 1 and result.stdout == ""
    expect result.stderr.contains("there's no deed Z")
  })
}

test "the log says when a separator was missed, files were lost or the turn wasn't found"
    with scenarios {
  with_tool(() => {
    all_of_it = "A: scan all of it (at least 2 sheets) again"
    (words, logged) = each(
      ("A 1 3 B 1.b | 2.b 4 2 A'", "{all_of_it}, because a side of a separator was missed"),
      (
        "A 1 ~ 5 | 6 4 2 A'",
        "A: scan sheet 2 (pages 3-4) again, because the scanner's counter shows that files were lost.",
      ),
      (
        "A _.1 _.3 _.4 _.2 A'",
        "{all_of_it}, because nothing shows where the stack was turned over.",
      ),
    )

    expect_run(words, 3, logged)
  })
}

test "an unnumbered rescan doesn't fill the sheet that only a false start told of" with scenarios {
  with_tool(() => {
    expect_run(
      "A 1 _.plan B 1/6 3/6 5/6 | 6/6 4/6 2/6 B' _.back 2 A'"
        + " | A _.plan-false 1/6.false"
        + " | A _.plan-again B 1/6.again | 2/6.again B' _.back-again A'",
      3,
      "A: scan sheet 3 (pages 5-6) again",
    )
  })
}

test "a deed that's scanned under the other mark, and then its own, is published shorter"
    with scenarios {
  with_tool(() => {
    expect_run(
      "A:afresh 1 3 | 4 2 A' | A:unnumbered 1.second | 2.second A' | A:afresh 1.third | 2.third A'",
      3,
      "A: published, with 1 sheet.",
    )
    expect images_in("deeds/A") == "1.third 2.third"
  })
}

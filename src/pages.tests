import ./helpers

// Each word is a file's name, and "+" is a minute's wait. A companion's page number is its serial.
fn arrive(names: Str) -> List<Scan> {
  var arrived = List<Scan>(), now = Moment.epoch()
  for name in names.words() {
    now = now + if name == "+" { 1m } else { 100ms }
    if name == "+" { continue }
    serial = arrived.size + 1
    content: scans.Content = if name.ends_with(".txt") {
      :companion(companion.parse("page: {serial}"))
    } else {
      :image
    }

    arrived.push(Scan { file: File { serial, name }, written: now, content })
  }

  arrived
}

// Shows each page as its files' serials, with "?" if it's spoiled.
fn pages_of(names: Str) -> Text {
  from_scans(arrive(names), none, 5s)
    .map(page => {
      gap = match page.gap {
        :unbroken => ""
        :stop => "| "
        :lost(count) => "lost {count} "
      }

      serials = page.files.map(file => "{file.serial}").join("+")
      "{gap}{serials}{if page.is_spoiled() { "?" } else { "" }}"
    })
    .join(" ")
}

test "a companion may come before its image, or long after it" {
  expect pages_of("1.txt 1.tif 2.tif 3.tif + 2.txt 3.tif.txt") == "2+1 3+5 4+6"
}

test "a pause, a restarted counter and a new series are stops" {
  expect pages_of("1.tif 1.txt + 2.tif 2.txt") == "1+2 | 3+4"
  expect pages_of("9999.tif 9999.txt 0000.tif 0000.txt") == "1+2 | 3+4"
  expect pages_of("a1.tif a1.txt b2.tif b2.txt") == "1+2 | 3+4"
  expect pages_of("a.tif a.txt b.tif b.txt") == "1+2 3+4"
}

test "a skipped counter means lost pages, unless the scanner stopped" {
  expect pages_of("1.tif 1.txt 4.tif 4.txt") == "1+2 lost 2 3+4"
  expect pages_of("1.tif 1.txt + 4.tif 4.txt") == "1+2 | 3+4"
  expect pages_of("1001.tif 1001.txt + 2001.tif 2001.txt") == "1+2 | 3+4"
}

type PageTime = Int where 0 <= it < 5000  // in ms, and less than the pause
type LostRun = Int where 0 <= it <= 9

test "lost pages are counted however long each page takes" (ms: PageTime, lost: LostRun) {
  files = helpers.delivered("_ {"~ ".repeat(lost)}_", per_page: Duration.from_ms(ms))
  expect from_scans(files, none, 5s)[1].gap == if lost == 0 { :unbroken } else { :lost(lost) }
}

test "a page that was overtaken goes back to its place" {
  expect pages_of("1.tif 1.txt 3.tif 3.txt 4.tif 4.txt 2.tif 2.txt") == "1+2 7+8 3+4 5+6"
}

test "a counter that restarts in a hole doesn't fill it" {
  expect pages_of("1.tif 1.txt 3.tif 3.txt + 2.tif 2.txt") == "1+2 lost 1 3+4 | 5+6"
  expect pages_of("1.tif 1.txt 2.txt 3.tif 3.txt + 2.tif") == "1+2 | 6+3 | 4+5"
}

test "a name that's reused after a jam doesn't borrow the other page's file" {
  expect pages_of("1.tif + 1.tif 1.txt") == "1? | 2+3"
  expect pages_of("1.tif + 1.txt 1.tif") == "1? | 3+2"
  expect pages_of("1.txt + 1.tif 1.txt") == "1? | 2+3"
  expect pages_of("1.tif + 1.tif 1.txt 1.txt") == "1+3 | 2+4"
}

test "the first page's gap is measured from the page before it" {
  previous = from_scans(arrive("1.tif 1.txt"), none, 5s)[0]
  expect from_scans(arrive("3.tif 3.txt"), previous, 5s)[0].gap == :lost(1)
}

table Name | text: Str {
  a        | "1.tif"
  b        | "1.txt"
  c        | "2.tif"
  d        | "2.txt"
  e        | "3.tif"
  f        | "3.txt"
  wait     | "+"
}

test "every file is in exactly one page" (names: List<Name>) {
  arrived = arrive(names.map(name => name.text).join(" "))
  files = from_scans(arrived, none, 5s).flat_map(page => page.files)
  expect files.sorted_by(file => file.serial) == arrived.map(scan => scan.file)
}

test "a huge number in a name isn't a counter" {
  expect pages_of("1.tif 1.txt 900000000000000000.tif") == "1+2 | 3?"
}

// The order in which a scanner's files reach the inbox. In a pass that's shorter than
// `least_pages`, a companion can land beside another pass's image of its name, and nothing shows
// whose it is.
table Delivery                | least_pages: Size {
  image_first                 | 2
  companion_first             | 2
  companions_two_behind       | 4
  companions_after_each_pass  | 3
  companions_before_each_pass | 3
  companions_after_all        | 3
}

// `page` counts through all the passes, and says which files really belong together.
data Sent { page: Size, name: Text }

// The counter restarts for each pass.
fn send(passes: [Size], delivery: Delivery) -> List<Sent> {
  var timed = List<(Int, Sent)>(), first = 0
  for length in passes {
    for at in 0..length {
      page = first + at
      companion_due = match delivery {
        :image_first => page * 2 + 1
        :companion_first => page * 2 - 1
        :companions_two_behind => page * 2 + 5
        :companions_after_each_pass => (first + length) * 2 - 1
        :companions_before_each_pass => first * 2 - 1
        :companions_after_all => passes.sum() * 2
      }

      timed.push((page * 2, Sent { page, name: "{at + 1}.tif" }))
      timed.push((companion_due, Sent { page, name: "{at + 1}.txt" }))
    }

    first += length
  }

  timed.sorted_by(file => file.0).map(file => file.1)
}

// Which pages each paired image and its companion are really of. Unless pages take some time, the
// files' times give no help.
fn pairs_in(sent: [Sent], per_page: Duration = 0s) -> List<(Size, Size)> {
  var arrived = arrive(sent.map(file => file.name).join(" "))
  for at, edit scan in arrived { scan.written = Moment.epoch() + per_page * sent[at].page }
  from_scans(arrived, none, 5s).filter_map(page => {
    [image, text] = page.files else return none
    some((sent[image.serial - 1].page, sent[text.serial - 1].page))
  })
}

fn pages_with_both_files(sent: [Sent]) -> List<(Size, Size)> {
  whole = sent.filter(file => sent.count(other => other.page == file.page) == 2)
  Set.of(whole.map(file => (file.page, file.page))).keys().sorted()
}

test "whichever two files are lost, no image gets another page's companion" {
  delivery = each(Delivery.all)
  least = delivery.least_pages
  all = send([least + each(0, 1), least + each(0, 1, 2), least + each(0, 1)], delivery)
  for second in 0..all.size {
    for first in 0..=second {
      sent = all.filter(file => file != all[first] and file != all[second])
      expect (sent, pairs_in(sent).filter(pair => pair.0 != pair.1)) == (sent, [])

      // Nor is any other page spoiled, if each one's files come together.
      if delivery is :image_first | :companion_first {
        expect (sent, pairs_in(sent, 1s).sorted()) == (sent, pages_with_both_files(sent))
      }
    }
  }
}

test "if none is lost, companions that keep their order are all paired" {
  sent = send([each(2..=4), each(2..=4), each(2..=4)], each(Delivery.all))
  expect (sent, pairs_in(sent).sorted()) == (sent, pages_with_both_files(sent))
}

test "and so is one that's early or late, by anything less than a pass" {
  all = send([5, 5, 5], each(Delivery.image_first, Delivery.companion_first))
  for from, moved in all {
    if not moved.name.ends_with(".txt") { continue }
    for to in max(from - 9, 0)..min(from + 10, all.size) {
      var sent = copy all
      sent.insert(to, sent.remove(from))
      expect (sent, pairs_in(sent).sorted()) == (sent, pages_with_both_files(sent))
    }
  }
}

test "a companion from before the restart is paired, unless it comes just where its name is due" {
  expect pages_of("3.tif + 1.tif 1.txt 3.txt 2.tif 2.txt").starts_with("1+4 ")
  expect pages_of("3.tif + 1.tif 1.txt 2.tif 2.txt 3.txt") == "1? | 2+3 4+5 6?"
}

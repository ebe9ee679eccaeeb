import ./helpers { arrive, pages_of }

test "a pause, a restarted counter and a new series are stops" {
  expect pages_of("1.tif 1.txt + 2.tif 2.txt") == "1+2 | 3+4"
  expect pages_of("9999.tif 9999.txt 0000.tif 0000.txt") == "1+2 | 3+4"
  expect pages_of("a1.tif a1.txt b2.tif b2.txt") == "1+2 | 3+4"
  expect pages_of("a.tif a.txt b.tif b.txt") == "1+2 3+4"
}

test "a skipped counter means lost pages, unless the scanner stopped" {
  expect pages_of("1.tif 1.txt 4.tif 4.txt") == "1+2 lost 2 3+4"
  expect pages_of("1.tif 1.txt + 4.tif 4.txt") == "1+2 | 3+4"
  expect pages_of("1001.tif 1001.txt + 2001.tif 2001.txt") == "1+2 | 3+4"
}

type PageTime = Int where 0 <= it < 5000  // in ms, and less than the pause
type LostRun = Int where 0 <= it <= 9

test "lost pages are counted however long each page takes" (ms: PageTime, lost: LostRun) {
  files = helpers.delivered("_ {"~ ".repeat(lost)}_", per_page: Duration.from_ms(ms))
  expect from_arrivals(files, none, 5s)[1].gap == if lost == 0 { :unbroken } else { :lost(lost) }
}

test "a page that was overtaken goes back to its place" {
  expect pages_of("1.tif 1.txt 3.tif 3.txt 4.tif 4.txt 2.tif 2.txt") == "1+2 7+8 3+4 5+6"
}

test "a counter that restarts in a hole doesn't fill it" {
  expect pages_of("1.tif 1.txt 3.tif 3.txt + 2.tif 2.txt") == "1+2 lost 1 3+4 | 5+6"
  expect pages_of("1.tif 1.txt 2.txt 3.tif 3.txt + 2.tif") == "1+2 | 6+3 | 4+5"
}

test "the first page's gap is measured from the page before it" {
  previous = from_arrivals(arrive("1.tif 1.txt"), none, 5s)[0]
  expect from_arrivals(arrive("3.tif 3.txt"), previous, 5s)[0].gap == :lost(1)
}

table Name | text: Str {
  a        | "1.tif"
  b        | "1.txt"
  c        | "2.tif"
  d        | "2.txt"
  e        | "3.tif"
  f        | "3.txt"
  wait     | "+"
}

test "every file is in exactly one page" (names: List<Name>) {
  arrived = arrive(names.map(name => name.text).join(" "))
  files = from_arrivals(arrived, none, 5s).flat_map(page => page.files)
  expect files.sorted_by(file => file.serial) == arrived.map(arrival => arrival.file)
}

test "a huge number in a name isn't a counter" {
  expect pages_of("1.tif 1.txt 900000000000000000.tif") == "1+2 | 3?"
}

// Turns files into pages: each image with its companion, in the order that they were scanned.
import json { Json }
import ./companion { Label, PageCount, PageNumber, Printed }
import ./pairing
import ./scans { File, Arrival, apart }

// What happened between the previous page and this one.
pub type Gap =
  | unbroken
  | stop        // The scanner paused or its counter restarted, as at a jam or between passes.
  | lost(Size)  // The counter skipped this many pages while the scanner kept running.

pub Gap is Json

pub data Page is Json {
  files: Files,
  written: Moment,
  label: Label,
  has_image: Bool,
  gap: Gap = :unbroken,
  ignored: Printed? = none,  // what the label said, if its deed's numbers weren't believed
  is_blank: Bool = false,
}

// The image comes first, if there is one.
type Files = List<File> where it.size > 0

pub fn Page.name(self) -> Str { @files[0].name }

// The number that clerks know this scan by.
pub fn Page.serial(self) -> Size { @files[0].serial }

pub fn Page.is_spoiled(self) -> Bool { not @has_image or @label is :unreadable }

pub fn Page.printed(self) -> Printed? {
  if @label is :numbered(printed) { printed } else { none }
}

pub fn Page.number(self) -> PageNumber? { @printed()?.number }

pub fn Page.total(self) -> PageNumber? { @printed()?.total }

// How many pages this page's deed has, at least, going by what's printed on it.
pub fn Page.least_pages(self) -> PageCount {
  printed = @printed() else return 0
  max(printed.number, printed.total else 0)
}

pub fn files_of(pages: [Page]) -> List<File> { pages.flat_map(page => page.files) }

pub fn Page.without_number(self) -> Page {
  Page { ..self, label: :unmarked, ignored: @printed() else return self }
}

pub fn Page.as_printed(self) -> Page {
  Page { ..self, label: :numbered(@ignored else return self), ignored: none }
}

pub fn without_numbers(pages: [Page]) -> List<Page> { pages.map(page => page.without_number()) }

// `arrived` has only images and companions. `previous` is the last page before these, and
// `unpaired` has the stems whose latest page up to there lacked a file.
pub fn from_arrivals(
  arrived: [Arrival],
  previous: Page?,
  pause: Duration,
  unpaired: Set<Text> = Set(),
) -> List<Page> {
  var pages = pairing.pair_up(arrived, previous?.files[0], unpaired).map(parts => page_of(parts))
  pages.sort_by(page => page.files[0].serial)
  pages = restore_order(pages, pause)
  for at in 0..pages.size {
    before = if at > 0 { pages[at - 1] } else { previous else continue }
    pages[at].gap = gap_between(before, pages[at], pause)
  }

  pages
}

fn page_of(parts: [Arrival]) -> Page {
  Page {
    files: parts.map(part => part.file),
    written: parts[0].written,
    label: if parts.last()?.content is some(:companion(label)) { label } else { :unreadable },
    has_image: parts[0].content is :image,
    is_blank: parts.any(part => part.says_blank),
  }
}

// A slow upload can be overtaken. A page goes back if it fills a hole in the counter's current run.
fn restore_order(take arrived: List<Page>, pause: Duration) -> List<Page> {
  var pages = List<Page>()
  for page in take arrived {
    pages.insert(hole_for(page, pages, pause) else pages.size, page)
  }

  pages
}

fn hole_for(page: Page, pages: [Page], pause: Duration) -> Size? {
  // After a pause it's a restarted counter, unless the page's companion came in good time.
  last = try pages.last()
  is_all_later = page.files.all(file => file.serial > last.files[0].serial)
  if is_all_later and apart(last.written, page.written) >= pause { return none }

  for at in reverse 1..pages.size {
    if (try counter_step(page, pages[at])) <= 0 { return none }
    if (try counter_step(pages[at - 1], pages[at])) <= 0 { return none }
    if (try counter_step(pages[at - 1], page)) > 0 { return at }
  }

  none
}

// How far the counter went up. It's none unless both names are in one series.
fn counter_step(from: Page, to: Page) -> Int? {
  first = try scans.counter(from.name())
  second = try scans.counter(to.name())
  if first.series == second.series { second.value - first.value } else { none }
}

// After a wait, a longer skip is more likely a counter that begins each job at a round number.
const max_lost_in_a_wait = 9

fn gap_between(before: Page, page: Page, pause: Duration) -> Gap {
  wait = apart(before.written, page.written)
  if scans.counter(before.name()) is none and scans.counter(page.name()) is none {
    return if wait < pause { :unbroken } else { :stop }
  }

  skipped = (counter_step(before, page) else return :stop) - 1
  if skipped < 0 { return :stop }

  // The pages that were lost took time to scan too.
  longest_wait = if skipped <= max_lost_in_a_wait { pause * (skipped + 1) } else { pause }
  if wait >= longest_wait { :stop } else if skipped == 0 { :unbroken } else { :lost(skipped) }
}

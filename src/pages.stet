// Turns files into pages: each image with its companion, in the order that they were scanned.
import json { Json }
import ./companion { Label, PageCount, PageNumber, Printed }
import ./scans { File, Scan }

// What happened between the previous page and this one.
pub type Gap =
  | unbroken
  | stop        // The scanner paused or its counter restarted, as at a jam or between passes.
  | lost(Size)  // The counter skipped this many pages while the scanner kept running.

pub Gap is Json

pub data Page is Json {
  files: Files,
  written: Moment,
  label: Label,
  has_image: Bool,
  gap: Gap = :unbroken,
  ignored: Printed? = none,  // what the label said, if its deed's numbers weren't believed
  is_blank: Bool = false,
}

// The image comes first, if there is one.
type Files = List<File> where it.size > 0

pub fn Page.name(self) -> Str { @files[0].name }

// The number that clerks know this scan by.
pub fn Page.serial(self) -> Size { @files[0].serial }

pub fn Page.is_spoiled(self) -> Bool { not @has_image or @label is :unreadable }

pub fn Page.printed(self) -> Printed? {
  if @label is :numbered(printed) { printed } else { none }
}

pub fn Page.number(self) -> PageNumber? { @printed()?.number }

pub fn Page.total(self) -> PageNumber? { @printed()?.total }

// How many pages this page's deed has, at least, going by what's printed on it.
pub fn Page.least_pages(self) -> PageCount {
  printed = @printed() else return 0
  max(printed.number, printed.total else 0)
}

pub fn files_of(pages: [Page]) -> List<File> { pages.flat_map(page => page.files) }

pub fn Page.without_number(self) -> Page {
  Page { ..self, label: :unmarked, ignored: @printed() else return self }
}

pub fn Page.as_printed(self) -> Page {
  Page { ..self, label: :numbered(@ignored else return self), ignored: none }
}

pub fn without_numbers(pages: [Page]) -> List<Page> { pages.map(page => page.without_number()) }

// `arrived` has only images and companions. `previous` is the last page before these.
pub fn from_scans(arrived: [Scan], previous: Page?, pause: Duration) -> List<Page> {
  var pages = List<Page>()
  for _, namesakes in arrived.group_by(scan => copy scans.stem(scan.file.name)) {
    pages.append(pair_up(namesakes))
  }

  pages.sort_by(page => page.files[0].serial)
  pages = restore_order(pages, pause)
  for at in 0..pages.size {
    before = if at > 0 { pages[at - 1] } else { previous else continue }
    pages[at].gap = gap_between(before, pages[at], pause)
  }

  pages
}

// A restarted counter gives several pages the same name. If one of those lacks a file, position
// can't say which, so the files that were written closest together are paired first.
fn pair_up(namesakes: [Scan]) -> List<Page> {
  var images = namesakes.filter(scan => scan.content is not :companion(_))
  var companions = namesakes.filter(scan => scan.content is :companion(_))
  var pages = List<Page>()
  if images.size == companions.size {
    for at, image in images { pages.push(page_of([image, companions[at]])) }
    return pages
  }

  while closest_pair(images, companions) is some((image, companion)) {
    pages.push(page_of([images.remove(image), companions.remove(companion)]))
  }

  pages + (images + companions).map(alone => page_of([alone]))
}

fn closest_pair(images: [Scan], companions: [Scan]) -> (Size, Size)? {
  var pairs = List<(Duration, Size, Size)>()
  for at, image in images {
    nearest = try companions.find_min_by(companion => apart(image.written, companion.written))
    pairs.push((apart(image.written, companions[nearest].written), at, nearest))
  }

  (_, image, companion) = try pairs.min_by(pair => pair.0)
  (image, companion)
}

fn apart(a: Moment, b: Moment) -> Duration {
  if a < b { b - a } else { a - b }
}

fn page_of(parts: [Scan]) -> Page {
  Page {
    files: parts.map(part => part.file),
    written: parts[0].written,
    label: if parts.last()?.content is some(:companion(label)) { label } else { :unreadable },
    has_image: parts[0].content is :image,
    is_blank: parts.any(part => part.says_blank),
  }
}

// A slow upload can be overtaken. A page goes back if it fills a hole in the counter's current run.
fn restore_order(take arrived: List<Page>, pause: Duration) -> List<Page> {
  var pages = List<Page>()
  for page in take arrived {
    pages.insert(hole_for(page, pages, pause) else pages.size, page)
  }

  pages
}

fn hole_for(page: Page, pages: [Page], pause: Duration) -> Size? {
  // After a pause it's a restarted counter, unless the page's companion came in good time.
  last = try pages.last()
  is_all_later = page.files.all(file => file.serial > last.files[0].serial)
  if is_all_later and apart(last.written, page.written) >= pause { return none }

  for at in reverse 1..pages.size {
    if (try counter_step(page, pages[at])) <= 0 { return none }
    if (try counter_step(pages[at - 1], pages[at])) <= 0 { return none }
    if (try counter_step(pages[at - 1], page)) > 0 { return at }
  }

  none
}

// How far the counter went up. It's none unless both names are in one series.
fn counter_step(from: Page, to: Page) -> Int? {
  first = try scans.counter(from.name())
  second = try scans.counter(to.name())
  if first.series == second.series { second.value - first.value } else { none }
}

// After a wait, a longer skip is more likely a counter that begins each job at a round number.
const max_lost_in_a_wait = 9

fn gap_between(before: Page, page: Page, pause: Duration) -> Gap {
  wait = apart(before.written, page.written)
  if scans.counter(before.name()) is none and scans.counter(page.name()) is none {
    return if wait < pause { :unbroken } else { :stop }
  }

  skipped = (counter_step(before, page) else return :stop) - 1
  if skipped < 0 { return :stop }

  // The pages that were lost took time to scan too.
  longest_wait = if skipped <= max_lost_in_a_wait { pause * (skipped + 1) } else { pause }
  if wait >= longest_wait { :stop } else if skipped == 0 { :unbroken } else { :lost(skipped) }
}

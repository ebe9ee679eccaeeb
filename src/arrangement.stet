// Sorts a deed's scans as a layout says. Each function fails with a Fault.
import ./companion { PageCount }
import ./layout { Entry, Fault, Layout }
import ./numbering
import ./pages { Page }
import ./scans { File }

pub data Arrangement { slots: List<Page?>, unused: List<Page> = [], replaced: List<Page> = [] }

// A scan is known by its files here, since its number may be ignored or believed again.
pub spec fn times_among(scans: [Page], files: List<File>) -> Int {
  scans.count(page => page.files == files)
}

pub spec fn times_placed(slots: [Page?], files: List<File>) -> Int {
  slots.count(slot => slot is some(page) and page.files == files)
}

pub spec fn Arrangement.times_filed(self, files: List<File>) -> Int {
  times_placed(@slots, files) + times_among(@unused, files) + times_among(@replaced, files)
}

// `current` has the deed's placed and set-aside scans.
pub fn arrange(asked: Layout, current: [Page], replaced: [Page]) -> Arrangement {
  claim if succeeds {
    result.slots.size > 0 and result.slots.size % 2 == 0 and every slot in result.slots {
      if slot is some(page) { not page.is_spoiled() }
    }
  }

  claim if succeeds {
    every files: List<File> {
      result.times_filed(files) == times_among(current, files) + times_among(replaced, files)
    }
  }

  shown = current + replaced
  var names = Names {
    current: current.map(page => page.serial()).sorted(),
    shown: Set.of(shown.map(page => page.serial())),
  }

  fronts = names.expand(asked.fronts)
  backs = names.expand(asked.backs)
  _ = names.expand(asked.unused)
  if fronts.size != backs.size { fail Fault.counts_differ(fronts.size, backs.size) }
  if fronts.is_empty() { fail Fault.no_sheet }
  if names.current.first_where(serial => not names.used.has(serial)) is some(serial) {
    fail Fault.left_out(serial)
  }

  var places = Map<Size, Size>()
  for sheet in 0..fronts.size {
    if fronts[sheet] is some(serial) { places[serial] = sheet * 2 }
    if backs[sheet] is some(serial) { places[serial] = sheet * 2 + 1 }
  }

  var sorted = Arrangement { slots: List.filled(fronts.size * 2, none) }
  for at, page in shown {
    invariant every files: List<File> {
      sorted.times_filed(files) == times_among(shown[..at], files)
    }

    if places.get(page.serial()) is some(slot) {
      if page.is_spoiled() { fail Fault.spoiled(page.serial()) }
      if sorted.slots[slot] is not none { panic("two scans have one serial") }
      sorted.slots[slot] = page
    } else if names.used.has(page.serial()) {
      sorted.unused.push(page)
    } else {
      sorted.replaced.push(page)
    }
  }

  sorted
}

data Names {
  current: List<Size>,  // rising
  shown: Set<Size>,
  used: Set<Size> = Set(),
}

// The scans that these entries stand for, with none for a wanted side.
fn Names.expand(edit self, entries: [Entry]) -> List<Size?> {
  var found = List<Size?>()
  for entry in entries {
    serials: List<Size> = match entry {
      :wanted => {
        found.push(none)
        continue
      }
      :scan(serial) => [serial]
      :span(first, last) => @span(first, last)
    }

    for serial in serials {
      if not @shown.has(serial) { fail Fault.not_shown(serial) }
      if @used.has(serial) { fail Fault.named_twice(serial) }
      @used.add(serial)
      found.push(serial)
    }
  }

  found
}

fn Names.span(self, first: Size, last: Size) -> List<Size> {
  start = @current.partition_point(serial => serial < min(first, last))
  end = @current.partition_point(serial => serial <= max(first, last))
  if first <= last { @current[start..end] } else { @current[start..end].reversed() }
}

// `highest_page` is the highest that the deed's scans have told of, and `scans` are all that it
// has.
pub fn check_numbers(slots: [Page?], highest_page: PageCount, scans: [Page]) {
  claim if succeeds { numbering.misfit(slots, highest_page) is none }

  with_totals = slots.filter_map(slot => slot).filter(page => page.total() is not none)
  if with_totals.first() is some(first)
      and with_totals.first_where(page => page.total() != first.total()) is some(other) {
    fail Fault.totals_differ(first.serial(), other.serial())
  }

  match numbering.misfit(slots, highest_page) else return {
    :out_of_place(page) => fail Fault.out_of_place(page.serial())
    :no_room_for(number) => {
      teller = scans.first_where(page => page.as_printed().least_pages() == number)
      fail Fault.no_room_for(number, teller?.serial())
    }
  }
}

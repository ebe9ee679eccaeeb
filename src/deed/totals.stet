// Keeps another deed's sheets out of a rescan, by their printed totals.
part of deed

// Returns the pages that are left over, which is none.
fn Deed.refuse(edit self, reading: Reading) -> List<Page> {
  @refused.extend(reading.pages())
  @trouble = :numbers_disagree
  []
}

// Whether the reading has two totals, and the placed pages don't have both.
fn Deed.would_join_totals(self, reading: Reading) -> Bool {
  claim if not result and reading.sides is :clear(_) {
    every one in reading.pages() {
      every other in reading.pages() { has_both(@slots, one.total(), other.total()) }
    }
  }

  totals = totals_in(reading)
  placed = @placed_totals()
  totals.any(total => total != totals[0]) and totals.any(total => not placed.has(total))
}

// Whether the placed pages have totals, and the reading has one that none of them has.
fn Deed.meets_another_total(self, reading: Reading) -> Bool {
  claim if reading.sides is :clear(_)
      and any page in reading.pages() { has_other_total(@slots, page) } {
    result
  }

  placed = @placed_totals()
  not placed.is_empty() and totals_in(reading).any(total => not placed.has(total))
}

fn Deed.placed_totals(self) -> Set<PageNumber> {
  claim every total: PageNumber {
    result.has(total) == any slot in @slots { slot?.total() == total }
  }

  Set.of(@slots.filter_map(slot => slot?.total()))
}

fn totals_in(reading: Reading) -> List<PageNumber> {
  own = if reading.sides is :doubtful(doubt) { doubt.own } else { reading.pages() }
  own.filter_map(page => page.total())
}

// How many sheets the reading has, if it's all of the deed and shows it to be longer.
fn Deed.longer_length_in(self, reading: Reading, told_before: PageCount) -> Size? {
  claim if result is some(sheets) {
    has_equal_counts(reading) and (sheets > @sheet_count() or not is_flawed(reading))
  }

  :clear(sides) = reading.sides else return none
  scanned = without_refeeds(sides)
  if placement.shows_longer(@known(), scanned, told_before) {
    scanned.fronts.pages.size
  } else {
    none
  }
}

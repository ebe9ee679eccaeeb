// Keeps another deed's sheets out of a rescan, by their printed totals.
part of deed

type Verdict =
  | same_deed
  | longer_deed(sheets: Size)  // The trip is all of the deed, and takes the place of its pages.
  | other_deed

// `told_before` is the highest page that earlier trips told of, and `is_first` says that this
// one isn't a rescan.
fn Deed.judge_totals(self, trip: Trip, told_before: PageCount, is_first: Bool) -> Verdict {
  // A rescan with two totals is another deed's, unless the placed pages have both.
  claim if not is_first and result is not :other_deed and trip.sides is :clear(_) {
    every one in trip.pages() {
      every other in trip.pages() { has_both(@slots, one.total(), other.total()) }
    }
  }

  claim if trip.sides is :clear(_) and any page in trip.pages() { has_other_total(@slots, page) } {
    result is not :same_deed
  }

  // So placing it among the deed's pages brings no two totals together.
  claim if result is :same_deed and trip.sides is :clear(_) {
    every page in trip.pages() {
      every slot in @slots { has_both(@slots, page.total(), slot?.total()) }
    }
  }

  claim if result is :longer_deed(sheets) {
    has_equal_counts(trip) and (sheets > @sheet_count() or not is_flawed(trip))
  }

  totals = totals_in(trip)
  placed = @placed_totals()
  if totals.all(total => placed.has(total)) { return :same_deed }
  if not is_first and totals.any(total => total != totals[0]) { return :other_deed }
  if placed.is_empty() { return :same_deed }
  :longer_deed(@longer_length_in(trip, told_before) else return :other_deed)
}

fn Deed.refuse(edit self, trip: Trip) {
  @refused.extend(trip.pages())
  @trouble = :numbers_disagree
}

fn Deed.placed_totals(self) -> Set<PageNumber> {
  claim every total: PageNumber {
    result.has(total) == any slot in @slots { slot?.total() == total }
  }

  Set.of(@slots.filter_map(slot => slot?.total()))
}

fn totals_in(trip: Trip) -> List<PageNumber> {
  own = if trip.sides is :doubtful(doubt) { doubt.own } else { trip.pages() }
  own.filter_map(page => page.total())
}

// How many sheets the trip has, if it's all of the deed and shows it to be longer.
fn Deed.longer_length_in(self, trip: Trip, told_before: PageCount) -> Size? {
  claim if result is some(sheets) {
    has_equal_counts(trip) and (sheets > @sheet_count() or not is_flawed(trip))
  }

  :clear(sides) = trip.sides else return none
  sifted = without_refeeds(sides)
  if placement.shows_longer(@known(), sifted, told_before) {
    sifted.fronts.pages.size
  } else {
    none
  }
}

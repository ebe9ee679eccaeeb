// Whether a separator's mark counts, and what a false start changes about that.
//
// A mark (`afresh` or `unnumbered`) starts its deed afresh. But a marked separator stays with the
// paper, so a deed's last mark says nothing new once the deed is published, and doesn't count.
//
// A false start is a stack that the clerk gives up and starts again. It can hold a published deed,
// by telling of a page that the deed lacks, and the clerk knows nothing of that. So until a stack
// is finished, such a deed's last mark still doesn't count, and it hasn't asked for any sheet.
import ./companion { Mode }
import ./deed { Deed }
import ./stack { Trip, Stack }

// The codes of the deeds that were published when the unfinished stack came to them. The clerk
// takes them to be published still. The ledger saves this set, and only this module changes it.
pub type WerePublished = Set<Text>

fn counts(mark: Mode, known: Deed, is_published: Bool) -> Bool {
  mark is not :usual and not (is_published and mark == known.last_mark())
}

// How to take the sheets under a front separator with this mark. It's decided as the separator is
// scanned, since the stack doesn't look at numbers under `unnumbered` to find the turn. And a
// layout may hold the deed before the backs come, which mustn't make the mark count.
pub fn mode_for(mark: Mode, known: Deed, were_published: WerePublished) -> Mode {
  is_published = known.is_complete() or were_published.has(known.code)
  if counts(mark, known, is_published) { mark } else { :usual }
}

// For when a trip is added to its deed, with the mode that `mode_for` gave it. The rule is asked
// again, since a layout may have published the deed between the two passes.
pub fn starts_afresh(known: Deed, mode: Mode) -> Bool { counts(mode, known, known.is_complete()) }

// A deed that ignores its numbers goes on doing so, until a mark starts it afresh.
pub fn as_believed(take trip: Trip, known: Deed) -> Trip {
  is_ignored = not starts_afresh(known, trip.mode) and known.ignores_numbers()
  if is_ignored { trip.without_numbers() } else { trip }
}

// Any trip may turn out to be a false start.
pub fn before_trip(edit were_published: WerePublished, known: Deed, mode: Mode) {
  if starts_afresh(known, mode) {
    were_published.swap_remove(known.code)
  } else if known.is_complete() {
    were_published.add(known.code)
  }
}

// A layout may hold a deed that's in the stack, and that stack may then be started again.
pub fn before_layout(edit were_published: WerePublished, known: Deed, scanning: Stack) {
  if known.is_complete() and scanning.has(known.code) { were_published.add(known.code) }
}

// Once a stack is finished, the problem list tells the clerk which deeds are held.
pub fn after_separator(edit were_published: WerePublished, scanning: Stack) {
  if scanning.is_finished() { were_published.clear() }
}

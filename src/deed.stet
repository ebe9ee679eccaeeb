// All that has been scanned of one deed. Each page is in one of its five lists.
//
// This file has the record, what can be asked of it, and the steps that its parts share. Only `add`
// and `lay_out` change a deed.
part deed/adding, deed/laying_out, deed/placing, deed/terms, deed/totals

import json { Json }
import ./arrangement { times_among, times_placed }
import ./companion { Mode, PageCount, PageNumber }
import ./extent { has_every_number }
import ./interleaving { without_refeeds }
import ./layout { Fault, Layout }
import ./marks
import ./numbering
import ./one_sided { has_no_numbered_back, shows_a_gap }
import ./pages { Page }
import ./placement { Known, Move, Plan }
import ./scans { File }
import ./stack { FedSides, Trip }
import ./trouble { Trouble }

pub type Deed {
  pub readonly code: Text,
  pub readonly slots: List<Page?> = [],  // each known sheet's front, and then its back
  pub readonly separators: List<Page> = [],
  pub readonly replaced: List<Page> = [],
  pub readonly set_aside: List<Page> = [],  // what couldn't be placed while the deed is incomplete
  pub readonly refused: List<Page> = [],  // rescans with another deed's total, until it's complete
  pub readonly trouble: Trouble = :no_pages,  // what went wrong last, if the deed is incomplete
  is_irregular: Bool = false,
  pub readonly highest_page: PageCount = 0,  // that any of its scans has told of, placed or not
  sheets_fed: Size = 0,  // the most that went through under its separator, whoever's they were
  pub readonly layouts: List<File> = [],  // every one that was accepted
  numbers_mislead: Bool = false,  // as a layout has said, since the last mark that counted
  is_laid_out: Bool = false,  // It's held, with its pages where a layout put them.
}
  claim @slots.size % 2 == 0
  claim every slot in @slots {
    if slot is some(page) { not page.is_spoiled() }
  }

  // There's a slot for every page that a printed number or total tells of.
  claim every slot in @slots {
    if slot is some(page) and page.label is :numbered(printed) {
      printed.number <= @slots.size and (printed.total else 0) <= @slots.size
    }
  }

pub Deed is Json { is_saved = true }

pub fn Deed.new(code: Str) -> Deed { Deed { code } }

pub fn Deed.is_complete(self) -> Bool {
  // Each side of each known sheet has an image and a companion that could be read.
  claim result
    == (@slots.size >= 2 and every slot in @slots {
      slot is some(page) and page.has_image and page.label is not :unreadable
    })

  @slots.size > 0 and @slots.all(slot => slot is not none)
}

pub fn Deed.placed(self) -> List<Page> {
  claim every page: Page { result.count_of(page) == @slots.count_of(some(page)) }
  claim every files: List<File> { times_among(result, files) == times_placed(@slots, files) }

  @slots.filter_map(slot => slot)
}

pub fn Deed.all_pages(self) -> List<Page> {
  @placed() + @separators + @replaced + @set_aside + @refused
}

pub fn Deed.all_files(self) -> List<File> { pages.files_of(@all_pages()) + @layouts }

pub fn Deed.sheet_count(self) -> Size { @slots.size / 2 }

fn Deed.is_numbered(self) -> Bool { @slots.any(slot => slot?.number() is not none) }

// Whether a sheet can be found by the page numbers that its place implies.
pub fn Deed.numbers_every_side(self) -> Bool { not @is_irregular and @is_numbered() }

// The mode of the last separator that started the deed afresh, or `usual` if none has.
pub fn Deed.last_mark(self) -> Mode {
  for page in reverse @separators {
    if page.label is :separator(separator)
        and separator.face is :front(mode)
        and mode is not :usual {
      return mode
    }
  }

  :usual
}

pub fn Deed.ignores_numbers(self) -> Bool { @numbers_mislead or @last_mark() is :unnumbered }

// Whether it may be shorter than it's thought to be, as when a separator's scan or another deed's
// page was counted with it, or a number was misread.
pub fn Deed.has_doubtful_length(self) -> Bool {
  is_vouched_for = @trouble is :layout_has_a_gap or extent.of_pages(@placed()) >= @slots.size - 1
  @sheet_count() > 1 and (not is_vouched_for or @trouble is :numbers_disagree)
}

// The sheets that lack a side, counted from 0.
pub fn Deed.wanted_sheets(self) -> List<Size> {
  var wanted = List<Size>()
  for sheet in 0..@sheet_count() {
    if @slots[sheet * 2] is none or @slots[sheet * 2 + 1] is none { wanted.push(sheet) }
  }

  wanted
}

// Once the deed is complete, nothing waits any longer. Returns the pages that are then strays.
fn Deed.settle(edit self, left_over: [Page]) -> List<Page> {
  claim @slots == old @slots and (@is_complete() or @is_laid_out == old @is_laid_out)
  claim every page: Page {
    @times_held(page) + result.count_of(page)
      == (old self).times_held(page) + left_over.count_of(page)
  }

  claim every files: List<File> {
    @times_filed(files) + times_among(result, files)
      == (old self).times_filed(files) + times_among(left_over, files)
  }

  if not @is_complete() {
    @set_aside.extend(left_over)
    return []
  }

  @is_laid_out = false

  // A shorter deed can't have replaced them all. Some may be those of a deed that nobody knows of.
  earlier = replace(edit @set_aside, [])
  strays = replace(edit @refused, []) + left_over
  was_longer = replace(edit @sheets_fed, @sheet_count()) > @sheet_count()
  if was_longer { return earlier + strays }
  @replaced.append(earlier)
  strays
}

fn Deed.set_aside_placed(edit self) {
  claim @slots.size == old @slots.size and every slot in @slots { slot is none }
  claim every page: Page { @times_held(page) == (old self).times_held(page) }

  @set_aside.append(@placed())
  @slots = List.filled(@slots.size, none)
  @is_laid_out = false
}

fn Deed.grow_to(edit self, sheets: Size) {
  claim @slots.size == max(old @slots.size, sheets * 2)
  claim every page: Page { @times_held(page) == (old self).times_held(page) }

  @slots.grow_to(sheets * 2, none)
}

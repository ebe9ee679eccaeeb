// Gives a deed the order that a clerk has chosen by eye.
part of deed

// Gives the deed just the sheets that a clerk asked for, in `file`. Returns the pages that have no
// place in a complete deed, or fails with a Fault.
pub fn Deed.lay_out(edit self, asked: Layout, file: File) -> List<Page> {
  // A layout that's refused changes nothing, and one that's accepted is kept.
  claim if fails { identical(self, old self) } else { @layouts == old @layouts + [file] }
  claim if succeeds { @is_complete() or (@is_laid_out and @slots.has(none)) }

  // No scan is lost, and none is in two places.
  claim if succeeds {
    every files: List<File> {
      @times_filed(files) + times_among(result, files) == (old self).times_filed(files)
    }
  }

  // Unless the numbers are ignored, none is forgotten, and the deed isn't complete with a gap in
  // them.
  claim if succeeds and not asked.numbers_mislead and not (old self).ignores_numbers() {
    @highest_page >= old @highest_page
      and (not @is_complete() or numbering.has_no_gap(@slots, @highest_page))
  }

  if @separators.is_empty() { fail Fault.unknown_deed }
  sorted = arrangement.arrange(asked, @placed() + @set_aside, @replaced)

  // A scan may date from before the deed's numbers were ignored, or from while they were.
  is_believed = not asked.numbers_mislead and not @ignores_numbers()
  slots = sorted.slots.map(slot => slot.map(page => if is_believed {
    page.as_printed()
  } else {
    page.without_number()
  }))

  if is_believed {
    arrangement.check_numbers(slots, @highest_page, @all_pages())
  }

  @highest_page = if is_believed { extent.last_page(slots, @highest_page) } else { 0 }
  @numbers_mislead = @numbers_mislead or asked.numbers_mislead
  @is_irregular = numbering.is_irregular(slots)
  @slots = slots
  @set_aside = sorted.unused
  @replaced = sorted.replaced
  @is_laid_out = true
  @trouble = :layout_has_a_gap
  @layouts.push(file)
  @settle([])
}

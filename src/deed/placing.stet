// Puts a trip's pages in their slots, as placement.stet plans.
part of deed

fn Deed.add_passes(edit self, sides: FedSides, was_published: Bool) -> List<Page> {
  claim @slots.size >= old @slots.size
  claim @is_laid_out == old @is_laid_out or every slot in @slots {
    if slot is some(page) { is_among(sides, page) }
  }

  claim every slot in @slots {
    if slot is some(page) { (old @slots).has(slot) or is_among(sides, page) }
  }

  claim if without_refeeds(sides).fronts.pages.size != without_refeeds(sides).backs.pages.size {
    is_placed_by_number(old @slots, @slots)
  }

  claim if without_refeeds(sides).has_spoiled()
      and @slots.size == old @slots.size
      and (not old @is_irregular
        or every page in sides.fronts + sides.backs { placement.has_number_of(old @slots, page) }) {
    keeps_good_scans(old @slots, @slots)
      and (@is_irregular == old @is_irregular or every slot in old @slots { slot is none })
  }

  claim every page: Page {
    @times_held(page) + result.count_of(page)
      == (old self).times_held(page) + sides.fronts.count_of(page) + sides.backs.count_of(page)
  }

  sifted = without_refeeds(sides)
  plan = placement.plan(@known(), sifted, was_published)
  @replaced.extend(sifted.fronts.fed_again + sifted.backs.fed_again)
  @trouble = sifted.trouble(@is_numbered())
  @is_irregular = plan.is_irregular
  @follow(plan)
}

fn Deed.known(self) -> Known {
  Known {
    slots: @slots,
    wanted_sheets: @wanted_sheets(),
    is_numbered: @is_numbered(),
    is_irregular: @is_irregular,
    highest_page: @highest_page,
    is_laid_out: @is_laid_out,
  }
}

// Returns the pages that weren't placed.
fn Deed.follow(edit self, plan: Plan) -> List<Page> {
  claim @slots.size >= max(old @slots.size, plan.least_sheets * 2)
  claim if not plan.starts_over { keeps_good_scans(old @slots, @slots) }
  claim follows(plan.moves, old @slots, @slots)
  claim if plan.starts_over {
    follows(plan.moves, [], @slots)
  } else {
    @is_laid_out == old @is_laid_out
  }

  claim every page: Page {
    @times_held(page) + result.count_of(page)
      == (old self).times_held(page) + placement.times_moved(plan.moves, page)
  }

  if plan.starts_over { @set_aside_placed() }
  @grow_to(plan.least_sheets)
  var left_over = List<Page>()
  for at, move in plan.moves {
    invariant follows(plan.moves, old @slots, @slots)
    invariant every page: Page {
      @times_held(page) + left_over.count_of(page)
        == (old self).times_held(page) + placement.times_moved(plan.moves[..at], page)
    }

    if move.slot is some(slot) and not move.page.is_spoiled() and not move.covers_a_number(@slots) {
      @grow_to(move.page.least_pages().ceil_div(2))  // whatever the plan allowed for
      if replace(edit @slots[slot], move.page) is some(earlier) { @replaced.push(earlier) }
    } else {
      left_over.push(move.page)
    }
  }

  left_over
}

import json { Json }

// Why pages weren't enough to publish a deed, in the words of the problem list.
pub table Trouble  | message: Str {
  no_backs         | "its backs weren't scanned"
  separator_missed | "a side of a separator was missed, so its pages may be mixed with another deed's"
  turn_unknown     | "nothing shows where the stack was turned over"
  counts_differ    | "there weren't as many backs as fronts"
  files_lost       | "the scanner's counter shows that files were lost"
  spoiled          | "a scan was spoiled"
  jammed           | "the scanner stopped at a page whose number wasn't read"
  jammed_twice     | "both passes stopped among unnumbered pages"
  numbers_disagree | "the pages don't fit the printed numbers"
  no_pages         | "there was nothing under its separator"
  layout_has_a_gap | "its layout lacks a side"
}

pub Trouble is Json

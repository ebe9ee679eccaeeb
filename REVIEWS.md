# Reviews
## 2027-01-09, at a205165
Two bugs, both seen in the built program.

Below, pages are in the order of scanning. `A` and `A'` are a separator's front and back, and `A!` is marked `afresh`. A number is a printed page number, and `-` has `blank: yes`. Any other word is an unnumbered page. `|` is a stop, and `||` is a stop after which the counter restarts at `scan_1`.

### Bugs
**1. An image gets another page's companion, and its deed is published without a page.** Run the watcher with its usual pause, and scan one stack of two unnumbered, one-sided deeds:

    A a1 a2 B b1 b2 b3 || - - - B' - - A'

Leave out two files: b1's companion (`scan_5.txt` of the fronts), and the image of a2's back (`scan_5.tif` of the backs).

- **Right:** B is held, and its sheet 1 is asked for. NOTES.md says that a scan with no companion is spoiled, and nothing called b1 blank. That's what happens if only the first file is left out.
- **Seen:** `B: published, with 3 sheets.` deeds/B has only b2 and b3. b1 is in replaced/B, with the companion of A's back, and `--show` calls it blank. The problem list names only A. Where that back has a page number instead, b1 is published with that number.

It also harms deeds that lost no file. With `--pause 10s`, and 2 s at each restart, scan three stacks. Leave out a1's companion and c1's image:

    A a1 a2 || - - A' || B b1 b2 || - - B' || C c1 c2 || - - C'

A is published as a blank image and a2, and B as a blank image and b2. a1 and b1 are in replaced/, and only C is listed. With no file left out, all three are right.

**2. A rescan under a deed's own marked separator cuts the published deed down to one sheet.** Publish two deeds:

    A! 1 3 5 B 1 3 5 7 | 8 6 4 2 B' 6 4 2 A'

Then rescan A's first sheet and B's last. The clerk forgets B's separator, notices, and starts the stack again:

    A! 1 7 | A! 1 B 7 | 8 B' 2 A'

- **Right:** A keeps its three sheets, whether it stays published or is held. That's rule 7 in NOTES.md. README.md says that the mark can stay with the paper, and counts as unmarked while the deed is published. With an unmarked separator, A is held with all six pages.
- **Seen:** `A: published, with 1 sheet.` deeds/A has pages 1 and 2, and pages 3 to 6 are strays, as A "is complete without" them. Neither the log nor the list ever said that A was held. A misread number does the same: `A! 7 | A! 1 | 2 A'`.

### Gaps for the owner to decide
README.md or NOTES.md allows each of these, and I saw each. The problem list is empty afterwards, except in the last.

| The scans | What happens |
|-|-|
| `A 1 4 \| - 2 A'`, as the sheet with page 3 was left out. The list asks for sheet 2, and the clerk scans it: `A 3 \| - A'` | It's published as 1, 2, 3. Page 4 was seen, and is in replaced/. This is the hardest to square with SPEC.md's last rule |
| `A 1 plan \| 2 B 1 \| 2 B' - - A'`: a stop after an unnumbered sheet of a one-sided deed, and a missed back | Three fronts and two backs are published as 1, 2. The plan is in replaced/, though nothing replaced it |
| A has pages 1 to 6 and no totals. B's separator is forgotten in a stack of rescans: `A 1 7 \| 8 2 A'` | B's pages 7 and 8 are published at the end of A |
| `A 1 3 5 6 \|\| 4 2 A'`, as the last two backs were missed | Front 6 is taken for a back, though the stop shows four fronts and two backs. It's published as three sheets |
| `A a torn \| b B 1 \| 2 B' c2 b2 a2 A'`: b jams and is fed again, and c's front is missed | It's published with b's jammed scan, and with b in c's place |
| `A 1 3 \| 4 2 A'`, with a third sheet's files lost on both sides of the turn | It's published as two sheets, though the counter skipped two |
| A is published with a stamp on sheet 1's back. A rescan calls that side blank: `A 1 \| - A'` | The good scan of the stamp leaves the deed, and the log reads as before |
| A rescan of a published deed has page 3 misread as 1: `A 1 \| - A'` | It replaces page 1 |
| A one-sided deed's plan is fed by hand: `A 1 \| plan \| 2 B 1 \| 2 B' - \| - \| - A'` | It's held each time because "there weren't as many backs as fronts", though there were. The line doesn't suggest `--pause` |

### What else I tried, and found sound
- 15,000 random histories of one or two deeds, against a model of the paper. They mixed numbered, unnumbered and blank sides, over up to four scans with at most one mishap in each. No deed was published with a page missing or out of place.
- Layouts: twice over, in the middle of a stack, with a byte order mark, and followed by spoiled or blank rescans.
- Odd codes and file names, a deed's folder moved into the inbox, a file that's opened again and again, and kills at random times.
- A 5,000-sheet deed (4 s, and 5 s to scan it all again), and a page numbered 99,999.
- Links and damage. The top folder may be a link. A link in place of one of its folders or of replaced/A, or a record that's cut short, stops the whole watcher with a clear message.

I didn't try another user's files, a full disk or a real power cut.

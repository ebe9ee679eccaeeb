# Reviews
## 2027-01-09, at a205165
Two bugs, both seen in the built program.

Below, pages are in the order of scanning. `A` and `A'` are a separator's front and back, and `A!` is marked `afresh`. A number is a printed page number, and `-` has `blank: yes`. Any other word is an unnumbered page. `|` is a stop, and `||` is a stop after which the counter restarts at `scan_1`.

### Bugs
**1. An image gets another page's companion, and its deed is published without a page.** Run the watcher with its usual pause, and scan one stack of two unnumbered, one-sided deeds:

    A a1 a2 B b1 b2 b3 || - - - B' - - A'

Leave out two files: b1's companion (`scan_5.txt` of the fronts), and the image of a2's back (`scan_5.tif` of the backs).

- **Right:** B is held, and its sheet 1 is asked for. NOTES.md says that a scan with no companion is spoiled, and nothing called b1 blank. That's what happens if only the first file is left out.
- **Seen:** `B: published, with 3 sheets.` deeds/B has only b2 and b3. b1 is in replaced/B, with the companion of A's back, and `--show` calls it blank. The problem list names only A. Where that back has a page number instead, b1 is published with that number.

It also harms deeds that lost no file. With `--pause 10s`, and 2 s at each restart, scan three stacks. Leave out a1's companion and c1's image:

    A a1 a2 || - - A' || B b1 b2 || - - B' || C c1 c2 || - - C'

A is published as a blank image and a2, and B as a blank image and b2. a1 and b1 are in replaced/, and only C is listed. With no file left out, all three are right.

**2. A rescan under a deed's own marked separator cuts the published deed down to one sheet.** Publish two deeds:

    A! 1 3 5 B 1 3 5 7 | 8 6 4 2 B' 6 4 2 A'

Then rescan A's first sheet and B's last. The clerk forgets B's separator, notices, and starts the stack again:

    A! 1 7 | A! 1 B 7 | 8 B' 2 A'

- **Right:** A keeps its three sheets, whether it stays published or is held. That's rule 7 in NOTES.md. README.md says that the mark can stay with the paper, and counts as unmarked while the deed is published. With an unmarked separator, A is held with all six pages.
- **Seen:** `A: published, with 1 sheet.` deeds/A has pages 1 and 2, and pages 3 to 6 are strays, as A "is complete without" them. Neither the log nor the list ever said that A was held. A misread number does the same: `A! 7 | A! 1 | 2 A'`.

### Gaps for the owner to decide
README.md or NOTES.md allows each of these, and I saw each. The problem list is empty afterwards, except in the last.

| The scans | What happens |
|-|-|
| `A 1 4 \| - 2 A'`, as the sheet with page 3 was left out. The list asks for sheet 2, and the clerk scans it: `A 3 \| - A'` | It's published as 1, 2, 3. Page 4 was seen, and is in replaced/. This is the hardest to square with SPEC.md's last rule |
| `A 1 plan \| 2 B 1 \| 2 B' - - A'`: a stop after an unnumbered sheet of a one-sided deed, and a missed back | Three fronts and two backs are published as 1, 2. The plan is in replaced/, though nothing replaced it |
| A has pages 1 to 6 and no totals. B's separator is forgotten in a stack of rescans: `A 1 7 \| 8 2 A'` | B's pages 7 and 8 are published at the end of A |
| `A 1 3 5 6 \|\| 4 2 A'`, as the last two backs were missed | Front 6 is taken for a back, though the stop shows four fronts and two backs. It's published as three sheets |
| `A a torn \| b B 1 \| 2 B' c2 b2 a2 A'`: b jams and is fed again, and c's front is missed | It's published with b's jammed scan, and with b in c's place |
| `A 1 3 \| 4 2 A'`, with a third sheet's files lost on both sides of the turn | It's published as two sheets, though the counter skipped two |
| A is published with a stamp on sheet 1's back. A rescan calls that side blank: `A 1 \| - A'` | The good scan of the stamp leaves the deed, and the log reads as before |
| A rescan of a published deed has page 3 misread as 1: `A 1 \| - A'` | It replaces page 1 |
| A one-sided deed's plan is fed by hand: `A 1 \| plan \| 2 B 1 \| 2 B' - \| - \| - A'` | It's held each time because "there weren't as many backs as fronts", though there were. The line doesn't suggest `--pause` |

### What else I tried, and found sound
- 15,000 random histories of one or two deeds, against a model of the paper. They mixed numbered, unnumbered and blank sides, over up to four scans with at most one mishap in each. No deed was published with a page missing or out of place.
- Layouts: twice over, in the middle of a stack, with a byte order mark, and followed by spoiled or blank rescans.
- Odd codes and file names, a deed's folder moved into the inbox, a file that's opened again and again, and kills at random times.
- A 5,000-sheet deed (4 s, and 5 s to scan it all again), and a page numbered 99,999.
- Links and damage. The top folder may be a link. A link in place of one of its folders or of replaced/A, or a record that's cut short, stops the whole watcher with a clear message.

I didn't try another user's files, a full disk or a real power cut.

## 2027-01-09, second review, at 791a156
Four more bugs, all seen in the built program. The code hasn't changed since the review above, so its two are still open. The notation is the same, and `3/6` is page 3 of 6. After each of these, `--once` exits with 0 and the problem list is empty.

### Bugs
**3. Pages with another deed's total are published among a deed's own, and replace some of them.** Publish two deeds:

    A 1/4 3/4 B 1/6 3/6 5/6 | 6/6 4/6 2/6 B' 4/4 2/4 A'

Then rescan A's first sheet and B's last two, and forget B's separator:

    A 1/4 3/6 5/6 | 6/6 4/6 2/4 A'

- **Right:** nothing from the rescan is placed, as happens when it has just B's second sheet. That's rule 8 in NOTES.md. NOTES.md makes an exception for a longer scan of the whole deed, but this has two totals, so it isn't one deed's.
- **Seen:** `A: published, with 3 sheets.` deeds/A has 1/4, 2/4, 3/6, 4/6, 5/6 and 6/6. A's pages 3 and 4 are in replaced/.

Both of A's sheets and B's last do the same: `A 1/4 3/4 5/6 | 6/6 4/4 2/4 A'`. A clean scan of all of A afterwards leaves B's pages in it.

Rule 8 also fails for a held deed with nothing placed. `A 1/3 2/3 3/3 | - - A'` asks for all of A. The rescan `A 1/3 2/2 3/3 | - - - A'` has another deed's second sheet, and is published with it. The same rescan of a published A is refused.

**4. A blank side that's fed twice stands in for a page that was never scanned.** A has five pages, so its last back is blank. That back jams and is fed again, and page 4 is missed:

    A 1/5 3/5 5/5 B 1 | 2 B' - | - 2/5 A'

- **Right:** A is held. NOTES.md says that only numbered pages are placed if "a numbered deed stopped just after an unnumbered page", and this one did. The totals tell of page 4, and no scan has that number.
- **Seen:** `A: published, with 3 sheets.` deeds/A has pages 1, 2 and 3, the last sheet's blank back, and page 5.

**5. After a false start, a published deed gets one of its sheets twice.** A has pages 1 and 2, and an unnumbered plan. Publish it, with B:

    A 1 plan B 1/6 3/6 5/6 | 6/6 4/6 2/6 B' planback 2 A'

Then rescan the plan and B's first sheet. The clerk forgets B's separator, notices, and starts the stack again:

    A plan 1/6 | A plan B 1/6 | 2/6 B' planback A'

- **Right:** the plan isn't placed, whether A stays published or is held. NOTES.md says that a sheet with no number is placed only if it was asked for, or the rescan is the whole deed. Neither the log nor the list ever asked for a sheet. Without the false start, A stays as it is and the new scans are strays.
- **Seen:** `A: published, with 3 sheets.` deeds/A has 1, 2, plan, planback, plan, planback. B's page from the false start is in replaced/A.

This begins as bug 2 does, but needs no marked separator.

**6. A mended layout is deleted from the inbox, unread.** With no watcher running, publish `A a1 a2 | b2 b1 A'` by `--once`. Hand in an `A.layout` with `deed: A`, `fronts: 4 2` and `backs: 6`, which the next `--once` refuses. Change its last line to `backs: 6 8` in strays/, with an editor that writes in place. Then:

    mv registry/strays/000000012-A.layout registry/inbox/A.layout
    tmp/main registry --once

- **Right:** A's sheets change places. README.md says to move a layout to the inbox under any name that ends in `.layout`. That works with `cp`, under another name, or if a watcher is already running.
- **Seen:** nothing is logged, and the file is gone from the inbox. deeds/A keeps its wrong order, and the empty list suggests that the layout was accepted. Starting the watcher does the same.

### Gaps for the owner to decide
README.md or NOTES.md allows each of these, and I saw each. The problem list is empty afterwards, except in the last.

| The scans | What happens |
|-|-|
| A is published as `1/2 2/2`. A longer deed is then scanned under A's separator: `A 1/4 3/4 \| 4/4 2/4 A'` | deeds/A has only the other deed's pages, and A's own are in replaced/ |
| A first scan has two totals: `A 1/6 3/4 5/6 \| 6/6 4/4 2/6 A'` | It's published, though a layout may not place pages that differ in total |
| `A 1/4 plan \| - 2/4 A'`, as the sheet with pages 3 and 4 was left out | It's published, with the plan and its blank back taken for those pages |
| The same with no totals, and then the missing sheet is scanned: `A 1 plan \| - 2 A'`, `A 3 \| 4 A'` | Pages 3 and 4 replace the plan |
| A numbered page's image is closed half written, and the rest is appended 1.5 s later | The second half alone is published as the page, and the first half is in replaced/ |
| Names end in a 14-digit timestamp, and `A a1 a2 a3 \| b3 b2 b1 A'` has a2's image still open when a3 arrives | It's published as a1, b1, a3, b2, a2, b3, though the names and companions were in order |
| Someone adds a file to deeds/A, and a rescan of A then places nothing | The file is deleted, with no copy in .store/ and no word of it in the log or the list |

### What else I tried, and found sound
- 12,000 random histories of three or four deeds, with totals, covers and plans, over up to four scans. With one mishap in each scan (4,000), none was published wrongly. With up to two, 19 were. Those led to bugs 4 and 5, and the rest are like the limits in README.md or the gaps above.
- 3,000 of those again, with `--once` run at random points in the stack. The folders and the list came out the same.
- 1,500 folders that one of three earlier versions left in the middle of a stack. This version changed nothing on opening them, and finished each stack. Every path from `--show` existed, and handing its layout back left the pages as they were.
- `--show` written straight into a running watcher's inbox, file times from 1901 to 2446, and a 255-byte code.
- A write that fails at a file size limit, and then another run. A stack of 2,000 deeds took 6 s.

I didn't try another user's files, a disk that's really full or a real power cut.

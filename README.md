# Deeds from loose scans
A watcher that turns a scanner's page files into one ordered folder for each deed, or says which sheet to scan again.

    stet build                # writes tmp/main
    tmp/main registry         # watches registry/inbox until it's stopped
    tmp/main registry --once  # deals with what's there, and exits with 3 if problems.txt isn't empty

It exits with 1 if it can't go on, as on a full disk. It may be killed at any time, and the next run carries on.

## Scanning
Put each deed under its own separator sheet. Scan the whole stack's fronts, turn it over, and scan the backs. After a jam, feed the sheet again and carry on. To rescan, put just the sheets that are needed under the deed's separator, in order, and scan both passes as usual. If the deed is shorter than the problem list thinks, scan all of it under a separator marked `afresh`, or `unnumbered` if its printed numbers mislead. What's under a marked separator is taken for the whole deed, so use an unmarked one to rescan a part of a held deed.

A marked separator can stay with the paper. While a deed is published, a separator with the same mark as its last marked one counts as unmarked. So to shorten such a deed on purpose, scan all of it under the other mark: `unnumbered` if it was last marked `afresh`, and `afresh` if it was last marked `unnumbered`. Then scan all of it once more under its own mark, so that its numbers are believed or ignored as they were before.

A deed with no number on any back is taken to be one-sided, so its numbers have to run 1, 2, 3, up to any printed total. A two-sided deed whose backs' numbers aren't read needs `unnumbered`.

The scanner writes each image, such as `scan_0007.tif`, to `inbox/`, with a companion `scan_0007.txt`:

| The page | Its companion |
|-|-|
| a numbered page | `page: 3` or `page: 3 of 8` |
| an unnumbered or blank page | empty |
| a separator's front | `separator: D-17` |
| a separator's back | `separator: D-17 back` |
| a front that says to forget the deed's earlier scans | `separator: D-17 afresh` |
| the same, for a deed whose printed numbers mislead | `separator: D-17 unnumbered` |

The scanner counts as having stopped when its counter restarts, its names change, or 5 seconds pass between two pages. That's how jams and the turn of the stack are recognized, so set `--pause` to more than a page takes, and less than it takes to turn a stack over. A sheet that's fed by hand counts as a page. Deeds are assembled whenever the inbox has been quiet for that long.

| In the folder | What it has |
|-|-|
| `deeds/CODE/` | A complete deed: `0001.tif`, `0001.txt`, `0002.tif` and so on, and its `separators/` |
| `problems.txt` | What to scan again and why, strays, and any stack that isn't finished |
| `held/CODE/` | The scans of a deed that isn't complete |
| `replaced/CODE/` | Scans that later ones have replaced |
| `strays/` | Files that belong to no deed, or may be another deed's, such as a rescan with a different printed total. Remove one to take it off the list |
| `.store/` | Every file that has arrived, and the watcher's records. The folders above link to it |

## Try it
The back of the second sheet is missed, and then rescanned.

    mkdir -p registry/inbox
    page() { echo "$1" > registry/inbox/$1.tif; echo "$2" > registry/inbox/$1.txt; }
    page front1 'separator: D-17'; page front2 'page: 1'; page front3 'page: 3'
    sleep 1  # turning the stack over
    page back1 'page: 2'; page back2 'separator: D-17 back'
    tmp/main registry --once  # D-17: scan sheet 2 (pages 3-4) again, because there weren't as many…

    page front1 'separator: D-17'; page front2 'page: 3'
    sleep 1
    page back1 ''; page back2 'separator: D-17 back'
    tmp/main registry --once  # D-17: published, with 2 sheets.
    ls registry/deeds/D-17 registry/replaced/D-17

## What's proved
The proofs are about adding one scan of a deed to its record. Making pages from files, telling deeds apart, telling fronts from backs, and all work on the disk are only tested.

- **Counts.** If a deed's fronts and backs differ in count, or it isn't clear which are which, a page is placed only by its own printed number. Second feeds aren't counted, and spotting them is only tested.
- **No lost pages.** No page is lost or doubled: each is placed, kept as a separator, replaced, set aside, refused, or handed back as a stray.
- **Missing pages.** A deed is handed to the code that publishes it only if both sides of each of its known sheets have a scan that isn't spoiled. A known sheet is never forgotten unless a separator says so, and the mark that a published deed had last doesn't. Counting unnumbered sheets, and their order, is only tested.
- **Printed numbers.** Nor is a number or total on one of the deed's own pages forgotten, even if that scan is spoiled, replaced or set aside. The deed isn't complete until it has that many sides, and where its numbers were found to skip sides, a page with a number that high. The exception is one number in each scan that looks misread: the highest, on one page alone, and out of order or on the wrong side. A deed that was marked `unnumbered` has its numbers ignored. Which pages are its own is only tested if a number repeats, a separator is missed or repeated, or the turn isn't found.
- **One-sided deeds.** After a scan, a deed that has numbers on its placed pages, but on none of the backs, is complete only if it has every number from 1 up to the highest number or total that it knows of. That they're in order, and that all of it is asked for otherwise, is only tested.
- **Other deeds' totals.** If the placed pages have totals and a rescan has one that none of them has, either nothing from it is placed, or it has as many backs as fronts and none of the earlier pages stay. That the second happens only for a longer scan of the whole deed, and that refused scans become strays, is only tested. A mark that starts the deed afresh isn't covered.
- **Spoiled scans.** A spoiled scan is never placed, and a spoiled second feed never drives out a good numbered page. After a rescan that's spoiled, or whose sides are in doubt, each side that had a good scan still has one, with the same number. That doesn't cover a separator that starts the deed afresh, or a rescan that shows more sheets or a page number that the deed doesn't have. A one-sided deed whose numbers show a gap is only sure to keep its fronts.

A watcher that placed nothing would keep all of those, so that deeds do get published is only tested. So is that a page goes in the right place, and that a scan which is filed as replaced really was.

## What's checked as it runs
Before each batch is saved, the watcher checks that every file in it is in exactly one place, and stops if it isn't.

## What's tested
src/paper.tests compares the results with a model of the paper, in eight styles of numbering, with nine kinds of mishap and a clerk who does what's asked.

| It tries, at every place | And expects |
|-|-|
| One mishap in a stack | Each deed is published as it is on paper |
| Two mishaps, in a stack of one or two short deeds | The same, unless the files are just those of other deeds with one mishap at most. The clerk needs `afresh` only if a mishap was at a separator |
| One mishap in a deed's scan, and one in its rescan | It's published as it is on paper |
| One mishap in a rescan of any sheets of a published deed | It stays published, as it is on paper |
| Two mishaps in such a rescan | It keeps its numbered pages. It's held again only if a mishap was at a separator, and doing what's asked then publishes it |
| One misread number in a rescan | Each page ends up in its place, unless the files are just those of a rescan of a published deed's other sheets |
| Two mishaps, with an unnumbered sheet among numbered ones | It's published as it is on paper, with the same exception as for any two mishaps. The clerk may need `unnumbered` |
| One mishap in a sheet under a marked separator | It's published as it is on paper |
| A mishap at a separator in each pass | Scanning the deed above again doesn't publish the other's pages in it. The problem list isn't empty while a sheet is in no published deed |
| Any sheets of a one-sided deed left out of both passes, with one mishap besides | It's published as it is on paper, unless it has no total and only its last sheets were left out |
| One mishap in a rescan of any sheets of a published deed, under its last mark | It stays published, with the same result as under an unmarked separator |
| One mishap in a rescan of sheets with another deed's total | None is placed, and they all end up as strays |
| Any numbering, with no mishap | Doing what the list suggests publishes the deed |

src/main.tests tries a kill, a power cut and a failing disk while deeds are published, replaced and withdrawn. It also checks that each image of a generated scan can be found in exactly one place. The scripts in test/ use real files and signals.

## Limits
No program can see a fault that leaves no trace, such as a last or unnumbered sheet that's missed in both passes, a deed that loses one sheet's front and another's back with no number to show it, a blurred scan that arrives as a sound unnumbered page, or a separator that's missed in both passes where no number shows it. Nor can it tell another deed's sheet by its total if they have the same one, or either has none.

Two kinds of fault leave a trace that the watcher doesn't act on:
- **A skip in the counter during a long stop is ignored,** since a scanner may skip at a jam or a new job. If both sides of a stack's last sheet are lost around the turn, its deed can be published without them.
- **A number that nothing contradicts is believed.** One that's misread as another page's replaces that page if it comes straight after a stop, in a rescan with unequal passes, or in a rescan of a published deed with blank backs. And a highest number on the wrong side of its sheet is taken for a misread, so `1, 2, 4, blank` is published without page 4 once sheet 2 is rescanned as `3, blank`.

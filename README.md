# Deeds from loose scans
A watcher that turns a scanner's page files into one ordered folder for each deed, or says which sheet to scan again.

    stet build                # writes tmp/main
    tmp/main registry         # watches registry/inbox until it's stopped
    tmp/main registry --once  # deals with what's there, and exits with 3 if problems.txt isn't empty
    tmp/main registry --show D-17  # prints a deed's layout, or exits with 1 if there's no such deed

It exits with 1 if it can't go on, as on a full disk. It may be killed at any time, and the next run carries on.

## Scanning
Put each deed under its own separator sheet. Scan the whole stack's fronts, turn it over, and scan the backs. After a jam, feed the sheet again and carry on. To rescan, put just the sheets that are needed under the deed's separator, in order, and scan both passes as usual. If the deed is shorter than the problem list thinks, scan all of it under a separator marked `afresh`, or `unnumbered` if its printed numbers mislead. What's under a marked separator is taken for the whole deed, so use an unmarked one to rescan a part of a held deed.

A marked separator can stay with the paper. While a deed is published, a separator with the same mark as its last marked one counts as unmarked. It still does if a false start holds the deed and you start the stack again, until a stack has been finished. So to shorten such a deed on purpose, scan all of it under the other mark: `unnumbered` if it was last marked `afresh`, and `afresh` if it was last marked `unnumbered`. Then scan all of it once more under its own mark, so that its numbers are believed or ignored as they were before.

A deed with no number on any back is taken to be one-sided, so its numbers have to run 1, 2, 3, up to any printed total. A two-sided deed whose backs' numbers aren't read needs `unnumbered`, or a layout with `numbers: mislead`.

The scanner writes each image, such as `scan_0007.tif`, to `inbox/`, with a companion `scan_0007.txt`:

| The page | Its companion |
|-|-|
| a numbered page | `page: 3` or `page: 3 of 8` |
| an unnumbered page | empty |
| a side that the scanner finds blank | `blank: yes` |
| a separator's front | `separator: D-17` |
| a separator's back | `separator: D-17 back` |
| a front that says to forget the deed's earlier scans | `separator: D-17 afresh` |
| the same, for a deed whose printed numbers mislead | `separator: D-17 unnumbered` |

The scanner counts as having stopped when its counter restarts, its names change, or 5 seconds pass between two pages. That's how jams and the turn of the stack are recognized, so set `--pause` to more than a page takes, and less than it takes to turn a stack over. A sheet that's fed by hand counts as a page. If the scanner stops just after an unnumbered page of a numbered deed, other than at the turn, that deed's unnumbered sides are asked for again. Deeds are assembled whenever the inbox has been quiet for that long.

| In the folder | What it has |
|-|-|
| `deeds/CODE/` | A complete deed without its blank sides: `0001.tif`, `0001.txt`, `0002.tif` and so on, its `separators/` and any `layouts/` |
| `problems.txt` | What to scan again and why, strays, and any stack that isn't finished |
| `held/CODE/` | The scans of a deed that isn't complete |
| `replaced/CODE/` | Scans that later ones have replaced, and the blank sides that a published deed leaves out |
| `strays/` | Files that belong to no deed, or may be another deed's, such as a rescan with a different printed total, and refused layouts. Remove one to take it off the list |
| `.store/` | Every file that has arrived, and the watcher's records. The folders above link to it |

## Blank sides
A published deed leaves out each side whose companion says `blank: yes`. Its other pages are named `0001`, `0002` and so on with no gaps, and the blank ones are filed in `replaced/CODE/` under their stored names. Any other value is ignored, and so is the line on a separator.

Blank sides are still scanned, counted and asked for. A held deed's folder shows them, and `--show` lists them among the fronts and backs, with `blank` in place of `no number`. If one is rescanned and is no longer called blank, it takes its place in the deed, and the later pages move up a number.

A blank side stays in the published deed in two cases:
- **Every side is blank,** so the folder would be empty.
- **The deed's numbers count it as a page,** so they'd show a page missing without it. That's a side with a page number of its own, or the blank in `1, blank, 3, 4` or `1 of 4, 2 of 4, 3 of 4, blank`. It may be a faint page, so look at it. This doesn't apply while the deed's numbers are ignored.

A deed that was published before blank sides were read stays as it is, and only its new scans can count as blank.

## Try it
The back of the second sheet is missed, and then rescanned.

    mkdir -p registry/inbox
    page() { echo "$1" > registry/inbox/$1.tif; echo "$2" > registry/inbox/$1.txt; }
    page front1 'separator: D-17'; page front2 'page: 1'; page front3 'page: 3'
    sleep 1  # turning the stack over
    page back1 'page: 2'; page back2 'separator: D-17 back'
    tmp/main registry --once  # D-17: scan sheet 2 (pages 3-4) again, because there weren't as many…

    page front1 'separator: D-17'; page front2 'page: 3'
    sleep 1
    page back1 ''; page back2 'separator: D-17 back'
    tmp/main registry --once  # D-17: published, with 2 sheets.
    ls registry/deeds/D-17 registry/replaced/D-17

## Laying out a deed by eye
When the watcher can't tell what goes where, you can look at the scans and tell it, and rescan only what's really missing. This works for a held deed or a published one, and the watcher may keep running.

Say that a one-sided deed has three sheets, and the front of the second was missed. The watcher takes page 3 for the second sheet's front, and asks for all of the deed.

1. **Print its layout** to a file outside the inbox, with `tmp/main registry --show D-17 > D-17.layout`. Write the code as it's printed on the separator.

       deed: D-17
       fronts: 2 4 ?
       backs: ? ? ?
       unused: 6 8 10
       # 2 held/D-17/0001.tif page 1
       # 4 held/D-17/0003.tif page 3
       # 6 held/D-17/unplaced/000000006-back1.tif no number
       # 8 held/D-17/unplaced/000000008-back2.tif no number
       # 10 held/D-17/unplaced/000000010-back3.tif no number

   Each scan has a number of its own, which isn't its page number. `fronts` and `backs` both run from the top sheet, `?` is a side that's wanted, and `unused` has the scans that are set aside. The `#` lines say where to open each scan, and what was read on it.

2. **Look at the scans, and edit the file.** Name each placed or unused scan once, and keep `unused` for those that don't belong. You may also name one from `replaced/`, to bring it back.

       deed: D-17
       fronts: 2 ? 4
       backs: 10-6

   `6-10` stands for the deed's placed and unused scans in that span, and `10-6` for the same downwards, which suits backs. Blank and `#` lines are skipped.

3. **Move it to the inbox,** under any name that ends in `.layout`. The deed then has just those sheets. With no `?` it's published. With any it's held, even if it was published: `D-17: scan sheet 2 again, because its layout lacks a side.`

4. **Scan just the sheets that are asked for,** in order, under an unmarked separator. If the scan is clean and the numbers then fit, the deed is published. Any other rescan is treated as usual, and may lead to all of the deed's being asked for. Then lay it out again.

Unused scans go to `replaced/` once the deed is published. But if more sheets were scanned for it than it now has, they go to `strays/`, since they may be another deed's. Each accepted layout is kept in the deed's `layouts/`.

A refused layout changes nothing. It goes to `strays/`, and the log and the problem list name the line or scan at fault. Mend it there and move it back to the inbox, or hand in a new one and remove the stray.

| It's refused if | What to do |
|-|-|
| A line can't be read, it has no sheet, or the deed is unknown | Start again from `--show` |
| Its fronts and backs differ in count | Write `?` for each side that was missed |
| It names a scan twice, or one that `--show` doesn't list | A stray, or a rescan that was refused for its total, can't be used |
| It leaves out a placed or unused scan | A rescan may have come since, so run `--show` again |
| It places a spoiled scan | Put that under `unused`, and write `?` |
| Its pages differ in total, or their numbers couldn't fit however each `?` was filled | Check the order, and look for a missing sheet. Numbers and totals on earlier scans count too |

If nothing is missing and the numbers themselves are wrong, as when the last one was misread, add the line `numbers: mislead`. That drops the last check. The deed's numbers are then ignored, in rescans too, until it's scanned under an `afresh` that counts.

## What's proved
The proofs are about adding one scan of a deed, or one layout, to its record, and about choosing the sides that its folder shows. A scan here is one trip through the scanner, so feeding a deed's separator again begins another.

What comes before and after is only tested: matching each image with its companion, telling deeds apart, telling fronts from backs, reading a layout, and all work on the disk. So the rules below take a page's number, and whether it's spoiled or blank, on trust.

For a scan:

- **Counts.** If a deed's fronts and backs differ in count, or it isn't clear which are which, a page is placed only by its own printed number. Pages that are taken for a jam's or for a second feed aren't counted, and picking them out is only tested.
- **No lost pages.** No page is lost or doubled: each is placed, kept as a separator, replaced, set aside, refused, or handed back as a stray.
- **Missing pages.** A deed is handed to the code that publishes it only if both sides of each known sheet have a scan that isn't spoiled. Counting unnumbered sheets, and their order, is only tested.
- **Known sheets.** A sheet is never forgotten, unless a mark starts the deed afresh. A deed's last mark doesn't do that while the deed is published. That it doesn't after a false start either is only tested.
- **Printed numbers.** Unless a deed's numbers are ignored or it's started afresh, the highest number or total on its own pages is remembered, even from a scan that's spoiled, replaced or set aside. The deed isn't complete until it has that many sides. If its numbers were found to skip sides, it also needs a page with a number that high. Two things aren't covered:
  - A scan's highest number may be dropped as a misread, if only one page has it and it's out of order or on the wrong side. Any even number on a front, or odd one on a back, counts as on the wrong side. So the proof leaves out the last page of a one-sided deed numbered 1 to 4 with no total.
  - Which pages are the deed's own is only tested if a number repeats, a separator is missed or repeated, or the turn isn't found.
- **One-sided deeds.** If a deed's placed pages have numbers, but none on a back, it's complete only if it has every number from 1 up to the highest number or total that it remembers. It's only tested that they're in order, and that the whole deed is asked for if one is missing.
- **Other deeds' totals.** A rescan never brings two totals together: any two among the placed pages afterwards were both there before. And if the placed pages have totals and a rescan has one that none of them has, the two aren't mixed. Either nothing from the rescan is placed, or it has as many backs as fronts and none of the earlier pages stay. It's only tested that the second needs a longer scan of the whole deed, and that refused scans become strays. A mark that starts the deed afresh isn't covered.
- **Spoiled scans.** A spoiled scan is never placed, and a spoiled second feed never drives out a good numbered page. After a rescan that's spoiled, or whose sides are in doubt, each side that had a good scan still has one, with the same number. That doesn't cover a mark that starts the deed afresh, a rescan that shows more sheets, or a page number that this scan or an earlier one tells of and the deed doesn't have. A one-sided deed whose numbers show a gap is only sure to keep its fronts.
- **A deed that's held on its layout** isn't completed with a gap in its numbers, unless the rescan takes the place of all its pages. That a clean rescan does fill it is only tested.

For a layout:

- **All or nothing.** One that's refused leaves the record as it was, and one that's accepted is kept in it. That it takes effect just once, even across a crash, is only tested.
- **No lost scans.** No scan is lost or doubled: each stays in the record once, or is handed back as a stray. None that's spoiled is placed.
- **No gap.** Unless its numbers are ignored, the deed still remembers its highest page. It's complete only if it has enough sides for that page, and for each placed number and total. If any placed page has a number, then either every number up to the highest is there, or the deed is two-sided and each numbered page is on the side that its number says. It's only tested that the totals agree, that numbers which skip sides are in order, that a layout with a `?` could still fit, and that numbers are ignored just when they should be.

For blank sides:

- **Order.** Each placed side either stays or is left out, once, and those that stay keep their order.
- **Only blanks.** A side is left out only if it's called blank and has no number that's believed. A deed keeps every side if it's held, has no blank side or is all blank, and a complete one always keeps a page.
- **No new gap.** For each page number up to the highest that the deed remembers and has room for, either a page with that number stays, or every side up to that one does.
- **They do go.** A complete deed that isn't all blank keeps no unnumbered blank side, if it has every number up to its highest or remembers none. Where a number is lacking, it's only tested that the blank sides after the highest page go.

A watcher that placed nothing, and refused every layout, would keep all of these rules. So it's only tested that deeds do get published, that a page goes in the right place, and that a scan which is filed as replaced really was.

## What's checked as it runs
Before each batch is saved, the watcher checks that every file in it is in exactly one place, and stops if it isn't.

## What's tested
src/paper.tests compares the results with a model of the paper, in eight styles of numbering, with nine kinds of mishap and a clerk who does what's asked.

| It tries, at every place | And expects |
|-|-|
| One mishap in a stack | Each deed is published as it is on paper |
| Two mishaps, in a stack of one or two short deeds | The same, unless the files are just those of other deeds with one mishap at most. The clerk needs `afresh` only if a mishap was at a separator |
| One mishap in a deed's scan, and one in its rescan | It's published as it is on paper |
| One mishap in a rescan of any sheets of a published deed | It stays published, as it is on paper |
| Two mishaps in such a rescan | It keeps its numbered pages. It's held again only if a mishap was at a separator, and doing what's asked then publishes it |
| One misread number in a rescan | Each page ends up in its place, unless the files are just those of a rescan of a published deed's other sheets |
| Two mishaps, with an unnumbered sheet among numbered ones | It's published as it is on paper, with the same exception as for any two mishaps. The clerk may need `unnumbered` |
| One side fed twice and another missed, in a numbered deed or a rescan of its unnumbered sheets | It isn't published |
| One mishap in a sheet under a marked separator | It's published as it is on paper |
| A mishap at a separator in each pass | Scanning the deed above again doesn't publish the other's pages in it. The problem list isn't empty while a sheet is in no published deed |
| Any sheets of a one-sided deed left out of both passes, with one mishap besides | It's published as it is on paper, unless it has no total and only its last sheets were left out |
| One mishap in a rescan of any sheets of a published deed, under its last mark | It stays published, with the same result as under an unmarked separator |
| Two false starts of a stack with such a rescan in it, one with a mishap | The deed keeps its sheets, with the same result as under an unmarked separator |
| A false start with any number in it, and then a rescan of any sheets | The deed is held, or published as it is on paper |
| One mishap in a rescan of sheets with another deed's total | None is placed, and they all end up as strays |
| A rescan of any of a deed's sheets that runs on into any with another total | The same, whether the deed was published, held in part or held with nothing placed |
| Any numbering, with no mishap | Doing what the list suggests publishes the deed |
| Two mishaps among a deed's own sheets, and then a layout by eye | Only the sheets that lack a good scan are asked for, and it's published as it is on paper |
| One such mishap, a layout, and one mishap in the rescan | It's published as it is on paper |
| Any sides called blank, in a deed of up to three sheets | It's published as it is on paper, without its unnumbered blank sides unless all are blank |

It also tries generated blank sides with one mishap, and expects the same requests as if none were called blank.

src/pages.tests loses every two files of three passes, in six orders of delivery, and checks that no image gets another page's companion. With none lost, it checks that each companion is paired if they keep their order, or if one is early or late by less than a pass.

src/numbering.tests checks, for layouts of up to three sheets, that their numbers are accepted just if a clean scan with the wanted sides filled would be published. src/clerk.tests mixes generated scans and layouts, and checks that each file stays in one place and that no gap is published.

src/main.tests tries a kill, a power cut and a failing disk while deeds are published, replaced, withdrawn and laid out, and while blank sides go in and out of `replaced/`. Under the same faults, a file that's moved back to the inbox is taken exactly once. It also checks that each image of a generated scan can be found in exactly one place. The scripts in test/ use real files and signals.

## Limits
No program can see a fault that leaves no trace, such as a last or unnumbered sheet that's missed in both passes, a deed that loses one sheet's front and another's back with no number to show it, a blurred scan that arrives as a sound unnumbered page, or a separator that's missed in both passes where no number shows it. Nor can it tell another deed's sheet by its total if they have the same one, or either has none.

The scanner is trusted about blank sides, so a faint page that no number tells of is left out if it's called blank. It's still in `replaced/`.

A companion may come before or after its image, even across a restart of the counter, so long as it's there when the next separator is assembled. But once a name has been used in two passes, the watcher has to tell whose it is:
- **It's in doubt, and the scan counts as spoiled,** if the companion comes in another pass that has no image of its name, and that pass has got as far as the name before, or goes on past it. If another page of that name lacks a file, it's also in doubt unless it comes straight before or after its image, in order with companions that are surely that pass's, or later in that same pass.
- **It can go to the wrong image** if another file of that name is missing or hasn't come yet, and the companion is so early or late that it lands where the missing one belongs. That takes a delay of most of a pass, or one across a restart. It can also happen if the losses hide the restart itself: a pass has only one page or no image at all, or names have no counter.

A layout is taken on trust wherever no number contradicts it, so it can leave out an unnumbered sheet or put one in the wrong place.

Two kinds of fault leave a trace that the watcher doesn't act on:
- **A skip in the counter during a long stop is ignored,** since a scanner may skip at a jam or a new job. If both sides of a stack's last sheet are lost around the turn, its deed can be published without them.
- **A number that nothing contradicts is believed.** One that's misread as another page's replaces that page if it comes straight after a stop, in a rescan with unequal passes, or in a rescan of a published deed with blank backs. And a highest number on the wrong side of its sheet is taken for a misread, so `1, 2, 4, blank` is published without page 4 once sheet 2 is rescanned as `3, blank`.

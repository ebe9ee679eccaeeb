# Deeds from loose scans
Clerks at a land registry scan a stack of deeds in two passes: first all the fronts, and then all the backs in reverse. The scanner only leaves a heap of loose files. This program, the watcher, turns that heap into one folder for each deed, with the pages in order. When a page is missing or spoiled, it holds the deed back and says which sheet to scan again.

## Try it
Build the program with `stet build`, which writes `tmp/main`. Then play the scanner, which writes an image and a small text file for each side. Deed D-17 has two sheets, and the back of the second is missed:

    mkdir -p registry/inbox
    side() { echo "$1" > registry/inbox/$1.tif; echo "$2" > registry/inbox/$1.txt; }
    side front1 'separator: D-17'; side front2 'page: 1'; side front3 'page: 3'
    sleep 1  # The clerk turns the stack over.
    side back1 'page: 2'; side back2 'separator: D-17 back'
    tmp/main registry --once

The watcher holds the deed, and prints:

    D-17: scan sheet 2 (pages 3-4) again, because there weren't as many backs as fronts. Its scans are in held/D-17.

Scan just that sheet again, under the deed's separator:

    side front1 'separator: D-17'; side front2 'page: 3'
    sleep 1
    side back1 'page: 4'; side back2 'separator: D-17 back'
    tmp/main registry --once
    echo registry/deeds/D-17/*.tif

Now the deed is complete, and those two commands print:

    D-17: published, with 2 sheets.
    registry/deeds/D-17/0001.tif registry/deeds/D-17/0002.tif registry/deeds/D-17/0003.tif registry/deeds/D-17/0004.tif

## Running it
| Command | What it does |
|-|-|
| `tmp/main registry` | Watches `registry/inbox` until it's stopped. This is the usual way to run it |
| `tmp/main registry --once` | Deals with what's there, and exits with 3 if `problems.txt` isn't empty |
| `tmp/main registry --show D-17` | Prints where each of a deed's scans is, or exits with 1 if there's no such deed |

The watcher exits with 1 if it can't go on, as on a full disk. It may be killed at any time, and the next run carries on. It keeps everything in the folder that you name:

| In the folder | What it has |
|-|-|
| `deeds/CODE/` | A complete deed without its blank sides: `0001.tif`, `0001.txt`, `0002.tif` and so on, its `separators/` and any `layouts/` |
| `problems.txt` | What to scan again and why, strays, and any stack that isn't finished |
| `held/CODE/` | The scans of a deed that isn't complete |
| `replaced/CODE/` | Scans that later ones have replaced, and the blank sides that a published deed leaves out |
| `strays/` | Files that belong to no deed, or may be another deed's, such as a rescan with a different printed total, and refused layouts. Remove one to take it off the list |
| `.store/` | Every file that has arrived, and the watcher's records. The folders above link to it |

## Words used here
- A **scan** is the image of one side of a sheet. Its **companion** is the text file that comes with it. A scan is **spoiled** if either file is missing, the image is empty or the companion can't be read.
- A **pass** is one feeding of a stack: all its fronts, or all its backs.
- A **trip** is one deed's whole way through the scanner, in both passes. It begins with the front of the deed's **separator**, a sheet that bears its code. A **rescan** is any trip after the first.
- A **false start** is a stack that the clerk gives up and starts again.
- A scan is **placed** once the watcher knows which side of which sheet it is. A deed is **published** when every side is placed, and **held** until then.
- A **total** is the 8 in a printed "page 3 of 8".

## Scanning
Put each deed under its own separator. Scan the whole stack's fronts, turn it over, and scan the backs. After a jam, feed the sheet again and carry on. To rescan, put just the sheets that are needed under the deed's separator, in order, and scan both passes as usual.

The scanner writes each image, such as `scan_0007.tif`, to `inbox/`, with a companion `scan_0007.txt`:

| The page | Its companion |
|-|-|
| a numbered page | `page: 3` or `page: 3 of 8` |
| an unnumbered page | empty |
| a side that the scanner finds blank | `blank: yes` |
| a separator's front | `separator: D-17` |
| a separator's back | `separator: D-17 back` |
| a front that says to forget the deed's earlier scans | `separator: D-17 afresh` |
| the same, for a deed whose printed numbers mislead | `separator: D-17 unnumbered` |

The scanner counts as having stopped when its counter restarts, its names change, or 5 seconds pass between two pages. That's how jams and the turn of the stack are recognized, so set `--pause` to more than a page takes, and less than it takes to turn a stack over. A sheet that's fed by hand counts as a page. If the scanner stops just after an unnumbered page of a numbered deed, other than at the turn, that deed's unnumbered sides are asked for again. Deeds are assembled whenever the inbox has been quiet for that long.

### Marked separators
If a deed is shorter than the problem list thinks, scan all of it under a separator marked `afresh`. If its printed numbers mislead, use one marked `unnumbered`. What's under a marked separator is taken for the whole deed, so use an unmarked one to rescan a part of a held deed.

A marked separator can stay with the paper. While a deed is published, a separator with the same mark as its last marked one counts as unmarked. It still does if a false start holds the deed and you start the stack again, until a stack has been finished. So to shorten such a deed on purpose, scan all of it under the other mark: `unnumbered` if it was last marked `afresh`, and `afresh` if it was last marked `unnumbered`. Then scan all of it once more under its own mark, so that its numbers are believed or ignored as they were before.

### One-sided deeds
A deed with no number on any back is taken to be one-sided, so its numbers have to run 1, 2, 3, up to any printed total. A two-sided deed whose backs' numbers aren't read needs `unnumbered`, or a layout with `numbers: mislead`.

## Blank sides
A published deed leaves out each side whose companion says `blank: yes`. Its other pages are named `0001`, `0002` and so on with no gaps, and the blank ones are filed in `replaced/CODE/` under their stored names. Any other value is ignored, and so is the line on a separator.

Blank sides are still scanned, counted and asked for. A held deed's folder shows them, and `--show` lists them among the fronts and backs, with `blank` in place of `no number`. If one is rescanned and is no longer called blank, it takes its place in the deed, and the later pages move up a number.

A blank side stays in the published deed in two cases:
- **Every side is blank,** so the folder would be empty.
- **The deed's numbers count it as a page,** so they'd show a page missing without it. That's a side with a page number of its own, or the blank in `1, blank, 3, 4` or `1 of 4, 2 of 4, 3 of 4, blank`. It may be a faint page, so look at it. This doesn't apply while the deed's numbers are ignored.

A deed that was published before blank sides were read stays as it is, and only its new scans can count as blank.

## Laying out a deed by eye
When the watcher can't tell what goes where, you can look at the scans and tell it, and rescan only what's really missing. This works for a held deed or a published one, and the watcher may keep running.

Say that a one-sided deed has three sheets, and the front of the second was missed. The watcher takes page 3 for the second sheet's front, and asks for all of the deed.

1. **Print its layout** to a file outside the inbox, with `tmp/main registry --show D-17 > D-17.layout`. Write the code as it's printed on the separator.

       deed: D-17
       fronts: 2 4 ?
       backs: ? ? ?
       unused: 6 8 10
       # 2 held/D-17/0001.tif page 1
       # 4 held/D-17/0003.tif page 3
       # 6 held/D-17/unplaced/000000006-back1.tif no number
       # 8 held/D-17/unplaced/000000008-back2.tif no number
       # 10 held/D-17/unplaced/000000010-back3.tif no number

   Each scan has a number of its own, which isn't its page number. `fronts` and `backs` both run from the top sheet, `?` is a side that's wanted, and `unused` has the scans that are set aside. The `#` lines say where to open each scan, and what was read on it.

2. **Look at the scans, and edit the file.** Name each placed or unused scan once, and keep `unused` for those that don't belong. You may also name one from `replaced/`, to bring it back.

       deed: D-17
       fronts: 2 ? 4
       backs: 10-6

   `6-10` stands for the deed's placed and unused scans in that span, and `10-6` for the same downwards, which suits backs. Blank and `#` lines are skipped.

3. **Move it to the inbox,** under any name that ends in `.layout`. The deed then has just those sheets. With no `?` it's published. With any it's held, even if it was published: `D-17: scan sheet 2 again, because its layout lacks a side.`

4. **Scan just the sheets that are asked for,** in order, under an unmarked separator. If that rescan is clean and the numbers then fit, the deed is published. Any other rescan is treated as usual, and may lead to all of the deed's being asked for. Then lay it out again.

Unused scans go to `replaced/` once the deed is published. But if more sheets were scanned for it than it now has, they go to `strays/`, since they may be another deed's. Each accepted layout is kept in the deed's `layouts/`.

A refused layout changes nothing. It goes to `strays/`, and the log and the problem list name the line or scan at fault. Mend it there and move it back to the inbox, or hand in a new one and remove the stray.

| It's refused if | What to do |
|-|-|
| A line can't be read, it has no sheet, or the deed is unknown | Start again from `--show` |
| Its fronts and backs differ in count | Write `?` for each side that was missed |
| It names a scan twice, or one that `--show` doesn't list | A stray, or a rescan that was refused for its total, can't be used |
| It leaves out a placed or unused scan | A rescan may have come since, so run `--show` again |
| It places a spoiled scan | Put that under `unused`, and write `?` |
| Its pages differ in total, or their numbers couldn't fit however each `?` was filled | Check the order, and look for a missing sheet. Numbers and totals on earlier scans count too |

If nothing is missing and the numbers themselves are wrong, as when the last one was misread, add the line `numbers: mislead`. That drops the last check. The deed's numbers are then ignored, in rescans too, until it's scanned under an `afresh` that counts.

## What's proved
The compiler proves the rules below for every input. They cover the middle of the job: adding one trip or one layout to a deed's record, and choosing the sides that its folder shows.

Everything around that is only tested. That includes matching images with companions, telling deeds apart, telling fronts from backs, reading a layout and all work on the disk. So the proofs take it on trust what a page's number is, and whether it's spoiled or blank.

The proofs say what can't go wrong, and a watcher that published nothing would satisfy them. It's only tested that deeds do get published, that each page goes in the right place, and that a scan which is filed as replaced really was.

### When a deed is scanned
**Fronts and backs aren't paired by position when their counts differ,** or when it isn't clear which are which. Only a printed number can then place a page. Jammed scans and second feeds aren't counted, and picking those out is only tested.

**No scan is lost or doubled.** Each one stays in the deed's record once, or is handed back as a stray.

**A deed is published only if both sides of every known sheet have a good scan.** Counting unnumbered sheets, and putting them in order, is only tested.

**A known sheet is never forgotten,** unless a mark starts the deed afresh. A deed's last mark can't do that while the deed is published. It's only tested that it can't after a false start either.

**A deed isn't published with too few sides for the highest page number or total that it has shown,** even on a scan that was spoiled or replaced. If its numbers were found to skip sides, it also needs a page with a number that high. This doesn't apply to numbers that are ignored, or to those from before a mark that counts. The proof has two gaps:
- It lets a trip's highest number be dropped as a misread, if only one page has it and it's out of order or on the wrong side of its sheet. Any even number on a front counts as that, so the proof leaves out the last page of a one-sided deed numbered 1 to 4 with no total.
- It's only tested which pages are the deed's own when a number repeats, a separator is missed or repeated, or the turn isn't found.

**A numbered, one-sided deed is published only with every number from 1 to its highest.** It's only tested that they're in order, and that the whole deed is asked for if one is missing.

**A rescan doesn't mix in pages with another total.** It never brings two totals together. And if the deed's pages have totals and the rescan has a new one, either none of the rescan is placed or none of the earlier pages stay. It's only tested that the second takes a longer trip of the whole deed, and that refused scans become strays. A mark that counts isn't covered.

**A spoiled scan is never placed, and doesn't drive out a good one.** A spoiled second feed leaves a good numbered page where it is. After a rescan that's spoiled or in doubt, each side that had a good scan still has one, with the same number. The proof leaves out a mark that counts, a rescan that shows more sheets, and a deed that lacks a page number which some scan has told of. A one-sided deed with a gap in its numbers is only sure to keep its fronts.

**A rescan doesn't complete a deed that's held on its layout while its numbers have a gap,** unless it takes the place of all the deed's pages. It's only tested that a clean rescan does fill the gap.

### When a deed is laid out
**A refused layout leaves the deed's record as it was,** and an accepted one is kept in it. It's only tested that a layout takes effect just once, even across a crash.

**No scan is lost or doubled, and no spoiled one is placed.**

**A layout doesn't publish a deed whose numbers show a missing page,** unless its numbers are ignored. The deed needs enough sides for the highest page that it has shown. If it has numbered pages, either every number is there, or it's two-sided and each number is on its own side. It's only tested that the totals agree, that numbers which skip sides are in order, that a layout with a `?` could still fit, and that numbers are ignored just when they should be.

### When blank sides are left out
**Only blank sides go, and the rest keep their order.** A side that goes has no number that's believed, and none is lost or doubled. A deed keeps every side if it's held or all blank.

**No page that the numbers tell of goes.** Either a page with that number stays, or every side up to that one does.

**They do go.** If a published deed isn't all blank and lacks no number, it keeps no unnumbered blank side. Where a number is lacking, it's only tested that the blank sides after the highest page go.

## What's checked as it runs
Before each batch is saved, the watcher checks that every file in it is in exactly one place, and stops if it isn't.

## What's tested
`stet test --thorough --scripts` runs the tests, and `stet prove --thorough` the proofs.

The main tests, in src/paper.tests, feed made-up deeds through a scanner that has mishaps, and compare what's published with the paper. They use eight styles of numbering, nine kinds of mishap, and a clerk who does what the problem list asks.

| They try, at every place | And expect |
|-|-|
| One mishap in a stack | Each deed is published as it is on paper |
| Two mishaps, in a stack of one or two short deeds | The same, unless the files are just those of other deeds with one mishap at most. The clerk needs `afresh` only if a mishap was at a separator |
| One mishap in a deed's first trip, and one in its rescan | It's published as it is on paper |
| One mishap in a rescan of any sheets of a published deed | It stays published, as it is on paper |
| Two mishaps in such a rescan | It keeps its numbered pages. It's held again only if a mishap was at a separator, and doing what's asked then publishes it |
| One misread number in a rescan | Each page ends up in its place, unless the files are just those of a rescan of a published deed's other sheets |
| Two mishaps, with an unnumbered sheet among numbered ones | It's published as it is on paper, with the same exception as for any two mishaps. The clerk may need `unnumbered` |
| One side fed twice and another missed, in a numbered deed or a rescan of its unnumbered sheets | It isn't published |
| One mishap in a sheet under a marked separator | It's published as it is on paper |
| A mishap at a separator in each pass | Scanning the deed above again doesn't publish the other's pages in it. The problem list isn't empty while a sheet is in no published deed |
| Any sheets of a one-sided deed left out of both passes, with one mishap besides | It's published as it is on paper, unless it has no total and only its last sheets were left out |
| One mishap in a rescan of any sheets of a published deed, under its last mark | It stays published, with the same result as under an unmarked separator |
| Two false starts of a stack with such a rescan in it, one with a mishap | The deed keeps its sheets, with the same result as under an unmarked separator |
| A false start with any number in it, and then a rescan of any sheets | The deed is held, or published as it is on paper |
| One mishap in a rescan of sheets with another deed's total | None is placed, and they all end up as strays |
| A rescan of any of a deed's sheets that runs on into any with another total | The same, whether the deed was published, held in part or held with nothing placed |
| Any numbering, with no mishap | Doing what the list suggests publishes the deed |
| Two mishaps among a deed's own sheets, and then a layout by eye | Only the sheets that lack a good scan are asked for, and it's published as it is on paper |
| One such mishap, a layout, and one mishap in the rescan | It's published as it is on paper |
| Any sides called blank, in a deed of up to three sheets | It's published as it is on paper, without its unnumbered blank sides unless all are blank |

They also try generated blank sides with one mishap, and expect the same requests as if none were called blank.

src/pairing.tests loses every two files of three passes, in six orders of delivery, and checks that no image gets another page's companion. With none lost, it checks that each companion is paired if they keep their order, or if one is early or late by less than a pass.

src/numbering.tests checks, for layouts of up to three sheets, that their numbers are accepted just if a clean trip with the wanted sides filled would be published. src/clerk.tests mixes generated trips and layouts, and checks that each file stays in one place and that no gap is published.

src/main.tests tries a kill, a power cut and a failing disk while deeds are published, replaced, withdrawn and laid out, and while blank sides go in and out of `replaced/`. Under the same faults, a file that's moved back to the inbox is taken exactly once. It also checks that each image of a generated stack can be found in exactly one place. The scripts in test/ use real files and signals.

## Limits
In most of these cases the watcher can publish a deed wrongly, and the problem list says nothing.

**Some faults leave no trace in the files.**
- A last or unnumbered sheet is missed in both passes.
- A deed loses one sheet's front and another's back, and no number shows it.
- A blurred scan arrives as a sound, unnumbered page.
- A separator is missed in both passes, and no number shows it.
- Another deed's sheet is in a rescan, and the two deeds have the same total, or either has none. Its pages can replace the deed's own, or be added at the end.

**An unnumbered sheet can be mistaken for something else.**
- If the scanner stops just after a plan in a one-sided deed, the numbers leave no room for the plan, so it's taken for a jam's scan. If a back is missed too, the deed is published without the plan, which is in `replaced/`.
- In a deed with no numbers, a jam's scan that looks sound can stand in for a side that was missed in the same pass.
- If a numbered sheet is left out, a plan beside it can be published as those pages. Scanning the missing sheet then replaces the plan.

**Totals don't always keep deeds apart.**
- A longer deed that's scanned under the wrong separator takes the place of that separator's deed, even a published one. The earlier pages are in `replaced/`.
- A deed's first trip is published even if its pages have two different totals.

**A printed number is believed if nothing contradicts it.**
- A number that's misread as another page's can replace that page. That happens straight after a stop, in a rescan with unequal passes, or in a rescan of a published deed with unnumbered backs.
- A trip's highest number is taken for a misread if it's on the wrong side of its sheet. So `1, 2, 4, blank` is published without page 4 once sheet 2 is rescanned as `3, blank`.
- Odd and even numbers decide where the bottom deed was turned over. If its last backs are missed, a last front with an even number can be taken for a back.

**The scanner is trusted about blank sides.** A faint page that no number tells of is left out if it's called blank, even if an earlier scan of it was good. It's still in `replaced/`.

**A layout is trusted wherever no number contradicts it.** It can leave out an unnumbered sheet, or put one in the wrong place.

**A companion can go to the wrong image** once the counter has restarted and a name has been used twice. A companion may come before or after its image, so long as it's there when the next separator is assembled. When the watcher can't tell whose it is, it counts the scan as spoiled, and asks for the sheet again. But it can be fooled if another file of that name is missing, and the companion is so early or late that it lands in that file's place. That takes a delay of most of a pass, or one across a restart. It can also be fooled if it can't see the restart, because a pass has only one page or no image, or the names have no counter.

**Files that are lost during a long stop aren't noticed,** since a scanner may skip numbers at a jam or a new job. If both sides of a stack's last sheet are lost around the turn, its deed can be published without them.

**A file that's written slowly can be misread.** If an image is closed half written and the rest is added later, the second half can be published as the page. If the names have no counter, an image that's still open when the next one arrives can be published out of order.

Two more limits don't harm a deed's pages:
- A plan that's fed by hand holds its deed for as long as it stops both passes. In a one-sided deed, the list may then blame the count of backs, and not suggest the longer `--pause` that would help.
- A file that someone adds to a deed's folder is deleted without a word when the folder is rebuilt, as it is after any rescan.

## Finding your way in the code
A file goes through these modules of src/, in this order. NOTES.md has the finer rules.

| Modules | Their job |
|-|-|
| `watcher`, `inbox`, `archive` | Take each finished file from the inbox, and store it |
| `office`, `ledger` | Save the watcher's state, and run the steps below on each batch |
| `series`, `pairing`, `pages` | Match images with companions, and put them in order |
| `stack`, `marks` | Cut a stack into trips, and decide whether a mark counts |
| `passes`, `interleaving` | Take out second feeds, and say whether fronts and backs pair by position |
| `placement`, `deed` | Plan where a trip's pages go, and keep each deed's record |
| `layout`, `arrangement`, `numbering` | Read a clerk's layout, and check it |
| `blanks`, `shelves`, `problems`, `show` | Make the folders, the problem list and the text of `--show` |

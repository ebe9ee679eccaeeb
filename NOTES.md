# Notes
README.md explains the words that are used here, such as *scan*, *pass* and *trip*.

## Rules that always hold
1. Fronts and backs are never paired by position when their counts differ.
2. Each file that's handed in is taken exactly once. After any trip or layout, every scan is in exactly one place: in one deed, among the replaced pages or on the problem list.
3. No trip or layout publishes a deed with a known missing page. A printed number or total makes a page known, in a one-sided deed too, unless the deed's numbers are ignored.
4. A spoiled scan never takes the place of a good one.
5. A crash or a power cut loses no scan, and nobody ever sees half a deed's folder.
6. Using its marked separator again never makes a published deed shorter, counting in sheets, even after a false start.
7. A rescanned page with another deed's total never goes in among this deed's pages.
8. A layout takes effect once and whole, even across a crash, or changes no deed.
9. An image goes only with a companion from its own pass. Where that's in doubt, its scan is spoiled.

## Other rules
### Files
- Pages count in the order that they arrive, and a backlog in the order of its files' times, and then of their names and counters. A folder serves one scanner.
- A file is taken once it's closed and has stayed the same for 0.4 s. `--once` only checks that it's closed, which Linux won't say of another user's file. While a page's file is open, nothing is assembled.
- Names that begin with a dot, or end in `~`, `.tmp` or `.part`, are ignored. Folders, links and unreadable files stay in the inbox, and are listed.
- An image is known by its extension (bmp, gif, jp2, jpeg, jpg, pbm, pdf, pgm, png, pnm, ppm, tif, tiff, webp), and isn't looked into. Its companion may be `a.txt` or `a.tif.txt`.
- Up to nine digits at the end of a name are the counter, so names mustn't end in a time of day. If it skips while the scanner keeps running, those pages count as lost. A skip of up to nine pages is allowed one more pause for each before the scanner counts as having stopped.
- A scan is spoiled if its image is empty or missing, or its companion is missing, over 64 KiB, not UTF-8, gives two page numbers or separators, or one of each, or has a line with no colon. Other keys are ignored, and a `page:` that isn't from 1 to 99,999 counts as unnumbered.
- Once a name has been used in two passes, a companion is in doubt if it comes in a pass that has no image of its name, and that pass has got as far as the name before, or goes on past it. If another page of that name lacks a file, it's also in doubt unless it comes straight before or after its image, in order with companions that are surely that pass's, or later in that same pass.
- `blank: yes` can go with a `page:`, or be repeated. Its key may be in capitals, but its value may not.
- A code is one word, and is percent-encoded in folder names, where it has to fit in 255 bytes.

### Stacks
- A separator sheet is coded on both sides. One with a blank back isn't supported, since one lost page would then leave every back in the stack without a deed.
- Fronts wait for their backs without a time limit, until a later stack shows that they aren't coming. A stack is finished once no separator is waiting for its back.
- In the bottom deed of a stack, the turn is found from odd and even numbers, or from a stop. If neither shows it, or the numbers rise all the way to the only stop and may all be fronts, as in `1, 3, 4`, a stop and an unnumbered side, the whole deed is asked for.
- If a side of a separator is missed, the deeds on both sides of it are asked for in full. Of the pages that run together, only the numbered ones that lead on from a deed's own separator count as its own, for their numbers and totals. Where numbers start again and repeat, the pages beyond that are taken for another deed's.

### Pairing fronts with backs
- Counts are compared for each deed, after leaving out what printed numbers show was fed twice. So a miscount in one deed doesn't hold up the rest of its stack.
- A scan just before a stop is replaced if its number comes again straight after, or if it has no number and its neighbors leave no room for it. But if both passes have such an unnumbered scan between the same two sheets, it may be a sheet of its own, and nothing is placed.
- Even with equal counts, only numbered pages are placed if:
  - files were lost, or the trip lacks a sheet that's known to be needed, since each pass may have missed a different one
  - a sheet with others under it has no readable companion on either side
  - both passes stopped and have unnumbered pages
  - an unnumbered sheet was fed again with a numbered one
  - the scanner stopped just after an unnumbered page, and that page is spoiled or the deed is numbered. A deed is numbered if the trip, or a page that's already placed, has a number. The stop counts whether or not the next page has one. The turn of the stack isn't such a stop, and nor is one after a jam's scan that the numbers leave no room for.
- Wherever the reason for holding a deed is that both passes stopped among unnumbered pages, as at a plan that's fed by hand, the line ends by suggesting a longer `--pause`.

### Printed numbers
- They have to count every side from 1, or else run 1, 2, 3 over the numbered pages with none missing.
- If a one-sided deed's numbers leave a page out, all of it is asked for, and its numbered fronts stay placed meanwhile. A deed isn't taken to be one-sided while a back is still wanted, or if no placed page has a number.
- A deed is held until it has every page that a number or total on one of its scans has told of, even a scan that was spoiled, replaced, set aside or refused. Only a mark that counts, or a layout with `numbers: mislead`, forgets those.
- The highest number in a trip is taken for a misread if no other page has it, and it's out of order or on the wrong side of its sheet.
- A stray scan or a misread number can make a deed look longer than it is. So unless placed pages or a new layout vouch for its length, the problem list says to scan it `afresh` if it's shorter.

### Rescans
- A code that comes again is always a rescan. If that shows the deed to have more sheets or numbered pages, it goes back from `deeds/` to `held/`. Otherwise, if its pages may be mixed with another deed's, or can't be placed, a complete deed stays published and they become strays.
- A rescanned sheet is found by the number on either side. One with no number is placed only if the rescan is just the sheets that were asked for, or the whole deed. What a published deed comes to lack through a false start doesn't count as asked for until a stack is finished.
- A rescan with as many backs as fronts isn't placed if a number may be misread: a front and its back name different sheets, or the fronts are out of order and no back has a number. Nor is it if a sheet with a number on just one side wasn't asked for, unless the deed has a sheet like it and all that was asked for is there too.
- A numbered page is replaced only by a scan with the same number, since another may be a blur or another sheet's. That doesn't hold when a trip of the whole deed shows it to be longer, or a held deed to be numbered differently.
- If a rescan with nothing spoiled shows that a held deed's numbering was misjudged, the whole deed is asked for.
- Scans that were set aside count as replaced once the deed is complete. But if more sheets went through under its separator without a stop than it turns out to have, they all become strays, since some may be another deed's.

### Totals
- A rescan is refused whole if it has a total that no placed page has, even on a spoiled scan or a second feed, and either a placed page or the rescan itself has another. A published deed keeps its pages, and a held one asks for the same sheets, along with any that a higher total tells of. The refused scans wait in `held/`, and become strays as soon as the deed is published. A first trip, or one under a mark that counts, is never refused.
- The exception is a trip of the whole deed with just one total, more sheets than the deed had, and as high a page. That takes the place of all its pages. If a higher total has added the sheets already, it mustn't have a spoiled page. A higher total on as many sheets doesn't make a deed longer.

### Marks
- A mark counts, and starts the deed afresh, unless it's the same as on the deed's last marked separator and the deed is published. A deed that was published before a false start still counts as published, even if that start held it, until any stack is finished or a different mark starts it afresh. A layout neither changes which mark was the last, nor makes one count that didn't when its separator's front was scanned.
- After a separator marked `unnumbered`, or a layout with `numbers: mislead`, the deed's numbers are ignored in rescans and layouts too, until an `afresh` that counts.

### Blank sides
- Unless the placed pages bear every number up to the highest page that was told of, that many sides stay in the published deed, from the first, blank or not.
- A blank side leaves `replaced/` again when its deed is held, or it's published or becomes a stray.
- `--show` says `blank` only of a scan that isn't spoiled and has no number.

### Layouts
- `--show` prints the deed as it was last assembled. It gives a scan's printed number even while the deed's numbers are ignored, unless a version without layouts ignored it.
- A layout takes effect after each trip whose separator's back came before it, and before the others.
- A layout can't be read if a line has an unknown or repeated key, `unused` has a `?`, or it isn't text. Keys and `.layout` may be in capitals, and the lines in any order. A span's ends needn't be scans, and it may have none in it.
- A replaced scan that's named as unused is set aside like the others.
- Pages with no total don't differ in total from any. A layout that places no numbered page only needs as many sides as the highest page that was told of.
- A rescan is clean if nothing in it is spoiled, and its fronts and backs could be paired by position. It replaces both sides of each sheet that a layout asked for, but a numbered page only with the same number.
- A clean rescan still fills a layout after other rescans, unless one of them set all of its pages aside. No rescan fills a `?` so that the numbers could no longer fit.

### Folders
- A deed's folder is rebuilt whenever the deed is scanned again, and may be after a crash, even if it was taken away.
- Published files are hard links where possible, so copy one before editing it. Nothing is ever removed from `.store/scans`.

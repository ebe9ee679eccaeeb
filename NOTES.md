# Notes
## Open questions
- **Should a jam's scan that's known for one still count as a stop after an unnumbered page?** In `1, no number, stop, 3` the numbers leave no room for it, so it's replaced and can't stand in for anything. It doesn't count, and the deed's unnumbered sides are still paired. Counting it would hold every one-sided deed whose fronts jammed. But a real plan is lost that way if the scanner stops after it and a back is missed too.

## Rules that always hold
1. Fronts and backs are never paired by position when their counts differ.
2. Every page ends up in exactly one deed, among the replaced pages or on the problem list.
3. A deed with a known missing page is never published as complete.
4. A spoiled scan never takes the place of a good one.
5. A crash or a power cut loses no scan, and nobody ever sees half a deed's folder.
6. A one-sided deed isn't published while a number or total shows that a page is missing, unless its numbers are ignored.
7. Using its marked separator again never makes a published deed shorter, counting in sheets, even after a false start.
8. A rescanned page with another deed's total never goes in among this deed's pages.
9. A layout takes effect once and whole, even across a crash, or changes no deed.
10. After any layout, every scan is still in exactly one place.
11. Unless a deed's numbers are ignored, no layout publishes it while a number or total shows a missing page.
12. The pages that are published keep their order.
13. A deed with no blank side is published with every side.
14. An image goes only with a companion from its own pass. Where that's in doubt, its scan is spoiled.
15. Each file that's handed in is taken exactly once.

## Other rules
Files
- Pages count in the order that they arrive, and a backlog in the order of its files' times, and then of their names and counters. A folder serves one scanner.
- A file is taken once it's closed and has stayed the same for 0.4 s. `--once` only checks that it's closed, which Linux won't say of another user's file. While a page's file is open, nothing is assembled.
- Names that begin with a dot, or end in `~`, `.tmp` or `.part`, are ignored. Folders, links and unreadable files stay in the inbox, and are listed.
- An image is known by its extension (bmp, gif, jp2, jpeg, jpg, pbm, pdf, pgm, png, pnm, ppm, tif, tiff, webp), and isn't looked into. Its companion may be `a.txt` or `a.tif.txt`.
- Up to nine digits at the end of a name are the counter. If it skips while the scanner keeps running, those pages count as lost. A skip during a long stop is ignored. A skip of up to nine pages is allowed one more pause for each before the scanner counts as having stopped. Names mustn't end in a time of day.
- A scan is spoiled if its image is empty or missing, or its companion is missing, over 64 KiB, not UTF-8, gives two marks or has a line with no colon. Other keys are ignored, and a `page:` that isn't from 1 to 99,999 counts as unnumbered.
- `blank: yes` isn't a mark, so it can go with a `page:` or be repeated. Its key may be in capitals, but its value may not. A scan that a version without blank sides took in isn't blank, even if its stack wasn't finished.
- A code is one word, and is percent-encoded in folder names, where it has to fit in 255 bytes.

Deeds
- Each deed lies under a separator sheet of its own, which is coded on both sides. Blank backs aren't supported, since one lost page would then leave every back in the stack without a deed.
- Counts of fronts and backs are compared for each deed, after leaving out what printed numbers show was fed twice. So a miscount in one deed doesn't hold up the rest of its stack.
- A printed number that nothing contradicts is believed.
- A clerk may overrule earlier scans, by a mark or a layout. That trusts the clerk to have all of the deed's paper.
- While a deed is published, a separator with the same mark as its last marked one counts as unmarked. A first mark, a different mark, and any mark on a held deed start it afresh.
- A deed that was published before a false start keeps ignoring its last mark, even if that start held it, until any stack is finished or a different mark starts it afresh. A stack is finished once no separator is waiting for its back.
- Printed numbers have to count every side from 1, or else run 1, 2, 3 over the numbered pages with none missing.
- A deed with no number on any back is one-sided, so only the second way will do, up to any printed total. Otherwise all of it is asked for, and its numbered fronts stay placed meanwhile. A two-sided deed whose backs' numbers aren't read needs `unnumbered` or `numbers: mislead`. This doesn't apply while a back is still wanted, or if no placed page has a number. A deed that's already published stays so until it's scanned again.
- In the bottom deed of a stack, the turn is found from odd and even numbers, or from a stop. If neither shows it, or the numbers rise all the way to the only stop and may all be fronts, as in `1, 3, 4`, a stop and a blank, the whole deed is asked for.
- A scan just before a stop is replaced if its number comes again straight after, or if it has no number and its neighbors leave no room for it. But if both passes have such a scan between the same two sheets, it may be a sheet of its own, and nothing is placed.
- So a plan that's fed by hand holds its deed for as long as it stops both passes. Wherever the reason is that both passes stopped among unnumbered pages, the line ends by suggesting a longer `--pause`.
- If both passes of a deed stopped and have unnumbered pages, or a numbered deed stopped just after an unnumbered page, or any deed just after a torn one, or an unnumbered sheet was fed again with a numbered one, or files were lost, or a sheet with others under it has no readable companion on either side, only numbered pages are placed.
- That stop counts whether or not the next page has a number, but the turn of the stack doesn't. A deed is numbered if the scan, or a page that's already placed, has a number.
- If a side of a separator is missed, the deeds on both sides of it are asked for in full. Of the pages that run together, only the numbered ones that lead on from a deed's own separator count as its own.
- Fronts wait for their backs without a time limit, until a later stack shows that they aren't coming.
- If a scan lacks a sheet that's known to be needed, only its numbered pages are placed, since each pass may have missed a different sheet.
- A rescanned sheet is found by the number on either side. One with no number is placed only if the rescan is just the sheets that were asked for, or the whole deed. What a published deed comes to lack through a false start doesn't count as asked for until a stack is finished.
- A rescan with as many backs as fronts isn't placed if a number may be misread: a front and its back name different sheets, or the fronts are out of order and no back has a number. Nor is it if a sheet with a number on just one side wasn't asked for, unless the deed has a sheet like it and all that was asked for is there too.
- If a deed's placed pages have totals, and a rescan has one that none of them has, even on a spoiled scan or a second feed, nothing from the rescan is placed. A published deed stays as it is, and a held one asks for the same sheets. The refused scans become strays as soon as the deed is published, and wait in `held/` until then. A higher total still counts as telling of a page. Where a separator was missed, only the totals on the deed's own pages count.
- The exception is a scan of the whole deed with just one total, more sheets than the deed had, and as high a page. That takes the place of all its pages. If a higher total has added the sheets already, it mustn't have a spoiled page. A higher total on as many sheets doesn't make a deed longer.
- A rescan with two different totals is refused in the same way, unless the deed's placed pages have both. That holds however long it is, and if nothing is placed yet. A first scan may have two, and so may one under a mark that counts.
- A numbered page is replaced only by a scan with the same number, since another may be a blur or another sheet's. That doesn't hold when a scan of the whole deed shows it to be longer, or a held deed to be numbered differently.
- If a rescan with nothing spoiled shows that a held deed's numbering was misjudged, the whole deed is asked for.
- A code that comes again is always a rescan. If that shows the deed to have more sheets or numbered pages, it goes back from `deeds/` to `held/`. Otherwise, if its pages may be mixed with another deed's, or can't be placed, a complete deed stays published and they become strays.
- A deed is held until it has every page that a number or total on one of its scans has told of, even a scan that was spoiled, replaced or set aside. Only an `afresh` or `unnumbered` that counts, or a layout with `numbers: mislead`, forgets those.
- After a separator marked `unnumbered`, or a layout with `numbers: mislead`, the deed's numbers are ignored in rescans and layouts too, until an `afresh` that counts. A layout doesn't change which mark was the last.
- The highest number in a scan is taken for a misread if no other page has it, and it's out of order or on the wrong side of its sheet. Where numbers start again and repeat, the pages beyond that are taken for another deed's.
- A stray scan or a misread number can make a deed look longer than it is. So unless placed pages or a new layout vouch for its length, the problem list says to scan it `afresh` if it's shorter.
- Scans that were set aside count as replaced once the deed is complete. But if more sheets went through under its separator without a stop than it turns out to have, they all become strays, since some may be another deed's.

Blank sides
- A published deed leaves its blank sides out, and files them in `replaced/`, unless all of its sides are blank. They're scanned, counted, paired, replaced, asked for and laid out like any others.
- A blank side that the deed's numbers count as a page stays, so one with a page number does. And unless the placed pages bear every number up to the highest page that was told of, that many sides stay, from the first. Neither applies while the deed's numbers are ignored.
- A blank side leaves `replaced/` again when its deed is held, or it's published or becomes a stray.
- `--show` says `blank` only of a scan that isn't spoiled and has no number.

Layouts
- `--show` prints the deed as it was last assembled. It gives a scan's printed number even while the deed's numbers are ignored, unless a version without layouts ignored it.
- A layout takes effect after each deed's scan whose separator's back came before it, and before the others. A mark that counted as unmarked when its separator's front was scanned still does.
- A layout can't be read if a line has an unknown or repeated key, `unused` has a `?`, or it isn't text. Keys and `.layout` may be in capitals, and the lines in any order. A span's ends needn't be scans, and it may have none in it.
- A replaced scan that's named as unused is set aside like the others.
- Pages with no total don't differ in total from any. A layout that places no numbered page only needs as many sides as the highest page that was told of.
- A rescan is clean if nothing in it is spoiled, and its fronts and backs could be paired by position. It replaces both sides of each sheet that a layout asked for, but a numbered page only with the same number.
- A clean rescan still fills a layout after other rescans, unless one of them set all of its pages aside. No rescan fills a `?` so that the numbers could no longer fit.
- A layout needn't outlast a faulty rescan. If that asks for the whole deed, the clerk lays it out again.

Folders
- A deed's folder is rebuilt whenever the deed is scanned again, and may be after a crash, even if it was taken away. Anything that was added to it is then removed.
- Published files are hard links where possible, so copy one before editing it. Nothing is ever removed from `.store/scans`.

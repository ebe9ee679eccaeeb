# Deeds from loose scans
A watcher that turns a scanner's page files into one ordered folder for each deed, or says which sheet to scan again.

    stet build                # writes tmp/main
    tmp/main registry         # watches registry/inbox until it's stopped
    tmp/main registry --once  # deals with what's there, and exits with 3 if problems.txt isn't empty

It exits with 1 if it can't go on, as on a full disk. It may be killed at any time, and the next run carries on.

## Scanning
Put each deed under its own separator sheet. Scan the whole stack's fronts, turn it over, and scan the backs. After a jam, feed the sheet again and carry on. To rescan, put just the sheets that are needed under the deed's separator, in order, and scan both passes as usual.

The scanner writes each image, such as `scan_0007.tif`, to `inbox/`, with a companion `scan_0007.txt`:

| The page | Its companion |
|-|-|
| a numbered page | `page: 3` or `page: 3 of 8` |
| an unnumbered or blank page | empty |
| a separator's front | `separator: D-17` |
| a separator's back | `separator: D-17 back` |
| a front that says to forget the deed's earlier scans | `separator: D-17 afresh` |
| the same, for a deed whose printed numbers mislead | `separator: D-17 unnumbered` |

The scanner counts as having stopped when its counter restarts, its names change, or 5 seconds pass between two pages. That's how jams and the turn of the stack are recognized, so set `--pause` to more than a page takes, and less than it takes to turn a stack over. Deeds are assembled whenever the inbox has been quiet for that long.

| In the folder | What it has |
|-|-|
| `deeds/CODE/` | A complete deed: `0001.tif`, `0001.txt`, `0002.tif` and so on, and its `separators/` |
| `problems.txt` | What to scan again and why, strays, and any stack that isn't finished |
| `held/CODE/` | The scans of a deed that isn't complete |
| `replaced/CODE/` | Scans that later ones have replaced |
| `strays/` | Files that belong to no deed. Remove one to take it off the list |
| `.store/` | Every file that has arrived, and the watcher's records. The folders above link to it |

## Try it
The back of the second sheet is missed, and then rescanned.

    mkdir -p registry/inbox
    page() { echo "$1" > registry/inbox/$1.tif; echo "$2" > registry/inbox/$1.txt; }
    page front1 'separator: D-17'; page front2 'page: 1'; page front3 'page: 3'
    sleep 1  # turning the stack over
    page back1 'page: 2'; page back2 'separator: D-17 back'
    tmp/main registry --once  # D-17: scan sheet 2 (pages 3-4) again, because there weren't as many…

    page front1 'separator: D-17'; page front2 'page: 3'
    sleep 1
    page back1 ''; page back2 'separator: D-17 back'
    tmp/main registry --once  # D-17: published, with 2 sheets.
    ls registry/deeds/D-17 registry/replaced/D-17

## What's proved
- If a deed's fronts and backs differ in count, the place that's chosen for a page comes only from its own printed number. Telling fronts from backs, spotting second feeds, and putting the page in the chosen place are only tested.
- Adding a scan of a deed to its record loses no page and doubles none: each is placed, kept as a separator, replaced, set aside, or handed back as a stray.
- A deed is handed to the code that publishes it only if both sides of each of its known sheets have a scan that isn't spoiled, and it has at least as many sides as any number or total printed on those pages. A spoiled scan is never placed, and a known sheet is never forgotten unless a separator says so. Working out which sheets a deed has, and their order, is only tested.

Before each batch is saved, the watcher checks that every file in it is in exactly one place, and stops if it isn't.

The rest is only tested. src/paper.tests compares the results with a model of the paper, with one mishap at each place in a stack, and a clerk who does what's asked. For numbered deeds it also tries every two mishaps. src/main.tests tries a kill, a power cut and a failing disk during a run. The scripts in test/ use real files and signals.

No program can see a fault that leaves no trace, such as an unnumbered sheet that's missed in both passes, an unnumbered deed that loses one sheet's front and another's back, or a blurred scan that arrives as a sound unnumbered page.

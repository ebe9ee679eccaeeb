#!/bin/sh
# Gives the built program, $PROGRAM, a large backlog: one stack of small deeds, one long deed that
# lacks a back, and one whose backs are blank. DEEDS and SHEETS make it larger.
set -eu
deeds=${DEEDS:-100}
sheets=${SHEETS:-500}

count=0
series=
# page COMPANION IMAGE
page() {
  count=$((count + 1))
  echo "$2" > "top/inbox/$series$count.tif"
  echo "$1" > "top/inbox/$series$count.txt"
}

mkdir -p top/inbox
for deed in $(seq "$deeds"); do
  page "separator: D$deed" separator; page 'page: 1' "$deed.1"; page 'page: 3' "$deed.3"
done
for deed in $(seq "$deeds" -1 1); do
  page 'page: 4' "$deed.4"; page 'page: 2' "$deed.2"; page "separator: D$deed back" separator
done

page 'separator: LONG' separator
for number in $(seq 1 2 $((sheets * 2))); do page "page: $number" "$number"; done
for number in $(seq $((sheets * 2)) -2 4); do page "page: $number" "$number"; done
page 'separator: LONG back' separator

# A slow machine mustn't look like a scanner that stopped.
status=0
"$PROGRAM" top --once --pause 1h 2> log || status=$?
test $status = 3
grep -qF 'LONG: scan sheet 1 (pages 1-2) again' top/problems.txt
for deed in $(seq "$deeds"); do
  test "$(cat "top/deeds/D$deed"/*.tif | xargs)" = "$deed.1 $deed.2 $deed.3 $deed.4"
done

page 'separator: LONG' separator; page 'page: 1' 1; page 'page: 2' 2
page 'separator: LONG back' separator
"$PROGRAM" top --once --pause 1h
seq $((sheets * 2)) > expected
cat top/deeds/LONG/*.tif | cmp - expected

# Every file is shown in exactly one place.
test "$(find top/deeds top/replaced -type f | wc -l)" = $((count * 2))
test "$(find top/.store/scans -type f -links 2 | wc -l)" = $((count * 2))

# A layout takes away every back of the long deed, and another puts them back.
"$PROGRAM" top --show LONG > whole
awk '/^backs:/ { wanted = $0; gsub(/[0-9]+/, "?", wanted); print wanted; sub(/^backs/, "unused") } 1' \
  whole > top/inbox/fronts.layout
status=0
"$PROGRAM" top --once 2> log || status=$?
test $status = 3
grep -qF 'because its layout lacks a side' top/problems.txt
test ! -e top/deeds/LONG

cp whole top/inbox/whole.layout
"$PROGRAM" top --once
cat top/deeds/LONG/*.tif | cmp - expected
"$PROGRAM" top --show LONG | cmp - whole
test "$(find top/.store/scans -type f -links 2 | wc -l)" = $((count * 2 + 2))

# A long one-sided deed is published without its backs.
page 'separator: ONE' separator
for number in $(seq "$sheets"); do page "page: $number" "$number"; done
series=back  # New names show the turn.
for number in $(seq "$sheets"); do page 'blank: yes' blank; done
page 'separator: ONE back' separator
"$PROGRAM" top --once --pause 1h
seq "$sheets" > expected
cat top/deeds/ONE/*.tif | cmp - expected
test "$(cat "top/deeds/ONE/$(printf %04d "$sheets").tif")" = "$sheets"
test "$("$PROGRAM" top --show ONE | grep -c ' replaced/ONE/.* blank$')" = "$sheets"
test "$(find top/.store/scans -type f -links 2 | wc -l)" = $((count * 2 + 2))

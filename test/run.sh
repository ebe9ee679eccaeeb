#!/bin/sh
# Tests the built program, $PROGRAM, with real files and signals. It runs in an empty folder.
set -eu

# wait_for TEST...: waits up to a minute for the test to pass.
wait_for() {
  for _ in $(seq 600); do
    if "$@"; then return; fi
    sleep 0.1
  done
  echo "still not true: $*"
  cat top/problems.txt
  exit 1
}

# page NAME IMAGE COMPANION
page() { echo "$2" > "top/inbox/$1.tif"; echo "$3" > "top/inbox/$1.txt"; }
holds() { test "$(cat "$1"/*.tif 2> /dev/null | xargs)" = "$2"; }
listed() { grep -qsF "$1" top/problems.txt; }
is_taken() { test -z "$(ls top/inbox)"; }

start() { "$PROGRAM" top --pause 3s & watcher=$!; }
start
trap 'kill $watcher 2> /dev/null || true' EXIT
wait_for test -e top/problems.txt
if "$PROGRAM" top --once; then echo "a second watcher started"; exit 1; fi

# The fronts. Page 3 jams and leaves no companion, and the counter restarts.
page 1 sep 'separator: AB/12'; page 2 one 'page: 1'; echo torn > top/inbox/3.tif
wait_for listed 3.tif
page 1 three 'page: 3'; page 2 five 'page: 5'
wait_for is_taken

# The watcher is killed, and the backs are scanned while it's down. Page 4 is missed.
kill -KILL $watcher
wait $watcher || true
page 1 six 'page: 6'; page 2 two 'page: 2'; page 3 sep 'separator: AB/12 back'
start
wait_for listed 'AB/12: scan sheet 2 (pages 3-4) again'
test ! -e top/deeds/AB%2F12

# The rescan. One image stays open while the pages after it arrive.
page 1 sep 'separator: AB/12'; page 2 three-again 'page: 3'
exec 3> top/inbox/3.tif
printf fo >&3
echo 'page: 4' > top/inbox/3.txt; page 4 sep 'separator: AB/12 back'
wait_for listed 'inbox/3.tif is still being written'
echo ur >&3; exec 3>&-
wait_for holds top/deeds/AB%2F12 'one two three-again four five six'
wait_for test ! -s top/problems.txt
holds top/replaced/AB%2F12 'torn three'
test ! -e top/held/AB%2F12

# A watcher whose inbox is gone says so, and doesn't carry on watching nothing.
rmdir top/inbox
status=0
wait $watcher || status=$?
test $status = 1

#!/bin/sh
# Tests the built program, $PROGRAM, with real files. It runs in an empty folder.
set -eu

# page NAME COMPANION: the image holds its own name.
page() { echo "$1" > "top/inbox/$1.tif"; echo "$2" > "top/inbox/$1.txt"; }

mkdir -p top/inbox
page a1 'separator: AB/12'; page a2 'page: 1'; page a3 'page: 3'
page b1 ''; page b2 'page: 2'; page b3 'separator: AB/12 back'
"$PROGRAM" top
test "$(cat top/deeds/AB%2F12/*.tif | xargs)" = 'a2 b2 a3 b1'
test ! -s top/problems.txt

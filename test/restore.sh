#!/bin/sh
# Undoes a wrong import of 200,000 shots in the built program, with real kills.
set -eu
. "$(dirname "$0")/sheet.sh"

"$PROGRAM" init
import_all layout
"$PROGRAM" list > reviewed

# There's room for one copy of each page, so a restore has to give up the later review.
"$PROGRAM" grow $(($(wc -c < shots.store/live) / 4096))
"$PROGRAM" snapshot right
import_all anim
"$PROGRAM" snapshot wrong

cksum shots.store/* > sums
"$PROGRAM" restore right --all --dry-run > tried
cksum shots.store/* | cmp - sums
[ "$(grep -c '  changed  status  anim    layout$' tried)" = 200000 ]
[ "$(grep '^would' tried)" = 'would give up wrong to make room' ]

for delay in 0.2 0.3 0.4 0.5 0.7; do
  timeout -s KILL "$delay" "$PROGRAM" restore right --all > /dev/null || [ $? = 137 ]
  "$PROGRAM" list --at right | cmp - reviewed
  case "$("$PROGRAM" diff right | tail -n 1); $("$PROGRAM" snapshots | tail -n 1)" in
    "0 added, 0 removed, 200000 changed; side area: "*) ;;
    "0 added, 0 removed, 0 changed; given up: wrong") ;;
    *) echo "the restore was left half done"; exit 1 ;;
  esac
done

"$PROGRAM" restore right --all > /dev/null
"$PROGRAM" list | cmp - reviewed
"$PROGRAM" list --at right | cmp - reviewed

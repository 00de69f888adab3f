#!/bin/sh
# Grows the side area for a big job on 200,000 shots and puts it back, with real kills.
set -eu
. "$(dirname "$0")/sheet.sh"

"$PROGRAM" init
import_all layout
pages=$(($(wc -c < shots.store/live) / 4096))
"$PROGRAM" grow $((2 * pages))

# The older review fills the first half of the side file, so every copy of the newer has to move.
"$PROGRAM" snapshot older
import_all anim
"$PROGRAM" snapshot newer
"$PROGRAM" list > reviewed
import_all ok
"$PROGRAM" list > today

for delay in 0.005 0.01 0.02 0.03 0.04 0.06 0.1; do
  timeout -s KILL "$delay" "$PROGRAM" shrink "$pages" > /dev/null || [ $? = 137 ]
  "$PROGRAM" list --at newer | cmp - reviewed
  case "$("$PROGRAM" snapshots)" in
    *" of $((2 * pages)) pages used, 0 by protected snapshots") "$PROGRAM" list --at older > /dev/null ;;
    *" of $pages pages used"*"given up: older") ;;
    *) echo "the shrink was left half done"; exit 1 ;;
  esac
done

"$PROGRAM" shrink "$pages" > /dev/null
"$PROGRAM" list --at newer | cmp - reviewed
"$PROGRAM" list | cmp - today
[ "$(wc -c < shots.store/side)" -eq $((pages * 4096)) ]

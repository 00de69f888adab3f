#!/bin/sh
# Runs a long series through the built program: 200,000 shots, 150 reviews, and real kills.
set -eu
. "$(dirname "$0")/sheet.sh"

count() { "$PROGRAM" "$1" | grep -c "$2" || true; }

write_sheet layout
write_sheet anim
"$PROGRAM" init
"$PROGRAM" import layout.csv
"$PROGRAM" list > reviewed

# There's room for a copy of every page, and for the single edits of half the reviews.
side_pages=$(($(wc -c < shots.store/live) / 4096 + 75))
"$PROGRAM" grow "$side_pages"
"$PROGRAM" snapshot signed --protect

for review in $(seq 150); do
  "$PROGRAM" snapshot "review-$review" --priority $((review % 3))
  "$PROGRAM" set "SH00000$((review % 5))" --frames "$((review + 200))"
done

# Rewriting every page leaves room for only some of the reviews. Each try is killed a little later.
for delay in 0.05 0.1 0.15 0.2 0.25 0.3 0.4 0.6; do
  timeout -s KILL "$delay" "$PROGRAM" import anim.csv > /dev/null || [ $? = 137 ]
  "$PROGRAM" list --at signed | cmp - reviewed
  case "$(count list anim) $(count snapshots '^given up')" in
    "0 0" | "200000 "[1-9]*) ;;
    *) echo "the import was left half done"; exit 1 ;;
  esac
done

"$PROGRAM" import anim.csv > /dev/null
"$PROGRAM" list --at signed | cmp - reviewed
[ "$(count list anim)" = 200000 ]
[ "$(count snapshots '^review-.* no  *2 ')" = 50 ]
[ "$(wc -c < shots.store/side)" -le $((side_pages * 4096)) ]

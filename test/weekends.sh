#!/bin/sh
# Runs twelve weeks at a studio: 2,000 shots, 40 edits each working day, and the usual side area.
# The last ten working days must be kept, whether or not the weekends have snapshots too.
set -eu

awk 'BEGIN {
  print "shot;status;artist;frames;note"
  for (i = 0; i < 2000; i++) printf "SH%04d;layout;Chloé;48;reprendre la lumière du décor\n", i
}' > shots.csv

for store in nightly weekdays; do
  "$PROGRAM" --store "$store" init
  "$PROGRAM" --store "$store" import shots.csv
done

day=0
for week in $(seq 12); do
  for name in lun mar mer jeu ven; do
    day=$((day + 1))
    awk -v day="$day" 'BEGIN {
      print "shot;status"
      for (seed = day; count < 40;) {
        seed = seed * 16807 % 2147483647
        if (seen[seed % 2000]++) continue
        printf "SH%04d;retake %d\n", seed % 2000, day
        count++
      }
    }' > day.csv
    for store in nightly weekdays; do
      "$PROGRAM" --store "$store" import day.csv > /dev/null
      "$PROGRAM" --store "$store" snapshot "$name-$week"
    done
  done

  "$PROGRAM" --store nightly snapshot "sam-$week"
  "$PROGRAM" --store nightly snapshot "dim-$week"
done

for store in nightly weekdays; do
  "$PROGRAM" --store "$store" snapshots | grep -oE '^(lun|mar|mer|jeu|ven)-[0-9]+' > "$store.kept"
done

cmp nightly.kept weekdays.kept
[ "$(grep -cE -- '-1[12]$' nightly.kept)" = 10 ]
"$PROGRAM" --store nightly snapshots | grep -qx 'given up: sam-1'

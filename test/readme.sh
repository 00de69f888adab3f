#!/bin/sh
# Runs the session that README.md shows, and checks that it prints the same, apart from the times.
set -eu

shots() { "$PROGRAM" "$@"; }
without_times() { sed -E 's/[0-9]{4}-[0-9]{2}-[0-9]{2} [0-9]{2}:[0-9]{2}/TIME/' "$1"; }

sed -n '/^```console$/,/^```$/ { /^```/!p; }' "$(dirname "$0")/../README.md" > shown
sed -n 's/^\$ //p' shown > commands
[ -s commands ]

while IFS= read -r command; do
  printf '$ %s\n' "$command"
  eval "$command" < /dev/null
done < commands > printed

without_times shown > expected
without_times printed | diff expected -

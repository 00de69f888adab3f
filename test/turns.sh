#!/bin/sh
# Edits and lists 20,000 shots in the built program, among loops of listings, of edits, and of both.
set -eu

{ echo shot,status; seq -f 'SH%g,layout' 20000; } > shots.csv
"$PROGRAM" init
"$PROGRAM" import shots.csv

# Each loop goes on until it's told to stop, or for a minute. It leaves a file if a command fails.
start_loops() {
  for number in 1 2 3 4 5 6 7 8; do
    timeout 60 sh -c "n=0; until [ -e stop ]; do n=\$((n + 1)); $1 > /dev/null || touch failed; done" &
  done
  sleep 1
}

stop_loops() { touch stop; wait; rm stop; }
trap stop_loops EXIT

# These take under 0.1 s. The limit allows for the other scripts, which run at the same time.
promptly() { timeout 10 "$PROGRAM" "$@" > /dev/null || { echo "$*: exit code $?"; exit 1; }; }

start_loops '"$PROGRAM" list'
for status in 1 2 3 4 5; do promptly set SH1 --status "$status"; done
promptly remove SH2 --dry-run
promptly snapshot lun
promptly shrink 8
stop_loops

start_loops '"$PROGRAM" set "SH$$" --frames $n'
for try in 1 2 3 4 5; do promptly list; done
start_loops '"$PROGRAM" list'
for status in 1 2 3; do
  promptly set SH1 --status "$status"
  promptly list
done
stop_loops

[ ! -e failed ]

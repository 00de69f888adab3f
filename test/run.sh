#!/bin/sh
# Tests the output and exit codes of the built program, $PROGRAM. It runs in an empty folder.
set -eu

# Runs a command, saves what it prints in the files out and err, and checks its exit code.
expect_exit() {
  expected_code=$1
  shift
  code=0
  "$@" > out 2> err || code=$?
  if [ "$code" != "$expected_code" ]; then
    echo "$*: expected exit code $expected_code, but got $code: $(cat err)"
    exit 1
  fi
}

expect_text() {
  grep -qF -- "$2" "$1" || { echo "expected '$2' in $1, but got: $(cat "$1")"; exit 1; }
}

expect_exit 1 "$PROGRAM" list
expect_text err 'no store here'

expect_exit 0 "$PROGRAM" init --side-pages 1
expect_exit 0 "$PROGRAM" set SH010 --status layout --artist Chloé
expect_exit 0 "$PROGRAM" list
expect_text out 'SH010  layout  Chloé'

cp out reviewed
expect_exit 0 "$PROGRAM" snapshot first --protect
expect_exit 0 "$PROGRAM" set SH010 --status anim
expect_exit 0 "$PROGRAM" snapshot second --protect
expect_exit 4 "$PROGRAM" set SH010 --status approved
expect_exit 0 "$PROGRAM" unprotect second
expect_exit 0 "$PROGRAM" set SH010 --status approved
expect_text out 'gave up second'
expect_exit 0 "$PROGRAM" list --at first
cmp reviewed out

printf 'junk' | dd of=shots.store/side bs=1 seek=20 conv=notrunc 2> /dev/null
expect_exit 3 "$PROGRAM" list --at first
expect_text err 'slot 0 of the side file is damaged'

expect_exit 0 "$PROGRAM" --help
expect_text out usage

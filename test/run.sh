#!/bin/sh
# Tests the output and exit codes of the built program, $PROGRAM. It runs in an empty folder.
set -eu

# Runs a command, saves what it prints in the files out and err, and checks its exit code.
expect_exit() {
  expected_code=$1
  shift
  code=0
  "$@" > out 2> err || code=$?
  if [ "$code" != "$expected_code" ]; then
    echo "$*: expected exit code $expected_code, but got $code: $(cat err)"
    exit 1
  fi
}

expect_text() {
  grep -qF -- "$2" "$1" || { echo "expected '$2' in $1, but got: $(cat "$1")"; exit 1; }
}

mkdir text
printf 'ab' > text/notes
printf 'A 0 0 left-index home\nB 1 0 left-index\n' > board
printf 'layer base\na b\n' > tiny.keymap

# A link would count text twice or loop forever, and a pipe would never end.
ln -s notes text/again
ln -s . text/loop
mkfifo text/pipe
expect_exit 0 "$PROGRAM" text board tiny.keymap
expect_text out 'files read  1'
expect_text out 'tiny    7.0 #1  2.0 #1'
for name in again loop pipe; do expect_text err "skipped $name: it's a link or a special file"; done

expect_exit 3 sh -c '"$PROGRAM" text board tiny.keymap > /dev/full'

expect_exit 2 "$PROGRAM" missing board tiny.keymap
expect_text err 'no such file or folder'

expect_exit 0 "$PROGRAM" --help
expect_text out usage

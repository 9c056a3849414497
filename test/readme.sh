#!/bin/sh
# The command in README.md prints what README.md shows, and its sample board and keymap are valid.
set -eu
top=$(dirname "$0")/..

# Prints README.md's indented lines, from the first that starts with $1 up to the next prose.
block() {
  awk -v start="    $1" '
    index($0, start) == 1 && !done { is_inside = 1 }
    is_inside && /^[^ ]/ { is_inside = 0; done = 1 }
    is_inside { print substr($0, 5) }
  ' "$top/README.md"
}

mkdir tmp
cp "$PROGRAM" tmp/effort
cp -R "$top/examples" examples

block 'tmp/effort' > command
block 'Text' > expected
grep -q '^Ranking' expected
sh command > report
head -n "$(wc -l < expected)" report | diff expected -

block 'R  1  0' > board
block 'layer base' > keymap
"$PROGRAM" examples/text board keymap > report

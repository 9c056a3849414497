#!/bin/sh
# A last layer that repeats the example QWERTY's first one changes nothing in a report.
set -eu
examples=$(dirname "$0")/../examples

mkdir plain one whole short long
cp "$examples/qwerty.keymap" plain/qwerty.keymap
{ sed 's/ space / space[nav] /' plain/qwerty.keymap; echo 'layer nav'; } > start
{ cat start; yes __ | head -n 13; echo a; yes __ | head -n 28; } > one/qwerty.keymap
{ cat start; sed -n '/^layer base/,/^$/p' plain/qwerty.keymap | sed 1d; } > whole/qwerty.keymap

printf '(a)' > short/line
yes 'if (a[i] >= MAX_SIZE) { return f(a) + "1x2"; }' | head -n 100000 > long/code

for text in short long; do
  "$PROGRAM" $text "$examples/split42.board" plain/qwerty.keymap > $text.expected
  for layout in one whole; do
    timeout 60 "$PROGRAM" $text "$examples/split42.board" $layout/qwerty.keymap > report
    diff $text.expected report
  done
done

grep -q 'qwerty  10.0 #1' short.expected

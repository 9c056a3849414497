#!/bin/sh
# Runs the example layouts on several megabytes, including one very long line, and checks the
# printed totals against each other and against the text.
set -eu
. "$(dirname "$0")/figures.sh"
examples=$(dirname "$0")/../examples

mkdir text
awk 'BEGIN { for (code = 32; code < 127; code++) printf "%c", code; print "\t" }' > text/ascii
yes 'if (MAX_SIZE >= 10) { return "The quick brown fox"; }' | head -n 40000 > text/code
tr -d '\n' < text/code > text/minified
typable=$(cat text/* | wc -c)
printf 'ééé' > text/accents

"$PROGRAM" text "$examples/split42.board" "$examples"/*.keymap > report

check_figures 9 '
  $1 == "ranked" { check("ranked characters", $2, typable + 0) }
  /^Characters that/ { check("missing characters", $NF, $3 == "french" ? 0 : 3) }
  $1 ~ /^(left|right)-/ { for (column = 2; column <= 8; column += 2) sum[column] += $column }
  $1 == "total" { for (column = 2; column <= 8; column += 2) check("presses", $column, sum[column]) }
' typable="$typable"

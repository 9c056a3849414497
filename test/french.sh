#!/bin/sh
# Types 5 MB of French on the example with dead keys and one-shot keys.
set -eu
. "$(dirname "$0")/figures.sh"
examples=$(dirname "$0")/../examples

# This line has 66 characters with its enter, and 10 of them take a dead key.
mkdir text
yes "À Noël, l'élève reçut 12 gâteaux (30 €) : « Où êtes-vous ? » ÉTÉ." | head -n 64000 > text/lines

timeout 60 "$PROGRAM" text "$examples/split42.board" "$examples/french.keymap" > report

check_figures 3 '
  $1 == "ranked" { check("ranked characters", $2, 66 * 64000) }
  section == "Layers" && $1 == "french" {
    check("dead keys", $6, 10 * 64000)
    extra_presses = $2 + $3 + $5 + $6
  }
  $1 ~ /^(left|right)-/ { presses += $2 }
  END { check("presses", presses, 66 * 64000 + extra_presses) }
'

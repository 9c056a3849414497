#!/bin/sh
# Types 4.5 MB on the example QWERTY, with combos in place of its layer keys, shift keys and enter.
set -eu
. "$(dirname "$0")/figures.sh"
examples=$(dirname "$0")/../examples

cat > held.keymap <<END
layer base
  tab q w e r t    y u i o p --
  --  a s d f g    h j k l ; '
  --  z x c v b    n m , . / --
       -- -- --    -- space --
  combo L1 L2 [numbers]
  combo L2 L3 [symbols]
  combo D F [shift]
  combo J K enter[shift]
END
sed -n '/^layer numbers/,$p' "$examples/qwerty.keymap" >> held.keymap

# Each line holds shift for one stroke, numbers for three and symbols for two, and then taps enter.
mkdir text
yes 'A 1 2 ()' | head -n 500000 > text/lines

timeout 60 "$PROGRAM" text "$examples/split42.board" held.keymap > report

check_figures 7 '
  $1 == "ranked" { check("ranked characters", $2, 9 * lines) }
  section == "Layers" && $1 == "held" {
    check("layer switches", $2, 2 * lines)
    check("shifts", $3, 1 * lines)
    check("holds", $4, 6 * lines)
    check("combos", $5, 4 * lines)
  }
  $1 == "left-thumb" { check("left thumb presses", $2, 4 * lines) }
  $1 == "total" { check("presses", $2, 16 * lines) }
' lines=500000

#!/bin/sh
# Eight layers that type nothing, on eight fingers, change nothing in a report, and add no time.
set -eu
board=$(dirname "$0")/../examples/split42.board

mkdir plain layered pairs long
cat > layered/eight.keymap <<END
layer base
  tab     q     w     e     r     t    y  u     i     o     p     --
  --      a[m1] s[m2] d[m3] f[m4] g    h  j[m5] k[m6] l[m7] ;[m8] '
  [shift] z     x     c     v     b    n  m     ,     .     /     [shift]
                      -- -- --         enter space --
END
sed 's/\[m.\]//g' layered/eight.keymap > plain/eight.keymap
for layer in 1 2 3 4 5 6 7 8; do
  echo "layer m$layer"
  yes __ | head -n 42
done >> layered/eight.keymap

# Every pair of letters, from aa to zz.
awk 'BEGIN {
  for (one = 97; one <= 122; one++)
    for (other = 97; other <= 122; other++) printf "%c%c%s", one, other, other < 122 ? " " : "\n"
}' > pairs/letters

cat > expected <<END
Text
  files read      1
  characters  2,028
  ranked      2,028  every layout can type these
  left out        0

Ranking (#1 is the least)
  layout      effort      travel  same-finger repeats  stretches
  eight   4,493.9 #1  2,135.9 #1                82 #1      42 #1
  effort = travel in key widths + 3 a repeat + 2 a stretch + 1 a press + 0.25 a hold

Layers and combos
  layout  layer switches  shifts  holds  combos
  eight                0       0      0       0

Presses by finger
  finger               eight
  left-pinky      156   7.7%
  left-ring       156   7.7%
  left-middle     156   7.7%
  left-index      312  15.4%
  left-thumb        0   0.0%
  right-thumb     676  33.3%
  right-index     312  15.4%
  right-middle    104   5.1%
  right-ring      104   5.1%
  right-pinky      52   2.6%
  total         2,028 100.0%

Worst sequences on eight
  travel         |  same-finger repeats  |  stretches
  55.2  z enter  |  1  a q               |  1  b c
  39.1  b space  |  1  a z               |  1  b d
  39.1  n space  |  1  b f               |  1  b e
  37.6  space b  |  1  b g               |  1  c b
  37.6  space n  |  1  b r               |  1  c g

Characters that eight can't type: 0
END

"$PROGRAM" pairs "$board" layered/eight.keymap > report
diff expected report

# These 10 MB take about a second without the layers.
yes "$(cat pairs/letters)" | head -c 10000000 > long/letters
"$PROGRAM" long "$board" plain/eight.keymap > expected
timeout 20 "$PROGRAM" long "$board" layered/eight.keymap > report || {
  echo "the layers made it slow, or it failed"
  exit 1
}
diff expected report

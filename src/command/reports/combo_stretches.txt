Text
  files read  1
  characters  4
  ranked      4  every layout can type these
  left out    0

Ranking (#1 is the least)
  layout   effort  travel  same-finger repeats  stretches
  wide    10.5 #1  2.0 #1                 0 #1       1 #1
  effort = travel in key widths + 3 a repeat + 2 a stretch + 1 a press + 0.25 a hold

Layers and combos
  layout  layer switches  shifts  holds  combos
  wide                 1       0      2       1

Presses by finger
  finger            wide
  left-pinky    0   0.0%
  left-ring     0   0.0%
  left-middle   1  16.7%
  left-index    1  16.7%
  left-thumb    0   0.0%
  right-thumb   0   0.0%
  right-index   2  33.3%
  right-middle  2  33.3%
  right-ring    0   0.0%
  right-pinky   0   0.0%
  total         6 100.0%

Worst sequences on wide
  travel    |  same-finger repeats  |  stretches
  1.0  2 b  |  none                 |  1  a 1
  1.0  a 1  |                       |

Characters that wide can't type: 0

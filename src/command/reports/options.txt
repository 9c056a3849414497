Text
  files read  1
  characters  5
  ranked      5  every layout can type these
  left out    0

Ranking (#1 is the least)
  layout   effort  travel  same-finger repeats  stretches
  plain   25.5 #1  4.0 #2                 3 #2       1 #2
  combo   28.0 #2  0.0 #1                 0 #1       0 #1
  effort = travel in key widths + 0.5 a repeat + 0 a stretch + 4 a press + 0.25 a hold

Layers and combos
  layout  layer switches  shifts  holds  combos
  plain                0       0      0       0
  combo                0       0      0       2

Presses by finger
  finger           plain     combo
  left-pinky    0   0.0%  0   0.0%
  left-ring     0   0.0%  0   0.0%
  left-middle   1  20.0%  3  42.9%
  left-index    4  80.0%  2  28.6%
  left-thumb    0   0.0%  0   0.0%
  right-thumb   0   0.0%  0   0.0%
  right-index   0   0.0%  2  28.6%
  right-middle  0   0.0%  0   0.0%
  right-ring    0   0.0%  0   0.0%
  right-pinky   0   0.0%  0   0.0%
  total         5 100.0%  7 100.0%

Worst sequences on plain
  travel    |  same-finger repeats  |  stretches
  2.0  f g  |  2  f g               |  1  g d

Worst sequences on combo
  travel  |  same-finger repeats  |  stretches
  none    |  none                 |  none

Characters that plain can't type: 0
Characters that combo can't type: 0

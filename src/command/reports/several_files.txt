Text
  files read  2
  characters  5
  ranked      5  every layout can type these
  left out    0

Ranking (#1 is the least)
  layout  effort  travel  same-finger repeats  stretches
  one     9.0 #1  4.0 #1                 0 #1       0 #1
  effort = travel in key widths + 3 a repeat + 2 a stretch + 1 a press + 0.25 a hold

Layers and combos
  layout  layer switches  shifts  holds  combos
  one                  0       0      0       0

Presses by finger
  finger             one
  left-pinky    0   0.0%
  left-ring     0   0.0%
  left-middle   1  20.0%
  left-index    3  60.0%
  left-thumb    0   0.0%
  right-thumb   1  20.0%
  right-index   0   0.0%
  right-middle  0   0.0%
  right-ring    0   0.0%
  right-pinky   0   0.0%
  total         5 100.0%

Worst sequences on one
  travel  |  same-finger repeats  |  stretches
  none    |  none                 |  none

Characters that one can't type: 0

Text
  files read  1
  characters  4
  ranked      4  every layout can type these
  left out    0

Ranking (#1 is the least)
  layout   effort  travel  same-finger repeats  stretches
  stack   11.0 #1  2.0 #1                 0 #1       0 #1
  effort = travel in key widths + 3 a repeat + 2 a stretch + 1 a press + 0.25 a hold

Layers and combos
  layout  layer switches  shifts  holds  combos
  stack                3       1      0       1

Presses by finger
  finger           stack
  left-pinky    0   0.0%
  left-ring     0   0.0%
  left-middle   1  11.1%
  left-index    2  22.2%
  left-thumb    2  22.2%
  right-thumb   1  11.1%
  right-index   3  33.3%
  right-middle  0   0.0%
  right-ring    0   0.0%
  right-pinky   0   0.0%
  total         9 100.0%

Worst sequences on stack
  travel    |  same-finger repeats  |  stretches
  1.0  j +  |  none                 |  none

Characters that stack can't type: 0

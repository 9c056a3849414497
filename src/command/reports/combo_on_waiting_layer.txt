Text
  files read  1
  characters  3
  ranked      2  every layout can type these
  left out    1

Ranking (#1 is the least)
  layout  effort  travel  same-finger repeats  stretches
  waits   3.0 #1  0.0 #1                 0 #1       0 #1
  effort = travel in key widths + 3 a repeat + 2 a stretch + 1 a press + 0.25 a hold

Layers and combos
  layout  layer switches  shifts  holds  combos
  waits                1       0      0       0

Presses by finger
  finger           waits
  left-pinky    0   0.0%
  left-ring     0   0.0%
  left-middle   0   0.0%
  left-index    0   0.0%
  left-thumb    1  33.3%
  right-thumb   0   0.0%
  right-index   2  66.7%
  right-middle  0   0.0%
  right-ring    0   0.0%
  right-pinky   0   0.0%
  total         3 100.0%

Worst sequences on waits
  travel  |  same-finger repeats  |  stretches
  none    |  none                 |  none

Characters that waits can't type: 1
  x (1)

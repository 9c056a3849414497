Text
  files read  1
  characters  5
  ranked      5  every layout can type these
  left out    0

Ranking (#1 is the least)
  layout  effort  travel  same-finger repeats  stretches
  both    8.5 #1  0.0 #1                 0 #1       0 #1
  effort = travel in key widths + 3 a repeat + 2 a stretch + 1 a press + 0.25 a hold

Layers and combos
  layout  layer switches  shifts  holds  combos
  both                 0       1      2       2

Presses by finger
  finger            both
  left-pinky    0   0.0%
  left-ring     0   0.0%
  left-middle   2  25.0%
  left-index    1  12.5%
  left-thumb    0   0.0%
  right-thumb   1  12.5%
  right-index   2  25.0%
  right-middle  2  25.0%
  right-ring    0   0.0%
  right-pinky   0   0.0%
  total         8 100.0%

Worst sequences on both
  travel  |  same-finger repeats  |  stretches
  none    |  none                 |  none

Characters that both can't type: 0

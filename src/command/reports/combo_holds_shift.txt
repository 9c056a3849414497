Text
  files read  1
  characters  4
  ranked      4  every layout can type these
  left out    0

Ranking (#1 is the least)
  layout  effort  travel  same-finger repeats  stretches
  caps    6.8 #1  0.0 #1                 0 #1       0 #1
  effort = travel in key widths + 3 a repeat + 2 a stretch + 1 a press + 0.25 a hold

Layers and combos
  layout  layer switches  shifts  holds  combos
  caps                 0       1      3       1

Presses by finger
  finger            caps
  left-pinky    0   0.0%
  left-ring     0   0.0%
  left-middle   1  16.7%
  left-index    1  16.7%
  left-thumb    0   0.0%
  right-thumb   1  16.7%
  right-index   2  33.3%
  right-middle  1  16.7%
  right-ring    0   0.0%
  right-pinky   0   0.0%
  total         6 100.0%

Worst sequences on caps
  travel  |  same-finger repeats  |  stretches
  none    |  none                 |  none

Characters that caps can't type: 0

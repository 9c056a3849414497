Text
  files read  1
  characters  2
  ranked      2  every layout can type these
  left out    0

Ranking (#1 is the least)
  layout   effort  travel  same-finger repeats  stretches
  tapped  10.0 #1  2.0 #1                 1 #1       1 #1
  effort = travel in key widths + 3 a repeat + 2 a stretch + 1 a press + 0.25 a hold

Layers and combos
  layout  layer switches  shifts  holds  combos
  tapped               0       1      0       0

Presses by finger
  finger          tapped
  left-pinky    0   0.0%
  left-ring     0   0.0%
  left-middle   1  33.3%
  left-index    2  66.7%
  left-thumb    0   0.0%
  right-thumb   0   0.0%
  right-index   0   0.0%
  right-middle  0   0.0%
  right-ring    0   0.0%
  right-pinky   0   0.0%
  total         3 100.0%

Worst sequences on tapped
  travel    |  same-finger repeats  |  stretches
  2.0  d F  |  1  d F               |  1  d F

Characters that tapped can't type: 0

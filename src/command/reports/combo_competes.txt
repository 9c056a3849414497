Text
  files read  1
  characters  2
  ranked      2  every layout can type these
  left out    0

Ranking (#1 is the least)
  layout  effort  travel  same-finger repeats  stretches
  choice  4.3 #1  0.0 #1                 0 #1       0 #1
  far     5.3 #2  2.0 #2                 0 #1       0 #1
  effort = travel in key widths + 3 a repeat + 2 a stretch + 1 a press + 0.25 a hold

Layers and combos
  layout  layer switches  shifts  holds  combos
  choice               1       0      1       1
  far                  1       0      1       0

Presses by finger
  finger          choice       far
  left-pinky    0   0.0%  0   0.0%
  left-ring     0   0.0%  0   0.0%
  left-middle   1  25.0%  0   0.0%
  left-index    1  25.0%  1  33.3%
  left-thumb    0   0.0%  0   0.0%
  right-thumb   0   0.0%  0   0.0%
  right-index   2  50.0%  2  66.7%
  right-middle  0   0.0%  0   0.0%
  right-ring    0   0.0%  0   0.0%
  right-pinky   0   0.0%  0   0.0%
  total         4 100.0%  3 100.0%

Worst sequences on choice
  travel  |  same-finger repeats  |  stretches
  none    |  none                 |  none

Worst sequences on far
  travel    |  same-finger repeats  |  stretches
  1.0  a 1  |  none                 |  none

Characters that choice can't type: 0
Characters that far can't type: 0

Text
  files read  1
  characters  5
  ranked      5  every layout can type these
  left out    0

Ranking (#1 is the least)
  layout  effort  travel  same-finger repeats  stretches
  both    7.3 #1  0.0 #1                 0 #1       0 #1
  held    7.3 #1  0.0 #1                 0 #1       0 #1
  tapped  9.0 #3  0.0 #1                 0 #1       0 #1
  effort = travel in key widths + 3 a repeat + 2 a stretch + 1 a press + 0.25 a hold

Layers and combos
  layout  layer switches  shifts  holds  combos
  both                 0       1      5       0
  held                 0       1      5       0
  tapped               0       4      0       0

Presses by finger
  finger            both      held    tapped
  left-pinky    0   0.0%  0   0.0%  0   0.0%
  left-ring     0   0.0%  0   0.0%  0   0.0%
  left-middle   2  33.3%  2  33.3%  2  22.2%
  left-index    1  16.7%  1  16.7%  1  11.1%
  left-thumb    1  16.7%  1  16.7%  4  44.4%
  right-thumb   1  16.7%  1  16.7%  1  11.1%
  right-index   1  16.7%  1  16.7%  1  11.1%
  right-middle  0   0.0%  0   0.0%  0   0.0%
  right-ring    0   0.0%  0   0.0%  0   0.0%
  right-pinky   0   0.0%  0   0.0%  0   0.0%
  total         6 100.0%  6 100.0%  9 100.0%

Worst sequences on both
  travel  |  same-finger repeats  |  stretches
  none    |  none                 |  none

Worst sequences on held
  travel  |  same-finger repeats  |  stretches
  none    |  none                 |  none

Worst sequences on tapped
  travel  |  same-finger repeats  |  stretches
  none    |  none                 |  none

Characters that both can't type: 0
Characters that held can't type: 0
Characters that tapped can't type: 0

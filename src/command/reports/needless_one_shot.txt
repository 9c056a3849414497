Text
  files read  1
  characters  2
  ranked      2  every layout can type these
  left out    0

Ranking (#1 is the least)
  layout  effort  travel  same-finger repeats  stretches
  copy    7.0 #1  2.0 #1                 1 #1       0 #1
  plain   7.0 #1  2.0 #1                 1 #1       0 #1
  effort = travel in key widths + 3 a repeat + 2 a stretch + 1 a press + 0.25 a hold

Layers and combos
  layout  layer switches  shifts  holds  combos
  copy                 0       0      0       0
  plain                0       0      0       0

Presses by finger
  finger            copy     plain
  left-pinky    0   0.0%  0   0.0%
  left-ring     0   0.0%  0   0.0%
  left-middle   0   0.0%  0   0.0%
  left-index    2 100.0%  2 100.0%
  left-thumb    0   0.0%  0   0.0%
  right-thumb   0   0.0%  0   0.0%
  right-index   0   0.0%  0   0.0%
  right-middle  0   0.0%  0   0.0%
  right-ring    0   0.0%  0   0.0%
  right-pinky   0   0.0%  0   0.0%
  total         2 100.0%  2 100.0%

Worst sequences on copy
  travel    |  same-finger repeats  |  stretches
  1.0  f g  |  1  f g               |  none

Worst sequences on plain
  travel    |  same-finger repeats  |  stretches
  1.0  f g  |  1  f g               |  none

Characters that copy can't type: 0
Characters that plain can't type: 0

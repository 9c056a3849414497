Text
  files read  1
  characters  4
  ranked      3  every layout can type these
  left out    1

Ranking (#1 is the least)
  layout  effort  travel  same-finger repeats  stretches
  sym     4.5 #1  0.0 #1                 0 #1       0 #1
  effort = travel in key widths + 3 a repeat + 2 a stretch + 1 a press + 0.25 a hold

Layers and combos
  layout  layer switches  shifts  holds  combos
  sym                  1       0      2       0

Presses by finger
  finger             sym
  left-pinky    0   0.0%
  left-ring     0   0.0%
  left-middle   1  25.0%
  left-index    2  50.0%
  left-thumb    0   0.0%
  right-thumb   0   0.0%
  right-index   1  25.0%
  right-middle  0   0.0%
  right-ring    0   0.0%
  right-pinky   0   0.0%
  total         4 100.0%

Worst sequences on sym
  travel  |  same-finger repeats  |  stretches
  none    |  none                 |  none

Characters that sym can't type: 1
  ) (1)

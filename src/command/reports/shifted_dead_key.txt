Text
  files read  1
  characters  5
  ranked      4  every layout can type these
  left out    1

Ranking (#1 is the least)
  layout   effort  travel  same-finger repeats  stretches
  accents  9.0 #1  0.0 #1                 0 #1       0 #1
  effort = travel in key widths + 3 a repeat + 2 a stretch + 1 a press + 0.25 a hold

Layers and combos
  layout   layer switches  shifts  holds  combos  dead keys
  accents               0       2      0       0          3

Presses by finger
  finger         accents
  left-pinky    0   0.0%
  left-ring     0   0.0%
  left-middle   0   0.0%
  left-index    2  22.2%
  left-thumb    2  22.2%
  right-thumb   2  22.2%
  right-index   3  33.3%
  right-middle  0   0.0%
  right-ring    0   0.0%
  right-pinky   0   0.0%
  total         9 100.0%

Worst sequences on accents
  travel  |  same-finger repeats  |  stretches
  none    |  none                 |  none

Characters that accents can't type: 1
  Ë U+00CB (1)

Text
  files read  1
  characters  4
  ranked      3  every layout can type these
  left out    1

Ranking (#1 is the least)
  layout  effort  travel  same-finger repeats  stretches
  tip     9.5 #1  1.0 #1                 1 #1       0 #1
  effort = travel in key widths + 3 a repeat + 2 a stretch + 1 a press + 0.25 a hold

Layers and combos
  layout  layer switches  shifts  holds  combos
  tip                  0       1      2       1

Presses by finger
  finger             tip
  left-pinky    0   0.0%
  left-ring     0   0.0%
  left-middle   0   0.0%
  left-index    3  60.0%
  left-thumb    1  20.0%
  right-thumb   0   0.0%
  right-index   1  20.0%
  right-middle  0   0.0%
  right-ring    0   0.0%
  right-pinky   0   0.0%
  total         5 100.0%

Worst sequences on tip
  travel    |  same-finger repeats  |  stretches
  0.5  X ;  |  1  f X               |  none
  0.5  f X  |                       |

Characters that tip can't type: 1
  < (1)

Text
  files read  1
  characters  6
  ranked      6  every layout can type these
  left out    0

Ranking (#1 is the least)
  layout  effort  travel  same-finger repeats  stretches
  mixed   9.0 #1  2.0 #1                 0 #1       0 #1
  effort = travel in key widths + 3 a repeat + 2 a stretch + 1 a press + 0.25 a hold

Layers and combos
  layout  layer switches  shifts  holds  combos  dead keys
  mixed                0       0      0       0          1

Presses by finger
  finger           mixed
  left-pinky    0   0.0%
  left-ring     0   0.0%
  left-middle   0   0.0%
  left-index    5  71.4%
  left-thumb    0   0.0%
  right-thumb   1  14.3%
  right-index   1  14.3%
  right-middle  0   0.0%
  right-ring    0   0.0%
  right-pinky   0   0.0%
  total         7 100.0%

Worst sequences on mixed
  travel        |  same-finger repeats  |  stretches
  1.0  é space  |  none                 |  none

Characters that mixed can't type: 0

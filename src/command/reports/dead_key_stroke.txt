Text
  files read  1
  characters  3
  ranked      3  every layout can type these
  left out    0

Ranking (#1 is the least)
  layout   effort  travel  same-finger repeats  stretches
  direct   8.3 #1  2.0 #1                 0 #1       1 #1
  dead    21.3 #2  4.0 #2                 3 #2       1 #1
  effort = travel in key widths + 3 a repeat + 2 a stretch + 1 a press + 0.25 a hold

Layers and combos
  layout  layer switches  shifts  holds  combos  dead keys
  direct               0       1      1       0          0
  dead                 0       1      1       0          2

Presses by finger
  finger          direct      dead
  left-pinky    0   0.0%  0   0.0%
  left-ring     0   0.0%  0   0.0%
  left-middle   1  25.0%  1  16.7%
  left-index    2  50.0%  4  66.7%
  left-thumb    1  25.0%  1  16.7%
  right-thumb   0   0.0%  0   0.0%
  right-index   0   0.0%  0   0.0%
  right-middle  0   0.0%  0   0.0%
  right-ring    0   0.0%  0   0.0%
  right-pinky   0   0.0%  0   0.0%
  total         4 100.0%  6 100.0%

Worst sequences on direct
  travel    |  same-finger repeats  |  stretches
  1.0  d é  |  none                 |  1  d é

Worst sequences on dead
  travel    |  same-finger repeats  |  stretches
  2.0  d é  |  2  é É               |  1  d é
  2.0  é É  |  1  d é               |

Characters that direct can't type: 0
Characters that dead can't type: 0

Text
  files read  1
  characters  5
  ranked      3  every layout can type these
  left out    2

Ranking (#1 is the least)
  layout           effort  travel  same-finger repeats  stretches
  new/mine.keymap  7.0 #1  4.0 #1                 0 #1       0 #1
  old/mine.keymap  7.0 #1  4.0 #1                 0 #1       0 #1
  effort = travel in key widths + 3 a repeat + 2 a stretch + 1 a press + 0.25 a hold

Layers and combos
  layout           layer switches  shifts  holds  combos
  new/mine.keymap               0       0      0       0
  old/mine.keymap               0       0      0       0

Presses by finger
  finger        new/mine.keymap  old/mine.keymap
  left-pinky           0   0.0%         0   0.0%
  left-ring            0   0.0%         0   0.0%
  left-middle          0   0.0%         0   0.0%
  left-index           3 100.0%         3 100.0%
  left-thumb           0   0.0%         0   0.0%
  right-thumb          0   0.0%         0   0.0%
  right-index          0   0.0%         0   0.0%
  right-middle         0   0.0%         0   0.0%
  right-ring           0   0.0%         0   0.0%
  right-pinky          0   0.0%         0   0.0%
  total                3 100.0%         3 100.0%

Worst sequences on new/mine.keymap
  travel  |  same-finger repeats  |  stretches
  none    |  none                 |  none

Worst sequences on old/mine.keymap
  travel  |  same-finger repeats  |  stretches
  none    |  none                 |  none

Characters that new/mine.keymap can't type: 1
  j (1)
Characters that old/mine.keymap can't type: 1
  x (1)

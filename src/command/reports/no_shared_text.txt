Text
  files read  1
  characters  9
  ranked      0  every layout can type these
  left out    9

Characters that left can't type: 7
  tab (1)  enter (1)     space (1)  ? (1)  j (1)
  x (1)    ’ U+2019 (1)
Characters that right can't type: 7
  d (2)         tab (1)  enter (1)  ? (1)  x (1)
  ’ U+2019 (1)

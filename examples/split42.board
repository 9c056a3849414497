// A split board with 42 keys in staggered columns. Keys are named after their QWERTY caps.
// NAME X Y FINGER, in key widths, and then home if the finger rests there.

Tab    0    0.375  left-pinky
Q      1    0.375  left-pinky
W      2    0.125  left-ring
E      3    0      left-middle
R      4    0.125  left-index
T      5    0.25   left-index
Y      9    0.25   right-index
U      10   0.125  right-index
I      11   0      right-middle
O      12   0.125  right-ring
P      13   0.375  right-pinky
Bksp   14   0.375  right-pinky

Ctrl   0    1.375  left-pinky
A      1    1.375  left-pinky   home
S      2    1.125  left-ring    home
D      3    1      left-middle  home
F      4    1.125  left-index   home
G      5    1.25   left-index
H      9    1.25   right-index
J      10   1.125  right-index  home
K      11   1      right-middle home
L      12   1.125  right-ring   home
;      13   1.375  right-pinky  home
'      14   1.375  right-pinky

LShift 0    2.375  left-pinky
Z      1    2.375  left-pinky
X      2    2.125  left-ring
C      3    2      left-middle
V      4    2.125  left-index
B      5    2.25   left-index
N      9    2.25   right-index
M      10   2.125  right-index
,      11   2      right-middle
.      12   2.125  right-ring
/      13   2.375  right-pinky
RShift 14   2.375  right-pinky

L1     3.5  3.25   left-thumb
L2     4.5  3.375  left-thumb   home
L3     5.6  3.6    left-thumb
R3     8.4  3.6    right-thumb
R2     9.5  3.375  right-thumb  home
R1     10.5 3.25   right-thumb

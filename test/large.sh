#!/bin/sh
# Checks every figure in the report on two million characters. The text repeats, so that the
# figures could be worked out by hand.
set -eu

#       R
#     D F G   J
#       L     T
cat > board <<END
R 1 0 left-index
D 0 1 left-middle home
F 1 1 left-index home
G 2 1 left-index
J 4 1 right-index home
L 1 2 left-thumb home
T 4 2 right-thumb home
END

# far and twin differ only in x, which leaves them one repeat apart and tied on everything else.
printf 'layer base\n x a b -- space [sym] enter\n layer sym\n -- -- -- -- ( __ __' > near
printf 'layer base\n a space x b -- -- enter\n combo D G (' > far
printf 'layer base\n a space -- b x -- enter\n combo D G (' > twin

mkdir text

# On far, each line is 5.414214 of travel, 1 repeat, 2 stretches and 8 presses. On near it's
# 7 presses, 1 layer switch and 2 holds.
yes 'ab ((' | head -n 250000 > text/lines

# On far, this is 599,999 repeats of 1.414214 each, and 2 to leave home and go back.
yes ab | head -n 300000 | tr -d '\n' > text/long

# This is 2 of travel on every layout, and a repeat on far.
printf 'ax' > text/short

yes 'é' | head -n 1500 | tr -d '\n' > text/accents

cat > expected <<END
Text
  files read          4
  characters  2,101,502
  ranked      2,100,002  every layout can type these
  left out        1,500

Ranking (#1 is the least)
  layout          effort          travel  same-finger repeats   stretches
  near    2,475,004.0 #1          2.0 #1                 0 #1        0 #1
  twin    8,352,083.5 #2  2,202,084.5 #2           849,999 #2  500,000 #2
  far     8,352,086.5 #3  2,202,084.5 #2           850,000 #3  500,000 #2
  effort = travel in key widths + 3 a repeat + 2 a stretch + 1 a press + 0.25 a hold

Layers and combos
  layout  layer switches  shifts    holds   combos
  near           250,000       0  500,000        0
  twin                 0       0        0  500,000
  far                  0       0        0  500,000

Presses by finger
  finger                    near              twin               far
  left-pinky            0   0.0%          0   0.0%          0   0.0%
  left-ring             0   0.0%          0   0.0%          0   0.0%
  left-middle     550,001  23.4%    750,000  28.8%    750,000  28.8%
  left-index      550,001  23.4%  1,600,001  61.5%  1,600,002  61.5%
  left-thumb      250,000  10.6%          0   0.0%          0   0.0%
  right-thumb     250,000  10.6%    250,000   9.6%    250,000   9.6%
  right-index     750,000  31.9%          1   0.0%          0   0.0%
  right-middle          0   0.0%          0   0.0%          0   0.0%
  right-ring            0   0.0%          0   0.0%          0   0.0%
  right-pinky           0   0.0%          0   0.0%          0   0.0%
  total         2,350,002 100.0%  2,600,002 100.0%  2,600,002 100.0%

Worst sequences on near
  travel    |  same-finger repeats  |  stretches
  1.0  a x  |  none                 |  none

Worst sequences on twin
  travel              |  same-finger repeats  |  stretches
  777,817.7  a b      |  550,000  a b         |  250,000  b space
  424,262.8  b a      |  299,999  b a         |  250,000  space (
  250,000.0  ( enter  |                       |
  250,000.0  b space  |                       |
  250,000.0  space (  |                       |

Worst sequences on far
  travel              |  same-finger repeats  |  stretches
  777,817.7  a b      |  550,000  a b         |  250,000  b space
  424,262.8  b a      |  299,999  b a         |  250,000  space (
  250,000.0  ( enter  |        1  a x         |
  250,000.0  b space  |                       |
  250,000.0  space (  |                       |

Characters that near can't type: 1,500
  é U+00E9 (1,500)
Characters that twin can't type: 1,500
  é U+00E9 (1,500)
Characters that far can't type: 1,500
  é U+00E9 (1,500)
END

"$PROGRAM" text board far near twin > report
diff expected report

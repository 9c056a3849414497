# Reviews
The four bugs below are fixed, and the owner has settled the questions. README.md has today's rules
and limits, which replace some of the answers given here.

## 2027-01-08, at 25fb7a5
I found two bugs, both with held combos. Each moves effort only a little, but can change a ranking.
Both examples use the default costs, a text with no line ending, and this board:

    A 0 0 left-pinky home
    S 1 0 left-ring home
    D 2 0 left-middle home
    F 3 0 left-index home
    J 6 0 right-index home
    K 7 0 right-middle home

### Bug 1: a layer that types nothing wins the ranking, if it repeats the held combos
The text is `1+1`. This is `plain`:

    layer base
      -- -- -- -- j k
      combo A S [num]
      combo D F [sym]
    layer num
      __ __ __ __ 1 __
    layer sym
      __ __ __ __ + __

`nav` is a copy with `k[nav]` in place of `k`, and this at its end:

    layer nav
      __ __ __ __ __ __
      combo A S [num]
      combo D F [sym]

- **Right answer:** both get effort 9.8, and share first place. The new layer types nothing, and only
  repeats the first layer's combos. By rule 9 in NOTES.md, a layer that the text has no use for never
  changes effort. The owner called the same outcome a fault in the ticket of 643c4ea.
- **The program:** `nav` gets 9.3 and #1, with 5 holds and 2 combos. `plain` gets 9.8 and #2, with 3
  and 3.

It shows on real text too. Take examples/qwerty.keymap with `combo D F [numbers]` and
`combo A S [symbols]` in place of its two layer keys, and add such a layer on L2. On src/, effort goes
from 611,224.2 to 611,194.0, and travel, repeats and stretches all change.

### Bug 2: a combo that's on two layers doesn't stay down from one to the other
The text is `BA`, on this keymap:

    layer base
      [one] [two] -- -- j k
    layer one
      __ __ __ __ a __
      combo D F [shift]
    layer two
      __ __ __ __ b __
      combo D F [shift]

- **Right answer:** effort 7.0, with 1 shift and 1 combo. NOTES.md says that the same keys and brackets
  on several layers are one combo, "which can stay down across them". So hold `two` and the combo, and
  tap J. Then press `one`, which the A needs, let go of `two`, and tap J. One of the combo's layers is
  on throughout. That's 6 presses and 4 holds.
- **The program:** 9.0, with 2 shifts and 2 combos. `AB` should be 7.0 too, and gets 7.3, with 5 holds.

### For the owner to decide
These follow README.md or NOTES.md, but could mislead a user or keep one waiting.
- **Should a layer that only repeats the first one be able to win?** NOTES.md makes it needed while
  another held layer covers the key. Give the example QWERTY `space[nav]`, and a last layer `nav` that
  repeats just `a`. On `(a)` it gets 8.2, against the original's 10.0. If `nav` repeats the whole first
  layer, travel on 208 KB of code falls by 1.8%. Yet README.md says without exception that "a layer
  that only repeats a key isn't" needed.
- **Should the ranking warn when little of the text is ranked?** One keymap that types only `e` has
  all the layouts ranked on 1 of the 12 characters in the line `hello World`. Only the counts show it.
- **Are mostly transparent layers fast enough?** The French example with six of them on its home row
  took 42 s and 500 MB on 4.6 MB of code, much as README.md warns.

### What else I tried, and found right
- A separate brute-force typist, on about 34,000 random boards, keymaps and costs, with held combos,
  one-shot keys and dead keys. Effort, travel, repeats and stretches all matched, and the printed
  presses added up. It judged need and staying down as the program does, so it couldn't show either bug.
- Folders with links, a pipe, an empty file, a file cut within a character, odd and non-UTF-8 names,
  and 300 levels. A folder that's empty, hidden or reached through a link.
- The same keymap twice, a keymap from a pipe, no-break spaces as keys, extreme options, and a full disk.
- A line of five million spaces, every Unicode character, and 600,000 accents on one letter: about a
  second or less each. Six opaque layers, with their held combos on every layer: under 8 s on 4.6 MB.

## 2027-01-08, at 297f2ea
A second look at the same code, so the two bugs above still stand. I found two more. Both are small,
and matter only between layouts that are close. The texts have no line ending.

### Bug 3: travel comes out low, which can reverse a ranking or break a tie
The text is `ab` 100,000 times, at the default costs, on this board:

    F 0    0 left-index  home
    R 0.25 1 left-index
    N 0.5  2 left-index
    J 6    0 right-index home
    U 6.25 1 right-index

Each keymap has one layer: `p` is `-- a -- -- b`, and `q` is `-- -- a b --`.

- **Right answer:** both travel 412,310.6, and share first place, by rule 6 in NOTES.md. N is exactly
  twice as far from home as R and U are, and `q` leaves home half as often. NOTES.md says that places
  go by exact amounts, and neither it nor README.md says that distances are rounded.
- **The program:** `p` gets 412,000.0 and #1, and `q` gets 412,200.0 and #2. Effort is split likewise.

It shows on real text too. Run src/ on the example board with `--stretch-cost 0`, and two copies of the
example QWERTY. With `h` and `q` swapped, travel is 303,056.9 and #2. With `o` and `y` swapped, it's
303,055.1 and #1. But the first travels less: about 303,122 against 303,133, measured with the board
and costs scaled up 70 times. Among all 325 swaps of two letters, 13 pairs were in the wrong order.

### Bug 4: a key stays down after the layer that it was reached through is let go
The text is `ABBBBBB`, at the default costs, on the board of bugs 1 and 2:

    layer base
      [one] [two] -- -- j k
    layer one
      __ __ __ [shift] a __
    layer two
      __ __ __ [shift] b __

- **Right answer:** effort 14.5, with 2 shifts and 14 holds. Shift goes down through `one` for the A,
  and NOTES.md says that such a key "is let go when that layer's key is". It makes an exception only
  for combos. So shift is pressed again through `two`. Keeping `one` down throughout would take 15.0.
- **The program:** 13.8, with 1 shift and 15 holds. It ranks ahead of a copy that has `one`'s shift on
  D, which gets 14.5, though the two should tie.

Settle this with bug 2. If keys too are meant to stay down across layers, then NOTES.md should say so,
and `AB` is wrong instead: it gets 6.3, where 6.0 would do.

### For the owner to decide
- **Should installed and generated files count as the user's own text?** A folder with two one-line
  notes and 208 KB in `node_modules` is ranked almost wholly on the latter. Nothing names the files that
  were read, or can leave one out. A report that's saved in the folder is counted in the next run.
- **Should a key for a combining accent be able to type accented letters?** The standard Vietnamese
  keyboard has such keys. With keys for `ê` and U+0301, and a file that holds just those two, the
  report says that the layout can't type `ế`. That follows from NFC, and drops it from every ranking.
- **Should the worst sequences show a repeat within a passage's first character?** On 1,000 lines of
  `à`, the French example has 1,000 same-finger repeats, and its worst are "none". NOTES.md leaves out
  the moves from and to home, but this one is from the dead key to the letter.
- **Are these fast enough?** Both are mostly transparent layers on the example QWERTY, with 4.6 MB of
  code. Four layers with a key on each hand take 36 s and 330 MB, where README.md's table has 4 s for
  four. Six layers that type nothing, but write their own key as `[nav]` and not `__`, take 15 s and
  220 MB, against 0.4 s.
- **Should a very large file be skipped?** One file takes 10 to 14 times its size in memory: 1.1 GB for
  104 MB of code, and 1.4 GB for a 100 MB CSV. README.md says only that one file is held at a time.

### What else I tried, and found right
- About 11,700 random keymaps of four to six layers, with combos, one-shot keys and dead keys, on lines
  of up to 700 characters. None panicked, and no ranked amount changed when the hands were mirrored and
  the keys and combos were reordered. About 35,000 damaged copies of those files gave no panic either.
- A file that's removed, replaced, cut short, added to, or swapped for a pipe or link during a run.
  Each was read as it then stood, or stopped the run with its name.
- 150,000 files in 3,000 folders, with 64 file descriptors: 2 s. Names that differ only in bytes that
  aren't UTF-8. Wrong and swapped arguments, odd spellings of costs, and a closed standard output.
- Thin, wide and zero-width spaces as keys. Four dead keys with 52 pairs each, and ten layers that each
  offer one-shot keys for all ten. No pair of keys on the example board is a stretch only by rounding.

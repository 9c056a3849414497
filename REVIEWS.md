# Reviews

## 2027-01-08, at 25fb7a5
I found two bugs, both with held combos. Each moves effort only a little, but can change a ranking.
Both examples use the default costs, a text with no line ending, and this board:

    A 0 0 left-pinky home
    S 1 0 left-ring home
    D 2 0 left-middle home
    F 3 0 left-index home
    J 6 0 right-index home
    K 7 0 right-middle home

### Bug 1: a layer that types nothing wins the ranking, if it repeats the held combos
The text is `1+1`. This is `plain`:

    layer base
      -- -- -- -- j k
      combo A S [num]
      combo D F [sym]
    layer num
      __ __ __ __ 1 __
    layer sym
      __ __ __ __ + __

`nav` is a copy with `k[nav]` in place of `k`, and this at its end:

    layer nav
      __ __ __ __ __ __
      combo A S [num]
      combo D F [sym]

- **Right answer:** both get effort 9.8, and share first place. The new layer types nothing, and only
  repeats the first layer's combos. By rule 9 in NOTES.md, a layer that the text has no use for never
  changes effort. The owner called the same outcome a fault in the ticket of 643c4ea.
- **The program:** `nav` gets 9.3 and #1, with 5 holds and 2 combos. `plain` gets 9.8 and #2, with 3
  and 3.

It shows on real text too. Take examples/qwerty.keymap with `combo D F [numbers]` and
`combo A S [symbols]` in place of its two layer keys, and add such a layer on L2. On src/, effort goes
from 611,224.2 to 611,194.0, and travel, repeats and stretches all change.

### Bug 2: a combo that's on two layers doesn't stay down from one to the other
The text is `BA`, on this keymap:

    layer base
      [one] [two] -- -- j k
    layer one
      __ __ __ __ a __
      combo D F [shift]
    layer two
      __ __ __ __ b __
      combo D F [shift]

- **Right answer:** effort 7.0, with 1 shift and 1 combo. NOTES.md says that the same keys and brackets
  on several layers are one combo, "which can stay down across them". So hold `two` and the combo, and
  tap J. Then press `one`, which the A needs, let go of `two`, and tap J. One of the combo's layers is
  on throughout. That's 6 presses and 4 holds.
- **The program:** 9.0, with 2 shifts and 2 combos. `AB` should be 7.0 too, and gets 7.3, with 5 holds.

### For the owner to decide
These follow README.md or NOTES.md, but could mislead a user or keep one waiting.
- **Should a layer that only repeats the first one be able to win?** NOTES.md makes it needed while
  another held layer covers the key. Give the example QWERTY `space[nav]`, and a last layer `nav` that
  repeats just `a`. On `(a)` it gets 8.2, against the original's 10.0. If `nav` repeats the whole first
  layer, travel on 208 KB of code falls by 1.8%. Yet README.md says without exception that "a layer
  that only repeats a key isn't" needed.
- **Should the ranking warn when little of the text is ranked?** One keymap that types only `e` has
  all the layouts ranked on 1 of the 12 characters in the line `hello World`. Only the counts show it.
- **Are mostly transparent layers fast enough?** The French example with six of them on its home row
  took 42 s and 500 MB on 4.6 MB of code, much as README.md warns.

### What else I tried, and found right
- A separate brute-force typist, on about 34,000 random boards, keymaps and costs, with held combos,
  one-shot keys and dead keys. Effort, travel, repeats and stretches all matched, and the printed
  presses added up. It judged need and staying down as the program does, so it couldn't show either bug.
- Folders with links, a pipe, an empty file, a file cut within a character, odd and non-UTF-8 names,
  and 300 levels. A folder that's empty, hidden or reached through a link.
- The same keymap twice, a keymap from a pipe, no-break spaces as keys, extreme options, and a full disk.
- A line of five million spaces, every Unicode character, and 600,000 accents on one letter: about a
  second or less each. Six opaque layers, with their held combos on every layer: under 8 s on 4.6 MB.

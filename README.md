# Keyboard layout effort report

`effort` types a folder of your own writing and code on several keyboard layouts, each line in the
cheapest way. It ranks the layouts by travel, same-finger repeats and stretches, and shows each
one's finger load, layer switches, worst character pairs and the characters that it can't type.

    stet build -o tmp/effort
    tmp/effort src examples/split42.board examples/*.keymap

The arguments are `FOLDER BOARD KEYMAP...`, and `--top N` sets how many of the worst pairs are shown.
Hidden files, links and files that aren't UTF-8 text are skipped, and named on standard error.

It exits with 1 if there's no text that every layout can type, 2 if an input is wrong or can't be
read, and 3 if the report can't be written. A closed pipe ends it quietly, with 141.

## The board
Each line is a key: a name, the x and y of its center in key widths, and its finger. Every finger
that's used needs one `home` key. In boards and keymaps, a word that starts with `//` begins a
comment.

    R  1  0  left-index
    D  0  1  left-middle  home
    F  1  1  left-index   home
    J  4  1  right-index  home
    T  2  2  left-thumb   home  // left- or right-, and pinky, ring, middle, index or thumb

## A keymap
Each layer has one word for each key, in the board's order, on as many lines as you like.

    layer base
      r  d  f[shift]  ,  space[symbols]
      combo D F enter   // these two keys together, on this layer
    layer symbols
      (  )  __  --  __
    shifted , ;         // shift and comma give a semicolon

| Word | The key |
|-|-|
| one character, `space`, `tab` or `enter` | types that |
| `[symbols]` or `[shift]` | turns that on while it's held |
| `f[shift]` | types `f` when it's tapped, and is shift while it's held |
| `__` | does what it does on the active layers before this one |
| `--` | types nothing |

The first layer is always on. If several are on, the last in the file wins, and only its combos
work. A layer may hold the key to another. Shift works on every layer and combo, and gives capitals
and a US keyboard's symbols unless a `shifted` line says otherwise. There are no dead keys, one-shot
keys or locked layers.

## What's measured
A line starts and ends with the hands at home, and a finger goes home unless the next character
uses it. Effort is the sum of these:

| Measure | Meaning | Cost |
|-|-|-|
| travel | the key widths that fingers move, there and back | 1 |
| same-finger repeat | a finger is on different keys for two characters in a row | `--repeat-cost 3` |
| stretch | neighboring fingers press keys, together or in turn, at least a key width farther apart than their home keys | `--stretch-cost 2` |
| press | a key goes down: a layer key or shift counts, and a combo is two | `--press-cost 1` |
| hold | a layer key or shift is down while one character is typed | `--hold-cost 0.25` |

A layer switch is a press of a layer key. A layer key or shift goes down only for a character that
needs it. The character needs it unless the same key or combo, with just the other held keys, would
type that character too. So a key that leads to a needed one is needed, but a layer that only repeats
a key isn't, and nor is shift for a character that it leaves unchanged. A key can't go down early,
but once it's down it can stay down, so `1 1` can take one layer switch. If different keys type a
character, any of them may be used.

If several ways to type a line take the least effort, the one with the least travel is used, then
the one with the fewest repeats, and then the fewest stretches.

The three example layouts get through 4.7 MB of code in under a second. A layer that has only `__`
and `--`, and no combos, adds next to no time or memory. Other mostly transparent layers are slow if
many can be held at once, since every combination of them is tried. On that same 4.7 MB, the example
QWERTY was timed with more layers on its home row, each of which types one symbol:

| Layers added | Time | Memory |
|-|-|-|
| none | 0.4 s | under 15 MB |
| four | 5 s | 36 MB |
| six | 23 s | 200 MB |
| eight | 130 s | 1.9 GB |

One file is in memory at a time, and a very long line can add some 30 bytes a character for each
layout.

## What's proved, and what's tested
Most proofs begin with the characters that were read and each layout's ways of typing them. They end
with each layout's totals and the cells of the ranking table.

Proved:
- **Whole files.** A file that isn't skipped is read to its end, however large, if nothing changes it
  meanwhile. Finding and skipping files, and normalizing their text, are only tested.
- **Holding.** In every way of typing a character, a finger that holds a key neither taps nor holds
  another.
- **Needed keys.** In every move, each held key is one that was down already, or one that the
  character needs: no way that was found types it with the same taps and just the other held keys.
  That no other move is ruled out, and that just the new keys count as presses, is only tested.
- **What's ranked.** It's exactly the characters that every layout has a way to type, once each and
  in order. Those and the left-out characters are together all of the text.
- **Where it's cut.** A passage ends with its line, with its file or at a left-out character, and
  nowhere else. No pair of characters is made up, and none within a line is lost if every layout can
  type both.
- **Typed once.** Every layout types each passage once, from home to home, with one stroke for each
  character. Its presses are the ranked characters plus its layer switches, shifts and combos.
- **The cheapest way.** No other choice among the ways that were found, by moves that aren't ruled
  out, types the same passages with less effort, however long a line is, or ties and does better on
  travel, then repeats, then stretches. That takes the work in each single move as given.
- **Totals.** Each of a layout's figures is the sum over the moves that it made, and its pairs add up
  to the same. Each pair is charged for just its own moves. Per-finger presses add up to total
  presses.
- **Missing characters.** A layout's list has each character that it has no way to type, once and
  with its exact count, and nothing else.
- **Places.** Each cell of the ranking is made from that layout's own amount. Its place is one more
  than the number of layouts with a smaller exact amount, so ties share a place. Layouts come in
  order of effort.
- **Stretches.** The count tries each of the six pairs of neighboring fingers once, and no other
  pair. Whether a pair is stretched is only tested.

Only tested:
- Finding a layout's ways of typing, which keys can stay down, and the fingers, travel, repeats and
  stretches of one move. These are compared with a slow, separate typist on random keymaps, and on
  random boards with up to ten fingers. Where several ways tie on all four ranked amounts, each other
  count only has to lie within their range.
- That adding a layer which the text has no use for changes no ranked amount, on random keymaps.
- The memory that a long line takes, and that layers with only `__` and `--` don't slow the search.
- Reading the options, the board, the keymaps and the folder, and passing them on.
- Rounding, picking the worst pairs, laying out the ranking, and filling in the other tables. The
  printed totals, order and missing characters are compared with the slow typist's on random text.
  test/large.sh checks a whole report on two million characters against figures worked out by hand.

Checked at run time: no cost or total overflows, a passage has only characters that the layout can
type, some way to type it presses only needed keys, and the pieces that are searched fit together. A
failure would stop the program. The proofs are about runs that finish, and say nothing of time or
memory.

# Keyboard layout effort report

`effort` types a folder of your own writing and code on several keyboard layouts, each line in the
cheapest way. It ranks the layouts by travel, same-finger repeats and stretches, and shows each
one's finger load, layer switches, worst character pairs and the characters that it can't type.

    stet build -o tmp/effort
    tmp/effort src examples/split42.board examples/*.keymap

The arguments are `FOLDER BOARD KEYMAP...`, and `--top N` sets how many of the worst pairs are shown.
Hidden files, links and files that aren't UTF-8 text are skipped, and named on standard error.

It exits with 1 if there's no text that every layout can type, 2 if an input is wrong or can't be
read, and 3 if the report can't be written. A closed pipe ends it quietly, with 141.

## The board
Each line is a key: a name, the x and y of its center in key widths, and its finger. Every finger
that's used needs one `home` key. In boards and keymaps, a word that starts with `//` begins a
comment.

    R  1  0  left-index
    D  0  1  left-middle  home
    F  1  1  left-index   home
    J  4  1  right-index  home
    T  2  2  left-thumb   home  // left- or right-, and pinky, ring, middle, index or thumb

## A keymap
Each layer has one word for each key, in the board's order, on as many lines as you like.

    layer base
      r  d  f[shift]  ,  space[symbols]
      combo D F enter   // these two keys together, on this layer
    layer symbols
      (  )  __  --  __
    shifted , ;         // shift and comma give a semicolon

| Word | The key |
|-|-|
| one character, `space`, `tab` or `enter` | types that |
| `[symbols]` or `[shift]` | turns that on while it's held |
| `f[shift]` | types `f` when it's tapped, and is shift while it's held |
| `{symbols}` or `{shift}` | is a one-shot key, which turns that on for the next character or dead key |
| `<acute>` | is a dead key, with any name that has a `dead` line |
| `__` | does what it does on the active layers before this one |
| `--` | types nothing |

The first layer is always on. If several are on, the last in the file wins, and only its combos
work. A layer may hold the key to another. Shift works on every layer and combo, and gives capitals
and a US keyboard's symbols unless a `shifted` line says otherwise. There are no locked layers.

### Held combos
A combo takes square brackets as a key does. A one-shot key or dead key may stand before them too.

    combo D F [symbols]     // turns symbols on while it's held, and does nothing when it's tapped
    combo J K enter[shift]  // types enter when it's tapped, and is shift while it's held

Its two keys go down and come up together, and neither does what it would alone. One finger can hold
both if they're at most 1.5 key widths apart, as for any combo.

It can go down only while its own layer is the last one that's on, and waiting layers don't count
for that. Once down, it can stay down under a later layer. So to use the two above together, shift
goes down first. To add shift while `symbols` stays down, repeat shift's combo on that layer.

### One-shot keys and dead keys
Either can replace a key's or a combo's character. Only square brackets let a key be held.

    layer base
      e  d  {shift}[shift]  ,  space  // shift can be tapped or held
      combo D F <acute>
    dead acute e é E É space '        // <acute> and then e types é; capitals aren't implied
    dead dots e ë
    shifted <acute> <dots>

`dead` lines can stand anywhere, and add up. After a dead key, the pair's first character is typed
in any way that uses no dead key. Unlisted pairs are never typed. Shift leaves both kinds of key
unchanged, except that either side of a `shifted` line may be a dead key.

A one-shot key types nothing, and leaves its finger free. Its layer or shift then waits, and acts on
taps and combos as if it were held. The next character or dead key uses up everything that's
waiting. Several things can wait together, and a waiting layer can offer another one-shot key. No
one-shot key is tapped for something that's held or waiting, and nothing waiting is also held.

One limit: **waiting layers don't change which keys can be held.** So a `[shift]` or a layer key
that's only on some layer can be held while that layer is held, but not while it waits. Nor does a
waiting layer stop a key that it covers from being held.

## What's measured
A stroke is one tap or combo, with the keys that are held meanwhile. With one-shot keys or dead keys,
a character can take several. A line starts and ends with the hands at home, and a finger goes home
unless the next stroke uses it. Effort is the sum of these:

| Measure | Meaning | Cost |
|-|-|-|
| travel | the key widths that fingers move, there and back | 1 |
| same-finger repeat | a finger is on different keys for two strokes in a row | `--repeat-cost 3` |
| stretch | neighboring fingers press keys, together or in turn, at least a key width farther apart than their home keys | `--stretch-cost 2` |
| press | a key goes down: a layer key or shift counts, and a combo is two | `--press-cost 1` |
| hold | a layer key or shift is down during one stroke; waiting isn't a hold | `--hold-cost 0.25` |

Every distance is measured to the nearest millionth of a key width, and a finger between two keys is
exactly midway. So a total can be off by up to a tenth for each 200,000 moves of a finger. Effort and
travel are shown to a tenth, and places go by the amounts as shown. Layouts that show the same effort
are listed by name. Choosing the cheapest way, and ordering the worst pairs, use the amounts before
they're rounded for showing.

A held combo counts as one layer key or shift: going down is two presses, one combo, and one layer
switch or shift, and each stroke made while it's down is one hold.

A layer switch is a press of a layer key. A one-shot stroke counts as one layer switch or shift, and
a combo counts as a combo whatever it gives. If any keymap has a `dead` line, the report also counts
the strokes that give a dead key. The worst sequences are pairs of the text's characters, and a pair
is charged for the moves to all of its second character's strokes.

A layer key or shift goes down only for a stroke that needs it. The stroke needs it unless the same
key or combo, with the same things waiting, would give the same with all, some or none of the other
held keys. Only sets that can be held by themselves count. So a key that leads to a needed one is
needed, but a layer that only repeats a key isn't, and nor is shift for a character that it leaves
unchanged. A key can't go down early, even at a dead key for the capital that follows. But once it's
down it can stay down, so `1 1` can take one layer switch. If different keys type a character, any of
them may be used.

Likewise, a one-shot key is tapped only if some stroke made while it waits needs it. The stroke
doesn't if it would give the same without it, with the rest still waiting, and all, some or none of
its held keys.

One limit: **a layer that only repeats the first one can still count,** where it uncovers a key under
a layer that's waiting, or under one that leads to another key in use. If shift is only on `symbols`,
which covers `a`, then a later layer that repeats `a` is needed for `A`.

A key or combo that two strokes in a row both hold, for the same layer or for shift, may stay down
between them, even if the layer that it was reached through is let go. Between strokes, keys come up
first. Then the new ones go down one after another, each offered by what's down by then, and needed.
What each stroke holds must still be something that could be pressed starting from nothing, so a
nested layer can't be used alone.

If several ways to type a line take the least effort, the one with the least travel is used, then
the one with the fewest repeats, and then the fewest stretches.

examples/french.keymap has five dead keys, and shift and two layers that can each be tapped or held.
It was measured at 0.4 s for 5 MB of French, 0.6 s for 5 MB of code, and 1.5 s for 5 MB of random
characters on one line.

The other three examples together get through 4.7 MB of code in under a second. A layer that has
only `__` and `--`, and no combos, adds next to no time or memory. Other mostly transparent layers
are slow if many can be held at once, since every combination of them is tried. On that same 4.7 MB,
the example QWERTY was timed with more layers on its home row, each of which types one symbol:

| Layers added | Time | Memory |
|-|-|-|
| none | 0.4 s | under 20 MB |
| four | 4 s | 37 MB |
| six | 25 s | 240 MB |
| eight | 140 s | 1.4 GB |
| six, with one-shot keys for them and for shift too | 36 s | 380 MB |
| eight, with only one-shot keys for them | 0.4 s | under 20 MB |

Held combos take about as long as held keys. QWERTY with combos in place of its layer and shift keys
takes 0.4 s on 4.7 MB of code, and with six held combos beside those keys, 1.1 s.

## Other limits
- Only the counts show when little text is ranked. One keymap that lacks most characters takes them
  out of every layout's ranking, with no warning.
- Installed and generated files count as text, such as those in `node_modules`, or a saved report.
- Keys for combining accents don't make accented letters. Keys for `ê` and U+0301 don't type `ế`.
- Moves within a passage's first character aren't among the worst sequences, though they're in the
  totals. One is the move from the dead key to the letter, in a line that starts with `à`.
- Transparent layers are slower with a key on each hand: four of them take about eight times as long
  as in the table above. They're also slower when they name their own key. Six that type nothing, but
  have `[nav]` where `__` would do, take about as long as six that each type a symbol.
- A file takes over ten times its size in memory. One file is in memory at a time, and a very long
  line can add some 30 bytes a character for each layout.

## What's proved, and what's tested
The program first lists each layout's ways to type each character, and then chooses among them.
**Making that list is only tested, and so is the work in a single move** from one stroke to the next.
The proofs take both as given, so they wouldn't notice a way that's missing or a move that's mispriced.

Proved:
- **Whole files.** A file that isn't skipped is read to its end, however large, if nothing changes it
  meanwhile. Finding and skipping files, and normalizing their text, are only tested.
- **Holding.** In every stroke, a finger that's on a held key or combo taps nothing, and holds nothing
  else. Nothing waiting is also held, and no one-shot key is tapped for something that's held or
  waiting.
- **Needed keys.** Each key or combo that's held in a stroke was down already, or is needed. It counts
  as needed unless the same tap is also listed as giving the same thing without it, with all, some or
  none of the other held keys.
- **What's ranked.** It's exactly the characters that every layout has a listed way to type, once each
  and in order. Those and the left-out characters are together all of the text.
- **Where it's cut.** The text is typed in passages. A passage ends with its line, with its file or at
  a left-out character, and nowhere else. No pair of characters is made up, and none within a line is
  lost if every layout can type both.
- **Typed once.** Every layout types each passage once, from home to home. The strokes counted for
  each character type just that character, with nothing waiting before or after them. A layout's
  presses are the ranked characters plus its layer switches, shifts, combos and dead keys.
- **The cheapest way.** No other allowed choice among the listed ways takes less effort, however long
  a line is. Nor does any tie and do better on travel, then repeats, then stretches.
- **Totals.** Each of a layout's figures is the sum over the moves that it made. Each pair of
  characters is charged for just its own moves. The pairs, plus the moves from and to home at each
  passage's ends, add up to the total. Per-finger presses add up to total presses.
- **Missing characters.** Each character of the text that a layout has no listed way to type is
  reported once, with its exact count, and no other is.
- **Places.** Each cell of the ranking is made from that layout's own amount. Its place is one more
  than the number of layouts that show a smaller amount, so those that show the same share a place.
  Effort and travel are rounded to the nearest tenth. Layouts come in order of the effort shown, and
  then of name.
- **Distances.** The distance between two points is right to the nearest millionth, and the point
  between two keys is exactly midway. Which points a move goes between is only tested.
- **Stretches.** The count tries each of the six pairs of neighboring fingers once, and no other
  pair. Whether a pair is stretched is only tested.

Only tested:
- The list of ways: that none is missed or lost, what each stroke gives in the keymap, and that each
  one-shot key is needed. Also that a held combo takes both of its keys, and goes down only on its own
  layer.
- A single move: which keys can stay down or go down, and its presses, holds, travel, repeats and
  stretches. Moves and ways are compared with a slow, separate typist on random keymaps, and on random
  boards with up to ten fingers, with and without one-shot keys, dead keys and held combos. Where
  several ways tie on all four ranked amounts, each other count only has to lie within their range.
- That adding a layer which the text has no use for changes no ranked amount, on random keymaps. That
  includes a layer that repeats the first layer's keys and combos, where no other layer can wait or
  leads to shift.
- The memory that a long line takes, and that layers with only `__` and `--` don't slow the search.
- Reading the options, the board, the keymaps and the folder, and passing them on.
- Picking the worst pairs, laying out the ranking, and filling in the other tables. The
  printed totals, order and missing characters are compared with the slow typist's on random text.
  test/large.sh checks a whole report on two million characters against figures worked out by hand.

Checked at run time: no cost or total overflows, a passage has only characters that the layout can
type, some way to type it presses only needed keys, and the pieces that are searched fit together. A
failure would stop the program. A total overflows at about nine trillion key widths. The proofs are
about runs that finish, and say nothing of time or memory.

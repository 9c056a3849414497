# Keyboard layout effort report

`effort` shows which keyboard layout suits the text that you really type. It types a folder of your
own writing and code on each layout, each line in the cheapest way, and ranks the layouts by effort.

## Running it
These commands build the program, and compare three layouts on a short letter and a little code.

    stet build -o tmp/effort
    tmp/effort examples/text examples/split42.board \
      examples/qwerty.keymap examples/colemak-dh.keymap examples/combos.keymap

The report begins like this.

    Text
      files read    2
      characters  484
      ranked      483  every layout can type these
      left out      1

    Ranking (#1 is the least)
      layout          effort    travel  same-finger repeats  stretches
      colemak-dh  1,030.7 #1  421.7 #1                16 #1      15 #1
      combos      1,357.1 #2  682.3 #2                34 #3      22 #2
      qwerty      1,412.5 #3  733.8 #3                33 #2      25 #3
      effort = travel in key widths + 3 a repeat + 2 a stretch + 1 a press + 0.25 a hold

Less is better, and each amount is followed by the layout's place in that column. Effort is the
overall score, and the last line says how it's added up. Here Colemak-DH wins on every count. The
combos save QWERTY some travel, but cost it one more repeat. Only text that every layout can type is
ranked, so the letter's `ë` is left out.

The report goes on to give each layout's layer switches, its presses by finger, the pairs of
characters that cost it most over the whole text, and the characters that it can't type.

To try your own text, put its folder in place of `examples/text`. To try your own layout, copy
examples/qwerty.keymap, change its keys, and add the copy to the command. For another keyboard, write
a board file too. The arguments are `FOLDER BOARD KEYMAP...`, and `--top N` sets how many pairs are
shown. Hidden files, links and files that aren't UTF-8 text are skipped, and named on standard error.

The program exits with 1 if there's no text that every layout can type, 2 if an input is wrong or
can't be read, and 3 if the report can't be written. A closed pipe ends it quietly, with 141.

## The files
In boards and keymaps, a word that starts with `//` begins a comment.

### The board
Each line is a key: a name, the x and y of its center in key widths, and its finger. Every finger
that's used needs one `home` key.

    R  1  0  left-index
    D  0  1  left-middle  home
    F  1  1  left-index   home
    J  4  1  right-index  home
    T  2  2  left-thumb   home  // left- or right-, and pinky, ring, middle, index or thumb

### A keymap
Each layer has one word for each key, in the board's order, on as many lines as you like.

    layer base
      r  d  f[shift]  <acute>  space[symbols]
      combo D F enter         // these two keys together, on this layer
      combo D J ,[shift]      // a comma when it's tapped, and shift while it's held
    layer symbols
      (  )  __  {shift}  __
    shifted , ;               // shift and comma give a semicolon
    dead acute r ŕ space '    // <acute> and then r types ŕ, but capitals aren't implied

| Word | The key |
|-|-|
| one character, `space`, `tab` or `enter` | types that |
| `{symbols}` or `{shift}` | is a one-shot key, which turns that on for the next character or dead key |
| `<acute>` | is a dead key, with any name that has a `dead` line |
| `[symbols]` or `[shift]` | turns that on while it's held |
| `f[shift]` or `{shift}[shift]` | does the first thing when it's tapped, and the second while it's held |
| `__` | does what it does on the active layers before this one |
| `--` | types nothing |

A combo takes any of these words but the last two, and neither of its keys then does what it would
alone. One finger can press or hold both keys if they're at most 1.5 key widths apart. `dead` lines
can stand anywhere, and add up. Either side of a `shifted` line may be a dead key.

## The rules
NOTES.md has the finer points.

### Layers and shift
The first layer is always on. If several are on, the last in the file wins, and only its combos
work. A layer may hold the key to another. Shift works on every layer and combo, and gives capitals
and a US keyboard's symbols unless a `shifted` line says otherwise. It leaves a one-shot key
unchanged, and a dead key too unless it has such a line.

### One-shot keys and dead keys
A one-shot key types nothing, and leaves its finger free. Its layer or shift then waits, and acts on
taps and combos as if it were held, until the next character or dead key uses it up. Several things
can wait together, and a waiting layer can offer another one-shot key.

After a dead key, the pair's first character is typed in any way that uses no dead key. Unlisted
pairs are never typed.

### Holding
A stroke is one tap or combo, with the keys that are held meanwhile. A finger that's holding a key
presses nothing else. A key or combo that two strokes in a row both hold, for the same layer or for
shift, may stay down, even if the layer that led to it is let go. So `1 1` can take one layer switch.
But each stroke must hold what could be pressed from nothing, so a nested layer can't be used alone.

A held combo can go down only while its own layer is the last one that's on, not counting waiting
layers, but it can stay down under a later one. To press it under `symbols`, repeat it on that layer.

### Need
A layer key or shift goes down only for a stroke that needs it, and a one-shot key is tapped only if
some stroke made while it waits needs it. A stroke needs one unless the same key or combo would
give the same without it, with the other things still waiting, and all, some or none of the other
held keys. Only sets that can be held by themselves count.

So a key that leads to a needed one is needed, but a layer that only repeats a key isn't, and nor is
shift for a character that it leaves unchanged. If different keys type a character, any may be used.

### Effort
Text is typed in passages, each of which ends with its line, with its file or at a left-out
character. A passage starts and ends with the hands at home, and a finger goes home unless the next
stroke uses it. Effort is the sum of these measures, and the options set their costs.

| Measure | Meaning | Cost |
|-|-|-|
| travel | the key widths that fingers move, there and back | 1 |
| same-finger repeat | a finger is on different keys for two strokes in a row | `--repeat-cost 3` |
| stretch | neighboring fingers press keys, together or in turn, at least a key width farther apart than their home keys | `--stretch-cost 2` |
| press | a key goes down: a layer key or shift counts, and a combo is two | `--press-cost 1` |
| hold | a key or combo is held during one stroke; waiting isn't a hold | `--hold-cost 0.25` |

If several ways take the least effort, the one with the least travel is used, then the fewest
repeats, and then the fewest stretches. Places go by the amounts as they're shown, to a tenth.

## Limits
- There are no locked layers.
- Waiting layers don't change which keys can be held. A `[shift]` or a layer key that's only on some
  layer can be held while that layer is held, but not while it waits. Nor does a waiting layer stop a
  key that it covers from being held.
- A layer that only repeats the first one can still count, where it uncovers a key under a layer
  that's waiting, or under one that leads to another key in use. If shift is only on `symbols`, which
  covers `a`, then a later layer that repeats `a` is needed for `A`.
- Keys for combining accents don't make accented letters. Keys for `ê` and U+0301 don't type `ế`.
- One keymap that lacks most characters takes them out of every layout's ranking. Only the counts
  show this, and there's no warning.
- Installed and generated files count as text, such as those in `node_modules`, or a saved report.
- Moves from and to home at a passage's ends, and those within its first character, are in the totals
  but not in the worst pairs. One is the move from the dead key to the letter, if a line starts with `à`.
- Positions are from -1000 to 1000 and costs from 0 to 1000, with at most three decimals.
- Distances are measured to the nearest millionth of a key width, so a total can be off by up to a
  tenth for each 200,000 moves of a finger. A total overflows, and stops the program, at about nine
  trillion key widths.
- One file is in memory at a time, and takes over ten times its size. A very long line can add some
  30 bytes a character for each layout.
- Mostly transparent layers are slow if many can be held at once, since every combination is tried.

## Timings
The example QWERTY, Colemak-DH and combos together get through 4.7 MB of code in under a second.
examples/french.keymap has dead keys and one-shot keys. It took 0.4 s for 5 MB of French, 0.6 s for
5 MB of code, and 1.5 s for 5 MB of random characters on one line.

On the same 4.7 MB, QWERTY took 0.4 s with held combos in place of its layer and shift keys, and 1.1 s
with six held combos beside those keys. It was also timed with more layers on its home row, each of
which types one symbol.

| Layers added | Time | Memory |
|-|-|-|
| none | 0.4 s | under 20 MB |
| four | 4 s | 37 MB |
| six | 25 s | 240 MB |
| eight | 140 s | 1.4 GB |
| six, with one-shot keys for them and for shift too | 36 s | 380 MB |
| eight, with only one-shot keys for them | 0.4 s | under 20 MB |

Four such layers take about eight times as long with a key on each hand. A layer that has only `__`
and `--`, and no combos, adds next to no time or memory. But six that name their own key, with `[nav]`
where `__` would do, take about as long as six that each type a symbol.

## What's proved, and what's tested
The program lists each layout's ways to type each character, and then chooses among them.
**Making that list is only tested, and so is the work in a single move** from one stroke to the next.
The proofs take both as given, so they wouldn't notice a way that's missing or a move that's mispriced.

### Proved
- **Whole files.** A file that isn't skipped is read to its end, however large, if nothing changes it
  meanwhile. Finding and skipping files, and normalizing their text, are only tested.
- **Holding.** In every stroke, a finger that's on a held key or combo taps nothing, and holds nothing
  else. Nothing waiting is also held, and no one-shot key is tapped for something that's held or
  waiting.
- **Needed keys.** Each key or combo that's held in a stroke was down already, or is needed. It counts
  as needed unless the same tap is also listed as giving the same thing without it, with all, some or
  none of the other held keys.
- **What's ranked.** It's exactly the characters that every layout has a listed way to type, once each
  and in order. Those and the left-out characters are together all of the text.
- **Where it's cut.** A passage ends with its line, with its file or at a left-out character, and
  nowhere else. No pair of characters is made up, and none within a line is lost if every layout can
  type both.
- **Typed once.** Every layout types each passage once, from home to home. The strokes counted for
  each character type just that character, with nothing waiting before or after them. A layout's
  presses are the ranked characters plus its layer switches, shifts, combos and dead keys.
- **The cheapest way.** No other allowed choice among the listed ways takes less effort, however long
  a line is. Nor does any tie and do better on travel, then repeats, then stretches.
- **Totals.** Each of a layout's figures is the sum over the moves that it made. Each pair of
  characters is charged for just its own moves. The pairs, plus the moves from and to home at each
  passage's ends, add up to the total. Per-finger presses add up to total presses.
- **Missing characters.** Each character of the text that a layout has no listed way to type is
  reported once, with its exact count, and no other is.
- **Places.** Each cell of the ranking is made from that layout's own amount. Its place is one more
  than the number of layouts that show a smaller amount, so those that show the same share a place.
  Effort and travel are rounded to the nearest tenth. Layouts come in order of the effort shown, and
  then of name.
- **Distances.** The distance between two points is right to the nearest millionth, and the point
  between two keys is exactly midway. Which points a move goes between is only tested.
- **Stretches.** The count tries each of the six pairs of neighboring fingers once, and no other
  pair. Whether a pair is stretched is only tested.

### Only tested
- Tests check that no way is missed, what each stroke gives, that each one-shot key is needed, and
  that a held combo takes both of its keys and goes down only on its own layer.
- They check which keys can stay down or go down in a move, and its presses, holds, travel, repeats and
  stretches. Moves and ways are compared with a slow, separate typist on random keymaps, and on random
  boards with up to ten fingers, with and without one-shot keys, dead keys and held combos. Where ways
  tie on effort, travel, repeats and stretches, each other count only has to lie within their range.
- On random keymaps, adding a layer that the text has no use for changes none of those four amounts.
  That includes a layer that repeats the first layer's keys and combos, where no other layer can wait
  or leads to shift.
- Tests check the memory that a long line takes, and that layers with only `__` and `--` don't slow
  the search.
- Reading the options, the board, the keymaps and the folder, and passing them on, are only tested.
- So are picking the worst pairs, laying out the ranking, and filling in the other tables. The printed
  totals, order and missing characters are compared with the slow typist's on random text.
  test/large.sh checks a whole report on two million characters against figures worked out by hand.

### Checked as it runs
The program stops if a cost or total overflows, a passage has a character that the layout can't type,
no way to type it presses only needed keys, or the pieces that are searched don't fit together. The
proofs are about runs that finish, and say nothing of time or memory.

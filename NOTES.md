# Notes

## Open questions about the spec
None.

## Rules that must always hold
1. A finger that is holding a layer key, or shift, presses nothing else in any stroke. Here and
   below, a held combo is one layer key or shift, whether one finger holds it or two.
2. Each line is typed in the cheapest way that the layout and rules 8 and 11 to 13 allow. Cheapest
   means least effort.
3. Every character that a layout can't type is counted, and listed once.
4. Rankings use only text that every layout can type, and all of that text. Each layout types each
   character of it exactly once, and it and the left-out characters are together all of the text.
5. Per-finger presses add up to total presses exactly, and that's the ranked characters plus the
   layer switches, shifts, combos and dead keys.
6. A layout never ranks behind one that did worse, and layouts that show the same amount share a
   place.
7. No ranked amount depends on the order in which keys or combos are written down.
8. A layer key or shift never goes down for a stroke that doesn't need it. A one-shot key is tapped
   only if some stroke made while it waits needs it. A stroke needs neither if it would give the same
   without it, with all, some or none of the other held keys, and the other things still waiting.
   Only sets of keys that can be held by themselves count.
9. Adding a layer that the text has no use for never changes a layout's effort, travel, repeats or
   stretches. A layer that only repeats the first one is such a layer, within README.md's limit.
10. The strokes counted, played in order, type exactly the ranked text. Nothing waits beyond its own
    character.
11. No one-shot key is tapped for something that's held or waiting, and nothing waiting is also held.
12. A combo goes down to be held only while its own layer is the last one that's on, not counting
    waiting layers. Its two keys go down together, and come up together.
13. What each stroke holds could be pressed starting from nothing. Between strokes, keys come up
    first. Then the new ones go down one after another, each offered by what's down by then. Any key
    or combo that both strokes hold, for the same layer or for shift, may stay down.

## Other rules that a user would notice
- A line ending, LF or CR LF, is one press of enter. A CR by itself is a character like any other.
- No sequence crosses a line's end, so enter and then space on one thumb isn't a same-finger repeat.
- A character that some layout can't type takes only itself out of the rankings. The hands go home at
  the gap, and the characters on either side of it aren't a sequence.
- Indentation is typed in full, as if the editor added none.
- Text and keymaps are normalized to NFC, and a byte-order mark is dropped. A character is one code point.
- A key types one code point. A keymap is refused if it has a letter that NFC splits in two, such as
  Bengali U+09DF.
- One run compares all its keymaps on one board.
- A file with a zero byte in it isn't text. A file or folder that can't be read stops the run.
- One finger can press both keys of a combo if they're at most 1.5 key widths apart. It lands between
  them, and is charged two presses. A keymap that asks for a wider reach is refused. Two such
  combos that land on the same spot don't make a same-finger repeat.
- A layout is named after its file, without `.keymap`, or by its path if that's blank or ambiguous.
- Shift with tab or enter types nothing. Any other character with no shifted form is unchanged.
- Two keys for the same layer, or two shift keys, are never held at once.
- A nested layer can't be used alone, unlike in QMK. So its characters can't be typed by the finger
  that holds the outer one.
- The same two keys with the same brackets on several layers are one combo, in either order.
- Held keys and combos go down one after another, in any order that works. So a layer may be let go
  and pressed again, as another layer switch, to let an earlier layer's combo go down.
- A combo can't be `__` or `--`.
- A held key leads to another if the other can't be held for the same layer, or for shift, without it.
- The stroke after a dead key is judged by the pair's first character. So with `dead acute e é E é`,
  shift may go down for the E, though e would type é too.
- A key that's let go just before a stroke isn't held in it. So `{shift}` can follow a held shift.
- A pair's first character has to be on the layout itself: dead keys don't chain.
- A `dead` line needs no key that uses it, and still adds the `dead keys` column. Dead keys and
  layers may share a name. A dead key without a `dead` line is refused where it's first used.
- A stretch is measured from each finger's latest key. So G and then the combo of D and F isn't one,
  though the reverse order is.
- Thumbs never count in a stretch, and staying stretched doesn't count again.
- Equally good ways don't share the load. If they tie on all four ranked amounts, the first one found
  is used, so one of two home space keys gets every press.
- The worst sequences are pairs of characters, ordered by what they add over the whole text. The
  moves from and to home at a passage's ends are in the totals, but belong to no pair.
- A layout has three places, for travel, repeats and stretches, and an overall one by effort.
- Positions are from -1000 to 1000 and costs from 0 to 1000, with at most three decimals.

# Notes

## Open questions about the spec
None.

## Rules that must always hold
1. A finger that is holding a layer key, or shift, presses nothing else in any stroke. Here and
   below, a held combo is one layer key or shift, whether one finger holds it or two.
2. Each line is typed in the way that takes the least effort, of those that the layout and rules 8,
   10 and 11 allow.
3. Every character that a layout can't type is counted, and listed once.
4. Rankings use only text that every layout can type, and all of that text, so it and the left-out
   characters are together all of the text. Each layout's strokes, played in order, type exactly the
   ranked text, and nothing waits beyond its own character.
5. Per-finger presses add up to total presses exactly, and that's the ranked characters plus the
   layer switches, shifts, combos and dead keys.
6. A layout never ranks behind one that did worse, and layouts that show the same amount share a
   place.
7. No amount in the ranking depends on the order in which keys or combos are written down.
8. A layer key or shift never goes down for a stroke that doesn't need it. A one-shot key is tapped
   only if some stroke made while it waits needs it. A stroke needs neither if it would give the same
   without it, with all, some or none of the other held keys, and the other things still waiting.
   Only sets of keys that can be held by themselves count.
9. Adding a layer that the text has no use for never changes a layout's effort, travel, repeats or
   stretches. A layer that only repeats the first one is such a layer, within README.md's limit.
10. No one-shot key is tapped for something that's held or waiting, and nothing waiting is also held.
11. What each stroke holds could be pressed starting from nothing. Between strokes, keys come up
    first. Then the new ones go down one after another, in any order in which each is offered by
    what's down by then. A combo is offered only while its own layer is the last one that's on, not
    counting waiting layers, and its two keys go down and come up together. Any key or combo that
    both strokes hold, for the same layer or for shift, may stay down. The same two keys with the
    same brackets are one combo, on whichever layers and in either order.

## Other rules that a user would notice
Text:
- A line ending, LF or CR LF, is one press of enter. A CR by itself is a character like any other.
- Indentation is typed in full, as if the editor added none.
- Text and keymaps are normalized to NFC, and a byte-order mark is dropped. A character is one code
  point, so a keymap is refused if it has a letter that NFC splits in two, such as Bengali U+09DF.
- A file with a zero byte in it isn't text.

Boards and keymaps:
- A keymap is refused if a combo is too wide for the one finger that has both of its keys.
- Shift with tab or enter types nothing. Any other character with no shifted form is unchanged.
- A `dead` line needs no key that uses it, but a dead key without a `dead` line is refused where it's
  first used. Dead keys and layers may share a name.

Typing:
- Two keys for the same layer, or two shift keys, are never held at once.
- A layer may be let go and pressed again, as another layer switch, to let an earlier layer's combo
  go down.
- A held key leads to another if the other can't be held for the same layer, or for shift, without it.
- A key can't go down early, at a dead key, for the capital that follows. The stroke after a dead key
  is judged by the pair's first character. So with `dead acute e é E é`, shift may go down for the E,
  though e would type é too.
- A key that's let go just before a stroke isn't held in it. So `{shift}` can follow a held shift.
- Equally good ways don't share the load. If they tie on effort, travel, repeats and stretches, the
  first one found is used, so one of two home space keys gets every press.

The report:
- A layout is named after its file, without `.keymap`, or by its path if that's blank or ambiguous.
- Pressing a key or combo to hold it, or tapping a one-shot key, is one layer switch or shift. A combo
  also counts as a combo, whatever it does.
- If any keymap has a `dead` line, the report also counts the strokes that give a dead key.
- A pair of characters is charged for the moves to all of its second character's strokes.
- Choosing the cheapest way, and ordering the worst pairs, use the amounts before they're rounded.
- A finger that presses both keys of a combo lands midway between them. Two such combos that land on
  the same spot don't make a same-finger repeat.
- A stretch is measured from each finger's latest key. So G and then the combo of D and F isn't one,
  though the reverse order is. Thumbs never count in a stretch, and staying stretched doesn't count
  again.

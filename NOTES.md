# Notes

## Open questions about the spec
- **Does a sequence run on from one line to the next?** No, each line starts from home. So enter and
  then space on the same thumb is never a same-finger repeat, though in indented code it would be
  the commonest one. The other reading types each file in one go.
- **May a layer key be held when no character needs it?** Yes, if that's cheaper. With `d[nav]` on
  QWERTY, `dgd` takes a layer switch to save a stretch, so an unused layer can improve a layout's
  place. Trying these holds is also why many transparent layers are slow. They could be forbidden.
- **Is it a stretch if the finger that reached has already moved on?** No, each finger's latest key
  is what's measured. So G and then the combo of D and F isn't one, though the reverse order is.
- **Does a layer stay on after the layer that led to it is let go?** No, though it does in QMK. So
  its characters under the finger that holds the first layer are listed as untypable.
- **Should ways that are equally good share the load?** They don't. If they tie on all four ranked
  amounts, the first one found is used, so one of two home space keys gets every press.
- **Can a key type two code points?** No. That includes a letter that NFC splits in two, such as
  Bengali U+09DF, so a keymap that has one is refused.
- **How much text does an untypable character take out of the rankings?** Only itself, so that one
  curly quote doesn't cost a whole paragraph. The hands go home at the gap, and the characters on
  either side of it don't count as a sequence. Dropping the whole line is the other reading.
- **Is there one ranking, or three?** Each layout gets a place for travel, for same-finger repeats
  and for stretches, and an overall place by effort, which weighs them together.
- **What is "cheapest"?** The least effort. Besides those three measures, effort charges for each
  press and each held key, or layers and combos would be free. The default costs are a judgment.
- **Is a double letter a same-finger repeat?** No. The finger has to move to another key.
- **Does each keymap have its own key positions?** No. One run compares keymaps on one board.

## Rules that must always hold
1. A finger that is holding a layer key, or shift, is never used to press another key.
2. Each line is typed in the cheapest way that the layout allows.
3. Every character that a layout can't type is counted, and listed once.
4. Rankings use only text that every layout can type, and all of that text. Each layout types each
   character of it exactly once, and it and the left-out characters are together all of the text.
5. Per-finger presses add up to total presses exactly.
6. A layout never ranks behind one that did worse, and layouts that tie share a place.
7. No ranked amount depends on the order in which keys or combos are written down.

## Other rules that a user would notice
- A line ending, LF or CR LF, is one press of enter. A CR by itself is a character like any other.
- Indentation is typed in full, as if the editor added none.
- Text and keymaps are normalized to NFC, and a byte-order mark is dropped. A character is one code point.
- A file with a zero byte in it isn't text. A file or folder that can't be read stops the run.
- One finger can press both keys of a combo if they're at most 1.5 key widths apart. It lands between
  them, and is charged two presses. A keymap that asks for a wider reach is refused. Two such
  combos that land on the same spot don't make a same-finger repeat.
- A layout is named after its file, without `.keymap`, or by its path if that's blank or ambiguous.
- Shift with tab or enter types nothing. Any other character with no shifted form is unchanged.
- Two keys for the same layer, or two shift keys, are never held at once.
- A key that was reached through a layer is let go when that layer's key is.
- Thumbs never count in a stretch, and staying stretched doesn't count again.
- The worst sequences are pairs of characters, ordered by what they add over the whole text. The
  moves from and to home at a passage's ends are in the totals, but belong to no pair.
- Places go by exact amounts, so two layouts can show the same rounded number and different places.
  Layouts with equal effort are listed by name.
- Positions are from -1000 to 1000 and costs from 0 to 1000, with at most three decimals.

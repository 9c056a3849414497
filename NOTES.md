# Notes

## Open questions about the spec
- **How much text does an untypable character take out of the rankings?** Only itself, so that one
  curly quote doesn't cost a whole paragraph. The hands go home at the gap, and the characters on
  either side of it don't count as a sequence. Dropping the whole line is the other reading.
- **Is there one ranking, or three?** Each layout gets a place for travel, for same-finger repeats
  and for stretches, and an overall place by effort, which weighs them together.
- **What is "cheapest"?** The least effort. Besides those three measures, effort charges for each
  press and each held key, or layers and combos would be free. The default costs are a judgment.
- **Is a double letter a same-finger repeat?** No. The finger has to move to another key.
- **Does each keymap have its own key positions?** No. One run compares keymaps on one board.

## Rules that must always hold
1. A finger that is holding a layer key, or shift, is never used to press another key.
2. Each line is typed in the cheapest way that the layout allows.
3. Every character that a layout can't type is counted and listed.
4. Rankings use only text that every layout can type, and all of that text.
5. Per-finger presses add up to total presses exactly.
6. A layout never ranks behind one that did worse, and layouts that tie share a place.

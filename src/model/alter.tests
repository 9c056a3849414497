// Alters a random keymap, so that it has what a test is about.
import random
import ../model { Cell, Chord, Layout, Sign, can_press_both }
import ./drawn { any_character }

// Turns some keys and combos into one-shot keys and dead keys. The pairs type the usual characters,
// so that they compete with the other ways.
pub fn add_one_shot_and_dead_keys(edit layout: Layout, edit rng: random.Rng) {
  signs = List.filled_by(layout.layers.size, layer => Sign.once(layer)) + [:accent(0), :accent(1)]
  for edit cells in layout.layers {
    for edit slot in cells {
      edit cell = slot else continue
      if rng.below(3) == 0 { cell.tap = signs[rng.below(signs.size)] }
    }
  }

  for edit chord in layout.chords {
    if rng.below(3) == 0 { chord.output = signs[rng.below(signs.size)] }
  }

  for accent in [0, 0, 1, 1] {
    first = any_character(edit rng)
    layout.accented[(accent, first)] = any_character(edit rng)
  }

  shiftable: List<Sign> = [:accent(0), :accent(1), :letter('a'), :letter('1')]
  for from in shiftable {
    if rng.below(4) == 0 { layout.shifts[from] = shiftable[rng.below(4)] }
  }
}

// Adds combos with square brackets. They're drawn from a few pairs of keys, so that layers often
// repeat a pair, in either order.
pub fn add_held_combos(edit layout: Layout, edit rng: random.Rng) {
  for edit chord in layout.chords {
    if rng.below(2) == 0 { chord.hold = rng.below(layout.layers.size) }
  }

  for _ in 0..3 {
    var pair: List<Int> = [rng.below(layout.keys.size), rng.below(layout.keys.size)]
    (one, other) = (layout.keys[pair[0]], layout.keys[pair[1]])
    if one == other or not can_press_both(one, other) { continue }

    for layer in 0..layout.layers.size {
      is_taken =
        layout.chords.any(chord => chord.layer == layer and chord.keys.sorted() == pair.sorted())
      if is_taken or rng.below(3) == 0 { continue }
      rng.shuffle(edit pair)
      output: Sign? = if rng.below(2) == 0 { none } else { :letter('a') }
      layout.chords.push(Chord { layer, keys: pair, output, hold: rng.below(layout.layers.size) })
    }
  }
}

// Adds a layer anywhere after the first, with keys to hold it. It types only `outputs`.
// Returns its position.
pub fn add_layer(edit layout: Layout, outputs: [Char], edit rng: random.Rng) -> Int {
  added = 1 + rng.below(layout.layers.size)
  for edit chord in layout.chords {
    chord.layer += Int(chord.layer >= added)
    chord.output = chord.output.map(sign => renumbered(sign, added))
    chord.hold = chord.hold.map(hold => hold + Int(hold >= added))
  }

  for edit cells in layout.layers {
    for edit slot in cells {
      edit cell = slot else continue
      cell.tap = cell.tap.map(sign => renumbered(sign, added))
      if cell.hold is some(hold) {
        cell.hold = hold + Int(hold >= added)
      } else if cell.tap is not none and rng.below(3) == 0 {
        cell.hold = added
      }
    }
  }

  signs = outputs.map(output => Sign.letter(output))
  var cells = List<Cell?>()
  for _ in layout.keys {
    cells.push(if rng.below(4) == 0 { Cell { tap: rng.choice(signs), hold: none } } else { none })
  }

  layout.layers.insert(added, cells)
  if rng.choice(signs) is some(output) and rng.choice(layout.chords) is some(chord) {
    layout.chords.push(Chord { layer: added, keys: chord.keys, output })
  }

  added
}

fn renumbered(sign: Sign, added: Int) -> Sign {
  if sign is :once(layer) and layer >= added { :once(layer + 1) } else { sign }
}

// Makes the layer repeat most of the first one's keys and combos, and have nothing of its own.
pub fn repeat_first_layer(edit layout: Layout, layer: Int, edit rng: random.Rng) {
  layout.layers[layer] = layout.layers[0].map(cell => if rng.below(4) == 0 { none } else { cell })
  repeated = layout.chords.filter(chord => chord.layer == 0 and rng.below(4) > 0)
  layout.chords = layout.chords.filter(chord => chord.layer != layer)
    + repeated.map(chord => Chord { ..chord, layer })
}

// Takes away each shift that's held on a later layer, so that no layer leads to shift.
pub fn keep_shift_on_first_layer(edit layout: Layout) {
  layout.chords.retain(chord => chord.layer == 0 or chord.hold != 0)
  for edit cells in layout.layers[1..] {
    for edit slot in cells {
      edit cell = slot else continue
      if cell.hold == 0 { cell.hold = none }
    }
  }
}

// Makes these keys hold a layer or shift, on each layer from `first` on. Two keys make a combo.
pub fn share_hold(edit layout: Layout, keys: [Int], hold: Int, first: Int) {
  layout.chords.retain(chord => chord.layer < first or chord.keys.sorted() != keys.sorted())
  for layer in first..layout.layers.size {
    if keys is [key] {
      layout.layers[layer][key] = Cell { tap: none, hold }
    } else {
      layout.chords.push(Chord { layer, keys, output: none, hold })
    }
  }
}

// Leaves the first layer with nothing but a key for each of the others.
pub fn empty_first_layer(edit layout: Layout) {
  layout.chords.retain(chord => chord.layer > 0)
  layout.layers[0] = List.filled_by(layout.keys.size, key => {
    Cell { tap: none, hold: if 0 < key < layout.layers.size { key } else { none } }
  })
}

// Makes each key that gives nothing into a one-shot key for the layer.
pub fn offer_on_spare_keys(edit layout: Layout, layer: Int) {
  for edit cells in layout.layers {
    for edit slot in cells {
      edit cell = slot else continue
      if cell.tap is none { cell.tap = :once(layer) }
    }
  }
}

// Makes each combo that holds nothing hold the layer.
pub fn hold_on_spare_combos(edit layout: Layout, layer: Int) {
  for edit chord in layout.chords {
    if chord.hold is none { chord.hold = layer }
  }
}

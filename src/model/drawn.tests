// Draws boards, keymaps and prices at random, for the slow typist.
import random
import ../model { Button, Cell, Chord, Keyboard, Layout, Prices, Sign, can_press_both }

// The board in samples.tests.
pub fn small_keyboard() -> Keyboard {
  Keyboard {
    keys: [
      Button { spot: (1000, 0), finger: 3, is_home: false },
      Button { spot: (0, 1000), finger: 2, is_home: true },
      Button { spot: (1000, 1000), finger: 3, is_home: true },
      Button { spot: (2000, 1000), finger: 3, is_home: false },
      Button { spot: (4000, 1000), finger: 6, is_home: true },
      Button { spot: (1000, 2000), finger: 4, is_home: true },
      Button { spot: (4000, 2000), finger: 5, is_home: true },
    ],
  }
}

// A board for a run of two to ten fingers, with some keys that take a reach. Most positions are on
// a grid, so that reaches often tie, or come exactly to the limit of a stretch.
pub fn random_keyboard(edit rng: random.Rng) -> Keyboard {
  fingers = 2 + rng.below(9)
  first_finger = rng.below(11 - fingers)
  key_count = fingers + 3
  var keys = List<Button>()
  while keys.size < key_count {
    is_home = keys.size < fingers
    finger = first_finger + if is_home { keys.size } else { rng.below(fingers) }
    reach = if is_home { 0 } else { rng.below(5) - 2 }
    nudge = if rng.below(4) == 0 { rng.below(3) - 1 } else { 0 }
    spot = (1000 * (finger + reach - 5) + nudge, [0, 0, -1000, 375][rng.below(4)])
    if keys.all(key => key.spot != spot) { keys.push(Button { spot, finger, is_home }) }
  }

  rng.shuffle(edit keys)
  Keyboard { keys }
}

pub fn random_prices(edit rng: random.Rng) -> Prices {
  Prices {
    repeat: 1000 * rng.below(5),
    stretch: 1000 * rng.below(5),
    press: 1000 * rng.below(4),
    hold: 250 * rng.below(3),
  }
}

// All that a random layout may be able to type.
pub const characters = "abc1!ABC\n".char_list()

// There are few characters, so that most can be typed in several ways.
pub fn random_layout(keyboard: Keyboard, edit rng: random.Rng) -> Layout {
  keys = keyboard.keys
  letters = "abc1!\n".char_list().map(letter => Sign.letter(letter))
  var layout = Layout { keys, layers: [], chords: [] }
  for layer in 0..3 {
    var cells = List<Cell?>()
    for _ in keys {
      tap: Sign? = if rng.below(4) == 0 { none } else { letters[rng.below(6)] }
      hold: Int? = if rng.below(3 * keys.size) < 7 { rng.below(3) } else { none }
      cells.push(if rng.below(3) == 0 { none } else { Cell { tap, hold } })
    }

    first = rng.below(keys.size)
    second = (first + 1 + rng.below(keys.size - 1)) % keys.size
    layout.layers.push(cells)
    if can_press_both(keys[first], keys[second]) {
      layout.chords.push(Chord { layer, keys: [first, second], output: letters[rng.below(6)] })
    }
  }

  layout
}

pub fn any_character(edit rng: random.Rng) -> Char { characters[rng.below(characters.size)] }

// One key, or two that can make a combo.
pub fn key_or_pair(layout: Layout, edit rng: random.Rng) -> List<Int> {
  (one, other) = (rng.below(layout.keys.size), rng.below(layout.keys.size))
  is_pair =
    rng.below(2) == 0 and one != other and can_press_both(layout.keys[one], layout.keys[other])
  if is_pair { [one, other] } else { [one] }
}

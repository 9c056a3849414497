// A board that's small enough to work out by hand. A keymap lists its keys in this order:
//
//       R
//     D F G   J
//       L     T
import ./board { Board, Key }
import ./effort { Costs }
import ./grips { Hold }
import ./keymap
import ./needs
import ./strokes

pub const usual_costs = Costs { repeat: 3, stretch: 2, press: 1, hold: 0.25 }

pub const board_text = """
  R 1 0 left-index
  D 0 1 left-middle home
  F 1 1 left-index home
  G 2 1 left-index
  J 4 1 right-index home
  L 1 2 left-thumb home
  T 4 2 right-thumb home
  """

pub fn small_board() -> Board {
  board.parse(board_text) catch _ { panic("the board is valid") }
}

pub fn key(name: Str) -> Key { small_board().key_named(name) else panic("no such key") }

pub fn name_of(wanted: Key) -> Text {
  "R D F G J L T".words().first_where(name => key(name) == wanted) else panic("no such key")
}

pub fn small_keymap(text: Str) -> keymap.Keymap { keymap.parse(text, small_board()) }

// The strokes that type each character by themselves.
pub fn character_strokes(keyboard: Board, keymap_text: Str) -> Map<Char, List<strokes.Stroke>> {
  var found = Map<Char, List<strokes.Stroke>>()
  for output, options in needs.allowed_strokes(keyboard, keymap.parse(keymap_text, keyboard)) {
    if output is :character(typed) { found[typed] = options }
  }

  found
}

pub fn strokes_in(keymap_text: Str) -> Map<Char, List<strokes.Stroke>> {
  character_strokes(small_board(), keymap_text)
}

pub fn spelled_strokes(keymap_text: Str, character: Char) -> Text {
  all = strokes_in(keymap_text)
  spelled(all.get(character) else return "")
}

// Lists strokes by their keys, with the held keys in brackets.
pub fn spelled(found: [strokes.Stroke]) -> Text {
  words = found.map(stroke => {
    held = stroke.grip.holds.map(hold => "[{name_of_hold(hold)}]").join("")
    held + stroke.taps.map(tap => name_of(tap)).join("+")
  })

  words.sorted().join(" ")
}

fn name_of_hold(hold: Hold) -> Text {
  partner = hold.partner else return name_of(hold.key)
  "{name_of(hold.key)}+{name_of(partner)}"
}

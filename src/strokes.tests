import random
import ./model
import ./model/alter
import ./model/drawn
import ./model/written
import ./samples { character_strokes, spelled_strokes, strokes_in }

test "a character under the finger that holds its layer can't be typed" {
  text = "layer base\n r d f[sym] g j -- --\n layer sym\n 1 2 3 4 5 -- --\n combo D G x"
  expect spelled_strokes(text, each('1', '3', '4', 'x')) == ""
  expect spelled_strokes(text, '2') == "[F]D" and spelled_strokes(text, 'f') == "F"
}

test "a capital uses any shift key but its own finger's" {
  text = "layer base\n r d f[shift] g j[shift] -- --"
  expect spelled_strokes(text, 'D') == "[F]D [J]D"
  expect spelled_strokes(text, 'R') == "[J]R" and spelled_strokes(text, 'J') == "[F]J"
}

test "a combo can be shifted, be on a layer, or be pressed by one finger" {
  text = """
    layer base
      r d f g j [shift] [sym]
      combo D F q
      combo R F z
    layer sym
      -- -- -- -- -- __ __
      combo D J =
    """
  expect spelled_strokes(text, 'q') == "D+F"
    and spelled_strokes(text, 'Q') == "[L]D+F"
    and spelled_strokes(text, 'z') == "R+F"
  expect spelled_strokes(text, '=') == "[T]D+J" and spelled_strokes(text, '+') == "[L][T]D+J"
}

test "a layer can be reached through another, but not with the same finger" {
  text = """
    layer base
      -- -- [one] -- -- -- --
    layer one
      [two] -- -- -- -- [three] --
    layer two
      -- -- -- -- 2 -- --
    layer three
      -- -- -- -- 3 -- --
    """
  expect spelled_strokes(text, '2') == "" and spelled_strokes(text, '3') == "[F][L]J"
}

test "a layer that covers the shift key has to be let go before shift is added" {
  all = strokes_in("layer base\n -- -- a -- -- [shift] [num]\n layer num\n -- -- 1 -- -- -- __")
  expect all['!'][0].kept_from(all['1'][0])?.size == 0
  expect all['!'][0].kept_from(all['A'][0]) == all['A'][0].grip.holds
  expect all['1'][0].kept_from(all['!'][0]) == all['1'][0].grip.holds
  expect all['!'][0].kept_from(all['!'][0])?.size == 2
  expect all['!'][0].kept_from(rest())?.size == 0
}

test "a held combo's fingers neither tap nor hold anything else" {
  text = """
    layer base
      [shift] d[shift] f g j -- --
      combo D F [num]
    layer num
      1[shift] 2[shift] 3 4 5 -- --
    """
  expect spelled_strokes(text, '5') == "[D+F]J"
    and spelled_strokes(text, each('1', '2', '3', '4', '%')) == ""
}

test "a combo goes down only while its layer is the last one on, but can stay under a later one" {
  text = """
    layer base
      -- -- -- -- a -- [num]
      combo D F [shift]
    layer num
      __ __ __ __ 1 __ __
    """
  all = strokes_in(text)
  expect spelled_strokes(text, '!') == "[D+F][T]J"
  expect all['!'][0].kept_from(all['1'][0])?.size == 0
  expect all['!'][0].kept_from(all['A'][0]) == all['A'][0].grip.holds
}

test "a combo that's reached through a layer can't be used without it" {
  text = "layer base\n -- -- -- -- a -- [num]\n layer num\n __ __ __ __ 1 __ __\n combo D F [shift]"
  expect spelled_strokes(text, '!') == "[D+F][T]J" and spelled_strokes(text, 'A') == ""
}

// Each layer has the key to the next, under the next finger. The last has a character on every key.
test "nine fingers can hold nested layers, and then only the tenth can type" {
  keyboard = board.parse(
    board.Finger.all.map(finger => "{finger.name} {Int(finger)} 0 {finger.label} home").join("\n")
  )
  var text = ""
  for layer in 0..9 {
    words = List.filled_by(10, key => if key == layer { "[layer{layer + 1}]" } else { "--" })
    text += "layer layer{layer}\n{words.join(" ")}\n"
  }

  all = character_strokes(keyboard, text + "layer layer9\n0 1 2 3 4 5 6 7 8 9")
  expect all.keys() == ['9']
  expect all['9'].map(stroke => stroke.grip.holds.map(hold => hold.key)) == [keyboard.keys[..9]]
}

// For each character, the keys that are held and tapped in each stroke that types it.
fn keys_used(
  keyboard: Board,
  layout: model.Layout,
) -> Map<Char, List<(List<(Key, Key?)>, List<Key>)>> {
  all = character_strokes(keyboard, written.keymap_text(layout))
  Map.of(
    all.keys(),
    character => (
      character,
      all[character].map(
        stroke => (stroke.grip.holds.map(hold => (hold.key, hold.partner)), stroke.taps)
      ),
    ),
  )
}

// The time and memory that text takes depend on a keymap only through these strokes.
test "on any keymap, layers that type nothing add no ways to search" (seed: u64) {
  var rng = random.new(seed)
  slow_board = drawn.random_keyboard(edit rng)
  keyboard = board.parse(written.board_text(slow_board))
  var layout = drawn.random_layout(slow_board, edit rng)
  plain = keys_used(keyboard, layout)
  for _ in 0..=rng.below(8) { _ = alter.add_layer(edit layout, [], edit rng) }
  expect keys_used(keyboard, layout) == plain
}

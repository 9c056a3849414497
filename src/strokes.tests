import random
import ./model
import ./model/alter
import ./model/drawn
import ./model/written
import ./samples { character_strokes, name_of, strokes_in }

fn ways(keymap_text: Str, character: Char) -> Text {
  all = strokes_in(keymap_text)
  described(all.get(character) else return "")
}

// Lists ways to type a character, with the held keys in brackets.
fn described(found: [Stroke]) -> Text {
  words = found.map(stroke => {
    held = stroke.grip.holds.map(hold => "[{name_of_hold(hold)}]").join("")
    held + stroke.taps.map(tap => name_of(tap)).join("+")
  })

  words.sorted().join(" ")
}

fn name_of_hold(hold: Hold) -> Text {
  partner = hold.partner else return name_of(hold.key)
  "{name_of(hold.key)}+{name_of(partner)}"
}

test "a character under the finger that holds its layer can't be typed" {
  text = "layer base\n r d f[sym] g j -- --\n layer sym\n 1 2 3 4 5 -- --\n combo D G x"
  expect ways(text, each('1', '3', '4', 'x')) == ""
  expect ways(text, '2') == "[F]D" and ways(text, 'f') == "F"
}

test "a capital uses any shift key but its own finger's" {
  text = "layer base\n r d f[shift] g j[shift] -- --"
  expect ways(text, 'D') == "[F]D [J]D"
  expect ways(text, 'R') == "[J]R" and ways(text, 'J') == "[F]J"
}

test "a combo can be shifted, be on a layer, or be pressed by one finger" {
  text = """
    layer base
      r d f g j [shift] [sym]
      combo D F q
      combo R F z
    layer sym
      -- -- -- -- -- __ __
      combo D J =
    """
  expect ways(text, 'q') == "D+F" and ways(text, 'Q') == "[L]D+F" and ways(text, 'z') == "R+F"
  expect ways(text, '=') == "[T]D+J" and ways(text, '+') == "[L][T]D+J"
}

test "a layer can be reached through another, but not with the same finger" {
  text = """
    layer base
      -- -- [one] -- -- -- --
    layer one
      [two] -- -- -- -- [three] --
    layer two
      -- -- -- -- 2 -- --
    layer three
      -- -- -- -- 3 -- --
    """
  expect ways(text, '2') == "" and ways(text, '3') == "[F][L]J"
}

test "a layer that covers the shift key has to be let go before shift is added" {
  all = strokes_in("layer base\n -- -- a -- -- [shift] [num]\n layer num\n -- -- 1 -- -- -- __")
  expect all['!'][0].kept_from(all['1'][0])?.size == 0
  expect all['!'][0].kept_from(all['A'][0]) == all['A'][0].grip.holds
  expect all['1'][0].kept_from(all['!'][0]) == all['1'][0].grip.holds
  expect all['!'][0].kept_from(all['!'][0])?.size == 2
  expect all['!'][0].kept_from(rest())?.size == 0
}

// The ways that can follow a stroke with no keys held.
fn fresh_ways(keymap_text: Str, character: Char) -> Text {
  described(
    strokes_in(keymap_text)[character].filter(stroke => stroke.kept_from(rest()) is not none)
  )
}

test "a layer is needed for its own key, even if the first layer has the character elsewhere" {
  text = "layer base\n r d f g j -- [more]\n layer more\n __ __ __ __ g __ __"
  expect ways(text, 'g') == "G [T]G [T]J" and fresh_ways(text, 'g') == "G [T]J"
}

test "a layer isn't needed for a combo that it repeats, whichever key is written first" {
  repeated = "layer more\n __ __ __ __ __ __ __\n combo {each("D F", "F D")} x"
  expect fresh_ways("layer base\n r d f g j -- [more]\n combo D F x\n {repeated}", 'x') == "D+F"
}

test "a layer isn't needed to reach a shift key that works without it" {
  text =
    "layer base\n r d f g j [shift] [more]\n layer more\n __ __ __ __ __ {each("__", "[shift]")} __"
  expect fresh_ways(text, 'J') == "[L]J"
}

test "a key that's let go can't be pressed again unless it's needed again" {
  all = strokes_in("layer base\n -- a -- -- b [shift] [num]\n layer num\n -- __ -- -- 1 -- __")
  with_both = all['A'].first_where(stroke => stroke.grip.holds.size == 2) else panic("no such way")
  expect with_both.kept_from(all['!'][0])?.size == 2
  expect with_both.kept_from(all['1'][0]) is none
}

test "a held combo's fingers neither tap nor hold anything else" {
  text = """
    layer base
      [shift] d[shift] f g j -- --
      combo D F [num]
    layer num
      1[shift] 2[shift] 3 4 5 -- --
    """
  expect ways(text, '5') == "[D+F]J" and ways(text, each('1', '2', '3', '4', '%')) == ""
}

test "a combo goes down only while its layer is the last one on, but can stay under a later one" {
  text = """
    layer base
      -- -- -- -- a -- [num]
      combo D F [shift]
    layer num
      __ __ __ __ 1 __ __
    """
  all = strokes_in(text)
  expect ways(text, '!') == "[D+F][T]J"
  expect all['!'][0].kept_from(all['1'][0])?.size == 0
  expect all['!'][0].kept_from(all['A'][0]) == all['A'][0].grip.holds
}

test "a combo that's reached through a layer can't be used without it" {
  text = "layer base\n -- -- -- -- a -- [num]\n layer num\n __ __ __ __ 1 __ __\n combo D F [shift]"
  expect ways(text, '!') == "[D+F][T]J" and ways(text, 'A') == ""
}

test "a layer isn't needed to reach a held combo that it repeats, whichever key is written first" {
  repeated = "layer more\n __ __ __ __ __ __ __\n combo {each("R F", "F R")} [shift]"
  text = "layer base\n r d f g j -- [more]\n combo R F [shift]\n {repeated}"
  expect fresh_ways(text, 'J') == "[R+F]J"
}

// Each layer has the key to the next, under the next finger. The last has a character on every key.
test "nine fingers can hold nested layers, and then only the tenth can type" {
  keyboard = board.parse(
    board.Finger.all.map(finger => "{finger.name} {Int(finger)} 0 {finger.label} home").join("\n")
  )
  var text = ""
  for layer in 0..9 {
    words = List.filled_by(10, key => if key == layer { "[layer{layer + 1}]" } else { "--" })
    text += "layer layer{layer}\n{words.join(" ")}\n"
  }

  all = character_strokes(keyboard, text + "layer layer9\n0 1 2 3 4 5 6 7 8 9")
  expect all.keys() == ['9']
  expect all['9'].map(stroke => stroke.grip.holds.map(hold => hold.key)) == [keyboard.keys[..9]]
}

// For each character, the keys that are held and tapped in each way to type it.
fn keys_used(
  keyboard: Board,
  layout: model.Layout,
) -> Map<Char, List<(List<(Key, Key?)>, List<Key>)>> {
  all = character_strokes(keyboard, written.keymap_text(layout))
  Map.of(
    all.keys(),
    character => (
      character,
      all[character].map(
        stroke => (stroke.grip.holds.map(hold => (hold.key, hold.partner)), stroke.taps)
      ),
    ),
  )
}

// The time and memory that text takes depend on a keymap only through these ways.
test "on any keymap, layers that type nothing add no ways to search" (seed: u64) {
  var rng = random.new(seed)
  slow_board = drawn.random_keyboard(edit rng)
  keyboard = board.parse(written.board_text(slow_board))
  var layout = drawn.random_layout(slow_board, edit rng)
  plain = keys_used(keyboard, layout)
  for _ in 0..=rng.below(8) { _ = alter.add_layer(edit layout, [], edit rng) }
  expect keys_used(keyboard, layout) == plain
}

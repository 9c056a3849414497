import ./samples { name_of, strokes_in }

// Lists the ways to type a character, with the held keys in brackets.
fn ways(keymap_text: Str, character: Char) -> Text {
  all = strokes_in(keymap_text)
  found = all.get(character) else return ""
  described = found.map(stroke => {
    held = stroke.grip.holds.map(hold => "[{name_of(hold.key)}]").join("")
    held + stroke.taps.map(tap => name_of(tap)).join("+")
  })

  described.sorted().join(" ")
}

test "a character under the finger that holds its layer can't be typed" {
  text = "layer base\n r d f[sym] g j -- --\n layer sym\n 1 2 3 4 5 -- --\n combo D G x"
  expect ways(text, each('1', '3', '4', 'x')) == ""
  expect ways(text, '2') == "[F]D" and ways(text, 'f') == "F"
}

test "a capital uses any shift key but its own finger's" {
  text = "layer base\n r d f[shift] g j[shift] -- --"
  expect ways(text, 'D') == "[F]D [J]D"
  expect ways(text, 'R') == "[J]R" and ways(text, 'J') == "[F]J"
}

test "a combo can be shifted, be on a layer, or be pressed by one finger" {
  text = """
    layer base
      r d f g j [shift] [sym]
      combo D F q
      combo R F z
    layer sym
      -- -- -- -- -- __ __
      combo D J =
    """
  expect ways(text, 'q') == "D+F" and ways(text, 'Q') == "[L]D+F" and ways(text, 'z') == "R+F"
  expect ways(text, '=') == "[T]D+J" and ways(text, '+') == "[L][T]D+J"
}

test "a layer can be reached through another, but not with the same finger" {
  text = """
    layer base
      -- -- [one] -- -- -- --
    layer one
      [two] -- -- -- -- [three] --
    layer two
      -- -- -- -- 2 -- --
    layer three
      -- -- -- -- 3 -- --
    """
  expect ways(text, '2') == "" and ways(text, '3') == "[F][L]J"
}

test "a layer that covers the shift key has to be let go before shift is added" {
  all = strokes_in("layer base\n -- -- a -- -- [shift] [num]\n layer num\n -- -- 1 -- -- -- __")
  expect all['!'][0].kept_from(all['1'][0]).is_empty()
  expect all['!'][0].kept_from(all['A'][0]) == all['A'][0].grip.holds
  expect all['1'][0].kept_from(all['!'][0]) == all['1'][0].grip.holds
  expect all['!'][0].kept_from(all['!'][0]).size == 2
  expect all['!'][0].kept_from(rest()).is_empty()
}

// Each layer has the key to the next, under the next finger. The last has a character on every key.
test "nine fingers can hold nested layers, and then only the tenth can type" {
  keyboard = board.parse(
    Finger.all.map(finger => "{finger.name} {Int(finger)} 0 {finger.label} home").join("\n")
  )
  var text = ""
  for layer in 0..9 {
    words = List.filled_by(10, key => if key == layer { "[layer{layer + 1}]" } else { "--" })
    text += "layer layer{layer}\n{words.join(" ")}\n"
  }

  all = repertoire(keyboard, keymap.parse(text + "layer layer9\n0 1 2 3 4 5 6 7 8 9", keyboard))
  expect all.keys() == ['9']
  expect all['9'].map(stroke => stroke.grip.holds.map(hold => hold.key)) == [keyboard.keys[..9]]
}

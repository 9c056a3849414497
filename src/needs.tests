import ./samples { spelled, spelled_strokes, strokes_in }
import ./strokes { rest }

// The strokes that can follow a stroke with no keys held.
fn fresh_strokes(keymap_text: Str, character: Char) -> Text {
  spelled(strokes_in(keymap_text)[character].filter(stroke => stroke.kept_from(rest()) is not none))
}

test "a layer is needed for its own key, even if the first layer has the character elsewhere" {
  text = "layer base\n r d f g j -- [more]\n layer more\n __ __ __ __ g __ __"
  expect spelled_strokes(text, 'g') == "G [T]G [T]J" and fresh_strokes(text, 'g') == "G [T]J"
}

test "a layer isn't needed for a combo that it repeats, whichever key is written first" {
  repeated = "layer more\n __ __ __ __ __ __ __\n combo {each("D F", "F D")} x"
  expect fresh_strokes("layer base\n r d f g j -- [more]\n combo D F x\n {repeated}", 'x') == "D+F"
}

test "a layer isn't needed to reach a shift key that works without it" {
  text =
    "layer base\n r d f g j [shift] [more]\n layer more\n __ __ __ __ __ {each("__", "[shift]")} __"
  expect fresh_strokes(text, 'J') == "[L]J"
}

test "a layer isn't needed to reach a held combo that it repeats, whichever key is written first" {
  repeated = "layer more\n __ __ __ __ __ __ __\n combo {each("R F", "F R")} [shift]"
  text = "layer base\n r d f g j -- [more]\n combo R F [shift]\n {repeated}"
  expect fresh_strokes(text, 'J') == "[R+F]J"
}

test "a key that's let go can't be pressed again unless it's needed again" {
  all = strokes_in("layer base\n -- a -- -- b [shift] [num]\n layer num\n -- __ -- -- 1 -- __")
  with_both =
    all['A'].first_where(stroke => stroke.grip.holds.size == 2) else panic("no such stroke")
  expect with_both.kept_from(all['!'][0])?.size == 2
  expect with_both.kept_from(all['1'][0]) is none
}

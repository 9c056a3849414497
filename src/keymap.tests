import ./samples { key, small_board }

const sample = """
  shifted , ;
  layer base
    r  [[shift] # ]  enter  [low] space[high]
    combo D F é
  layer low
    1  2 3 --  __  __ __
    combo R F tab
  layer high
    !  __ __ __  __  __ __
  """

test "a key can be tapped, held or both" {
  keymap = parse(sample, small_board())
  expect List.filled_by(7, index => keymap.binding(index, [])) == [
    Binding { tap: 'r' },
    Binding { tap: '[', hold: :shift },
    Binding { tap: '#' },
    Binding { tap: ']' },
    Binding { tap: '\n' },
    Binding { hold: :layer(1) },
    Binding { tap: ' ', hold: :layer(2) },
  ]
}

test "the last active layer decides, and a transparent key shows the next active one" {
  keymap = parse(sample, small_board())
  expect keymap.binding(0, [:layer(2), :layer(1)]).tap == '!'
  expect keymap.binding(2, [:layer(2), :layer(1)]).tap == '3'
  expect keymap.binding(2, [:layer(2)]).tap == '#'
  expect keymap.binding(3, [:layer(1)]) == Binding {}
}

test "a combo belongs to its layer" {
  keymap = parse(sample, small_board())
  expect keymap.combos([:shift]) == [Combo { first: key("D"), second: key("F"), output: 'é' }]
  expect keymap.combos([:layer(1)]) == [Combo { first: key("R"), second: key("F"), output: '\t' }]
  expect keymap.combos([:layer(1), :layer(2)]).is_empty()
}

fn is_blank(last_key: Str) -> Bool {
  parse("layer base\n a b c d e f g\n layer more\n __ -- __ -- __ __ {last_key}", small_board())
    .is_blank(1)
}

test "a layer is blank unless it types something or leads somewhere" {
  expect is_blank(each("__", "--"))
  expect not is_blank(each("a", "[shift]", "[more]", "--\n combo D F x"))
}

test "shift gives capitals and US symbols, unless the keymap says otherwise" {
  keymap = parse(sample, small_board())
  shifted = "aé`10-=[]\\;'./,! \t\n".char_list().filter_map(plain => keymap.shifted(plain))
  expect shifted == `AÉ~!)_+{}|:">?;! `.char_list()
}

test "shift gives every digit its US symbol" {
  keymap = parse(sample, small_board())
  expect "0123456789".char_list().filter_map(digit => keymap.shifted(digit))
    == ")!@#$%^&*(".char_list()
}

fn refusal(text: Str) -> Text {
  keyboard = small_board()
  _ = parse(text, keyboard) catch e { return "{e.line_number else 0}: {e.message}" }
  "accepted"
}

test refusal {
  ""                                  => "0: the keymap has no layers"
  "layer a\nx"                        => "0: layer a has 1 key, but the board has 7"
  "layer a\n1 2 3 4 5 6 7 8"          => "0: layer a has 8 keys, but the board has 7"
  "x"                                 => "1: expected layer NAME before any keys or combos"
  "layer"                             => "1: expected layer NAME"
  "layer shift"                       => "1: shift is built in: change it with shifted lines"
  "layer [a]"                         => "1: a layer's name can't have [ in it"
  "layer a\nlayer a"                  => "2: there is already a layer named a"
  "layer a\n[b]"                      => "2: [b] names no layer"
  "layer a\n[a]"                      => "2: a is the first layer, which is always on"
  "layer a\nesc"                      => "2: esc isn't one character, space, tab or enter"
  "shifted a"                         => "1: expected shifted CHARACTER CHARACTER"
  "shifted a b\nshifted a c"          => "2: a already has a shifted line"
  "layer a\ncombo D F"                => "2: expected combo KEY KEY CHARACTER"
  "layer a\ncombo D Z x"              => "2: the board has no key named Z"
  "layer a\ncombo Z D x"              => "2: the board has no key named Z"
  "layer a\ncombo D D x"              => "2: a combo needs two different keys"
  "layer a\ncombo D F x\ncombo F D y" => "3: F and D already make a combo on this layer"
}

test "one finger can't press two keys that are far apart" {
  wide = board.parse("A 0 0 left-ring home\nB 0 2 left-ring")
  expect parse("layer base\na b\ncombo A B c", wide) fails Mistake {
    line_number: 3,
    message: "A and B are too far apart for left-ring to press both",
  }
}

test "one finger can press two keys up to 1.5 key widths apart" {
  keyboard = board.parse("A 0 0 left-ring home\nB 0 1.5 left-ring\nC 0 -1.501 left-ring")
  expect parse("layer base\na b c\ncombo A B x", keyboard) succeeds
  expect parse("layer base\na b c\ncombo A C x", keyboard) fails Mistake { line_number: 3, .. }
}

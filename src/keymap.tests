import ./samples { key, small_board }

const sample = """
  shifted , ;
  layer base
    r  [[shift] # ]  enter  [low] space[high]
    combo D F é
  layer low
    1  2 3 --  __  __ __
    combo R F tab
  layer high
    !  __ __ __  __  __ __
  """

test "a key can be tapped, held or both" {
  keymap = parse(sample, small_board())
  expect List.filled_by(7, index => keymap.binding(index, [])) == [
    Binding { tap: :character('r') },
    Binding { tap: :character('['), hold: :shift },
    Binding { tap: :character('#') },
    Binding { tap: :character(']') },
    Binding { tap: :character('\n') },
    Binding { hold: :layer(1) },
    Binding { tap: :character(' '), hold: :layer(2) },
  ]
}

test "the last active layer decides, and a transparent key shows the next active one" {
  keymap = parse(sample, small_board())
  expect keymap.binding(0, [:layer(2), :layer(1)]).tap == :character('!')
  expect keymap.binding(2, [:layer(2), :layer(1)]).tap == :character('3')
  expect keymap.binding(2, [:layer(2)]).tap == :character('#')
  expect keymap.binding(3, [:layer(1)]) == Binding {}
}

test "a combo belongs to its layer" {
  keymap = parse(sample, small_board())
  expect keymap.combos([:shift])
    == [Combo { first: key("D"), second: key("F"), binding: Binding { tap: :character('é') } }]
  expect keymap.combos([:layer(1)])
    == [Combo { first: key("R"), second: key("F"), binding: Binding { tap: :character('\t') } }]
  expect keymap.combos([:layer(1), :layer(2)]).is_empty()
}

fn is_blank(last_key: Str) -> Bool {
  parse("layer base\n a b c d e f g\n layer more\n __ -- __ -- __ __ {last_key}", small_board())
    .is_blank(1)
}

test "a layer is blank unless it types something or leads somewhere" {
  expect is_blank(each("__", "--"))
  expect not is_blank(each("a", `{shift}`, "[shift]", "[more]", "--\n combo D F x"))
  expect not is_blank("--\n combo D F [shift]")
}

fn outputs(characters: Str) -> List<Output> {
  characters.char_list().map(each => Output.character(each))
}

test "shift gives capitals and US symbols, unless the keymap says otherwise" {
  keymap = parse(sample, small_board())
  shifted = outputs("aé`10-=[]\\;'./,! \t\n").filter_map(plain => keymap.shifted(plain))
  expect shifted == outputs(`AÉ~!)_+{}|:">?;! `)
}

test "shift gives every digit its US symbol" {
  keymap = parse(sample, small_board())
  expect outputs("0123456789").filter_map(digit => keymap.shifted(digit)) == outputs(")!@#$%^&*(")
}

const accents = """
  dead acute e é
  layer base
    \{shift}[shift] \{low} <acute>[low]
  dead acute E É space '
    \{[low] } < >
    combo D F <low>
    combo R F \{shift}
  layer low
    __ __ __ __ __ __ __
  shifted <acute> x
  shifted > <low>
  dead low c ç
  """

test "a one-shot key or a dead key can stand for any key's or combo's character" {
  keymap = parse(accents, small_board())
  expect List.filled_by(7, index => keymap.binding(index, [])) == [
    Binding { tap: :one_shot(:shift), hold: :shift },
    Binding { tap: :one_shot(:layer(1)) },
    Binding { tap: :dead("acute"), hold: :layer(1) },
    Binding { tap: :character('{'), hold: :layer(1) },
    Binding { tap: :character('}') },
    Binding { tap: :character('<') },
    Binding { tap: :character('>') },
  ]
  expect keymap.combos([]).map(combo => combo.binding.tap) == [:dead("low"), :one_shot(:shift)]
}

test "dead lines can stand anywhere, and add up" {
  expect parse(accents, small_board()).dead_pairs.map((pair, typed) => "{pair.0} {pair.1}{typed}")
    == ["acute eé", "acute EÉ", "acute  '", "low cç"]
}

test "shift leaves one-shot keys and dead keys unchanged, unless a shifted line has the dead key" {
  keymap = parse(accents, small_board())
  unchanged = each(Output.one_shot(:layer(1)), Output.dead("low"))
  expect keymap.shifted(unchanged) == unchanged
  expect keymap.shifted(:dead("acute")) == :character('x')
  expect keymap.shifted(:character('>')) == :dead("low")
}

fn combo_binding(word: Str) -> Binding {
  text = "layer base\n a b c d e f g\n combo D F {word}\n layer low\n 1 2 3 4 5 6 7\n dead hat e ê"
  parse(text, small_board()).combos([])[0].binding
}

test combo_binding {
  "[low]"          => Binding { tap: none, hold: :layer(1) }
  "enter[shift]"   => Binding { tap: :character('\n'), hold: :shift }
  `{shift}[shift]` => Binding { tap: :one_shot(:shift), hold: :shift }
  "<hat>[low]"     => Binding { tap: :dead("hat"), hold: :layer(1) }
  "[[low]"         => Binding { tap: :character('['), hold: :layer(1) }
  "["              => Binding { tap: :character('['), hold: none }
  "]"              => Binding { tap: :character(']'), hold: none }
}

fn refusal(text: Str) -> Text {
  keyboard = small_board()
  _ = parse(text, keyboard) catch e { return "{e.line_number else 0}: {e.message}" }
  "accepted"
}

test refusal {
  ""                                  => "0: the keymap has no layers"
  "layer a\nx"                        => "0: layer a has 1 key, but the board has 7"
  "layer a\n1 2 3 4 5 6 7 8"          => "0: layer a has 8 keys, but the board has 7"
  "x"                                 => "1: expected layer NAME before any keys or combos"
  "layer"                             => "1: expected layer NAME"
  "layer shift"                       => "1: shift is built in: change it with shifted lines"
  "layer [a]"                         => "1: a layer's name can't have [ in it"
  "layer a\nlayer a"                  => "2: there is already a layer named a"
  "layer a\n[b]"                      => "2: [b] names no layer"
  "layer a\n[a]"                      => "2: a is the first layer, which is always on"
  "layer a\nesc"                      => "2: esc isn't one character, space, tab or enter"
  "shifted a"                         => "1: expected shifted CHARACTER CHARACTER"
  "shifted a b\nshifted a c"          => "2: a already has a shifted line"
  "layer a\ncombo D F"                => "2: expected combo KEY KEY CHARACTER"
  "layer a\ncombo D Z x"              => "2: the board has no key named Z"
  "layer a\ncombo Z D x"              => "2: the board has no key named Z"
  "layer a\ncombo D D x"              => "2: a combo needs two different keys"
  "layer a\ncombo D F x\ncombo F D y" => "3: F and D already make a combo on this layer"
  "layer a\ncombo D F [b]"            => "2: [b] names no layer"
  "layer a\ncombo D F x[a]"           => "2: a is the first layer, which is always on"
  "layer a\ncombo D F --"             => "2: -- isn't one character, space, tab or enter"
  "layer a\ncombo D F __"             => "2: __ isn't one character, space, tab or enter"
  "layer a\n\{b}"                     => "2: \{b} names no layer"
  "layer a\ncombo D F \{}"            => "2: \{} names no layer"
  "layer a\n\{a}[shift]"              => "2: a is the first layer, which is always on"
  "shifted \{shift} a"                => "1: a shifted line can't have a one-shot key"
  "shifted a \{shift}"                => "1: a shifted line can't have a one-shot key"
  "layer a\n<x>\ndead y a b"          => "2: <x> has no dead line"
  "layer a\ncombo D F <>"             => "2: <> has no dead line"
  "shifted <x> a"                     => "1: <x> has no dead line"
  "shifted a <x>"                     => "1: <x> has no dead line"
  "dead x[ a b"                       => "1: a dead key's name can't have [ in it"
  "dead"                              => "1: expected dead NAME, and then pairs of characters"
  "dead x"                            => "1: expected dead NAME, and then pairs of characters"
  "dead x a b c"                      => "1: c is only half a pair"
  "dead x <x> b"                      => "1: <x> isn't one character, space, tab or enter"
  "dead x a --"                       => "1: -- isn't one character, space, tab or enter"
  "dead x a b a b"                    => "1: <x> already has a pair for a"
  "dead x a b\ndead x a c"            => "2: <x> already has a pair for a"
}

test "two keys can't make one combo to tap and another to hold" {
  expect refusal("layer a\ncombo D F x\ncombo F D [shift]")
    == "3: F and D already make a combo on this layer"
}

test "one finger can't press two keys that are far apart" {
  wide = board.parse("A 0 0 left-ring home\nB 0 2 left-ring")
  expect parse("layer base\na b\ncombo A B {each("c", "[shift]")}", wide) fails Mistake {
    line_number: 3,
    message: "A and B are too far apart for left-ring to press both",
  }
}

test "one finger can press two keys up to 1.5 key widths apart" {
  keyboard = board.parse("A 0 0 left-ring home\nB 0 1.5 left-ring\nC 0 -1.501 left-ring")
  expect parse("layer base\na b c\ncombo A B x", keyboard) succeeds
  expect parse("layer base\na b c\ncombo A C x", keyboard) fails Mistake { line_number: 3, .. }
}

test "a finger's reach is measured to a millionth too" {
  keyboard = board.parse("A 0 0 left-ring home\nB 0.001 1.5 left-ring\nC 0.002 -1.5 left-ring")
  expect parse("layer base\na b c\ncombo A B x", keyboard) succeeds
  expect parse("layer base\na b c\ncombo A C x", keyboard) fails Mistake { line_number: 3, .. }
}

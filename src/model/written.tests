// Writes out the slow typist's boards, keymaps and prices, as a user would.
import ../model { Cell, Keyboard, Layout, Prices, Sign }

pub const finger_names: List<Text> = "pinky ring middle index thumb".words()
    .map(name => "left-{name}")
  + "thumb index middle ring pinky".words().map(name => "right-{name}")

const key_names = "RDFGJLTUVWXYZ".char_list()

pub fn board_text(keyboard: Keyboard) -> Text {
  var text = ""
  for at, key in keyboard.keys {
    position = "{thousandths(key.spot.0)} {thousandths(key.spot.1)}"
    home = if key.is_home { "home" } else { "" }
    text += "{key_names[at]} {position} {finger_names[key.finger]} {home}\n"
  }

  text
}

pub fn cost_options(prices: Prices) -> Text {
  "--repeat-cost {thousandths(prices.repeat)} --stretch-cost {thousandths(prices.stretch)}"
    + " --press-cost {thousandths(prices.press)} --hold-cost {thousandths(prices.hold)}"
}

fn thousandths(amount: Int) -> Text {
  sign = if amount < 0 { "-" } else { "" }
  "{sign}{amount.abs() / 1000}.{(amount.abs() % 1000).zero_pad(3)}"
}

pub fn keymap_text(layout: Layout) -> Text {
  var text = ""
  for layer, cells in layout.layers {
    text += "layer layer{layer}\n{cells.map(cell => word_for(cell)).join(" ")}\n"
    for chord in layout.chords.filter(chord => chord.layer == layer) {
      word = word_for(Cell { tap: chord.output, hold: chord.hold })
      text += "combo {key_names[chord.keys[0]]} {key_names[chord.keys[1]]} {word}\n"
    }
  }

  for from, to in layout.shifts { text += "shifted {spelled(from)} {spelled(to)}\n" }
  for (accent, first), typed in layout.accented {
    text += "dead accent{accent} {name_of(first)} {name_of(typed)}\n"
  }

  text
}

pub fn name_of(character: Char) -> Text {
  if character == '\n' { "enter" } else { "{character}" }
}

fn effect_name(layer: Int) -> Text {
  if layer == 0 { "shift" } else { "layer{layer}" }
}

fn spelled(sign: Sign) -> Text {
  match sign {
    :letter(character) => name_of(character)
    :once(layer) => "\{{effect_name(layer)}}"
    :accent(accent) => "<accent{accent}>"
  }
}

fn word_for(cell: Cell?) -> Text {
  filled = cell else return "__"
  var word = ""
  if filled.tap is some(sign) { word += spelled(sign) }
  if filled.hold is some(hold) { word += "[{effect_name(hold)}]" }
  if word == "" { "--" } else { word }
}

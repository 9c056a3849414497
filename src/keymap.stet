// A keymap: what each of a board's keys does on each layer, and what pairs of keys do together.
import unicode
import ./board { Board, Key }
import ./syntax { Line, Mistake }

// What holding a key does. A layer is named by its position in the keymap.
pub type Effect = shift | layer(Size)

// A key may type a character when it's tapped, have an effect while it's held, both or neither.
pub data Binding { tap: Char? = none, hold: Effect? = none }

pub data Combo { first: Key, second: Key, output: Char }

// There's a binding for each of the board's keys, which is none if the key is transparent.
data Layer { name: Text, bindings: List<Binding?> = [], combos: List<Combo> = [] }

pub type Keymap { layers: List<Layer> = [], shift_pairs: Map<Char, Char> = Map() }

const us_plain = "`1234567890-=[]\\;',./".char_list()
const us_shifted = `~!@#$%^&*()_+{}|:"<>?`.char_list()

// One finger can press two keys at once if their centers are no farther apart than this.
const fingertip_span: board.Widths = 1.5

fn is_active(layer: Size, effects: [Effect]) -> Bool { layer == 0 or effects.has(:layer(layer)) }

// As in QMK and ZMK, the last active layer on which the key isn't transparent decides.
pub fn Keymap.binding(self, key_index: Size, effects: [Effect]) -> Binding {
  for index, layer in reverse @layers {
    if is_active(index, effects) and layer.bindings[key_index] is some(binding) { return binding }
  }

  Binding {}
}

// Only the combos of the last active layer work.
pub fn Keymap.combos(self, effects: [Effect]) -> [Combo] {
  for index, layer in reverse @layers {
    if is_active(index, effects) { return layer.combos }
  }

  panic("the first layer is always active")
}

// Whether the layer has only `__` and `--`, and no combos.
pub fn Keymap.is_blank(self, layer: Size) -> Bool {
  @layers[layer].combos.is_empty()
    and @layers[layer].bindings.all(binding => binding is none or binding == Binding {})
}

// What a key that types `plain` gives with shift held. Shift makes tab and enter into commands.
pub fn Keymap.shifted(self, plain: Char) -> Char? {
  if @shift_pairs.get(plain) is some(chosen) { return chosen }
  if us_plain.find(plain) is some(at) { return us_shifted[at] }
  if plain is '\t' | '\n' { none } else { unicode.upper_char(plain) }
}

pub fn parse(text: Str, keyboard: Board) -> Keymap {
  lines = syntax.lines(text)
  names = layer_names(lines)
  var keymap = Keymap {}
  for line in lines { keymap.add_line(line, names, keyboard) }

  if keymap.layers.is_empty() { fail Mistake { message: "the keymap has no layers" } }
  for layer in keymap.layers {
    if layer.bindings.size != keyboard.keys.size {
      count = layer.bindings.size.with_noun("key", "keys")
      fail Mistake {
        message: "layer {layer.name} has {count}, but the board has {keyboard.keys.size}",
      }
    }
  }

  keymap
}

// The names are found first, since a key can hold a layer that's further down the file.
fn layer_names(lines: [Line]) -> List<Text> {
  var names = List<Text>()
  for line in lines {
    if line.words[0] != "layer" { continue }
    [_, name] = line.words else fail line.mistake("expected layer NAME")
    if name == "shift" {
      fail line.mistake("shift is built in: change it with shifted lines")
    }

    if name.has('[') { fail line.mistake("a layer's name can't have [ in it") }
    if names.has(name) { fail line.mistake("there is already a layer named {name}") }
    names.push(name)
  }

  names
}

fn Keymap.add_line(edit self, line: Line, names: [Text], keyboard: Board) {
  match line.words {
    ["layer", name] => @layers.push(Layer { name })
    ["shifted", ..] => @add_shift_pair(line)
    ["combo", ..] => @current_layer(line).add_combo(line, keyboard)
    else => for word in line.words {
      @current_layer(line).bindings.push(parse_binding(line, word, names))
    }
  }
}

fn Keymap.current_layer(self, line: Line) -> edit Layer fails Mistake {
  if @layers.is_empty() {
    fail line.mistake("expected layer NAME before any keys or combos")
  }

  @layers[@layers.size - 1]
}

fn Keymap.add_shift_pair(edit self, line: Line) {
  [_, from, to] = line.words else fail line.mistake("expected shifted CHARACTER CHARACTER")
  plain = parse_character(line, from)
  if @shift_pairs.has(plain) { fail line.mistake("{from} already has a shifted line") }
  @shift_pairs[plain] = parse_character(line, to)
}

fn Layer.add_combo(edit self, line: Line, keyboard: Board) {
  [_, one, other, output] = line.words else fail line.mistake("expected combo KEY KEY CHARACTER")
  first = keyboard.key_named(one) else fail line.mistake("the board has no key named {one}")
  second = keyboard.key_named(other) else fail line.mistake("the board has no key named {other}")
  if first == second { fail line.mistake("a combo needs two different keys") }
  if first.finger == second.finger and first.center.distance(second.center) > fingertip_span {
    fail line.mistake("{one} and {other} are too far apart for {first.finger.label} to press both")
  }

  pair = [first, second]
  if @combos.any(combo => pair.has(combo.first) and pair.has(combo.second)) {
    fail line.mistake("{one} and {other} already make a combo on this layer")
  }

  @combos.push(Combo { first, second, output: parse_character(line, output) })
}

fn parse_binding(line: Line, word: Str, names: [Text]) -> Binding? {
  if word == "__" { return none }
  if word == "--" { return Binding {} }
  if word.strip_suffix("]") is some(opened) and opened.cut_last('[') is (tap, some(held)) {
    return Binding {
      tap: if tap.is_empty() { none } else { parse_character(line, tap) },
      hold: parse_effect(line, held, names),
    }
  }

  Binding { tap: parse_character(line, word) }
}

fn parse_effect(line: Line, name: Str, names: [Text]) -> Effect {
  if name == "shift" { return :shift }
  index = names.find_where(known => known == name) else fail line.mistake("[{name}] names no layer")
  if index == 0 {
    fail line.mistake("{name} is the first layer, which is always on")
  }

  :layer(index)
}

fn parse_character(line: Line, word: Str) -> Char {
  match word {
    "space" => ' '
    "tab" => '\t'
    "enter" => '\n'
    else => {
      [only] =
        word.char_list() else fail line.mistake("{word} isn't one character, space, tab or enter")
      only
    }
  }
}

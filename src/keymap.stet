// A keymap: what each of a board's keys does on each layer, and what pairs of keys do together.
import unicode
import ./board { Board, Key }
import ./syntax { Line, Mistake }

// What a held key or a one-shot key turns on. A layer is named by its position in the keymap.
pub type Effect = shift | layer(Size)

// What a tap or a combo gives. A dead key goes by its name.
pub type Output = character(Char) | one_shot(Effect) | dead(Text)

// A key or a combo may give something when it's tapped, and may have an effect while it's held.
pub data Binding { tap: Output? = none, hold: Effect? = none }

pub data Combo { first: Key, second: Key, binding: Binding }

// There's a binding for each of the board's keys, which is none if the key is transparent.
data Layer { name: Text, bindings: List<Binding?> = [], combos: List<Combo> = [] }

// What a dead key types when it's followed by a character.
pub type DeadPairs = Map<(Text, Char), Char>

pub type Keymap {
  layers: List<Layer> = [],
  shift_pairs: Map<Output, Output> = Map(),
  pub readonly dead_pairs: DeadPairs,
}

const us_plain = "`1234567890-=[]\\;',./".char_list()
const us_shifted = `~!@#$%^&*()_+{}|:"<>?`.char_list()

// One finger can press two keys at once if their centers are no farther apart than this.
const fingertip_span: board.Widths = 1.5

fn is_active(layer: Size, effects: [Effect]) -> Bool { layer == 0 or effects.has(:layer(layer)) }

// As in QMK and ZMK, the last active layer on which the key isn't transparent decides.
pub fn Keymap.binding(self, key_index: Size, effects: [Effect]) -> Binding {
  for index, layer in reverse @layers {
    if is_active(index, effects) and layer.bindings[key_index] is some(binding) { return binding }
  }

  Binding {}
}

// Only the combos of the last active layer work.
pub fn Keymap.combos(self, effects: [Effect]) -> [Combo] {
  for index, layer in reverse @layers {
    if is_active(index, effects) { return layer.combos }
  }

  panic("the first layer is always active")
}

// Whether the layer has only `__` and `--`, and no combos.
pub fn Keymap.is_blank(self, layer: Size) -> Bool {
  @layers[layer].combos.is_empty()
    and @layers[layer].bindings.all(binding => binding is none or binding == Binding {})
}

// What shift makes of a key that gives `output`. It makes tab and enter into commands.
pub fn Keymap.shifted(self, output: Output) -> Output? {
  if @shift_pairs.get(output) is some(chosen) { return chosen }
  :character(plain) = output else return output
  if us_plain.find(plain) is some(at) { return :character(us_shifted[at]) }
  if plain is '\t' | '\n' { none } else { :character(unicode.upper_char(plain)) }
}

pub fn parse(text: Str, keyboard: Board) -> Keymap {
  lines = syntax.lines(text)
  names = layer_names(lines)
  var keymap = Keymap { dead_pairs: parse_dead_pairs(lines) }
  for line in lines { keymap.add_line(line, names, keyboard) }

  if keymap.layers.is_empty() { fail Mistake { message: "the keymap has no layers" } }
  for layer in keymap.layers {
    if layer.bindings.size != keyboard.keys.size {
      count = layer.bindings.size.with_noun("key", "keys")
      fail Mistake {
        message: "layer {layer.name} has {count}, but the board has {keyboard.keys.size}",
      }
    }
  }

  keymap
}

// The names are found first, since a key can hold a layer that's further down the file.
fn layer_names(lines: [Line]) -> List<Text> {
  var names = List<Text>()
  for line in lines {
    if line.words[0] != "layer" { continue }
    [_, name] = line.words else fail line.mistake("expected layer NAME")
    if name == "shift" {
      fail line.mistake("shift is built in: change it with shifted lines")
    }

    if name.has('[') { fail line.mistake("a layer's name can't have [ in it") }
    if names.has(name) { fail line.mistake("there is already a layer named {name}") }
    names.push(name)
  }

  names
}

// These are found first too, since a dead line can come after its key.
fn parse_dead_pairs(lines: [Line]) -> DeadPairs {
  var pairs: DeadPairs = Map()
  for line in lines {
    if line.words[0] != "dead" { continue }
    if line.words.size < 3 {
      fail line.mistake("expected dead NAME, and then pairs of characters")
    }

    name = line.words[1]
    if name.has('[') { fail line.mistake("a dead key's name can't have [ in it") }
    for pair in line.words[2..].chunks(2) {
      [from, to] = pair else fail line.mistake("{pair[0]} is only half a pair")
      first = parse_character(line, from)
      if pairs.has((name, first)) { fail line.mistake("<{name}> already has a pair for {from}") }
      pairs[(name, first)] = parse_character(line, to)
    }
  }

  pairs
}

fn Keymap.add_line(edit self, line: Line, names: [Text], keyboard: Board) {
  match line.words {
    ["layer", name] => @layers.push(Layer { name })
    ["shifted", ..] => @add_shift_pair(line)
    ["dead", ..] => {}
    ["combo", ..] => @add_combo(line, names, keyboard)
    else => for word in line.words {
      layer = @current_layer(line)
      binding = @parse_binding(line, word, names)
      @layers[layer].bindings.push(binding)
    }
  }
}

fn Keymap.current_layer(self, line: Line) -> Size {
  if @layers.is_empty() {
    fail line.mistake("expected layer NAME before any keys or combos")
  }

  @layers.size - 1
}

fn Keymap.add_shift_pair(edit self, line: Line) {
  [_, from, to] = line.words else fail line.mistake("expected shifted CHARACTER CHARACTER")
  if one_shot_name(from) is not none or one_shot_name(to) is not none {
    fail line.mistake("a shifted line can't have a one-shot key")
  }

  plain = @parse_character_or_dead_key(line, from)
  if @shift_pairs.has(plain) { fail line.mistake("{from} already has a shifted line") }
  @shift_pairs[plain] = @parse_character_or_dead_key(line, to)
}

fn Keymap.add_combo(edit self, line: Line, names: [Text], keyboard: Board) {
  layer = @current_layer(line)
  [_, one, other, word] = line.words else fail line.mistake("expected combo KEY KEY CHARACTER")
  first = keyboard.key_named(one) else fail line.mistake("the board has no key named {one}")
  second = keyboard.key_named(other) else fail line.mistake("the board has no key named {other}")
  if first == second { fail line.mistake("a combo needs two different keys") }
  if first.finger == second.finger and first.center.distance(second.center) > fingertip_span {
    fail line.mistake("{one} and {other} are too far apart for {first.finger.label} to press both")
  }

  pair = [first, second]
  if @layers[layer].combos.any(combo => pair.has(combo.first) and pair.has(combo.second)) {
    fail line.mistake("{one} and {other} already make a combo on this layer")
  }

  binding = @parse_tap_and_hold(line, word, names)
  @layers[layer].combos.push(Combo { first, second, binding })
}

fn Keymap.parse_binding(self, line: Line, word: Str, names: [Text]) -> Binding? {
  if word == "__" { return none }
  if word == "--" { return Binding {} }
  @parse_tap_and_hold(line, word, names)
}

fn Keymap.parse_tap_and_hold(self, line: Line, word: Str, names: [Text]) -> Binding {
  if word.strip_suffix("]") is some(opened) and opened.cut_last('[') is (tap, some(held)) {
    return Binding {
      tap: if tap.is_empty() { none } else { @parse_output(line, tap, names) },
      hold: parse_effect(line, "[{held}]", held, names),
    }
  }

  Binding { tap: @parse_output(line, word, names) }
}

fn Keymap.parse_output(self, line: Line, word: Str, names: [Text]) -> Output {
  name = one_shot_name(word) else return @parse_character_or_dead_key(line, word)
  :one_shot(parse_effect(line, word, name, names))
}

fn one_shot_name(word: Str) -> Str? { (try word.strip_prefix(`{`)).strip_suffix(`}`) }

fn dead_key_name(word: Str) -> Str? { (try word.strip_prefix("<")).strip_suffix(">") }

fn Keymap.parse_character_or_dead_key(self, line: Line, word: Str) -> Output {
  name = dead_key_name(word) else return :character(parse_character(line, word))
  if not @dead_pairs.any((pair, _) => pair.0 == name) {
    fail line.mistake("{word} has no dead line")
  }

  :dead(name)
}

fn parse_effect(line: Line, written: Str, name: Str, names: [Text]) -> Effect {
  if name == "shift" { return :shift }
  index =
    names.find_where(known => known == name) else fail line.mistake("{written} names no layer")
  if index == 0 {
    fail line.mistake("{name} is the first layer, which is always on")
  }

  :layer(index)
}

fn parse_character(line: Line, word: Str) -> Char {
  match word {
    "space" => ' '
    "tab" => '\t'
    "enter" => '\n'
    else => {
      [only] =
        word.char_list() else fail line.mistake("{word} isn't one character, space, tab or enter")
      only
    }
  }
}

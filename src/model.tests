// A slow typist for the sample board, who tries every order of releasing and pressing keys. It
// shares no code with the real one. Lengths and costs are in thousandths of a key width.
import random

// The (x, y, finger) of R, D, F, G, J, L and T, and each finger's home. Fingers 0 and 1 are
// neighbors.
const keys: List<(Int, Int, Int)> = [
  (1000, 0, 1),
  (0, 1000, 0),
  (1000, 1000, 1),
  (2000, 1000, 1),
  (4000, 1000, 2),
  (1000, 2000, 3),
  (4000, 2000, 4),
]

const homes: List<Spot> = [(0, 1000), (1000, 1000), (4000, 1000), (1000, 2000), (4000, 2000)]
const key_names = "RDFGJLT".char_list()
const hold_names: List<Text> = ["shift", "layer1", "layer2"]

type Spot = (Int, Int)
type Held = List<(Int, Int)>  // each key, with an index into hold_names
type Hands = List<Spot?>

data Cell { tap: Char?, hold: Int? }
data Chord { layer: Int, keys: List<Int>, output: Char }
pub data Layout { layers: List<List<Cell?>>, chords: List<Chord> }
pub data Prices { repeat: Int, stretch: Int, press: Int, hold: Int }

// There are few characters, so that most can be typed in several ways.
pub fn random_layout(edit rng: random.Rng) -> Layout {
  letters = "abc1!".char_list()
  var layout = Layout { layers: [], chords: [] }
  for layer in 0..3 {
    var cells = List<Cell?>()
    for _ in keys {
      tap: Char? = if rng.below(4) == 0 { none } else { letters[rng.below(5)] }
      hold: Int? = if rng.below(3) == 0 { rng.below(3) } else { none }
      cells.push(if rng.below(3) == 0 { none } else { Cell { tap, hold } })
    }

    first = rng.below(7)
    second = (first + 1 + rng.below(6)) % 7
    layout.layers.push(cells)
    layout.chords.push(Chord { layer, keys: [first, second], output: letters[rng.below(5)] })
  }

  layout
}

pub fn Layout.file_text(self) -> Text {
  var text = ""
  for layer, cells in @layers {
    text += "layer layer{layer}\n{cells.map(cell => word_for(cell)).join(" ")}\n"
    for chord in @chords.filter(chord => chord.layer == layer) {
      text += "combo {key_names[chord.keys[0]]} {key_names[chord.keys[1]]} {chord.output}\n"
    }
  }

  text
}

fn word_for(cell: Cell?) -> Text {
  filled = cell else return "__"
  var word = ""
  if filled.tap is some(character) { word += "{character}" }
  if filled.hold is some(hold) { word += "[{hold_names[hold]}]" }
  if word == "" { "--" } else { word }
}

fn layers_on(held: Held) -> List<Int> {
  [2, 1, 0].filter(layer => layer == 0 or held.any(hold => hold.1 == layer))
}

fn Layout.cell(self, key: Int, held: Held) -> Cell {
  for layer in layers_on(held) {
    if @layers[layer][key] is some(cell) { return cell }
  }

  Cell { tap: none, hold: none }
}

fn is_free(key: Int, held: Held) -> Bool { held.all(hold => keys[hold.0].2 != keys[key].2) }

// All that can be held after any number of further presses.
fn Layout.pressing_on(self, held: Held) -> Set<Held> {
  var found = Set.of([held.sorted()])
  for key in 0..keys.size {
    hold = @cell(key, held).hold else continue
    if is_free(key, held) and held.all(other => other.1 != hold) {
      found.add_all(@pressing_on(held + [(key, hold)]))
    }
  }

  found
}

fn Layout.taps_for(self, wanted: Char, held: Held) -> List<List<Int>> {
  var options = @chords.filter(chord => chord.layer == layers_on(held)[0])
  for key in 0..keys.size {
    if @cell(key, held).tap is some(output) {
      options.push(Chord { layer: 0, keys: [key], output })
    }
  }

  is_shifted = held.any(hold => hold.1 == 0)
  options.retain(
    option => wanted == if is_shifted { shifted(option.output) } else { option.output }
  )
  options.map(option => option.keys).filter(taps => taps.all(key => is_free(key, held)))
}

table shifted(plain: Char) -> Char {
  'a'  => 'A'
  'b'  => 'B'
  'c'  => 'C'
  else => '!'
}

fn hands_on(down: [Int]) -> Hands {
  List.filled_by(homes.size, finger => spot_of(down.filter(key => keys[key].2 == finger)))
}

fn spot_of(own: [Int]) -> Spot? {
  if own.is_empty() { return none }
  (own.sum(key => keys[key].0) / own.size, own.sum(key => keys[key].1) / own.size)
}

fn gap(a: Spot, b: Spot) -> Int { ((a.0 - b.0).pow(2) + (a.1 - b.1).pow(2)).isqrt() }

fn strain(before: Hands, after: Hands, prices: Prices) -> Int {
  var total = 0, latest = List<Spot>(), neighbor_landed = false
  for finger, home in homes {
    total += gap(before[finger] else home, after[finger] else home)
    if before[finger] is some(a) and after[finger] is some(b) and a != b { total += prices.repeat }
    if finger > 1 { continue }
    if after[finger] is some(spot) {
      latest.push(spot)
      if before[finger] != spot { neighbor_landed = true }
    } else if before[finger] is some(spot) {
      latest.push(spot)
    }
  }

  if neighbor_landed and latest is [a, b] and gap(a, b) >= 2000 { total += prices.stretch }
  total
}

// The least effort in which the line can be typed, or none if it can't be.
pub fn Layout.least_effort(self, line: Str, prices: Prices) -> Int? {
  holdable = @pressing_on([])
  var states = Map<(Held, Hands), Int>()
  states[([], hands_on([]))] = 0
  for wanted in line.chars {
    var next = Map<(Held, Hands), Int>()
    for kept in holdable {
      for held in @pressing_on(kept) {
        for taps in @taps_for(wanted, held) {
          hands = hands_on(held.map(hold => hold.0) + taps)
          pressing = (held.size - kept.size + taps.size) * prices.press + held.size * prices.hold
          for (held_before, hands_before), so_far in states {
            if not kept.all(hold => held_before.has(hold)) { continue }
            cost = so_far + pressing + strain(hands_before, hands, prices)
            edit best = next.get_or_insert((held, hands), cost)
            best = min(best, cost)
          }
        }
      }
    }

    states = next
  }

  states.map((state, cost) => cost + strain(state.1, hands_on([]), prices)).min()
}

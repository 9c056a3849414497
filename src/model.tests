// A slow typist, who tries every order of releasing and pressing keys. It shares no code with the
// real one. Keys' positions and costs are in thousandths of a key width, as they're written. Where
// a finger is, travel and effort are in millionths.
import random

pub const finger_names: List<Text> = "pinky ring middle index thumb".words()
    .map(name => "left-{name}")
  + "thumb index middle ring pinky".words().map(name => "right-{name}")

const finger_count = 10
const thumbs = [4, 5]
const key_names = "RDFGJLTUVWXYZ".char_list()

type Spot = (Int, Int)
type Held = List<(List<Int>, Int)>  // each key or combo, with its layer, or 0 for shift
type Hands = List<Spot?>
type Sign = letter(Char) | once(Int) | accent(Int)  // a one-shot key has a layer, or 0 for shift

data Button { spot: Spot, finger: Int, is_home: Bool }
pub data Keyboard { keys: List<Button> }
data Cell { tap: Sign?, hold: Int? }
data Chord { layer: Int, keys: List<Int>, output: Sign?, hold: Int? = none }
pub data Prices { repeat: Int, stretch: Int, press: Int, hold: Int }

pub data Layout {
  keys: List<Button>,
  layers: List<List<Cell?>>,
  chords: List<Chord>,
  shifts: Map<Sign, Sign> = Map(),
  accented: Map<(Int, Char), Char> = Map(),
}

// The board in samples.tests.
pub fn small_keyboard() -> Keyboard {
  Keyboard {
    keys: [
      Button { spot: (1000, 0), finger: 3, is_home: false },
      Button { spot: (0, 1000), finger: 2, is_home: true },
      Button { spot: (1000, 1000), finger: 3, is_home: true },
      Button { spot: (2000, 1000), finger: 3, is_home: false },
      Button { spot: (4000, 1000), finger: 6, is_home: true },
      Button { spot: (1000, 2000), finger: 4, is_home: true },
      Button { spot: (4000, 2000), finger: 5, is_home: true },
    ],
  }
}

// A board for a run of two to ten fingers, with some keys that take a reach. Most positions are on
// a grid, so that reaches often tie, or come exactly to the limit of a stretch.
pub fn random_keyboard(edit rng: random.Rng) -> Keyboard {
  fingers = 2 + rng.below(9)
  first_finger = rng.below(11 - fingers)
  key_count = fingers + 3
  var keys = List<Button>()
  while keys.size < key_count {
    is_home = keys.size < fingers
    finger = first_finger + if is_home { keys.size } else { rng.below(fingers) }
    reach = if is_home { 0 } else { rng.below(5) - 2 }
    nudge = if rng.below(4) == 0 { rng.below(3) - 1 } else { 0 }
    spot = (1000 * (finger + reach - 5) + nudge, [0, 0, -1000, 375][rng.below(4)])
    if keys.all(key => key.spot != spot) { keys.push(Button { spot, finger, is_home }) }
  }

  rng.shuffle(edit keys)
  Keyboard { keys }
}

pub fn Keyboard.file_text(self) -> Text {
  var text = ""
  for at, key in @keys {
    position = "{thousandths(key.spot.0)} {thousandths(key.spot.1)}"
    home = if key.is_home { "home" } else { "" }
    text += "{key_names[at]} {position} {finger_names[key.finger]} {home}\n"
  }

  text
}

pub fn thousandths(amount: Int) -> Text {
  sign = if amount < 0 { "-" } else { "" }
  "{sign}{amount.abs() / 1000}.{(amount.abs() % 1000).zero_pad(3)}"
}

pub fn random_prices(edit rng: random.Rng) -> Prices {
  Prices {
    repeat: 1000 * rng.below(5),
    stretch: 1000 * rng.below(5),
    press: 1000 * rng.below(4),
    hold: 250 * rng.below(3),
  }
}

// All that a random layout may be able to type.
pub const characters = "abc1!ABC\n".char_list()

// There are few characters, so that most can be typed in several ways.
pub fn random_layout(keyboard: Keyboard, edit rng: random.Rng) -> Layout {
  keys = keyboard.keys
  letters = "abc1!\n".char_list().map(letter => Sign.letter(letter))
  var layout = Layout { keys, layers: [], chords: [] }
  for layer in 0..3 {
    var cells = List<Cell?>()
    for _ in keys {
      tap: Sign? = if rng.below(4) == 0 { none } else { letters[rng.below(6)] }
      hold: Int? = if rng.below(3 * keys.size) < 7 { rng.below(3) } else { none }
      cells.push(if rng.below(3) == 0 { none } else { Cell { tap, hold } })
    }

    first = rng.below(keys.size)
    second = (first + 1 + rng.below(keys.size - 1)) % keys.size
    layout.layers.push(cells)
    if can_press_both(keys[first], keys[second]) {
      layout.chords.push(Chord { layer, keys: [first, second], output: letters[rng.below(6)] })
    }
  }

  layout
}

fn can_press_both(one: Button, other: Button) -> Bool {
  one.finger != other.finger or gap(middle_of([one]), middle_of([other])) <= 1_500_000
}

fn any_character(edit rng: random.Rng) -> Char { characters[rng.below(characters.size)] }

// Turns some keys and combos into one-shot keys and dead keys. The pairs type the usual characters,
// so that they compete with the other ways.
pub fn Layout.add_one_shot_and_dead_keys(edit self, edit rng: random.Rng) {
  signs = List.filled_by(@layers.size, layer => Sign.once(layer)) + [:accent(0), :accent(1)]
  for edit cells in @layers {
    for edit slot in cells {
      edit cell = slot else continue
      if rng.below(3) == 0 { cell.tap = signs[rng.below(signs.size)] }
    }
  }

  for edit chord in @chords {
    if rng.below(3) == 0 { chord.output = signs[rng.below(signs.size)] }
  }

  for accent in [0, 0, 1, 1] {
    first = any_character(edit rng)
    @accented[(accent, first)] = any_character(edit rng)
  }

  shiftable: List<Sign> = [:accent(0), :accent(1), :letter('a'), :letter('1')]
  for from in shiftable {
    if rng.below(4) == 0 { @shifts[from] = shiftable[rng.below(4)] }
  }
}

// Adds combos with square brackets. They're drawn from a few pairs of keys, so that layers often
// repeat a pair, in either order.
pub fn Layout.add_held_combos(edit self, edit rng: random.Rng) {
  for edit chord in @chords {
    if rng.below(2) == 0 { chord.hold = rng.below(@layers.size) }
  }

  for _ in 0..3 {
    var pair: List<Int> = [rng.below(@keys.size), rng.below(@keys.size)]
    (one, other) = (@keys[pair[0]], @keys[pair[1]])
    if one == other or not can_press_both(one, other) { continue }

    for layer in 0..@layers.size {
      is_taken = @chords.any(chord => chord.layer == layer and chord.keys.sorted() == pair.sorted())
      if is_taken or rng.below(3) == 0 { continue }
      rng.shuffle(edit pair)
      output: Sign? = if rng.below(2) == 0 { none } else { :letter('a') }
      @chords.push(Chord { layer, keys: pair, output, hold: rng.below(@layers.size) })
    }
  }
}

// Adds a layer anywhere after the first, with keys to hold it. It types only `outputs`.
// Returns its position.
pub fn Layout.add_layer(edit self, outputs: [Char], edit rng: random.Rng) -> Int {
  added = 1 + rng.below(@layers.size)
  for edit chord in @chords {
    chord.layer += Int(chord.layer >= added)
    chord.output = chord.output.map(sign => renumbered(sign, added))
    chord.hold = chord.hold.map(hold => hold + Int(hold >= added))
  }

  for edit cells in @layers {
    for edit slot in cells {
      edit cell = slot else continue
      cell.tap = cell.tap.map(sign => renumbered(sign, added))
      if cell.hold is some(hold) {
        cell.hold = hold + Int(hold >= added)
      } else if cell.tap is not none and rng.below(3) == 0 {
        cell.hold = added
      }
    }
  }

  signs = outputs.map(output => Sign.letter(output))
  var cells = List<Cell?>()
  for _ in @keys {
    cells.push(if rng.below(4) == 0 { Cell { tap: rng.choice(signs), hold: none } } else { none })
  }

  @layers.insert(added, cells)
  if rng.choice(signs) is some(output) and rng.choice(@chords) is some(chord) {
    @chords.push(Chord { layer: added, keys: chord.keys, output })
  }

  added
}

fn renumbered(sign: Sign, added: Int) -> Sign {
  if sign is :once(layer) and layer >= added { :once(layer + 1) } else { sign }
}

// Makes the layer repeat most of the first one's keys and combos, and have nothing of its own.
pub fn Layout.repeat_first_layer(edit self, layer: Int, edit rng: random.Rng) {
  @layers[layer] = @layers[0].map(cell => if rng.below(4) == 0 { none } else { cell })
  repeated = @chords.filter(chord => chord.layer == 0 and rng.below(4) > 0)
  @chords =
    @chords.filter(chord => chord.layer != layer) + repeated.map(chord => Chord { ..chord, layer })
}

// Takes away each shift that's held on a later layer, so that no layer leads to shift.
pub fn Layout.keep_shift_on_first_layer(edit self) {
  @chords.retain(chord => chord.layer == 0 or chord.hold != 0)
  for edit cells in @layers[1..] {
    for edit slot in cells {
      edit cell = slot else continue
      if cell.hold == 0 { cell.hold = none }
    }
  }
}

// Makes these keys hold a layer or shift, on each layer from `first` on. Two keys make a combo.
pub fn Layout.share_hold(edit self, keys: [Int], hold: Int, first: Int) {
  @chords.retain(chord => chord.layer < first or chord.keys.sorted() != keys.sorted())
  for layer in first..@layers.size {
    if keys is [key] {
      @layers[layer][key] = Cell { tap: none, hold }
    } else {
      @chords.push(Chord { layer, keys, output: none, hold })
    }
  }
}

// One key, or two that can make a combo.
pub fn Layout.key_or_pair(self, edit rng: random.Rng) -> List<Int> {
  (one, other) = (rng.below(@keys.size), rng.below(@keys.size))
  is_pair = rng.below(2) == 0 and one != other and can_press_both(@keys[one], @keys[other])
  if is_pair { [one, other] } else { [one] }
}

// Leaves the first layer with nothing but a key for each of the others.
pub fn Layout.empty_first_layer(edit self) {
  @chords.retain(chord => chord.layer > 0)
  @layers[0] = List.filled_by(@keys.size, key => {
    Cell { tap: none, hold: if 0 < key < @layers.size { key } else { none } }
  })
}

// Makes each key that gives nothing into a one-shot key for the layer.
pub fn Layout.offer_on_spare_keys(edit self, layer: Int) {
  for edit cells in @layers {
    for edit slot in cells {
      edit cell = slot else continue
      if cell.tap is none { cell.tap = :once(layer) }
    }
  }
}

// Makes each combo that holds nothing hold the layer.
pub fn Layout.hold_on_spare_combos(edit self, layer: Int) {
  for edit chord in @chords {
    if chord.hold is none { chord.hold = layer }
  }
}

pub fn Layout.file_text(self) -> Text {
  var text = ""
  for layer, cells in @layers {
    text += "layer layer{layer}\n{cells.map(cell => word_for(cell)).join(" ")}\n"
    for chord in @chords.filter(chord => chord.layer == layer) {
      word = word_for(Cell { tap: chord.output, hold: chord.hold })
      text += "combo {key_names[chord.keys[0]]} {key_names[chord.keys[1]]} {word}\n"
    }
  }

  for from, to in @shifts { text += "shifted {spelled(from)} {spelled(to)}\n" }
  for (accent, first), typed in @accented {
    text += "dead accent{accent} {name_of(first)} {name_of(typed)}\n"
  }

  text
}

pub fn name_of(character: Char) -> Text {
  if character == '\n' { "enter" } else { "{character}" }
}

fn effect_name(layer: Int) -> Text {
  if layer == 0 { "shift" } else { "layer{layer}" }
}

fn spelled(sign: Sign) -> Text {
  match sign {
    :letter(character) => name_of(character)
    :once(layer) => "\{{effect_name(layer)}}"
    :accent(accent) => "<accent{accent}>"
  }
}

fn word_for(cell: Cell?) -> Text {
  filled = cell else return "__"
  var word = ""
  if filled.tap is some(sign) { word += spelled(sign) }
  if filled.hold is some(hold) { word += "[{effect_name(hold)}]" }
  if word == "" { "--" } else { word }
}

fn turned_on(held: Held, waiting: [Int]) -> List<Int> { held.map(hold => hold.1) + waiting }

fn layers_on(on: [Int]) -> List<Int> { on.sorted().reversed() + [0] }

fn Layout.cell(self, key: Int, on: [Int]) -> Cell {
  for layer in layers_on(on) {
    if @layers[layer][key] is some(cell) { return cell }
  }

  Cell { tap: none, hold: none }
}

fn Layout.is_free(self, key: Int, held: Held) -> Bool {
  held.all(hold => hold.0.all(down => @keys[down].finger != @keys[key].finger))
}

// All that can be held after any number of further presses.
fn Layout.pressing_on(self, held: Held) -> Set<Held> {
  on = turned_on(held, [])
  var found = Set.of([held.sorted()])
  for key in 0..@keys.size {
    hold = @cell(key, on).hold else continue
    if @is_free(key, held) and not on.has(hold) {
      found.add_all(@pressing_on(held + [([key], hold)]))
    }
  }

  for chord in @chords {
    hold = chord.hold else continue
    if chord.layer != layers_on(on)[0] { continue }
    if chord.keys.all(key => @is_free(key, held)) and not on.has(hold) {
      found.add_all(@pressing_on(held + [(chord.keys.sorted(), hold)]))
    }
  }

  found
}

// All that can be left down after any of the keys come up.
fn after_letting_go(held: Held) -> List<Held> {
  var found: List<Held> = [[]]
  for hold in held { found += found.map(others => others + [hold]) }
  found
}

// What each key and combo gives, by its keys in order.
fn Layout.signs(self, on: [Int]) -> Map<List<Int>, Sign> {
  var options = @chords.filter(chord => chord.layer == layers_on(on)[0])
  for key in 0..@keys.size {
    if @cell(key, on).tap is some(output) { options.push(Chord { layer: 0, keys: [key], output }) }
  }

  var found = Map<List<Int>, Sign>()
  for option in options {
    plain = option.output else continue
    sign = (if on.has(0) { @with_shift(plain) } else { plain }) else continue
    found[option.keys.sorted()] = sign
  }

  found
}

fn Layout.with_shift(self, sign: Sign) -> Sign? {
  if @shifts.get(sign) is some(chosen) { return chosen }
  if sign is :letter(plain) { :letter(try shifted(plain)) } else { sign }
}

table shifted(plain: Char) -> Char? {
  'a'  => 'A'
  'b'  => 'B'
  'c'  => 'C'
  '\n' => none
  else => '!'
}

fn Layout.hands_on(self, down: [Int]) -> Hands {
  pressed = down.map(key => @keys[key])
  List.filled_by(finger_count, finger => spot_of(pressed.filter(key => key.finger == finger)))
}

fn spot_of(own: [Button]) -> Spot? {
  if own.is_empty() { none } else { middle_of(own) }
}

fn middle_of(keys: [Button]) -> Spot {
  (1000 * keys.sum(key => key.spot.0) / keys.size, 1000 * keys.sum(key => key.spot.1) / keys.size)
}

fn Layout.homes(self) -> Hands {
  List.filled_by(
    finger_count,
    finger => spot_of(@keys.filter(key => key.finger == finger and key.is_home)),
  )
}

fn gap(a: Spot, b: Spot) -> Int {
  halves = (4 * ((a.0 - b.0) * (a.0 - b.0) + (a.1 - b.1) * (a.1 - b.1))).isqrt()
  (halves + 1) / 2
}

// What the report counts, besides each finger's presses.
pub type Measure =
  | travel
  | repeats
  | stretches
  | layer_switches
  | shifts
  | holds
  | combos
  | dead_keys

// An array's size can't be worked out from a list's, so this checks the two counts.
const measure_count = 8
expect measure_count == Measure.all.size and finger_count == finger_names.size

// An amount for each measure, and then the presses of each finger.
type Amounts = [Int; measure_count + finger_count]

const no_amounts: Amounts = [0; measure_count + finger_count]

fn presses_slot(finger: Int) -> Int { measure_count + finger }

fn strain(homes: Hands, before: Hands, after: Hands) -> Amounts {
  var amounts = no_amounts
  for finger, rest in homes {
    home = rest else continue
    amounts[Int(Measure.travel)] += gap(before[finger] else home, after[finger] else home)
    amounts[Int(Measure.repeats)] += Int(
      before[finger] is some(a) and after[finger] is some(b) and a != b
    )
    amounts[Int(Measure.stretches)] += Int(is_stretched_from_the_left(finger, homes, before, after))
  }

  amounts
}

fn is_stretched_from_the_left(finger: Int, homes: Hands, before: Hands, after: Hands) -> Bool {
  if finger == 0 or thumbs.has(finger) or thumbs.has(finger - 1) { return false }
  var latest = List<Spot>(), has_landed = false
  for each in [finger - 1, finger] {
    if after[each] is some(spot) {
      latest.push(spot)
      if before[each] != spot { has_landed = true }
    } else if before[each] is some(spot) {
      latest.push(spot)
    }
  }

  has_landed
    and latest is [a, b]
    and homes[finger - 1..=finger] is [some(left), some(right)]
    and gap(a, b) - gap(left, right) >= 1_000_000
}

fn Layout.pressing(self, kept: Held, held: Held, taps: [Int], sign: Sign) -> Amounts {
  var amounts = no_amounts
  for key in taps { amounts[presses_slot(@keys[key].finger)] += 1 }
  for (keys, hold) in held.filter(each => not kept.has(each)) {
    for key in keys { amounts[presses_slot(@keys[key].finger)] += 1 }
    amounts[Int(Measure.combos)] += keys.size - 1
    amounts[Int(if hold == 0 { Measure.shifts } else { Measure.layer_switches })] += 1
  }

  if sign is :once(layer) {
    amounts[Int(if layer == 0 { Measure.shifts } else { Measure.layer_switches })] += 1
  }

  amounts[Int(Measure.dead_keys)] = Int(sign is :accent(_))
  amounts[Int(Measure.holds)] = held.size
  amounts[Int(Measure.combos)] += taps.size - 1
  amounts
}

fn Prices.effort(self, amounts: Amounts) -> Int {
  costs = @repeat * amounts[Int(Measure.repeats)]
    + @stretch * amounts[Int(Measure.stretches)]
    + @hold * amounts[Int(Measure.holds)]
    + @press * amounts[presses_slot(0)..].sum()
  amounts[Int(Measure.travel)] + 1000 * costs
}

// The least effort, and then the least travel, repeats and stretches, so those are exact. Ways can
// tie on all four, so this has the lowest and highest of each amount among them.
pub data Cheapest { effort: Int = 0, low: Amounts = no_amounts, high: Amounts = no_amounts }

fn only_way(amounts: Amounts, prices: Prices) -> Cheapest {
  Cheapest { effort: prices.effort(amounts), low: amounts, high: amounts }
}

pub fn Cheapest.then(self, next: Cheapest) -> Cheapest {
  var sum = Cheapest { effort: @effort + next.effort }
  for at in 0..@low.size {
    sum.low[at] = @low[at] + next.low[at]
    sum.high[at] = @high[at] + next.high[at]
  }

  sum
}

pub fn Cheapest.travel(self) -> Int { @low[Int(Measure.travel)] }

// The amounts in the ranking's four columns.
pub fn Cheapest.ranked(self) -> List<Int> {
  [@effort, @travel(), @low[Int(Measure.repeats)], @low[Int(Measure.stretches)]]
}

fn Cheapest.consider(edit self, other: Cheapest) {
  if other.ranked() < @ranked() { self = other }
  if other.ranked() > @ranked() { return }
  for at in 0..@low.size {
    @low[at] = min(@low[at], other.low[at])
    @high[at] = max(@high[at], other.high[at])
  }
}

pub fn Cheapest.allows(self, measure: Measure, amount: Int) -> Bool {
  @low[Int(measure)] <= amount <= @high[Int(measure)]
}

pub fn Cheapest.allows_presses(self, by_finger: [Int]) -> Bool {
  by_finger.size == finger_count and every finger, presses in by_finger {
    @low[presses_slot(finger)] <= presses <= @high[presses_slot(finger)]
  }
}

// A stroke, with the keys that have to be down before it.
data Action { kept: Held, held: Held, hands: Hands, sign: Sign, needs: List<Int>, amounts: Amounts }

// Every stroke that's allowed while these things wait.
fn Layout.actions(self, waiting: [Int]) -> List<Action> {
  holdable = @pressing_on([]).keys()
  var found = List<Action>()
  for kept in Set.of(holdable.flat_map(held => after_letting_go(held))) {
    for held in @pressing_on(kept) {
      if not holdable.has(held) or held.any(hold => waiting.has(hold.1)) { continue }
      on = turned_on(held, waiting)
      parts = holdable.filter(some_keys => some_keys.all(hold => held.has(hold)))
      without_a_new_key = parts
        .filter(some_keys => held.any(hold => not kept.has(hold) and not some_keys.has(hold)))
        .map(some_keys => @signs(turned_on(some_keys, waiting)))
      without = Map.of(waiting, one => {
        rest = waiting.filter(other => other != one)
        (one, parts.map(some_keys => @signs(turned_on(some_keys, rest))))
      })

      for taps, sign in @signs(on) {
        if not taps.all(key => @is_free(key, held)) { continue }
        if sign is :once(layer) and on.has(layer) { continue }
        if without_a_new_key.any(signs => signs.get(taps) == sign) { continue }
        found.push(Action {
          kept,
          held,
          hands: @hands_on(held.flat_map(hold => hold.0) + taps),
          sign,
          needs: waiting.filter(one => without[one].all(signs => signs.get(taps) != sign)),
          amounts: @pressing(kept, held, taps, sign),
        })
      }
    }
  }

  found
}

// What the keyboard remembers between strokes, and which waiting things a stroke has needed.
data Memory { waiting: List<Int> = [], needed: List<Int> = [], accent: Int? = none }

// It's none if the stroke can't be part of typing the wanted character.
fn Layout.after(self, memory: Memory, action: Action, wanted: Char) -> Memory? {
  needed = memory.waiting.filter(one => memory.needed.has(one) or action.needs.has(one))
  match action.sign {
    :once(layer) => Memory { ..memory, waiting: (memory.waiting + [layer]).sorted(), needed }
    _ if needed != memory.waiting => none
    :accent(accent) => if memory.accent is none { Memory { accent } } else { none }
    :letter(letter) => {
      typed = if memory.accent is some(accent) {
        try @accented.get((accent, letter))
      } else {
        letter
      }

      if typed == wanted { Memory {} } else { none }
    }
  }
}

type States = Map<(Held, Hands), Cheapest>
type KnownActions = Map<List<Int>, List<Action>>

// Plays every stroke after every other, until the character comes out.
fn Layout.typing(
  self,
  wanted: Char,
  from: States,
  prices: Prices,
  edit known: KnownActions,
) -> States {
  homes = @homes()
  var done: States = Map(), going = Map.of_pairs([(Memory {}, from)])
  while going.size > 0 {
    var next = Map<Memory, States>()
    for memory, states in going {
      if not known.has(memory.waiting) { known[memory.waiting] = @actions(memory.waiting) }
      for action in known[memory.waiting] {
        later = @after(memory, action, wanted) else continue
        pressing = only_way(action.amounts, prices)
        edit reached = if action.sign is :letter(_) {
          done
        } else {
          next.get_or_insert(later, Map())
        }

        for (held_before, hands_before), so_far in states {
          if not action.kept.all(hold => held_before.has(hold)) { continue }
          way = so_far
            .then(pressing)
            .then(only_way(strain(homes, hands_before, action.hands), prices))
          reached.get_or_insert((action.held, action.hands), way).consider(way)
        }
      }
    }

    going = next
  }

  done
}

// The cheapest ways to type the line, or none if it can't be typed.
pub fn Layout.cheapest(self, line: Str, prices: Prices) -> Cheapest? {
  homes = @homes()
  var states: States = Map(), known: KnownActions = Map()
  states[([], @hands_on([]))] = Cheapest {}
  for wanted in line.chars { states = @typing(wanted, states, prices, edit known) }

  finished = states.map((state, so_far) => {
    so_far.then(only_way(strain(homes, state.1, @hands_on([])), prices))
  })

  var best = try finished.first()
  for way in finished { best.consider(way) }
  best
}

pub fn Layout.can_type(self, character: Char) -> Bool {
  @cheapest("{character}", Prices { repeat: 0, stretch: 0, press: 0, hold: 0 }) is not none
}

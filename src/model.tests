// A slow typist, who tries every order of releasing and pressing keys. It shares no code with the
// real one. Keys' positions and costs are in thousandths of a key width, as they're written. Where
// a finger is, travel and effort are in millionths.
//
// The folder model has the code that draws its boards and keymaps, alters them and writes them out.

const finger_count = 10
const thumbs = [4, 5]

type Spot = (Int, Int)
type Held = List<(List<Int>, Int)>  // each key or combo, with its layer, or 0 for shift
type Hands = List<Spot?>

// A one-shot key has a layer, or 0 for shift.
pub type Sign = letter(Char) | once(Int) | accent(Int)

pub data Button { spot: Spot, finger: Int, is_home: Bool }
pub data Keyboard { keys: List<Button> }
pub data Cell { tap: Sign?, hold: Int? }
pub data Chord { layer: Int, keys: List<Int>, output: Sign?, hold: Int? = none }
pub data Prices { repeat: Int, stretch: Int, press: Int, hold: Int }

pub data Layout {
  keys: List<Button>,
  layers: List<List<Cell?>>,
  chords: List<Chord>,
  shifts: Map<Sign, Sign> = Map(),
  accented: Map<(Int, Char), Char> = Map(),
}

fn turned_on(held: Held, waiting: [Int]) -> List<Int> { held.map(hold => hold.1) + waiting }

fn layers_on(on: [Int]) -> List<Int> { on.sorted().reversed() + [0] }

fn Layout.cell(self, key: Int, on: [Int]) -> Cell {
  for layer in layers_on(on) {
    if @layers[layer][key] is some(cell) { return cell }
  }

  Cell { tap: none, hold: none }
}

fn Layout.is_free(self, key: Int, held: Held) -> Bool {
  held.all(hold => hold.0.all(down => @keys[down].finger != @keys[key].finger))
}

// All that can be held after any number of further presses.
fn Layout.pressing_on(self, held: Held) -> Set<Held> {
  on = turned_on(held, [])
  var found = Set.of([held.sorted()])
  for key in 0..@keys.size {
    hold = @cell(key, on).hold else continue
    if @is_free(key, held) and not on.has(hold) {
      found.add_all(@pressing_on(held + [([key], hold)]))
    }
  }

  for chord in @chords {
    hold = chord.hold else continue
    if chord.layer != layers_on(on)[0] { continue }
    if chord.keys.all(key => @is_free(key, held)) and not on.has(hold) {
      found.add_all(@pressing_on(held + [(chord.keys.sorted(), hold)]))
    }
  }

  found
}

// All that can be left down after any of the keys come up.
fn after_letting_go(held: Held) -> List<Held> {
  var found: List<Held> = [[]]
  for hold in held { found += found.map(others => others + [hold]) }
  found
}

// What each key and combo gives, by its keys in order.
fn Layout.signs(self, on: [Int]) -> Map<List<Int>, Sign> {
  var options = @chords.filter(chord => chord.layer == layers_on(on)[0])
  for key in 0..@keys.size {
    if @cell(key, on).tap is some(output) { options.push(Chord { layer: 0, keys: [key], output }) }
  }

  var found = Map<List<Int>, Sign>()
  for option in options {
    plain = option.output else continue
    sign = (if on.has(0) { @with_shift(plain) } else { plain }) else continue
    found[option.keys.sorted()] = sign
  }

  found
}

fn Layout.with_shift(self, sign: Sign) -> Sign? {
  if @shifts.get(sign) is some(chosen) { return chosen }
  if sign is :letter(plain) { :letter(try shifted(plain)) } else { sign }
}

table shifted(plain: Char) -> Char? {
  'a'  => 'A'
  'b'  => 'B'
  'c'  => 'C'
  '\n' => none
  else => '!'
}

fn Layout.hands_on(self, down: [Int]) -> Hands {
  pressed = down.map(key => @keys[key])
  List.filled_by(finger_count, finger => spot_of(pressed.filter(key => key.finger == finger)))
}

fn spot_of(own: [Button]) -> Spot? {
  if own.is_empty() { none } else { middle_of(own) }
}

fn middle_of(keys: [Button]) -> Spot {
  (1000 * keys.sum(key => key.spot.0) / keys.size, 1000 * keys.sum(key => key.spot.1) / keys.size)
}

// Whether the two keys can make a combo.
pub fn can_press_both(one: Button, other: Button) -> Bool {
  one.finger != other.finger or gap(middle_of([one]), middle_of([other])) <= 1_500_000
}

fn Layout.homes(self) -> Hands {
  List.filled_by(
    finger_count,
    finger => spot_of(@keys.filter(key => key.finger == finger and key.is_home)),
  )
}

fn gap(a: Spot, b: Spot) -> Int {
  halves = (4 * ((a.0 - b.0) * (a.0 - b.0) + (a.1 - b.1) * (a.1 - b.1))).isqrt()
  (halves + 1) / 2
}

// What the report counts, besides each finger's presses.
pub type Measure =
  | travel
  | repeats
  | stretches
  | layer_switches
  | shifts
  | holds
  | combos
  | dead_keys

// An array's size can't be worked out from a list's, so this checks the count.
const measure_count = 8
expect measure_count == Measure.all.size

// An amount for each measure, and then the presses of each finger.
type Amounts = [Int; measure_count + finger_count]

const no_amounts: Amounts = [0; measure_count + finger_count]

fn presses_slot(finger: Int) -> Int { measure_count + finger }

fn strain(homes: Hands, before: Hands, after: Hands) -> Amounts {
  var amounts = no_amounts
  for finger, rest in homes {
    home = rest else continue
    amounts[Int(Measure.travel)] += gap(before[finger] else home, after[finger] else home)
    amounts[Int(Measure.repeats)] += Int(
      before[finger] is some(a) and after[finger] is some(b) and a != b
    )
    amounts[Int(Measure.stretches)] += Int(is_stretched_from_the_left(finger, homes, before, after))
  }

  amounts
}

fn is_stretched_from_the_left(finger: Int, homes: Hands, before: Hands, after: Hands) -> Bool {
  if finger == 0 or thumbs.has(finger) or thumbs.has(finger - 1) { return false }
  var latest = List<Spot>(), has_landed = false
  for each in [finger - 1, finger] {
    if after[each] is some(spot) {
      latest.push(spot)
      if before[each] != spot { has_landed = true }
    } else if before[each] is some(spot) {
      latest.push(spot)
    }
  }

  has_landed
    and latest is [a, b]
    and homes[finger - 1..=finger] is [some(left), some(right)]
    and gap(a, b) - gap(left, right) >= 1_000_000
}

fn Layout.pressing(self, kept: Held, held: Held, taps: [Int], sign: Sign) -> Amounts {
  var amounts = no_amounts
  for key in taps { amounts[presses_slot(@keys[key].finger)] += 1 }
  for (keys, hold) in held.filter(each => not kept.has(each)) {
    for key in keys { amounts[presses_slot(@keys[key].finger)] += 1 }
    amounts[Int(Measure.combos)] += keys.size - 1
    amounts[Int(if hold == 0 { Measure.shifts } else { Measure.layer_switches })] += 1
  }

  if sign is :once(layer) {
    amounts[Int(if layer == 0 { Measure.shifts } else { Measure.layer_switches })] += 1
  }

  amounts[Int(Measure.dead_keys)] = Int(sign is :accent(_))
  amounts[Int(Measure.holds)] = held.size
  amounts[Int(Measure.combos)] += taps.size - 1
  amounts
}

fn Prices.effort(self, amounts: Amounts) -> Int {
  costs = @repeat * amounts[Int(Measure.repeats)]
    + @stretch * amounts[Int(Measure.stretches)]
    + @hold * amounts[Int(Measure.holds)]
    + @press * amounts[presses_slot(0)..].sum()
  amounts[Int(Measure.travel)] + 1000 * costs
}

// The least effort, and then the least travel, repeats and stretches, so those are exact. Ways can
// tie on all four, so this has the lowest and highest of each amount among them.
pub data Cheapest { effort: Int = 0, low: Amounts = no_amounts, high: Amounts = no_amounts }

fn only_way(amounts: Amounts, prices: Prices) -> Cheapest {
  Cheapest { effort: prices.effort(amounts), low: amounts, high: amounts }
}

pub fn Cheapest.then(self, next: Cheapest) -> Cheapest {
  var sum = Cheapest { effort: @effort + next.effort }
  for at in 0..@low.size {
    sum.low[at] = @low[at] + next.low[at]
    sum.high[at] = @high[at] + next.high[at]
  }

  sum
}

pub fn Cheapest.travel(self) -> Int { @low[Int(Measure.travel)] }

// Effort, travel, repeats and stretches, as in the ranking's four columns.
pub fn Cheapest.burden(self) -> List<Int> {
  [@effort, @travel(), @low[Int(Measure.repeats)], @low[Int(Measure.stretches)]]
}

fn Cheapest.consider(edit self, other: Cheapest) {
  if other.burden() < @burden() { self = other }
  if other.burden() > @burden() { return }
  for at in 0..@low.size {
    @low[at] = min(@low[at], other.low[at])
    @high[at] = max(@high[at], other.high[at])
  }
}

pub fn Cheapest.allows(self, measure: Measure, amount: Int) -> Bool {
  @low[Int(measure)] <= amount <= @high[Int(measure)]
}

pub fn Cheapest.allows_presses(self, by_finger: [Int]) -> Bool {
  by_finger.size == finger_count and every finger, presses in by_finger {
    @low[presses_slot(finger)] <= presses <= @high[presses_slot(finger)]
  }
}

// A stroke, with the keys that have to be down before it.
data Action { kept: Held, held: Held, hands: Hands, sign: Sign, needs: List<Int>, amounts: Amounts }

// Every stroke that's allowed while these things wait.
fn Layout.actions(self, waiting: [Int]) -> List<Action> {
  holdable = @pressing_on([]).keys()
  var found = List<Action>()
  for kept in Set.of(holdable.flat_map(held => after_letting_go(held))) {
    for held in @pressing_on(kept) {
      if not holdable.has(held) or held.any(hold => waiting.has(hold.1)) { continue }
      on = turned_on(held, waiting)
      parts = holdable.filter(some_keys => some_keys.all(hold => held.has(hold)))
      without_a_new_key = parts
        .filter(some_keys => held.any(hold => not kept.has(hold) and not some_keys.has(hold)))
        .map(some_keys => @signs(turned_on(some_keys, waiting)))
      without = Map.of(waiting, one => {
        rest = waiting.filter(other => other != one)
        (one, parts.map(some_keys => @signs(turned_on(some_keys, rest))))
      })

      for taps, sign in @signs(on) {
        if not taps.all(key => @is_free(key, held)) { continue }
        if sign is :once(layer) and on.has(layer) { continue }
        if without_a_new_key.any(signs => signs.get(taps) == sign) { continue }
        found.push(Action {
          kept,
          held,
          hands: @hands_on(held.flat_map(hold => hold.0) + taps),
          sign,
          needs: waiting.filter(one => without[one].all(signs => signs.get(taps) != sign)),
          amounts: @pressing(kept, held, taps, sign),
        })
      }
    }
  }

  found
}

// What the keyboard remembers between strokes, and which waiting things a stroke has needed.
data Memory { waiting: List<Int> = [], needed: List<Int> = [], accent: Int? = none }

// It's none if the stroke can't be part of typing the wanted character.
fn Layout.after(self, memory: Memory, action: Action, wanted: Char) -> Memory? {
  needed = memory.waiting.filter(one => memory.needed.has(one) or action.needs.has(one))
  match action.sign {
    :once(layer) => Memory { ..memory, waiting: (memory.waiting + [layer]).sorted(), needed }
    _ if needed != memory.waiting => none
    :accent(accent) => if memory.accent is none { Memory { accent } } else { none }
    :letter(letter) => {
      typed = if memory.accent is some(accent) {
        try @accented.get((accent, letter))
      } else {
        letter
      }

      if typed == wanted { Memory {} } else { none }
    }
  }
}

type States = Map<(Held, Hands), Cheapest>
type KnownActions = Map<List<Int>, List<Action>>

// Plays every stroke after every other, until the character comes out.
fn Layout.typing(
  self,
  wanted: Char,
  from: States,
  prices: Prices,
  edit known: KnownActions,
) -> States {
  homes = @homes()
  var done: States = Map(), going = Map.of_pairs([(Memory {}, from)])
  while going.size > 0 {
    var next = Map<Memory, States>()
    for memory, states in going {
      if not known.has(memory.waiting) { known[memory.waiting] = @actions(memory.waiting) }
      for action in known[memory.waiting] {
        later = @after(memory, action, wanted) else continue
        pressing = only_way(action.amounts, prices)
        edit reached = if action.sign is :letter(_) {
          done
        } else {
          next.get_or_insert(later, Map())
        }

        for (held_before, hands_before), so_far in states {
          if not action.kept.all(hold => held_before.has(hold)) { continue }
          way = so_far
            .then(pressing)
            .then(only_way(strain(homes, hands_before, action.hands), prices))
          reached.get_or_insert((action.held, action.hands), way).consider(way)
        }
      }
    }

    going = next
  }

  done
}

// The cheapest ways to type the line, or none if it can't be typed.
pub fn Layout.cheapest(self, line: Str, prices: Prices) -> Cheapest? {
  homes = @homes()
  var states: States = Map(), known: KnownActions = Map()
  states[([], @hands_on([]))] = Cheapest {}
  for wanted in line.chars { states = @typing(wanted, states, prices, edit known) }

  finished = states.map((state, so_far) => {
    so_far.then(only_way(strain(homes, state.1, @hands_on([])), prices))
  })

  var best = try finished.first()
  for way in finished { best.consider(way) }
  best
}

pub fn Layout.can_type(self, character: Char) -> Bool {
  @cheapest("{character}", Prices { repeat: 0, stretch: 0, press: 0, hold: 0 }) is not none
}

import random
import tasks
import ./board { Finger, Widths }
import ./effort { Burden, Costs }
import ./keymap
import ./model
import ./model/alter
import ./model/drawn
import ./model/written
import ./samples { small_board, small_keymap, usual_costs }

fn work(keymap_text: Str, passages: [Str], costs: Costs = usual_costs) -> Tally {
  var hands = Typist(Setup(small_board(), small_keymap(keymap_text), costs))
  for passage in passages { hands.type_passage(passage.char_list()) }
  hands.total_work()
}

const two_ways = """
  layer base
    r d f g j [num] --
    combo D R 1
  layer num
    -- -- 2 -- 1 __ --
  """

test "a lone symbol takes its combo, and a run of them takes the layer" {
  dear_holds = Costs { ..usual_costs, press: 5, hold: 2.5 }
  expect work(two_ways, ["j1j"], dear_holds) is Tally { combos: 1, layer_switches: 0, .. }
  expect work(two_ways, ["j1111j"], dear_holds) is Tally { combos: 0, layer_switches: 1, .. }
}

test "a shift key is chosen with the rest of the line in view" {
  text = "layer base\n r d[shift] f g j[shift] -- --"
  expect work(text, [each("FFFFJ", "FFFFD")]).shifts == 1
  expect work(text, ["JFFFD"]).shifts == 2
  expect work(text, ["F".repeat(20_000) + each("J", "D")]).shifts == 1
}

test "a finger lets go of its layer to type, and presses it again afterward" {
  text = "layer base\n r d [num] g j -- --\n layer num\n __ __ __ __ 1 __ __"
  expect work(text, ["1d1"]) is Tally { layer_switches: 1, repeats: 0, .. }
  expect work(text, ["1r1"]) is Tally { layer_switches: 2, repeats: 2, .. }
}

test "nothing carries over from one passage to the next" {
  expect work(two_ways, ["r", "g"]).travel == 4 and work(two_ways, ["r", "g"]).repeats == 0
  expect work(two_ways, ["2", "2"]).layer_switches == 2
  expect work(two_ways, [""]) == Tally {}
}

test "shift can stay down through a dead key, but can't go down at one" {
  text = "layer base\n -- e [shift] -- <acute> -- --\n dead acute e é E É"
  expect work(text, ["EÉ"]) is Tally { shifts: 1, holds: 3, dead_keys: 1, .. }

  // Going down early would save a stretch, between the dead key on D and shift on G.
  early = "layer base\n -- <acute> -- g[shift] e -- --\n dead acute E É"
  expect work(early, ["gÉ"]) is Tally { holds: 1, stretches: 2, .. }
}

test "a combo counts as a combo when it gives a dead key" {
  total = work("layer base\n -- -- -- -- e -- --\n combo D F <acute>\n dead acute e é", ["é"])
  expect total is Tally { combos: 1, dead_keys: 1, .. } and total.presses.total == 3
}

test "a dead key types only its listed pairs, and never leads to another" {
  text =
    "layer base\n a e <acute> <hat> -- [shift] --\n dead hat e ê\n dead acute ê ế\n dead dots a ä"
  expect alphabet_of(text) == "AEaeê"
}

fn alphabet_of(keymap_text: Str) -> Text {
  hands = Typist(Setup(small_board(), small_keymap(keymap_text), usual_costs))
  hands.alphabet().keys().sorted().map(each => "{each}").join("")
}

test "a one-shot key leaves its finger free" {
  layer = "layer num\n 1 -- -- -- 2 -- --"
  expect alphabet_of("layer base\n -- -- [num] -- -- -- --\n {layer}") == "2"
  expect alphabet_of("layer base\n -- -- \{num} -- -- -- --\n {layer}") == "12"
}

test "a waiting layer neither offers a key to hold nor covers one" {
  expect alphabet_of("layer base\n -- -- -- -- -- -- \{up}\n layer up\n a -- -- -- -- [shift] --")
    == "a"
  expect alphabet_of("layer base\n -- -- -- -- -- [shift] \{up}\n layer up\n a -- -- -- -- -- --")
    == "Aa"
}

fn numbers_on(combo_keys: Str) -> Text {
  "layer base\n r d f g j -- space\n combo {combo_keys} [num]\n layer num\n __ __ __ __ 1 __ __"
}

test "a held combo is two presses, a combo and a layer switch, and then one hold a stroke" {
  total = work(numbers_on("D F"), ["j 1 1"])
  expect total is Tally { combos: 1, layer_switches: 1, holds: 3, .. }
  expect total.presses.by_finger == [0, 0, 1, 1, 0, 2, 3, 0, 0, 0]
}

test "one finger holds a combo from between its keys" {
  total = work(numbers_on("F G"), ["f11"])
  expect total.travel == 1 and total.repeats == 1
  expect total.presses.by_finger[Int(Finger.left_index)] == 3
}

test "a combo that was just tapped has to go down again to be held" {
  total = work("layer base\n r d f g j -- --\n combo D F x[shift]", ["xJx"])
  expect total is Tally { combos: 3, shifts: 1, repeats: 0, .. } and total.presses.total == 7
}

test "a waiting layer neither offers a combo to hold nor covers one" {
  base = "layer base\n -- -- -- -- -- -- \{up}\n"
  up = "layer up\n -- -- -- -- a -- --\n"
  expect alphabet_of("{base}{up}combo D F [shift]") == "a"
  expect alphabet_of("{base}combo D F [shift]\n{up}") == "Aa"
}

// The k takes a and c, and the K takes x, y and shift too. Layer a covers y's key and c covers x's,
// so just one of the two can stay down.
test "if either a key or a combo has to go down again, it's the key" {
  keyboard = board.parse("""
    A 0 0 left-pinky home
    B 1 0 left-ring home
    C 2 0 left-middle home
    X 3 0 left-index home
    Y 6 0 right-index home
    S 7 0 right-middle home
    K 8 0 right-ring home
    """)
  text = """
    layer base
      -- -- --  --  [y] --      --
      combo A B [a]
    layer a
      __ __ [c] [x] --  __      __
    layer c
      __ __ __  --  __  __      k
    layer y
      __ __ __  [x] __  [shift] __
    layer x
      __ __ __  __  [y] __      __
      combo A B [a]
    """
  var hands = Typist(Setup(keyboard, keymap.parse(text, keyboard), usual_costs))
  hands.type_passage("kK".char_list())
  expect hands.total_work() is Tally { combos: 1, layer_switches: 5, shifts: 1, .. }
}

// Until shift is tapped, no stroke has had a use for either layer.
test "a layer can wait unused while another is tapped to reach shift" {
  text = """
    layer base
      -- -- -- -- -- \{mods} \{top}
    layer mods
      -- \{shift} -- -- -- -- --
    layer top
      __ __ __ __ a __ __
    """
  expect work(text, ["A"]) is Tally { layer_switches: 2, shifts: 1, holds: 0, .. }
}

test "a repeating layer counts where it uncovers a key under a layer that's waiting" {
  text = """
    layer base
      -- -- -- -- a [nav] \{sym}
    layer sym
      -- \{shift} -- -- 1 __ __
    layer nav
      __ __ __ __ a __ __
    """
  expect work(text, ["A"]) is Tally { layer_switches: 2, shifts: 1, holds: 1, .. }
}

test "a repeating layer counts where it uncovers a key under a layer that leads to shift" {
  text = """
    layer base
      -- -- -- -- a [nav] [sym]
    layer sym
      -- [shift] -- -- 1 __ __
    layer nav
      __ __ __ __ a __ __
    """
  expect work(text, ["A"]) is Tally { layer_switches: 2, shifts: 1, holds: 3, .. }
}

test "a dead key uses up what's waiting" {
  text =
    "layer base\n -- -- -- -- -- -- \{up}\n layer up\n -- <acute> e -- -- -- --\n dead acute e é"
  expect work(text, ["é"]) is Tally { layer_switches: 2, dead_keys: 1, .. }
}

// Nine fingers hold layers in the far corner of the board, and the tenth taps there.
test "the longest reaches can be typed at the highest costs" {
  var board_text = "", keymap_text = ""
  for at, finger in Finger.all {
    board_text += "home{at} -1000 {at - 1000} {finger.label} home\n"
    board_text += "far{at} 1000 {at + 991} {finger.label}\n"
    word = if at < 9 { "[layer{at + 1}]" } else { "x" }
    keymap_text += "layer layer{at}\n{"-- ".repeat(2 * at + 1)}{word}{" --".repeat(18 - 2 * at)}\n"
  }

  keyboard = board.parse(board_text)
  costs = Costs { repeat: 1000, stretch: 1000, press: 1000, hold: 1000 }
  var hands = Typist(Setup(keyboard, keymap.parse(keymap_text, keyboard), costs))
  hands.type_passage(['x'])

  // That's 20 trips of 2,822.070339, 10 presses and 9 holds.
  expect hands.total_work().effort(costs) == 75_441.40678
}

// Each layer has the one-shot key to the next, in the opposite corner of the board.
test "one character can take hundreds of strokes at the highest costs" {
  keyboard = board.parse("A -600 -800 left-index home\nB 600 800 left-index")
  var text = ""
  for at in 0..600 {
    word = "\{layer{at + 1}}"
    text += if at % 2 == 0 {
      "layer layer{at}\n{word} --\n"
    } else {
      "layer layer{at}\n-- {word}\n"
    }
  }

  costs = Costs { repeat: 1000, stretch: 1000, press: 1000, hold: 1000 }
  var hands = Typist(Setup(keyboard, keymap.parse(text + "layer layer600\nx --", keyboard), costs))
  hands.type_passage(['x'])

  // That's 600 trips of 2,000, 600 repeats and 601 presses.
  expect hands.total_work().effort(costs) == 2_401_000
}

// There are 2^40 sets of these to leave waiting.
test "many one-shot layers don't multiply the search" {
  var board_text = "X -1 0 left-index home\n", base = "layer base\n--", layers = ""
  for at in 0..40 {
    board_text += "key{at} {at} 0 left-index\n"
    base += " \{layer{at}}"
    layers += "\nlayer layer{at}\nx{" __".repeat(40)}"
  }

  keyboard = board.parse(board_text)
  setup = Setup(keyboard, keymap.parse(base + layers, keyboard), usual_costs)
  expect setup.endings['x'].map(ending => ending.ways.size) == [40]
}

// Stops the typist if it needs more than 100 bytes for each character of the line.
fn work_in_little_memory(setup: Setup, line: [Char]) -> Tally {
  tasks.isolated(limits: tasks.Limits { memory: 100 * line.size }, () => {
    var hands = Typist(setup)
    hands.type_passage(line)
    hands.total_work()
  })
}

test "a long line of spaces, which can be typed on any layer, doesn't fill memory" {
  text = "layer base\n r d[shift] f g j[shift] [num] space\n layer num\n 1 __ 3 4 __ __ __"
  setup = Setup(small_board(), small_keymap(text), usual_costs)
  expect work_in_little_memory(setup, List.filled(50_000, ' ')).presses.total == 50_000
}

test "on any keymap, a long line takes little memory, however many ways there are to type it" (
  seed: u64,
) {
  var rng = random.new(seed)
  setup = typist_for(on_small_board(edit rng), usual_costs).setup
  character = rng.choice(setup.endings.keys()) else return
  total = work_in_little_memory(setup, List.filled(10_000, character))
  expect total.presses.total == 10_000 + total.combos + total.shifts + total.layer_switches
}

fn amount_in(tally: Tally, measure: model.Measure) -> Int {
  match measure {
    :travel => tally.travel.units
    :repeats => tally.repeats
    :stretches => tally.stretches
    :layer_switches => tally.layer_switches
    :shifts => tally.shifts
    :holds => tally.holds
    :combos => tally.combos
    :dead_keys => tally.dead_keys
  }
}

fn costs_of(prices: model.Prices) -> Costs {
  Costs {
    repeat: Widths.units(1000 * prices.repeat),
    stretch: Widths.units(1000 * prices.stretch),
    press: Widths.units(1000 * prices.press),
    hold: Widths.units(1000 * prices.hold),
  }
}

fn typist_for(layout: model.Layout, costs: Costs) -> Typist {
  keyboard = board.parse(written.board_text(model.Keyboard { keys: layout.keys }))
  Typist(Setup(keyboard, keymap.parse(written.keymap_text(layout), keyboard), costs))
}

fn on_small_board(edit rng: random.Rng) -> model.Layout {
  drawn.random_layout(drawn.small_keyboard(), edit rng)
}

fn on_random_board(edit rng: random.Rng) -> model.Layout {
  keyboard = drawn.random_keyboard(edit rng)
  drawn.random_layout(keyboard, edit rng)
}

// The test is run once with each.
fn on_either_board(edit rng: random.Rng) -> model.Layout {
  if each(true, false) { on_small_board(edit rng) } else { on_random_board(edit rng) }
}

// The two typists can type the same characters, and do the same work on three random lines.
fn expect_slow_typist_agrees(layout: model.Layout, prices: model.Prices, edit rng: random.Rng) {
  costs = costs_of(prices)
  var hands = typist_for(layout, costs)
  typable = drawn.characters.filter(each => layout.cheapest("{each}", prices) is not none)
  expect hands.alphabet() == Set.of(typable)
  if typable.is_empty() { return }

  var expected = model.Cheapest {}, typed = 0
  for _ in 0..3 {
    var line = ""
    for _ in 0..rng.below(9) { line.push_char(typable[rng.below(typable.size)]) }
    hands.type_passage(line.char_list())
    expected =
      expected.then(layout.cheapest(line, prices) else panic("each character can be typed"))
    typed += line.size
  }

  total = hands.total_work()
  expect total.effort(costs).units == expected.effort
  for measure in model.Measure.all { expect expected.allows(measure, amount_in(total, measure)) }
  expect expected.allows_presses(total.presses.by_finger)
  expect total.presses.by_finger.sum()
    == typed + total.combos + total.shifts + total.layer_switches + total.dead_keys
}

test "on any keymap, the effort is the least that a slow typist can find" (seed: u64) {
  var rng = random.new(seed)
  layout = on_small_board(edit rng)
  expect_slow_typist_agrees(layout, drawn.random_prices(edit rng), edit rng)
}

test "on any board, the effort is the least that a slow typist can find" (seed: u64) {
  var rng = random.new(seed)
  layout = on_random_board(edit rng)
  expect_slow_typist_agrees(layout, drawn.random_prices(edit rng), edit rng)
}

// A reach to the next key and back is 2 key widths, so these prices make many ways tie.
test "where ways tie for effort, the ranked amounts are still the slow typist's" (seed: u64) {
  var rng = random.new(seed)
  prices = model.Prices { repeat: each(0, 2000), stretch: each(0, 2000), press: 0, hold: 0 }
  expect_slow_typist_agrees(on_small_board(edit rng), prices, edit rng)
}

test "with one-shot keys and dead keys, the effort is the least that a slow typist can find" (
  seed: u64,
) {
  var rng = random.new(seed)
  var layout = on_either_board(edit rng)
  if rng.below(2) == 0 {
    _ = alter.add_layer(edit layout, "abc".char_list(), edit rng)
  }

  alter.add_one_shot_and_dead_keys(edit layout, edit rng)
  expect_slow_typist_agrees(layout, drawn.random_prices(edit rng), edit rng)
}

test "with held combos, the effort is the least that a slow typist can find" (seed: u64) {
  var rng = random.new(seed)
  var layout = on_either_board(edit rng)
  if rng.below(2) == 0 {
    _ = alter.add_layer(edit layout, "abc".char_list(), edit rng)
  }

  alter.add_held_combos(edit layout, edit rng)
  if rng.below(2) == 0 { alter.add_one_shot_and_dead_keys(edit layout, edit rng) }
  expect_slow_typist_agrees(layout, drawn.random_prices(edit rng), edit rng)
}

test "with a repeating layer, the effort is the least that a slow typist can find" (seed: u64) {
  var rng = random.new(seed)
  var layout = on_random_board(edit rng)
  alter.add_held_combos(edit layout, edit rng)
  if rng.below(2) == 0 { alter.add_one_shot_and_dead_keys(edit layout, edit rng) }
  added = alter.add_layer(edit layout, [], edit rng)
  if each(false, true) { alter.offer_on_spare_keys(edit layout, added) }
  alter.repeat_first_layer(edit layout, added, edit rng)
  expect_slow_typist_agrees(layout, drawn.random_prices(edit rng), edit rng)
}

test "with a hold that layers share, the effort is the least that a slow typist can find" (
  seed: u64,
) {
  var rng = random.new(seed)
  var layout = on_random_board(edit rng)
  _ = alter.add_layer(edit layout, "abc".char_list(), edit rng)
  if rng.below(2) == 0 { alter.add_one_shot_and_dead_keys(edit layout, edit rng) }
  alter.empty_first_layer(edit layout)
  keys = drawn.key_or_pair(layout, edit rng)
  alter.share_hold(edit layout, keys, each(0, 3), first: 1)
  expect_slow_typist_agrees(layout, drawn.random_prices(edit rng), edit rng)
}

fn burden_of(take hands: Typist, line: [Char]) -> Burden {
  hands.type_passage(line)
  total = hands.total_work()
  (total.effort(hands.setup.costs).units, total.travel.units, total.repeats, total.stretches)
}

// At random costs, a line of the first layout's characters comes out the same on both.
fn expect_tie(first: model.Layout, second: model.Layout, edit rng: random.Rng) {
  costs = costs_of(drawn.random_prices(edit rng))
  hands = typist_for(first, costs)
  var line = List<Char>()
  for _ in 0..40 { line.push(rng.choice(hands.alphabet().keys()) else return) }
  expect burden_of(typist_for(second, costs), line) == burden_of(hands, line)
}

test "adding layers that the text has no use for changes no ranked amount" (seed: u64) {
  var rng = random.new(seed)
  var layout = on_either_board(edit rng)
  plain = layout
  for _ in 0..=rng.below(2) {
    _ = alter.add_layer(edit layout, "xy".char_list()[..rng.below(3)], edit rng)
  }

  expect_tie(plain, layout, edit rng)
}

test "adding a one-shot layer that the text has no use for changes no ranked amount" (seed: u64) {
  var rng = random.new(seed)
  var layout = on_random_board(edit rng)
  alter.add_one_shot_and_dead_keys(edit layout, edit rng)
  plain = layout
  added = alter.add_layer(edit layout, "xy".char_list()[..rng.below(3)], edit rng)
  alter.offer_on_spare_keys(edit layout, added)
  expect_tie(plain, layout, edit rng)
}

test "with held combos, adding a layer that the text has no use for changes no ranked amount" (
  seed: u64,
) {
  var rng = random.new(seed)
  var layout = on_random_board(edit rng)
  alter.add_held_combos(edit layout, edit rng)
  plain = layout
  added = alter.add_layer(edit layout, "xy".char_list()[..rng.below(3)], edit rng)
  alter.hold_on_spare_combos(edit layout, added)
  expect_tie(plain, layout, edit rng)
}

// Such a layer can count under a waiting layer, or one that leads to shift. These have neither.
test "adding a layer that only repeats the first one changes no ranked amount" (seed: u64) {
  var rng = random.new(seed)
  var layout = on_random_board(edit rng)
  alter.add_held_combos(edit layout, edit rng)
  alter.keep_shift_on_first_layer(edit layout)
  plain = layout
  added = alter.add_layer(edit layout, [], edit rng)
  alter.hold_on_spare_combos(edit layout, added)
  if each(false, true) { alter.offer_on_spare_keys(edit layout, added) }
  alter.repeat_first_layer(edit layout, added, edit rng)
  expect typist_for(layout, usual_costs).alphabet() == typist_for(plain, usual_costs).alphabet()
  expect_tie(plain, layout, edit rng)
}

// The first layer types nothing, so shift is never of use without one of the others.
test "a shift that's on every later layer is as good as one that's on the first too" (seed: u64) {
  var rng = random.new(seed)
  var layout = on_random_board(edit rng)
  alter.empty_first_layer(edit layout)
  keys = drawn.key_or_pair(layout, edit rng)
  if keys is [1 | 2] { return }  // Shift would take the place of a layer's key.
  alter.share_hold(edit layout, keys, 0, first: 1)
  nested = layout
  alter.share_hold(edit layout, keys, 0, first: 0)
  expect_tie(nested, layout, edit rng)
}

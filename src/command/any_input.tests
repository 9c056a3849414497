// Compares the printed report with the slow typist's figures, on random boards, keymaps and text.
import random
import server/scenarios { CommandResult }
import ../model { Cheapest }
import ../model/alter
import ../model/drawn
import ../model/written
import ../printed { figures_for, layouts_in, read_count, row_for, rows_under }
import ./runs { File, run_with }

data Inputs {
  keyboard: model.Keyboard,
  prices: model.Prices,
  layouts: List<model.Layout>,
  texts: List<List<Char>>,
}

test "on any board, keymaps and text, the report agrees with a slow typist" (seed: u64)
    with scenarios {
  has_dead_keys = each(false, true)
  var rng = random.new(seed)
  inputs = random_inputs(has_dead_keys, edit rng)
  outcome = inputs.run()
  report = outcome.stdout

  text = inputs.texts.flat_map(one => one)
  shared = text.filter(each => inputs.layouts.all(layout => layout.can_type(each)))
  expect outcome.exit_code == Int(shared.is_empty())
  expect rows_under("Text", report).map(row => row.join(" ")) == [
    "files read {inputs.texts.size}",
    "characters {text.size}",
    "ranked {shared.size} every layout can type these",
    "left out {text.size - shared.size}",
  ]

  for at, layout in inputs.layouts {
    expect_missing(report, name_of(at), text.filter(each => not layout.can_type(each)))
  }

  if shared.is_empty() { return }
  pieces = typed_pieces(inputs.texts, shared)
  totals = inputs.layouts.map(layout => cheapest_total(layout, pieces, inputs.prices))
  for at, total in totals {
    expect_work(report, name_of(at), total, shared.size, has_dead_keys)
  }

  expect_places(report, totals)
}

// With `has_dead_keys`, the first layout has those, and one-shot keys.
fn random_inputs(has_dead_keys: Bool, edit rng: random.Rng) -> Inputs {
  keyboard = drawn.random_keyboard(edit rng)
  prices = drawn.random_prices(edit rng)
  var layouts = List<model.Layout>(), texts = List<List<Char>>()
  for _ in 0..=rng.below(3) { layouts.push(drawn.random_layout(keyboard, edit rng)) }
  if has_dead_keys { alter.add_one_shot_and_dead_keys(edit layouts[0], edit rng) }
  for _ in 0..=rng.below(3) {
    var text = List<Char>()
    for _ in 0..rng.below(16) { text.push(rng.choice(drawn.characters + ['?']) else '?') }
    texts.push(text)
  }

  Inputs { keyboard, prices, layouts, texts }
}

fn name_of(layout: Int) -> Text { "map{layout}" }

fn Inputs.run(self) -> CommandResult {
  var files: List<File> = [("board", written.board_text(@keyboard))]
  for at, layout in @layouts { files.push((name_of(at), written.keymap_text(layout))) }
  for at, text in @texts {
    files.push(("text/{at}", text.map(each => "{each}").join("")))
  }

  names = List.filled_by(@layouts.size, at => name_of(at))
  run_with(files, "text board {names.join(" ")} {written.cost_options(@prices)}")
}

// The lines of the files, cut again wherever a character is left out.
fn typed_pieces(texts: [List<Char>], shared: [Char]) -> List<Text> {
  marked =
    texts.map(text => text.map(each => if shared.has(each) { "{each}" } else { "|" }).join(""))
  marked.join("|").replace("\n", "\n|").split('|').map(piece => copy piece)
}

fn cheapest_total(layout: model.Layout, pieces: [Text], prices: model.Prices) -> Cheapest {
  var total = Cheapest {}
  for piece in pieces {
    total = total.then(layout.cheapest(piece, prices) else panic("it can be typed"))
  }

  total
}

fn expect_missing(report: Str, name: Str, missing: [Char]) {
  kinds =
    Set.of(missing).keys().sorted_by(kind => (-missing.count(each => each == kind), Int(kind)))
  listed =
    kinds.flat_map(kind => [written.name_of(kind), "({missing.count(each => each == kind)})"])
  title = "Characters that {name} can't type: {missing.size}"
  expect report.lines().has(title) and rows_under(title, report).flat_map(row => row) == listed
}

fn expect_work(report: Str, name: Str, expected: Cheapest, typed: Int, has_dead_keys: Bool) {
  shown = figures_for(name, report)
  expect (shown.dead_keys is not none) == has_dead_keys
  dead_keys = shown.dead_keys else 0

  // Lengths are printed to a tenth, so they're compared as text.
  expect shown.effort == printed.length(expected.effort)
  expect shown.travel == printed.length(expected.travel())
  expect expected.allows(:repeats, shown.repeats)
  expect expected.allows(:stretches, shown.stretches)
  expect expected.allows(:layer_switches, shown.layer_switches)
  expect expected.allows(:shifts, shown.shifts)
  expect expected.allows(:holds, shown.holds)
  expect expected.allows(:combos, shown.combos)
  expect expected.allows(:dead_keys, dead_keys)

  presses = written.finger_names.map(finger => presses_by(finger, name, report))
  expect expected.allows_presses(presses)
  expect presses_by("total", name, report) == presses.sum()
  expect presses.sum() == typed + shown.layer_switches + shown.shifts + shown.combos + dead_keys
}

// Each layout has two words in a finger's row: a count, and a percentage.
fn presses_by(finger: Str, name: Str, report: Str) -> Int {
  column = row_for("finger", "Presses", report).find_where(heading => heading == name)
    else panic("no column")
  read_count(row_for(finger, "Presses", report)[2 * column - 1])
}

fn expect_places(report: Str, totals: [Cheapest]) {
  rows = totals.map(total => as_shown(total))
  for at, row in rows {
    places = List.filled_by(row.size, column => {
      printed.place(row[column], rows.map(other => other[column]))
    })

    expect figures_for(name_of(at), report).places == places.join(" ")
  }

  in_order = List.filled_by(rows.size, at => (rows[at][0], name_of(at))).sorted()
  expect layouts_in(report) == in_order.map(each => each.1)
}

// The amounts that places go by.
fn as_shown(total: Cheapest) -> List<Int> {
  amounts = total.burden()
  amounts[..2].map(length => printed.tenths(length)) + amounts[2..]
}

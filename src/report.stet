// Lays out the results for a terminal.
import unicode { Align }
import ./board { Finger, Widths }
import ./comparison { Results, Score, place_of }
import ./effort { Costs, Load, Tally }
import ./moves { Pair }

// `top` is how many of each layout's worst sequences are shown.
pub fn render(results: Results, files_read: Int, top: Int) -> Text {
  var sections: List<Text> = [overview(results, files_read)]
  if results.ranked_characters > 0 {
    sections.push(ranking(results))
    sections.push(layers_and_combos(results))
    sections.push(finger_load(results.scores))
    for score in results.scores { sections.push(worst_sequences(score, top)) }
  }

  sections.push(missing_characters(results.scores))
  sections.join("\n")
}

fn overview(results: Results, files_read: Int) -> Text {
  ranked = results.ranked_characters
  rows: List<List<Text>> = [
    ["files read", files_read.with_commas()],
    ["characters", results.characters.with_commas()],
    ["ranked", ranked.with_commas(), "every layout can type these"],
    ["left out", (results.characters - ranked).with_commas()],
  ]

  section("Text", unicode.format_table(rows, [:left, :right]))
}

fn ranking(results: Results) -> Text {
  costs = results.costs
  formula = "effort = travel in key widths + {exact(costs.repeat)} a repeat"
    + " + {exact(costs.stretch)} a stretch + {exact(costs.press)} a press + {exact(costs.hold)} a hold\n"
  headings: List<Text> = ["layout", "effort", "travel", "same-finger repeats", "stretches"]
  rows = ranking_rows(results.scores, costs)
  section("Ranking (#1 is the least)", number_table(headings, rows) + formula)
}

fn ranking_rows(scores: [Score], costs: Costs) -> List<List<Text>> {
  claim result.size == scores.size
  claim every at, score in scores { result[at].size == 5 and result[at][0] == score.name }

  // Each cell has that layout's own amount, and its place among all of the amounts as they're
  // shown.
  claim every at, score in scores {
    place = place_as_shown(score.work.weighed(costs), scores.map(each => each.work.weighed(costs)))
    result[at][1] == "{rounded(score.work.effort(costs))} #{place}"
  }

  claim every at, score in scores {
    place = place_as_shown(score.work.travel.units, scores.map(each => each.work.travel.units))
    result[at][2] == "{rounded(score.work.travel)} #{place}"
  }

  claim every at, score in scores {
    place = place_of(score.work.repeats, scores.map(each => each.work.repeats))
    result[at][3] == "{score.work.repeats.with_commas()} #{place}"
  }

  claim every at, score in scores {
    place = place_of(score.work.stretches, scores.map(each => each.work.stretches))
    result[at][4] == "{score.work.stretches.with_commas()} #{place}"
  }

  efforts = placed_lengths(scores.map(score => score.work.effort(costs)))
  travels = placed_lengths(scores.map(score => score.work.travel))
  repeats = placed_counts(scores.map(score => score.work.repeats))
  stretches = placed_counts(scores.map(score => score.work.stretches))
  List.filled_by(scores.size, at => [
    scores[at].name,
    efforts[at],
    travels[at],
    repeats[at],
    stretches[at],
  ])
}

spec fn place_as_shown(length: Int, lengths: [Int]) -> Int {
  place_of(board.in_tenths(length), lengths.map(each => board.in_tenths(each)))
}

fn placed_lengths(lengths: [Widths]) -> List<Text> {
  claim result.size == lengths.size
  claim every at, length in lengths {
    place = place_as_shown(length.units, lengths.map(each => each.units))
    result[at] == "{rounded(length)} #{place}"
  }

  places = comparison.places(lengths.map(length => board.as_shown(length).units))
  List.filled_by(lengths.size, at => "{rounded(lengths[at])} #{places[at]}")
}

fn placed_counts(counts: [Int]) -> List<Text> {
  claim result.size == counts.size
  claim every at, count in counts {
    result[at] == "{count.with_commas()} #{place_of(count, counts)}"
  }

  places = comparison.places(counts)
  List.filled_by(counts.size, at => "{counts[at].with_commas()} #{places[at]}")
}

fn layers_and_combos(results: Results) -> Text {
  var headings: List<Text> = ["layout", "layer switches", "shifts", "holds", "combos"]
  if results.has_dead_keys { headings.push("dead keys") }
  rows = results.scores.map(score => {
    work = score.work
    var counts: List<Int> = [work.layer_switches, work.shifts, work.holds, work.combos]
    if results.has_dead_keys { counts.push(work.dead_keys) }
    labeled(score.name, counts.map(count => count.with_commas()))
  })

  section("Layers and combos", number_table(headings, rows))
}

fn finger_load(scores: [Score]) -> Text {
  var rows = Finger.all.map(finger => {
    labeled(finger.label, scores.map(score => share(score.work.presses, finger)))
  })

  rows.push(
    labeled("total", scores.map(score => "{score.work.presses.total.with_commas()} 100.0%"))
  )
  section(
    "Presses by finger",
    number_table(labeled("finger", scores.map(score => score.name)), rows),
  )
}

fn share(load: Load, finger: Finger) -> Text {
  presses = load.by_finger[Int(finger)]
  percent = 100.0 * F64(presses) / F64(load.total)
  "{presses.with_commas()} {percent.to_fixed(1).pad_start(5)}%"
}

fn worst_sequences(score: Score, top: Int) -> Text {
  pairs = score.work_by_pair
  columns: List<List<Text>> = [
    worst(pairs, top, work => work.travel.units, units => rounded(Widths.units(units))),
    worst(pairs, top, work => work.repeats, count => count.with_commas()),
    worst(pairs, top, work => work.stretches, count => count.with_commas()),
  ]

  var rows: List<List<Text>> = [["travel", "|", "same-finger repeats", "|", "stretches"]]
  for row in 0..top {
    if columns.all(column => row >= column.size) { break }
    cells = columns.map(column => if row < column.size { column[row] } else { "" })
    rows.push([cells[0], "|", cells[1], "|", cells[2]])
  }

  section("Worst sequences on {score.name}", unicode.format_table(rows, []))
}

// A column of the pairs of characters that add the most to one measure over the whole text.
fn worst(
  pairs: Map<Pair, Tally>,
  top: Int,
  amount: fn(Tally) -> Int,
  format: fn(Int) -> Text,
) -> List<Text> {
  var found = List<(Int, Text)>()
  for pair, work in pairs {
    if pair.first is some(first) and pair.second is some(second) and amount(work) > 0 {
      found.push((amount(work), "{shown(first)} {shown(second)}"))
    }
  }

  if found.is_empty() { return ["none"] }
  found.sort_by(((total, sequence)) => (-total, sequence[..]))
  width = format(found[0].0).size
  found.first_items(top).map(((total, sequence)) => "{format(total).pad_start(width)}  {sequence}")
}

const missing_per_row = 5

fn missing_characters(scores: [Score]) -> Text {
  sections = scores.map(score => {
    cells =
      score.missing.map(count => "{identified(count.character)} ({count.times.with_commas()})")
    rows = cells.chunks(missing_per_row).map(row => copy row)
    total = score.missing.sum(count => count.times).with_commas()
    section("Characters that {score.name} can't type: {total}", unicode.format_table(rows, []))
  })

  sections.join("")
}

// Outside ASCII many characters look alike, so those get their code too.
fn identified(character: Char) -> Text {
  if Int(character) > 127 and is_visible(character) {
    "{character} {code(character)}"
  } else {
    shown(character)
  }
}

fn shown(character: Char) -> Text {
  match character {
    ' ' => "space"
    '\t' => "tab"
    '\n' => "enter"
    else => if is_visible(character) { "{character}" } else { code(character) }
  }
}

fn is_visible(character: Char) -> Bool {
  unicode.is_printable(character)
    and unicode.char_width(character) > 0
    and not unicode.is_default_ignorable(character)
}

fn code(character: Char) -> Text { "U+{Int(character).hex(4).upper_ascii()}" }

fn exact(length: Widths) -> Text { length.text().without_trailing_zeros() }

fn rounded(length: Widths) -> Text { board.as_shown(length).text().with_commas() }

fn labeled(label: Str, take cells: List<Text>) -> List<Text> {
  cells.insert(0, label)
  cells
}

// A table with labels in its first column, and numbers in the others.
fn number_table(take headings: List<Text>, take rows: List<List<Text>>) -> Text {
  alignments =
    List.filled_by(headings.size, column => if column == 0 { Align.left } else { Align.right })
  rows.insert(0, headings)
  unicode.format_table(rows, alignments)
}

fn section(title: Str, body: Str) -> Text {
  var text = "{title}\n"
  for line in body.lines() { text += "  {line}\n" }
  text
}

test identified {
  '{'        => "\{"
  '\t'       => "tab"
  '’'        => "’ U+2019"
  '😀'       => "😀 U+1F600"
  '\u{1b}'   => "U+001B"
  '\u{a0}'   => "U+00A0"
  '\u{301}'  => "U+0301"
  '\u{3164}' => "U+3164"
}

expect rounded(1234.55) == "1,234.6" and exact(10) == "10" and exact(0) == "0"

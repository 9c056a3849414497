import ./coverage { Count }
import ./printed { count, length, place, rows_under, tenths }
import ./samples { usual_costs }

fn report_on(works: [Tally], pairs: Map<Pair, Tally> = Map(), top: Int = 5) -> Text {
  scores = List.filled_by(works.size, at => Score {
    name: "layout{at}",
    work: works[at],
    work_by_pair: pairs,
    missing: [],
  })

  render(Results { costs: usual_costs, characters: 1, ranked_characters: 1, scores }, 1, top)
}

test "amounts that print alike share a place, and no others do" {
  travels: List<Widths> = [1.049, 0.95, 0.949, 1.05]
  works = travels.map(travel => Tally { travel })
  expect rows_under("Ranking", report_on(works))[1..5].map(row => row.join(" ")) == [
    "layout0 1.0 #2 1.0 #2 0 #1 0 #1",
    "layout1 1.0 #2 1.0 #2 0 #1 0 #1",
    "layout2 0.9 #1 0.9 #1 0 #1 0 #1",
    "layout3 1.1 #4 1.1 #4 0 #1 0 #1",
  ]
}

// Amounts are a little above a power of ten, so that they're close together at every size.
type Nudge = Int where 0 <= it <= 60
type Exponent = Int where 0 <= it <= 14
const most_counted = 999_999_999_999  // Ten times as many would overflow the effort.
data Nudges { travel: Nudge, repeats: Nudge, stretches: Nudge, holds: Nudge }

test "each layout's amounts and places are printed, however large or close they are" (
  exponent: Exponent,
  layouts: List<Nudges>,
) {
  base = 10.pow(exponent) - 1
  count_base = min(base, most_counted)
  works = layouts.map(nudges => Tally {
    travel: Widths.units(1000 * (base + nudges.travel)),
    repeats: count_base + nudges.repeats % 3,
    stretches: count_base + nudges.stretches % 3,
    holds: count_base + nudges.holds % 3,
  })

  travels = works.map(work => work.travel.units)
  efforts = works.map(work => {
    work.travel.units + 3_000_000 * work.repeats + 2_000_000 * work.stretches + 250_000 * work.holds
  })

  rows = rows_under("Ranking", report_on(works))
  expect rows.size == works.size + 2
  for at, work in works {
    expect rows[at + 1] == [
      "layout{at}",
      length(efforts[at]),
      place(tenths(efforts[at]), efforts.map(each => tenths(each))),
      length(travels[at]),
      place(tenths(travels[at]), travels.map(each => tenths(each))),
      count(work.repeats),
      place(work.repeats, works.map(each => each.repeats)),
      count(work.stretches),
      place(work.stretches, works.map(each => each.stretches)),
    ]
  }
}

test "the worst sequences go by exact amounts, and each column by its own measure" {
  pairs = Map.of_pairs([
    (Pair { first: none, second: 'a' }, Tally { travel: 9000, repeats: 9000, stretches: 9000 }),
    (Pair { first: 'a', second: none }, Tally { travel: 9000, repeats: 9000, stretches: 9000 }),
    (Pair { first: 'b', second: 'a' }, Tally { travel: 1000.002, repeats: 999, stretches: 7 }),
    (Pair { first: 'a', second: 'b' }, Tally { travel: 1000.001, repeats: 1002, stretches: 7 }),
    (Pair { first: 'a', second: 'c' }, Tally { travel: 99, repeats: 1001 }),
    (Pair { first: 'c', second: 'c' }, Tally { travel: 0.001, repeats: 20 }),
  ])

  expect rows_under("Worst", report_on([Tally {}], pairs, top: 3))[1..].map(row => row.join(" "))
    == [
      "1,000.0 b a | 1,002 a b | 7 a b",
      "1,000.0 a b | 1,001 a c | 7 b a",
      "99.0 a c | 999 b a |",
    ]
}

test "--top can ask for any number of sequences" {
  letters = "abcdefghijklmnopqrstuvwxyz".char_list()
  pairs = Map.of(letters, letter => (Pair { first: letter, second: letter }, Tally { repeats: 1 }))
  top = each(1, 25, 26, 27, Int.max_value())
  expect rows_under("Worst", report_on([Tally {}], pairs, top)).size == 1 + min(top, 26)
}

test "layer and combo counts are printed in full" (
  layer_switches: u32,
  shifts: u32,
  holds: u32,
  combos: u32,
) {
  expect rows_under("Layers", report_on([Tally { layer_switches, shifts, holds, combos }]))[1]
    == ["layout0", count(layer_switches), count(shifts), count(holds), count(combos)]
}

test "every missing character is listed, however many there are" {
  missing = List.filled_by(2001, at => Count {
    character: Char.of(u32(0x4e00 + at)) else '?',
    times: 2001 - at,
  })

  score = Score { name: "latin", work: Tally {}, work_by_pair: Map(), missing }
  listed = rows_under("Characters that latin can't type: 2,003,001", missing_characters([score]))
  expect listed.flat_map(row => row) == missing.flat_map(each => [
    "{each.character}",
    "U+{Int(each.character).hex(4).upper_ascii()}",
    "({count(each.times)})",
  ])
}

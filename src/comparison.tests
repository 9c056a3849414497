import ./samples { small_board, usual_costs }

// Only far has x, and only near has y.
fn compare(texts: [Str]) -> Results {
  layouts = [
    Layout {
      name: "far",
      keymap: keymap.parse("layer base\n a x -- b -- -- enter", small_board()),
    },
    Layout {
      name: "near",
      keymap: keymap.parse("layer base\n y a b -- -- -- enter", small_board()),
    },
  ]

  var running = Comparison(small_board(), layouts, usual_costs)
  for text in texts { running.add(text.char_list()) }
  running.results()
}

test "the layout with the least effort comes first" {
  expect compare(["ab\n", "ba"]).scores.map(score => (score.name, score.work.repeats))
    == [("near", 0), ("far", 2)]
}

test "a character that one layout lacks costs no layout anything" {
  results = compare(["abxxx\nay", "yéb"])
  expect results.characters == 11 and results.ranked_characters == 5
  expect results.scores.map(score => score.work)
    == compare(["ab", "\n", "a", "b"]).scores.map(score => score.work)
  expect results.scores[0].missing
    == [Count { character: 'x', times: 3 }, Count { character: 'é', times: 1 }]
  expect results.scores[1].missing
    == [Count { character: 'y', times: 2 }, Count { character: 'é', times: 1 }]
}

expect places([7, 3, 9, 3]) == [3, 1, 4, 1]

// A layer key or shift goes down, and a one-shot key is tapped, only for a stroke that needs it.
import server/scenarios
import ../printed { Figures }
import ./runs { File, expect_tie, figures, home_row_board, report_on, saved }

// The left thumb has a reach.
const thumb_board = """
  D 0 0 left-middle home
  F 1 0 left-index home
  J 5 0 right-index home
  K 6 0 right-middle home
  T 1 2 left-thumb home
  S 2 2 left-thumb
  U 5 2 right-thumb home
  """

// On row_board, this is the work of a middle finger's key, an index finger's reach, and back.
const two_stretches = Figures { effort: "9.0", travel: "2.0", stretches: 2 }

test "a layer key can't go down early, but it can stay down" with scenarios {
  numbers = "layer base\n d[num] f g j -- space\n layer num\n __ __ __ 1 __ __"
  expect figures("dg1", numbers)
    == Figures { effort: "10.3", travel: "2.0", stretches: 2, layer_switches: 1, holds: 1 }
  expect figures("1gd", numbers)
    == Figures { effort: "8.5", travel: "2.0", stretches: 1, layer_switches: 1, holds: 2 }
  expect figures("1 1", numbers) == Figures { effort: "4.8", layer_switches: 1, holds: 3 }
}

test "a key that leads to a needed layer key or shift is needed too" with scenarios {
  nested = """
    layer base
      d f g j [outer] space
    layer outer
      [shift] [inner] __ __ __ __
    layer inner
      __ __ __ = __ __
    """
  expect figures("j=J", nested) == Figures { effort: "7.0", layer_switches: 2, shifts: 1, holds: 4 }
}

test "a layer or shift that leaves a character as it is doesn't go down for it" with scenarios {
  repeating = "layer base\n d[num] f g j -- space\n layer num\n __ f g 1 __ __"
  expect figures("dgd", repeating) == two_stretches
  expect figures("d d", "layer base\n d[shift] f space j -- --") == two_stretches
}

test "a layer that does nothing doesn't win the ranking" with scenarios {
  keymaps: [File] = [
    ("nav", "layer base\n d[nav] f g j -- space\n layer nav\n __ __ __ __ __ __"),
    ("plain", "layer base\n d f g j -- space"),
  ]
  expect_tie(report_on("dgd", keymaps), ["nav", "plain"], two_stretches)
}

test "a layer that only repeats the first one isn't used to get a letter back" with scenarios {
  (spare, nav) = each(("space", "space[nav]"), ("--", `{nav}`))
  sym = "layer sym\n ` __ ( ) __ __ __"
  keymaps: [File] = [
    ("plain", "layer base\n a f j k -- [sym] {spare}\n {sym}"),
    ("nav", "layer base\n a f j k -- [sym] {nav}\n {sym}\n layer nav\n a __ __ __ __ __ __"),
  ]
  sym_twice = Figures { effort: "9.5", travel: "4.0", layer_switches: 2, holds: 2 }
  expect_tie(report_on("(a)", keymaps, thumb_board), ["nav", "plain"], sym_twice)
}

test "a layer that only repeats held combos isn't used to reach them" with scenarios {
  combos = "combo A S [num]\n combo D F [sym]"
  shared = "{combos}\n layer num\n __ __ __ __ 1 __\n layer sym\n __ __ __ __ + __"
  nav = "layer nav\n __ __ __ __ __ __\n {combos}"
  keymaps: [File] = [
    ("plain", "layer base\n -- -- -- -- j k\n {shared}"),
    ("nav", "layer base\n -- -- -- -- j k[nav]\n {shared}\n {nav}"),
  ]
  a_combo_each = Figures { effort: "9.8", layer_switches: 3, holds: 3, combos: 3 }
  expect_tie(report_on("1+1", keymaps, home_row_board), ["nav", "plain"], a_combo_each)
}

test "a one-shot key isn't tapped just to break up a repeat" with scenarios {
  report = report_on("fg", [
    ("copy", "layer base\n d f g j \{extra} space\n layer extra\n __ __ g 1 __ __"),
    ("plain", "layer base\n d f g j -- space"),
  ])
  expect_tie(report, ["copy", "plain"], Figures { effort: "7.0", travel: "2.0", repeats: 1 })
  expect report == saved("needless_one_shot")
}

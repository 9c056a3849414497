// Nothing but a layout's work decides its places: not rounding, nor the order of its lines.
import server/scenarios
import ../printed { Figures }
import ../samples
import ./runs { File, expect_tie, figures, report_on }

// Between the two g's, one combo makes two stretches. The other makes two repeats, but saves
// travel.
test "the order of a keymap's lines doesn't change its places" with scenarios {
  keymaps: [File] = [
    ("one", "layer base\n r d f g j -- --\n combo D J x\n combo F G x"),
    ("two", "layer base\n r d f g j -- --\n combo F G x\n combo D J x"),
  ]
  report = report_on("gxg", keymaps, samples.board_text, "--repeat-cost 2.5")
  least_travel = Figures { effort: "12.0", travel: "3.0", repeats: 2, combos: 1 }
  expect_tie(report, ["one", "two"], least_travel)
}

// N is exactly twice as far from home as R and U are, and q leaves home half as often.
test "layouts that travel equally far tie, though their moves differ" with scenarios {
  slanted = """
    F 0    0 left-index  home
    R 0.25 1 left-index
    N 0.5  2 left-index
    J 6    0 right-index home
    U 6.25 1 right-index
    """
  keymaps: [File] = [("p", "layer base\n -- a -- -- b"), ("q", "layer base\n -- -- a b --")]
  report = report_on("ab".repeat(100), keymaps, slanted)
  expect_tie(report, ["p", "q"], Figures { effort: "612.3", travel: "412.3" })
}

test "layouts that show the same amount share a place, and are listed by name" with scenarios {
  corner = "F 0 0 left-index home\n G 1 0 left-index\n H 0 1.01 left-index"
  keymaps: [File] = [("near", "layer base\n -- a --"), ("far", "layer base\n -- -- a")]
  report = report_on("a", keymaps, corner)
  expect_tie(report, ["far", "near"], Figures { effort: "3.0", travel: "2.0" })
}

// Each of the 2,000 trips is 0.5005.
test "a finger between two keys is exactly midway, on either side of home" with scenarios {
  pair = "F 0 0 left-index home\n G {each("1.001", "-1.001")} 0 left-index\n J 5 0 right-index home"
  expect figures("xj".repeat(1000), "layer base\n f g j\n combo F G x", pair)
    == Figures { effort: "4,001.0", travel: "1,001.0", combos: 1000 }
}

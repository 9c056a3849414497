// What it takes to hold a layer or shift with a key or a combo, and when either can stay down.
import server/scenarios
import ../printed { Figures, figures_for, layouts_in }
import ./runs { File, figures, home_row_board, report_on, saved }

// It's row_board with K added, so that each hand can make a combo.
const combo_board = """
  D 0 0 left-middle home
  F 1 0 left-index home
  G 2 0 left-index
  J 5 0 right-index home
  K 6 0 right-middle home
  T 2 2 left-thumb home
  U 4 2 right-thumb home
  """

const numbers = "layer num\n __ __ __ 1 2 __ __"

// Only a combo on num leads to x.
const deep_numbers = "{numbers}\n combo D F [deep]\n layer deep\n __ __ __ __ x __ __"

// Layer one types a, and layer two types b. Each is given the words for D and F, and any combo.
fn two_layers(one: Str, two: Str, combo: Str = "") -> Text {
  "layer base\n [one] [two] -- -- j k\n"
    + "layer one\n __ __ {one} a __\n {combo}\n layer two\n __ __ {two} b __\n {combo}"
}

test "a character under the finger that holds its layer is left out" with scenarios {
  sym = "layer base\n d f[sym] g j -- space\n layer sym\n ( __ ) = __ __"
  report = report_on("f(=)", [("sym", sym)])
  expect report.ends_with("can't type: 1\n  ) (1)\n")
  expect report == saved("under_holding_finger")
}

// The finger moves half a key from f to the X. Shift and comma give a semicolon, and not a <.
test "a held shift works on a one-finger combo, and on a key with a shifted line" with scenarios {
  tip = "layer base\n d f g , [shift] space\n combo F G x\n shifted , ;"
  report = report_on("fX;<", [("tip", tip)])
  expect figures_for("tip", report) is Figures { travel: "1.0", repeats: 1, holds: 2, .. }
  expect report.ends_with("can't type: 1\n  < (1)\n")
  expect report == saved("one_finger_combo")
}

test "a combo holds a layer for one more press than a key does" with scenarios {
  keymaps: [File] = [
    ("pair", "layer base\n d f g a b -- space\n combo D F [num]\n {numbers}"),
    ("thumb", "layer base\n d f g a b [num] space\n {numbers}"),
  ]
  report = report_on("a1 2", keymaps, combo_board)
  expect figures_for("thumb", report) is Figures { effort: "5.8", holds: 3, combos: 0, .. }
  expect figures_for("pair", report) is Figures { effort: "6.8", holds: 3, combos: 1, .. }
  expect report == saved("combo_holds_layer")
}

test "a combo holds shift, and can stay down over a space" with scenarios {
  caps = "layer base\n d f g a b -- space\n combo D F [shift]"
  report = report_on("A Ba", [("caps", caps)], combo_board)
  expect figures_for("caps", report) is Figures { shifts: 1, holds: 3, combos: 1, .. }
  expect report == saved("combo_holds_shift")
}

test "a combo can be tapped for a character, or held" with scenarios {
  both = "layer base\n d f g a b -- space\n combo J K enter[shift]"
  report = report_on("DF d\n", [("both", both)], combo_board)
  expect figures_for("both", report) is Figures { shifts: 1, holds: 2, combos: 2, .. }
  expect report == saved("combo_tapped_or_held")
}

test "a held combo travels and stretches like any keys that are down" with scenarios {
  wide = "layer base\n d f g a b -- space\n combo D G [num]\n {numbers}"
  report = report_on("a12b", [("wide", wide)], combo_board)
  expect figures_for("wide", report) is Figures { travel: "2.0", stretches: 1, .. }
  expect report == saved("combo_stretches")
}

test "a held combo competes with a key for the same layer" with scenarios {
  keymaps: [File] = [
    ("choice", "layer base\n d f [num] a b -- space\n combo D F [num]\n {numbers}"),
    ("far", "layer base\n d f [num] a b -- space\n {numbers}"),
  ]
  report = report_on("a1", keymaps, combo_board)
  expect figures_for("choice", report) is Figures { effort: "4.3", travel: "0.0", combos: 1, .. }
  expect figures_for("far", report) is Figures { effort: "5.3", travel: "2.0", combos: 0, .. }
  expect report == saved("combo_competes")
}

test "a held layer offers its combo to be held" with scenarios {
  held = "layer base\n d f g a b [num] space\n {deep_numbers}"
  report = report_on("a1x", [("held", held)], combo_board)
  expect figures_for("held", report) is Figures { layer_switches: 2, holds: 3, combos: 1, .. }
  expect report == saved("combo_on_held_layer")
}

test "a waiting layer doesn't offer its combo to be held" with scenarios {
  waits = "layer base\n d f g a b \{num} space\n {deep_numbers}"
  report = report_on("a1x", [("waits", waits)], combo_board)
  expect report.ends_with("can't type: 1\n  x (1)\n")
  expect report == saved("combo_on_waiting_layer")
}

test "a combo that's on two layers stays down from either to the other" with scenarios {
  two = two_layers("__ __", "__ __", "combo D F [shift]")
  expect figures(each("BA", "AB"), two, home_row_board)
    == Figures { effort: "7.0", layer_switches: 2, shifts: 1, holds: 4, combos: 1 }
}

test "a shift key that's on two layers stays down from either to the other" with scenarios {
  same = two_layers("__ [shift]", "__ [shift]")
  expect figures("AB", same, home_row_board)
    == Figures { effort: "6.0", layer_switches: 2, shifts: 1, holds: 4 }
  expect figures(each("ABBBBBB", "BAAAAAA"), same, home_row_board)
    == Figures { effort: "13.5", layer_switches: 2, shifts: 1, holds: 14 }

  // Where the layers have different shift keys, layer one has to stay down with its own.
  apart = two_layers("[shift] __", "__ [shift]")
  report = report_on("ABBB", [("same", same), ("apart", apart)], home_row_board)
  expect layouts_in(report) == ["same", "apart"]
  expect figures_for("same", report)
    == Figures { effort: "9.0", layer_switches: 2, shifts: 1, holds: 8 }
  expect figures_for("apart", report)
    == Figures { effort: "9.8", places: "#2 #1 #1 #1", layer_switches: 2, shifts: 1, holds: 11 }
}

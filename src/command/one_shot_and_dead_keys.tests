// A one-shot key or a dead key is a stroke of its own, so a character can take several.
import server/scenarios
import ../printed { Figures, figures_for, rows_under }
import ./runs { figures, report_on, saved }

test "a one-shot shift counts as a shift each time, and waiting isn't a hold" with scenarios {
  report = report_on("F DJD", [
    ("held", "layer base\n d f g j [shift] space"),
    ("tapped", "layer base\n d f g j \{shift} space"),
    ("both", "layer base\n d f g j \{shift}[shift] space"),
  ])
  expect figures_for("tapped", report) is Figures { shifts: 4, holds: 0, .. }
  expect figures_for("held", report) is Figures { shifts: 1, holds: 5, .. }
  expect figures_for("both", report) == figures_for("held", report)
  expect report == saved("one_shot_shift")
}

test "travel, repeats and stretches go from stroke to stroke" with scenarios {
  report = report_on("dF", [("tapped", "layer base\n d f \{shift} j -- space")])
  expect figures_for("tapped", report) is Figures { travel: "2.0", repeats: 1, stretches: 1, .. }
  expect report == saved("stroke_to_stroke")
}

test "several things can wait together, and a waiting layer can offer another one-shot key"
    with scenarios {
  stack = """
    layer base
      d f g j \{num} space
      combo D F \{shift}
    layer num
      -- -- -- 1 -- \{sym}
    layer sym
      -- -- + -- -- --
    """
  report = report_on("j!j+", [("stack", stack)])
  expect figures_for("stack", report) is Figures { layer_switches: 3, shifts: 1, combos: 1, .. }
  expect report == saved("waiting_together")
}

test "a dead key is a stroke of its own, which its character's pair is charged for" with scenarios {
  report = report_on("déÉ", [
    ("dead", "layer base\n d e <acute> j [shift] space\n dead acute e é E É"),
    ("direct", "layer base\n d e é j [shift] space"),
  ])
  expect figures_for("direct", report) is Figures { dead_keys: some(0), repeats: 0, .. }
  expect figures_for("dead", report) is Figures { dead_keys: some(2), repeats: 3, .. }
  expect rows_under("Worst sequences on dead", report)[1..].map(row => row.join(" "))
    == ["2.0 d é | 2 é É | 1 d é", "2.0 é É | 1 d é |"]
  expect report == saved("dead_key_stroke")
}

// Only the last é takes the dead key, since its own key would be a repeat after the e.
test "a dead key competes with a key for the same character" with scenarios {
  report = report_on("ééé eé", [("mixed", "layer base\n d e é <acute> -- space\n dead acute e é")])
  expect figures_for("mixed", report) is Figures { dead_keys: some(1), repeats: 0, .. }
  expect report == saved("dead_key_competes")
}

test "a one-shot shift can change a dead key, or the letter after it" with scenarios {
  accents = """
    dead acute e é
    layer base
      d e g <acute> \{shift} space
    shifted <acute> <dots>
    dead acute E É space '
    dead dots e ë
    """
  report = report_on("ëÉ' Ë", [("accents", accents)])
  expect figures_for("accents", report) is Figures { shifts: 2, dead_keys: some(3), .. }
  expect report.ends_with("can't type: 1\n  Ë U+00CB (1)\n")
  expect report == saved("shifted_dead_key")
}

test "a dead line adds its column even if no key uses it" with scenarios {
  expect figures("d", "layer base\n d f g j -- --\n dead acute e é")
    == Figures { effort: "1.0", dead_keys: 0 }
}

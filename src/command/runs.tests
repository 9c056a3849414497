// Runs the real main on a simulated machine, for the tests in this folder and in main.tests.
import server/scenarios { CommandResult, run_command }
import ../main
import ../printed { Figures, figures_for, layouts_in }

// D and then G is a stretch, unless D is held down.
pub const row_board = """
  D 0 0 left-middle home
  F 1 0 left-index home
  G 2 0 left-index
  J 5 0 right-index home
  T 2 2 left-thumb home
  U 4 2 right-thumb home
  """

// Each key has a finger of its own, so nothing travels.
pub const home_row_board = """
  A 0 0 left-pinky home
  S 1 0 left-ring home
  D 2 0 left-middle home
  F 3 0 left-index home
  J 6 0 right-index home
  K 7 0 right-middle home
  """

// A file's path and its contents.
pub type File = (Text, Text)

pub fn with_files(files: [File], scene: fn()) {
  scenarios.run(
    main.main,
    autostart: false,
    files: files.map(file => (file.0[..], file.1.bytes)),
    scene,
  )
}

pub fn run_with(files: [File], arguments: Str) -> CommandResult {
  var outcome = CommandResult {}
  with_files(files, () => { outcome = run_command(arguments) })
  outcome
}

// Types one text on each of the keymaps.
pub fn run_on(
  text: Str,
  keymaps: [File],
  board: Str = row_board,
  options: Str = "",
) -> CommandResult {
  inputs: List<File> = [("text/a", text), ("board", board)]
  run_with(inputs + keymaps, "text board {keymaps.map(file => file.0).join(" ")} {options}")
}

// What's printed by a run that has nothing to complain of.
pub fn report_on(text: Str, keymaps: [File], board: Str = row_board, options: Str = "") -> Text {
  outcome = run_on(text, keymaps, board, options)
  expect outcome.exit_code == 0 and outcome.stderr == ""
  outcome.stdout
}

// The figures for a keymap that's run by itself.
pub fn figures(text: Str, keymap: Str, board: Str = row_board) -> Figures {
  figures_for("map", report_on(text, [("map", keymap)], board))
}

// The report lists just these layouts, in this order, and each has these figures.
pub fn expect_tie(report: Str, names: [Text], shared: Figures) {
  expect layouts_in(report) == names
  for name in names { expect figures_for(name, report) == shared }
}

const saved_reports = embed "reports/"

// A whole report from the folder reports. A test gives the few figures that it's about, and then
// checks all the others against one of these.
pub fn saved(name: Str) -> Text {
  file = saved_reports.first_where(each => each.0 == "{name}.txt") else panic("no such report")
  file.1.utf8() else panic("a report is text")
}

// Tests the command itself: its report, its options, the text that it reads, its layouts' names and
// its refusals. The folder command has a file of tests for each rule of typing and ranking.
import server/scenarios { CommandResult, main_host, run_command, start_command }
import ./command/runs {
  File, home_row_board, report_on, row_board, run_on, run_with, saved, with_files,
}
import ./printed { layouts_in, rows_under }
import ./samples

const near = """
  layer base
    x a b -- space [sym] enter
  layer sym
    -- -- -- -- ( __ __
  """

const far = """
  layer base
    a space -- b -- [shift] enter
    combo D G (
  """

const sample_files: List<File> = [
  ("board", samples.board_text),
  ("near.keymap", near),
  ("maps/far.keymap", far),
  ("text/notes", "ab ((\n"),
  ("text/code/odd", "axAéé"),
]

const both = "text board near.keymap maps/far.keymap"

// Runs the command on the sample files, and any others.
fn run_sample(arguments: Str, others: [File] = []) -> CommandResult {
  run_with(sample_files + others, arguments)
}

fn refused(message: Str) -> CommandResult {
  CommandResult { exit_code: 2, stderr: "effort: {message}\n" }
}

test "the report, worked out by hand" with scenarios {
  expected = """
    Text
      files read   2
      characters  11
      ranked       7  every layout can type these
      left out     4

    Ranking (#1 is the least)
      layout   effort  travel  same-finger repeats  stretches
      near     8.5 #1  0.0 #1                 0 #1       0 #1
      far     23.4 #2  7.4 #2                 1 #2       2 #2
      effort = travel in key widths + 3 a repeat + 2 a stretch + 1 a press + 0.25 a hold

    Layers and combos
      layout  layer switches  shifts  holds  combos
      near                 1       0      2       0
      far                  0       0      0       2

    Presses by finger
      finger            near       far
      left-pinky    0   0.0%  0   0.0%
      left-ring     0   0.0%  0   0.0%
      left-middle   2  25.0%  3  33.3%
      left-index    1  12.5%  5  55.6%
      left-thumb    1  12.5%  0   0.0%
      right-thumb   1  12.5%  1  11.1%
      right-index   3  37.5%  0   0.0%
      right-middle  0   0.0%  0   0.0%
      right-ring    0   0.0%  0   0.0%
      right-pinky   0   0.0%  0   0.0%
      total         8 100.0%  9 100.0%

    Worst sequences on near
      travel  |  same-finger repeats  |  stretches
      none    |  none                 |  none

    Worst sequences on far
      travel        |  same-finger repeats  |  stretches
      1.4  a b      |  1  a b               |  1  b space
      1.0  ( enter  |                       |  1  space (
      1.0  b space  |                       |
      1.0  space (  |                       |

    Characters that near can't type: 3
      é U+00E9 (2)  A (1)
    Characters that far can't type: 3
      é U+00E9 (2)  x (1)

    """
  expect run_sample(both) == CommandResult { stdout: expected }
}

test "--top limits the sequences to the worst" with scenarios {
  expect run_sample("{both} --top 1").stdout.contains("1  b space\n\n")
  expect run_sample("{both} --top 0").exit_code == 2
}

test "the costs can be changed" with scenarios {
  costs = "--repeat-cost 500 --stretch-cost 20 --press-cost 0 --hold-cost 300.5"
  shown = run_sample("{both} {costs}").stdout
  expect shown.contains("far     547.4 #1  7.4 #2") and shown.contains("near    601.0 #2  0.0 #1")
  expect run_sample("{both} --press-cost=-1").exit_code == 2
  expect run_sample("{both} --press-cost 0.0001").exit_code == 2
}

test "the options work together, with or without an equals sign" with scenarios {
  keymaps: [File] = [
    ("plain.keymap", "layer base\n d f g j -- space"),
    ("combo.keymap", "layer base\n d f -- j -- space\n combo D J g"),
  ]
  options = "--top 1 --repeat-cost 0.5 --stretch-cost=0 --press-cost 4"
  report = report_on("fgfgd", keymaps, row_board, options)
  expect report.contains("+ 0.5 a repeat + 0 a stretch + 4 a press + 0.25 a hold")
  expect rows_under("Worst sequences on plain", report)[1..].size == 1
  expect report == saved("options")
}

// The byte-order mark is dropped, e and its accent are one character, and so is CR LF.
test "every file below the folder is read, unless it's hidden" with scenarios {
  files: [File] = [
    ("board", row_board),
    ("one.keymap", "// a comment\nlayer base\n d é g j -- enter // and another\n"),
    ("text/a.txt", "\u{feff}de\u{301}\r\ng"),
    ("text/more/b.txt", "g"),
    ("text/.secret", "jjj"),
  ]
  outcome = run_with(files, "text board one.keymap")
  expect outcome.exit_code == 0 and outcome.stderr == "effort: skipped .secret: it's hidden\n"
  expect outcome.stdout.contains("files read  2\n  characters  5\n")
  expect outcome.stdout == saved("several_files")
}

test "with no shared text there's no ranking, but missing characters are still listed"
    with scenarios {
  others: [File] = [("other/a", "x"), ("other/.b", "a")]
  outcome = run_sample("other board near.keymap maps/far.keymap", others)
  expect outcome.exit_code == 1 and not outcome.stdout.contains("Ranking")
  expect outcome.stdout.ends_with(
    "far can't type: 1\n  x (1)\nCharacters that near can't type: 0\n"
  )
  expect outcome.stderr
    == "effort: skipped .b: it's hidden\neffort: there is no text that every layout can type\n"
}

test "layouts that share no character each list all that they lack" with scenarios {
  outcome = run_on("dd j\t’x?\n", [
    ("left.keymap", "layer base\n d f g -- -- --"),
    ("right.keymap", "layer base\n -- -- -- j -- space"),
  ])
  expect outcome.exit_code == 1 and outcome.stderr.contains("no text that every layout can type")
  expect outcome.stdout.count("can't type: 7\n") == 2
  expect outcome.stdout == saved("no_shared_text")
}

test "keymaps with the same name are told apart by their paths" with scenarios {
  shown = run_sample("text board near.keymap old/near.keymap", [("old/near.keymap", near)]).stdout
  expect shown.contains("  near.keymap ") and shown.contains("  old/near.keymap ")
}

test "layouts that are named by their paths are listed by them when they tie" with scenarios {
  report = report_on("fjgxg", [
    ("old/mine.keymap", "layer base\n d f g j -- space"),
    ("new/mine.keymap", "layer base\n d f g x -- space"),
  ])
  expect layouts_in(report) == ["new/mine.keymap", "old/mine.keymap"]
  expect report == saved("clashing_names")
}

test "a layout's short name is never blank, or another layout's path" with scenarios {
  paths = ".keymap x x.keymap x.keymap.keymap"
  others = paths.words().map(path => (copy path, copy near))
  rows = rows_under("Layers", run_sample("text board {paths}", others).stdout)
  expect rows[1..].map(row => row[0]).join(" ") == paths
}

test "a keymap's name can't send control characters to the terminal" with scenarios {
  outcome = run_sample("text board red\u{1b}c.keymap", [("red\u{1b}c.keymap", near)])
  expect outcome.exit_code == 0 and not outcome.stdout.has('\u{1b}')
}

test "input that's wrong or can't be read gives no report" with scenarios {
  others: List<File> = [("bad", "layer base\n[nav]"), ("blank", "")]
  with_files(sample_files + others, () => {
    expect run_command("text board bad") == refused("bad:2: [nav] names no layer")
    expect run_command("text blank bad") == refused("blank: the board has no keys")
    expect run_command("text board gone") == refused(`"gone": no such file or folder`)
    expect run_command("text board").exit_code == 2
    main_host().edit_disk(disk => { disk.denied = ["text/notes"] })
    expect run_command(both) == refused(`"text": access is denied`)
  })
}

test "a second home key for a finger is refused, with its line" with scenarios {
  board_text = row_board.replace("G 2 0 left-index", "G 2 0 left-index home")
  expect run_on("d", [("one.keymap", "layer base\n d f g j -- space")], board_text)
    == refused("board:3: left-index already has a home key")
}

test "a combo that's too wide for its one finger is refused, with its line" with scenarios {
  board_text = row_board.replace("G 2 0", "G 2.501 0")
  expect run_on("d", [("wide.keymap", "layer base\n d f g j -- space\n combo F G x")], board_text)
    == refused("wide.keymap:3: F and G are too far apart for left-index to press both")
}

test "a second pair for a dead key and a character is refused, with its line" with scenarios {
  bad = "layer base\nd e g <acute> \{shift} space\ndead acute e é\ndead acute e è\n"
  expect run_on("d", [("bad.keymap", bad)])
    == refused("bad.keymap:4: <acute> already has a pair for e")
}

test "a combo that holds an unknown layer is refused, with its line" with scenarios {
  bad = "layer base\n d f g a b --\n combo D F [shift]\n combo J K [nav]"
  expect run_on("d", [("bad.keymap", bad)], home_row_board)
    == refused("bad.keymap:4: [nav] names no layer")
}

test "a reader that goes away ends the tool with 141" with scenarios {
  with_files(sample_files, () => {
    process = start_command(both)
    process.close_output()
    expect process.wait_for_exit(1m) == 141
  })
}

// effort FOLDER BOARD KEYMAP...
import cli
import io
import printf
import system
import ./board
import ./comparison { Comparison, Layout }
import ./corpus
import ./effort { Costs }
import ./keymap
import ./report
import ./syntax { Mistake }

type Keymaps = List<cli.File> where it.size > 0
type RowCount = Int where it >= 1
type CostOption = board.Thousandths where 0 <= it <= 1000

// Types your own text on several keyboard layouts, and ranks them by effort.
data Options {
  folder: cli.File,              // your writing and code
  board: cli.File,               // where the keys are, and which finger presses each
  keymaps: Keymaps,              // the layouts to compare
  top: RowCount = 5,             // show the N worst sequences of each kind
  repeat_cost: CostOption = 3,   // cost of a same-finger repeat, in key widths of travel
  stretch_cost: CostOption = 2,  // cost of a stretch
  press_cost: CostOption = 1,    // cost of a press
  hold_cost: CostOption = 0.25,  // cost of holding a key through one stroke
}

Options is cli.Cli { folder as "FOLDER", board as "BOARD", keymaps as "KEYMAP" }

const nothing_to_rank: u8 = 1
const bad_input: u8 = 2
const output_lost: u8 = 3

type BadFile { message: Text }

fn parse_file<T: Owned>(file: cli.File, parse: fn(Str) -> T fails Mistake) -> T {
  text = io.read_text(file.path())
  parse(text) catch mistake {
    line = if mistake.line_number is some(number) { ":{number}" } else { "" }
    fail BadFile { message: "{file.text()}{line}: {mistake.message}" }
  }
}

// A layout is named after its file, or after its whole path if that name is blank or ambiguous.
fn layout_name(path: Str, all: [Text]) -> Str {
  short = stem(path)
  is_taken = all.any(other => other != path and (other == short or stem(other) == short))
  if is_taken or short.is_empty() { path } else { short }
}

// Nothing calls this lemma. It stands as a claim by itself.
pub proof fn names_tell_layouts_apart(all: [Text], one: Size, other: Size) {
  require one < all.size and other < all.size
  claim all[one].is_empty() or not layout_name(all[one], all).is_empty()
  claim all[one] == all[other] or layout_name(all[one], all) != layout_name(all[other], all)
}

fn stem(path: Str) -> Str { (path.cut_last('/').1 else path).trim_suffix(".keymap") }

fn run(options: Options) -> u8 {
  keyboard = parse_file(options.board, text => board.parse(text))
  paths = options.keymaps.map(file => copy file.text())
  layouts = options.keymaps.map(file => Layout {
    name: printf.replace_control_chars(layout_name(file.text(), paths)),
    keymap: parse_file(file, text => keymap.parse(text, keyboard)),
  })

  costs = Costs {
    repeat: board.widths(options.repeat_cost),
    stretch: board.widths(options.stretch_cost),
    press: board.widths(options.press_cost),
    hold: board.widths(options.hold_cost),
  }

  var compared = Comparison(keyboard, layouts, costs)
  files = corpus.each_text(options.folder.path(), text => compared.add(text))
  for skipped in files.skipped {
    Log.line("effort: skipped {skipped.name}: {system.unquoted_line(skipped.reason.description)}")
  }

  results = compared.results()
  io.with_stdout(add => add(report.render(results, files.files_read, options.top))) catch e {
    return io.report(output_lost, "effort: the report is incomplete: {e}")
  }

  if results.ranked_characters == 0 {
    return io.report(nothing_to_rank, "effort: there is no text that every layout can type")
  }

  0
}

fn main() -> u8 {
  options = cli.read<Options>("effort") catch e { return cli.report(e) }
  run(options) catch failure {
    match failure {
      BadFile(file) => io.report(bad_input, "effort: {system.unquoted_line(file.message)}")
      io.Error(e) => io.report(bad_input, "effort: {e}")
    }
  }
}

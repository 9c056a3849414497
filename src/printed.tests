// Reads tables back out of a printed report, and spells out numbers without the report's code.

// A layout's rows in the ranking and in the table of layers and combos. The defaults let a test
// write just the figures that aren't 0, and just the places that aren't all first.
pub data Figures {
  effort: Text,
  travel: Text = "0.0",
  repeats: Int = 0,
  stretches: Int = 0,
  places: Text = "#1 #1 #1 #1",  // for the four above
  layer_switches: Int = 0,
  shifts: Int = 0,
  holds: Int = 0,
  combos: Int = 0,
  dead_keys: Int? = none,  // none if there's no such column
}

pub fn figures_for(name: Str, printed: Str) -> Figures {
  ranking = row_for(name, "Ranking", printed)
  counts = row_for(name, "Layers", printed)[1..].map(word => read_count(word))
  expect ranking.size == 9 and 4 <= counts.size <= 5
  Figures {
    effort: ranking[1],
    travel: ranking[3],
    repeats: read_count(ranking[5]),
    stretches: read_count(ranking[7]),
    places: ranking.filter(word => word.starts_with("#")).join(" "),
    layer_switches: counts[0],
    shifts: counts[1],
    holds: counts[2],
    combos: counts[3],
    dead_keys: counts.get(4),
  }
}

// The names in the ranking, which come between its headings and its formula.
pub fn layouts_in(printed: Str) -> List<Text> {
  rows = rows_under("Ranking", printed)
  rows[1..rows.size - 1].map(row => row[0])
}

pub fn row_for(name: Str, title: Str, printed: Str) -> List<Text> {
  rows_under(title, printed).first_where(row => row[0] == name) else panic("there's no such row")
}

// The words of each line under the section title that starts with `title`.
pub fn rows_under(title: Str, printed: Str) -> List<List<Text>> {
  var rows = List<List<Text>>(), is_inside = false
  for line in printed.lines() {
    if not line.starts_with("  ") {
      is_inside = line.starts_with(title)
    } else if is_inside {
      rows.push(line.words().map(word => copy word))
    }
  }

  rows
}

pub fn read_count(word: Str) -> Int {
  amount = word.replace(",", "").to_int() else panic("not a count")
  expect word == count(amount)
  amount
}

pub fn count(amount: Int) -> Text {
  if amount < 1000 { "{amount}" } else { "{count(amount / 1000)},{(amount % 1000).zero_pad(3)}" }
}

// A length that's given in millionths, to the nearest tenth.
pub fn tenths(millionths: Int) -> Int { (millionths + 50_000) / 100_000 }

pub fn length(millionths: Int) -> Text {
  "{count(tenths(millionths) / 10)}.{tenths(millionths) % 10}"
}

// Where the amount first comes when they're all put in order.
pub fn place(amount: Int, all: [Int]) -> Text {
  "#{1 + (all.sorted().find(amount) else panic("the amount is one of them"))}"
}

// Reads tables back out of a printed report, and spells out numbers without the report's code.

// The words of each line under the section title that starts with `title`.
pub fn rows_under(title: Str, printed: Str) -> List<List<Text>> {
  var rows = List<List<Text>>(), is_inside = false
  for line in printed.lines() {
    if not line.starts_with("  ") {
      is_inside = line.starts_with(title)
    } else if is_inside {
      rows.push(line.words().map(word => copy word))
    }
  }

  rows
}

pub fn count(amount: Int) -> Text {
  if amount < 1000 { "{amount}" } else { "{count(amount / 1000)},{(amount % 1000).zero_pad(3)}" }
}

// A length that's given in millionths, to the nearest tenth.
pub fn tenths(millionths: Int) -> Int { (millionths + 50_000) / 100_000 }

pub fn length(millionths: Int) -> Text {
  "{count(tenths(millionths) / 10)}.{tenths(millionths) % 10}"
}

// Where the amount first comes when they're all put in order.
pub fn place(amount: Int, all: [Int]) -> Text {
  "#{1 + (all.sorted().find(amount) else panic("the amount is one of them"))}"
}

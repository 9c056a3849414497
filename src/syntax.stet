// What board files and keymap files have in common: lines of words, with // before a comment.
import unicode

pub data Line { number: Int, words: List<Text> } where words.size > 0

// What's wrong with a file. A mistake in the file as a whole has no line number.
pub data Mistake { line_number: Int? = none, message: Text }

pub fn Line.mistake(self, message: Str) -> Mistake { Mistake { line_number: @number, message } }

// Drops a byte-order mark, and joins accents to their letters, so that a character in a keymap
// matches the same one in the text however each was saved.
pub fn normalized(text: Str) -> Text { unicode.nfc(text.trim_prefix("\u{feff}")) }

// Returns the lines that have something on them besides a comment.
pub fn lines(text: Str) -> List<Line> {
  var found = List<Line>()
  for index, line in normalized(text).lines() {
    var words = List<Text>()
    for word in line.words() {
      if word.starts_with("//") { break }
      words.push(word)
    }

    if words.size > 0 { found.push(Line { number: index + 1, words }) }
  }

  found
}

expect lines("\u{feff}// note\r\n\r\n# / e\u{301}\t// note\n")
  == [Line { number: 3, words: ["#", "/", "é"] }]

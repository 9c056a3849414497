fn alphabet(characters: Str) -> Alphabet { Set.of(characters.char_list()) }

// The passages for two layouts that share a, b and enter, with a bar between them.
fn cut(text: Str) -> Text {
  found = passages(text.char_list(), [alphabet("abx\n"), alphabet("aby\n")])
  found.map(passage => passage.map(character => "{character}").join("")).join("|")
}

test cut {
  ""          => ""
  "xyé"       => ""
  "ab\n\nba"  => "ab\n|\n|ba"
  "xaxybéa\n" => "a|b|a\n"
}

test "missing characters are counted across texts, and the commonest comes first" {
  var census = Census()
  census.add("zaéé".char_list())
  census.add("éya".char_list())
  expect census.total() == 7
  expect census.missing_from(alphabet("a")).map(count => (count.character, count.times))
    == [('é', 3), ('y', 1), ('z', 1)]
  expect census.missing_from(alphabet("ayzé")).is_empty()
}

// Why counting the passages' characters counts the ranked text, and the moves that type it.
part of comparison

proof fn ranked_or_left_out(text: [Char], passages: [[Char]], alphabets: [Alphabet]) {
  require passages.flat_map(passage => passage) == text.filter(each => is_in_all(each, alphabets))
  claim passages.sum(passage => passage.size) + text.count(each => not is_in_all(each, alphabets))
    == text.size

  sizes_add_up(passages)
}

proof fn sizes_add_up(passages: [[Char]]) {
  claim passages.sum(passage => passage.size) == passages.flat_map(passage => passage).size

  if passages.size > 0 { sizes_add_up(passages[..passages.size - 1]) }
}

proof fn one_pair_for_each_character(passages: [[Char]]) {
  claim pairs_in_all(passages).count(pair => pair.second is not none)
    == passages.sum(passage => passage.size)

  if passages.last() is some(last) {
    one_pair_for_each_character(passages[..passages.size - 1])
    prove every at in 0..last.size { pairs_in(last)[at].second is not none }
  }
}

// Decides which text the layouts are ranked on, and keeps count of what's left out.

// The characters that a layout can type.
pub type Alphabet = Set<Char>

pub fn is_shared(character: Char, alphabets: [Alphabet]) -> Bool {
  claim result == every alphabet in alphabets { alphabet.has(character) }

  alphabets.all(alphabet => alphabet.has(character))
}

// Cuts text into the passages that are typed. A passage ends with its line, or just before a
// character that some layout can't type, so that no sequence is made up by closing the gap.
pub fn passages(text: [Char], alphabets: [Alphabet]) -> List<List<Char>> {
  // The passages are just the text that every layout can type, once and in order.
  claim result.flat_map(passage => passage)
    == text.filter(character => is_shared(character, alphabets))

  // It's cut wherever it has to be, and nowhere else.
  claim result == passages_in(text, alphabets)

  // No sequence is made up, and none is lost if it's on one line and every layout can type it.
  claim every first: Char {
    every second: Char { keeps_sequence(first, second, text, result, alphabets) }
  } by {
    cuts_keep_sequence(first, second, text, alphabets)
  }

  var found = List<List<Char>>(), current = List<Char>()
  for at, character in text {
    invariant current.is_empty() == not runs_on(text[..at], alphabets)
    invariant passages_in(text[..at], alphabets)
      == if current.is_empty() { found } else { found + [current] }
    invariant found.flat_map(passage => passage) + current
      == text[..at].filter(each => is_shared(each, alphabets))

    is_typed = is_shared(character, alphabets)
    if is_typed { current.push(character) }
    if (character == '\n' or not is_typed) and not current.is_empty() {
      found.push(replace(edit current, []))
    }
  }

  if not current.is_empty() { found.push(current) }
  found
}

// Each shared character joins the passage of the one just before it in the text, if that runs on.
// Otherwise it starts a new one.
pub spec fn passages_in(text: [Char], alphabets: [Alphabet]) -> [[Char]] {
  claim if runs_on(text, alphabets) {
    result.size > 0 and result[result.size - 1].last() == text.last()
  }

  last = text.last() else return []
  before = text[..text.size - 1]
  earlier = passages_in(before, alphabets)
  if not is_in_all(last, alphabets) { return earlier }
  if not runs_on(before, alphabets) { return earlier + [[last]] }
  earlier[..earlier.size - 1] + [earlier[earlier.size - 1] + [last]]
}

spec fn runs_on(text: [Char], alphabets: [Alphabet]) -> Bool {
  text.last() is some(last) and last != '\n' and is_in_all(last, alphabets)
}

pub spec fn is_in_all(character: Char, alphabets: [Alphabet]) -> Bool {
  every alphabet in alphabets { alphabet.has(character) }
}

spec fn times_in_a_row(text: [Char], first: Char, second: Char) -> Int {
  if text.size < 2 { return 0 }
  times_in_a_row(text[..text.size - 1], first, second)
    + Int(text[text.size - 2] == first and text[text.size - 1] == second)
}

spec fn keeps_sequence(
  first: Char,
  second: Char,
  text: [Char],
  cut: [[Char]],
  alphabets: [Alphabet],
) -> Bool {
  is_ranked = first != '\n' and is_in_all(first, alphabets) and is_in_all(second, alphabets)
  expected = if is_ranked { times_in_a_row(text, first, second) } else { 0 }
  cut.sum(passage => times_in_a_row(passage, first, second)) == expected
}

proof fn cuts_keep_sequence(first: Char, second: Char, text: [Char], alphabets: [Alphabet]) {
  claim keeps_sequence(first, second, text, passages_in(text, alphabets), alphabets)

  if text.size > 0 {
    cuts_keep_sequence(first, second, text[..text.size - 1], alphabets)
  }
}

pub data Count { character: Char, times: Int }

// How often each character occurs in the text. Only proofs keep the text itself.
pub type Census {
  counts: Map<Char, Int> = Map(),
  pub readonly text: ProofOnly<List<Char>> = proof_only([]),
}
  // Each character of the text has its exact count, and no other has one.
  claim every character: Char {
    (@counts.get(character) else 0) == @text.count(each => each == character)
  }
  claim every _, times in @counts { times > 0 }
  // The counts add up, for what an alphabet lacks and for the whole text.
  claim every alphabet: Alphabet {
    @counts.entry_list().sum(entry => if alphabet.has(entry.key) { 0 } else { entry.value })
      == @text.count(each => not alphabet.has(each))
  }
  claim @counts.values().sum() == @text.size

pub fn Census.new() -> Census {
  claim result.text.is_empty()

  Census {}
}

spec fn Census.times(self, character: Char) -> Int { @counts.get(character) else 0 }

pub fn Census.add(edit self, text: [Char]) {
  claim @text == old @text + text

  for character in text { @add_one(character) }
}

fn Census.add_one(edit self, character: Char) {
  claim @text == old @text + [character]

  @counts.get_or_insert(character, 0) += 1
  @text = proof_only(@text + [character])
}

pub fn Census.total(self) -> Int {
  claim result == @text.size

  @counts.values().sum()
}

// The characters of the text that a layout can't type, the commonest first.
pub fn Census.missing_from(self, alphabet: Alphabet) -> List<Count> {
  claim lists_missing(result, @text, alphabet)

  var missing = List<Count>()
  for character, times in @counts {
    if not alphabet.has(character) { missing.push(Count { character, times }) }
  }

  prove missing.sum(count => count.times)
    == @counts.entry_list().sum(entry => if alphabet.has(entry.key) { 0 } else { entry.value })
  prove missing.sum(count => count.times) == @text.count(each => not alphabet.has(each))
  prove every character in @text { @times(character) > 0 }
  prove lists_missing(missing, @text, alphabet)
  missing.sorted_by(count => (-count.times, Int(count.character)))
}

// The list has each character of the text that isn't in the alphabet, once and with its exact
// count, and nothing else. So its counts add up to all of the text that can't be typed.
pub spec fn lists_missing(list: [Count], text: [Char], alphabet: Alphabet) -> Bool {
  (every character in text {
    alphabet.has(character) or any count in list { count.character == character }
  })
    and list.all_distinct(count => count.character)
    and (every count in list {
      not alphabet.has(count.character)
        and count.times > 0
        and count.times == text.count(each => each == count.character)
    })
    and list.sum(count => count.times) == text.count(each => not alphabet.has(each))
}

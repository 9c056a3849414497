// Decides which text the layouts are ranked on, and keeps count of what's left out.

// The characters that a layout can type.
pub type Alphabet = Set<Char>

pub fn is_shared(character: Char, alphabets: [Alphabet]) -> Bool {
  claim result == every alphabet in alphabets { alphabet.has(character) }

  alphabets.all(alphabet => alphabet.has(character))
}

// Cuts text into the passages that are typed. A passage ends with its line, or just before a
// character that some layout can't type, so that no sequence is made up by closing the gap.
pub fn passages(text: [Char], alphabets: [Alphabet]) -> List<List<Char>> {
  // Every layout can type every passage.
  claim every passage in result {
    every character in passage {
      every alphabet in alphabets { alphabet.has(character) }
    }
  }

  // All the text that they can all type is there, once and in order.
  claim result.flat_map(passage => passage)
    == text.filter(character => is_shared(character, alphabets))

  var found = List<List<Char>>(), current = List<Char>()
  for at, character in text {
    invariant found.flat_map(passage => passage) + current
      == text[..at].filter(each => is_shared(each, alphabets))

    is_typed = is_shared(character, alphabets)
    if is_typed { current.push(character) }
    if (character == '\n' or not is_typed) and not current.is_empty() {
      found.push(replace(edit current, []))
    }
  }

  if not current.is_empty() { found.push(current) }
  found
}

pub data Count { character: Char, times: Int }

// How often each character occurs in the text.
pub type Census { counts: Map<Char, Int> = Map() }

pub fn Census.new() -> Census { Census {} }

spec fn Census.times(self, character: Char) -> Int { @counts.get(character) else 0 }

pub fn Census.add(edit self, text: [Char]) {
  claim every character: Char {
    @times(character) == (old self).times(character) + text.count(each => each == character)
  }

  for character in text { @counts.get_or_insert(character, 0) += 1 }
}

pub fn Census.total(self) -> Int { @counts.values().sum() }

// The characters of the text that a layout can't type, the commonest first.
pub fn Census.missing_from(self, alphabet: Alphabet) -> List<Count> {
  claim every character, times in @counts {
    alphabet.has(character) or result.has(Count { character, times })
  }

  claim every count in result {
    not alphabet.has(count.character) and count.times == @times(count.character)
  }

  var missing = List<Count>()
  for character, times in @counts {
    if not alphabet.has(character) { missing.push(Count { character, times }) }
  }

  missing.sorted_by(count => (-count.times, Int(count.character)))
}

// Runs the same text through several layouts, and ranks them.
part proofs/comparison

import ./board { Board }
import ./coverage { Alphabet, Census, Count, is_in_all, lists_missing, passages_in }
import ./effort { Costs, Figure, Tally }
import ./keymap { Keymap }
import ./moves { Pair, Setup, pairs_in }
import ./typist { Typist }
import ./ways

pub data Layout { name: Text, keymap: Keymap }

type Entrant { name: Text, hands: Typist }
  // No other choice of strokes would have typed the same passages with less effort.
  claim @hands.has_typed_cheaply()

fn Entrant.new(keyboard: Board, layout: Layout, costs: Costs) -> Entrant {
  claim result.name == layout.name and result.hands.made.is_empty()
  claim identical(result.hands.setup.keyboard, keyboard) and result.hands.setup.costs == costs
  claim identical(result.hands.setup.layout, layout.keymap)
  claim identical(result.hands.setup.endings, ways.endings(keyboard, layout.keymap, costs))

  Entrant { name: layout.name, hands: Typist(Setup(keyboard, layout.keymap, costs)) }
}

fn Entrant.type_all(edit self, passages: [List<Char>]) {
  claim @is_same_layout(old self)
  claim @hands.pairs() == (old @hands).pairs() + pairs_in_all(passages)

  for passage in passages { @hands.type_passage(passage) }
}

spec fn Entrant.is_same_layout(self, other: Entrant) -> Bool {
  @name == other.name and identical(@hands.setup, other.hands.setup)
}

spec fn pairs_in_all(passages: [[Char]]) -> [Pair] {
  passages.flat_map(passage => pairs_in(passage))
}

pub type Comparison {
  entrants: List<Entrant>,
  alphabets: List<Alphabet>,
  costs: Costs,
  census: Census = Census(),
  ranked_characters: Int = 0,
  // What the layouts are ranked on. Only proofs keep this.
  passages: ProofOnly<List<List<Char>>> = proof_only([]),
}
  // Each alphabet is what that layout can type.
  claim @alphabets.size == @entrants.size and every at, entrant in @entrants {
    every character: Char {
      @alphabets[at].has(character) == entrant.hands.setup.endings.has(character)
    }
  }
  // The passages are all the text that every layout can type, and only that.
  claim @passages.flat_map(passage => passage)
    == @census.text.filter(character => is_in_all(character, @alphabets))
  claim @ranked_characters == @passages.sum(passage => passage.size)
  // Every layout has typed each of them once, at the same costs.
  claim every entrant in @entrants {
    entrant.hands.pairs() == pairs_in_all(@passages) and entrant.hands.setup.costs == @costs
  }

pub fn Comparison.new(keyboard: Board, layouts: [Layout], costs: Costs) -> Comparison {
  claim result.census.text.is_empty() and result.passages.is_empty() and result.costs == costs
  claim result.entrants.size == layouts.size and every at, layout in layouts {
    identical(result.entrants[at], Entrant(keyboard, layout, costs))
  }

  entrants = layouts.map(layout => Entrant(keyboard, layout, costs))
  Comparison { entrants, alphabets: entrants.map(entrant => entrant.hands.alphabet()), costs }
}

pub fn Comparison.add(edit self, text: [Char]) {
  claim @census.text == old @census.text + text
  claim @passages == old @passages + passages_in(text, @alphabets)
  claim @entrants.size == old @entrants.size
    and every at, entrant in @entrants { entrant.is_same_layout((old @entrants)[at]) }

  passages = coverage.passages(text, @alphabets)
  @census.add(text)
  @ranked_characters += passages.sum(passage => passage.size)
  @entrants.parallel_each((_, edit entrant) => entrant.type_all(passages))
  @passages = proof_only(@passages + passages)
}

pub data Score { name: Text, work: Tally, work_by_pair: Map<Pair, Tally>, missing: List<Count> }

pub data Results {
  costs: Costs,
  characters: Int,
  ranked_characters: Int,
  scores: List<Score>,          // the least effort first
  has_dead_keys: Bool = false,  // whether any keymap has a dead line
}

pub fn Comparison.results(self) -> Results {
  // The ranked characters and those that some layout lacks are together all of the text.
  claim result.characters == @census.text.size
  claim result.ranked_characters
      + @census.text.count(character => not is_in_all(character, @alphabets))
    == result.characters

  // On every layout, each ranked character is one press. The rest are layer keys, shifts, combos
  // and dead keys.
  claim every score in result.scores { score.work.amount(:characters) == result.ranked_characters }

  // Each layout has a score, and each score is a layout's.
  claim result.costs == @costs and result.scores.size == @entrants.size
  claim every at in 0..@entrants.size {
    any score in result.scores { @is_score_of(at, score) }
  }

  claim every score in result.scores {
    any at in 0..@entrants.size { @is_score_of(at, score) }
  }

  claim are_in_order(result.scores, @costs)

  proof ranked_or_left_out(@census.text, @passages, @alphabets)
  scores = List.filled_by(@entrants.size, at => @score(at))
  Results {
    costs: @costs,
    characters: @census.total(),
    ranked_characters: @ranked_characters,
    scores: in_order(scores, @costs),
    has_dead_keys: @entrants.any(entrant => entrant.hands.setup.layout.dead_pairs.size > 0),
  }
}

// Each figure is the total over that layout's moves, and each pair has its own moves' share of it.
spec fn Comparison.is_score_of(self, at: Int, score: Score) -> Bool {
  opaque
  entrant = @entrants.get(at) else return false
  score.name == entrant.name
    and lists_missing(score.missing, @census.text, @alphabets[at])
    and every figure: Figure {
      total = entrant.hands.setup.total(entrant.hands.made, figure)
      score.work.amount(figure) == total
        and score.work_by_pair.values().sum(work => work.amount(figure)) == total
        and every pair, work in score.work_by_pair {
          work.amount(figure) == entrant.hands.setup.total_for(pair, entrant.hands.made, figure)
        }
    }
}

fn Comparison.score(self, at: Size) -> Score {
  proved require at < @entrants.size
  claim @is_score_of(at, result) and result.work.amount(:characters) == @ranked_characters

  proof one_pair_for_each_character(@passages)
  entrant = @entrants[at]
  Score {
    name: entrant.name,
    work: entrant.hands.total_work(),
    work_by_pair: entrant.hands.work_by_pair(),
    missing: @census.missing_from(@alphabets[at]),
  }
}

// Layouts that show the same effort are listed by name.
fn in_order(scores: [Score], costs: Costs) -> List<Score> {
  claim is_permutation(result, scores) and are_in_order(result, costs)

  scores.sorted_by(score => (board.as_shown(score.work.effort(costs)).units, score.name[..]))
}

// A layout is never listed behind one that shows more effort, or the same and a later name.
spec fn are_in_order(scores: [Score], costs: Costs) -> Bool {
  every later in 0..scores.size {
    every earlier in 0..later {
      first = board.in_tenths(scores[earlier].work.weighed(costs))
      second = board.in_tenths(scores[later].work.weighed(costs))
      first < second or (first == second and scores[earlier].name <= scores[later].name)
    }
  }
}

pub spec fn place_of(amount: Int, amounts: [Int]) -> Int {
  amounts.size + 1 - amounts.count(other => other >= amount)
}

// The place of each amount, counting from 1 for the least.
pub fn places(amounts: [Int]) -> List<Int> {
  claim result.size == amounts.size

  // Less is always ahead of more, and so a tie shares a place.
  claim every i in 0..amounts.size {
    every j in 0..amounts.size { (result[i] < result[j]) == (amounts[i] < amounts[j]) }
  }

  // Places start at 1, and skip only as many as tied.
  claim every at, amount in amounts { result[at] == place_of(amount, amounts) }

  amounts.map(amount => 1 + amounts.count(other => other < amount))
}

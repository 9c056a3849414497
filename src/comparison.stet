// Runs the same text through several layouts, and ranks them.
import ./board { Board }
import ./coverage { Census, Count }
import ./effort { Costs, Tally }
import ./keymap { Keymap }
import ./moves { Pair, Setup }
import ./strokes
import ./typist { Typist }

pub data Layout { name: Text, keymap: Keymap }

type Entrant { name: Text, hands: Typist }
  // No other choice of strokes would have typed the same passages with less effort.
  claim @hands.has_typed_cheaply()

fn Entrant.type_all(edit self, passages: [List<Char>]) {
  for passage in passages { @hands.type_passage(passage) }
}

pub type Comparison {
  entrants: List<Entrant>,
  costs: Costs,
  census: Census = Census(),
  ranked_characters: Int = 0,
}

pub fn Comparison.new(keyboard: Board, layouts: [Layout], costs: Costs) -> Comparison {
  entrants = layouts.map(layout => {
    repertoire = strokes.repertoire(keyboard, layout.keymap)
    Entrant { name: layout.name, hands: Typist(Setup(keyboard, repertoire, costs)) }
  })

  Comparison { entrants, costs }
}

pub fn Comparison.add(edit self, text: [Char]) {
  passages = coverage.passages(text, @entrants.map(entrant => entrant.hands.alphabet()))
  @census.add(text)
  @ranked_characters += passages.sum(passage => passage.size)
  @entrants.parallel_each((_, edit entrant) => entrant.type_all(passages))
}

pub data Score { name: Text, work: Tally, work_by_pair: Map<Pair, Tally>, missing: List<Count> }

pub data Results {
  costs: Costs,
  characters: Int,
  ranked_characters: Int,
  scores: List<Score>,  // the least effort first
}

pub fn Comparison.results(self) -> Results {
  scores = @entrants.map(entrant => Score {
    name: entrant.name,
    work: entrant.hands.total_work(),
    work_by_pair: entrant.hands.work_by_pair(),
    missing: @census.missing_from(entrant.hands.alphabet()),
  })

  Results {
    costs: @costs,
    characters: @census.total(),
    ranked_characters: @ranked_characters,
    scores: scores.sorted_by(score => (score.work.effort(@costs).units, score.name[..])),
  }
}

pub spec fn place_of(amount: Int, amounts: [Int]) -> Int {
  amounts.size + 1 - amounts.count(other => other >= amount)
}

// The place of each amount, counting from 1 for the least.
pub fn places(amounts: [Int]) -> List<Int> {
  claim result.size == amounts.size

  // Less is always ahead of more, and so a tie shares a place.
  claim every i in 0..amounts.size {
    every j in 0..amounts.size { (result[i] < result[j]) == (amounts[i] < amounts[j]) }
  }

  // Places start at 1, and skip only as many as tied.
  claim every at, amount in amounts { result[at] == place_of(amount, amounts) }

  amounts.map(amount => 1 + amounts.count(other => other < amount))
}

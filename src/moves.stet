// The moves that can be made on one layout, and what each of them costs.
part proofs/moves

import ./board { Board }
import ./effort { Burden, Costs, Figure, Tally }
import ./keymap { Keymap }
import ./route { Leg }
import ./ways { Ending, Endings }

// Two characters in a row. None stands for the hands at rest, before or after a passage.
pub data Pair { first: Char?, second: Char? }

// Going from one of the first character's endings to one of the second's, in the cheapest way.
pub data Move { pair: Pair, from: Size, to: Size }

// The pairs that a passage is typed in, from rest to rest.
pub spec fn pairs_in(passage: [Char]) -> [Pair] {
  range_list(0, passage.size + 1)
    .map(at => Pair { first: passage.get(at - 1), second: passage.get(at) })
}

// The moves through these pairs, given an ending for each stop.
pub spec fn along(pairs: [Pair], choices: [Size]) -> [Move] {
  require choices.size == pairs.size + 1

  range_list(0, pairs.size)
    .map(at => Move { pair: pairs[at], from: choices[at], to: choices[at + 1] })
}

// All that decides what a move costs. It never changes while text is typed.
pub type Setup {
  pub readonly keyboard: Board,
  pub readonly layout: Keymap,
  pub readonly costs: Costs,
  pub readonly endings: Endings,
  resting: List<Ending>,
}
  // Each way for a character types just that character, and leaves nothing waiting.
  claim ways.type_their_characters(@endings, @keyboard, @layout)
  claim every ending in @resting { ending.types(none, @keyboard, @layout) }
  claim @resting is [rest] and rest.stroke().taps.is_empty() and rest.stroke().grip.holds.is_empty()

pub fn Setup.new(take keyboard: Board, take layout: Keymap, costs: Costs) -> Setup {
  claim identical(result.keyboard, keyboard) and identical(result.layout, layout)
  claim result.costs == costs and identical(result.endings, ways.endings(keyboard, layout, costs))

  endings = ways.endings(keyboard, layout, costs)
  Setup { keyboard, layout, costs, endings, resting: [ways.rest()] }
}

// The burdens of all the moves for a pair.
pub fn Setup.leg(self, pair: Pair) -> Leg {
  claim @is_leg_for(pair, result)

  from_count = @endings_for(pair.first).size
  steps = List.filled_by(@endings_for(pair.second).size, to => {
    List.filled_by(from_count, from => @step(Move { pair, from, to }))
  })

  Leg { from_count, steps }
}

fn Setup.step(self, move: Move) -> route.Step? {
  work = try @known_work(move)
  Frozen.of(work.burden(@costs))
}

pub fn Setup.work(self, move: Move) -> Tally {
  claim every figure: Figure { result.amount(figure) == @amount(move, figure) }
  claim result.amount(:characters) == Int(move.pair.second is not none)

  @known_work(move) else panic("only moves that can be made are counted")
}

// This is none if the move can't be made. To a proof it's also none if a sum overflows, so claims
// can add it up without ruling that out.
fn Setup.known_work(self, move: Move) -> Tally? {
  claim if result is some(work) {
    work.amount(:characters) == Int(move.pair.second is not none)
  }

  claim (result is not none) == @presses_only_as_needed(move)
  claim if result is some(work) { @is_least_work_for(move, work) }

  from = try @endings_for(move.pair.first).get(move.from)
  to = try @endings_for(move.pair.second).get(move.to)
  prove every way in to.ways {
    way.is_measured(@keyboard)
      and way.presses_only_as_needed(from.stroke(), @keyboard, @layout)
        == way.first().can_follow(from.stroke())
      and way.character_count() == Int(move.pair.second is not none)
  } by {
    ways.allowed_if_it_can_start(way, move.pair.second, from.stroke(), @keyboard, @layout)
  }

  to.work_after(from.stroke(), @keyboard, @costs)
}

fn Setup.endings_for(self, character: Char?) -> [Ending] {
  claim result.size == @choices(character)
  claim identical(result, @options(character))
  claim every ending in result { ending.types(character, @keyboard, @layout) }

  wanted = character else return @resting
  @endings.get(wanted) else panic("a passage has only characters that the layout can type")
}

// How many endings there are for a character.
pub spec fn Setup.choices(self, character: Char?) -> Int {
  wanted = character else return 1
  if @endings.get(wanted) is some(found) { found.size } else { 0 }
}

pub spec fn Setup.presses_only_as_needed(self, move: Move) -> Bool {
  opaque
  from = @options(move.pair.first).get(move.from) else return false
  to = @options(move.pair.second).get(move.to) else return false
  any way in to.ways {
    way.presses_only_as_needed(from.stroke(), @keyboard, @layout)
  }
}

// The work is that of allowed strokes which type the move's character, and no other way to the same
// ending is cheaper.
spec fn Setup.is_least_work_for(self, move: Move, work: Tally) -> Bool {
  opaque
  from = @options(move.pair.first).get(move.from) else return false
  to = @options(move.pair.second).get(move.to) else return false
  previous = from.stroke()
  (any way in to.ways {
    way.takes(work, previous, @keyboard)
      and way.types(move.pair.second, @keyboard, @layout)
      and way.presses_only_as_needed(previous, @keyboard, @layout)
  })
    and every way in to.ways {
      if way.presses_only_as_needed(previous, @keyboard, @layout) {
        work.exact_burden(@costs) <= way.burden_after(previous, @keyboard, @costs)
      }
    }
}

// What's counted for the move is the cheapest of its ways.
pub spec fn Setup.counts_cheapest_strokes(self, move: Move) -> Bool {
  opaque
  @known_work(move) is some(work) and @is_least_work_for(move, work)
}

spec fn Setup.options(self, character: Char?) -> [Ending] {
  wanted = character else return @resting
  if @endings.get(wanted) is some(found) { found } else { [] }
}

pub spec fn Setup.amount(self, move: Move, figure: Figure) -> Int {
  opaque
  if @known_work(move) is some(work) { work.amount(figure) } else { 0 }
}

pub spec fn Setup.total(self, moves: [Move], figure: Figure) -> Int {
  moves.sum(move => @amount(move, figure))
}

pub spec fn Setup.total_for(self, pair: Pair, moves: [Move], figure: Figure) -> Int {
  moves.sum(move => if move.pair == pair { @amount(move, figure) } else { 0 })
}

pub spec fn Setup.is_leg_for(self, pair: Pair, leg: Leg) -> Bool {
  leg.from_count == @choices(pair.first)
    and leg.steps.size == @choices(pair.second)
    and every to in 0..leg.steps.size {
      every from in 0..leg.from_count { @is_step_for(Move { pair, from, to }, leg.steps[to][from]) }
    }
}

// A move has a burden just if it's allowed.
spec fn Setup.is_step_for(self, move: Move, step: route.Step?) -> Bool {
  burden = step else return not @presses_only_as_needed(move)
  @presses_only_as_needed(move)
    and @counts_cheapest_strokes(move)
    and burden.value == @total_burden([move])
    and @amount(move, :characters) == Int(move.pair.second is not none)
}

// Each move is an allowed one between endings that exist, and starts where the last one ended.
pub spec fn Setup.is_way(self, moves: [Move]) -> Bool {
  (every move in moves {
    move.from < @choices(move.pair.first)
      and move.to < @choices(move.pair.second)
      and @presses_only_as_needed(move)
  }) and every at in 1..moves.size { moves[at].from == moves[at - 1].to }
}

spec fn have_same_pairs(one: [Move], other: [Move]) -> Bool {
  one.size == other.size and every at in 0..one.size { one[at].pair == other[at].pair }
}

// All that a layout is judged by.
pub spec fn Setup.total_burden(self, moves: [Move]) -> Burden {
  (
    @total(moves, :effort(@costs)),
    @total(moves, :travel),
    @total(moves, :repeats),
    @total(moves, :stretches),
  )
}

// No other allowed way to type the same characters takes less effort. A tie goes to the least
// travel, then repeats, then stretches, so no ranked amount depends on which way was found first.
pub spec fn Setup.is_cheapest(self, moves: [Move]) -> Bool {
  opaque
  @is_way(moves) and every other: List<Move> {
    if @is_way(other) and have_same_pairs(other, moves) {
      @total_burden(moves) <= @total_burden(other)
    }
  }
}

// The moves that can be made on one layout, and what each of them costs.
part proofs/moves

import ./board { Board }
import ./effort { Costs, Figure, Tally }
import ./route { Leg }
import ./strokes { Repertoire, Stroke }

// Two characters in a row. None stands for the hands at rest, before or after a passage.
pub data Pair { first: Char?, second: Char? }

// Going from one of the first character's strokes to one of the second's.
pub data Move { pair: Pair, from: Size, to: Size }

// The pairs that a passage is typed in, from rest to rest.
pub spec fn pairs_in(passage: [Char]) -> [Pair] {
  range_list(0, passage.size + 1)
    .map(at => Pair { first: passage.get(at - 1), second: passage.get(at) })
}

// The moves through these pairs, given a stroke for each stop.
pub spec fn along(pairs: [Pair], choices: [Size]) -> [Move] {
  require choices.size == pairs.size + 1

  range_list(0, pairs.size)
    .map(at => Move { pair: pairs[at], from: choices[at], to: choices[at + 1] })
}

// All that decides what a move costs. It never changes while text is typed.
pub type Setup {
  pub readonly keyboard: Board,
  pub readonly repertoire: Repertoire,
  pub readonly costs: Costs,
  resting: List<Stroke>,
}
  claim strokes.always_taps(@repertoire) and strokes.always_starts_as_needed(@repertoire)
  claim @resting is [rest] and rest.taps.is_empty() and rest.grip.holds.is_empty()

pub fn Setup.new(take keyboard: Board, take repertoire: Repertoire, costs: Costs) -> Setup {
  proved require strokes.always_taps(repertoire) and strokes.always_starts_as_needed(repertoire)
  claim identical(result.keyboard, keyboard) and identical(result.repertoire, repertoire)
  claim result.costs == costs

  Setup { keyboard, repertoire, costs, resting: [strokes.rest()] }
}

// The costs of all the moves for a pair.
pub fn Setup.leg(self, pair: Pair) -> Leg {
  claim @is_leg_for(pair, result)

  from_count = @strokes_for(pair.first).size
  costs = List.filled_by(@strokes_for(pair.second).size, to => {
    List.filled_by(from_count, from => @step(Move { pair, from, to }))
  })

  Leg { from_count, costs }
}

// The limits on positions and costs keep one move's effort below 100,000 key widths, so this fits.
fn Setup.step(self, move: Move) -> route.Step? {
  work = try @known_work(move)
  (i32(work.effort(@costs).units), i32(work.travel.units), u8(work.repeats), u8(work.stretches))
}

pub fn Setup.work(self, move: Move) -> Tally {
  claim every figure: Figure { result.amount(figure) == @amount(move, figure) }
  claim result.amount(:characters) == Int(move.pair.second is not none)

  @known_work(move) else panic("only moves that can be made are counted")
}

// This is none if the move can't be made. To a proof it's also none if a sum overflows, so claims
// can add it up without ruling that out.
fn Setup.known_work(self, move: Move) -> Tally? {
  claim if result is some(work) {
    work.amount(:characters) == Int(move.pair.second is not none)
  }

  from = try @strokes_for(move.pair.first).get(move.from)
  to = try @strokes_for(move.pair.second).get(move.to)
  effort.measure(@keyboard, from, to)
}

fn Setup.strokes_for(self, character: Char?) -> [Stroke] {
  claim result.size == @choices(character)
  claim every stroke in result { (stroke.taps.size > 0) == (character is not none) }

  wanted = character else return @resting
  @repertoire.get(wanted) else panic("a passage has only characters that the layout can type")
}

// How many strokes there are for a character.
pub spec fn Setup.choices(self, character: Char?) -> Int {
  wanted = character else return 1
  if @repertoire.get(wanted) is some(ways) { ways.size } else { 0 }
}

pub spec fn Setup.presses_only_as_needed(self, move: Move) -> Bool {
  from = @ways(move.pair.first).get(move.from) else return false
  to = @ways(move.pair.second).get(move.to) else return false
  to.presses_only_as_needed(from, @ways(move.pair.second))
}

spec fn Setup.ways(self, character: Char?) -> [Stroke] {
  wanted = character else return @resting
  if @repertoire.get(wanted) is some(ways) { ways } else { [] }
}

pub spec fn Setup.amount(self, move: Move, figure: Figure) -> Int {
  opaque
  if @known_work(move) is some(work) { work.amount(figure) } else { 0 }
}

pub spec fn Setup.total(self, moves: [Move], figure: Figure) -> Int {
  moves.sum(move => @amount(move, figure))
}

pub spec fn Setup.total_for(self, pair: Pair, moves: [Move], figure: Figure) -> Int {
  moves.sum(move => if move.pair == pair { @amount(move, figure) } else { 0 })
}

pub spec fn Setup.is_leg_for(self, pair: Pair, leg: Leg) -> Bool {
  leg.from_count == @choices(pair.first)
    and leg.costs.size == @choices(pair.second)
    and every to in 0..leg.costs.size {
      every from in 0..leg.from_count { @is_step_for(Move { pair, from, to }, leg.costs[to][from]) }
    }
}

// A move has a cost just if it's allowed.
spec fn Setup.is_step_for(self, move: Move, step: route.Step?) -> Bool {
  cost = step else return not @presses_only_as_needed(move)
  @presses_only_as_needed(move)
    and cost == @ranked([move])
    and @amount(move, :characters) == Int(move.pair.second is not none)
}

// Each move is an allowed one between strokes that exist, and starts where the last one ended.
pub spec fn Setup.is_way(self, moves: [Move]) -> Bool {
  (every move in moves {
    move.from < @choices(move.pair.first)
      and move.to < @choices(move.pair.second)
      and @presses_only_as_needed(move)
  }) and every at in 1..moves.size { moves[at].from == moves[at - 1].to }
}

spec fn have_same_pairs(one: [Move], other: [Move]) -> Bool {
  one.size == other.size and every at in 0..one.size { one[at].pair == other[at].pair }
}

// All that a layout is ranked by.
pub spec fn Setup.ranked(self, moves: [Move]) -> (Int, Int, Int, Int) {
  (
    @total(moves, :effort(@costs)),
    @total(moves, :travel),
    @total(moves, :repeats),
    @total(moves, :stretches),
  )
}

// No other allowed way to type the same characters takes less effort. A tie goes to the least
// travel, then repeats, then stretches, so no ranked amount depends on which way was found first.
pub spec fn Setup.is_cheapest(self, moves: [Move]) -> Bool {
  opaque
  @is_way(moves) and every other: List<Move> {
    if @is_way(other) and have_same_pairs(other, moves) { @ranked(moves) <= @ranked(other) }
  }
}

// What it means for some strokes to type a character, and what they cost.
part of ways

// The characters and dead keys that some strokes give, in order.
spec fn given_by(made: [Frozen<Stroke>]) -> [Output] {
  made.flat_map(stroke => given_by_one(stroke.value))
}

spec fn given_by_one(stroke: Stroke) -> [Output] {
  if stroke.gives is some(output) and output is not :one_shot(_) { [output] } else { [] }
}

pub spec fn Way.character_count(self) -> Int {
  given_by(@strokes).count(output => output is :character(_))
}

// Starting with nothing waiting, the strokes give just these outputs, and leave just this waiting.
spec fn Way.plays(
  self,
  outputs: [Output],
  waiting: [Effect],
  keyboard: Board,
  layout: Keymap,
) -> Bool {
  opaque
  @is_measured(keyboard)
    and (every stroke in @strokes { is_allowed(stroke.value, keyboard, layout) })
    and @first().waiting.is_empty()
    and given_by(@strokes) == outputs
    and @last().leaves(waiting)
}

// The strokes type just this character, by itself or as a dead key's pair, and leave nothing
// waiting.
pub spec fn Way.types(self, character: Char?, keyboard: Board, layout: Keymap) -> Bool {
  opaque
  @plays(given_by(@strokes), [], keyboard, layout) and match given_by(@strokes) {
    [] => character is none
    [:character(typed)] => character == typed
    [:dead(name), :character(first)] =>
      character is not none and character == layout.dead_pairs.get((name, first))
    else => false
  }
}

pub spec fn Ending.types(self, character: Char?, keyboard: Board, layout: Keymap) -> Bool {
  every way in @ways { way.types(character, keyboard, layout) }
}

pub spec fn type_their_characters(all: Endings, keyboard: Board, layout: Keymap) -> Bool {
  opaque
  every character, options in all {
    every ending in options { ending.types(character, keyboard, layout) }
  }
}

spec fn all_type(ways: [Way], character: Char, keyboard: Board, layout: Keymap) -> Bool {
  every way in ways { way.types(character, keyboard, layout) }
}

spec fn all_play(
  ways: [Way],
  outputs: [Output],
  waiting: [Effect],
  keyboard: Board,
  layout: Keymap,
) -> Bool {
  every way in ways { way.plays(outputs, waiting, keyboard, layout) }
}

spec fn give_their_outputs(all: Map<Output, List<Way>>, keyboard: Board, layout: Keymap) -> Bool {
  every output, ways in all { all_play(ways, [output], [], keyboard, layout) }
}

spec fn lead_in(all: Map<Pending, List<Way>>, keyboard: Board, layout: Keymap) -> Bool {
  every pending, ways in all { all_play(ways, [], pending.waiting, keyboard, layout) }
}

// In each stroke, each held key either stays down from the stroke before, or is needed.
pub spec fn Way.presses_only_as_needed(
  self,
  previous: Stroke,
  keyboard: Board,
  layout: Keymap,
) -> Bool {
  opaque
  every at, stroke in @strokes {
    before = if at == 0 { previous } else { @strokes[at - 1].value }
    needs.presses_only_as_needed(
      stroke.value,
      before,
      needs.peers_of(stroke.value, keyboard, layout),
    )
  }
}

spec fn move_amount(previous: Stroke, next: Stroke, keyboard: Board, figure: Figure) -> Int {
  opaque
  if effort.measure(keyboard, previous, next) is some(work) { work.amount(figure) } else { 0 }
}

// The sum over the moves from each stroke to the next.
spec fn amount_along(made: [Frozen<Stroke>], keyboard: Board, figure: Figure) -> Int {
  if made.size < 2 { return 0 }
  amount_along(made[..made.size - 1], keyboard, figure)
    + move_amount(made[made.size - 2].value, made[made.size - 1].value, keyboard, figure)
}

pub spec fn Way.is_measured(self, keyboard: Board) -> Bool {
  opaque
  every figure: Figure {
    @onward.amount(figure) == amount_along(@strokes, keyboard, figure)
  }
}

pub spec fn Way.amount_after(self, previous: Stroke, keyboard: Board, figure: Figure) -> Int {
  move_amount(previous, @first(), keyboard, figure) + amount_along(@strokes, keyboard, figure)
}

pub spec fn Way.burden_after(self, previous: Stroke, keyboard: Board, costs: Costs) -> Burden {
  (
    @amount_after(previous, keyboard, :effort(costs)),
    @amount_after(previous, keyboard, :travel),
    @amount_after(previous, keyboard, :repeats),
    @amount_after(previous, keyboard, :stretches),
  )
}

// The way can follow `previous`, and this is the work in doing so.
pub spec fn Way.takes(self, work: Tally, previous: Stroke, keyboard: Board) -> Bool {
  @first().can_follow(previous)
    and work.amount(:characters) == @character_count()
    and every figure: Figure {
      work.amount(figure) == @amount_after(previous, keyboard, figure)
    }
}

spec fn are_among(kept: [Way], all: [Way]) -> Bool {
  every way in kept {
    any other in all { identical(way, other) }
  }
}

spec fn Way.is_as_good_as(self, other: Way, costs: Costs) -> Bool {
  keys_of(@first()) == keys_of(other.first())
    and keys_of(@last()) == keys_of(other.last())
    and @onward.exact_burden(costs) <= other.onward.exact_burden(costs)
}

spec fn Way.is_join_of(self, start: Way, next: Way, keyboard: Board) -> Bool {
  identical(@strokes[..], start.strokes + next.strokes) and @is_measured(keyboard)
}

proof fn amounts_add_up(before: [Frozen<Stroke>], after: [Frozen<Stroke>], keyboard: Board) {
  require before.size > 0 and after.size > 0
  claim every figure: Figure {
    amount_along(before + after, keyboard, figure)
      == amount_along(before, keyboard, figure)
        + move_amount(before[before.size - 1].value, after[0].value, keyboard, figure)
        + amount_along(after, keyboard, figure)
  }

  if after.size > 1 { amounts_add_up(before, after[..after.size - 1], keyboard) }
}

// A way that types a character is ruled out only by its first stroke.
pub proof fn allowed_if_it_can_start(
  way: Way,
  character: Char?,
  previous: Stroke,
  keyboard: Board,
  layout: Keymap,
) {
  require way.types(character, keyboard, layout)
  claim way.is_measured(keyboard)
  claim way.presses_only_as_needed(previous, keyboard, layout) == way.first().can_follow(previous)
  claim way.character_count() == Int(character is not none)
}

// Moves are measured from an ending's one stroke. They're the same from the last stroke of any of
// its ways. Nothing calls this lemma. It stands as a claim by itself.
pub proof fn ending_stands_for_its_ways(ending: Ending, at: Size, next: Stroke, keyboard: Board) {
  require at < ending.ways.size
  claim ending.ways[at].last().grip == ending.stroke().grip
  claim effort.measure(keyboard, ending.ways[at].last(), next)
    == effort.measure(keyboard, ending.stroke(), next)
}

// Finds every stroke that a pair of hands can make on a keymap, and what each one gives.
import ./board { Board, Key }
import ./grips { Grip, HeadStarts, Hold, is_worth_adding, key_count, share_no_finger }
import ./keymap { Effect, Keymap, Output }

// A tap of one key, or of the two of a combo, while the grip is held.
pub type Stroke {
  pub readonly grip: Grip,
  pub readonly taps: List<Key>,
  pub readonly waiting: List<Effect>,  // what one-shot keys have turned on for it
  pub readonly gives: Output?,         // none for the hands at rest
  // Those of the grip's head starts that have each key which the stroke doesn't need.
  head_starts: HeadStarts,
}
  // A finger that's holding a key never taps one.
  claim every hold in @grip.holds { share_no_finger(hold.keys(), @taps) }
  claim @taps.size <= 2
  // Nothing is given without tapping a key.
  claim (@gives is none) == @taps.is_empty()
  // Nothing waiting is also held, and no one-shot key is tapped for something that's either.
  claim every hold in @grip.holds { not @waiting.has(hold.effect) }
  claim if @gives is some(:one_shot(effect)) {
    not @waiting.has(effect) and every hold in @grip.holds { hold.effect != effect }
  }

// The hands at home, with nothing held. Each line begins and ends like this.
pub fn rest() -> Stroke {
  claim result.taps.is_empty() and result.grip.holds.is_empty() and result.waiting.is_empty()

  Stroke {
    grip: grips.empty(),
    taps: [],
    waiting: [],
    gives: none,
    head_starts: Frozen.of(Set.of([grips.empty()])),
  }
}

// The keys that stay down from the previous stroke. The rest of the grip has to be pressed. It's
// none if that would take pressing a key that the stroke doesn't need.
pub fn Stroke.kept_from(self, previous: Stroke) -> [Hold]? {
  claim (result is not none) == @can_follow(previous)
  claim if result is some(kept) {
    any start in @head_starts { start.holds == kept and start.is_within(previous.grip) }
  }

  // No other head start leaves fewer keys to press.
  claim every start in @head_starts {
    if result is some(kept) and start.is_within(previous.grip) {
      key_count(start.holds) <= key_count(kept)
    }
  }

  var kept: [Hold]? = none
  for start in @head_starts {
    if kept is some(most) and key_count(start.holds) <= key_count(most) { continue }
    if start.is_within(previous.grip) { kept = start.holds }
  }

  kept
}

pub spec fn Stroke.can_follow(self, previous: Stroke) -> Bool {
  any start in @head_starts { start.is_within(previous.grip) }
}

// A stroke needs a held key unless the same taps, with all, some or none of the other held keys,
// are also among the ways to give what it does. Those have only keys that can be held by
// themselves.
pub spec fn Stroke.needs(self, hold: Hold, ways: [Stroke]) -> Bool {
  not any other in ways {
    (every held in other.grip.holds { held != hold and @grip.holds.has(held) })
      and (other.taps == @taps or other.taps == @taps.reversed())
  }
}

spec fn Stroke.needs_all_but(self, start: Grip, ways: [Stroke]) -> Bool {
  every hold in @grip.holds { start.holds.has(hold) or @needs(hold, ways) }
}

// Each held key either stays down from the previous stroke, or is needed.
pub spec fn Stroke.presses_only_as_needed(self, previous: Stroke, ways: [Stroke]) -> Bool {
  any start in @head_starts {
    start.is_within(previous.grip) and @needs_all_but(start, ways)
  }
}

// Whichever head start it's made from, the stroke presses only keys that it needs.
pub spec fn Stroke.starts_as_needed(self, ways: [Stroke]) -> Bool {
  every start in @head_starts { @needs_all_but(start, ways) }
}

// Every stroke for each thing that a layout can give, while the same things are waiting.
pub type Repertoire = Map<Output, List<Stroke>>

// The strokes that were found to give the same as this one, with the same things waiting.
pub spec fn Stroke.peers(self, keyboard: Board, layout: Keymap) -> [Stroke] {
  output = @gives else return []
  if repertoire(keyboard, layout, @waiting).get(output) is some(found) { found } else { [] }
}

// It gives what the keymap says, and presses only keys that it needs.
pub spec fn Stroke.is_allowed(self, keyboard: Board, layout: Keymap) -> Bool {
  opaque
  @gives_as_mapped(keyboard, layout) and @starts_as_needed(@peers(keyboard, layout))
}

pub spec fn Stroke.gives_as_mapped(self, keyboard: Board, layout: Keymap) -> Bool {
  @taps.is_empty() or @gives == output_of(keyboard, layout, @grip, @taps, @waiting)
}

// Whether just these things wait after it. A character or a dead key uses everything up.
pub spec fn Stroke.leaves(self, waiting: [Effect]) -> Bool {
  some(:one_shot(added)) = @gives else return waiting.is_empty()
  is_permutation(waiting, @waiting + [added])
}

pub spec fn always_starts_as_needed(all: Repertoire) -> Bool {
  every _, ways in all {
    every stroke in ways { stroke.starts_as_needed(ways) }
  }
}

pub fn repertoire(keyboard: Board, layout: Keymap, waiting: [Effect] = []) -> Repertoire {
  claim always_starts_as_needed(result)
  claim every output, ways in result {
    every stroke in ways {
      stroke.gives == output
        and stroke.waiting == waiting
        and stroke.gives_as_mapped(keyboard, layout)
    }
  }

  var found: Repertoire = Map()
  for (grip, head_starts) in grips.holdable(keyboard, layout, waiting) {
    effects = grip.effects() + waiting
    for taps in keys_and_combos(keyboard, layout, effects) {
      output = output_of(keyboard, layout, grip, taps, waiting) else continue
      if output is :one_shot(effect) and not is_worth_adding(effect, effects, layout) { continue }
      stroke = stroke_of(grip, taps, waiting, output, head_starts) else continue
      found.get_or_insert(output, []).push(stroke)
    }
  }

  for _, edit ways in found {
    invariant every output, done in found {
      _rest.has(output) or every stroke in done { stroke.starts_as_needed(done) }
    }

    ways = without_needless_presses(ways)
  }

  found
}

// Takes away the head starts that leave a key to be pressed which the stroke doesn't need.
fn without_needless_presses(ways: [Stroke]) -> List<Stroke> {
  claim result.size == ways.size and every at, stroke in ways { result[at].is_same_as(stroke) }

  // No other head start is lost, so a key that's needed can still go down.
  claim every at, stroke in ways {
    every start: Grip {
      result[at].head_starts.has(start)
        == (stroke.head_starts.has(start) and stroke.needs_all_but(start, ways))
    }
  }

  claim every stroke in result { stroke.starts_as_needed(result) }

  plainest = plainest_of(ways)
  ways.map(stroke => {
    needless = stroke.grip.holds.filter(hold => stroke.can_do_without(hold, plainest))
    prove every hold in stroke.grip.holds {
      needless.has(hold) == not stroke.needs(hold, ways)
    } by {
      plainest_settle_need(stroke, hold, plainest, ways)
    }

    stroke.starting_with(needless)
  })
}

// Leaves out each way that only adds held keys to an earlier one. Few are left, even where many
// layers can be held at once.
fn plainest_of(ways: [Stroke]) -> List<Stroke> {
  claim stand_for(result, ways)

  var found = List<Stroke>()
  for way in ways {
    if not found.any(kept => kept.is_part_of(way)) { found.push(way) }
  }

  found
}

spec fn stand_for(plainest: [Stroke], ways: [Stroke]) -> Bool {
  (every kept in plainest {
    any way in ways { identical(kept, way) }
  })
    and every way in ways {
      any kept in plainest { kept.is_part_of(way) }
    }
}

fn Stroke.can_do_without(self, hold: Hold, ways: [Stroke]) -> Bool {
  claim result == not @needs(hold, ways)

  ways.any(other => other.is_part_of(self) and not other.grip.holds.has(hold))
}

// If some way does without the key, then so does the plainest way that's a part of it.
proof fn plainest_settle_need(stroke: Stroke, hold: Hold, plainest: [Stroke], ways: [Stroke]) {
  require stand_for(plainest, ways)
  claim stroke.needs(hold, plainest) == stroke.needs(hold, ways)
}

// It has the same taps, and no other held keys. Two layers can write a combo's keys in different
// orders.
fn Stroke.is_part_of(self, other: Stroke) -> Bool {
  @grip.is_within(other.grip) and (@taps == other.taps or @taps == other.taps.reversed())
}

// They differ at most in their head starts.
spec fn Stroke.is_same_as(self, other: Stroke) -> Bool {
  @grip == other.grip
    and @taps == other.taps
    and @waiting == other.waiting
    and @gives == other.gives
}

// The same stroke, for when these keys have to be down already.
fn Stroke.starting_with(self, down: [Hold]) -> Stroke {
  claim result.is_same_as(self)
  claim every start: Grip {
    result.head_starts.has(start)
      == (@head_starts.has(start) and down.all(hold => start.holds.has(hold)))
  }

  starts = @head_starts.filter(start => down.all(hold => start.holds.has(hold)))
  Stroke { ..self, head_starts: Frozen.of(starts) }
}

fn stroke_of(
  grip: Grip,
  taps: [Key],
  waiting: [Effect],
  gives: Output,
  head_starts: HeadStarts,
) -> Stroke? {
  proved require 1 <= taps.size <= 2
  proved require every hold in grip.holds { not waiting.has(hold.effect) }
  proved require if gives is :one_shot(effect) {
    not waiting.has(effect) and every hold in grip.holds { hold.effect != effect }
  }

  // A stroke is ruled out only when it needs a finger that's holding a key.
  claim (result is none) == grip.holds.any(hold => not share_no_finger(hold.keys(), taps))

  if taps.any(tap => grip.occupies(tap.finger)) { return none }
  Stroke { grip, taps, waiting, gives, head_starts }
}

// Each key, and each combo that works on the active layers.
fn keys_and_combos(keyboard: Board, layout: Keymap, effects: [Effect]) -> List<List<Key>> {
  claim every taps in result { 1 <= taps.size <= 2 }

  var found = List<List<Key>>()
  for key in keyboard.keys { found.push([key]) }
  for combo in layout.combos(effects) { found.push([combo.first, combo.second]) }
  found
}

// What a key or a combo gives. What's waiting acts as if it were held.
fn output_of(
  keyboard: Board,
  layout: Keymap,
  grip: Grip,
  taps: [Key],
  waiting: [Effect],
) -> Output? {
  effects = grip.effects() + waiting
  binding = if taps is [key] {
    layout.binding(try keyboard.keys.find(key), effects)
  } else {
    try layout.combos(effects)
      .first_where(combo => taps.has(combo.first) and taps.has(combo.second))?.binding
  }

  plain = try binding.tap
  if effects.has(:shift) { layout.shifted(plain) } else { plain }
}

// Whether the stroke couldn't give what it does if just this one thing weren't waiting, with all,
// some or none of its held keys. `known` keeps the plainest strokes for each set of waiting things.
pub fn Stroke.relies_on(
  self,
  effect: Effect,
  keyboard: Board,
  layout: Keymap,
  edit known: Map<List<Effect>, Repertoire>,
) -> Bool {
  others = @waiting.filter(each => each != effect)
  if not known.has(others) {
    var plainest = repertoire(keyboard, layout, others)
    for _, edit ways in plainest { ways = plainest_of(ways) }
    known[others] = plainest
  }

  not (@gives is some(output)
    and known[others].get(output) is some(ways)
    and ways.any(other => other.is_part_of(self)))
}

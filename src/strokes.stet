// Finds every stroke that a pair of hands can make on a keymap, and what each one gives.
import ./board { Board, Key }
import ./grips { Grip, HeadStarts, Hold, is_worth_adding, key_count, share_no_finger }
import ./keymap { Effect, Keymap, Output }

// A tap of one key, or of the two of a combo, while the grip is held.
pub type Stroke {
  pub readonly grip: Grip,
  pub readonly taps: List<Key>,
  pub readonly waiting: List<Effect>,  // what one-shot keys have turned on for it
  pub readonly gives: Output?,         // none for the hands at rest
  // What may be down already, for the rest of the grip to be pressed. In an allowed stroke, each of
  // these has every key that the stroke doesn't need.
  pub readonly head_starts: HeadStarts,
}
  // A finger that's holding a key never taps one.
  claim every hold in @grip.holds { share_no_finger(hold.keys(), @taps) }
  claim @taps.size <= 2
  // Nothing is given without tapping a key.
  claim (@gives is none) == @taps.is_empty()
  // Nothing waiting is also held, and no one-shot key is tapped for something that's either.
  claim every hold in @grip.holds { not @waiting.has(hold.effect) }
  claim if @gives is some(:one_shot(effect)) {
    not @waiting.has(effect) and every hold in @grip.holds { hold.effect != effect }
  }

// The hands at home, with nothing held. Each line begins and ends like this.
pub fn rest() -> Stroke {
  claim result.taps.is_empty() and result.grip.holds.is_empty() and result.waiting.is_empty()

  Stroke {
    grip: grips.empty(),
    taps: [],
    waiting: [],
    gives: none,
    head_starts: Frozen.of(Set.of([grips.empty()])),
  }
}

// The keys that stay down from the previous stroke. The rest of the grip has to be pressed. It's
// none if that would take pressing a key that the stroke doesn't need.
pub fn Stroke.kept_from(self, previous: Stroke) -> [Hold]? {
  claim (result is not none) == @can_follow(previous)
  claim if result is some(kept) {
    any start in @head_starts { start.holds == kept and start.is_within(previous.grip) }
  }

  // No other head start leaves fewer keys to press.
  claim every start in @head_starts {
    if result is some(kept) and start.is_within(previous.grip) {
      key_count(start.holds) <= key_count(kept)
    }
  }

  var kept: [Hold]? = none
  for start in @head_starts {
    if kept is some(most) and key_count(start.holds) <= key_count(most) { continue }
    if start.is_within(previous.grip) { kept = start.holds }
  }

  kept
}

pub spec fn Stroke.can_follow(self, previous: Stroke) -> Bool {
  any start in @head_starts { start.is_within(previous.grip) }
}

// Whether just these things wait after it. A character or a dead key uses everything up.
pub spec fn Stroke.leaves(self, waiting: [Effect]) -> Bool {
  some(:one_shot(added)) = @gives else return waiting.is_empty()
  is_permutation(waiting, @waiting + [added])
}

// They differ at most in their head starts.
pub spec fn Stroke.is_same_as(self, other: Stroke) -> Bool {
  @grip == other.grip
    and @taps == other.taps
    and @waiting == other.waiting
    and @gives == other.gives
}

// The same stroke, for when these keys have to be down already.
pub fn Stroke.starting_with(self, down: [Hold]) -> Stroke {
  claim result.is_same_as(self)
  claim every start: Grip {
    result.head_starts.has(start)
      == (@head_starts.has(start) and down.all(hold => start.holds.has(hold)))
  }

  starts = @head_starts.filter(start => down.all(hold => start.holds.has(hold)))
  Stroke { ..self, head_starts: Frozen.of(starts) }
}

// Every stroke for each thing that a layout can give, while the same things are waiting.
pub type Repertoire = Map<Output, List<Stroke>>

pub spec fn Stroke.gives_as_mapped(self, keyboard: Board, layout: Keymap) -> Bool {
  @taps.is_empty() or @gives == output_of(keyboard, layout, @grip, @taps, @waiting)
}

// Each stroke gives what it's listed under, as the keymap says, with just these things waiting.
pub spec fn give_as_listed(
  all: Repertoire,
  waiting: [Effect],
  keyboard: Board,
  layout: Keymap,
) -> Bool {
  every output, listed in all {
    every stroke in listed {
      stroke.gives == output
        and stroke.waiting == waiting
        and stroke.gives_as_mapped(keyboard, layout)
    }
  }
}

// It takes no account of what each stroke needs. `needs.allowed_strokes` does.
pub fn repertoire(keyboard: Board, layout: Keymap, waiting: [Effect]) -> Repertoire {
  claim give_as_listed(result, waiting, keyboard, layout)

  var found: Repertoire = Map()
  for (grip, head_starts) in grips.holdable(keyboard, layout, waiting) {
    effects = grip.effects() + waiting
    for taps in keys_and_combos(keyboard, layout, effects) {
      output = output_of(keyboard, layout, grip, taps, waiting) else continue
      if output is :one_shot(effect) and not is_worth_adding(effect, effects, layout) { continue }
      stroke = stroke_of(grip, taps, waiting, output, head_starts) else continue
      found.get_or_insert(output, []).push(stroke)
    }
  }

  found
}

fn stroke_of(
  grip: Grip,
  taps: [Key],
  waiting: [Effect],
  gives: Output,
  head_starts: HeadStarts,
) -> Stroke? {
  proved require 1 <= taps.size <= 2
  proved require every hold in grip.holds { not waiting.has(hold.effect) }
  proved require if gives is :one_shot(effect) {
    not waiting.has(effect) and every hold in grip.holds { hold.effect != effect }
  }

  // A stroke is ruled out only when it needs a finger that's holding a key.
  claim (result is none) == grip.holds.any(hold => not share_no_finger(hold.keys(), taps))

  if taps.any(tap => grip.occupies(tap.finger)) { return none }
  Stroke { grip, taps, waiting, gives, head_starts }
}

// Each key, and each combo that works on the active layers.
fn keys_and_combos(keyboard: Board, layout: Keymap, effects: [Effect]) -> List<List<Key>> {
  claim every taps in result { 1 <= taps.size <= 2 }

  var found = List<List<Key>>()
  for key in keyboard.keys { found.push([key]) }
  for combo in layout.combos(effects) { found.push([combo.first, combo.second]) }
  found
}

// What a key or a combo gives. What's waiting acts as if it were held.
fn output_of(
  keyboard: Board,
  layout: Keymap,
  grip: Grip,
  taps: [Key],
  waiting: [Effect],
) -> Output? {
  effects = grip.effects() + waiting
  binding = if taps is [key] {
    layout.binding(try keyboard.keys.find(key), effects)
  } else {
    try layout.combos(effects)
      .first_where(combo => taps.has(combo.first) and taps.has(combo.second))?.binding
  }

  plain = try binding.tap
  if effects.has(:shift) { layout.shifted(plain) } else { plain }
}

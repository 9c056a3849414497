// Judges what a stroke needs. There's one rule for a key that's held, and for something that a
// one-shot key left waiting: the stroke needs it unless the same taps would give the same without
// it, with all, some or none of the other held keys.
//
// A stroke's peers are the strokes that give the same, with the same things waiting. They hold only
// keys that can be held by themselves.
import ./board { Board }
import ./grips { Grip, Hold }
import ./keymap { Effect, Keymap, Output }
import ./strokes { Repertoire, Stroke }

// The rule for a held key, as the claims state it.
pub spec fn is_needed(hold: Hold, stroke: Stroke, peers: [Stroke]) -> Bool {
  not any other in peers {
    (every held in other.grip.holds { held != hold and stroke.grip.holds.has(held) })
      and (other.taps == stroke.taps or other.taps == stroke.taps.reversed())
  }
}

spec fn needs_all_but(stroke: Stroke, start: Grip, peers: [Stroke]) -> Bool {
  every hold in stroke.grip.holds { start.holds.has(hold) or is_needed(hold, stroke, peers) }
}

// Each held key either stays down from the previous stroke, or is needed.
pub spec fn presses_only_as_needed(stroke: Stroke, previous: Stroke, peers: [Stroke]) -> Bool {
  any start in stroke.head_starts {
    start.is_within(previous.grip) and needs_all_but(stroke, start, peers)
  }
}

// Whichever head start it's made from, the stroke presses only keys that it needs.
spec fn starts_as_needed(stroke: Stroke, peers: [Stroke]) -> Bool {
  every start in stroke.head_starts { needs_all_but(stroke, start, peers) }
}

pub spec fn peers_of(stroke: Stroke, keyboard: Board, layout: Keymap) -> [Stroke] {
  output = stroke.gives else return []
  all = allowed_strokes(keyboard, layout, stroke.waiting)
  if all.get(output) is some(found) { found } else { [] }
}

// It gives what the keymap says, and presses only keys that it needs.
pub spec fn is_allowed(stroke: Stroke, keyboard: Board, layout: Keymap) -> Bool {
  opaque
  stroke.gives_as_mapped(keyboard, layout)
    and starts_as_needed(stroke, peers_of(stroke, keyboard, layout))
}

spec fn always_starts_as_needed(all: Repertoire) -> Bool {
  every _, peers in all {
    every stroke in peers { starts_as_needed(stroke, peers) }
  }
}

// Every stroke, limited so that a key which it doesn't need has to be down already.
pub fn allowed_strokes(keyboard: Board, layout: Keymap, waiting: [Effect] = []) -> Repertoire {
  claim always_starts_as_needed(result)
  claim strokes.give_as_listed(result, waiting, keyboard, layout)

  var found = strokes.repertoire(keyboard, layout, waiting)
  for _, edit peers in found {
    invariant every output, done in found {
      _rest.has(output) or every stroke in done { starts_as_needed(stroke, done) }
    }

    peers = without_needless_presses(peers)
  }

  found
}

// Takes away the head starts that leave a key to be pressed which the stroke doesn't need.
fn without_needless_presses(peers: [Stroke]) -> List<Stroke> {
  claim result.size == peers.size and every at, stroke in peers { result[at].is_same_as(stroke) }

  // No other head start is lost, so a key that's needed can still go down.
  claim every at, stroke in peers {
    every start: Grip {
      result[at].head_starts.has(start)
        == (stroke.head_starts.has(start) and needs_all_but(stroke, start, peers))
    }
  }

  claim every stroke in result { starts_as_needed(stroke, result) }

  plainest = plainest_of(peers)
  peers.map(stroke => {
    needless = stroke.grip.holds.filter(hold => not needs_held(stroke, hold, plainest))
    prove every hold in stroke.grip.holds {
      needless.has(hold) == not is_needed(hold, stroke, peers)
    } by {
      plainest_settle_need(stroke, hold, plainest, peers)
    }

    stroke.starting_with(needless)
  })
}

// Whether the stroke needs this one of its held keys, given the plainest of its peers.
fn needs_held(stroke: Stroke, hold: Hold, plainest: Plainest) -> Bool {
  claim result == is_needed(hold, stroke, plainest.strokes)

  not plainest.strokes.any(other => is_part_of(other, stroke) and not other.grip.holds.has(hold))
}

// What some one-shot strokes have left waiting, and which of that no stroke has needed yet.
pub data Pending { waiting: List<Effect> = [], unneeded: List<Effect> = [] }

// A stroke needs one layer at most, which is the one that its key or combo is on, and only the last
// stroke can need shift. So a one-shot stroke never lowers the number of unneeded things, and the
// last stroke can need just two. Stopping there saves trying every set of one-shot keys.
const max_unneeded = 2

// Judges which waiting things a layout's strokes need. That takes the strokes for when one of them
// isn't waiting, so it keeps the plainest of those once it has found them.
pub type Judge {
  keyboard: Board,
  layout: Keymap,
  plainest_while: Map<List<Effect>, Map<Output, Plainest>> = Map(),
}

pub fn Judge.new(take keyboard: Board, take layout: Keymap) -> Judge { Judge { keyboard, layout } }

// What's pending once the stroke is made. It's none if something that waits could never be needed.
pub fn Judge.pending_after(edit self, pending: Pending, stroke: Stroke) -> Pending? {
  proved require stroke.waiting == pending.waiting
  claim if result is some(later) { stroke.leaves(later.waiting) }

  unneeded = pending.unneeded.filter(effect => not @needs_waiting(stroke, effect))
  if stroke.gives is some(:one_shot(added)) {
    if unneeded.size >= max_unneeded { return none }
    return Pending {
      waiting: with_effect(pending.waiting, added),
      unneeded: with_effect(unneeded, added),
    }
  }

  // A character or a dead key uses everything up, so this was the last chance to need it.
  if unneeded.is_empty() { Pending {} } else { none }
}

// The effects are kept in order, so that ways which leave the same things waiting meet. Shift comes
// before any layer, so no two effects tie.
fn with_effect(effects: [Effect], added: Effect) -> List<Effect> {
  claim is_permutation(result, effects + [added])

  (effects + [added]).sorted_by(effect => if effect is :layer(layer) { Int(layer) } else { -1 })
}

// Whether the stroke needs this one of the things that are waiting.
fn Judge.needs_waiting(edit self, stroke: Stroke, effect: Effect) -> Bool {
  others = stroke.waiting.filter(each => each != effect)
  if not @plainest_while.has(others) {
    all = strokes.repertoire(@keyboard, @layout, others)
    @plainest_while[others] = Map.of_pairs(all.map((output, peers) => (output, plainest_of(peers))))
  }

  not (stroke.gives is some(output)
    and @plainest_while[others].get(output) is some(plainest)
    and plainest.strokes.any(other => is_part_of(other, stroke)))
}

// Some peers, without each one that only adds held keys to an earlier one. They're enough to judge
// need by, and there are few of them, even where many layers can be held at once.
data Plainest { strokes: List<Stroke> }

fn plainest_of(peers: [Stroke]) -> Plainest {
  claim stand_for(result.strokes, peers)

  var found = List<Stroke>()
  for peer in peers {
    if not found.any(kept => is_part_of(kept, peer)) { found.push(peer) }
  }

  Plainest { strokes: found }
}

// It has the same taps, and no other held keys. Two layers can write a combo's keys in different
// orders.
fn is_part_of(smaller: Stroke, larger: Stroke) -> Bool {
  smaller.grip.is_within(larger.grip)
    and (smaller.taps == larger.taps or smaller.taps == larger.taps.reversed())
}

spec fn stand_for(plainest: [Stroke], peers: [Stroke]) -> Bool {
  (every kept in plainest {
    any peer in peers { identical(kept, peer) }
  })
    and every peer in peers {
      any kept in plainest { is_part_of(kept, peer) }
    }
}

// If some peer does without the key, then so does the plainest one that's a part of it.
proof fn plainest_settle_need(stroke: Stroke, hold: Hold, plainest: Plainest, peers: [Stroke]) {
  require stand_for(plainest.strokes, peers)
  claim is_needed(hold, stroke, plainest.strokes) == is_needed(hold, stroke, peers)
}

// Finds every way in which a pair of hands can get each character out of a keymap.
import ./board { Board, Finger, Key }
import ./keymap { Effect, Keymap }

pub data Hold { key: Key, effect: Effect }

// Keys that are held down together. They're in order of finger, so equal sets compare equal.
pub type Grip { pub readonly holds: List<Hold> = [] }
  // No finger holds two keys.
  claim every i in 0..@holds.size {
    every j in 0..i { @holds[i].key.finger != @holds[j].key.finger }
  }

fn Grip.occupies(self, finger: Finger) -> Bool { @holds.any(hold => hold.key.finger == finger) }

fn Grip.effects(self) -> List<Effect> { @holds.map(hold => hold.effect) }

// The grip with one more key held, or none if that key's finger is busy.
fn Grip.plus(self, added: Hold) -> Grip? {
  if @occupies(added.key.finger) { return none }
  var holds = @holds
  holds.insert(@holds.count(hold => Int(hold.key.finger) < Int(added.key.finger)), added)
  Grip { holds }
}

// One way to type a character: tap one key, or the two of a combo, while the grip is held.
pub type Stroke {
  pub readonly grip: Grip,
  pub readonly taps: List<Key>,
  // The parts of the grip from which the rest of it can be pressed, from no keys to all of them.
  // Not every part will do, since a layer can cover the shift key or another layer's key.
  head_starts: Frozen<Set<Grip>>,
}
  // A finger that's holding a key never taps one.
  claim every hold in @grip.holds {
    every tap in @taps { tap.finger != hold.key.finger }
  }
  claim @taps.size <= 2

// The hands at home, with nothing held. Each line begins and ends like this.
pub fn rest() -> Stroke {
  claim result.taps.is_empty() and result.grip.holds.is_empty()

  Stroke { grip: Grip {}, taps: [], head_starts: Frozen.of(Set.of([Grip {}])) }
}

// The keys that stay down from the previous stroke. The rest of the grip has to be pressed.
pub fn Stroke.kept_from(self, previous: Stroke) -> [Hold] {
  var kept: [Hold] = []
  for start in @head_starts {
    if start.holds.size > kept.size and start.holds.all(hold => previous.grip.holds.has(hold)) {
      kept = start.holds
    }
  }

  kept
}

// A character needs a held key unless the same taps, with just the other held keys, are also among
// the ways to type it. The others can't be held without a key that leads to one of them.
pub spec fn Stroke.needs(self, hold: Hold, ways: [Stroke]) -> Bool {
  not any other in ways {
    other.grip.holds == @grip.holds.filter(each => each != hold)
      and (other.taps == @taps or other.taps == @taps.reversed())
  }
}

// Each held key either stays down from the previous stroke, or is needed.
pub spec fn Stroke.presses_only_as_needed(self, previous: Stroke, ways: [Stroke]) -> Bool {
  any start in @head_starts {
    every hold in @grip.holds {
      if start.holds.has(hold) { previous.grip.holds.has(hold) } else { @needs(hold, ways) }
    }
  }
}

// Every stroke for each character that a layout can type.
pub type Repertoire = Map<Char, List<Stroke>>

// No character is typed without tapping a key.
pub spec fn always_taps(all: Repertoire) -> Bool {
  every _, ways in all {
    every stroke in ways { stroke.taps.size > 0 }
  }
}

pub fn repertoire(keyboard: Board, layout: Keymap) -> Repertoire {
  claim always_taps(result)

  var found: Repertoire = Map()
  for grip, starts in reachable_grips(keyboard, layout) {
    effects = grip.effects()
    head_starts = Frozen.of(starts)
    for (taps, plain) in unshifted_taps(keyboard, layout, effects) {
      stroke = stroke_of(grip, taps, head_starts) else continue
      output = (if effects.has(:shift) { layout.shifted(plain) } else { plain }) else continue
      found.get_or_insert(output, []).push(stroke)
    }
  }

  found
}

fn stroke_of(grip: Grip, taps: [Key], head_starts: Frozen<Set<Grip>>) -> Stroke? {
  proved require taps.size <= 2

  // A stroke is ruled out only when it needs a finger that's holding a key.
  claim (result is none) == grip.holds.any(hold => taps.any(tap => tap.finger == hold.key.finger))

  if taps.any(tap => grip.occupies(tap.finger)) { return none }
  Stroke { grip, taps, head_starts }
}

// What each key and each combo types on the active layers, before shift is applied.
fn unshifted_taps(keyboard: Board, layout: Keymap, effects: [Effect]) -> List<(List<Key>, Char)> {
  claim every each in result { 1 <= each.0.size <= 2 }

  var found = List<(List<Key>, Char)>()
  for index, key in keyboard.keys {
    if layout.binding(index, effects).tap is some(output) { found.push(([key], output)) }
  }

  for combo in layout.combos(effects) { found.push(([combo.first, combo.second], combo.output)) }

  found
}

// Every grip that can be reached by pressing one key after another, with its head starts.
fn reachable_grips(keyboard: Board, layout: Keymap) -> Map<Grip, Set<Grip>> {
  var reached = Map.of_pairs([(Grip {}, Set.of([Grip {}]))])

  // Smaller grips go first, so a grip has all its head starts before it passes them on.
  var waiting = Deque<Grip>()
  waiting.push_back(Grip {})
  while waiting.pop_front() is some(grip) {
    inherited = copy reached[grip]
    for larger in larger_grips(grip, keyboard, layout) {
      if not reached.has(larger) { waiting.push_back(larger) }
      reached.get_or_insert(larger, Set.of([larger])).add_all(inherited)
    }
  }

  reached
}

// The grips that one more press leads to. Nobody holds a second key for an effect that's on.
fn larger_grips(grip: Grip, keyboard: Board, layout: Keymap) -> List<Grip> {
  effects = grip.effects()
  var found = List<Grip>()
  for index, key in keyboard.keys {
    effect = layout.binding(index, effects).hold else continue
    if effects.has(effect) { continue }
    if grip.plus(Hold { key, effect }) is some(larger) { found.push(larger) }
  }

  found
}

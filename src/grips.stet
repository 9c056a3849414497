// Finds all that a pair of hands can hold down at once on a keymap, and how each is pressed.
import ./board { Board, Finger, Key }
import ./keymap { Combo, Effect, Keymap }

// A key that's held, or a combo, whose other key is the partner.
pub data Hold { key: Key, partner: Key? = none, effect: Effect }

// The keys go in order of position, so it's the same hold however each layer writes the combo.
fn Hold.of_combo(combo: Combo, effect: Effect) -> Hold {
  keys = [combo.first, combo.second].sorted_by(key => (key.center.x, key.center.y))
  Hold { key: keys[0], partner: keys[1], effect }
}

pub fn Hold.is_combo(self) -> Bool { @partner is not none }

fn Hold.occupies(self, finger: Finger) -> Bool {
  @key.finger == finger or @partner?.finger == finger
}

pub spec fn Hold.keys(self) -> [Key] {
  if @partner is some(partner) { [@key, partner] } else { [@key] }
}

pub fn key_count(holds: [Hold]) -> Int {
  claim result == holds.sum(hold => hold.keys().size)

  holds.size + holds.count(hold => hold.is_combo())
}

// All that's held down at once. The holds are in order of finger, so equal sets compare equal.
pub type Grip { pub readonly holds: List<Hold> = [] }
  // No finger holds two keys, unless they're the two of one combo.
  claim every i in 0..@holds.size {
    every j in 0..i { share_no_finger(@holds[i].keys(), @holds[j].keys()) }
  }

pub spec fn share_no_finger(keys: [Key], others: [Key]) -> Bool {
  every key in keys {
    every other in others { key.finger != other.finger }
  }
}

pub fn Grip.occupies(self, finger: Finger) -> Bool { @holds.any(hold => hold.occupies(finger)) }

pub fn Grip.effects(self) -> List<Effect> { @holds.map(hold => hold.effect) }

pub fn Grip.is_within(self, other: Grip) -> Bool { @holds.all(hold => other.holds.has(hold)) }

pub fn empty() -> Grip {
  claim result.holds.is_empty()

  Grip {}
}

// The grip with one more key or combo held, or none if a finger that it takes is busy.
fn Grip.plus(self, added: Hold) -> Grip? {
  if @occupies(added.key.finger) { return none }
  if added.partner is some(partner) and @occupies(partner.finger) { return none }
  var holds = @holds
  holds.insert(@holds.count(hold => Int(hold.key.finger) < Int(added.key.finger)), added)
  Grip { holds }
}

fn Grip.minus(self, lifted: Hold) -> Grip { Grip { holds: @holds.filter(hold => hold != lifted) } }

// The parts of a grip from which the rest of it can be pressed. Not every part will do, since a
// layer can cover the shift key or another layer's key. But a part that can't be held by itself may
// do, as no stroke is made with it.
pub type HeadStarts = Frozen<Set<Grip>>

// Every grip that holds nothing that's waiting, with its head starts. Smaller ones come first.
pub fn holdable(keyboard: Board, layout: Keymap, waiting: [Effect]) -> List<(Grip, HeadStarts)> {
  claim every (grip, _) in result {
    every hold in grip.holds { not waiting.has(hold.effect) }
  }

  var found = List<(Grip, HeadStarts)>(), known = Map<Grip, HeadStarts>()
  for grip in reachable_grips(keyboard, layout) {
    if grip.holds.any(hold => waiting.has(hold.effect)) { continue }
    found.push((grip, head_starts_of(grip, keyboard, layout, edit known)))
  }

  found
}

// Every grip that can be reached from nothing, by pressing one key or combo after another. Smaller
// ones come first.
fn reachable_grips(keyboard: Board, layout: Keymap) -> List<Grip> {
  var reached = Set.of([Grip {}]), queue = Deque<Grip>()
  queue.push_back(Grip {})
  while queue.pop_front() is some(grip) {
    for larger in larger_grips(grip, keyboard, layout) {
      if not reached.has(larger) { queue.push_back(larger) }
      reached.add(larger)
    }
  }

  reached.keys()
}

// A grip is its own head start, and has those of each grip from which one more press leads to it.
fn head_starts_of(
  grip: Grip,
  keyboard: Board,
  layout: Keymap,
  edit known: Map<Grip, HeadStarts>,
) -> HeadStarts {
  if known.get(grip) is some(found) { return found }
  var starts = Set.of([grip])
  for hold in grip.holds {
    smaller = grip.minus(hold)
    if holds_offered(keyboard, layout, smaller.effects()).has(hold) {
      starts.add_all(head_starts_of(smaller, keyboard, layout, edit known).value)
    }
  }

  known[grip] = Frozen.of(starts)
  known[grip]
}

// The grips that one more press leads to.
fn larger_grips(grip: Grip, keyboard: Board, layout: Keymap) -> List<Grip> {
  effects = grip.effects()
  var found = List<Grip>()
  for hold in holds_offered(keyboard, layout, effects) {
    if not is_worth_adding(hold.effect, effects, layout) { continue }
    if grip.plus(hold) is some(larger) { found.push(larger) }
  }

  found
}

// Each key and combo that has square brackets while these effects are held.
fn holds_offered(keyboard: Board, layout: Keymap, held: [Effect]) -> List<Hold> {
  var found = List<Hold>()
  for index, key in keyboard.keys {
    if layout.binding(index, held).hold is some(effect) { found.push(Hold { key, effect }) }
  }

  for combo in layout.combos(held) {
    if combo.binding.hold is some(effect) { found.push(Hold.of_combo(combo, effect)) }
  }

  found
}

// Nobody holds or taps a key for an effect that's on. Nor does any stroke need a blank layer, and
// each one that's tried would multiply the ways to search.
pub fn is_worth_adding(effect: Effect, on: [Effect], layout: Keymap) -> Bool {
  not on.has(effect) and not (effect is :layer(layer) and layout.is_blank(layer))
}

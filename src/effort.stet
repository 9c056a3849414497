// What it takes to go from one stroke to the next. A finger that a stroke doesn't use is at home
// during it, so the two strokes alone decide what the move between them costs.
import ./board { Board, Finger, Key, Point, Widths, finger_count }
import ./grips { Hold }
import ./strokes { Stroke }

// A cost is the travel that takes the same effort. The range keeps totals from overflowing.
pub type Cost = Widths where 0 <= it <= 1000

pub data Costs { repeat: Cost, stretch: Cost, press: Cost, hold: Cost }

// Neighboring fingers stretch when they're this much farther apart than their home keys, or more.
const stretch_margin: Widths = 1

const neighbors: List<(Finger, Finger)> = [
  (:left_pinky, :left_ring),
  (:left_ring, :left_middle),
  (:left_middle, :left_index),
  (:right_index, :right_middle),
  (:right_middle, :right_ring),
  (:right_ring, :right_pinky),
]

pub type Load {
  pub readonly total: Int = 0,
  pub readonly by_finger: [Int; finger_count] = [0; finger_count],
}
  // Per-finger presses add up to total presses exactly.
  claim @by_finger.sum() == @total

fn Load.press(edit self, finger: Finger, times: Int) {
  claim @total == old @total + times
  claim @by_finger[Int(finger)] == (old @by_finger)[Int(finger)] + times
  claim every at in 0..finger_count { at == Int(finger) or @by_finger[at] == (old @by_finger)[at] }

  @by_finger[Int(finger)] += times
  @total += times
}

fn Load.add(edit self, other: Load, times: Int) {
  claim @total == old @total + other.total * times
  claim every at in 0..finger_count {
    @by_finger[at] == (old @by_finger)[at] + other.by_finger[at] * times
  }

  for at in 0..finger_count {
    invariant @total == old @total + other.by_finger[..at].sum() * times
    invariant every i in 0..finger_count {
      @by_finger[i] == (old @by_finger)[i] + if i < at { other.by_finger[i] * times } else { 0 }
    }

    @press(Finger.all[at], other.by_finger[at] * times)
  }
}

// The work in one move, or in many.
pub data Tally {
  presses: Load = Load {},
  travel: Widths = 0,
  repeats: Int = 0,
  stretches: Int = 0,
  layer_switches: Int = 0,
  shifts: Int = 0,
  combos: Int = 0,
  dead_keys: Int = 0,
  holds: Int = 0,  // a held key or combo counts once for each stroke made while it's down
}

// Each figure that can be read from a tally, so that one claim can cover them all.
pub type Figure =
  | effort(Costs)
  | characters
  | presses
  | presses_by(Finger)
  | travel
  | repeats
  | stretches
  | layer_switches
  | shifts
  | combos
  | dead_keys
  | holds

pub spec fn Tally.amount(self, figure: Figure) -> Int {
  match figure {
    :effort(costs) => @weighed(costs)
    // A character is one press, and every other press is counted under one of these.
    :characters => @presses.total - @layer_switches - @shifts - @combos - @dead_keys
    :presses => @presses.total
    :presses_by(finger) => @presses.by_finger[Int(finger)]
    :travel => @travel.units
    :repeats => @repeats
    :stretches => @stretches
    :layer_switches => @layer_switches
    :shifts => @shifts
    :combos => @combos
    :dead_keys => @dead_keys
    :holds => @holds
  }
}

pub fn Tally.add(edit self, other: Tally, times: Int) {
  claim every figure: Figure {
    @amount(figure) == (old self).amount(figure) + other.amount(figure) * times
  }

  @presses.add(other.presses, times)
  @travel += other.travel * times
  @repeats += other.repeats * times
  @stretches += other.stretches * times
  @layer_switches += other.layer_switches * times
  @shifts += other.shifts * times
  @combos += other.combos * times
  @dead_keys += other.dead_keys * times
  @holds += other.holds * times
}

// The effort in millionths of a key width, for claims.
pub spec fn Tally.weighed(self, costs: Costs) -> Int {
  @travel.units
    + costs.repeat.units * @repeats
    + costs.stretch.units * @stretches
    + costs.press.units * @presses.total
    + costs.hold.units * @holds
}

pub fn Tally.effort(self, costs: Costs) -> Widths {
  claim result.units == @weighed(costs)

  @travel
    + costs.repeat * @repeats
    + costs.stretch * @stretches
    + costs.press * @presses.total
    + costs.hold * @holds
}

// What ways to type are compared by: effort, travel, repeats and stretches, in that order. Each
// amount settles a tie in those before it.
pub type Burden = (Int, Int, Int, Int)

pub fn Tally.burden(self, costs: Costs) -> Burden {
  claim result == @exact_burden(costs)

  (@effort(costs).units, @travel.units, @repeats, @stretches)
}

// The same for claims, whose sums can't overflow.
pub spec fn Tally.exact_burden(self, costs: Costs) -> Burden {
  (@amount(:effort(costs)), @amount(:travel), @amount(:repeats), @amount(:stretches))
}

// It's none if the move would press a key that the next stroke doesn't need.
pub fn measure(keyboard: Board, previous: Stroke, next: Stroke) -> Tally? {
  claim (result is not none) == next.can_follow(previous)

  // Each press types a character, or else counts as a layer switch, shift, combo or dead key.
  claim if result is some(work) {
    work.amount(:characters) == Int(next.gives is some(:character(_)))
  }

  new_holds = try holds_to_press(previous, next)
  before = pose(previous)
  after = pose(next)
  Tally {
    presses: load_of(new_holds, next.taps),
    travel: Finger.all.sum(finger => travel(keyboard, finger, before, after)),
    repeats: Finger.all.count(finger => is_repeat(finger, before, after)),
    stretches: count_stretches(keyboard, before, after),
    layer_switches: new_holds.count(hold => hold.effect is :layer(_))
      + Int(next.gives is some(:one_shot(:layer(_)))),
    shifts: new_holds.count(hold => hold.effect is :shift)
      + Int(next.gives is some(:one_shot(:shift))),
    combos: new_holds.count(hold => hold.is_combo()) + Int(next.taps.size == 2),
    dead_keys: Int(next.gives is some(:dead(_))),
    holds: next.grip.holds.size,
  }
}

fn holds_to_press(previous: Stroke, next: Stroke) -> List<Hold>? {
  kept = try next.kept_from(previous)
  next.grip.holds.filter(hold => not kept.has(hold))
}

fn load_of(holds: [Hold], taps: [Key]) -> Load {
  claim result.total == holds.size + holds.count(hold => hold.is_combo()) + taps.size

  // Each press is charged to the finger whose key it is.
  claim every finger: Finger {
    result.by_finger[Int(finger)]
      == holds.sum(hold => hold.keys().count(key => key.finger == finger))
        + taps.count(tap => tap.finger == finger)
  }

  var load = Load {}
  for hold in holds {
    load.press(hold.key.finger, 1)
    if hold.partner is some(partner) { load.press(partner.finger, 1) }
  }

  for tap in taps { load.press(tap.finger, 1) }
  load
}

// Where each finger is pressing, or none if it's resting.
type Pose = [Point?; finger_count]

fn pose(stroke: Stroke) -> Pose {
  var places: Pose = [none; finger_count]
  for hold in stroke.grip.holds {
    land_on(hold.key, edit places)
    if hold.partner is some(partner) { land_on(partner, edit places) }
  }

  for tap in stroke.taps { land_on(tap, edit places) }
  places
}

// A finger that presses both keys of a combo lands between them.
fn land_on(key: Key, edit places: Pose) {
  edit place = places[Int(key.finger)]
  place = if place is some(first) { first.midpoint(key.center) } else { key.center }
}

fn travel(keyboard: Board, finger: Finger, before: Pose, after: Pose) -> Widths {
  from = before[Int(finger)]
  to = after[Int(finger)]
  if from == to { return 0 }
  home = home_of(keyboard, finger)
  (from else home).distance(to else home)
}

fn is_repeat(finger: Finger, before: Pose, after: Pose) -> Bool {
  before[Int(finger)] is not none and arrives(finger, before, after)
}

// Whether the finger presses somewhere that it wasn't already pressing.
fn arrives(finger: Finger, before: Pose, after: Pose) -> Bool {
  after[Int(finger)] is not none and after[Int(finger)] != before[Int(finger)]
}

fn count_stretches(keyboard: Board, before: Pose, after: Pose) -> Int {
  // Each pair of neighboring fingers is tried once, and no other pair is.
  claim result
    == stretches_on(keyboard, left_hand, before, after)
      + stretches_on(keyboard, right_hand, before, after)

  neighbors.count(((one, other)) => is_stretch(keyboard, one, other, before, after))
}

// The fingers of each hand in order, without the thumb. Only the claim above uses these.
const left_hand: [Finger; 4] = [:left_pinky, :left_ring, :left_middle, :left_index]
const right_hand: [Finger; 4] = [:right_index, :right_middle, :right_ring, :right_pinky]

spec fn stretches_on(keyboard: Board, hand: [Finger; 4], before: Pose, after: Pose) -> Int {
  Int(is_stretch(keyboard, hand[0], hand[1], before, after))
    + Int(is_stretch(keyboard, hand[1], hand[2], before, after))
    + Int(is_stretch(keyboard, hand[2], hand[3], before, after))
}

// The two keys may be pressed together or one after the other. Staying stretched doesn't count
// again.
fn is_stretch(keyboard: Board, one: Finger, other: Finger, before: Pose, after: Pose) -> Bool {
  if not arrives(one, before, after) and not arrives(other, before, after) { return false }
  first = (after[Int(one)] else before[Int(one)]) else return false
  second = (after[Int(other)] else before[Int(other)]) else return false
  relaxed = home_of(keyboard, one).distance(home_of(keyboard, other))
  first.distance(second) >= relaxed + stretch_margin
}

fn home_of(keyboard: Board, finger: Finger) -> Point {
  keyboard.home(finger) else panic("a finger that has a key has a home")
}

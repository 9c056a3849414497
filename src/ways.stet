// Puts strokes together into the ways to type each character.
import ./board { Board, Key }
import ./effort { Costs, Tally }
import ./keymap { Effect, Keymap, Output }
import ./strokes { Hold, Stroke }

// Strokes that are made one after another.
pub type Way {
  pub readonly strokes: List<Frozen<Stroke>>,
  onward: Tally,  // the work from the first stroke on, which doesn't depend on what came before
} where strokes.size > 0

fn Way.of(take stroke: Stroke) -> Way { Way { strokes: [Frozen.of(stroke)], onward: Tally {} } }

fn Way.first(self) -> read Stroke { @strokes[0].value }

fn Way.last(self) -> read Stroke { @strokes[@strokes.size - 1].value }

// In each stroke, each held key either stays down from the stroke before, or is needed.
pub spec fn Way.presses_only_as_needed(
  self,
  previous: Stroke,
  keyboard: Board,
  layout: Keymap,
) -> Bool {
  every at, stroke in @strokes {
    before = if at == 0 { previous } else { @strokes[at - 1].value }
    stroke.presses_only_as_needed(before, stroke.peers(keyboard, layout))
  }
}

// The work in the moves to all of the strokes. It's none if the first can't follow `previous`.
fn Way.work_after(self, previous: Stroke, keyboard: Board) -> Tally? {
  var work = try effort.measure(keyboard, previous, @first())
  work.add(@onward, 1)
  work
}

fn Way.then(self, next: Way, keyboard: Board) -> Way? {
  var onward = try next.work_after(@last(), keyboard)
  onward.add(@onward, 1)
  Way { strokes: @strokes + next.strokes, onward }
}

// Each of `before` followed by each of `after`, where that's allowed.
fn joined(before: [Way], after: [Way], keyboard: Board) -> List<Way> {
  before.flat_map(start => after.filter_map(rest => start.then(rest, keyboard)))
}

// The keys that are held and tapped.
type Keys = (List<Hold>, List<Key>)

fn keys_of(stroke: Stroke) -> Keys { (stroke.grip.holds, stroke.taps) }

// Only a way's first and last strokes affect its neighbors. So of the ways that share both, only
// the cheapest is worth keeping. That stops them from multiplying with each stroke.
fn shortlist(ways: [Way], costs: Costs) -> List<Way> {
  ways
    .group_by(way => (keys_of(way.first()), keys_of(way.last())))
    .filter_map((_, rivals) => copy rivals.min_by(way => way.onward.ranked(costs)))
}

// The ways to type a character that end on the same keys. What follows can't tell them apart, so
// the search of a line has one choice for each ending, however many ways lead to it.
pub type Ending { pub readonly ways: List<Way> } where ways.size > 0

// The hands at home, before or after a passage.
pub fn rest() -> Ending { Ending { ways: [Way.of(strokes.rest())] } }

pub fn Ending.stroke(self) -> read Stroke { @ways[0].last() }

// The work of the cheapest way that can follow `previous`, if any can. A tie goes to the first.
pub fn Ending.work_after(self, previous: Stroke, keyboard: Board, costs: Costs) -> Tally? {
  var best: Tally? = none
  for way in @ways {
    work = way.work_after(previous, keyboard) else continue
    if best is some(rival) and rival.ranked(costs) <= work.ranked(costs) { continue }
    best = work
  }

  best
}

// The endings of each character that a layout can type.
pub type Endings = Map<Char, List<Ending>>

pub fn endings(keyboard: Board, layout: Keymap, costs: Costs) -> Endings {
  var found: Endings = Map()
  for character, ways in ways_to_type(keyboard, layout, costs) {
    groups = shortlist(ways, costs).group_by(way => keys_of(way.last()))
    found[character] = groups.map((_, group) => Ending { ways: group })
  }

  found
}

fn ways_to_type(keyboard: Board, layout: Keymap, costs: Costs) -> Map<Char, List<Way>> {
  giving = ways_to_give(keyboard, layout, costs)
  var found = Map<Char, List<Way>>()
  for output, ways in giving {
    if output is :character(typed) { found[typed] = ways }
  }

  for (name, first), typed in layout.dead_pairs {
    accents = giving.get(:dead(name)) else continue
    letters = giving.get(:character(first)) else continue
    found.get_or_insert(typed, []).append(shortlist(joined(accents, letters, keyboard), costs))
  }

  found
}

// What some one-shot strokes have left waiting, and which of that no stroke has relied on yet.
data Pending { waiting: List<Effect> = [], unused: List<Effect> = [] }

// The effects are kept in order, so that ways which leave the same things waiting meet.
fn with_effect(effects: [Effect], added: Effect) -> List<Effect> {
  (effects + [added]).sorted_by(effect => if effect is :layer(layer) { layer } else { 0 })
}

// A stroke relies on one layer at most, which is the one that its key or combo is on, and only the
// last stroke can rely on shift. So a one-shot stroke never lowers the number of unused effects,
// and the last stroke can use just two. Stopping there saves trying every set of one-shot keys.
const max_unused = 2

// The ways to get each character or dead key out of the layout, with no dead key before it. Each is
// any number of one-shot strokes, all of them needed, and then the stroke that uses them up.
fn ways_to_give(keyboard: Board, layout: Keymap, costs: Costs) -> Map<Output, List<Way>> {
  var found = Map<Output, List<Way>>()
  var unfinished = Map.of_pairs([(Pending {}, List<Way>())])
  while unfinished.size > 0 {
    var longer = Map<Pending, List<Way>>()
    for pending, so_far in unfinished {
      lead_ins = shortlist(so_far, costs)
      for output, options in strokes.repertoire(keyboard, layout, pending.waiting) {
        for stroke in options {
          unused = pending.unused.filter(effect => not stroke.relies_on(effect, keyboard, layout))
          if output is :one_shot(effect) {
            if unused.size >= max_unused { continue }
            next = Pending {
              waiting: with_effect(pending.waiting, effect),
              unused: with_effect(unused, effect),
            }

            longer.get_or_insert(next, []).append(ending_with(stroke, lead_ins, keyboard))
          } else if unused.is_empty() {
            found.get_or_insert(output, []).append(ending_with(stroke, lead_ins, keyboard))
          }
        }
      }
    }

    unfinished = longer
  }

  found
}

// A stroke that has nothing waiting is a way by itself.
fn ending_with(stroke: Stroke, lead_ins: [Way], keyboard: Board) -> List<Way> {
  alone: List<Way> = [Way.of(stroke)]
  if stroke.waiting.is_empty() { alone } else { joined(lead_ins, alone, keyboard) }
}

// Puts strokes together into the ways to type each character.
part proofs/ways

import ./board { Board, Key }
import ./effort { Burden, Costs, Figure, Tally }
import ./grips { Hold }
import ./keymap { Effect, Keymap, Output }
import ./needs { Judge, Pending, is_allowed }
import ./strokes { Stroke }

// Strokes that are made one after another.
pub type Way {
  pub readonly strokes: List<Frozen<Stroke>>,
  onward: Tally,  // the work from the first stroke on, which doesn't depend on what came before
} where strokes.size > 0
  // Each stroke can follow the one before it, and has just what that one left waiting.
  claim every at in 1..@strokes.size {
    @strokes[at].can_follow(@strokes[at - 1].value)
      and @strokes[at - 1].leaves(@strokes[at].waiting)
  }
  claim @onward.amount(:characters) + Int(@strokes[0].gives is some(:character(_)))
    == given_by(@strokes).count(output => output is :character(_))

fn Way.of(take stroke: Stroke) -> Way { Way { strokes: [Frozen.of(stroke)], onward: Tally {} } }

pub fn Way.first(self) -> read Stroke { @strokes[0].value }

fn Way.last(self) -> read Stroke { @strokes[@strokes.size - 1].value }

// The work in the moves to all of the strokes. It's none if the first can't follow `previous`.
fn Way.work_after(self, previous: Stroke, keyboard: Board) -> Tally? {
  proved require @is_measured(keyboard)
  claim (result is not none) == @first().can_follow(previous)
  claim if result is some(work) {
    work.amount(:characters) == @character_count() and every figure: Figure {
      work.amount(figure) == @amount_after(previous, keyboard, figure)
    }
  }

  var work = try effort.measure(keyboard, previous, @first())
  work.add(@onward, 1)
  work
}

fn Way.then(self, next: Way, keyboard: Board) -> Way? {
  proved require @is_measured(keyboard) and next.is_measured(keyboard)
  proved require @last().leaves(next.first().waiting)
  claim (result is not none) == next.first().can_follow(@last())
  claim if result is some(way) { way.is_join_of(self, next, keyboard) }

  proof amounts_add_up(@strokes, next.strokes, keyboard)
  var onward = try next.work_after(@last(), keyboard)
  onward.add(@onward, 1)
  Way { strokes: @strokes + next.strokes, onward }
}

// Each of `before` followed by each of `after`, where that's allowed.
fn joined(before: [Way], after: [Way], keyboard: Board) -> List<Way> {
  proved require every start in before {
    every next in after {
      start.is_measured(keyboard)
        and next.is_measured(keyboard)
        and start.last().leaves(next.first().waiting)
    }
  }

  claim every way in result {
    any start in before {
      any next in after { way.is_join_of(start, next, keyboard) }
    }
  }

  before.flat_map(start => after.filter_map(next => start.then(next, keyboard)))
}

// The keys that are held and tapped.
type Keys = (List<Hold>, List<Key>)

fn keys_of(stroke: Stroke) -> Keys { (stroke.grip.holds, stroke.taps) }

fn ends_of(way: Way) -> (Keys, Keys) { (keys_of(way.first()), keys_of(way.last())) }

// Only a way's first and last strokes affect its neighbors. So of the ways that share both, only
// the cheapest is worth keeping. That stops them from multiplying with each stroke.
fn shortlist(ways: [Way], costs: Costs) -> List<Way> {
  claim are_among(result, ways)
  claim every way in ways {
    any kept in result { kept.is_as_good_as(way, costs) }
  }

  groups = ways.group_by(way => ends_of(way))

  // Each way is in the group for its ends, and a group has no others.
  prove every way in ways {
    any rival in groups[ends_of(way)] { identical(rival, way) }
  }

  prove every ends, rivals in groups {
    are_among(rivals, ways) and every way in rivals { ends_of(way) == ends }
  }

  groups.map((_, rivals) => cheapest(rivals, costs))
}

fn cheapest(rivals: [Way], costs: Costs) -> Way {
  claim any way in rivals { identical(result, way) }
  claim every way in rivals {
    result.onward.exact_burden(costs) <= way.onward.exact_burden(costs)
  }

  rivals.min_by(way => way.onward.burden(costs)) else panic("no group is empty")
}

// The ways to type a character that end on the same keys. What follows can't tell them apart, so
// the search of a line has one choice for each ending, however many ways lead to it.
pub type Ending { pub readonly ways: List<Way> } where ways.size > 0
  claim every way in @ways { keys_of(way.last()) == keys_of(@ways[0].last()) }

// The hands at home, before or after a passage.
pub fn rest() -> Ending {
  claim result.stroke().taps.is_empty() and result.stroke().grip.holds.is_empty()
  claim every keyboard: Board {
    every layout: Keymap { result.types(none, keyboard, layout) }
  }

  Ending { ways: [Way.of(strokes.rest())] }
}

pub fn Ending.stroke(self) -> read Stroke { @ways[0].last() }

// The work of the cheapest way that can follow `previous`, if any can. A tie goes to the first.
pub fn Ending.work_after(self, previous: Stroke, keyboard: Board, costs: Costs) -> Tally? {
  proved require every way in @ways { way.is_measured(keyboard) }
  claim if result is some(work) {
    any way in @ways { way.takes(work, previous, keyboard) }
  }

  claim every way in @ways {
    if way.first().can_follow(previous) {
      result is some(work)
        and work.exact_burden(costs) <= way.burden_after(previous, keyboard, costs)
    }
  }

  var best: Tally? = none
  for way in @ways {
    work = way.work_after(previous, keyboard) else continue
    if best is some(rival) and rival.burden(costs) <= work.burden(costs) { continue }
    best = work
  }

  best
}

// The endings of each character that a layout can type.
pub type Endings = Map<Char, List<Ending>>

pub fn endings(keyboard: Board, layout: Keymap, costs: Costs) -> Endings {
  claim type_their_characters(result, keyboard, layout)

  var found: Endings = Map()
  for character, ways in ways_to_type(keyboard, layout, costs) {
    invariant type_their_characters(found, keyboard, layout)

    found[character] = by_ending(shortlist(ways, costs))
  }

  found
}

fn by_ending(ways: [Way]) -> List<Ending> {
  claim every ending in result { are_among(ending.ways, ways) }

  var found = List<Ending>()
  for _, group in ways.group_by(way => keys_of(way.last())) {
    prove are_among(group, ways)
    found.push(Ending { ways: group })
  }

  found
}

fn ways_to_type(keyboard: Board, layout: Keymap, costs: Costs) -> Map<Char, List<Way>> {
  claim every character, ways in result { all_type(ways, character, keyboard, layout) }

  giving = ways_to_give(keyboard, layout, costs)
  var found = Map<Char, List<Way>>()
  for output, ways in giving {
    invariant every character, each in found { all_type(each, character, keyboard, layout) }

    if output is :character(typed) { found[typed] = ways }
  }

  for (name, first), typed in layout.dead_pairs {
    invariant every character, each in found { all_type(each, character, keyboard, layout) }

    accents = giving.get(:dead(name)) else continue
    letters = giving.get(:character(first)) else continue
    prove all_play(accents, [:dead(name)], [], keyboard, layout)
    prove all_play(letters, [:character(first)], [], keyboard, layout)
    both = joined(accents, letters, keyboard)
    prove all_play(both, [:dead(name), :character(first)], [], keyboard, layout)
    prove all_type(both, typed, keyboard, layout)
    found.get_or_insert(typed, []).append(shortlist(both, costs))
  }

  found
}

// The ways to get each character or dead key out of the layout, with no dead key before it. Each is
// any number of one-shot strokes, all of them needed, and then the stroke that uses them up.
fn ways_to_give(keyboard: Board, layout: Keymap, costs: Costs) -> Map<Output, List<Way>> {
  claim give_their_outputs(result, keyboard, layout)

  var search = Search { keyboard, layout, judge: Judge(keyboard, layout) }
  search.try_each_stroke(Pending {}, [])
  while search.unfinished.size > 0 {
    for pending, lead_ins in replace(edit search.unfinished, Map()) {
      search.try_each_stroke(pending, shortlist(lead_ins, costs))
    }
  }

  search.finished
}

// The ways that have been found so far. An unfinished one has only one-shot strokes, and is a
// lead-in to longer ones.
type Search {
  keyboard: Board,
  layout: Keymap,
  judge: Judge,
  finished: Map<Output, List<Way>> = Map(),
  unfinished: Map<Pending, List<Way>> = Map(),
}
  claim give_their_outputs(@finished, @keyboard, @layout)
  claim lead_in(@unfinished, @keyboard, @layout)

// Follows the lead-ins with each stroke that can come next.
fn Search.try_each_stroke(edit self, pending: Pending, lead_ins: [Way]) {
  proved require all_play(lead_ins, [], pending.waiting, @keyboard, @layout)

  for output, options in needs.allowed_strokes(@keyboard, @layout, pending.waiting) {
    for stroke in options {
      later = @judge.pending_after(pending, stroke) else continue
      longer = followed_by(lead_ins, stroke, @keyboard, @layout)
      if output is :one_shot(_) {
        @unfinished.get_or_insert(later, []).append(longer)
      } else {
        @finished.get_or_insert(output, []).append(longer)
      }
    }
  }
}

// Each lead-in, and then the stroke. A stroke that has nothing waiting is a way by itself.
fn followed_by(lead_ins: [Way], stroke: Stroke, keyboard: Board, layout: Keymap) -> List<Way> {
  proved require is_allowed(stroke, keyboard, layout)
    and all_play(lead_ins, [], stroke.waiting, keyboard, layout)
  claim every waiting: List<Effect> {
    if stroke.leaves(waiting) {
      all_play(result, given_by_one(stroke), waiting, keyboard, layout)
    }
  }

  alone: List<Way> = [Way.of(stroke)]
  if stroke.waiting.is_empty() { alone } else { joined(lead_ins, alone, keyboard) }
}

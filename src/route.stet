// Finds the cheapest route through a row of stops, each of which offers a few choices, by the
// Viterbi algorithm. A stop is a character, and its choices are the strokes that it can end on.
import ./effort { Burden }

// The burden of one step. A layout with many layers has millions of steps, and most aren't allowed.
// With the burden behind a pointer, those take little room.
pub type Step = Frozen<Burden>

const free: Burden = (0, 0, 0, 0)

fn plus(a: Burden, b: Step) -> Burden {
  claim result == sum_of(a, b)

  (a.0 + b.0, a.1 + b.1, a.2 + b.2, a.3 + b.3)
}

// For claims, whose sums can't overflow.
spec fn sum_of(a: Burden, b: Step) -> Burden { (a.0 + b.0, a.1 + b.1, a.2 + b.2, a.3 + b.3) }

// The steps between one stop's choices and the next one's, as steps[to][from]. A step that isn't
// allowed is none.
pub data Leg { from_count: Size, steps: List<List<Step?>> }
  where from_count > 0 and steps.size > 0 and steps.all(row => row.size == from_count)

// The cheapest way to get to a choice: its burden in all, and the choice just before it.
data Arrival { burden: Burden, from: Size }

// The least burden of getting to each of a stop's choices, from which the search can be resumed.
// It's none for a choice that no route gets to.
data Checkpoint { stop: Size, burdens: List<Burden?> }

type Spacing = Size where it > 0

// Returns a choice for each stop. There's one more stop than there are legs. Some route has to be
// allowed.
//
// Keeping the burdens at every stop of a long route would fill memory. So they're kept only at
// checkpoints, and those in between are worked out again as the route is traced back.
pub fn cheapest(legs: [Frozen<Leg>], spacing: Spacing = 256) -> List<Size> {
  require legs.size > 0
  require every i in 1..legs.size { legs[i].from_count == legs[i - 1].steps.size }
  claim is_route(legs, result)
  claim every other: List<Size> {
    if is_route(legs, other) {
      burden_up_to(legs, result, legs.size) <= burden_up_to(legs, other, legs.size)
    }
  } by {
    traced_is_least(legs, result, legs.size)
    if is_route(legs, other) { none_is_cheaper(legs, other, legs.size) }
  }

  // Between two plain letters there's usually just one step, and nothing to search for.
  if legs is [only] and only.steps is [[some(_)]] { return [0, 0] }

  starts = checkpoints(legs, spacing)
  var route = List.filled(legs.size + 1, Size(0)), end = legs.size
  for at, start in reverse starts {
    invariant end == if at == starts.size { legs.size } else { starts[at].stop }
    invariant at == starts.size or (is_traced(legs, route, end) and ends_cheapest(legs, route))

    stops = burdens_from(legs, start, end)
    if end == legs.size { route[end] = best_end(stops[stops.size - 1]) }
    trace_back(legs, start.stop, stops, edit route)
    end = start.stop
  }

  route
}

fn best_end(ends: [Burden?]) -> Size {
  claim result < ends.size and ends[result] is not none
  claim every burden in ends { is_at_most(ends[result], burden) }

  var best: Size = 0
  for at in 1..ends.size {
    burden = ends[at] else continue
    if ends[best] is some(least) and least <= burden { continue }
    best = at
  }

  if ends[best] is none { panic("some route is allowed") }
  best
}

fn checkpoints(legs: [Frozen<Leg>], spacing: Spacing) -> List<Checkpoint> {
  proved require are_joined(legs)
  claim result.size > 0 and result[0].stop == 0
  claim every i in 1..result.size { result[i - 1].stop < result[i].stop }
  claim every each in result {
    each.stop < legs.size and each.burdens == least_burdens(legs, each.stop)
  }

  var found: List<Checkpoint> = [
    Checkpoint { stop: 0, burdens: List.filled(legs[0].from_count, some(free)) },
  ]
  loop {
    latest = found[found.size - 1]
    stop = latest.stop + spacing
    if stop >= legs.size { return found }
    found.push(Checkpoint { stop, burdens: burdens_from(legs, latest, stop)[spacing] })
  }
}

// The least burdens at each stop, from a checkpoint to `end`.
fn burdens_from(legs: [Frozen<Leg>], start: Checkpoint, end: Size) -> List<List<Burden?>> {
  proved require are_joined(legs) and start.stop <= end <= legs.size
  proved require start.burdens == least_burdens(legs, start.stop)
  claim result.size == end - start.stop + 1 and are_least(legs, start.stop, result)

  var stops: List<List<Burden?>> = [start.burdens]
  for at, leg in legs[start.stop..end] {
    invariant stops.size == at + 1 and are_least(legs, start.stop, stops)

    stops.push(cross(leg, stops[at]))
  }

  stops
}

fn cross(leg: Leg, before: [Burden?]) -> List<Burden?> {
  proved require before.size == leg.from_count
  claim result == leg.steps.map(row => least_sum(before, row, row.size))

  leg.steps.map(row => best_arrival(before, row)?.burden)
}

// A tie goes to the first choice.
fn best_arrival(before: [Burden?], steps: [Step?]) -> Arrival? {
  proved require before.size == steps.size
  claim result?.burden == least_sum(before, steps, steps.size)
  claim if result is some(best) {
    best.from < steps.size and best.burden == burden_after(before[best.from], steps[best.from])
  }

  var best: Arrival? = none
  for from in 0..steps.size {
    // The shortcut below never skips a choice that's cheaper.
    invariant best?.burden == least_sum(before, steps, from)

    so_far = before[from] else continue
    step = steps[from] else continue

    // Most choices lose on the first amount, and it's much quicker to add up only that.
    if best is some(rival)
        and (so_far.0 + step.0 > rival.burden.0 or plus(so_far, step) >= rival.burden) {
      continue
    }

    best = Arrival { burden: plus(so_far, step), from }
  }

  best
}

// Given the route's choice at the last of these stops, fills in the others, back to `first`.
fn trace_back(legs: [Frozen<Leg>], first: Size, stops: [List<Burden?>], edit route: List<Size>) {
  proved require are_joined(legs) and stops.size > 0 and are_least(legs, first, stops)
  proved require is_traced(legs, route, first + stops.size - 1)
  claim is_traced(legs, route, first) and route[legs.size] == (old route)[legs.size]

  for at in reverse first..first + stops.size - 1 {
    invariant is_traced(legs, route, at) and route[legs.size] == (old route)[legs.size]

    arrival = best_arrival(stops[at - first], legs[at].steps[route[at + 1]])
      else panic("a route gets to this choice")
    route[at] = arrival.from
  }
}

pub spec fn is_route(legs: [Frozen<Leg>], route: [Size]) -> Bool {
  route.size == legs.size + 1 and every i in 0..legs.size {
    route[i] < legs[i].from_count
      and route[i + 1] < legs[i].steps.size
      and legs[i].steps[route[i + 1]][route[i]] is not none
  }
}

// A route's burden by the time it gets to a stop.
pub spec fn burden_up_to(legs: [Frozen<Leg>], route: [Size], stop: Int) -> Burden {
  require is_route(legs, route) and stop <= legs.size

  if stop <= 0 { return free }
  step = legs[stop - 1].steps[route[stop]][route[stop - 1]] else return free  // never, in a route
  sum_of(burden_up_to(legs, route, stop - 1), step)
}

spec fn are_joined(legs: [Frozen<Leg>]) -> Bool {
  legs.size > 0 and every i in 1..legs.size { legs[i].from_count == legs[i - 1].steps.size }
}

spec fn burden_after(before: Burden?, step: Step?) -> Burden? { sum_of(try before, try step) }

// Any burden is less than none.
spec fn is_at_most(one: Burden?, other: Burden?) -> Bool {
  limit = other else return true
  one is some(burden) and burden <= limit
}

// The least burden of arriving from one of the first `count` choices.
spec fn least_sum(before: [Burden?], steps: [Step?], count: Int) -> Burden? {
  require 0 <= count <= steps.size and before.size == steps.size
  claim every from in 0..count { is_at_most(result, burden_after(before[from], steps[from])) }

  if count == 0 { return none }
  last = burden_after(before[count - 1], steps[count - 1])
  earlier = least_sum(before, steps, count - 1)
  if is_at_most(earlier, last) { earlier } else { last }
}

// The least burden of getting to each of a stop's choices.
spec fn least_burdens(legs: [Frozen<Leg>], stop: Int) -> [Burden?] {
  require are_joined(legs) and 0 <= stop <= legs.size
  claim result.size == if stop == 0 { legs[0].from_count } else { legs[stop - 1].steps.size }

  if stop == 0 {
    return range_list(0, legs[0].from_count).map(_ => some(free))
  }

  before = least_burdens(legs, stop - 1)
  legs[stop - 1].steps.map(row => least_sum(before, row, row.size))
}

spec fn are_least(legs: [Frozen<Leg>], first: Size, stops: [List<Burden?>]) -> Bool {
  require are_joined(legs)

  first + stops.size <= legs.size + 1
    and every at, burdens in stops { burdens == least_burdens(legs, first + at) }
}

// From the stop `first` on, each of the route's choices is a cheapest way to get to the next.
spec fn is_traced(legs: [Frozen<Leg>], route: [Size], first: Int) -> Bool {
  require are_joined(legs) and first >= 0

  route.size == legs.size + 1
    and route[legs.size] < legs[legs.size - 1].steps.size
    and least_burdens(legs, legs.size)[route[legs.size]] is not none
    and every i in first..legs.size { leads_to(legs, i, route[i], route[i + 1]) }
}

spec fn leads_to(legs: [Frozen<Leg>], stop: Int, from: Size, to: Size) -> Bool {
  require are_joined(legs) and 0 <= stop < legs.size

  from < legs[stop].from_count
    and to < legs[stop].steps.size
    and least_burdens(legs, stop + 1)[to] is not none
    and least_burdens(legs, stop + 1)[to]
      == burden_after(least_burdens(legs, stop)[from], legs[stop].steps[to][from])
}

spec fn ends_cheapest(legs: [Frozen<Leg>], route: [Size]) -> Bool {
  require are_joined(legs) and is_traced(legs, route, legs.size)

  ends = least_burdens(legs, legs.size)
  every burden in ends { is_at_most(ends[route[legs.size]], burden) }
}

proof fn traced_is_least(legs: [Frozen<Leg>], route: [Size], stop: Size) {
  require are_joined(legs), is_route(legs, route), is_traced(legs, route, 0), stop <= legs.size
  claim burden_up_to(legs, route, stop) == least_burdens(legs, stop)[route[stop]]

  if stop > 0 { traced_is_least(legs, route, stop - 1) }
}

proof fn none_is_cheaper(legs: [Frozen<Leg>], route: [Size], stop: Size) {
  require are_joined(legs), is_route(legs, route), stop <= legs.size
  claim is_at_most(least_burdens(legs, stop)[route[stop]], burden_up_to(legs, route, stop))

  if stop > 0 { none_is_cheaper(legs, route, stop - 1) }
}

// Finds the cheapest route through a row of stops, each of which offers a few choices, by the
// Viterbi algorithm. A stop is a character, and its choices are the strokes that it can end on.

// Costs are compared like words in a dictionary, so each amount settles a tie in those before it.
pub type Cost = (Int, Int, Int, Int)

// The cost of one step. A layout with many layers has millions of steps, and most aren't allowed.
// With the cost behind a pointer, those take little room.
pub type Step = Frozen<Cost>

const free: Cost = (0, 0, 0, 0)

fn plus(a: Cost, b: Step) -> Cost {
  claim result == sum_of(a, b)

  (a.0 + b.0, a.1 + b.1, a.2 + b.2, a.3 + b.3)
}

// For claims, whose sums can't overflow.
spec fn sum_of(a: (Int, Int, Int, Int), b: Step) -> (Int, Int, Int, Int) {
  (a.0 + b.0, a.1 + b.1, a.2 + b.2, a.3 + b.3)
}

// The costs between one stop's choices and the next one's, as costs[to][from]. A step that isn't
// allowed is none.
pub data Leg { from_count: Size, costs: List<List<Step?>> }
  where from_count > 0 and costs.size > 0 and costs.all(row => row.size == from_count)

// The cheapest way to get to a choice: what it costs in all, and the choice just before it.
data Arrival { cost: Cost, from: Size }

// The least cost of getting to each of a stop's choices, from which the search can be resumed. It's
// none for a choice that no route gets to.
data Checkpoint { stop: Size, costs: List<Cost?> }

type Spacing = Size where it > 0

// Returns a choice for each stop. There's one more stop than there are legs. Some route has to be
// allowed.
//
// Keeping the costs at every stop of a long route would fill memory. So they're kept only at
// checkpoints, and those in between are worked out again as the route is traced back.
pub fn cheapest(legs: [Frozen<Leg>], spacing: Spacing = 256) -> List<Size> {
  require legs.size > 0
  require every i in 1..legs.size { legs[i].from_count == legs[i - 1].costs.size }
  claim is_route(legs, result)
  claim every other: List<Size> {
    if is_route(legs, other) {
      cost_up_to(legs, result, legs.size) <= cost_up_to(legs, other, legs.size)
    }
  } by {
    costs_the_least(legs, result, legs.size)
    if is_route(legs, other) { none_is_cheaper(legs, other, legs.size) }
  }

  // Between two plain letters there's usually just one step, and nothing to search for.
  if legs is [only] and only.costs is [[some(_)]] { return [0, 0] }

  starts = checkpoints(legs, spacing)
  var route = List.filled(legs.size + 1, Size(0)), end = legs.size
  for at, start in reverse starts {
    invariant end == if at == starts.size { legs.size } else { starts[at].stop }
    invariant at == starts.size or (is_traced(legs, route, end) and ends_cheapest(legs, route))

    stops = costs_from(legs, start, end)
    if end == legs.size { route[end] = best_end(stops[stops.size - 1]) }
    trace_back(legs, start.stop, stops, edit route)
    end = start.stop
  }

  route
}

fn best_end(ends: [Cost?]) -> Size {
  claim result < ends.size and ends[result] is not none
  claim every cost in ends { is_at_most(ends[result], cost) }

  var best: Size = 0
  for at in 1..ends.size {
    cost = ends[at] else continue
    if ends[best] is some(least) and least <= cost { continue }
    best = at
  }

  if ends[best] is none { panic("some route is allowed") }
  best
}

fn checkpoints(legs: [Frozen<Leg>], spacing: Spacing) -> List<Checkpoint> {
  proved require are_joined(legs)
  claim result.size > 0 and result[0].stop == 0
  claim every i in 1..result.size { result[i - 1].stop < result[i].stop }
  claim every each in result {
    each.stop < legs.size and each.costs == least_costs(legs, each.stop)
  }

  var found: List<Checkpoint> = [
    Checkpoint { stop: 0, costs: List.filled(legs[0].from_count, some(free)) },
  ]
  loop {
    latest = found[found.size - 1]
    stop = latest.stop + spacing
    if stop >= legs.size { return found }
    found.push(Checkpoint { stop, costs: costs_from(legs, latest, stop)[spacing] })
  }
}

// The least costs at each stop, from a checkpoint to `end`.
fn costs_from(legs: [Frozen<Leg>], start: Checkpoint, end: Size) -> List<List<Cost?>> {
  proved require are_joined(legs) and start.stop <= end <= legs.size
  proved require start.costs == least_costs(legs, start.stop)
  claim result.size == end - start.stop + 1 and are_least(legs, start.stop, result)

  var stops: List<List<Cost?>> = [start.costs]
  for at, leg in legs[start.stop..end] {
    invariant stops.size == at + 1 and are_least(legs, start.stop, stops)

    stops.push(cross(leg, stops[at]))
  }

  stops
}

fn cross(leg: Leg, before: [Cost?]) -> List<Cost?> {
  proved require before.size == leg.from_count
  claim result == leg.costs.map(row => least_sum(before, row, row.size))

  leg.costs.map(row => best_arrival(before, row)?.cost)
}

// A tie goes to the first choice.
fn best_arrival(before: [Cost?], costs: [Step?]) -> Arrival? {
  proved require before.size == costs.size
  claim result?.cost == least_sum(before, costs, costs.size)
  claim if result is some(best) {
    best.from < costs.size and best.cost == cost_after(before[best.from], costs[best.from])
  }

  var best: Arrival? = none
  for from in 0..costs.size {
    // The shortcut below never skips a choice that's cheaper.
    invariant best?.cost == least_sum(before, costs, from)

    so_far = before[from] else continue
    step = costs[from] else continue

    // Most choices lose on the first amount, and it's much quicker to add up only that.
    if best is some(rival)
        and (so_far.0 + step.0 > rival.cost.0 or plus(so_far, step) >= rival.cost) {
      continue
    }

    best = Arrival { cost: plus(so_far, step), from }
  }

  best
}

// Given the route's choice at the last of these stops, fills in the others, back to `first`.
fn trace_back(legs: [Frozen<Leg>], first: Size, stops: [List<Cost?>], edit route: List<Size>) {
  proved require are_joined(legs) and stops.size > 0 and are_least(legs, first, stops)
  proved require is_traced(legs, route, first + stops.size - 1)
  claim is_traced(legs, route, first) and route[legs.size] == (old route)[legs.size]

  for at in reverse first..first + stops.size - 1 {
    invariant is_traced(legs, route, at) and route[legs.size] == (old route)[legs.size]

    arrival = best_arrival(stops[at - first], legs[at].costs[route[at + 1]])
      else panic("a route gets to this choice")
    route[at] = arrival.from
  }
}

pub spec fn is_route(legs: [Frozen<Leg>], route: [Size]) -> Bool {
  route.size == legs.size + 1 and every i in 0..legs.size {
    route[i] < legs[i].from_count
      and route[i + 1] < legs[i].costs.size
      and legs[i].costs[route[i + 1]][route[i]] is not none
  }
}

// What a route has cost by the time it gets to a stop.
pub spec fn cost_up_to(legs: [Frozen<Leg>], route: [Size], stop: Int) -> (Int, Int, Int, Int) {
  require is_route(legs, route) and stop <= legs.size

  if stop <= 0 { return free }
  step = legs[stop - 1].costs[route[stop]][route[stop - 1]] else return free  // never, in a route
  sum_of(cost_up_to(legs, route, stop - 1), step)
}

spec fn are_joined(legs: [Frozen<Leg>]) -> Bool {
  legs.size > 0 and every i in 1..legs.size { legs[i].from_count == legs[i - 1].costs.size }
}

spec fn cost_after(before: (Int, Int, Int, Int)?, step: Step?) -> (Int, Int, Int, Int)? {
  sum_of(try before, try step)
}

// Any cost is less than none.
spec fn is_at_most(one: (Int, Int, Int, Int)?, other: (Int, Int, Int, Int)?) -> Bool {
  limit = other else return true
  one is some(cost) and cost <= limit
}

// The least cost of arriving from one of the first `count` choices.
spec fn least_sum(
  before: [(Int, Int, Int, Int)?],
  costs: [Step?],
  count: Int,
) -> (Int, Int, Int, Int)? {
  require 0 <= count <= costs.size and before.size == costs.size
  claim every from in 0..count { is_at_most(result, cost_after(before[from], costs[from])) }

  if count == 0 { return none }
  last = cost_after(before[count - 1], costs[count - 1])
  earlier = least_sum(before, costs, count - 1)
  if is_at_most(earlier, last) { earlier } else { last }
}

// The least cost of getting to each of a stop's choices.
spec fn least_costs(legs: [Frozen<Leg>], stop: Int) -> [(Int, Int, Int, Int)?] {
  require are_joined(legs) and 0 <= stop <= legs.size
  claim result.size == if stop == 0 { legs[0].from_count } else { legs[stop - 1].costs.size }

  if stop == 0 {
    return range_list(0, legs[0].from_count).map(_ => some(free))
  }

  before = least_costs(legs, stop - 1)
  legs[stop - 1].costs.map(row => least_sum(before, row, row.size))
}

spec fn are_least(legs: [Frozen<Leg>], first: Size, stops: [List<Cost?>]) -> Bool {
  require are_joined(legs)

  first + stops.size <= legs.size + 1
    and every at, costs in stops { costs == least_costs(legs, first + at) }
}

// From the stop `first` on, each of the route's choices is a cheapest way to get to the next.
spec fn is_traced(legs: [Frozen<Leg>], route: [Size], first: Int) -> Bool {
  require are_joined(legs) and first >= 0

  route.size == legs.size + 1
    and route[legs.size] < legs[legs.size - 1].costs.size
    and least_costs(legs, legs.size)[route[legs.size]] is not none
    and every i in first..legs.size { leads_to(legs, i, route[i], route[i + 1]) }
}

spec fn leads_to(legs: [Frozen<Leg>], stop: Int, from: Size, to: Size) -> Bool {
  require are_joined(legs) and 0 <= stop < legs.size

  from < legs[stop].from_count
    and to < legs[stop].costs.size
    and least_costs(legs, stop + 1)[to] is not none
    and least_costs(legs, stop + 1)[to]
      == cost_after(least_costs(legs, stop)[from], legs[stop].costs[to][from])
}

spec fn ends_cheapest(legs: [Frozen<Leg>], route: [Size]) -> Bool {
  require are_joined(legs) and is_traced(legs, route, legs.size)

  ends = least_costs(legs, legs.size)
  every cost in ends { is_at_most(ends[route[legs.size]], cost) }
}

proof fn costs_the_least(legs: [Frozen<Leg>], route: [Size], stop: Size) {
  require are_joined(legs), is_route(legs, route), is_traced(legs, route, 0), stop <= legs.size
  claim cost_up_to(legs, route, stop) == least_costs(legs, stop)[route[stop]]

  if stop > 0 { costs_the_least(legs, route, stop - 1) }
}

proof fn none_is_cheaper(legs: [Frozen<Leg>], route: [Size], stop: Size) {
  require are_joined(legs), is_route(legs, route), stop <= legs.size
  claim is_at_most(least_costs(legs, stop)[route[stop]], cost_up_to(legs, route, stop))

  if stop > 0 { none_is_cheaper(legs, route, stop - 1) }
}

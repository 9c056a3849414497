// Finds the cheapest route through a row of stops, each of which offers a few choices, by the
// Viterbi algorithm. A stop is a character, and its choices are the strokes that type it.

// Costs are compared like words in a dictionary, so each amount settles a tie in those before it.
pub type Cost = (Int, Int, Int, Int)

// The cost of one step. A layout with many layers has millions of these, so they're kept small.
pub type Step = (i32, i32, u8, u8)

const free: Cost = (0, 0, 0, 0)

fn plus(a: Cost, b: Step) -> Cost {
  claim result == sum_of(a, b)

  (a.0 + b.0, a.1 + b.1, a.2 + b.2, a.3 + b.3)
}

// For claims, whose sums can't overflow.
spec fn sum_of(a: (Int, Int, Int, Int), b: Step) -> (Int, Int, Int, Int) {
  (a.0 + b.0, a.1 + b.1, a.2 + b.2, a.3 + b.3)
}

// The costs between one stop's choices and the next one's, as costs[to][from].
pub data Leg { from_count: Size, costs: List<List<Step>> }
  where from_count > 0 and costs.size > 0 and costs.all(row => row.size == from_count)

// The cheapest way to get to a choice: what it costs in all, and the choice just before it.
data Arrival { cost: Cost, from: Size }

// Returns a choice for each stop. There's one more stop than there are legs.
pub fn cheapest(legs: [Frozen<Leg>]) -> List<Size> {
  require legs.size > 0
  require every i in 1..legs.size { legs[i].from_count == legs[i - 1].costs.size }
  claim is_route(legs, result)
  claim every other: List<Size> {
    if is_route(legs, other) {
      cost_up_to(legs, result, legs.size) <= cost_up_to(legs, other, legs.size)
    }
  }

  stops = all_arrivals(legs)
  end = stops[legs.size].find_min_by(arrival => arrival.cost) else panic("a stop has a choice")
  route = trace_back(legs, stops, end)
  proof costs_what_was_found(legs, stops, route, legs.size)
  prove every other: List<Size> {
    if is_route(legs, other) {
      stops[legs.size][end].cost <= cost_up_to(legs, other, legs.size)
    }
  } by {
    none_is_cheaper(legs, stops, other, legs.size)
  }

  route
}

fn all_arrivals(legs: [Frozen<Leg>]) -> List<List<Arrival>> {
  proved require legs.size > 0
  proved require every i in 1..legs.size { legs[i].from_count == legs[i - 1].costs.size }
  claim are_best(legs, result)

  var stops: List<List<Arrival>> = [
    List.filled(legs[0].from_count, Arrival { cost: free, from: 0 }),
  ]
  for at, leg in legs {
    invariant stops.size == at + 1 and every start in stops[0] { start.cost == free }

    // Every choice so far has its cheapest arrival.
    invariant every i in 0..at { crosses(legs[i], stops[i], stops[i + 1]) }

    stops.push(cross(leg, stops[at]))
  }

  stops
}

fn cross(leg: Leg, before: [Arrival]) -> List<Arrival> {
  proved require before.size == leg.from_count
  claim crosses(leg, before, result)

  leg.costs.map(row => best_arrival(before, row))
}

// A tie goes to the first choice.
fn best_arrival(before: [Arrival], costs: [Step]) -> Arrival {
  proved require before.size == costs.size and costs.size > 0
  claim is_best(result, before, costs)

  var best = Arrival { cost: plus(before[0].cost, costs[0]), from: 0 }
  for from in 1..costs.size {
    // Most choices lose on the first amount, and it's much quicker to add up only that.
    if before[from].cost.0 + costs[from].0 > best.cost.0 { continue }
    cost = plus(before[from].cost, costs[from])
    if cost < best.cost { best = Arrival { cost, from } }
  }

  best
}

fn trace_back(legs: [Frozen<Leg>], stops: [List<Arrival>], end: Size) -> List<Size> {
  proved require legs.size > 0 and are_best(legs, stops) and end < stops[legs.size].size
  claim follows(stops, result, 0) and result[legs.size] == end

  var route = List.filled(legs.size + 1, end)
  for at in reverse 0..legs.size { route[at] = stops[at + 1][route[at + 1]].from }

  route
}

pub spec fn is_route(legs: [Frozen<Leg>], route: [Size]) -> Bool {
  route.size == legs.size + 1 and every i in 0..legs.size {
    route[i] < legs[i].from_count and route[i + 1] < legs[i].costs.size
  }
}

// What a route has cost by the time it gets to a stop.
pub spec fn cost_up_to(legs: [Frozen<Leg>], route: [Size], stop: Int) -> (Int, Int, Int, Int) {
  require is_route(legs, route) and stop <= legs.size

  if stop <= 0 { return free }
  sum_of(cost_up_to(legs, route, stop - 1), legs[stop - 1].costs[route[stop]][route[stop - 1]])
}

spec fn is_best(arrival: Arrival, before: [Arrival], costs: [Step]) -> Bool {
  arrival.from < before.size
    and before.size == costs.size
    and arrival.cost == sum_of(before[arrival.from].cost, costs[arrival.from])
    and every from in 0..before.size { arrival.cost <= sum_of(before[from].cost, costs[from]) }
}

spec fn crosses(leg: Leg, before: [Arrival], after: [Arrival]) -> Bool {
  before.size == leg.from_count
    and after.size == leg.costs.size
    and every to in 0..after.size { is_best(after[to], before, leg.costs[to]) }
}

spec fn are_best(legs: [Frozen<Leg>], stops: [List<Arrival>]) -> Bool {
  stops.size == legs.size + 1
    and (every start in stops[0] { start.cost == free })
    and every i in 0..legs.size { crosses(legs[i], stops[i], stops[i + 1]) }
}

// From the stop `first` on, each of the route's choices is the one that the next arrived from.
spec fn follows(stops: [List<Arrival>], route: [Size], first: Size) -> Bool {
  route.size == stops.size
    and (every i in first..stops.size { route[i] < stops[i].size })
    and every i in first..stops.size - 1 { route[i] == stops[i + 1][route[i + 1]].from }
}

proof fn costs_what_was_found(
  legs: [Frozen<Leg>],
  stops: [List<Arrival>],
  route: [Size],
  stop: Size,
) {
  require are_best(legs, stops), is_route(legs, route), follows(stops, route, 0), stop <= legs.size
  claim cost_up_to(legs, route, stop) == stops[stop][route[stop]].cost

  if stop > 0 { costs_what_was_found(legs, stops, route, stop - 1) }
}

proof fn none_is_cheaper(legs: [Frozen<Leg>], stops: [List<Arrival>], route: [Size], stop: Size) {
  require legs.size > 0, are_best(legs, stops), is_route(legs, route), stop <= legs.size
  claim route[stop] < stops[stop].size
    and stops[stop][route[stop]].cost <= cost_up_to(legs, route, stop)

  if stop > 0 { none_is_cheaper(legs, stops, route, stop - 1) }
}

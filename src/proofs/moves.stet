// Why searching a piece at a time, over cached steps, finds the cheapest way to type it all.
part of moves

// Two cheapest ways make a cheapest way, if one starts where the other ends.
pub proof fn cheapest_joined(setup: Setup, before: [Move], after: [Move]) {
  require setup.is_cheapest(before) and setup.is_cheapest(after)
  require before.is_empty() or after.is_empty() or before[before.size - 1].to == after[0].from
  claim setup.is_cheapest(before + after)

  prove every other: List<Move> {
    if setup.is_way(other) and have_same_pairs(other, before + after) {
      setup.total_burden(before + after) <= setup.total_burden(other)
    }
  } by {
    (head, tail) = (other[..before.size], other[before.size..])
    prove setup.is_way(head) and have_same_pairs(head, before)
    prove setup.is_way(tail) and have_same_pairs(tail, after)
  }
}

spec fn are_legs_for(setup: Setup, pairs: [Pair], legs: [Frozen<Leg>]) -> Bool {
  legs.size == pairs.size and every at in 0..pairs.size { setup.is_leg_for(pairs[at], legs[at]) }
}

// The cheapest route through the legs of some pairs is the cheapest way to type them.
pub proof fn cheapest_route_is_cheapest_way(
  setup: Setup,
  pairs: [Pair],
  legs: [Frozen<Leg>],
  choices: List<Size>,
) {
  require legs.size > 0, are_legs_for(setup, pairs, legs), route.is_route(legs, choices)
  require every other: List<Size> {
    if route.is_route(legs, other) {
      route.burden_up_to(legs, choices, legs.size) <= route.burden_up_to(legs, other, legs.size)
    }
  }

  claim setup.is_cheapest(along(pairs, choices))

  chosen = along(pairs, choices)
  route_adds_up_its_moves(setup, legs, choices, chosen, legs.size)
  prove every other: List<Move> {
    if setup.is_way(other) and have_same_pairs(other, chosen) {
      setup.total_burden(chosen) <= setup.total_burden(other)
    }
  } by {
    stops = [other[0].from] + other.map(move => move.to)
    prove every at in 0..other.size {
      other[at].from == stops[at] and other[at].to == stops[at + 1]
    }

    route_adds_up_its_moves(setup, legs, stops, other, legs.size)
  }
}

proof fn route_adds_up_its_moves(
  setup: Setup,
  legs: [Frozen<Leg>],
  stops: [Size],
  moves: [Move],
  count: Size,
) {
  require route.is_route(legs, stops), moves.size == legs.size, count <= legs.size
  require every at, move in moves {
    setup.is_leg_for(move.pair, legs[at]) and move.from == stops[at] and move.to == stops[at + 1]
  }

  claim route.burden_up_to(legs, stops, count) == setup.total_burden(moves[..count])

  if count > 0 {
    route_adds_up_its_moves(setup, legs, stops, moves, count - 1)
  }
}

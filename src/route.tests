fn leg_of(rows: List<List<Burden?>>) -> Frozen<Leg> {
  steps = rows.map(row => row.map(burden => burden.map(allowed => Frozen.of(allowed))))
  Frozen.of(Leg { from_count: steps[0].size, steps })
}

// A leg whose steps have only a first amount.
fn leg(amounts: List<List<Int?>>) -> Frozen<Leg> {
  leg_of(amounts.map(row => row.map(amount => amount.map(first => (first, 0, 0, 0)))))
}

test "a dearer start is chosen when it pays off later" {
  expect cheapest([leg([[1], [2]]), leg([[1, 9], [9, 1]]), leg([[5, 1]])]) == [0, 1, 1, 0]
}

test "a step that isn't allowed is never taken, nor one from a choice that no route gets to" {
  expect cheapest([leg([[none], [9]]), leg([[1, 9], [1, none]])]) == [0, 1, 0]
}

test "each amount outweighs all those after it" {
  ties: [(Burden, Burden)] = [
    ((2, 0, 0, 0), (1, 9, 9, 9)),
    ((1, 2, 0, 0), (1, 1, 9, 9)),
    ((1, 1, 2, 0), (1, 1, 1, 9)),
    ((1, 1, 1, 2), (1, 1, 1, 1)),
  ]

  (worse, better) = each(ties)
  expect cheapest([leg_of([[worse], [better]]), leg([[1, 1]])]) == [0, 1, 0]
}

test "a tie goes to the first choice" {
  expect cheapest([leg([[1], [1]]), leg([[1, 1]])]) == [0, 0, 0]
}

type Amount = Int where 0 <= it <= 3

test "the route is the same wherever the checkpoints are" (
  first: [Amount; 4],
  rest: List<[Amount; 4]>,
) {
  legs = ([first] + rest).map(amounts => leg([[amounts[0], amounts[1]], [amounts[2], amounts[3]]]))
  expect cheapest(legs, each(1, 2, 3)) == cheapest(legs, legs.size)
}

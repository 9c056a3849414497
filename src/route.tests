fn leg_of(take costs: List<List<Step>>) -> Frozen<Leg> {
  Frozen.of(Leg { from_count: costs[0].size, costs })
}

// A leg whose costs have only a first amount.
fn leg(amounts: List<List<i32>>) -> Frozen<Leg> {
  leg_of(amounts.map(row => row.map(amount => (amount, i32(0), u8(0), u8(0)))))
}

test "a dearer start is chosen when it pays off later" {
  expect cheapest([leg([[1], [2]]), leg([[1, 9], [9, 1]]), leg([[5, 1]])]) == [0, 1, 1, 0]
}

test "each amount outweighs all those after it" {
  ties: [(Step, Step)] = [
    ((2, 0, 0, 0), (1, 9, 9, 9)),
    ((1, 2, 0, 0), (1, 1, 9, 9)),
    ((1, 1, 2, 0), (1, 1, 1, 9)),
    ((1, 1, 1, 2), (1, 1, 1, 1)),
  ]

  (worse, better) = each(ties)
  expect cheapest([leg_of([[worse], [better]]), leg([[1, 1]])]) == [0, 1, 0]
}

test "a tie goes to the first choice" {
  expect cheapest([leg([[1], [1]]), leg([[1, 1]])]) == [0, 0, 0]
}

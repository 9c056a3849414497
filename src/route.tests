fn leg(take costs: List<List<Int>>) -> Frozen<Leg> {
  Frozen.of(Leg { from_count: costs[0].size, costs })
}

test "a dearer start is chosen when it pays off later" {
  expect cheapest([leg([[1], [2]]), leg([[1, 9], [9, 1]]), leg([[5, 1]])]) == [0, 1, 1, 0]
}

test "a tie goes to the first choice" {
  expect cheapest([leg([[1], [1]]), leg([[1, 1]])]) == [0, 0, 0]
}

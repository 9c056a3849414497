import ./board
import ./samples { character_strokes, small_board, strokes_in }

const sample = """
  layer base
    r d f g j [shift] [num]
    combo D G x
    combo R F z
  layer num
    1 2 3 4 5 __ __
  """

// The move between two characters' plainest strokes. None stands for the hands at rest.
fn move(from: Char?, to: Char?) -> Tally {
  all = strokes_in(sample)
  previous = if from is some(character) { all[character][0] } else { strokes.rest() }
  next = if to is some(character) { all[character][0] } else { strokes.rest() }
  measure(small_board(), previous, next) else panic("a plainest stroke can follow any other")
}

test "a finger travels from home, straight to its next key, and home again when it's idle" {
  expect move(none, 'f').travel == 0
  expect move(none, 'r').travel == 1 and move('r', none).travel == 1
  expect move('r', 'r').travel == 0
  expect move('r', 'g').travel == 1.414214
  expect move('r', 'j').travel == 1
  expect move(none, 'z').travel == 0.5
}

test "a same-finger repeat needs two different keys" {
  expect move('r', 'f').repeats == 1 and move('f', 'z').repeats == 1
  expect move('r', each('r', '1', 'd')).repeats == 0
}

test "a stretch is neighbors a key farther apart than at home, in turn or together" {
  expect move('d', 'g').stretches == 1 and move('g', 'd').stretches == 1
  expect move(none, 'x').stretches == 1 and move('x', 'x').stretches == 0
  expect move('d', 'r').stretches == 0 and move('j', 'g').stretches == 0
}

// Counts the stretches in a move on a board with two fingers, whose home keys a and b are two key
// widths apart. Key c is `reach` beyond b, and x is the combo of a and c.
fn stretches(one: Finger, other: Finger, reach: Str, from: Char, to: Char) -> Int {
  keyboard =
    board.parse("A -2 0 {one.label} home\nB 0 0 {other.label} home\nC {reach} 0 {other.label}")
  all = character_strokes(keyboard, "layer base\n a b c\n combo A C x")
  work = measure(keyboard, all[from][0], all[to][0]) else panic("no key is held")
  work.stretches
}

test "any two fingers stretch if they're side by side on a hand, and neither is a thumb" {
  one = each(Finger.all)
  other = each(Finger.all.filter(finger => finger != one))
  hands =
    "left-pinky left-ring left-middle left-index, right-index right-middle right-ring right-pinky"
  expected =
    Int(hands.contains("{one.label} {other.label}") or hands.contains("{other.label} {one.label}"))
  expect stretches(one, other, "1", 'a', 'c') == expected
  expect stretches(one, other, "1", 'c', 'a') == expected
  expect stretches(one, other, "1", 'b', 'x') == expected
  expect stretches(one, other, "1", 'x', 'x') == 0
  expect stretches(one, other, "0.999", 'a', 'c') == 0
}

test "a held key is pressed once, however long it stays down" {
  expect move('d', '2').layer_switches == 1 and move('d', '2').presses.total == 2
  expect move('1', '2').layer_switches == 0 and move('1', '2').presses.total == 1
  expect move('1', '@') is Tally { layer_switches: 0, shifts: 1, holds: 2, .. }
  expect move('d', '@').presses.by_finger == [0, 0, 1, 0, 1, 1, 0, 0, 0, 0]
}

test "a combo is two presses, even by one finger" {
  expect move(none, 'x').presses.by_finger == [0, 0, 1, 1, 0, 0, 0, 0, 0, 0]
  expect move(none, 'z').presses.by_finger == [0, 0, 0, 2, 0, 0, 0, 0, 0, 0]
  expect move(none, 'z').combos == 1 and move(none, 'R').combos == 0
}

test "tallies add up, and effort weighs each part by its cost" {
  var sum = Tally {}
  sum.add(move('r', 'X'), 2)
  sum.add(move('d', '4'), 1)
  expect sum
    is Tally { repeats: 2, stretches: 3, layer_switches: 1, shifts: 2, combos: 2, holds: 3, .. }
  expect sum.travel == 3.828428 and sum.presses.total == 8
  expect sum.effort(Costs { repeat: 1000, stretch: 100, press: 10, hold: 1 }) == 2386.828428
}

test "a board keeps its keys in order, and knows where each finger rests" {
  board = parse("R 3 -0.25 left-index\nF 3 0.75 left-index home // the bump\n")
  upper = Key { center: Point { x: 3, y: -0.25 }, finger: :left_index }
  lower = Key { center: Point { x: 3, y: 0.75 }, finger: :left_index }
  expect board.keys == [upper, lower]
  expect board.key_named("R") == upper and board.key_named("r") is none
  expect board.home(:left_index) == lower.center and board.home(:left_ring) is none
}

fn refusal(text: Str) -> Text {
  _ = parse(text) catch e { return "{e.line_number else 0}: {e.message}" }
  "accepted"
}

test refusal {
  "// nothing"           => "0: the board has no keys"
  "A 0 0 left-ring"      => "0: left-ring has keys, but none is marked home"
  "A 0 0"                => "1: expected NAME X Y FINGER, and then home if the finger rests there"
  "A 0 0 left-ring hom"  => "1: expected NAME X Y FINGER, and then home if the finger rests there"
  "A x 0 left-ring"      => "1: x isn't a number from -1000 to 1000 with at most 3 decimals"
  "A 0 1001 left-ring"   => "1: 1001 isn't a number from -1000 to 1000 with at most 3 decimals"
  "A 0 0.0001 left-ring" => "1: 0.0001 isn't a number from -1000 to 1000 with at most 3 decimals"
}

test "a finger, a name or a position that makes no sense is refused" {
  first = "A 0 0 left-ring home\n"
  expect refusal("A 0 0 toe").starts_with("1: toe isn't a finger")
  expect refusal("{first}A 1 0 left-ring") == "2: there is already a key named A"
  expect refusal("{first}B 0.0 0 left-ring") == "2: there is already a key at this position"
  expect refusal("{first}B 1 0 left-ring home") == "2: left-ring already has a home key"
}

expect Point { x: -1, y: 1 }.distance(Point { x: 2, y: 5 }) == 5
expect Point { x: -1000, y: -1000 }.distance(Point { x: 1000, y: 1000 }) == 2828.427125

test "distance is the same both ways, and is zero only on the spot" (a: Point, b: Point) {
  expect a.distance(b) == b.distance(a)
  expect (a.distance(b) == 0) == (a == b)
}

// The physical keyboard: where each key is, and which finger presses it.
import ./syntax { Line, Mistake }

pub const finger_count = 10

pub table Finger | label: Str {
  left_pinky     | "left-pinky"
  left_ring      | "left-ring"
  left_middle    | "left-middle"
  left_index     | "left-index"
  left_thumb     | "left-thumb"
  right_thumb    | "right-thumb"
  right_index    | "right-index"
  right_middle   | "right-middle"
  right_ring     | "right-ring"
  right_pinky    | "right-pinky"
}

// A length in key widths. It's exact, so that totals don't depend on the order of the files.
pub type Widths = Decimal(6)

// A position or a cost, as the user writes it.
pub type Thousandths = Decimal(3)

pub fn widths(written: Thousandths) -> Widths { Widths.units(1000 * written.units) }

// A length as the report shows it.
pub type Tenths = Decimal(1)

pub fn as_shown(length: Widths) -> Tenths {
  require length >= 0
  claim result.units == in_tenths(length.units)

  Tenths.from_decimal(length, :half_up) else panic("dropping decimals can't overflow")
}

// The nearest number of tenths to a length that's given in its units.
pub spec fn in_tenths(units: Int) -> Int { (units + 50_000).floor_div(100_000) }

// The range is far beyond any keyboard, and keeps distances from overflowing.
pub type Coordinate = Widths where -1000 <= it <= 1000

pub data Point { x: Coordinate, y: Coordinate }

// The straight distance, to the nearest millionth of a key width.
pub fn Point.distance(self, other: Point) -> Widths {
  claim is_nearest_root(
    result.units,
    square(@x.units - other.x.units) + square(@y.units - other.y.units),
  )

  across = @x.units - other.x.units
  down = @y.units - other.y.units
  squared = across * across + down * down
  below = squared.isqrt()
  Widths.units(below + Int(squared > below * (below + 1)))
}

spec fn square(number: Int) -> Int { number * number }

// The true root is less than a half away.
spec fn is_nearest_root(root: Int, number: Int) -> Bool {
  root >= 0 and square(max(2 * root - 1, 0)) <= 4 * number < square(2 * root + 1)
}

// Keys are at whole thousandths, so halving the way between two of them loses nothing.
pub fn Point.midpoint(self, other: Point) -> Point {
  require (@x + other.x).units % 2 == 0 and (@y + other.y).units % 2 == 0
  claim result.x - @x == other.x - result.x and result.y - @y == other.y - result.y

  Point { x: Widths.units((@x + other.x).units / 2), y: Widths.units((@y + other.y).units / 2) }
}

pub data Key { center: Point, finger: Finger }

pub type Board {
  pub readonly keys: List<Key> = [],  // in the file's order, which a keymap's layers follow
  by_name: Map<Text, Key> = Map(),
  homes: [Point?; finger_count] = [none; finger_count],
}

pub fn Board.key_named(self, name: Str) -> Key? { @by_name.get(name) }

// Where a finger rests. It's none only for a finger that has no keys.
pub fn Board.home(self, finger: Finger) -> Point? { @homes[Int(finger)] }

pub fn parse(text: Str) -> Board {
  var board = Board {}
  for line in syntax.lines(text) { board.add_key(line) }

  if board.keys.is_empty() { fail Mistake { message: "the board has no keys" } }
  if board.keys.first_where(key => board.home(key.finger) is none) is some(stray) {
    fail Mistake { message: "{stray.finger.label} has keys, but none is marked home" }
  }

  board
}

fn Board.add_key(edit self, line: Line) {
  is_home = line.words is [_, _, _, _, "home"]
  if line.words.size != 4 and not is_home {
    fail line.mistake("expected NAME X Y FINGER, and then home if the finger rests there")
  }

  name = line.words[0]
  center = Point { x: coordinate(line, line.words[1]), y: coordinate(line, line.words[2]) }
  finger = finger_named(line, line.words[3])
  if @by_name.has(name) { fail line.mistake("there is already a key named {name}") }
  if @keys.any(key => key.center == center) {
    fail line.mistake("there is already a key at this position")
  }

  if is_home {
    if @home(finger) is not none { fail line.mistake("{finger.label} already has a home key") }
    @homes[Int(finger)] = center
  }

  @keys.push(Key { center, finger })
  @by_name[name] = Key { center, finger }
}

fn coordinate(line: Line, word: Str) -> Coordinate {
  if Thousandths.read(word) is some(number) and -1000 <= number <= 1000 { return widths(number) }

  fail line.mistake("{word} isn't a number from -1000 to 1000 with at most 3 decimals")
}

fn finger_named(line: Line, word: Str) -> Finger {
  Finger.all.first_where(finger => finger.label == word) else fail line.mistake(
    "{word} isn't a finger: write left- or right-, and pinky, ring, middle, index or thumb"
  )
}

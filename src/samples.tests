// A board that's small enough to work out by hand. A keymap lists its keys in this order:
//
//       R
//     D F G   J
//       L     T
import ./board { Board, Key }

pub const board_text = """
  R 1 0 left-index
  D 0 1 left-middle home
  F 1 1 left-index home
  G 2 1 left-index
  J 4 1 right-index home
  L 1 2 left-thumb home
  T 4 2 right-thumb home
  """

pub fn small_board() -> Board { board.parse(board_text) }

pub fn key(name: Str) -> Key { small_board().key_named(name) else panic("no such key") }

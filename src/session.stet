// What the server knows about one connection. Nothing here waits, and no other connection sees it.
import ./board { Board }

const max_levels = 256

pub type Name = Text where 1 <= it.size <= 64, it.bytes.all(byte => is_name_byte(byte))

fn is_name_byte(byte: u8) -> Bool {
  byte.is_letter() or byte.is_digit() or byte is '.' | '-' | '_'
}

// The revision starts at 1, and goes up whenever the board changes.
pub data Level { board: Board, revision: Int }

pub type Session { levels: Map<Text, Level> = Map() }

pub table SessionError | message: Str {
  unknown_board        | "no board has that name"
  too_many_boards      | "a connection has at most 256 boards"
}

pub fn Session.new() -> Session { Session {} }

pub fn Session.level(self, name: Str) -> read Level {
  @levels.get(name) else fail SessionError.unknown_board
}

// Adds a board or replaces one.
pub fn Session.put_board(edit self, name: Str, board: Board) {
  if not @levels.has(name) and @levels.size >= max_levels { fail SessionError.too_many_boards }
  if @levels.get(name) is some(level) and level.board == board { return }
  @levels[name] = Level { board, revision: (@levels.get(name)?.revision else 0) + 1 }
}

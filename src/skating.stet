// Makes moves on a board.
import ./board { Board, Tile }
import ./rules
import ./wear { placed }

pub table Direction | letter: Str {
  up                | "U"
  down              | "D"
  left              | "L"
  right             | "R"
}

pub type Mishap = blocked | water

// Returns the board after one move.
pub fn slide(board: Board, direction: Direction) -> Board fails Mishap {
  claim if succeeds { rules.moved(board, direction) == result }
  claim if fails { rules.moved(board, direction) is none }
  claim (fails :blocked) == rules.is_blocked(board, direction)

  if open_square_ahead(board, board.skater, direction) is none { fail Mishap.blocked }
  var after = copy board
  while open_square_ahead(after, after.skater, direction) is some(square) {
    invariant rules.glided(after, direction) == rules.glided(board, direction)

    if after.tiles[square] is :water { fail Mishap.water }
    after.tiles[after.skater] = weakened(after.tiles[after.skater])
    after.skater = square
  }

  after
}

// Where a move from `start` would end, or none if it's illegal. It doesn't wear the ice.
pub fn stop_from(board: Board, start: Int, direction: Direction) -> Int? {
  require 0 <= start < board.tiles.size
  claim if result is some(stop) { 0 <= stop < board.tiles.size }
  claim if rules.moved(placed(board, start), direction) is some(after) { result == after.skater }

  if open_square_ahead(board, start, direction) is none { return none }
  spec stop = rules.glided(placed(board, start), direction)?.skater
  var at = start
  while open_square_ahead(board, at, direction) is some(square) {
    invariant 0 <= at < board.tiles.size
    invariant stop is none or rules.glided(placed(board, at), direction)?.skater == stop

    if board.tiles[square] is :water { return none }
    proof wear.fresher_ice_glides_alike(
      rules.stepped(placed(board, at), square),
      placed(board, square),
      direction,
    )
    at = square
  }

  at
}

// The square next to `at`, unless a rock or the edge is in the way.
fn open_square_ahead(board: Board, at: Int, direction: Direction) -> Int? {
  require 0 <= at < board.tiles.size
  claim (result is none) == rules.is_blocked(placed(board, at), direction)
  claim result is none or result == rules.square_ahead(placed(board, at), direction)

  width = board.width
  square = match direction {
    :up if at >= width => at - width
    :down if at < board.tiles.size - width => at + width
    :left if at % width > 0 => at - 1
    :right if at % width < width - 1 and at < board.tiles.size - 1 => at + 1
    else => return none
  }

  if board.tiles[square] is :rock { none } else { square }
}

table weakened(tile: Tile) -> Tile {
  :ice     => :cracked
  :cracked => :water
  _        => tile
}

// The first move is number 1.
pub data IllegalMove { number: Int, mishap: Mishap }

// Returns the board after all of the moves.
pub fn play(board: Board, moves: [Direction]) -> Board fails IllegalMove {
  claim if succeeds { rules.replayed(board, moves) == result }
  claim if fails { rules.replayed(board, moves) is none }

  var position = board
  for index, direction in moves {
    invariant rules.replayed(position, moves[index..]) == rules.replayed(board, moves)

    position = slide(position, direction) catch mishap {
      fail IllegalMove { number: index + 1, mishap }
    }
  }

  position
}

// Reads moves such as "RDL", or "-" for none.
pub fn parse_moves(word: Str) -> List<Direction>? {
  var moves = List<Direction>()
  if word == "-" { return moves }
  for byte in word.bytes {
    moves.push(try Direction.all.first_where(direction => direction.letter[0] == byte))
  }

  moves
}

pub fn moves_text(moves: [Direction]) -> Text {
  if moves.is_empty() { "-" } else { moves.map(direction => direction.letter).join("") }
}

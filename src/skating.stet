// Makes moves on a board.
import ./board { Board, Tile }
import ./rules

pub table Direction | letter: Str {
  up                | "U"
  down              | "D"
  left              | "L"
  right             | "R"
}

pub type Mishap = blocked | water

// Returns the board after one move.
pub fn slide(board: Board, direction: Direction) -> Board fails Mishap {
  claim if succeeds { rules.moved(board, direction) == result }
  claim if fails { rules.moved(board, direction) is none }
  claim (fails :blocked) == rules.is_blocked(board, direction)

  if open_square_ahead(board, direction) is none { fail Mishap.blocked }
  var after = copy board
  while open_square_ahead(after, direction) is some(square) {
    invariant rules.glided(after, direction) == rules.glided(board, direction)

    if after.tiles[square] is :water { fail Mishap.water }
    after.tiles[after.skater] = weakened(after.tiles[after.skater])
    after.skater = square
  }

  after
}

// The square next to the skater, unless a rock or the edge is in the way.
fn open_square_ahead(board: Board, direction: Direction) -> Int? {
  claim result
    == if rules.is_blocked(board, direction) { none } else { rules.square_ahead(board, direction) }

  Board { width, skater, .. } = board
  square = match direction {
    :up if skater >= width => skater - width
    :down if skater < board.tiles.size - width => skater + width
    :left if skater % width > 0 => skater - 1
    :right if skater % width < width - 1 and skater < board.tiles.size - 1 => skater + 1
    else => return none
  }

  if board.tiles[square] is :rock { none } else { square }
}

table weakened(tile: Tile) -> Tile {
  :ice     => :cracked
  :cracked => :water
  _        => tile
}

// The first move is number 1.
pub data IllegalMove { number: Int, mishap: Mishap }

// Returns the board after all of the moves.
pub fn play(board: Board, moves: [Direction]) -> Board fails IllegalMove {
  claim if succeeds { rules.replayed(board, moves) == result }
  claim if fails { rules.replayed(board, moves) is none }

  var position = board
  for index, direction in moves {
    invariant rules.replayed(position, moves[index..]) == rules.replayed(board, moves)

    position = slide(position, direction) catch mishap {
      fail IllegalMove { number: index + 1, mishap }
    }
  }

  position
}

// Reads moves such as "RDL", or "-" for none.
pub fn parse_moves(word: Str) -> List<Direction>? {
  var moves = List<Direction>()
  if word == "-" { return moves }
  for byte in word.bytes {
    moves.push(try Direction.all.first_where(direction => direction.letter[0] == byte))
  }

  moves
}

pub fn moves_text(moves: [Direction]) -> Text {
  if moves.is_empty() { "-" } else { moves.map(direction => direction.letter).join("") }
}

// Makes moves on a board.
import ./board { Board, Tile }
import ./rules
import ./wear { placed }

pub table Direction | letter: Str {
  up                | "U"
  down              | "D"
  left              | "L"
  right             | "R"
}

pub type Mishap = blocked | water

// A square that the skater has left, and what it was like before.
pub data Footprint { square: Int, tile: Tile }

// Makes one move, and adds the footprints that `undo` needs. An illegal move
// changes nothing.
pub fn slide(edit board: Board, direction: Direction, edit footprints: List<Footprint>)
    fails Mishap {
  claim if succeeds { rules.moved(old board, direction) == board }
  claim if fails {
    rules.moved(old board, direction) is none and footprints == old footprints
  }

  claim (fails :blocked) == rules.is_blocked(old board, direction)
  claim (old footprints).is_prefix_of(footprints)
  claim retraced(board, footprints[(old footprints).size..]) == old board

  if open_square_ahead(board, board.skater, direction) is none { fail Mishap.blocked }
  earlier = footprints.size
  while open_square_ahead(board, board.skater, direction) is some(square) {
    invariant rules.glided(board, direction) == rules.glided(old board, direction)
    invariant retraced(board, footprints[earlier..]) == old board

    if board.tiles[square] is :water {
      undo(edit board, edit footprints, earlier)
      fail Mishap.water
    }

    footprints.push(Footprint { square: board.skater, tile: board.tiles[board.skater] })
    board.tiles[board.skater] = weakened(board.tiles[board.skater])
    board.skater = square
  }
}

// Undoes all but the first `kept` footprints.
pub fn undo(edit board: Board, edit footprints: List<Footprint>, kept: Size) {
  require kept <= footprints.size
  claim footprints == (old footprints)[..kept]
  claim board == retraced(old board, (old footprints)[kept..])

  for at in reverse kept..footprints.size {
    board.tiles[footprints[at].square] = footprints[at].tile
    board.skater = footprints[at].square
  }

  footprints.truncate(kept)
}

pub spec fn retraced(board: Board, footprints: [Footprint]) -> Board {
  decreases footprints.size

  Footprint { square, tile } = footprints.last() else return board
  if not 0 <= square < board.tiles.size { return board }
  before = Board { ..board, tiles: board.tiles.with_item_at(square, tile), skater: square }
  retraced(before, footprints[..footprints.size - 1])
}

// Where a move from `start` would end, or none if it's illegal. It doesn't wear the ice, and leaves
// the squares that it would enter in `lane`.
pub fn stop_from(board: Board, start: Int, direction: Direction, edit lane: List<Int>) -> Int? {
  require 0 <= start < board.tiles.size
  claim if result is some(stop) { 0 <= stop < board.tiles.size }
  claim if rules.moved(placed(board, start), direction) is some(after) { result == after.skater }
  claim result is none or lane == wear.lane(placed(board, start), direction)

  if open_square_ahead(board, start, direction) is none { return none }
  spec stop = rules.glided(placed(board, start), direction)?.skater
  lane.clear()
  var at = start
  while open_square_ahead(board, at, direction) is some(square) {
    invariant stop is none or rules.glided(placed(board, at), direction)?.skater == stop
    invariant lane + wear.lane(placed(board, at), direction)
      == wear.lane(placed(board, start), direction)

    if board.tiles[square] is :water { return none }
    proof wear.fresher_ice_glides_alike(
      rules.stepped(placed(board, at), square),
      placed(board, square),
      direction,
    )
    lane.push(square)
    at = square
  }

  at
}

// How many more times the skater may enter a square.
pub fn entries_left(board: Board, square: Int) -> u8 {
  claim result == wear.entries_left(board, square)

  is_underfoot = square == board.skater
  match board.tiles[square] {
    :ice => if is_underfoot { 1 } else { 2 }
    :cracked => if is_underfoot { 0 } else { 1 }
    :water | :rock => 0
  }
}

// The square next to `at`, unless a rock or the edge is in the way.
fn open_square_ahead(board: Board, at: Int, direction: Direction) -> Int? {
  require 0 <= at < board.tiles.size
  claim (result is none) == rules.is_blocked(placed(board, at), direction)
  claim result is none or result == rules.square_ahead(placed(board, at), direction)

  width = board.width
  square = match direction {
    :up if at >= width => at - width
    :down if at < board.tiles.size - width => at + width
    :left if at % width > 0 => at - 1
    :right if at % width < width - 1 and at < board.tiles.size - 1 => at + 1
    else => return none
  }

  if board.tiles[square] is :rock { none } else { square }
}

table weakened(tile: Tile) -> Tile {
  :ice     => :cracked
  :cracked => :water
  _        => tile
}

// The first move is number 1.
pub data IllegalMove { number: Int, mishap: Mishap }

// The moves before this one are legal, and this one is illegal for the reason that it gives.
pub spec fn is_first_illegal(move: IllegalMove, board: Board, moves: [Direction]) -> Bool {
  if not 1 <= move.number <= moves.size { return false }
  direction = moves[move.number - 1]
  rules.replayed(board, moves[..move.number - 1]) is some(before)
    and rules.moved(before, direction) is none
    and (move.mishap is :blocked) == rules.is_blocked(before, direction)
}

// Returns the board after all of the moves.
pub fn play(board: Board, moves: [Direction]) -> Board fails IllegalMove {
  claim if succeeds { rules.replayed(board, moves) == result }
  claim if fails { rules.replayed(board, moves) is none }
  claim if fails move { is_first_illegal(move, board, moves) }

  var position = board, footprints = List<Footprint>()
  for index, direction in moves {
    invariant rules.replayed(position, moves[index..]) == rules.replayed(board, moves)
    invariant rules.replayed(board, moves[..index]) == position

    proof one_more_move(board, moves, index)
    slide(edit position, direction, edit footprints) catch mishap {
      fail IllegalMove { number: index + 1, mishap }
    }
  }

  position
}

proof fn one_more_move(board: Board, moves: [Direction], count: Int) {
  require 0 <= count < moves.size
  decreases count
  claim if rules.replayed(board, moves[..count]) is some(before) {
    rules.replayed(board, moves[..count + 1]) == rules.moved(before, moves[count])
  }

  if count > 0 and rules.moved(board, moves[0]) is some(next) {
    one_more_move(next, moves[1..], count - 1)
  }
}

// Reads moves such as "RDL", or "-" for none.
pub fn parse_moves(word: Str) -> List<Direction>? {
  var moves = List<Direction>()
  if word == "-" { return moves }
  for byte in word.bytes {
    moves.push(try Direction.all.first_where(direction => direction.letter[0] == byte))
  }

  moves
}

pub fn moves_text(moves: [Direction]) -> Text {
  if moves.is_empty() { "-" } else { moves.map(direction => direction.letter).join("") }
}

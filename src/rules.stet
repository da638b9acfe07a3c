// The rules of the game, a square at a time. Only claims use them, and they share no code with the
// program that they judge.
import ./board { Board, Tile }
import ./skating { Direction }

// The square next to the skater, unless that's over the edge.
pub spec fn square_ahead(board: Board, direction: Direction) -> Int? {
  claim if result is some(square) { 0 <= square < board.tiles.size and square != board.skater }

  column = board.skater % board.width
  (square, is_in_row) = match direction {
    :up => (board.skater - board.width, true)
    :down => (board.skater + board.width, true)
    :left => (board.skater - 1, column > 0)
    :right => (board.skater + 1, column < board.width - 1)
  }

  if is_in_row and 0 <= square < board.tiles.size { square } else { none }
}

pub spec fn is_blocked(board: Board, direction: Direction) -> Bool {
  square = square_ahead(board, direction) else return true
  board.tiles[square] is :rock
}

pub spec fn crossed(tile: Tile) -> Tile {
  match tile {
    :ice => :cracked
    :cracked | :water => :water
    :rock => :rock
  }
}

// The skater goes on to `square`, and so has crossed the one that they were on.
pub spec fn stepped(board: Board, square: Int) -> Board {
  require 0 <= square < board.tiles.size

  tiles = board.tiles.with_item_at(board.skater, crossed(board.tiles[board.skater]))
  Board { ..board, tiles, skater: square }
}

// The board once the skater is blocked, or none if they reach water first.
pub spec fn glided(board: Board, direction: Direction) -> Board? {
  decreases if direction is :up | :left { board.skater } else { board.tiles.size - board.skater }

  square = square_ahead(board, direction) else return board
  match board.tiles[square] {
    :rock => board
    :water => none
    :ice | :cracked => glided(stepped(board, square), direction)
  }
}

// The board after a move, or none if that's illegal. A move has to go somewhere.
pub spec fn moved(board: Board, direction: Direction) -> Board? {
  if is_blocked(board, direction) { none } else { glided(board, direction) }
}

// The board after some moves, or none if any of them is illegal.
pub spec fn replayed(board: Board, moves: [Direction]) -> Board? {
  if moves.size == 0 { return board }
  replayed(try moved(board, moves[0]), moves[1..])
}

pub spec fn is_solution(board: Board, moves: [Direction]) -> Bool {
  replayed(board, moves) is some(last) and last.skater == last.goal
}

pub spec fn is_solvable_within(board: Board, move_count: Int) -> Bool {
  decreases move_count

  if move_count < 0 { return false }
  board.skater == board.goal
    or move_count > 0 and any direction: Direction {
      moved(board, direction) is some(next) and is_solvable_within(next, move_count - 1)
    }
}

pub spec fn has_no_solution_within(board: Board, move_count: Int) -> Bool {
  every moves: List<Direction> {
    if is_solution(board, moves) { moves.size > move_count }
  }
}

pub spec fn has_no_solution(board: Board) -> Bool {
  every moves: List<Direction> { not is_solution(board, moves) }
}

pub spec fn is_shortest(board: Board, moves: [Direction]) -> Bool {
  is_solution(board, moves) and has_no_solution_within(board, moves.size - 1)
}

// A direction's place in the order U, D, L, R.
pub spec fn rank(direction: Direction) -> Int {
  match direction {
    :up => 0
    :down => 1
    :left => 2
    :right => 3
  }
}

// Where the two first differ, `a` has the earlier direction.
pub spec fn comes_before(a: [Direction], b: [Direction]) -> Bool {
  if a.size == 0 or b.size == 0 { return false }
  if a[0] == b[0] { comes_before(a[1..], b[1..]) } else { rank(a[0]) < rank(b[0]) }
}

// No solution of the same length comes before these moves.
pub spec fn wins_every_tie(board: Board, moves: [Direction]) -> Bool {
  every rival: List<Direction> {
    if is_solution(board, rival) and rival.size == moves.size { not comes_before(rival, moves) }
  }
}

// Of the shortest solutions that aren't listed, this is the first.
pub spec fn is_next_shortest(board: Board, listed: [List<Direction>], moves: [Direction]) -> Bool {
  is_shortest(board, moves) and not listed.has(moves) and every rival: List<Direction> {
    if is_shortest(board, rival) and not listed.has(rival) { not comes_before(rival, moves) }
  }
}

pub spec fn are_the_shortest(board: Board, listed: [List<Direction>]) -> Bool {
  every moves: List<Direction> { is_shortest(board, moves) == listed.has(moves) }
}

pub spec fn have_the_same_shortest(a: Board, b: Board) -> Bool {
  every moves: List<Direction> { is_shortest(a, moves) == is_shortest(b, moves) }
}

// Neither board has a solution, or their shortest solutions are equally long.
pub spec fn are_equally_hard(a: Board, b: Board) -> Bool {
  every count: Int {
    has_no_solution_within(a, count) == has_no_solution_within(b, count)
  }
}

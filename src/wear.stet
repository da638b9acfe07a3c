// What follows from the rules about worn ice. None of this is compiled.
import ./board { Board, Tile }
import ./rules { glided, is_blocked, moved, replayed, square_ahead, stepped }
import ./skating { Direction }

// How many more times the skater may be on a square.
pub spec fn strength(tile: Tile) -> Int {
  match tile {
    :ice => 2
    :cracked => 1
    :water | :rock => 0
  }
}

pub spec fn placed(board: Board, square: Int) -> Board {
  require 0 <= square < board.tiles.size

  Board { ..board, skater: square }
}

// The boards have the same rocks and goal, and no ice is stronger on `worn`. The skater may be
// anywhere.
pub spec fn is_worn_from(worn: Board, fresh: Board) -> Bool {
  worn.width == fresh.width
    and worn.goal == fresh.goal
    and worn.tiles.size == fresh.tiles.size
    and every square in 0..worn.tiles.size {
      (worn.tiles[square] is :rock) == (fresh.tiles[square] is :rock)
        and strength(worn.tiles[square]) <= strength(fresh.tiles[square])
    }
}

pub proof fn gliding_wears_the_ice(board: Board, direction: Direction) {
  decreases if direction is :up | :left { board.skater } else { board.tiles.size - board.skater }
  claim if glided(board, direction) is some(after) { is_worn_from(after, board) }

  if square_ahead(board, direction) is some(square) {
    gliding_wears_the_ice(stepped(board, square), direction)
  }
}

// Wear can make a move illegal, but it never changes where a move ends.
pub proof fn fresher_ice_glides_alike(worn: Board, fresh: Board, direction: Direction) {
  require is_worn_from(worn, fresh), worn.skater == fresh.skater
  decreases if direction is :up | :left { worn.skater } else { worn.tiles.size - worn.skater }
  claim is_blocked(worn, direction) == is_blocked(fresh, direction)
  claim if glided(worn, direction) is some(worn_after) {
    glided(fresh, direction) is some(fresh_after)
      and fresh_after.skater == worn_after.skater
      and is_worn_from(worn_after, fresh_after)
  }

  if square_ahead(worn, direction) is some(square) {
    fresher_ice_glides_alike(stepped(worn, square), stepped(fresh, square), direction)
  }
}

// The squares that a skater enters in one move, on ice that never breaks.
pub spec fn lane(board: Board, direction: Direction) -> [Int] {
  decreases if direction is :up | :left { board.skater } else { board.tiles.size - board.skater }
  claim every square in result { 0 <= square < board.tiles.size }

  square = square_ahead(board, direction) else return []
  if board.tiles[square] is :rock { [] } else { [square] + lane(placed(board, square), direction) }
}

// The same for several moves.
pub spec fn trail(board: Board, moves: [Direction]) -> [Int] {
  if moves.size == 0 { return [] }
  squares = lane(board, moves[0])
  squares + trail(placed(board, squares.last() else board.skater), moves[1..])
}

// How many more times the skater may enter a square.
pub spec fn entries_left(board: Board, square: Int) -> Int {
  require 0 <= square < board.tiles.size

  max(strength(board.tiles[square]) - Int(square == board.skater), 0)
}

// Legal moves never take the skater onto water or a rock, onto cracked ice twice, or onto any
// square three times. Starting on a square counts as once.
pub proof fn nobody_falls_in(board: Board, moves: [Direction], square: Int) {
  require 0 <= square < board.tiles.size, replayed(board, moves) is not none
  claim trail(board, moves).count_of(square) <= entries_left(board, square)

  trail_is_paid_for(board, board, moves, square)
}

proof fn trail_is_paid_for(worn: Board, fresh: Board, moves: [Direction], square: Int) {
  require is_worn_from(worn, fresh), worn.skater == fresh.skater
  require 0 <= square < worn.tiles.size, replayed(worn, moves) is not none
  decreases moves.size
  claim trail(fresh, moves).count_of(square) <= entries_left(worn, square)

  if moves.size > 0 and moved(worn, moves[0]) is some(after) {
    lane_is_paid_for(worn, fresh, moves[0], square)
    gliding_wears_the_ice(worn, moves[0])
    trail_is_paid_for(after, placed(fresh, after.skater), moves[1..], square)
  }
}

pub proof fn lane_is_paid_for(worn: Board, fresh: Board, direction: Direction, square: Int) {
  require is_worn_from(worn, fresh), worn.skater == fresh.skater, 0 <= square < worn.tiles.size
  decreases if direction is :up | :left { worn.skater } else { worn.tiles.size - worn.skater }
  claim if glided(worn, direction) is some(after) {
    after.tiles.size == worn.tiles.size
      and after.skater == (lane(fresh, direction).last() else fresh.skater)
      and lane(fresh, direction).count_of(square) + entries_left(after, square)
        == entries_left(worn, square)
  }

  if square_ahead(worn, direction) is some(next) {
    lane_is_paid_for(stepped(worn, next), placed(fresh, next), direction, square)
  }
}

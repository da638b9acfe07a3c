// A hint gives away the first move of the first shortest solution, and how many moves are left.
// If the position is lost, it does that for the latest one that isn't.
import ./board { Board }
import ./rules
import ./skating { Direction }

pub type Hint = solved | go(direction: Direction, moves_left: Int)

pub spec fn is_true_of(hint: Hint, position: Board) -> Bool {
  match hint {
    :solved => position.skater == position.goal
    :go(direction, moves_left) => {
      rules.has_no_solution_within(position, moves_left - 1) and any moves: List<Direction> {
        rules.is_solution(position, moves)
          and moves.size == moves_left
          and rules.wins_every_tie(position, moves)
          and moves.first() == direction
      }
    }
  }
}

// With the last `count` moves taken back, the level can't be won.
pub spec fn is_lost(board: Board, played: [Direction], count: Int) -> Bool {
  taken_back(board, played, count) is some(position) and rules.has_no_solution(position)
}

pub spec fn must_take_back(board: Board, played: [Direction], count: Int) -> Bool {
  1 <= count <= played.size and every fewer in 0..count { is_lost(board, played, fewer) }
}

// The position before the last `count` moves, with the ice as it was then.
pub spec fn taken_back(board: Board, played: [Direction], count: Int) -> Board? {
  if 0 <= count <= played.size {
    rules.replayed(board, played[..played.size - count])
  } else {
    none
  }
}

// A player who follows a hint is one move nearer. The next hint says so, and doesn't send them
// back.
pub proof fn following_a_hint_wins(
  position: Board,
  direction: Direction,
  moves_left: Int,
  next: Hint,
) {
  require is_true_of(:go(direction, moves_left), position)
  claim moves_left >= 1
  claim rules.moved(position, direction) is some(after) and not rules.has_no_solution(after)
  claim if rules.moved(position, direction) is some(after) and is_true_of(next, after) {
    match next {
      :solved => moves_left == 1
      :go(_, left) => left == moves_left - 1
    }
  }

  if rules.moved(position, direction) is some(reached) {
    prove every rest: List<Direction> {
      if rules.is_solution(reached, rest) { rules.is_solution(position, [direction] + rest) }
    }
  }
}

pub fn from_solution(moves: List<Direction>) -> Hint {
  :go(moves.first() else return :solved, moves.size)
}

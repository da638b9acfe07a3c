// A hint gives away the first move of the first shortest solution, and how many moves are left.
import ./board { Board }
import ./rules
import ./skating { Direction }

pub type Hint = solved | go(direction: Direction, moves_left: Int)

pub spec fn is_true_of(hint: Hint, position: Board) -> Bool {
  match hint {
    :solved => position.skater == position.goal
    :go(direction, moves_left) => {
      rules.has_no_solution_within(position, moves_left - 1) and any moves: List<Direction> {
        rules.is_solution(position, moves)
          and moves.size == moves_left
          and rules.wins_every_tie(position, moves)
          and moves.first() == direction
      }
    }
  }
}

pub fn from_solution(moves: List<Direction>) -> Hint {
  :go(moves.first() else return :solved, moves.size)
}

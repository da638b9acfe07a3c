// A hint gives away the first move of a shortest solution, and how many moves are left.
import ./skating { Direction }

pub type Hint = solved | go(direction: Direction, moves_left: Int)

pub fn from_solution(moves: [Direction]) -> Hint {
  :go(moves.first() else return :solved, moves.size)
}

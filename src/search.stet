// Finds a shortest solution by iterative deepening (IDA*). Each round tries every route of up to
// some length, so a search holds just one route in memory, and can say how deep it has looked.
import ./board { Board }
import ./estimates
import ./rules
import ./skating { Direction }

pub type Verdict =
  | shortest(List<Direction>)
  | impossible
  | undecided(depth: Int)  // The budget ran out. No solution has `depth` moves or fewer.

pub spec fn is_true_of(verdict: Verdict, board: Board) -> Bool {
  match verdict {
    :shortest(moves) => {
      rules.is_solution(board, moves) and rules.has_no_solution_within(board, moves.size - 1)
    }
    :impossible => rules.has_no_solution(board)
    :undecided(depth) => rules.has_no_solution_within(board, depth)
  }
}

// `budget` is the number of slides that the search may still try.
pub type Search {
  pub readonly board: Board,
  estimates: List<Int?>,
  least_moves: Size,
  budget: Size,
}

pub fn Search.new(board: Board, budget: Size) -> Search {
  Search { board, estimates: estimates.estimate(board), least_moves: 0, budget }
}

// No solution has this many moves or fewer.
pub fn Search.depth(self) -> Int { @least_moves - 1 }

pub type Round = deeper(Search) | ended(Verdict)

pub fn Search.next_round(self) -> Round {
  var visited = List.filled(@board.tiles.size, false), budget = @budget
  match probe(@board, @least_moves, @estimates, edit visited, edit budget) {
    :found(moves) => :ended(:shortest(moves))
    :needs(least_moves) => :deeper(Search { ..self, least_moves, budget })
    :dead_end => :ended(:impossible)
    :out_of_budget => :ended(:undecided(@depth()))
  }
}

pub fn solve(board: Board, budget: Size) -> Verdict {
  tested claim is_true_of(result, board)

  var search = Search.new(board, budget)
  loop {
    match take search.next_round() {
      :deeper(next) => search = next
      :ended(verdict) => return verdict
    }
  }
}

type Outcome =
  | found(List<Direction>)
  | needs(Size)  // Any route from here takes at least this many moves, which is too many.
  | dead_end     // No route from here reaches the goal, however long it is.
  | out_of_budget

// Looks for a route of at most `moves_left` moves that never rests on a square twice, or on one
// that's `visited`. Coming back would only put the skater on worse ice.
fn probe(
  board: Board,
  moves_left: Size,
  estimates: [Int?],
  edit visited: [Bool],
  edit budget: Size,
) -> Outcome {
  if visited[board.skater] { return :dead_end }
  if board.skater == board.goal { return :found([]) }
  least = estimates[board.skater] else return :dead_end
  if least > moves_left { return :needs(least) }

  var outcome = Outcome.dead_end
  visited[board.skater] = true
  for direction in Direction.all {
    if budget == 0 {
      outcome = :out_of_budget
      break
    }

    budget -= 1
    next = skating.slide(board, direction) catch _ { continue }
    match probe(next, moves_left - 1, estimates, edit visited, edit budget) {
      :found(rest) => outcome = :found([direction] + rest)
      :out_of_budget => outcome = :out_of_budget
      :needs(rest) => if not (outcome is :needs(fewest) and fewest <= rest + 1) {
        outcome = :needs(rest + 1)
      }
      :dead_end => {}
    }

    if outcome is :found(_) | :out_of_budget { break }
  }

  visited[board.skater] = false
  outcome
}

// Finds a shortest solution by iterative deepening (IDA*). Each round tries every route of up to
// some length, so a search holds just one route in memory, and can say how deep it has looked.
import ./board { Board }
import ./estimates { are_lower_bounds, estimate, is_at_most }
import ./routes { has_direct_route }
import ./rules
import ./skating { Direction }

pub type Verdict =
  | shortest(List<Direction>)
  | impossible
  | undecided(depth: Int)  // The budget ran out. No solution has `depth` moves or fewer.

pub spec fn is_true_of(verdict: Verdict, board: Board) -> Bool {
  match verdict {
    :shortest(moves) => {
      rules.is_solution(board, moves) and rules.has_no_solution_within(board, moves.size - 1)
    }
    :impossible => rules.has_no_solution(board)
    :undecided(depth) => rules.has_no_solution_within(board, depth)
  }
}

// `budget` is the number of slides that the search may still try.
pub type Search { pub readonly board: Board, bounds: List<Size?>, least_moves: Size, budget: Size }
  claim are_lower_bounds(@bounds, @board)
  claim rules.has_no_solution_within(@board, @least_moves - 1)

pub fn Search.new(board: Board, budget: Size) -> Search {
  claim result.board == board

  Search { board, bounds: estimate(board), least_moves: 0, budget }
}

// No solution has this many moves or fewer.
pub fn Search.depth(self) -> Int {
  claim rules.has_no_solution_within(@board, result)

  @least_moves - 1
}

pub type Round = deeper(Search) | ended(Verdict)

pub fn Search.next_round(self) -> Round {
  claim if result is :ended(verdict) { is_true_of(verdict, @board) }
  claim if result is :deeper(next) { next.board == @board and next.least_moves > @least_moves }

  var visited = List.filled(@board.tiles.size, false), budget = @budget
  prove every moves: List<Direction> {
    if rules.is_solution(@board, moves) { has_direct_route(@board, visited, moves.size) }
  } by {
    routes.solution_gives_direct_route(@board, visited, moves)
  }

  match probe(@board, @least_moves, @bounds, edit visited, edit budget) {
    :found(moves) => :ended(:shortest(moves))
    :needs(least_moves) => :deeper(Search { ..self, least_moves, budget })
    :dead_end => :ended(:impossible)
    :out_of_budget => :ended(:undecided(@depth()))
  }
}

pub fn solve(board: Board, budget: Size) -> Verdict {
  claim is_true_of(result, board)

  var search = Search.new(board, budget)
  loop {
    invariant search.board == board

    match take search.next_round() {
      :deeper(next) => search = next
      :ended(verdict) => return verdict
    }
  }
}

type Outcome =
  | found(List<Direction>)
  | needs(Size)  // Any route from here takes at least this many moves, which is too many.
  | dead_end     // No route from here reaches the goal, however long it is.
  | out_of_budget

spec fn rules_out(outcome: Outcome, move_count: Int) -> Bool {
  outcome is :dead_end or (outcome is :needs(least) and move_count < least)
}

// Looks for a route of at most `moves_left` moves that never rests on a square twice, or on one
// that's `visited`. Coming back would only put the skater on worse ice.
// allow(deep-input): each level marks another square, and a board has at most 4,096.
fn probe(
  board: Board,
  moves_left: Int,
  bounds: [Size?],
  edit visited: [Bool],
  edit budget: Size,
) -> Outcome {
  proved require are_lower_bounds(bounds, board), visited.size == board.tiles.size
  decreases moves_left
  claim visited == old visited
  claim if result is :found(moves) { rules.is_solution(board, moves) and moves.size <= moves_left }
  claim if result is :needs(least) { least > moves_left }
  claim if result is :out_of_budget { budget == 0 }
  claim every count: Int {
    if rules_out(result, count) { not has_direct_route(board, old visited, count) }
  }

  prove every count: Int {
    if has_direct_route(board, visited, count) { is_at_most(bounds[board.skater], count) }
  } by {
    routes.direct_route_solves(board, visited, count)
    estimates.never_overestimate(bounds, board, count)
  }

  if visited[board.skater] { return :dead_end }
  least = bounds[board.skater] else return :dead_end
  if least > moves_left { return :needs(least) }
  if board.skater == board.goal { return :found([]) }

  var outcome = Outcome.dead_end
  visited[board.skater] = true
  spec marked = visited
  for index, direction in Direction.all {
    invariant visited == marked
    invariant outcome is :dead_end or (outcome is :needs(fewest) and fewest > moves_left)
    invariant every tried in Direction.all[..index] {
      every count: Int {
        if count > 0 and rules_out(outcome, count) and rules.moved(board, tried) is some(after) {
          not has_direct_route(after, marked, count - 1)
        }
      }
    }

    if budget == 0 {
      outcome = :out_of_budget
      break
    }

    budget -= 1
    next = skating.slide(board, direction) catch _ { continue }
    proof estimates.hold_after_move(bounds, board, direction)
    match probe(next, moves_left - 1, bounds, edit visited, edit budget) {
      :found(rest) => outcome = :found([direction] + rest)
      :out_of_budget => outcome = :out_of_budget
      :needs(rest) if outcome is :needs(fewest) => outcome = :needs(min(fewest, rest + 1))
      :needs(rest) => outcome = :needs(rest + 1)
      :dead_end => {}
    }

    if outcome is :found(_) | :out_of_budget { break }
  }

  visited[board.skater] = false
  outcome
}

// Why a search may skip every route that comes back to a square. None of this is compiled.
import ./board { Board }
import ./rules { has_no_solution_within, is_shortest, is_solution, is_solvable_within, moved }
import ./skating { Direction }
import ./wear { is_worn_from, placed }

// The route ends when it first rests on the goal, and rests on no square twice and on no visited
// one.
pub spec fn is_direct_route(board: Board, visited: [Bool], route: [Direction]) -> Bool {
  decreases route.size

  if visited.size != board.tiles.size or visited[board.skater] { return false }
  if board.skater == board.goal { return route.size == 0 }
  route.size > 0
    and moved(board, route[0]) is some(next)
    and is_direct_route(next, visited.with_item_at(board.skater, true), route[1..])
}

// A search that has tried the direct routes has missed no shortest solution.
pub proof fn shortest_solution_is_direct(board: Board, visited: [Bool], moves: [Direction]) {
  require visited.size == board.tiles.size, not visited.has(true), moves.size <= Size.max_items()
  claim if is_shortest(board, moves) { is_direct_route(board, visited, moves) }

  if is_shortest(board, moves) {
    no_solution_is_unsolvable(board, moves.size - 1)
    shortest_route_is_direct(board, visited, moves)
  }
}

pub proof fn some_solution_is_shortest(board: Board, moves: [Direction]) {
  decreases moves.size
  claim if is_solution(board, moves) {
    any best: List<Direction> { is_shortest(board, best) and best.size <= moves.size }
  }

  prove every shorter: List<Direction> {
    if is_solution(board, shorter) and shorter.size < moves.size {
      any best: List<Direction> { is_shortest(board, best) and best.size <= moves.size }
    }
  } by {
    some_solution_is_shortest(board, shorter)
  }
}

proof fn no_solution_is_unsolvable(board: Board, move_count: Int) {
  require has_no_solution_within(board, move_count), move_count <= Size.max_items()
  decreases move_count
  claim not is_solvable_within(board, move_count)

  prove every direction: Direction {
    if move_count > 0 and moved(board, direction) is some(next) {
      not is_solvable_within(next, move_count - 1)
    }
  } by {
    if moved(board, direction) is some(after) {
      prove every rest: List<Direction> {
        if rest.size < move_count { not is_solution(after, rest) }
      } by {
        prove not is_solution(board, [direction] + rest)
      }

      no_solution_is_unsolvable(after, move_count - 1)
    }
  }
}

pub proof fn direct_route_solves(board: Board, visited: [Bool], route: [Direction]) {
  decreases route.size
  claim if is_direct_route(board, visited, route) {
    is_solution(board, route) and is_solvable_within(board, route.size)
  }

  if route.size > 0 and visited.size == board.tiles.size and moved(board, route[0]) is some(next) {
    direct_route_solves(next, visited.with_item_at(board.skater, true), route[1..])
  }
}

proof fn solution_is_within_its_length(board: Board, moves: [Direction]) {
  require is_solution(board, moves)
  decreases moves.size
  claim is_solvable_within(board, moves.size)

  if moves.size > 0 and moved(board, moves[0]) is some(next) {
    solution_is_within_its_length(next, moves[1..])
  }
}

// Take a shortest solution. If it came back to a square, its remaining moves would also have worked
// from the first visit, when the ice was fresher, and that would be shorter still.
proof fn shortest_route_is_direct(board: Board, visited: [Bool], moves: [Direction]) {
  require is_solution(board, moves), not is_solvable_within(board, moves.size - 1)
  require are_far(board, visited, moves.size)
  decreases moves.size
  claim is_direct_route(board, visited, moves)

  solution_is_within_its_length(board, moves)
  if moves.size > 0 and moved(board, moves[0]) is some(next) {
    marks_stay_far(board, visited, moves[0], moves.size)
    shortest_route_is_direct(next, visited.with_item_at(board.skater, true), moves[1..])
  }
}

// The goal is more than `move_count` moves from each visited square.
spec fn are_far(board: Board, visited: [Bool], move_count: Int) -> Bool {
  visited.size == board.tiles.size and every square in 0..visited.size {
    if visited[square] { not is_solvable_within(placed(board, square), move_count) }
  }
}

proof fn marks_stay_far(board: Board, visited: [Bool], direction: Direction, move_count: Int) {
  require are_far(board, visited, move_count), not is_solvable_within(board, move_count - 1)
  claim if moved(board, direction) is some(next) {
    are_far(next, visited.with_item_at(board.skater, true), move_count - 1)
  }

  spec marked = visited.with_item_at(board.skater, true)
  if moved(board, direction) is some(after) {
    wear.gliding_wears_the_ice(board, direction)
    prove every square in 0..marked.size {
      if marked[square] {
        not is_solvable_within(placed(after, square), move_count - 1)
      }
    } by {
      spec worn = placed(after, square)
      fresher_ice_is_no_harder(worn, placed(board, square), move_count - 1, move_count - 1)
      fresher_ice_is_no_harder(worn, placed(board, square), move_count - 1, move_count)
    }
  }
}

proof fn fresher_ice_is_no_harder(worn: Board, fresh: Board, fewer: Int, more: Int) {
  require is_worn_from(worn, fresh), worn.skater == fresh.skater, fewer <= more
  decreases fewer
  claim if is_solvable_within(worn, fewer) { is_solvable_within(fresh, more) }

  prove every direction: Direction {
    if fewer > 0 and moved(worn, direction) is some(next) and is_solvable_within(next, fewer - 1) {
      is_solvable_within(fresh, more)
    }
  } by {
    wear.fresher_ice_glides_alike(worn, fresh, direction)
    if moved(worn, direction) is some(worn_after) and moved(fresh, direction) is some(fresh_after) {
      fresher_ice_is_no_harder(worn_after, fresh_after, fewer - 1, more - 1)
    }
  }
}

// Why a search may skip every route that comes back to a square. None of this is compiled.
import ./board { Board }
import ./rules {
  comes_before, has_no_solution_within, is_solution, is_solvable_within, moved, rank,
}
import ./skating { Direction }
import ./wear { is_worn_from, placed }

// The goal can be reached in `move_count` moves, resting on no square twice and on no visited one.
pub spec fn has_direct_route(board: Board, visited: [Bool], move_count: Int) -> Bool {
  decreases move_count

  if move_count < 0 or visited.size != board.tiles.size or visited[board.skater] { return false }
  if board.skater == board.goal { return true }
  move_count > 0 and any direction: Direction {
    moved(board, direction) is some(next)
      and has_direct_route(next, visited.with_item_at(board.skater, true), move_count - 1)
  }
}

// At each of these moves, no earlier direction begins a direct route that's as short.
pub spec fn is_first_route(board: Board, visited: [Bool], moves: [Direction]) -> Bool {
  decreases moves.size

  first = moves.first() else return true
  if visited.size != board.tiles.size { return false }
  marked = visited.with_item_at(board.skater, true)
  moved(board, first) is some(after)
    and is_first_route(after, marked, moves[1..])
    and every direction: Direction {
      if rank(direction) < rank(first) and moved(board, direction) is some(next) {
        not has_direct_route(next, marked, moves.size - 1)
      }
    }
}

// A search that has ruled out the direct routes has ruled out every solution.
pub proof fn solution_gives_direct_route(board: Board, visited: [Bool], moves: [Direction]) {
  require visited.size == board.tiles.size, not visited.has(true)
  claim if is_solution(board, moves) { has_direct_route(board, visited, moves.size) }

  if is_solution(board, moves) {
    solution_is_within_its_length(board, moves)
    shortest_route_is_direct(board, visited, moves.size)
  }
}

// Every shortest solution is direct, so the first direct route is the first of them all.
pub proof fn first_route_wins_every_tie(board: Board, visited: [Bool], moves: [Direction]) {
  require visited.size == board.tiles.size, not visited.has(true)
  claim if is_first_route(board, visited, moves) and has_no_solution_within(board, moves.size - 1) {
    rules.wins_every_tie(board, moves)
  }

  if is_first_route(board, visited, moves) and has_no_solution_within(board, moves.size - 1) {
    prove every rival: List<Direction> {
      if is_solution(board, rival) and rival.size == moves.size { not comes_before(rival, moves) }
    } by {
      no_solution_is_unsolvable(board, moves.size - 1)
      first_route_beats(board, visited, moves, rival)
    }
  }
}

proof fn first_route_beats(board: Board, visited: [Bool], moves: [Direction], rival: [Direction]) {
  require visited.size == board.tiles.size, are_far(board, visited, moves.size)
  require is_first_route(board, visited, moves), not is_solvable_within(board, moves.size - 1)
  require is_solution(board, rival), rival.size == moves.size
  decreases moves.size
  claim not comes_before(rival, moves)

  if moves.size > 0 and moved(board, rival[0]) is some(next) {
    spec marked = visited.with_item_at(board.skater, true)
    marks_stay_far(board, visited, rival[0], moves.size)
    if rival[0] == moves[0] {
      first_route_beats(next, marked, moves[1..], rival[1..])
    } else {
      solution_is_within_its_length(next, rival[1..])
      shortest_route_is_direct(next, marked, moves.size - 1)
    }
  }
}

proof fn no_solution_is_unsolvable(board: Board, move_count: Int) {
  require has_no_solution_within(board, move_count), move_count <= Size.max_items()
  decreases move_count
  claim not is_solvable_within(board, move_count)

  prove every direction: Direction {
    if move_count > 0 and moved(board, direction) is some(next) {
      not is_solvable_within(next, move_count - 1)
    }
  } by {
    if moved(board, direction) is some(after) {
      prove every rest: List<Direction> {
        if rest.size < move_count { not is_solution(after, rest) }
      } by {
        prove not is_solution(board, [direction] + rest)
      }

      no_solution_is_unsolvable(after, move_count - 1)
    }
  }
}

pub proof fn direct_route_solves(board: Board, visited: [Bool], move_count: Int) {
  decreases move_count
  claim if has_direct_route(board, visited, move_count) { is_solvable_within(board, move_count) }

  prove every direction: Direction {
    if move_count > 0
        and visited.size == board.tiles.size
        and moved(board, direction) is some(next)
        and has_direct_route(next, visited.with_item_at(board.skater, true), move_count - 1) {
      is_solvable_within(next, move_count - 1)
    }
  } by {
    if moved(board, direction) is some(after) {
      direct_route_solves(after, visited.with_item_at(board.skater, true), move_count - 1)
    }
  }
}

proof fn solution_is_within_its_length(board: Board, moves: [Direction]) {
  require is_solution(board, moves)
  decreases moves.size
  claim is_solvable_within(board, moves.size)

  if moves.size > 0 and moved(board, moves[0]) is some(next) {
    solution_is_within_its_length(next, moves[1..])
  }
}

// Take a shortest solution. If it came back to a square, its remaining moves would also have worked
// from the first visit, when the ice was fresher, and that would be shorter still.
proof fn shortest_route_is_direct(board: Board, visited: [Bool], move_count: Int) {
  require visited.size == board.tiles.size, is_solvable_within(board, move_count)
  require are_far(board, visited, move_count)
  decreases move_count
  claim has_direct_route(board, visited, move_count)

  if is_solvable_within(board, move_count - 1) {
    prove every square in 0..visited.size {
      if visited[square] {
        not is_solvable_within(placed(board, square), move_count - 1)
      }
    } by {
      fresher_ice_is_no_harder(
        placed(board, square),
        placed(board, square),
        move_count - 1,
        move_count,
      )
    }

    shortest_route_is_direct(board, visited, move_count - 1)
    spare_move_keeps_route(board, visited, move_count - 1)
  } else if board.skater != board.goal {
    spec marked = visited.with_item_at(board.skater, true)
    prove every direction: Direction {
      if moved(board, direction) is some(next) and is_solvable_within(next, move_count - 1) {
        has_direct_route(next, marked, move_count - 1)
      }
    } by {
      if moved(board, direction) is some(after) {
        marks_stay_far(board, visited, direction, move_count)
        shortest_route_is_direct(after, marked, move_count - 1)
      }
    }
  }
}

// The goal is more than `move_count` moves from each visited square.
spec fn are_far(board: Board, visited: [Bool], move_count: Int) -> Bool {
  visited.size == board.tiles.size and every square in 0..visited.size {
    if visited[square] { not is_solvable_within(placed(board, square), move_count) }
  }
}

proof fn marks_stay_far(board: Board, visited: [Bool], direction: Direction, move_count: Int) {
  require are_far(board, visited, move_count), not is_solvable_within(board, move_count - 1)
  claim if moved(board, direction) is some(next) {
    are_far(next, visited.with_item_at(board.skater, true), move_count - 1)
  }

  spec marked = visited.with_item_at(board.skater, true)
  if moved(board, direction) is some(after) {
    wear.gliding_wears_the_ice(board, direction)
    prove every square in 0..marked.size {
      if marked[square] {
        not is_solvable_within(placed(after, square), move_count - 1)
      }
    } by {
      spec worn = placed(after, square)
      fresher_ice_is_no_harder(worn, placed(board, square), move_count - 1, move_count - 1)
      fresher_ice_is_no_harder(worn, placed(board, square), move_count - 1, move_count)
    }
  }
}

proof fn fresher_ice_is_no_harder(worn: Board, fresh: Board, fewer: Int, more: Int) {
  require is_worn_from(worn, fresh), worn.skater == fresh.skater, fewer <= more
  decreases fewer
  claim if is_solvable_within(worn, fewer) { is_solvable_within(fresh, more) }

  prove every direction: Direction {
    if fewer > 0 and moved(worn, direction) is some(next) and is_solvable_within(next, fewer - 1) {
      is_solvable_within(fresh, more)
    }
  } by {
    wear.fresher_ice_glides_alike(worn, fresh, direction)
    if moved(worn, direction) is some(worn_after) and moved(fresh, direction) is some(fresh_after) {
      fresher_ice_is_no_harder(worn_after, fresh_after, fewer - 1, more - 1)
    }
  }
}

proof fn spare_move_keeps_route(board: Board, visited: [Bool], move_count: Int) {
  decreases move_count
  claim if has_direct_route(board, visited, move_count) {
    has_direct_route(board, visited, move_count + 1)
  }

  prove every direction: Direction {
    if move_count > 0
        and visited.size == board.tiles.size
        and moved(board, direction) is some(next)
        and has_direct_route(next, visited.with_item_at(board.skater, true), move_count - 1) {
      has_direct_route(next, visited.with_item_at(board.skater, true), move_count)
    }
  } by {
    if moved(board, direction) is some(after) {
      spare_move_keeps_route(after, visited.with_item_at(board.skater, true), move_count - 1)
    }
  }
}

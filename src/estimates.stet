// For each square, the number of moves to the goal if the ice wore no further. Wear only takes
// moves away, so a real game needs at least as many, and can't be won from a square that has none.
import ./board { Board }
import ./rules { is_solvable_within, moved }
import ./skating { Direction }
import ./wear { placed }

// A breadth-first search backward from the goal.
pub fn estimate(board: Board) -> List<Size?> {
  claim are_lower_bounds(result, board)

  origins = origins_of(board)
  var estimates = List<Size?>.filled(board.tiles.size, none), queue = Deque<Int>()
  estimates[board.goal] = 0
  queue.push_back(board.goal)
  while queue.pop_front() is some(stop) {
    invariant estimates.size == board.tiles.size and is_at_most(estimates[board.goal], 0)
    invariant every square in 0..estimates.size {
      queue.items().has(square)
        or every origin in origins[square] { allows_move(estimates, origin, square) }
    }

    rest = estimates[stop] else panic("a square is queued with its estimate")
    lower_to(edit estimates, edit queue, origins[stop], rest + 1)
  }

  estimates
}

// Lowers the estimates of `squares` to `move_count`, and queues those that change.
fn lower_to(edit estimates: [Size?], edit queue: Deque<Int>, squares: [Int], move_count: Int) {
  claim every square in squares { is_at_most(estimates[square], move_count) }
  claim every square in (old queue).items() { queue.items().has(square) }
  claim every square, before in old estimates {
    estimates[square] == before
      or (estimates[square] == move_count
        and not is_at_most(before, move_count)
        and queue.items().has(square))
  }

  for square in squares {
    if estimates[square] is some(known) and known <= move_count { continue }
    estimates[square] = move_count
    queue.push_back(square)
  }
}

// For each square, those from which one move ends there.
fn origins_of(board: Board) -> List<List<Int>> {
  claim result.size == board.tiles.size
  claim every square in 0..board.tiles.size { is_listed(result, board, square) }

  var origins = List.filled(board.tiles.size, List<Int>())
  for square in 0..board.tiles.size {
    invariant every earlier in 0..square { is_listed(origins, board, earlier) }

    for direction in Direction.all {
      if skating.stop_from(board, square, direction) is some(stop) { origins[stop].push(square) }
    }
  }

  origins
}

spec fn is_listed(origins: [List<Int>], board: Board, square: Int) -> Bool {
  require 0 <= square < board.tiles.size

  every direction: Direction {
    if moved(placed(board, square), direction) is some(after) {
      after.skater < origins.size and origins[after.skater].has(square)
    }
  }
}

pub spec fn is_at_most(estimate: Size?, move_count: Int) -> Bool {
  estimate is some(least) and least <= move_count
}

// A move from `origin` to `stop` lowers the estimate by one at most.
pub spec fn allows_move(estimates: [Size?], origin: Int, stop: Int) -> Bool {
  if 0 <= origin < estimates.size and 0 <= stop < estimates.size and estimates[stop] is some(rest) {
    is_at_most(estimates[origin], rest + 1)
  } else {
    true
  }
}

pub spec fn are_lower_bounds(estimates: [Size?], board: Board) -> Bool {
  estimates.size == board.tiles.size
    and is_at_most(estimates[board.goal], 0)
    and every square in 0..board.tiles.size {
      every direction: Direction {
        if moved(placed(board, square), direction) is some(after) {
          allows_move(estimates, square, after.skater)
        }
      }
    }
}

// The estimates for a board stay good as its ice wears.
pub proof fn hold_after_move(estimates: [Size?], board: Board, direction: Direction) {
  require are_lower_bounds(estimates, board)
  claim if moved(board, direction) is some(next) { are_lower_bounds(estimates, next) }

  wear.gliding_wears_the_ice(board, direction)
  if moved(board, direction) is some(worn) {
    prove every square in 0..worn.tiles.size {
      every way: Direction {
        if moved(placed(worn, square), way) is some(after) {
          allows_move(estimates, square, after.skater)
        }
      }
    } by {
      wear.fresher_ice_glides_alike(placed(worn, square), placed(board, square), way)
    }
  }
}

pub proof fn never_overestimate(estimates: [Size?], board: Board, move_count: Int) {
  require are_lower_bounds(estimates, board)
  decreases move_count
  claim if is_solvable_within(board, move_count) { is_at_most(estimates[board.skater], move_count) }

  prove every direction: Direction {
    if move_count > 0
        and moved(board, direction) is some(next)
        and is_solvable_within(next, move_count - 1) {
      is_at_most(estimates[board.skater], move_count)
    }
  } by {
    hold_after_move(estimates, board, direction)
    if moved(board, direction) is some(after) {
      never_overestimate(estimates, after, move_count - 1)
    }
  }
}

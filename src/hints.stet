// A hint gives away the first move of the first shortest solution, and how many moves are left.
// If the position is lost, it does that for the latest one that isn't.
import ./board { Board }
import ./jobs { Event, Job, has_reported }
import ./rules
import ./search { Finding, Search }
import ./skating { Direction }
import ./steps { Stage }

pub type Hint = solved | go(direction: Direction, moves_left: Int)

pub spec fn is_true_of(hint: Hint, position: Board) -> Bool {
  match hint {
    :solved => position.skater == position.goal
    :go(direction, moves_left) => {
      rules.has_no_solution_within(position, moves_left - 1) and any moves: List<Direction> {
        rules.is_solution(position, moves)
          and moves.size == moves_left
          and rules.wins_every_tie(position, moves)
          and moves.first() == direction
      }
    }
  }
}

// With the last `count` moves taken back, the level can't be won.
pub spec fn is_lost(board: Board, played: [Direction], count: Int) -> Bool {
  taken_back(board, played, count) is some(position) and rules.has_no_solution(position)
}

pub spec fn must_take_back(board: Board, played: [Direction], count: Int) -> Bool {
  1 <= count <= played.size and every fewer in 0..count { is_lost(board, played, fewer) }
}

// The position before the last `count` moves, with the ice as it was then.
pub spec fn taken_back(board: Board, played: [Direction], count: Int) -> Board? {
  if 0 <= count <= played.size {
    rules.replayed(board, played[..played.size - count])
  } else {
    none
  }
}

// A player who follows a hint is one move nearer. The next hint says so, and doesn't send them
// back.
pub proof fn following_a_hint_wins(
  position: Board,
  direction: Direction,
  moves_left: Int,
  next: Hint,
) {
  require is_true_of(:go(direction, moves_left), position)
  claim moves_left >= 1
  claim rules.moved(position, direction) is some(after) and not rules.has_no_solution(after)
  claim if rules.moved(position, direction) is some(after) and is_true_of(next, after) {
    match next {
      :solved => moves_left == 1
      :go(_, left) => left == moves_left - 1
    }
  }

  if rules.moved(position, direction) is some(reached) {
    prove every rest: List<Direction> {
      if rules.is_solution(reached, rest) { rules.is_solution(position, [direction] + rest) }
    }
  }
}

fn from_solution(moves: List<Direction>) -> Hint {
  :go(moves.first() else return :solved, moves.size)
}

// Taking back fewer than `count` moves doesn't help, and any search is of the position before them.
pub spec fn can_be_at(count: Int, running: Search?, job: Job, reported: [Event]) -> Bool {
  :hint(played) = job.question else return false
  must_take_back(job.board, played, count)
    and has_reported(reported, tests: [], listed: [], trials: [])
    and if running is some(current) {
      taken_back(job.board, played, count) == current.board and current.found.is_empty()
    }
}

// The search was of the position before the last `count` moves, which at first is the player's own.
// An undecided position ends the hint, since it may be the one that the player should go back to.
pub fn after_search(job: Job, count: Size, finding: Finding) -> (Event?, Stage?) {
  proved require job.question is :hint(played)
    and (count == 0 or must_take_back(job.board, played, count))
    and taken_back(job.board, played, count) is some(position)
    and search.is_true_of(finding.verdict(), position)
  claim if result.0 is some(event) { jobs.is_true_of(event, job) }

  match finding {
    :solution(moves, _) if count == 0 => (:done(:hint(from_solution(moves))), none)
    :solution(moves, _) => (:done(:back(count, from_solution(moves))), none)
    :undecided(depth) if count == 0 => (:done(:verdict(:undecided(depth))), none)
    :undecided(depth) => (:done(:stuck(count, depth)), none)
    :no_more if job.question is :hint(played) and count < played.size => {
      (none, :between_searches(:hint(count + 1)))
    }
    :no_more => {
      // Every position is lost, from the hint's own back to the start.
      prove job.question is :hint(played) and is_lost(job.board, played, 0)
      (:done(:verdict(:impossible)), none)
    }
  }
}

// Playing the earlier moves again restores the ice. Each position's search has the whole budget.
pub fn take_back(job: Job, count: Size, edit effort: Int) -> (Event?, Stage?) {
  :hint(played) = job.question else panic("only a hint takes moves back")
  kept = played[..played.size - count]
  position = skating.play(job.board, kept) catch _ { panic("these moves were legal before") }
  effort += kept.size
  (none, :later_search(:hint(count), Search.new(position, job.budget)))
}

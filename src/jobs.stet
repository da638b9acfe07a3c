// A job answers one question about one revision of a board. This is what it may report, and what
// each report means by the rules of the game.
import ./board { Board }
import ./hints { Hint }
import ./pruning { Pruned, Trial }
import ./rocks { RockTest, Tally }
import ./rules
import ./search { Verdict }
import ./skating { Direction, IllegalMove }
import ./solutions { Summary }

pub type Question = solve | hint(played: List<Direction>) | rocks | solutions | prune

// No two jobs on a connection have the same number.
pub data JobId { tag: Text, number: Int }
pub data Job { id: JobId, board: Board, question: Question, budget: Size }

pub type Event =
  | started
  | depth(Int)
  | base(Verdict)  // The verdict that the rock tests are compared with.
  | rock(RockTest)
  | solution(List<Direction>)
  | trial(Trial)
  | done(Ending)

pub type Ending =
  | verdict(Verdict)
  | hint(Hint)
  | back(count: Int, advice: Hint)  // The hint for the position before the last `count` moves.
  | stuck(count: Int, depth: Int)   // The budget ran out on that position, and later ones are lost.
  | illegal(IllegalMove)            // The moves that were played break the rules.
  | tally(Tally)
  | listed(Summary)
  | pruned(Pruned)
  | canceled
  | outdated  // The board changed.
  | failed    // The job panicked, ran out of memory or was refused by the runtime.

// Whatever a job may report is true of its board, by the rules of the game.
pub spec fn is_true_of(event: Event, job: Job) -> Bool {
  position = position_of(job)
  match event {
    :depth(depth) => position is some(board) and rules.has_no_solution_within(board, depth)
    :base(verdict) | :done(:verdict(verdict)) => {
      position is some(board)
        and search.is_true_of(verdict, board)
        and (verdict is not :impossible or is_broken(job))
    }
    :done(:hint(hint)) => position is some(board) and hints.is_true_of(hint, board)
    :done(:back(count, advice)) => {
      job.question is :hint(played)
        and hints.must_take_back(job.board, played, count)
        and hints.taken_back(job.board, played, count) is some(board)
        and hints.is_true_of(advice, board)
    }
    :done(:stuck(count, depth)) => {
      job.question is :hint(played)
        and hints.must_take_back(job.board, played, count)
        and hints.taken_back(job.board, played, count) is some(board)
        and rules.has_no_solution_within(board, depth)
    }
    :done(:illegal(move)) => {
      position is none
        and job.question is :hint(played)
        and skating.is_first_illegal(move, job.board, played)
    }
    :rock(found) => rocks.is_true_of(found, job.board)
    :solution(moves) => rules.is_shortest(job.board, moves)
    :trial(_) | :done(:tally(_) | :listed(_) | :pruned(_)) => true  // See `follows`.
    :started | :done(:canceled | :outdated | :failed) => true
  }
}

// The level has no solution from its start, nor after any of a hint's moves.
spec fn is_broken(job: Job) -> Bool {
  :hint(played) = job.question else return rules.has_no_solution(job.board)
  rules.has_no_solution(job.board)
    and every count in 0..=played.size { hints.is_lost(job.board, played, count) }
}

// What an event says that depends on those that the job reported `earlier`.
pub spec fn follows(event: Event, earlier: [Event], board: Board) -> Bool {
  opaque

  listed = solutions_in(earlier)
  match event {
    :solution(moves) => listed.size < 32 and rules.is_next_shortest(board, listed, moves)
    :trial(trial) => {
      rules.are_the_shortest(board, listed) and pruning.is_true_of(trial, trials_in(earlier), board)
    }
    :done(:tally(tally)) => {
      rocks.covers(tests_in(earlier), board, board.tiles.size)
        and rocks.is_tally_of(tally, tests_in(earlier))
    }
    :done(:listed(summary)) => solutions.is_true_of(summary, listed, board)
    :done(:pruned(pruned)) => {
      rules.are_the_shortest(board, listed)
        and pruning.is_result_of(pruned, trials_in(earlier), board)
    }
    :depth(_) | :done(:verdict(_)) => listed.is_empty()
    else => true
  }
}

// These are all of the rock tests, solutions and trials among the events.
pub spec fn has_reported(
  events: [Event],
  tests: [RockTest],
  listed: [List<Direction>],
  trials: [Trial],
) -> Bool {
  tests_in(events) == tests and solutions_in(events) == listed and trials_in(events) == trials
}

spec fn tests_in(events: [Event]) -> [RockTest] {
  events.flat_map(event => if event is :rock(found) { [found] } else { [] })
}

spec fn solutions_in(events: [Event]) -> [List<Direction>] {
  events.flat_map(event => if event is :solution(moves) { [moves] } else { [] })
}

spec fn trials_in(events: [Event]) -> [Trial] {
  events.flat_map(event => if event is :trial(trial) { [trial] } else { [] })
}

// The events that a job may report for each question. Only the session starts or cuts short a
// search.
pub spec fn suits(event: Event, question: Question) -> Bool {
  match event {
    :depth(_) | :done(:failed) => true
    :done(:verdict(:shortest(_))) => question is :solve
    :done(:verdict(_)) => question is :solve | :hint(_) | :solutions | :prune
    :done(:hint(_) | :back(_, _) | :stuck(_, _) | :illegal(_)) => question is :hint(_)
    :base(_) | :rock(_) | :done(:tally(_)) => question is :rocks
    :done(:listed(Summary { extent: :all, .. })) => question is :solutions
    :solution(_) | :done(:listed(_)) => question is :solutions | :prune
    :trial(_) | :done(:pruned(_)) => question is :prune
    :started | :done(:canceled | :outdated) => false
  }
}

// Where the job's search starts from, or none if the moves that were played are illegal.
pub spec fn position_of(job: Job) -> Board? {
  if job.question is :hint(played) { rules.replayed(job.board, played) } else { job.board }
}

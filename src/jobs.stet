// A job answers one question about one revision of a board. It goes in steps, which never wait,
// and each step ends with a report.
import ./board { Board }
import ./hints { Hint }
import ./rocks { RockTest, Tally }
import ./rules
import ./search { Search, Verdict }
import ./skating { Direction, IllegalMove }

pub type Question = solve | hint(played: List<Direction>) | rocks

// No two jobs on a connection have the same number.
pub data JobId { tag: Text, number: Int }
pub data Job { id: JobId, board: Board, question: Question, budget: Size }

pub type Event =
  | started
  | depth(Int)
  | base(Verdict)  // The verdict that the rock tests are compared with.
  | rock(RockTest)
  | done(Ending)

pub type Ending =
  | verdict(Verdict)
  | hint(Hint)
  | illegal(IllegalMove)  // The moves that were played break the rules.
  | tally(Tally)
  | canceled
  | outdated  // The board changed.
  | failed    // The job panicked or ran out of memory.

// Whatever a job may report is true of its board, by the rules of the game.
pub spec fn is_true_of(event: Event, job: Job) -> Bool {
  position = position_of(job)
  match event {
    :depth(depth) => position is some(board) and rules.has_no_solution_within(board, depth)
    :base(verdict) | :done(:verdict(verdict)) =>
      position is some(board) and search.is_true_of(verdict, board)
    :done(:hint(hint)) => position is some(board) and hints.is_true_of(hint, board)
    :done(:illegal(_)) => position is none
    :rock(found) => rocks.is_true_of(found, job.board)
    :started | :done(:tally(_) | :canceled | :outdated | :failed) => true
  }
}

// Where the job's search starts from, or none if the moves that were played are illegal.
spec fn position_of(job: Job) -> Board? {
  if job.question is :hint(played) { rules.replayed(job.board, played) } else { job.board }
}

// Only this module can make one.
pub type Report { pub readonly job: Frozen<Job>, pub readonly event: Event }
  claim is_true_of(@event, @job)

pub fn Report.of_failure(job: Frozen<Job>) -> Report { Report { job, event: :done(:failed) } }

// A job that's partly done.
pub type Work { job: Frozen<Job>, stage: Stage }
  claim fits(@stage, @job)

type Stage = fresh | searching(Search) | testing_rocks(base: Verdict, from: Size, tally: Tally)

spec fn fits(stage: Stage, job: Job) -> Bool {
  match stage {
    :fresh => true
    :searching(progress) => position_of(job) == progress.board
    :testing_rocks(base, _, _) => search.is_true_of(base, job.board)
  }
}

pub fn Work.new(job: Frozen<Job>) -> Work { Work { job, stage: :fresh } }

pub data Step { report: Report, rest: Work? }

pub fn Work.step(self) -> Step {
  claim result.report.job == @job and (result.rest is none or result.rest?.job == @job)
  claim (result.rest is none) == (result.report.event is :done(_))

  (event, next) = match @stage {
    :fresh => begin(@job)
    :searching(progress) => search_deeper(@job, progress)
    :testing_rocks(base, from, tally) => test_next_rock(@job, base, from, tally)
  }

  Step { report: Report { job: @job, event }, rest: next.map(stage => Work { job: @job, stage }) }
}

fn begin(job: Job) -> (Event, Stage?) {
  var position = job.board
  if job.question is :hint(played) {
    position = skating.play(job.board, played) catch move { return (:done(:illegal(move)), none) }
  }

  search_deeper(job, Search.new(position, job.budget))
}

fn search_deeper(job: Job, progress: Search) -> (Event, Stage?) {
  match (progress.next_round(), job.question) {
    (:deeper(next), _) => (:depth(next.depth()), :searching(next))
    (:ended(verdict), :rocks) => (:base(verdict), :testing_rocks(verdict, 0, Tally {}))
    (:ended(:shortest(moves)), :hint(_)) => (:done(:hint(hints.from_solution(moves))), none)
    (:ended(verdict), :hint(_) | :solve) => (:done(:verdict(verdict)), none)
  }
}

// Each rock's search has the whole budget, so that one hard rock doesn't leave the rest undecided.
fn test_next_rock(job: Job, base: Verdict, from: Size, tally: Tally) -> (Event, Stage?) {
  proved require search.is_true_of(base, job.board)

  square = from + (job.board.tiles[from..].find(:rock) else return (:done(:tally(tally)), none))
  found = rocks.test_rock(job.board, base, square, job.budget)
  (:rock(found), :testing_rocks(base, square + 1, tally.plus(found.effect)))
}

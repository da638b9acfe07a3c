// A job answers one question about one revision of a board. It computes on helper threads, and
// reports as it goes.
import cores
import ./board { Board }
import ./hints { Hint }
import ./rocks { RockTest, Tally }
import ./search { Search, Verdict }
import ./skating { Direction, IllegalMove }

pub type Question = solve | hint(played: List<Direction>) | rocks

// No two jobs on a connection have the same number.
pub data JobId { tag: Text, number: Int }
pub data Job { id: JobId, board: Board, question: Question, budget: Size }

pub type Event =
  | started
  | depth(Int)
  | base(Verdict)  // The verdict that the rock tests are compared with.
  | rock(RockTest)
  | done(Ending)

pub type Ending =
  | verdict(Verdict)
  | hint(Hint)
  | illegal(IllegalMove)  // The moves that were played break the rules.
  | tally(Tally)
  | canceled
  | outdated  // The board changed.
  | failed    // The job panicked or ran out of memory.

// Returns none if the task is canceled.
pub fn run(job: Job, report: fn(Event)) -> Ending? {
  match job.question {
    :solve => :verdict(try solve(job.board, job.budget, depth => report(:depth(depth))))
    :hint(played) => hint(job.board, played, job.budget, depth => report(:depth(depth)))
    :rocks => :tally(try test_rocks(job.board, job.budget, report))
  }
}

fn hint(board: Board, played: [Direction], budget: Size, report_depth: fn(Int)) -> Ending? {
  position = skating.play(board, played) catch illegal { return :illegal(illegal) }
  verdict = try solve(position, budget, report_depth)
  if verdict is :shortest(moves) { :hint(hints.from_solution(moves)) } else { :verdict(verdict) }
}

// Each rock's search has the whole budget, so that one hard rock doesn't leave the rest undecided.
fn test_rocks(board: Board, budget: Size, report: fn(Event)) -> Tally? {
  base = try solve(board, budget, depth => report(:depth(depth)))
  report(:base(base))

  var tally = Tally {}
  for square, tile in board.tiles {
    if tile is not :rock { continue }
    found = try cores.compute(() => rocks.test_rock(board, base, square, budget))
    tally.add(found.effect)
    report(:rock(found))
  }

  tally
}

// Like `search.solve`, but it reports the depth after each round, and can be canceled.
fn solve(board: Board, budget: Size, report_depth: fn(Int)) -> Verdict? {
  claim if result is some(verdict) { search.is_true_of(verdict, board) }

  var progress = try cores.compute(() => Search.new(board, budget))
  loop {
    invariant progress.board == board

    match try cores.compute(() => progress.next_round()) {
      :deeper(next) => progress = next
      :ended(verdict) => return verdict
    }

    report_depth(progress.depth())
  }
}

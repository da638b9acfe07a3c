// Pruning clears, one at a time, the rocks that a level's shortest solutions don't need. Clearing
// one can free another, so it goes over them in passes.
import ./board { Board }
import ./jobs { Event, Job, has_reported }
import ./rocks { rock_squares }
import ./routes
import ./rules { are_the_shortest, have_the_same_shortest, is_shortest, is_solution }
import ./search { Finding, Search }
import ./skating { Direction }
import ./solutions
import ./steps { Stage }

pub type Outcome = cleared | needed | undecided

pub data Trial { column: Int, row: Int, outcome: Outcome }

// `cleared` counts the trials of every pass, and the other two count those of the latest.
pub data Pruned { board: Board, cleared: Int = 0, needed: Int = 0, undecided: Int = 0 }

spec fn square_of(trial: Trial, board: Board) -> Int { trial.row * board.width + trial.column }

// The board as an editor works it out from the trials alone.
pub spec fn after_trials(board: Board, trials: [Trial]) -> Board {
  decreases trials.size
  claim result.width == board.width and result.tiles.size == board.tiles.size

  last = trials.last() else return board
  before = after_trials(board, trials[..trials.size - 1])
  square = square_of(last, board)
  if last.outcome is :cleared and 0 <= square < before.tiles.size {
    rocks.cleared(before, square)
  } else {
    before
  }
}

// `without` is the board as pruned so far, without the rock that's on trial.
pub spec fn is_outcome(outcome: Outcome, board: Board, without: Board) -> Bool {
  match outcome {
    :cleared => have_the_same_shortest(board, without)
    :needed => not have_the_same_shortest(board, without)
    :undecided => every moves: List<Direction> {
      if is_shortest(board, moves) { is_solution(without, moves) }
    }
  }
}

pub spec fn is_true_of(trial: Trial, earlier: [Trial], board: Board) -> Bool {
  before = after_trials(board, earlier)
  square = square_of(trial, board)
  0 <= trial.column < board.width
    and 0 <= square < before.tiles.size
    and before.tiles[square] is :rock
    and is_outcome(trial.outcome, board, rocks.cleared(before, square))
}

spec fn count_of(outcome: Outcome, trials: [Trial]) -> Int {
  trials.count(trial => trial.outcome == outcome)
}

// `pruned` is what the trials have left, and `pass` is those of the latest pass.
spec fn sums_up(pruned: Pruned, trials: [Trial], pass: [Trial], board: Board) -> Bool {
  pass == trials.last_items(pass.size)
    and pruned.board == after_trials(board, trials)
    and have_the_same_shortest(board, pruned.board)
    and pruned.cleared == count_of(:cleared, trials)
    and pruned.needed == count_of(:needed, pass)
    and pruned.undecided == count_of(:undecided, pass)
}

// The pass has tried each rock before the square `end` once, in order, and has cleared none.
spec fn is_quiet_pass(pass: [Trial], board: Board, end: Int) -> Bool {
  count_of(:cleared, pass) == 0
    and pass.map(trial => square_of(trial, board)) == rock_squares(board, end)
}

pub spec fn is_result_of(pruned: Pruned, trials: [Trial], board: Board) -> Bool {
  any pass: List<Trial> {
    sums_up(pruned, trials, pass, board) and is_quiet_pass(pass, pruned.board, board.tiles.size)
  }
}

// `listed` is all of the shortest solutions. This pass has tried the rocks before the square
// `from`.
pub type Pruning {
  listed: List<List<Direction>>,
  so_far: Pruned,
  from: Size = 0,
  has_pass_cleared: Bool = false,
  original: ProofOnly<Board>,
  trials: ProofOnly<List<Trial>>,
  pass: ProofOnly<List<Trial>>,
}
  claim not @listed.is_empty() and are_the_shortest(@original, @listed)
  claim sums_up(@so_far, @trials, @pass, @original) and @from <= @so_far.board.tiles.size
  claim @has_pass_cleared or is_quiet_pass(@pass, @so_far.board, @from)

fn Pruning.new(board: Board, take listed: List<List<Direction>>) -> Pruning {
  proved require not listed.is_empty(), are_the_shortest(board, listed)
  claim result.original == board and result.trials.is_empty()

  Pruning {
    listed,
    so_far: Pruned { board },
    original: proof_only(board),
    trials: proof_only([]),
    pass: proof_only([]),
  }
}

// The square of this pass's next rock.
fn Pruning.next_rock(self) -> Size? { rocks.first_from(@so_far.board, @from) }

// Returns none once a whole pass has cleared nothing.
fn Pruning.next_pass(self) -> Pruning? {
  proved require @next_rock() is none
  claim if result is some(next) { next.original == @original and next.trials == @trials }
  claim if result is none { is_result_of(@so_far, @trials, @original) }

  proof rocks.skipping_misses_no_rock(@so_far.board, @from, @so_far.board.tiles.size)
  if not @has_pass_cleared { return none }
  so_far = Pruned { ..@so_far, needed: 0, undecided: 0 }
  Pruning { ..self, so_far, from: 0, has_pass_cleared: false, pass: proof_only([]) }
}

// Ends the trial of the rock on `square`.
fn Pruning.settle(self, square: Size, outcome: Outcome) -> (Trial, Pruning) {
  proved require @next_rock() == square
  proved require is_outcome(outcome, @original, rocks.cleared(@so_far.board, square))
  claim is_true_of(result.0, @trials, @original) and result.0.outcome == outcome
  claim result.1.original == @original and result.1.trials == @trials + [result.0]

  proof rocks.skipping_misses_no_rock(@so_far.board, @from, square)
  var so_far = @so_far
  match outcome {
    :cleared => {
      so_far.board.tiles[square] = :ice
      so_far.cleared += 1
    }
    :needed => so_far.needed += 1
    :undecided => so_far.undecided += 1
  }

  width = so_far.board.width
  has_pass_cleared = @has_pass_cleared or outcome is :cleared
  trial = Trial { column: square % width, row: square / width, outcome }
  trials: ProofOnly<List<Trial>> = proof_only(@trials + [trial])
  pass: ProofOnly<List<Trial>> = proof_only(@pass + [trial])
  (trial, Pruning { ..self, so_far, from: square + 1, has_pass_cleared, trials, pass })
}

// Replays each of `listed`, and adds its slides to `effort`.
fn all_still_work(listed: [List<Direction>], board: Board, edit effort: Int) -> Bool {
  claim result == every moves in listed { is_solution(board, moves) }

  for moves in listed {
    effort += moves.size
    last = skating.play(board, moves) catch _ { return false }
    if last.skater != last.goal { return false }
  }

  true
}

// The list and the trials are what the job has reported, and any search is the next rock's trial.
pub spec fn Pruning.can_be_at(self, running: Search?, job: Job, reported: [Event]) -> Bool {
  job.question is :prune
    and @original == job.board
    and has_reported(reported, tests: [], listed: @listed, trials: @trials)
    and if running is some(current) { @is_trial(current) }
}

// Without the next rock, each listed solution works, and the search has found no other so far.
spec fn Pruning.is_trial(self, current: Search) -> Bool {
  @next_rock() is some(square)
    and current.board == rocks.cleared(@so_far.board, square)
    and @listed.all(moves => is_solution(current.board, moves))
    and current.found.all(moves => @listed.has(moves))
}

// A prune begins as a list does, and goes on to its trials if that's whole.
pub fn after_first_search(
  job: Job,
  listed: [List<Direction>],
  finding: Finding,
) -> (Event?, Stage?) {
  proved require finding is not :no_more or are_the_shortest(job.board, listed)

  if finding is not :no_more or listed.is_empty() { return solutions.after_search(listed, finding) }
  (none, :between_searches(:prune(Pruning.new(job.board, listed))))
}

// The replays come before the search, so a rock that they show to be needed takes no budget.
pub fn Pruning.next_search(self, budget: Size, edit effort: Int) -> (Event?, Stage?) {
  square = @next_rock() else {
    next = @next_pass() else return (:done(:pruned(@so_far)), none)
    return (none, :between_searches(:prune(next)))
  }

  without = rocks.without_rock(@so_far.board, square)
  if not all_still_work(@listed, without, edit effort) { return @end_trial(square, :needed) }
  (none, :later_search(:prune(self), Search.new(without, budget)))
}

// Each listed solution still works, so any difference shows as a solution that isn't listed.
pub fn Pruning.after_search(self, current: Search, take finding: Finding) -> (Event?, Stage?) {
  proved require @is_trial(current)
  proved require if finding is :solution(moves, _) { is_shortest(current.board, moves) }
  proved require finding is not :no_more or are_the_shortest(current.board, current.found)

  square = @next_rock() else never
  match take finding {
    :solution(moves, rest) if @listed.has(moves) => (none, :later_search(:prune(self), rest))
    :solution(_, _) => @end_trial(square, :needed)
    :no_more => {
      proof no_rival_means_no_change(@listed, @listed[0], @original, current.board)
      @end_trial(square, :cleared)
    }
    :undecided(_) => @end_trial(square, :undecided)
  }
}

fn Pruning.end_trial(self, square: Size, outcome: Outcome) -> (Event?, Stage?) {
  proved require @next_rock() == square
  proved require is_outcome(outcome, @original, rocks.cleared(@so_far.board, square))

  (trial, next) = @settle(square, outcome)
  (:trial(trial), :between_searches(:prune(next)))
}

// Some solution is the shortest without the rock, and it's listed, so the length hasn't changed.
proof fn no_rival_means_no_change(
  listed: [List<Direction>],
  first: List<Direction>,
  board: Board,
  without: Board,
) {
  require listed.has(first), are_the_shortest(board, listed)
  require every moves in listed { is_solution(without, moves) }
  require every moves: List<Direction> {
    if is_shortest(without, moves) { listed.has(moves) }
  }

  claim have_the_same_shortest(board, without)

  routes.some_solution_is_shortest(without, first)
}

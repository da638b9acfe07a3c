// A rock matters if turning it into ice changes whether the level can be solved, or in how few
// moves.
import ./board { Board }
import ./jobs { Event, Job, has_reported }
import ./rules { are_equally_hard, has_no_solution_within }
import ./search { Finding, Search, Verdict }
import ./steps { Stage }

pub type Effect = matters | spare | undecided

// `verdict` is about the board without that rock.
pub data RockTest { column: Int, row: Int, effect: Effect, verdict: Verdict }

pub data Tally { matter: Int = 0, spare: Int = 0, undecided: Int = 0 }

pub fn Tally.plus(self, effect: Effect) -> Tally {
  match effect {
    :matters => Tally { ..self, matter: @matter + 1 }
    :spare => Tally { ..self, spare: @spare + 1 }
    :undecided => Tally { ..self, undecided: @undecided + 1 }
  }
}

pub spec fn is_tally_of(tally: Tally, tests: [RockTest]) -> Bool {
  tally.matter == tests.count(found => found.effect is :matters)
    and tally.spare == tests.count(found => found.effect is :spare)
    and tally.undecided == tests.count(found => found.effect is :undecided)
}

// There's one test for each rock before the square `end`, in order, and there are no others.
pub spec fn covers(tests: [RockTest], board: Board, end: Int) -> Bool {
  tests.map(found => found.row * board.width + found.column) == rock_squares(board, end)
}

pub spec fn rock_squares(board: Board, end: Int) -> [Int] {
  range_list(0, end).filter(square => board.tiles.get(square) == :rock)
}

// The square of the first rock that isn't before the square `from`.
pub fn first_from(board: Board, from: Size) -> Size? { from + try board.tiles[from..].find(:rock) }

pub proof fn skipping_misses_no_rock(board: Board, from: Int, to: Int) {
  require 0 <= from <= to <= board.tiles.size
  require every square in from..to { board.tiles[square] is not :rock }
  decreases to - from
  claim rock_squares(board, to) == rock_squares(board, from)

  if from < to { skipping_misses_no_rock(board, from, to - 1) }
}

pub spec fn is_true_of(found: RockTest, board: Board) -> Bool {
  square = found.row * board.width + found.column
  if not (0 <= found.column < board.width and 0 <= square < board.tiles.size) { return false }
  without = cleared(board, square)
  board.tiles[square] is :rock
    and search.is_true_of(found.verdict, without)
    and is_effect(found.effect, board, without)
}

pub spec fn cleared(board: Board, square: Int) -> Board {
  require 0 <= square < board.tiles.size

  Board { ..board, tiles: board.tiles.with_item_at(square, :ice) }
}

spec fn is_effect(effect: Effect, a: Board, b: Board) -> Bool {
  match effect {
    :matters => not are_equally_hard(a, b)
    :spare => are_equally_hard(a, b)
    :undecided => true
  }
}

pub fn without_rock(board: Board, square: Int) -> Board {
  var without = copy board
  without.tiles[square] = :ice
  without
}

// `base` is the verdict on the whole board, and `verdict` is the one without this rock.
fn judge(board: Board, base: Verdict, square: Int, take verdict: Verdict) -> RockTest {
  proved require board.tiles.get(square) == :rock
  proved require search.is_true_of(base, board), search.is_true_of(verdict, cleared(board, square))
  claim is_true_of(result, board)
  claim result.row * board.width + result.column == square and result.verdict == verdict
  claim if result.effect is :undecided { base is :undecided(_) or verdict is :undecided(_) }

  proof comparing_is_right(base, board, verdict, cleared(board, square))
  RockTest {
    column: square % board.width,
    row: square / board.width,
    effect: compare(base, verdict),
    verdict,
  }
}

// An undecided search still settles it, if it looked as deep as the other one's solution.
fn compare(a: Verdict, b: Verdict) -> Effect {
  claim if result is :undecided { a is :undecided(_) or b is :undecided(_) }

  match (a, b) {
    (:shortest(x), :shortest(y)) => if x.size == y.size { :spare } else { :matters }
    (:impossible, :impossible) => :spare
    (:shortest(_), :impossible) | (:impossible, :shortest(_)) => :matters
    (:shortest(moves), :undecided(depth)) | (:undecided(depth), :shortest(moves)) => {
      if moves.size <= depth { :matters } else { :undecided }
    }
    (:undecided(_), _) | (_, :undecided(_)) => :undecided
  }
}

proof fn comparing_is_right(a: Verdict, board_a: Board, b: Verdict, board_b: Board) {
  require search.is_true_of(a, board_a), search.is_true_of(b, board_b)
  claim is_effect(compare(a, b), board_a, board_b)

  prove if a is :shortest(moves) { not has_no_solution_within(board_a, moves.size) }
  prove if b is :shortest(moves) { not has_no_solution_within(board_b, moves.size) }
}

// `base` is the verdict on the whole board. The rocks before the square `from` have been tested.
pub type Survey {
  board: Frozen<Board>,
  base: Verdict,
  tally: Tally = Tally {},
  from: Size = 0,
  tests: ProofOnly<List<RockTest>>,
}
  claim search.is_true_of(@base, @board) and @from <= @board.tiles.size
  claim covers(@tests, @board, @from) and is_tally_of(@tally, @tests)

fn Survey.new(board: Board, take base: Verdict) -> Survey {
  proved require search.is_true_of(base, board)
  claim result.board.value == board and result.tests.is_empty()

  Survey { board: Frozen.of(board), base, tests: proof_only([]) }
}

fn Survey.next_rock(self) -> Size? { first_from(@board, @from) }

fn Survey.final_tally(self) -> Tally {
  proved require @next_rock() is none
  claim covers(@tests, @board, @board.tiles.size) and is_tally_of(result, @tests)

  proof skipping_misses_no_rock(@board, @from, @board.tiles.size)
  @tally
}

// Ends the test of the rock on `square`, given the verdict without it.
fn Survey.settle(self, square: Size, take verdict: Verdict) -> (RockTest, Survey) {
  proved require @next_rock() == square, search.is_true_of(verdict, cleared(@board, square))
  claim is_true_of(result.0, @board) and result.0.verdict == verdict
  claim result.1.board == @board and result.1.tests == @tests + [result.0]

  proof skipping_misses_no_rock(@board, @from, square)
  found = judge(@board, @base, square, verdict)
  tests: ProofOnly<List<RockTest>> = proof_only(@tests + [found])
  (found, Survey { ..self, tally: @tally.plus(found.effect), from: square + 1, tests })
}

// The survey's tests are what the job has reported, and any search is without the next rock.
pub spec fn Survey.can_be_at(self, running: Search?, job: Job, reported: [Event]) -> Bool {
  job.question is :rocks
    and @board.value == job.board
    and has_reported(reported, tests: @tests, listed: [], trials: [])
    and if running is some(current) {
      @next_rock() is some(square)
        and current.board == cleared(@board, square)
        and current.found.is_empty()
    }
}

pub fn after_first_search(job: Job, finding: Finding) -> (Event?, Stage?) {
  proved require search.is_true_of(finding.verdict(), job.board)

  base = finding.verdict()
  (:base(base), :between_searches(:rocks(Survey.new(job.board, base))))
}

// Each rock's search has the whole budget, so that one hard rock doesn't leave the rest undecided.
pub fn Survey.next_search(self, budget: Size) -> (Event?, Stage?) {
  square = @next_rock() else return (:done(:tally(@final_tally())), none)
  (none, :later_search(:rocks(self), Search.new(without_rock(@board, square), budget)))
}

pub fn Survey.after_search(self, finding: Finding) -> (Event?, Stage?) {
  proved require @next_rock() is some(rock)
    and search.is_true_of(finding.verdict(), cleared(@board, rock))

  (found, next) = @settle(@next_rock() else never, finding.verdict())
  (:rock(found), :between_searches(:rocks(next)))
}

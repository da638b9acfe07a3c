// Pruning clears, one at a time, the rocks that a level's shortest solutions don't need. Clearing
// one can free another, so it goes over them in passes.
import ./board { Board }
import ./skating { Direction }

pub type Outcome = cleared | needed | undecided

pub data Trial { column: Int, row: Int, outcome: Outcome }

// `cleared` counts the trials of every pass, and the other two count those of the latest.
pub data Pruned { board: Board, cleared: Int = 0, needed: Int = 0, undecided: Int = 0 }

// `listed` is all of the shortest solutions. This pass has tried the rocks before the square
// `from`.
pub type Pruning {
  pub readonly listed: List<List<Direction>>,
  pub readonly so_far: Pruned,
  from: Size = 0,
  has_pass_cleared: Bool = false,
}

pub fn Pruning.new(board: Board, take listed: List<List<Direction>>) -> Pruning {
  Pruning { listed, so_far: Pruned { board } }
}

// The square of this pass's next rock.
pub fn Pruning.next_rock(self) -> Size? { @from + try @so_far.board.tiles[@from..].find(:rock) }

// Returns none once a whole pass has cleared nothing.
pub fn Pruning.next_pass(self) -> Pruning? {
  if not @has_pass_cleared { return none }
  so_far = Pruned { ..@so_far, needed: 0, undecided: 0 }
  Pruning { ..self, so_far, from: 0, has_pass_cleared: false }
}

// Ends the trial of the rock on `square`.
pub fn Pruning.settle(self, square: Size, outcome: Outcome) -> (Trial, Pruning) {
  var so_far = @so_far
  match outcome {
    :cleared => {
      so_far.board.tiles[square] = :ice
      so_far.cleared += 1
    }
    :needed => so_far.needed += 1
    :undecided => so_far.undecided += 1
  }

  width = so_far.board.width
  has_pass_cleared = @has_pass_cleared or outcome is :cleared
  (
    Trial { column: square % width, row: square / width, outcome },
    Pruning { ..self, so_far, from: square + 1, has_pass_cleared },
  )
}

// Replays each of `listed`, and adds its slides to `effort`.
pub fn all_still_work(listed: [List<Direction>], board: Board, edit effort: Int) -> Bool {
  for moves in listed {
    effort += moves.size
    last = skating.play(board, moves) catch _ { return false }
    if last.skater != last.goal { return false }
  }

  true
}

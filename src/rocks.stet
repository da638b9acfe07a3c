// A rock matters if turning it into ice changes whether the level can be solved, or in how few
// moves.
import ./board { Board }
import ./search { Verdict }

pub type Effect = matters | spare | undecided

// `verdict` is about the board without that rock.
pub data RockTest { column: Int, row: Int, effect: Effect, verdict: Verdict }

pub data Tally { matter: Int = 0, spare: Int = 0, undecided: Int = 0 }

pub fn Tally.add(edit self, effect: Effect) {
  match effect {
    :matters => @matter += 1
    :spare => @spare += 1
    :undecided => @undecided += 1
  }
}

// `base` is the verdict on the board with all of its rocks.
pub fn test_rock(board: Board, base: Verdict, square: Int, budget: Size) -> RockTest {
  var without = copy board
  without.tiles[square] = :ice
  verdict = search.solve(without, budget)
  RockTest {
    column: square % board.width,
    row: square / board.width,
    effect: compare(base, verdict),
    verdict,
  }
}

// An undecided search still settles it, if it looked as deep as the other one's solution.
fn compare(a: Verdict, b: Verdict) -> Effect {
  match (a, b) {
    (:shortest(x), :shortest(y)) => if x.size == y.size { :spare } else { :matters }
    (:impossible, :impossible) => :spare
    (:shortest(_), :impossible) | (:impossible, :shortest(_)) => :matters
    (:shortest(moves), :undecided(depth)) | (:undecided(depth), :shortest(moves)) => {
      if moves.size <= depth { :matters } else { :undecided }
    }
    (:undecided(_), _) | (_, :undecided(_)) => :undecided
  }
}

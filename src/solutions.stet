// A list gives a level's first shortest solutions, and says whether it has any others.
import ./board { Board }
import ./rules
import ./skating { Direction }

pub const max_listed = 32

pub type Extent = all | more | undecided

pub data Summary { length: Int, count: Int, extent: Extent }

pub spec fn is_true_of(summary: Summary, listed: [List<Direction>], board: Board) -> Bool {
  1 <= summary.count <= 32
    and summary.count == listed.size
    and listed.all(moves => moves.size == summary.length)
    and match summary.extent {
      :all => rules.are_the_shortest(board, listed)
      :more => summary.count == 32
        and any moves: List<Direction> { rules.is_shortest(board, moves) and not listed.has(moves) }
      :undecided => true
    }
}

pub fn summarize(listed: [List<Direction>], extent: Extent) -> Summary {
  require not listed.is_empty()

  Summary { length: listed[0].size, count: listed.size, extent }
}

// A list gives a level's first shortest solutions, and says whether it has any others.
import ./board { Board }
import ./jobs { Event }
import ./rules
import ./search { Finding }
import ./skating { Direction }
import ./steps { Stage }

const max_listed = 32

pub type Extent = all | more | undecided

pub data Summary { length: Int, count: Int, extent: Extent }

pub spec fn is_true_of(summary: Summary, listed: [List<Direction>], board: Board) -> Bool {
  1 <= summary.count <= 32
    and summary.count == listed.size
    and listed.all(moves => moves.size == summary.length)
    and match summary.extent {
      :all => rules.are_the_shortest(board, listed)
      :more => summary.count == 32
        and any moves: List<Direction> { rules.is_shortest(board, moves) and not listed.has(moves) }
      :undecided => true
    }
}

fn summarize(listed: [List<Direction>], extent: Extent) -> Summary {
  require not listed.is_empty()

  Summary { length: listed[0].size, count: listed.size, extent }
}

// A list is one search, which goes on from each solution that it finds.
pub fn after_search(listed: [List<Direction>], finding: Finding) -> (Event?, Stage?) {
  extent: Extent = match finding {
    :solution(moves, rest) => {
      if listed.size < max_listed { return (:solution(moves), :first_search(rest)) }
      :more
    }
    _ if listed.is_empty() => return (:done(:verdict(finding.verdict())), none)
    :no_more => :all
    :undecided(_) => :undecided
  }

  (:done(:listed(summarize(listed, extent))), none)
}

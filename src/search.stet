// Finds the shortest solutions by iterative deepening (IDA*). Each round tries every route of up to
// some length, so a search holds just one route in memory, and can say how deep it has looked.
// While it goes on, it sharpens the estimates that tell it which routes to skip.
import ./board { Board }
import ./estimates {
  Estimates, are_lower_bounds, effort_to_estimate, estimate, hold_after_move, is_at_most,
  never_overestimate,
}
import ./routes { is_direct_route }
import ./rules
import ./skating { Direction, Footprint }

pub type Verdict =
  | shortest(List<Direction>)
  | impossible
  | undecided(depth: Int)  // The budget ran out. No solution has `depth` moves or fewer.

pub spec fn is_true_of(verdict: Verdict, board: Board) -> Bool {
  match verdict {
    :shortest(moves) => {
      rules.is_solution(board, moves)
        and rules.has_no_solution_within(board, moves.size - 1)
        and rules.wins_every_tie(board, moves)
    }
    :impossible => rules.has_no_solution(board)
    :undecided(depth) => rules.has_no_solution_within(board, depth)
  }
}

// `budget` is the number of slides that the search may still try, of those that it was `granted`.
pub type Search {
  pub readonly board: Board,
  estimates: Frozen<Estimates>,
  patience: Size?,  // The slides to try before it sharpens the estimates, if it still can.
  least_moves: Size,
  pub readonly granted: ProofOnly<Size>,
  budget: Size,
  bookmarks: List<Bookmark> = [],                  // Where this round paused, if it has begun.
  pub readonly found: List<List<Direction>> = [],  // In the order U, D, L, R.
}
  claim @budget <= @granted
  claim are_lower_bounds(@estimates, @board)
  // Each sharpening tracks one more square, and has to be earned by slides out of the budget.
  claim 4 * @board.tiles.size * @estimates.tracked.size <= @granted - @budget
  claim if @patience is some(slides) {
    4 * @board.tiles.size * (@estimates.tracked.size + 1) <= @granted - @budget + slides
  }
  claim rules.has_no_solution_within(@board, @least_moves - 1)
  claim are_honest(@bookmarks, @board, List.filled(@board.tiles.size, false), @least_moves)
  // The solutions that this round has passed are just those that it has found.
  claim every moves in @found {
    rules.is_solution(@board, moves) and moves.size == @least_moves
  }
  claim every moves: List<Direction> {
    if rules.is_solution(@board, moves) and moves.size == @least_moves {
      is_behind(moves, @bookmarks) == @found.has(moves)
    }
  }

pub fn Search.new(board: Board, budget: Size) -> Search {
  claim result.board == board and result.granted == budget and result.budget == budget
  claim result.found.is_empty()

  estimates = Frozen.of(estimate(board))
  patience = slides_per_sharpening(board)
  Search { board, estimates, patience, least_moves: 0, granted: proof_only(budget), budget }
}

// These take about as long as estimating does, so a quick search never waits for sharper estimates,
// and the budget limits the time that's spent on them.
fn slides_per_sharpening(board: Board) -> Size { effort_to_estimate(board) }

// No solution has this many moves or fewer.
pub fn Search.depth(self) -> Int {
  claim rules.has_no_solution_within(@board, result)

  @least_moves - 1
}

pub type Progress = paused(Search) | deeper(Search) | ended(Finding)

pub type Finding =
  | solution(List<Direction>, rest: Search)  // `rest` looks for the next, on the same budget.
  | no_more                                  // Every shortest solution has been found.
  | undecided(depth: Int)                    // The budget ran out.

// What a search's first finding says of its board.
pub fn Finding.verdict(self) -> Verdict {
  match self {
    :solution(moves, _) => :shortest(moves)
    :no_more => :impossible
    :undecided(depth) => :undecided(depth)
  }
}

// Searches to the next solution or the end of the round, or pauses after `max_slides` so that
// others can have a turn. It also pauses once it has sharpened its estimates. It adds its work to
// `effort`, in slides.
pub fn Search.advance(self, max_slides: Size, edit effort: Int) -> Progress {
  claim if result is :ended(finding) and @found.is_empty() { is_true_of(finding.verdict(), @board) }
  claim if result is :ended(:solution(moves, next)) {
    rules.is_next_shortest(@board, @found, moves)
      and next.found == @found + [moves]
      and next.board == @board
      and next.granted == @granted
  }

  claim if result is :ended(:no_more) { rules.are_the_shortest(@board, @found) }
  claim if result is :ended(:undecided(_)) { @budget <= max_slides }
  claim if result is :paused(next) {
    next.board == @board and next.budget == @budget - min(max_slides, @patience else max_slides)
  }

  claim if result is :deeper(next) { next.board == @board and next.least_moves > @least_moves }
  claim if result is :paused(next) | :deeper(next) {
    next.granted == @granted and next.found == @found
  }

  claim if result is :deeper(_) { @found.is_empty() }

  // Each slide comes out of the budget, and a search gives up only when that's all spent.
  claim match result {
    :paused(next) | :deeper(next) | :ended(:solution(_, next)) =>
      has_paid(@budget - next.budget, @bookmarks)
    :ended(:undecided(_)) => has_paid(@budget, @bookmarks)
    :ended(:no_more) => has_tried_at_most(@budget, @bookmarks)
  }

  claim if succeeds { has_tried_at_most(max_slides, @bookmarks) }
  claim if succeeds {
    has_paid(effort - old effort, @bookmarks)
      or any Estimates.effort(_) returned more { has_paid(effort - old effort - more, @bookmarks) }
  }

  // It estimates at most once, and only when it has tried the slides that earn that.
  claim estimate.calls.size <= 1
  claim if estimate called {
    result is :paused(next) and next.estimates.tracked.size == @estimates.tracked.size + 1
  }

  var visited = List.filled(@board.tiles.size, false), fuel: Size = min(@budget, max_slides)
  if @patience is some(slides) { fuel = min(fuel, slides) }
  prove every moves: List<Direction> {
    if rules.is_shortest(@board, moves) { is_direct_route(@board, visited, moves) }
  } by {
    routes.shortest_solution_is_direct(@board, visited, moves)
  }

  prove every moves: List<Direction> {
    if rules.is_solution(@board, moves) {
      any best: List<Direction> { rules.is_shortest(@board, best) and best.size <= moves.size }
    }
  } by {
    routes.some_solution_is_shortest(@board, moves)
  }

  reserve = @budget - fuel
  var board = copy @board, footprints = List<Footprint>()
  probed = probe(
    edit board,
    @least_moves,
    @bookmarks,
    @estimates,
    edit visited,
    edit footprints,
    edit fuel,
  )
  spent = @budget - reserve - fuel
  effort += spent
  patience: Size? = @patience.map(slides => slides - spent)
  match take probed {
    :found(moves, bookmarks) => {
      proof routes.direct_route_solves(@board, visited, moves)
      prove every rival: List<Direction> {
        if not is_behind(rival, bookmarks) { not rules.comes_before(rival, moves) }
      } by {
        routes_are_passed_in_order(moves, rival, bookmarks)
      }

      rest = Search { ..self, patience, budget: reserve + fuel, bookmarks, found: @found + [moves] }
      :ended(:solution(moves, rest))
    }
    :needs(some(least_moves)) if @found.is_empty() => {
      :deeper(Search { ..self, patience, least_moves, budget: reserve + fuel, bookmarks: [] })
    }
    :needs(_) => :ended(:no_more)
    :paused(_) if reserve == 0 => :ended(:undecided(@depth()))
    :paused(bookmarks) => {
      next = Search { ..self, patience, budget: reserve, bookmarks }
      :paused(if patience == 0 { next.sharpened(edit effort) } else { next })
    }
  }
}

// The bookmarks don't depend on the estimates, so the round goes on from where it is.
fn Search.sharpened(self, edit effort: Int) -> Search {
  proved require @patience == 0

  sharper = @estimates.sharpened(@board) else return Search { ..self, patience: none }
  effort += sharper.effort()
  Search { ..self, estimates: Frozen.of(sharper), patience: slides_per_sharpening(@board) }
}

// `slide` has been called `count` times, apart from any slides that led back to the bookmarks.
spec fn has_paid(count: Int, bookmarks: [Bookmark]) -> Bool {
  count <= skating.slide.calls.size and has_tried_at_most(count, bookmarks)
}

spec fn has_tried_at_most(count: Int, bookmarks: [Bookmark]) -> Bool {
  skating.slide.calls.size <= count + max(bookmarks.size - 1, 0)
}

type ProbeResult =
  | found(List<Direction>, List<Bookmark>)
  // Any other route from here takes at least this many moves. With none, there's no other route.
  | needs(Size?)
  | paused(List<Bookmark>)

// How far a probe had got at one square of its route: the number of directions that it had
// finished with, and what those need. A list of them has the deepest first. One on the goal means
// that the route to it has been found already.
data Bookmark { tried: Int, least: Size? } where 0 <= tried < 4

// Looks for the next route of at most `moves_left` moves that never rests on a square twice, or on
// one that's `visited`. Coming back would only put the skater on worse ice. It plays on one
// board and undoes each move, since a copy for each move of a long route would take megabytes.
// allow(deep-input): each level marks another square, and a board has at most 4,096.
fn probe(
  edit board: Board,
  moves_left: Int,
  bookmarks: [Bookmark],
  estimates: Estimates,
  edit visited: [Bool],
  edit footprints: List<Footprint>,
  edit fuel: Size,
) -> ProbeResult {
  proved require are_lower_bounds(estimates, board), visited.size == board.tiles.size
  proved require are_honest(bookmarks, board, visited, moves_left)
  decreases moves_left
  claim board == old board and visited == old visited and footprints == old footprints
  claim fuel <= old fuel and has_paid(old fuel - fuel, bookmarks)
  claim if result is :found(_, marks) | :paused(marks) {
    are_honest(marks, board, visited, moves_left)
  }

  // The bookmarks move past the route that it finds, and past no other.
  claim if result is :found(moves, marks) {
    is_in_reach(moves, board, visited, moves_left)
      and not is_behind(moves, bookmarks)
      and is_behind(moves, marks)
      and every route: List<Direction> {
        if is_in_reach(route, board, visited, moves_left) and route != moves {
          is_behind(route, marks) == is_behind(route, bookmarks)
        }
      }
  }

  claim if result is :paused(marks) {
    fuel == 0 and every route: List<Direction> {
      if is_in_reach(route, board, visited, moves_left) {
        is_behind(route, marks) == is_behind(route, bookmarks)
      }
    }
  }

  claim if result is :needs(least) {
    not is_at_most(least, moves_left) and every route: List<Direction> {
      if is_direct_route(board, visited, route) {
        if route.size <= moves_left {
          is_behind(route, bookmarks)
        } else {
          is_at_most(least, route.size)
        }
      }
    }
  }

  prove every route: List<Direction> {
    if is_direct_route(board, visited, route) { estimates.allow(board, route.size) }
  } by {
    routes.direct_route_solves(board, visited, route)
    never_overestimate(estimates, board, route.size)
  }

  if visited[board.skater] { return :needs(none) }
  fewest = estimates.moves_left(board) else return :needs(none)
  if fewest > moves_left { return :needs(fewest) }
  if board.skater == board.goal {
    if not bookmarks.is_empty() { return :needs(none) }
    return :found([], [Bookmark { tried: 0, least: none }])
  }

  visited[board.skater] = true
  spec marked = visited
  steps_so_far = footprints.size
  resume = bookmarks.last() else Bookmark { tried: 0, least: none }
  var least = resume.least
  var inner = bookmarks[..max(bookmarks.size - 1, 0)]
  var ending: ProbeResult? = none
  for tried in resume.tried..4 {
    invariant board == old board and footprints == old footprints
    invariant visited == marked and ending is none

    // Fuel is only spent on slides, and the only free slides are those that lead to a bookmark.
    invariant old fuel - fuel <= skating.slide.calls.size
    invariant skating.slide.calls.size + inner.size <= old fuel - fuel + max(bookmarks.size - 1, 0)

    // Directions are tried in order, so the first route that's found wins any tie.
    invariant has_ruled_out(tried, least, board, old visited, moves_left)
    invariant every route: List<Direction> {
      if is_in_reach(route, board, old visited, moves_left) and rules.rank(route[0]) < tried {
        is_behind(route, bookmarks)
      }
    }

    invariant inner
      == if tried == resume.tried { bookmarks[..max(bookmarks.size - 1, 0)] } else { [] }

    // A slide that leads back to a bookmark was paid for before the pause.
    if inner.is_empty() and fuel == 0 {
      ending = :paused([Bookmark { tried, least }])
      break
    }

    if inner.is_empty() { fuel -= 1 }
    deeper = replace(edit inner, [])
    direction = Direction.all[tried]
    proof hold_after_move(estimates, board, direction)
    skating.slide(edit board, direction, edit footprints) catch _ { continue }
    probed =
      probe(edit board, moves_left - 1, deeper, estimates, edit visited, edit footprints, edit fuel)
    skating.undo(edit board, edit footprints, steps_so_far)
    match take probed {
      :found(rest, marks) =>
        ending = :found([direction] + rest, marks + [Bookmark { tried, least }])
      :paused(marks) => ending = :paused(marks + [Bookmark { tried, least }])
      :needs(some(rest)) => least = min(rest + 1, least else rest + 1)
      :needs(none) => {}
    }

    if ending is not none { break }
  }

  visited[board.skater] = false
  ending else :needs(least)
}

spec fn is_in_reach(route: [Direction], board: Board, visited: [Bool], moves_left: Int) -> Bool {
  is_direct_route(board, visited, route) and route.size <= moves_left
}

// A probe that resumes at these bookmarks skips this route.
spec fn is_behind(route: [Direction], bookmarks: [Bookmark]) -> Bool {
  decreases bookmarks.size

  mark = bookmarks.last() else return false
  first = route.first() else return true
  rules.rank(first) < mark.tried
    or (rules.rank(first) == mark.tried and is_behind(route[1..], bookmarks[..bookmarks.size - 1]))
}

proof fn routes_are_passed_in_order(a: [Direction], b: [Direction], bookmarks: [Bookmark]) {
  decreases bookmarks.size
  claim if is_behind(a, bookmarks) and not is_behind(b, bookmarks) { not rules.comes_before(b, a) }

  if a.size > 0 and b.size > 0 and bookmarks.size > 0 {
    routes_are_passed_in_order(a[1..], b[1..], bookmarks[..bookmarks.size - 1])
  }
}

// `least` is more than `moves_left`. Each direct route that's out of reach, and begins in one of
// the first `tried` directions, takes at least that many moves.
spec fn has_ruled_out(
  tried: Int,
  least: Size?,
  board: Board,
  visited: [Bool],
  moves_left: Int,
) -> Bool {
  not is_at_most(least, moves_left) and every route: List<Direction> {
    if is_direct_route(board, visited, route)
        and route.size > max(moves_left, 0)
        and rules.rank(route[0]) < tried {
      is_at_most(least, route.size)
    }
  }
}

// Each bookmark knows what the longer routes that it has passed need.
spec fn are_honest(bookmarks: [Bookmark], board: Board, visited: [Bool], moves_left: Int) -> Bool {
  decreases bookmarks.size

  mark = bookmarks.last() else return true
  if visited.size != board.tiles.size { return false }
  marked = visited.with_item_at(board.skater, true)
  has_ruled_out(mark.tried, mark.least, board, visited, moves_left)
    and if rules.moved(board, Direction.all[mark.tried]) is some(next) {
      are_honest(bookmarks[..bookmarks.size - 1], next, marked, moves_left - 1)
    } else {
      true
    }
}

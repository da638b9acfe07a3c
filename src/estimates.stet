// The number of moves to the goal if the ice wore no further, except on a few tracked squares.
// Wear only takes moves away, so a real game needs at least as many, and can't be won if there's no
// estimate. Tracking every square would be exact, and far too slow. But a level that's lost to wear
// is nearly always lost on a handful of them.
import ./board { Board }
import ./rules { is_solvable_within, moved }
import ./skating { Direction }
import ./wear { placed }

// These two bound the time and the memory that estimates take.
const max_tracked = 16
const max_ways = 16

// Estimating takes about as long as this many slides for each way that it keeps, or for each square
// that has none.
const slides_per_way = 4

// For each tracked square, how often some moves enter it, or how often they may.
type Entries = [u8; max_tracked]
const no_entries: Entries = [0; max_tracked]

// A way from a square to the goal.
data Way { moves: Size, entries: Entries }

// A square has several ways if the longer ones are easier on the tracked ice.
pub type Estimates {
  pub readonly tracked: List<Int>,
  ways: List<List<Way>>,
  board: ProofOnly<Board>,
  origins: ProofOnly<List<List<Origin>>>,
}
  claim @tracked.size <= 16 and @ways.size == @board.tiles.size
  claim are_all_listed(@origins, @board, @tracked)
  claim has_way(@ways, @board.goal, Way { moves: 0, entries: no_entries })
  claim every stop in 0..@ways.size {
    every rest in @ways[stop] {
      every origin in @origins[stop] { allows_move(@ways, origin, rest, @board, @tracked) }
    }
  }

// A breadth-first search backward from the goal.
pub fn estimate(board: Board, take tracked: List<Int> = []) -> Estimates {
  require tracked.size <= max_tracked
  claim are_lower_bounds(result, board) and result.tracked == old tracked

  origins = origins_of(board, tracked)
  room = room_on(board, tracked)
  var ways = List.filled(board.tiles.size, List<Way>()), queue = Deque<(Int, Way)>()
  offer(edit ways, edit queue, board.goal, Way { moves: 0, entries: no_entries })
  while queue.pop_front() is some((stop, rest)) {
    invariant every square in 0..ways.size {
      every way in ways[square] {
        queue.items().has((square, way))
          or every origin in origins[square] { allows_move(ways, origin, way, board, tracked) }
      }
    }

    spec before = ways
    spec waiting = queue.items()
    for done, origin in origins[stop] {
      invariant has_only_added(before, waiting, ways, queue.items())
      invariant every earlier in origins[stop][..done] {
        allows_move(ways, earlier, rest, board, tracked)
      }

      way = Way { moves: rest.moves + 1, entries: sum(rest.entries, origin.entries) }
      if fits(way.entries, room) { offer(edit ways, edit queue, origin.square, way) }
    }
  }

  Estimates { tracked, ways, board: proof_only(board), origins: proof_only(origins) }
}

// Adds and queues a way, unless the square has one that's as good. The last that it has room for
// ignores the wear, so that it's as good as any that come later.
fn offer(edit ways: [List<Way>], edit queue: Deque<(Int, Way)>, square: Int, way: Way) {
  claim has_way(ways, square, way)
  claim has_only_added(old ways, (old queue).items(), ways, queue.items())

  if ways[square].any(known => known.moves <= way.moves and fits(known.entries, way.entries)) {
    return
  }

  kept = if ways[square].size + 1 < max_ways { way } else { Way { ..way, entries: no_entries } }
  ways[square].push(kept)
  queue.push_back((square, kept))
}

// Nothing has been lost, and each new way is queued.
spec fn has_only_added(
  before: [List<Way>],
  waiting: [(Int, Way)],
  after: [List<Way>],
  queued: [(Int, Way)],
) -> Bool {
  after.size == before.size
    and every item in waiting { queued.has(item) }
    and every square in 0..after.size {
      every way in before[square] { after[square].has(way) }
        and every way in after[square] { before[square].has(way) or queued.has((square, way)) }
    }
}

// Where a move begins, and what it enters.
data Origin { square: Int, entries: Entries }

// For each square, the moves that end there, from the squares that the skater can get to.
fn origins_of(board: Board, tracked: [Int]) -> List<List<Origin>> {
  claim are_all_listed(result, board, tracked)

  var origins = List.filled(board.tiles.size, List<Origin>()), lane = List<Int>()
  var unexplored: List<Int> = [board.skater]
  while unexplored.pop() is some(square) {
    invariant every other in 0..origins.size {
      every way: Direction {
        if is_reached(origins, board, other) and not unexplored.has(other) {
          is_listed(origins, board, tracked, other, way)
        }
      }
    }

    for done, direction in Direction.all {
      invariant every other in 0..origins.size {
        every way: Direction {
          if is_reached(origins, board, other)
              and not unexplored.has(other)
              and (other != square or rules.rank(way) < done) {
            is_listed(origins, board, tracked, other, way)
          }
        }
      }

      stop = skating.stop_from(board, square, direction, edit lane) else continue
      if origins[stop].is_empty() and stop != board.skater { unexplored.push(stop) }
      origins[stop].push(Origin { square, entries: entries_in(lane, tracked) })
    }
  }

  origins
}

fn entries_in(squares: [Int], tracked: [Int]) -> Entries {
  claim every at in 0..max_tracked { result[at] == entered_at(squares, tracked, at) }

  var entries = no_entries
  for at, square in tracked { entries[at] = u8(squares.count(each => each == square)) }
  entries
}

fn room_on(board: Board, tracked: [Int]) -> Entries {
  claim every at in 0..max_tracked { result[at] == room_at(board, tracked, at) }

  var room = no_entries
  for at, square in tracked { room[at] = skating.entries_left(board, square) }
  room
}

fn sum(a: Entries, b: Entries) -> Entries {
  claim every at in 0..max_tracked { result[at] == Int(a[at]) + b[at] }

  var total = no_entries
  for at in 0..max_tracked { total[at] = a[at] + b[at] }
  total
}

fn fits(entries: Entries, room: Entries) -> Bool {
  claim result == is_within(entries, room)

  for at in 0..max_tracked {
    if entries[at] > room[at] { return false }
  }

  true
}

// The estimate for a position of the board that these were made for.
pub fn Estimates.moves_left(self, position: Board) -> Size? {
  claim every count: Int {
    if @allow(position, count) { is_at_most(result, count) }
  }

  @fewest_moves(position.skater, no_entries, room_on(position, @tracked))
}

// For a skater who has `used` some of the room by the time that they're on `square`.
fn Estimates.fewest_moves(self, square: Int, used: Entries, room: Entries) -> Size? {
  claim every way in @ways[square] {
    is_at_most(result, way.moves)
      or any at in 0..max_tracked { Int(used[at]) + way.entries[at] > room[at] }
  }

  var fewest: Size? = none
  for way in @ways[square] {
    if fewest is some(moves) and moves <= way.moves { continue }
    if fits(sum(used, way.entries), room) { fewest = way.moves }
  }

  fewest
}

// Estimates that also track a square which these are wrong about. There are none if that isn't
// found, or no more can be tracked.
pub fn Estimates.sharpened(self, board: Board) -> Estimates? {
  claim if result is some(sharper) {
    are_lower_bounds(sharper, board) and sharper.tracked.size == @tracked.size + 1
  }

  if @tracked.size == max_tracked { return none }
  estimate(board, @tracked + [try @weak_square(board)])
}

// Follows the first route that these take for a shortest one, and returns the last square on it
// that wouldn't hold. The last is the best to track, since most routes share their ends.
fn Estimates.weak_square(self, board: Board) -> Int? {
  room = room_on(board, @tracked)
  var at = board.skater, used = no_entries, weak: Int? = none
  var entries = List.filled(board.tiles.size, 0), lane = List<Int>()
  for left in reverse 0..(try @moves_left(board)) {
    for direction in Direction.all {
      stop = skating.stop_from(board, at, direction, edit lane) else continue
      used_then = sum(used, entries_in(lane, @tracked))
      if @fewest_moves(stop, used_then, room) != left { continue }
      for square in lane {
        entries[square] += 1
        if entries[square] > skating.entries_left(board, square) { weak = square }
      }

      (at, used) = (stop, used_then)
      break
    }
  }

  weak
}

// About how many slides take as long as making these did.
pub fn Estimates.effort(self) -> Int { slides_per_way * @ways.sum(ways => max(ways.size, 1)) }

// The same for a board's first estimates. They track nothing, so a square has one way at most.
pub fn effort_to_estimate(board: Board) -> Size { slides_per_way * board.tiles.size }

pub spec fn is_at_most(estimate: Size?, move_count: Int) -> Bool {
  estimate is some(least) and least <= move_count
}

// How many more times the skater may enter the tracked square number `at`.
spec fn room_at(board: Board, tracked: [Int], at: Int) -> Int {
  square = tracked.get(at) else return 0
  if 0 <= square < board.tiles.size { wear.entries_left(board, square) } else { 0 }
}

spec fn entered_at(squares: [Int], tracked: [Int], at: Int) -> Int {
  square = tracked.get(at) else return 0
  squares.count_of(square)
}

spec fn is_within(entries: Entries, room: Entries) -> Bool {
  every at in 0..max_tracked { entries[at] <= room[at] }
}

spec fn is_reached(origins: [List<Origin>], board: Board, square: Int) -> Bool {
  0 <= square < origins.size and (square == board.skater or origins[square].size > 0)
}

spec fn is_listed(
  origins: [List<Origin>],
  board: Board,
  tracked: [Int],
  square: Int,
  direction: Direction,
) -> Bool {
  if not 0 <= square < board.tiles.size { return true }
  after = moved(placed(board, square), direction) else return true
  lane = wear.lane(placed(board, square), direction)
  after.skater < origins.size and any origin in origins[after.skater] {
    origin.square == square
      and every at in 0..max_tracked { origin.entries[at] == entered_at(lane, tracked, at) }
  }
}

spec fn are_all_listed(origins: [List<Origin>], board: Board, tracked: [Int]) -> Bool {
  origins.size == board.tiles.size and every square in 0..origins.size {
    every direction: Direction {
      if is_reached(origins, board, square) {
        is_listed(origins, board, tracked, square, direction)
      }
    }
  }
}

// If there's room for a move and then the way `rest`, the move's origin has a way that's as good.
spec fn allows_move(
  ways: [List<Way>],
  origin: Origin,
  rest: Way,
  board: Board,
  tracked: [Int],
) -> Bool {
  is_too_hard = any at in 0..max_tracked {
    Int(rest.entries[at]) + origin.entries[at] > room_at(board, tracked, at)
  }

  is_too_hard
    or (0 <= origin.square < ways.size and any known in ways[origin.square] {
      known.moves <= rest.moves + 1 and every at in 0..max_tracked {
        known.entries[at] <= Int(rest.entries[at]) + origin.entries[at]
      }
    })
}

spec fn has_way(ways: [List<Way>], square: Int, way: Way) -> Bool {
  0 <= square < ways.size and any known in ways[square] {
    known.moves <= way.moves and is_within(known.entries, way.entries)
  }
}

// The position has a way of at most `move_count` moves, and room for it.
pub spec fn Estimates.allow(self, position: Board, move_count: Int) -> Bool {
  position.skater < @ways.size and any way in @ways[position.skater] {
    way.moves <= move_count
      and every at in 0..max_tracked { way.entries[at] <= room_at(position, @tracked, at) }
  }
}

// The position may have come from the board that the estimates were made for.
pub spec fn are_lower_bounds(estimates: Estimates, position: Board) -> Bool {
  wear.is_worn_from(position, estimates.board)
    and is_reached(estimates.origins, estimates.board, position.skater)
    and every at in 0..max_tracked {
      room_at(position, estimates.tracked, at) <= room_at(estimates.board, estimates.tracked, at)
    }
}

// The estimates for a board stay good as its ice wears.
pub proof fn hold_after_move(estimates: Estimates, board: Board, direction: Direction) {
  require are_lower_bounds(estimates, board)
  claim if moved(board, direction) is some(next) { are_lower_bounds(estimates, next) }

  wear.gliding_wears_the_ice(board, direction)
  move_is_listed(estimates, board, direction)
}

// Each legal move has an origin, which says how much of the room it uses.
proof fn move_is_listed(estimates: Estimates, board: Board, direction: Direction) {
  require are_lower_bounds(estimates, board)
  claim if moved(board, direction) is some(next) {
    next.skater < estimates.origins.size and any origin in estimates.origins[next.skater] {
      origin.square == board.skater and every at in 0..max_tracked {
        origin.entries[at] + room_at(next, estimates.tracked, at)
          == room_at(board, estimates.tracked, at)
      }
    }
  }

  spec fresh = placed(estimates.board, board.skater)
  wear.fresher_ice_glides_alike(board, fresh, direction)
  prove is_listed(estimates.origins, estimates.board, estimates.tracked, board.skater, direction)
  if moved(board, direction) is some(after) {
    prove every at in 0..max_tracked {
      entered_at(wear.lane(fresh, direction), estimates.tracked, at)
          + room_at(after, estimates.tracked, at)
        == room_at(board, estimates.tracked, at)
    } by {
      wear.gliding_wears_the_ice(board, direction)
      if estimates.tracked.get(at) is some(square) and 0 <= square < board.tiles.size {
        wear.lane_is_paid_for(board, fresh, direction, square)
      }
    }
  }
}

pub proof fn never_overestimate(estimates: Estimates, board: Board, move_count: Int) {
  require are_lower_bounds(estimates, board)
  decreases move_count
  claim if is_solvable_within(board, move_count) { estimates.allow(board, move_count) }

  prove every direction: Direction {
    if move_count > 0
        and moved(board, direction) is some(next)
        and is_solvable_within(next, move_count - 1) {
      estimates.allow(board, move_count)
    }
  } by {
    // The next position has a way that's short enough, and the move extends it to this one.
    hold_after_move(estimates, board, direction)
    move_is_listed(estimates, board, direction)
    if moved(board, direction) is some(after) {
      never_overestimate(estimates, after, move_count - 1)
    }
  }
}

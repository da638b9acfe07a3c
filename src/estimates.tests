import ./model { Place, Sketch }
import ./samples { pond, thin_pond }

fn estimate_for(drawing: Str, tracked: List<Int> = []) -> Size? {
  board = Board.parse(drawing)
  estimate(board, tracked).moves_left(board)
}

test "an estimate counts moves, and a square that can't reach the goal has none" {
  board = Board.parse("S../..G")
  expect [0, 2, 3, 5].map(square => estimate(board).moves_left(Board { ..board, skater: square }))
    == [2, 1, 1, 0]
  expect estimate_for(each("SG.", "S~.G")) is none
  expect estimate_for(".~SG") == 1
}

test "an estimate ignores wear that's still to come, except on the tracked squares" {
  expect estimate_for(thin_pond) == 4
  expect estimate_for(thin_pond, [5, 7, 8]) == 4
  expect estimate_for(thin_pond, [4]) is none
}

test "sharper estimates track a square that gives way, until the first route holds" {
  board = Board.parse(thin_pond)
  expect estimate(board).sharpened(board)?.tracked == [4]
  expect estimate(board, [4]).sharpened(board) is none

  sound = Board.parse(pond)
  expect estimate(sound).sharpened(sound) is none
}

type Tracked = List<Place> where it.size <= 16

test "whichever squares are tracked, no position's estimate is more than the model's count" (
  sketch: Sketch,
  places: Tracked,
  moves: [Direction; 3],
) {
  var position = Board.parse(sketch.drawing()), game = model.start(sketch.drawing())
  estimates = estimate(position, places.map(place => place % position.tiles.size))
  for direction in moves {
    if game.fewest_moves() is some(fewest) {
      expect estimates.moves_left(position) is some(least) and least <= fewest
    }

    game = game.after(direction.letter) else continue
    position = skating.play(position, [direction])
  }
}

test "on a small board, estimates that can't be sharpened are exact" (sketch: Sketch) {
  drawing = each(sketch.drawing(), model.redrawn("#S#./G.../#...", sketch.start % 3 + 1, 1, ","))
  board = Board.parse(drawing)
  var estimates = estimate(board)
  while estimates.sharpened(board) is some(sharper) { estimates = sharper }
  expect estimates.moves_left(board) == model.start(drawing).fewest_moves()
}

test "estimates track at most 16 squares" {
  board = Board.parse(samples.trap)
  var estimates = estimate(board)
  while estimates.sharpened(board) is some(sharper) { estimates = sharper }
  expect estimates.tracked.size == 16
}

test "a square keeps at most 16 ways, and still has an estimate for those that it doesn't keep" {
  // Each of the 256 ways up the ladder enters one of the two tracked squares on each rung.
  board = Board.parse(samples.ladder(8))
  tracked = List.filled_by(16, at => at / 2 * 5 + 1 + at % 2 * 3 * board.width)
  estimates = estimate(board, tracked)
  expect estimates.ways.map(ways => ways.size).max() == 16

  var position = copy board
  side = each(0, 1)
  for rung in 0..8 { position.tiles[tracked[2 * rung + side]] = :water }
  expect estimates.moves_left(position) == 32
}

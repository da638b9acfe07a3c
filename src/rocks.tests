import ./model { Sketch }

test "a search that's undecided shows that a rock matters only if it looked deep enough" {
  two_moves = Verdict.shortest([:up, :left])
  expect compare(two_moves, :undecided(2)) == :matters
  expect compare(:undecided(2), two_moves) == :matters
  expect compare(two_moves, :undecided(1)) == :undecided
  expect compare(:undecided(1), two_moves) == :undecided
  expect compare(:impossible, :undecided(9)) == :undecided
  expect compare(:undecided(9), each(Verdict.impossible, :undecided(9))) == :undecided
}

test "each rock's effect agrees with the model" (sketch: Sketch, small_budget: u8) {
  drawing = sketch.drawing()
  board = Board.parse(drawing)
  fewest = model.start(drawing).fewest_moves()
  for square, tile in board.tiles {
    if tile is not :rock { continue }
    found = test_rock(board, search.solve(board, 1_000_000), square, 1_000_000)
    at = found.row * (sketch.width + 1) + found.column
    expect drawing[at] == '#'
    without = model.start("{drawing[..at]}.{drawing[at + 1..]}").fewest_moves()
    expect found.effect == if without == fewest { Effect.spare } else { :matters }

    hurried = test_rock(board, search.solve(board, small_budget), square, small_budget)
    expect hurried.effect is :undecided or hurried.effect == found.effect
  }
}

test "an estimate counts moves, and a square that can't reach the goal has none" {
  expect estimate(Board.parse("S../..G")) == [2, 2, 1, 1, 1, 0]
  expect estimate(Board.parse("SG.")) == [none, 0, none]
  expect estimate(Board.parse("S~.G")) == [none, 1, 1, 0]
}

test "an estimate ignores wear that's still to come" {
  // The only way is down, right, up and left, which crosses the cracked square twice.
  expect estimate(Board.parse("#S#/G,./#.."))[1] == 4
}

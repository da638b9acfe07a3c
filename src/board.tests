test "a drawing lists the rows from the top" {
  board = Board.parse(".S#/~,G")
  expect board
    == Board { width: 3, tiles: [:ice, :ice, :rock, :water, :cracked, :ice], skater: 1, goal: 5 }
  expect board.drawing() == ".S#/~,G"
}

test "a bad drawing says what's wrong with it" {
  expect Board.parse("") fails :not_one_start
  expect Board.parse("SSG") fails :not_one_start
  expect Board.parse("S.") fails :not_one_goal
  expect Board.parse("SG/G.") fails :not_one_goal
  expect Board.parse("SG/.") fails :ragged
  expect Board.parse("SG/") fails :ragged
  expect Board.parse("/SG") fails :ragged
  expect Board.parse("SGé") fails :unknown_symbol
}

test "a side has at most 64 squares" {
  expect Board.parse("SG" + ".".repeat(62)).width == 64
  expect Board.parse("SG" + ".".repeat(63)) fails :too_large
  expect Board.parse("S/G" + "/.".repeat(62)).tiles.size == 64
  expect Board.parse("S/G" + "/.".repeat(63)) fails :too_large
}

import ./model { Sketch }

test "a drawing lists the rows from the top" {
  board = Board.parse(".S#/~,G")
  expect board
    == Board { width: 3, tiles: [:ice, :ice, :rock, :water, :cracked, :ice], skater: 1, goal: 5 }
  expect board.drawing() == ".S#/~,G"
}

test "a board is drawn as it was read" (sketch: Sketch) {
  expect Board.parse(sketch.drawing()).drawing() == sketch.drawing()
}

test "a bad drawing says what's wrong with it" {
  expect Board.parse("") fails :not_one_start
  expect Board.parse("SSG") fails :not_one_start
  expect Board.parse("S.") fails :not_one_goal
  expect Board.parse("SG/G.") fails :not_one_goal
  expect Board.parse("SG/.") fails :ragged
  expect Board.parse("SG/") fails :ragged
  expect Board.parse("/SG") fails :ragged
  expect Board.parse("SGé") fails :unknown_symbol
}

test "a side has at most 64 squares" {
  expect Board.parse("SG" + ".".repeat(62)).width == 64
  expect Board.parse("SG" + ".".repeat(63)) fails :too_large
  expect Board.parse("S/G" + "/.".repeat(62)).tiles.size == 64
  expect Board.parse("S/G" + "/.".repeat(63)) fails :too_large
}

test "an edit redraws one square, or moves the start or the goal" {
  board = Board.parse("S.#/~,G")
  expect board.with_symbol(1, 0, :tile(:rock)).drawing() == "S##/~,G"
  expect board.with_symbol(0, 1, :start) == Board.parse("..#/S,G")
  expect board.with_symbol(2, 0, :goal) == Board.parse("S.G/~,.")
  expect board.with_symbol(0, 0, :start) == board
}

test "an edit can't cover the start or the goal, or miss the board" {
  board = Board.parse("S.#/~,G")
  expect board.with_symbol(0, 0, each(Symbol.goal, :tile(:ice))) fails :not_one_start
  expect board.with_symbol(2, 1, each(Symbol.start, :tile(:rock))) fails :not_one_goal
  (column, row) = each((3, 0), (0, 2), (-1, 1), (1, -1), (0, Int.max_value()))
  expect board.with_symbol(column, row, :tile(:rock)) fails :off_board
}

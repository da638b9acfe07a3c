import ./helpers { moves_in }
import ./model { Sketch }

fn after(drawing: Str, moves: Str) -> Text { play(Board.parse(drawing), moves_in(moves)).drawing() }

test "the skater slides until a rock or the edge blocks them, and cracks the ice behind" {
  expect after("S..#G", "R") == ",,S#G"
  expect after("S../G..", "RD") == ",,,/G.S"
  expect after("..G/..S", "LU") == "S.G/,,,"
}

test "the goal doesn't stop the skater" { expect after("SG.", "R") == ",GS" }

test "ice that's crossed twice breaks, and can't be crossed again" {
  expect after("S../G##", "RL") == "S~,/G##"
  expect after("S../G##", "RLR") fails IllegalMove { number: 3, mishap: :water }
  expect after("S,./G##", "RL") fails IllegalMove { number: 2, mishap: :water }
}

test "a move has to go somewhere, and doesn't wrap around an edge" {
  expect after("#S/G#", each("U", "D", "L", "R")) fails IllegalMove { number: 1, mishap: :blocked }
  expect after(".G/S.", "L") fails IllegalMove { number: 1, mishap: :blocked }
}

test "moves read back as they're written" (moves: List<Direction>) {
  expect parse_moves(moves_text(moves)) == moves
}

expect parse_moves("RdL") is none

test "each move agrees with the model, and all can be taken back" (
  sketch: Sketch,
  moves: List<Direction>,
) {
  var board = Board.parse(sketch.drawing()), game = model.start(sketch.drawing())
  var footprints = List<Footprint>()
  for direction in moves {
    if game.after(direction.letter) is some(next) {
      game = next
      slide(edit board, direction, edit footprints)
    } else {
      expect slide(edit board, direction, edit footprints) fails _
    }

    expect board.skater == game.y * sketch.width + game.x
  }

  undo(edit board, edit footprints, 0)
  expect board == Board.parse(sketch.drawing())
}

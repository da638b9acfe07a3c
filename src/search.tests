import ./helpers { plenty, run_search }
import ./model { Sketch }
import ./samples { pond, thin_pond, worn_out }

fn verdict_of(drawing: Str, budget: Size = plenty) -> Verdict {
  run_search(Board.parse(drawing), budget).0
}

test "it finds a shortest solution" {
  expect verdict_of("S.G") == :shortest([:right])
  expect verdict_of(pond) == :shortest([:down, :right, :up, :left])
}

test "of several shortest solutions, it finds the first in the order U, D, L, R" {
  (drawing, first, rival) = each(
    ("#G#/#../..S/#..", "ULU", "DLU"),
    (".S/G.", "DL", "LD"),
    ("#.../..#./.GS.", "LURD", "RULD"),
    ("#.../G.../.#S#", "ULDL", "URDL"),
  )

  expect model.start(drawing).after(rival) is some(last) and last.is_won()
  expect verdict_of(drawing) is :shortest(moves) and skating.moves_text(moves) == first
}

test "a level is impossible if the skater can't stop on the goal, or the ice gives out first" {
  expect verdict_of("SG.") == :impossible
  expect verdict_of("S~G") == :impossible
  expect verdict_of(thin_pond) == :impossible
}

test "a skater who's on the goal needs no moves, and no budget" {
  expect run_search(skating.play(Board.parse("SG"), [:right]), 0, 1).0 == :shortest([])
}

test "a search that runs out of budget is undecided, and says how deep it looked" {
  expect verdict_of(pond, 1) == :undecided(3)
  expect verdict_of(thin_pond, 1) == :undecided(3)
}

test "a budget buys exactly that many slides, counting the illegal ones" {
  // It tries U and D, then U, D, L and R, then U, and then U, D and L.
  expect verdict_of(pond, 9) == :undecided(3)
  expect verdict_of(pond, 10) == :shortest([:down, :right, :up, :left])
}

test "all of a search's rounds share one budget" {
  // Ruling out four moves takes 16 slides, and then finding five takes 11.
  board = Board.parse("#,G./.S,./.#,.")
  max_slides = each(1, 5, 16, plenty)
  expect run_search(board, 15, max_slides) == (:undecided(3), [3])
  expect run_search(board, each(16, 26), max_slides) == (:undecided(4), [3, 4])
  expect run_search(board, 27, max_slides) == (:shortest([:up, :right, :down, :left, :up]), [3, 4])
}

test "pauses change neither the verdict nor what the budget buys" (sketch: Sketch, budget: u8) {
  board = Board.parse(each(sketch.drawing(), "S...#./.#..../....#./#.#.../##G,.#/###..#"))
  expect run_search(board, budget, each(1, 2, 7)) == run_search(board, budget, plenty)
}

test "a search sharpens its estimates after the same slides however it pauses, and not before" {
  // The board has 400 squares, and is seen to be impossible once a square is tracked.
  board = Board.parse(worn_out)
  max_slides = each(7, 1600, plenty)
  expect run_search(board, 1600, max_slides).0 is :undecided(_)
  expect run_search(board, 1601, max_slides).0 == :impossible
  expect run_search(board, plenty, max_slides) == run_search(board, plenty, plenty)
}

fn expect_to_match_the_model(drawing: Str, budget: Size) {
  game = model.start(drawing)
  fewest = game.fewest_moves()
  match verdict_of(drawing, budget) {
    :shortest(moves) => {
      expect moves.size == fewest and skating.moves_text(moves) == game.best_solution()
      expect game.after(skating.moves_text(moves)) is some(last) and last.is_won()
    }
    :impossible => expect fewest is none
    :undecided(depth) => {
      expect budget < plenty
      if fewest is some(length) { expect length > depth }
    }
  }
}

test "verdicts agree with the model, whatever the budget" (sketch: Sketch, budget: u8) {
  expect_to_match_the_model(sketch.drawing(), plenty)
  expect_to_match_the_model(sketch.drawing(), budget)
}

// Returns every solution that the budget buys, and whether the search knew that there's no other.
fn list(drawing: Str, budget: Size, max_slides: Size = plenty) -> (List<Text>, Bool) {
  var search = Search.new(Board.parse(drawing), budget), solutions = List<Text>(), effort = 0
  loop {
    match take search.advance(max_slides, edit effort) {
      :paused(next) | :deeper(next) => search = next
      :ended(:solution(moves, rest)) => {
        solutions.push(skating.moves_text(moves))
        search = rest
      }
      :ended(:no_more) => return (solutions, true)
      :ended(:undecided(_)) => return (solutions, false)
    }
  }
}

test "going on from a solution costs only the slides that haven't been tried" {
  // It tries U and D, then U, D, L and R. Then come L and R, and then U and D, and L and R.
  max_slides = each(1, 6, plenty)
  expect list("S./.G", 5, max_slides) == ([], false)
  expect list("S./.G", each(6, 9), max_slides) == (["DR"], false)
  expect list("S./.G", each(10, 11), max_slides) == (["DR", "RD"], false)
  expect list("S./.G", 12, max_slides) == (["DR", "RD"], true)
}

test "a search that spends its last slide on the last route knows that there's no other" {
  expect list("S.G", 4) == (["R"], true)
}

test "a search finds the model's shortest solutions in order, however it pauses" (
  sketch: Sketch,
  budget: u8,
) {
  drawing = sketch.drawing()
  expected = model.start(drawing).shortest_solutions()
  expect list(drawing, plenty) == (expected, true)

  (solutions, is_whole) = list(drawing, budget)
  expect solutions == if is_whole { expected[..] } else { expected.first_items(solutions.size) }
  expect list(drawing, budget, each(1, 2, 7)) == (solutions, is_whole)
}

test "verdicts agree with the model on every 3 by 3 board of ice, cracks and rocks" {
  for (start, goal) in [(1, 3), (0, 4), (4, 8)] {
    for number in 0..2187 {
      var drawing = "", digits = number
      for square in 0..9 {
        if square is 3 | 6 { drawing.add("/") }
        if square == start or square == goal {
          drawing.add(if square == start { "S" } else { "G" })
        } else {
          drawing.add([".", ",", "#"][digits % 3])
          digits /= 3
        }
      }

      expect_to_match_the_model(drawing, plenty)
      expect list(drawing, plenty) == (model.start(drawing).shortest_solutions(), true)
    }
  }
}

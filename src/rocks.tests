import ./helpers { SmallBudget, events_of, plenty, run_search }
import ./model { Sketch }

test "a search that's undecided shows that a rock matters only if it looked deep enough" {
  two_moves = Verdict.shortest([:up, :left])
  expect compare(two_moves, :undecided(2)) == :matters
  expect compare(:undecided(2), two_moves) == :matters
  expect compare(two_moves, :undecided(1)) == :undecided
  expect compare(:undecided(1), two_moves) == :undecided
  expect compare(:impossible, :undecided(9)) == :undecided
  expect compare(:undecided(9), each(Verdict.impossible, :undecided(9))) == :undecided
}

fn test_each_rock(drawing: Str, budget: Size) -> List<RockTest> {
  events = events_of(drawing, :rocks, budget)
  events.filter_map(event => if event is :rock(found) { found } else { none })
}

test "each rock's effect agrees with the model" (sketch: Sketch, small_budget: u8) {
  drawing = sketch.drawing()
  fewest = model.start(drawing).fewest_moves()
  tests = test_each_rock(drawing, plenty)
  hurried = test_each_rock(drawing, small_budget)
  expect Set.of(tests.map(found => (found.column, found.row))).size == drawing.count("#")
  expect tests.size == drawing.count("#") and hurried.size == tests.size

  for index, found in tests {
    at = found.row * (sketch.width + 1) + found.column
    expect drawing[at] == '#'
    without = model.start("{drawing[..at]}.{drawing[at + 1..]}").fewest_moves()
    expect found.effect == if without == fewest { Effect.spare } else { :matters }
    expect hurried[index].effect is :undecided or hurried[index].effect == found.effect
  }
}

test "a rock's verdict is what the budget buys on a board drawn without it" (
  sketch: Sketch,
  budget: SmallBudget,
) {
  board = Board.parse(sketch.drawing())
  for found in test_each_rock(sketch.drawing(), budget) {
    without = board.with_symbol(found.column, found.row, :tile(:ice))
    expect found.verdict == run_search(without, budget, max_slides: budget).0
  }
}

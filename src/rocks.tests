import ./jobs { Job, JobId, Work }
import ./model { Sketch }

test "a search that's undecided shows that a rock matters only if it looked deep enough" {
  two_moves = Verdict.shortest([:up, :left])
  expect compare(two_moves, :undecided(2)) == :matters
  expect compare(:undecided(2), two_moves) == :matters
  expect compare(two_moves, :undecided(1)) == :undecided
  expect compare(:undecided(1), two_moves) == :undecided
  expect compare(:impossible, :undecided(9)) == :undecided
  expect compare(:undecided(9), each(Verdict.impossible, :undecided(9))) == :undecided
}

fn test_each_rock(drawing: Str, budget: Size) -> List<RockTest> {
  id = JobId { tag: "r", number: 0 }
  var work = Work.new(Frozen.of(Job { id, board: Board.parse(drawing), question: :rocks, budget }))
  var tests = List<RockTest>()
  loop {
    step = work.step()
    if step.report?.event is some(:rock(found)) { tests.push(found) }
    work = step.rest else return tests
  }
}

test "each rock's effect agrees with the model" (sketch: Sketch, small_budget: u8) {
  drawing = sketch.drawing()
  fewest = model.start(drawing).fewest_moves()
  tests = test_each_rock(drawing, 1_000_000)
  hurried = test_each_rock(drawing, small_budget)
  expect Set.of(tests.map(found => (found.column, found.row))).size == drawing.count("#")
  expect tests.size == drawing.count("#") and hurried.size == tests.size

  for index, found in tests {
    at = found.row * (sketch.width + 1) + found.column
    expect drawing[at] == '#'
    without = model.start("{drawing[..at]}.{drawing[at + 1..]}").fewest_moves()
    expect found.effect == if without == fewest { Effect.spare } else { :matters }
    expect hurried[index].effect is :undecided or hurried[index].effect == found.effect
  }
}

fn solve(board: Board, budget: Size) -> Verdict {
  var current = search.Search.new(board, budget), effort = 0
  loop {
    match take current.advance(budget, edit effort) {
      :paused(next) | :deeper(next) => current = next
      :ended(finding) => return finding.verdict()
    }
  }
}

type Budget = Int where 1 <= it <= 40

test "a rock's verdict is what the budget buys on a board drawn without it" (
  sketch: Sketch,
  budget: Budget,
) {
  board = Board.parse(sketch.drawing())
  for found in test_each_rock(sketch.drawing(), budget) {
    expect found.verdict == solve(board.with_symbol(found.column, found.row, :tile(:ice)), budget)
  }
}

// It has no solution, and the rock at 0 0 is walled in. A separate program counted 644,596 slides
// to rule out 25 moves, of which the last round takes 107,540, so that round has to pause.
const maze_rows = [
  "##....#.......",
  "#.#.......#.#.",
  ".......####...",
  ".............#",
  "........##...#",
  ".......S..#...",
  "....#.........",
  "#.............",
  "....#.........",
  "..#.........#.",
  ".............#",
  "############.#",
  "###########G,.",
  "############..",
]

// The verdicts of a job's first `count` searches.
fn first_verdicts(question: Question, budget: Size, count: Int) -> List<Verdict> {
  id = JobId { tag: "j", number: 0 }
  var work =
    Work.new(Frozen.of(Job { id, board: Board.parse(maze_rows.join("/")), question, budget }))
  var verdicts = List<Verdict>()
  while verdicts.size < count {
    step = work.step()
    if step.report?.event is some(:base(verdict) | :done(:verdict(verdict))) {
      verdicts.push(verdict)
    }

    if step.report?.event is some(:rock(found)) { verdicts.push(found.verdict) }
    work = step.rest else break
  }

  verdicts
}

test "a search that's longer than a step goes on until its whole budget is spent" {
  set_time_limit(120s)
  expect first_verdicts(:solve, 644_595, 1) == [:undecided(24)]
  expect first_verdicts(:solve, 644_596, 1) == [:undecided(25)]
  expect first_verdicts(:rocks, 644_596, 2) == [:undecided(25), :undecided(25)]
}

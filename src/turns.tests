import ./helpers { events_until, moves_in, work_on }
import ./jobs { Question }
import ./samples { dead_end, trap }
import ./search { Verdict }

// It has no solution, and the rock at 0 0 is walled in. A separate program counted 617,433 slides
// to rule out 30 moves, of which the last round takes 210,420, so that round has to pause.
const maze: Text = "#{trap[1..]}"

fn verdicts_among(events: [Event]) -> List<Verdict> {
  events.filter_map(event => match event {
    :base(verdict) | :done(:verdict(verdict)) => verdict
    :rock(found) => found.verdict
    else => none
  })
}

// The verdicts of a job's first `count` searches.
fn first_verdicts(question: Question, budget: Size, count: Int) -> List<Verdict> {
  work = work_on(maze, question, budget)
  verdicts_among(events_until(work, events => verdicts_among(events).size == count))
}

test "a search that's longer than a step goes on until its whole budget is spent" {
  set_time_limit(120s)
  expect first_verdicts(:solve, 617_432, 1) == [:undecided(29)]
  expect first_verdicts(:solve, 617_433, 1) == [:undecided(30)]
  expect first_verdicts(:rocks, 617_433, 2) == [:undecided(30), :undecided(30)]
}

fn count_turns(drawing: Str, question: Question, budget: Size) -> Int {
  var work = work_on(drawing, question, budget), count = 1
  loop {
    :more(rest) = work.take_turn().next else return count
    work = rest
    count += 1
  }
}

test "a turn is worth 100,000 to 200,000 slides, however they're split into rounds and rocks" {
  // Its estimates are worth as much as its first 50,000 slides.
  expect count_turns(trap, :solve, 30_000) == 1
  expect 5 <= count_turns(trap, each(Question.solve, :hint([])), 1_000_000) <= 11
  expect 5 <= count_turns(dead_end, :hint([:left]), 1_000_000) <= 11

  // Its 89 rocks take 270,000 slides, and their estimates and rounds are worth about 900,000.
  expect 6 <= count_turns(trap, :rocks, 3_000) <= 15
}

test "a turn also ends when the work is in the estimates, and no slide is tried" {
  // The start is walled in. Each of the 4,094 rocks takes estimates for 4,096 squares.
  walled_in = "S{"#".repeat(62)}G" + "/{"#".repeat(64)}".repeat(63)
  expect 2 <= work_on(walled_in, :rocks, 1).take_turn().reports.size <= 6
}

test "a hint's turn ends after a few positions of a large board" {
  // The goal is walled in, so each of the 31 positions takes estimates and no slide.
  stairs = List.filled_by(
    16,
    row => "{"#".repeat(row)}{if row == 0 { "S." } else { ".." }}".pad_end(64, '#'),
  )
  drawing = stairs.join("/") + "/{"#".repeat(64)}".repeat(47) + "/G{"#".repeat(63)}"
  played = moves_in("RD".repeat(15))
  expect 6 <= count_turns(drawing, :hint(played), 1) <= 16
}

test "a prune's turn ends after a few trials of a large board" {
  drawing = "SG{"#".repeat(62)}" + "/{"#".repeat(64)}".repeat(63)
  reports = work_on(drawing, :prune, 100).take_turn().reports
  expect 1 <= reports.count(report => report.event is :trial(_)) <= 5
}

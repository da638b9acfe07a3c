// Runs jobs and searches to their ends, with no server, for the tests of several files.
import ./board { Board }
import ./jobs { Event, Job, JobId, Question }
import ./search { Search, Verdict }
import ./skating { Direction }
import ./turns { Work }

// No search of a small board runs out of this budget, and many run out of a SmallBudget.
pub const plenty = 1_000_000
pub type SmallBudget = Int where 1 <= it <= 60

pub fn moves_in(word: Str) -> List<Direction> { skating.parse_moves(word) else panic("bad moves") }

pub fn job_on(drawing: Str, question: Question, budget: Size, number: Int = 0) -> Job {
  Job { id: JobId { tag: "j{number}", number }, board: Board.parse(drawing), question, budget }
}

pub fn work_on(drawing: Str, question: Question, budget: Size) -> Work {
  Work.new(Frozen.of(job_on(drawing, question, budget)))
}

// Takes steps until the job ends, or what it has reported is enough.
pub fn events_until(take work: Work, is_enough: fn([Event]) -> Bool) -> List<Event> {
  var events = List<Event>()
  while not is_enough(events) {
    step = work.step()
    if step.report is some(report) { events.push(report.event) }
    work = step.rest else break
  }

  events
}

pub fn events_of(drawing: Str, question: Question, budget: Size = plenty) -> List<Event> {
  events_until(work_on(drawing, question, budget), _ => false)
}

// Returns the verdict, and the depths that were reached on the way.
pub fn run_search(board: Board, budget: Size, max_slides: Size = plenty) -> (Verdict, List<Int>) {
  var current = Search.new(board, budget), depths = List<Int>(), effort = 0
  loop {
    match take current.advance(max_slides, edit effort) {
      :paused(next) => current = next
      :deeper(next) => {
        depths.push(next.depth())
        current = next
      }
      :ended(finding) => return (finding.verdict(), depths)
    }
  }
}

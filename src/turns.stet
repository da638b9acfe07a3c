// A job goes in short steps, which never wait, and takes as many of them as fit in its turn at a
// core.
import ./board { Board }
import ./jobs { Event, Job, follows, is_true_of, suits }
import ./steps { Stage, can_be_at, is_one_advance, with_news }

// A turn takes no further step once it has done this much, so with its last step it may do about
// twice that. A helper thread finishes one turn before it takes another, so with long turns, a few
// hard levels would hold up every other search.
const effort_to_end_turn = 100_000

// Only this module can make one, and only by proving it true.
pub type Report { pub readonly job: Frozen<Job>, pub readonly event: Event }
  claim is_true_of(@event, @job)
  claim suits(@event, @job.question)

pub fn Report.of_failure(job: Frozen<Job>) -> Report {
  claim result.job == job and result.event is :done(:failed)

  Report { job, event: :done(:failed) }
}

// A job that's partly done, with the events that it has reported so far.
pub type Work { pub readonly job: Frozen<Job>, stage: Stage, reported: ProofOnly<List<Event>> }
  claim can_be_at(@stage, @job, @reported)

pub fn Work.new(job: Frozen<Job>) -> Work {
  claim result.job == job and result.reported.is_empty()

  Work { job, stage: :fresh, reported: proof_only([]) }
}

spec fn events_in(reports: [Report]) -> [Event] { reports.map(report => report.event) }

spec fn all_follow(reports: [Report], earlier: [Event], board: Board) -> Bool {
  every at, report in reports {
    follows(report.event, earlier + events_in(reports[..at]), board)
  }
}

pub data Turn { reports: List<Report>, next: Next }
pub type Next = more(Work) | done(Report)

// Takes steps until the job ends or has done a turn's work. Many steps do next to nothing, so a job
// that waited in line for each one would be held up far longer than its work deserves.
pub fn Work.take_turn(self) -> Turn {
  // It passes on all that its steps report, in order, and its last report is the only `done`.
  spec reported = @reported + events_in(result.reports)
  claim every report in result.reports { report.job == @job and report.event is not :done(_) }
  claim if result.next is :more(rest) { rest.job == @job and rest.reported == reported }
  claim if result.next is :done(last) { last.job == @job and last.event is :done(_) }
  claim all_follow(result.reports, @reported, @job.board)
  claim if result.next is :done(last) { follows(last.event, reported, @job.board) }

  var work = self, reports = List<Report>(), effort = 0
  while effort < effort_to_end_turn {
    invariant work.job == @job
    invariant work.reported == @reported + events_in(reports)

    step = work.step()
    work = step.rest
      else return Turn { reports, next: :done(step.report else panic("a job's last step reports")) }

    if step.report is some(report) { reports.push(report) }
    effort += step.effort
  }

  Turn { reports, next: :more(work) }
}

// `effort` is about how many slides take as long as the step did.
pub data Step { report: Report?, rest: Work?, effort: Int }

pub fn Work.step(self) -> Step {
  claim if result.report is some(report) { report.job == @job }
  claim if result.rest is some(rest) { rest.job == @job }
  claim (result.rest is none) == (result.report?.event is some(:done(_)))
  claim result.report?.event is not some(:done(:failed))

  // Each event agrees with those that came before it.
  claim if result.rest is some(rest) { rest.reported == with_news(@reported, result.report?.event) }
  claim if result.report is some(report) { follows(report.event, @reported, @job.board) }

  claim is_one_advance(@stage, @job, result.report?.event, result.rest?.stage)

  var effort = 0
  (news, next) = steps.step(@stage, @job, @reported, edit effort)
  reported: ProofOnly<List<Event>> = proof_only(with_news(@reported, news))
  Step {
    report: news.map(event => Report { job: @job, event }),
    rest: match take next {
      some(stage) => Work { job: @job, stage, reported }
      none => none
    },
    effort,
  }
}

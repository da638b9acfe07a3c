// Every job begins with a search of its own position, and may go on to a series of others. This
// runs them all, a step at a time. What to make of a finding, and what to search next, is up to
// each question's own file: hints, rocks, solutions or pruning.
import ./estimates { effort_to_estimate }
import ./hints
import ./jobs { Event, Job, follows, has_reported, is_true_of, position_of, suits }
import ./pruning { Pruning }
import ./rocks { Survey }
import ./search { Finding, Progress, Search, Verdict }
import ./skating
import ./solutions

// These take a few milliseconds.
const max_slides_per_step = 100_000

pub type Stage =
  | fresh
  | first_search(Search)
  | between_searches(Series)
  | later_search(Series, Search)

// A job's place in the searches that follow its first. For a hint, that's how many moves to take
// back.
pub type Series = hint(count: Size) | rocks(Survey) | prune(Pruning)

// The events that the job has reported so far, which only proofs look at.
type Reported = ProofOnly<List<Event>>

// Returns an event to report, and the next stage unless the job is done. It adds its work to
// `effort`, in slides.
pub fn step(stage: Stage, job: Job, reported: Reported, edit effort: Int) -> (Event?, Stage?) {
  proved require can_be_at(stage, job, reported)
  claim is_sound_step(stage, result, job, reported)

  // Each step copies the board, and one that has no search under way will usually make a new one.
  effort += job.board.tiles.size
  if stage is :fresh | :between_searches(_) { effort += effort_to_estimate(job.board) }
  match stage {
    :fresh => {
      var position = job.board
      if job.question is :hint(played) {
        position = skating.play(job.board, played) catch move {
          return (:done(:illegal(move)), none)
        }
      }

      first_search(Search.new(position, job.budget), job, reported, edit effort)
    }
    :first_search(current) => first_search(current, job, reported, edit effort)
    :between_searches(series) => next_search(series, job, reported, edit effort)
    :later_search(series, current) => later_search(series, current, job, reported, edit effort)
  }
}

// This is the only search whose depths are reported.
fn first_search(
  current: Search,
  job: Job,
  reported: Reported,
  edit effort: Int,
) -> (Event?, Stage?) {
  proved require can_be_at(:first_search(current), job, reported)
  claim is_sound_step(:first_search(current), result, job, reported)

  match take current.advance(max_slides_per_step, edit effort) {
    :paused(next) => (none, :first_search(next))
    :deeper(next) => (:depth(next.depth()), :first_search(next))
    :ended(finding) => match job.question {
      :solve => (:done(:verdict(finding.verdict())), none)
      :hint(_) => hints.after_search(job, 0, finding)
      :rocks => rocks.after_first_search(job, finding)
      :solutions => solutions.after_search(current.found, finding)
      :prune => pruning.after_first_search(job, current.found, finding)
    }
  }
}

fn next_search(series: Series, job: Job, reported: Reported, edit effort: Int) -> (Event?, Stage?) {
  proved require can_be_at(:between_searches(series), job, reported)
  claim is_sound_step(:between_searches(series), result, job, reported)

  match series {
    :hint(count) => hints.take_back(job, count, edit effort)
    :rocks(survey) => survey.next_search(job.budget)
    :prune(prune) => prune.next_search(job.budget, edit effort)
  }
}

fn later_search(
  series: Series,
  current: Search,
  job: Job,
  reported: Reported,
  edit effort: Int,
) -> (Event?, Stage?) {
  proved require can_be_at(:later_search(series, current), job, reported)
  claim is_sound_step(:later_search(series, current), result, job, reported)

  match take current.advance(max_slides_per_step, edit effort) {
    :paused(next) | :deeper(next) => (none, :later_search(series, next))
    :ended(finding) => {
      (news, next) = match series {
        :hint(count) => hints.after_search(job, count, finding)
        :rocks(survey) => survey.after_search(finding)
        :prune(prune) => prune.after_search(current, finding)
      }

      prove is_honest(news, next, job, reported) by { cases series }
      (news, next)
    }
  }
}

// The stage is one of the job's own, and its state is what the job has reported. Its search is on
// the right board, and was granted the job's whole budget.
pub spec fn can_be_at(stage: Stage, job: Job, reported: [Event]) -> Bool {
  match stage {
    :fresh => has_reported(reported, tests: [], listed: [], trials: [])
    :first_search(current) => {
      position_of(job) == current.board
        and current.granted == job.budget
        and current.found.size <= (if job.question is :solutions | :prune { 32 } else { 0 })
        and has_reported(reported, tests: [], listed: current.found, trials: [])
    }
    :between_searches(series) => series.can_be_at(none, job, reported)
    :later_search(series, current) => {
      series.can_be_at(current, job, reported) and current.granted == job.budget
    }
  }
}

spec fn Series.can_be_at(self, running: Search?, job: Job, reported: [Event]) -> Bool {
  match self {
    :hint(count) => hints.can_be_at(count, running, job, reported)
    :rocks(survey) => survey.can_be_at(running, job, reported)
    :prune(prune) => prune.can_be_at(running, job, reported)
  }
}

// What's asked of a step from `stage`.
pub spec fn is_sound_step(
  stage: Stage,
  taken: (Event?, Stage?),
  job: Job,
  earlier: [Event],
) -> Bool {
  (news, next) = taken
  (next is none) == (news is some(:done(_)))
    and news is not some(:done(:failed))
    and is_one_advance(stage, job, news, next)
    and is_honest(news, next, job, earlier)
}

spec fn is_honest(news: Event?, next: Stage?, job: Job, earlier: [Event]) -> Bool {
  opaque

  if news is some(event)
      and not (is_true_of(event, job)
        and suits(event, job.question)
        and follows(event, earlier, job.board)) {
    return false
  }

  stage = next else return true
  can_be_at(stage, job, with_news(earlier, news))
}

pub spec fn with_news(earlier: [Event], news: Event?) -> [Event] {
  if news is some(event) { earlier + [event] } else { earlier }
}

spec fn search_in(stage: Stage?) -> Search? {
  if stage is some(:first_search(current) | :later_search(_, current)) { current } else { none }
}

// A step is short. It takes a search up where it paused, and neither drops nor restarts it.
pub spec fn is_one_advance(stage: Stage, job: Job, news: Event?, next: Stage?) -> Bool {
  Search.advance.calls.size <= 1
    and (Search.advance called or (search_in(stage) is none and needs_no_search(news)))
    and every Search.advance(from, max_slides, _) returned progress {
      1 <= max_slides <= 100_000
        and from.granted == job.budget
        and (stage is :fresh or search_in(stage) == from)
        and goes_on_from(progress, news, next)
        and passes_on(progress, news)
        and (not is_plain_undecided(news) or position_of(job) == from.board)
    }
}

// This ending says that the job's own position may still be won, for all that the server knows.
spec fn is_plain_undecided(news: Event?) -> Bool { news is some(:done(:verdict(:undecided(_)))) }

spec fn needs_no_search(news: Event?) -> Bool {
  match news {
    none | some(:done(:illegal(_) | :tally(_) | :pruned(_))) => true
    some(:trial(trial)) => trial.outcome is :needed
    else => false
  }
}

// Only a list or a trial goes on from a solution.
spec fn goes_on_from(progress: Progress, news: Event?, next: Stage?) -> Bool {
  match progress {
    :paused(on) | :deeper(on) => search_in(next) == on
    :ended(:solution(_, on)) if news is none | some(:solution(_)) => search_in(next) == on
    :ended(_) => search_in(next) is none
  }
}

// A step passes on the search's own finding, so `undecided` means that the job's budget was spent.
spec fn passes_on(progress: Progress, news: Event?) -> Bool {
  is_spent = progress is :ended(:undecided(_))
  match news {
    some(:base(verdict) | :done(:verdict(verdict))) => has_ended_with(progress, verdict)
    some(:done(:stuck(_, depth))) => has_ended_with(progress, :undecided(depth))
    some(:rock(found)) => has_ended_with(progress, found.verdict)
    some(:done(:listed(list))) => (list.extent is :undecided) == is_spent
    some(:trial(trial)) => (trial.outcome is :undecided) == is_spent
    else => true
  }
}

spec fn has_ended_with(progress: Progress, verdict: Verdict) -> Bool {
  progress is :ended(finding) and finding.verdict() == verdict
}

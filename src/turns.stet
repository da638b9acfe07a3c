// A job goes in short steps, which never wait, and takes as many of them as fit in its turn at a
// core.
import ./board { Board }
import ./estimates { effort_to_estimate }
import ./hints
import ./jobs {
  Event, Job, follows, is_true_of, position_of, solutions_in, suits, tests_in, trials_in,
}
import ./pruning { Outcome, Pruning, Trial }
import ./rocks { RockTest, Survey }
import ./rules
import ./search { Finding, Progress, Search, Verdict }
import ./skating { Direction }
import ./solutions { Extent }

// A step searches at most this many slides, which take a few milliseconds.
const max_slides_per_step = 100_000

// A turn takes no further step once it has done this much, so with its last step it may do about
// twice that. A helper thread finishes one turn before it takes another, so with long turns, a few
// hard levels would hold up every other search.
const effort_to_end_turn = 100_000

// Only this module can make one.
pub type Report { pub readonly job: Frozen<Job>, pub readonly event: Event }
  claim is_true_of(@event, @job)
  claim suits(@event, @job.question)

pub fn Report.of_failure(job: Frozen<Job>) -> Report {
  claim result.job == job and result.event is :done(:failed)

  Report { job, event: :done(:failed) }
}

// A job that's partly done, with the events that it has reported so far.
pub type Work { pub readonly job: Frozen<Job>, stage: Stage, reported: ProofOnly<List<Event>> }
  claim fits(@stage, @job)
  claim agrees_with(@stage, @job, @reported)

type Stage =
  | fresh
  | searching(Search)
  | taking_back(count: Size)  // Taking back fewer of a hint's moves doesn't help.
  | searching_earlier(count: Size, search: Search)
  | between_rocks(Survey)
  | testing_rock(survey: Survey, square: Size, search: Search)
  | between_trials(Pruning)
  | in_trial(prune: Pruning, square: Size, search: Search)

// Each search is on the right board, and was granted the job's whole budget.
spec fn fits(stage: Stage, job: Job) -> Bool {
  match stage {
    :fresh => true
    :searching(current) => {
      position_of(job) == current.board
        and current.granted == job.budget
        and current.found.size <= if job.question is :solutions | :prune { 32 } else { 0 }
    }
    :taking_back(count) => {
      job.question is :hint(played) and hints.must_take_back(job.board, played, count)
    }
    :searching_earlier(count, current) => {
      job.question is :hint(played)
        and hints.must_take_back(job.board, played, count)
        and hints.taken_back(job.board, played, count) == current.board
        and current.granted == job.budget
        and current.found.is_empty()
    }
    :between_rocks(survey) => survey.board.value == job.board
    :testing_rock(survey, square, current) => {
      survey.board.value == job.board
        and survey.next_rock() == square
        and current.board == rocks.cleared(job.board, square)
        and current.granted == job.budget
        and current.found.is_empty()
    }
    :between_trials(prune) => prune.original == job.board
    :in_trial(prune, square, current) => {
      prune.original == job.board
        and is_trial_of(current, prune, square)
        and current.granted == job.budget
    }
  }
}

// Without the next rock, each listed solution works, and the search has found no other so far.
spec fn is_trial_of(current: Search, prune: Pruning, square: Size) -> Bool {
  prune.next_rock() == square
    and current.board == rocks.cleared(prune.so_far.board, square)
    and prune.listed.all(moves => rules.is_solution(current.board, moves))
    and current.found.all(moves => prune.listed.has(moves))
}

// The stage is one of the job's own, and its state is what the job has reported.
spec fn agrees_with(stage: Stage, job: Job, reported: [Event]) -> Bool {
  opaque

  has_counted(stage, tests_in(reported))
    and has_listed(stage, solutions_in(reported), trials_in(reported))
    and match stage {
      :fresh | :searching(_) => true
      :taking_back(_) | :searching_earlier(_, _) => job.question is :hint(_)
      :between_rocks(_) | :testing_rock(_, _, _) => job.question is :rocks
      :between_trials(_) | :in_trial(_, _, _) => job.question is :prune
    }
}

spec fn has_counted(stage: Stage, reported: [RockTest]) -> Bool {
  match stage {
    :fresh | :searching(_) | :between_trials(_) | :in_trial(_, _, _) => reported.is_empty()
    :taking_back(_) | :searching_earlier(_, _) => reported.is_empty()
    :between_rocks(survey) | :testing_rock(survey, _, _) => reported == survey.tests
  }
}

spec fn has_listed(stage: Stage, listed: [List<Direction>], trials: [Trial]) -> Bool {
  match stage {
    :fresh | :between_rocks(_) | :testing_rock(_, _, _) => listed.is_empty() and trials.is_empty()
    :taking_back(_) | :searching_earlier(_, _) => listed.is_empty() and trials.is_empty()
    :searching(current) => listed == current.found and trials.is_empty()
    :between_trials(prune) | :in_trial(prune, _, _) =>
      listed == prune.listed and trials == prune.trials
  }
}

pub fn Work.new(job: Frozen<Job>) -> Work {
  claim result.job == job and result.reported.is_empty()

  Work { job, stage: :fresh, reported: proof_only([]) }
}

spec fn search_in(stage: Stage?) -> Search? {
  match stage {
    some(:searching(current) | :searching_earlier(_, current)) => current
    some(:testing_rock(_, _, current) | :in_trial(_, _, current)) => current
    else => none
  }
}

spec fn with_news(earlier: [Event], news: Event?) -> [Event] {
  if news is some(event) { earlier + [event] } else { earlier }
}

spec fn events_in(reports: [Report]) -> [Event] { reports.map(report => report.event) }

spec fn all_follow(reports: [Report], earlier: [Event], board: Board) -> Bool {
  every at, report in reports {
    follows(report.event, earlier + events_in(reports[..at]), board)
  }
}

pub data Turn { reports: List<Report>, next: Next }
pub type Next = more(Work) | done(Report)

// Takes steps until the job ends or has done a turn's work. Many steps do next to nothing, so a job
// that waited in line for each one would be held up far longer than its work deserves.
pub fn Work.take_turn(self) -> Turn {
  // It passes on all that its steps report, in order, and its last report is the only `done`.
  spec reported = @reported + events_in(result.reports)
  claim every report in result.reports { report.job == @job and report.event is not :done(_) }
  claim if result.next is :more(rest) { rest.job == @job and rest.reported == reported }
  claim if result.next is :done(last) { last.job == @job and last.event is :done(_) }
  claim all_follow(result.reports, @reported, @job.board)
  claim if result.next is :done(last) { follows(last.event, reported, @job.board) }

  var work = self, reports = List<Report>(), effort = 0
  while effort < effort_to_end_turn {
    invariant work.job == @job
    invariant work.reported == @reported + events_in(reports)

    step = work.step()
    work = step.rest
      else return Turn { reports, next: :done(step.report else panic("a job's last step reports")) }

    if step.report is some(report) { reports.push(report) }
    effort += step.effort
  }

  Turn { reports, next: :more(work) }
}

// `effort` is about how many slides take as long as the step did.
pub data Step { report: Report?, rest: Work?, effort: Int }

pub fn Work.step(self) -> Step {
  claim if result.report is some(report) { report.job == @job }
  claim if result.rest is some(rest) { rest.job == @job }
  claim (result.rest is none) == (result.report?.event is some(:done(_)))
  claim result.report?.event is not some(:done(:failed))

  // Each event agrees with those that came before it.
  claim if result.rest is some(rest) { rest.reported == with_news(@reported, result.report?.event) }
  claim if result.report is some(report) { follows(report.event, @reported, @job.board) }

  claim is_one_advance(@stage, @job, result.report?.event, result.rest?.stage)

  // Each step copies the board, which is worth a slide for each square.
  var effort: Int = @job.board.tiles.size
  begins_a_search = @stage is :fresh | :taking_back(_) | :between_rocks(_) | :between_trials(_)
  if begins_a_search { effort += effort_to_estimate(@job.board) }
  (news, next) = match @stage {
    :fresh => @begin(edit effort)
    :searching(current) => @search_on(current, edit effort)
    :taking_back(count) => @take_back(count, edit effort)
    :searching_earlier(count, current) => @search_earlier(count, current, edit effort)
    :between_rocks(survey) => @pick_rock(survey)
    :testing_rock(survey, square, current) => @test_rock(survey, square, current, edit effort)
    :between_trials(prune) => @begin_trial(prune, edit effort)
    :in_trial(prune, square, current) => @go_on_with_trial(prune, square, current, edit effort)
  }

  prove is_honest(news, next, @job, @reported)
  reported: ProofOnly<List<Event>> = proof_only(with_news(@reported, news))
  Step {
    report: news.map(event => Report { job: @job, event }),
    rest: next.map(stage => Work { job: @job, stage, reported }),
    effort,
  }
}

spec fn Work.can_be_at(self, stage: Stage) -> Bool {
  fits(stage, @job) and agrees_with(stage, @job, @reported)
}

// What's asked of a step from `stage`, which gives an event to report and the next stage.
spec fn Work.is_sound_step(self, stage: Stage, step: (Event?, Stage?)) -> Bool {
  (news, next) = step
  (next is none) == (news is some(:done(_)))
    and news is not some(:done(:failed))
    and is_one_advance(stage, @job, news, next)
    and is_honest(news, next, @job, @reported)
}

spec fn is_honest(news: Event?, next: Stage?, job: Job, earlier: [Event]) -> Bool {
  opaque

  if news is some(event)
      and not (is_true_of(event, job)
        and suits(event, job.question)
        and follows(event, earlier, job.board)) {
    return false
  }

  stage = next else return true
  fits(stage, job) and agrees_with(stage, job, with_news(earlier, news))
}

// A step is short. It takes a search up where it paused, and neither drops nor restarts it.
spec fn is_one_advance(stage: Stage, job: Job, news: Event?, next: Stage?) -> Bool {
  Search.advance.calls.size <= 1
    and (Search.advance called or (search_in(stage) is none and needs_no_search(news)))
    and every Search.advance(from, max_slides, _) returned progress {
      1 <= max_slides <= 100_000
        and from.granted == job.budget
        and (stage is :fresh or search_in(stage) == from)
        and goes_on_from(progress, news, next)
        and passes_on(progress, news)
        and (not is_plain_undecided(news) or position_of(job) == from.board)
    }
}

// This ending says that the job's own position may still be won, for all that the server knows.
spec fn is_plain_undecided(news: Event?) -> Bool { news is some(:done(:verdict(:undecided(_)))) }

spec fn needs_no_search(news: Event?) -> Bool {
  match news {
    none | some(:done(:illegal(_) | :tally(_) | :pruned(_))) => true
    some(:trial(trial)) => trial.outcome is :needed
    else => false
  }
}

// Only a list or a trial goes on from a solution.
spec fn goes_on_from(progress: Progress, news: Event?, next: Stage?) -> Bool {
  match progress {
    :paused(on) | :deeper(on) => search_in(next) == on
    :ended(:solution(_, on)) if news is none | some(:solution(_)) => search_in(next) == on
    :ended(_) => search_in(next) is none
  }
}

// A step passes on the search's own finding, so `undecided` means that the job's budget was spent.
spec fn passes_on(progress: Progress, news: Event?) -> Bool {
  is_spent = progress is :ended(:undecided(_))
  match news {
    some(:base(verdict) | :done(:verdict(verdict))) => has_ended_with(progress, verdict)
    some(:done(:stuck(_, depth))) => has_ended_with(progress, :undecided(depth))
    some(:rock(found)) => has_ended_with(progress, found.verdict)
    some(:done(:listed(list))) => (list.extent is :undecided) == is_spent
    some(:trial(trial)) => (trial.outcome is :undecided) == is_spent
    else => true
  }
}

spec fn has_ended_with(progress: Progress, verdict: Verdict) -> Bool {
  progress is :ended(finding) and finding.verdict() == verdict
}

fn Work.begin(self, edit effort: Int) -> (Event?, Stage?) {
  proved require @can_be_at(:fresh)
  claim @is_sound_step(:fresh, result)

  var position = @job.board
  if @job.question is :hint(played) {
    position = skating.play(@job.board, played) catch move { return (:done(:illegal(move)), none) }
  }

  @search_on(Search.new(position, @job.budget), edit effort)
}

fn Work.search_on(self, current: Search, edit effort: Int) -> (Event?, Stage?) {
  proved require @can_be_at(:searching(current))
  claim @is_sound_step(:searching(current), result)

  match (current.advance(max_slides_per_step, edit effort), @job.question) {
    (:paused(next), _) => (none, :searching(next))
    (:deeper(next), _) => (:depth(next.depth()), :searching(next))
    (:ended(finding), :rocks) => {
      base = finding.verdict()
      (:base(base), :between_rocks(Survey.new(@job.board, base)))
    }
    (:ended(:solution(moves, _)), :hint(_)) => (:done(:hint(hints.from_solution(moves))), none)
    (:ended(:no_more), :hint(played)) if not played.is_empty() => (none, :taking_back(1))
    (:ended(finding), :hint(_) | :solve) => (:done(:verdict(finding.verdict())), none)
    (:ended(:no_more), :prune) if not current.found.is_empty() => {
      (none, :between_trials(Pruning.new(@job.board, current.found)))
    }
    (:ended(finding), :solutions | :prune) => list_on(current.found, finding)
  }
}

fn list_on(listed: [List<Direction>], finding: Finding) -> (Event?, Stage?) {
  extent: Extent = match finding {
    :solution(moves, rest) => {
      if listed.size < solutions.max_listed { return (:solution(moves), :searching(rest)) }
      :more
    }
    _ if listed.is_empty() => return (:done(:verdict(finding.verdict())), none)
    :no_more => :all
    :undecided(_) => :undecided
  }

  (:done(:listed(solutions.summarize(listed, extent))), none)
}

// Playing the earlier moves again restores the ice. Each position's search has the whole budget.
fn Work.take_back(self, count: Size, edit effort: Int) -> (Event?, Stage?) {
  proved require @can_be_at(:taking_back(count))
  claim @is_sound_step(:taking_back(count), result)

  :hint(played) = @job.question else panic("only a hint takes moves back")
  kept = played[..played.size - count]
  position = skating.play(@job.board, kept) catch _ { panic("these moves were legal before") }
  effort += kept.size
  (none, :searching_earlier(count, Search.new(position, @job.budget)))
}

// An undecided position ends the hint, since it may be the one that the player should go back to.
fn Work.search_earlier(self, count: Size, current: Search, edit effort: Int) -> (Event?, Stage?) {
  proved require @can_be_at(:searching_earlier(count, current))
  claim @is_sound_step(:searching_earlier(count, current), result)

  match current.advance(max_slides_per_step, edit effort) {
    :paused(next) | :deeper(next) => (none, :searching_earlier(count, next))
    :ended(:solution(moves, _)) => (:done(:back(count, hints.from_solution(moves))), none)
    :ended(:no_more) if @job.question is :hint(played) and count < played.size => {
      (none, :taking_back(count + 1))
    }
    :ended(:no_more) => {
      // Every position is lost, from the hint's own back to the start.
      prove @job.question is :hint(played) and hints.is_lost(@job.board, played, 0)
      (:done(:verdict(:impossible)), none)
    }
    :ended(:undecided(depth)) => (:done(:stuck(count, depth)), none)
  }
}

// Each rock's search has the whole budget, so that one hard rock doesn't leave the rest undecided.
fn Work.pick_rock(self, survey: Survey) -> (Event?, Stage?) {
  proved require @can_be_at(:between_rocks(survey))
  claim @is_sound_step(:between_rocks(survey), result)

  square = survey.next_rock() else return (:done(:tally(survey.final_tally())), none)
  (
    none,
    :testing_rock(survey, square, Search.new(rocks.without_rock(@job.board, square), @job.budget)),
  )
}

fn Work.test_rock(
  self,
  survey: Survey,
  square: Size,
  current: Search,
  edit effort: Int,
) -> (Event?, Stage?) {
  proved require @can_be_at(:testing_rock(survey, square, current))
  claim @is_sound_step(:testing_rock(survey, square, current), result)

  match current.advance(max_slides_per_step, edit effort) {
    :paused(next) | :deeper(next) => (none, :testing_rock(survey, square, next))
    :ended(finding) => {
      (found, next) = survey.settle(square, finding.verdict())
      (:rock(found), :between_rocks(next))
    }
  }
}

// The replays come before the search, so a rock that they show to be needed takes no budget.
fn Work.begin_trial(self, prune: Pruning, edit effort: Int) -> (Event?, Stage?) {
  proved require @can_be_at(:between_trials(prune))
  claim @is_sound_step(:between_trials(prune), result)

  square = prune.next_rock() else {
    next = prune.next_pass() else return (:done(:pruned(prune.so_far)), none)
    return (none, :between_trials(next))
  }

  without = rocks.without_rock(prune.so_far.board, square)
  if not pruning.all_still_work(prune.listed, without, edit effort) {
    return @end_trial(prune, square, :needed)
  }

  (none, :in_trial(prune, square, Search.new(without, @job.budget)))
}

// Each listed solution still works, so any difference shows as a solution that isn't listed.
fn Work.go_on_with_trial(
  self,
  prune: Pruning,
  square: Size,
  current: Search,
  edit effort: Int,
) -> (Event?, Stage?) {
  proved require @can_be_at(:in_trial(prune, square, current))
  claim @is_sound_step(:in_trial(prune, square, current), result)

  match current.advance(max_slides_per_step, edit effort) {
    :paused(next) | :deeper(next) => (none, :in_trial(prune, square, next))
    :ended(:solution(moves, next)) if prune.listed.has(moves) => {
      (none, :in_trial(prune, square, next))
    }
    :ended(:solution(_, _)) => @end_trial(prune, square, :needed)
    :ended(:no_more) => @end_trial(prune, square, :cleared)
    :ended(:undecided(_)) => @end_trial(prune, square, :undecided)
  }
}

fn Work.end_trial(self, prune: Pruning, square: Size, outcome: Outcome) -> (Event?, Stage?) {
  proved require @can_be_at(:between_trials(prune)), prune.next_rock() == square
  proved require pruning.is_outcome(
    outcome,
    prune.original,
    rocks.cleared(prune.so_far.board, square),
  )
  claim result.0 is some(:trial(trial)) and trial.outcome == outcome
  claim result.1 is some(:between_trials(_)) and is_honest(result.0, result.1, @job, @reported)

  (trial, next) = prune.settle(square, outcome)
  (:trial(trial), :between_trials(next))
}

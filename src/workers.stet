// Runs one connection's jobs side by side. The connection's own task says which jobs it wants and
// collects their reports, so only that task touches the session or the socket.
import cores
import tasks
import ./jobs { Job, JobId }
import ./rota { Ticket }
import ./turns { Report, Turn, Work }

// Beyond this, jobs wait for the editor to read, so a slow one can't fill the server's memory.
const max_unread_reports = 64

pub const job_limits: tasks.Limits = tasks.Limits { memory: 8 << 20 }

pub shared port Desk = Trays {
  signals,
  assign,
  next_job,
  is_wanted,
  has_room,
  post,
  has_reports,
  take_reports,
}

pub data Signals { jobs_changed: tasks.Notify, reports_changed: tasks.Notify }

// A panic in one of its methods would end the server, so they only move things between lists.
pub type Trays {
  wakers: Signals,
  wanted: List<JobId> = [],
  waiting: Deque<Job> = Deque(),
  reports: List<Report> = [],
}

pub fn Trays.new() -> Trays {
  Trays {
    wakers: Signals { jobs_changed: tasks.Notify.new(), reports_changed: tasks.Notify.new() },
  }
}

fn Trays.signals(self) -> Signals { @wakers }

// Starts the fresh jobs, and cancels each job that isn't wanted.
fn Trays.assign(edit self, take fresh: List<Job>, take wanted: List<JobId>) {
  for job in take fresh { @waiting.push_back(job) }
  @waiting.retain(job => wanted.has(job.id))
  @wanted = wanted
  @wakers.jobs_changed.wake_all()
}

fn Trays.next_job(edit self) -> Job? { @waiting.pop_front() }

fn Trays.is_wanted(self, job: JobId) -> Bool { @wanted.has(job) }

fn Trays.has_room(self) -> Bool { @reports.size < max_unread_reports }

fn Trays.post(edit self, take report: Report) {
  @reports.push(report)
  @wakers.reports_changed.wake_all()
}

fn Trays.has_reports(self) -> Bool { not @reports.is_empty() }

fn Trays.take_reports(edit self) -> List<Report> {
  if @has_reports() { @wakers.reports_changed.wake_all() }
  replace(edit @reports, [])
}

// Runs until it's canceled. The session limits the number of jobs, so none waits for another.
pub fn run_jobs(limits: tasks.Limits) {
  jobs_changed = Desk.signals().jobs_changed
  _member = rota.Member.new(editor_number())
  tasks.workers(
    max_tasks: tasks.unlimited,
    () => jobs_changed.wait_for_item(() => Desk.next_job()),
    job => tasks.cancel_when(
      () => run_job(Frozen.of(job), limits),
      () => {
        _ = jobs_changed.wait_until(forever, () => not Desk.is_wanted(job.id))
      },
    ),
  )
}

fn run_job(job: Frozen<Job>, limits: tasks.Limits) {
  // However a job ends, even by a panic or a limit, it hands over a `done`.
  claim has_sent_done(job)

  tasks.isolated(limits: limits, () => work_through(job)) catch tasks.StopReport(why) {
    if not tasks.is_canceled() { Log.line("a search was stopped: {why}") }
    send(Report.of_failure(job))
  }
}

spec fn has_sent_done(job: Frozen<Job>) -> Bool {
  any send(report) returned _ { report.job == job and report.event is :done(_) }
}

fn work_through(job: Frozen<Job>) {
  claim has_sent_done(job)

  var work = Work.new(job), ticket = Ticket.new(editor_number())
  loop {
    invariant work.job == job

    Turn { reports, next } = take_turn(work, edit ticket) else return send(Report.of_failure(job))
    for report in reports { send(report) }
    match take next {
      :more(rest) => work = rest
      :done(last) => return send(last)
    }
  }
}

// Runs a turn on a helper thread, which leaves the main thread free to answer commands. Returns
// none if the job is canceled or the runtime refuses it.
fn take_turn(work: Work, edit ticket: Ticket) -> Turn? {
  try rota.with_core(edit ticket, () => cores.compute(() => work.take_turn()))
}

// The rota needs a number for each connection that no other has. Every waker is already unique in
// the process, so the desk lends it one, and connections needn't share a counter.
fn editor_number() -> Int { Desk.signals().jobs_changed.to_int() }

// A canceled job sends nothing.
fn send(take report: Report) {
  has_room = Desk.signals().reports_changed.wait_until(forever, () => Desk.has_room())
  if has_room and not tasks.is_canceled() { Desk.post(report) }
}

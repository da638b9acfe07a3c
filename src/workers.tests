import ./crowds { Frost, Weather }
import ./helpers { job_on }
import ./jobs { Question }
import ./model { Sketch }
import ./rota { Cores, Rota }
import ./samples { pond, quarry }

with Desk = Trays.new(), Cores = Rota.new(cores.count())

const budget = 100

fn with_workers(test_body: fn()) { tasks.cancel_when(test_body, () => run_jobs(job_limits)) }

fn start(fresh: List<Job>) { Desk.assign(fresh, fresh.map(job => job.id)) }

// Takes reports until no more come.
fn collect() -> List<Report> {
  var reports = List<Report>()
  loop {
    _ = tasks.sleep(1s)
    if not Desk.has_reports() { return reports }
    reports += Desk.take_reports()
  }
}

fn finished(reports: [Report]) -> List<Int> {
  reports.filter(report => report.event is :done(_)).map(report => report.job.id.number).sorted()
}

test "jobs wait while 64 reports are unread, however long that is, and lose none" {
  with_workers(() => {
    start([job_on(quarry, :rocks, budget), job_on(quarry, :rocks, budget, number: 1)])
    _ = tasks.sleep(24h)
    first = Desk.take_reports()
    expect first.size == 64

    rest = collect()
    expect first.size + rest.size == 2 * 303 and finished(rest) == [0, 1]
  })
}

test "a job that's no longer wanted stops, and the others go on" {
  with_workers(() => {
    kept = job_on(quarry, :rocks, budget, number: 1)
    start([job_on(quarry, :rocks, budget), kept])
    _ = tasks.sleep(1s)
    Desk.assign([], [kept.id])
    _ = tasks.sleep(1s)
    _ = Desk.take_reports()

    rest = collect()
    expect rest.all(report => report.job.id == kept.id) and finished(rest) == [1]
  })
}

test "a job that's canceled while it waits never starts" {
  start([job_on("SG", :solve, budget)])
  Desk.assign([], [])
  expect Desk.next_job() is none
}

test "while later turns get no core, a job that needs them waits and a short one doesn't" {
  with Cores, Weather = Frost.new() {
    with_workers(() => {
      start([job_on(quarry, :rocks, budget), job_on(pond, :hint([:down]), budget, number: 1)])
      expect finished(collect()) == [1]
      Weather.thaw()
      expect finished(collect()) == [0]
    })
  }
}

test "a long job doesn't wait while any core is free" {
  expect cores.count() >= 2
  with_workers(
    () => tasks.cancel_when(
      () => {
        _ = tasks.sleep(1s)
        start([job_on(quarry, :rocks, budget)])
        expect finished(collect()) == [0]
      },
      () => {
        _ = tasks.map_index(cores.count() - 1, _ => {
          var ticket = Ticket.new(-1)
          rota.with_core(edit ticket, () => tasks.sleep(forever))
        })
      },
    )
  )
}

test "a job on a small board takes one turn, however many rocks or rounds it has" (
  sketch: Sketch,
  question: Question,
) {
  with Cores, Weather = Frost.new() {
    with_workers(() => {
      start([job_on(sketch.drawing(), question, budget)])
      expect finished(collect()) == [0]
    })
  }
}

type Editors = Int where 1 <= it <= 12
type Searches = Int where 1 <= it <= 255
type Rows = Int where 1 <= it <= 30

test "a job of a few turns passes the long ones, however many its own editor and others have" (
  editors: Editors,
  searches: Searches,
  rows: Rows,
) {
  own = editor_number()
  with_workers(
    () => tasks.cancel_when(
      () => {
        _ = tasks.sleep(50ms)

        // It takes up to seven turns, and a core comes free at least every 3 ms.
        job = job_on(quarry[..10 + 11 * each(rows, 30)], :rocks, budget)
        started = Clock.monotonic()
        start([job])
        while finished(Desk.take_reports()).is_empty() {
          _ = Desk.signals().reports_changed.wait_until(forever, () => Desk.has_reports())
        }

        expect Clock.monotonic() - started <= 30ms
      },
      () => {
        _ = tasks.map_index(editors, i => crowds.keep_searching(own + i, searches))
      },
    )
  )
}

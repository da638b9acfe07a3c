import ./protocol
import ./turns { Work }

fn solving(level: Name) -> Request { Request { level, question: :solve, budget: 100 } }

fn text_of(notices: [Notice]) -> Text { notices.map(each => protocol.notice_line(each)).join("") }

fn first_report(job: Job) -> Report {
  Work.new(Frozen.of(job)).step().report else panic("no report")
}

fn last_report(job: Job) -> Report { Report.of_failure(Frozen.of(job)) }

// Searches s and t are on the pond, and u is on the lake.
fn busy_session() -> Session {
  var session = Session.new()
  for name in ["pond", "lake"] { _ = session.put_board(name, Board.parse("S.G")) }
  _ = session.start("s", solving("pond"))
  _ = session.start("t", solving("pond"))
  _ = session.start("u", solving("lake"))
  session
}

test "an edit restarts that board's searches, and leaves the others alone" {
  var session = busy_session()
  before = session.running_jobs()
  expect text_of(session.put_board("pond", Board.parse("S~G")))
    == "done s 1 outdated\nstarted s 2\ndone t 1 outdated\nstarted t 2\n"
  expect session.jobs_since(3).map(job => job.board.drawing()) == ["S~G", "S~G"]
  expect session.running_jobs().filter(job => before.has(job)).map(job => job.tag) == ["u"]
}

test "a report that was on its way at an edit is dropped" {
  var session = busy_session()
  outdated = session.jobs_since(0)[0]
  _ = session.put_board("pond", Board.parse("S~G"))
  expect session.hear(last_report(outdated)) is none
  expect session.hear(first_report(session.jobs_since(0)[0]))
    == Notice { tag: "s", revision: 2, event: :done(:verdict(:impossible)) }
}

test "putting the same board again restarts nothing" {
  var session = busy_session()
  expect session.put_board("pond", Board.parse("S.G")).is_empty()
  expect session == busy_session()
}

test "dropping a board cancels its searches, even if it's put back at once" {
  var session = busy_session()
  dropped = session.jobs_since(0)[0]
  expect text_of(session.drop_board("pond")) == "done s 1 canceled\ndone t 1 canceled\n"
  expect session.running_jobs().map(job => job.tag) == ["u"]

  _ = session.put_board("pond", Board.parse("S~G"))
  _ = session.start("s", solving("pond"))
  expect session.hear(first_report(dropped)) is none
}

test "a connection has at most 256 searches, and one that ends makes room" {
  var session = busy_session()
  for i in 3..256 { _ = session.start("s{i}", solving("pond")) }
  expect session.start("more", solving("pond")) fails :too_many_searches
  _ = session.hear(last_report(session.jobs_since(0)[0]))
  expect text_of(session.start("more", solving("pond"))) == "started more 1\n"
}

// With only two of each, random steps often meet.
type Place = pond | lake
type Label = s | t

type Step =
  | put(Place, is_thawed: Bool)
  | drop(Place)
  | start(Label, Place, is_watch: Bool)
  | cancel(Label)
  | report(job: u8, is_last: Bool)  // Any job that ever started may report, at any time.

// What an editor can work out from the notices alone: the revision of each search that's running.
fn follow(edit running: Map<Text, Int>, notice: Notice) {
  expect running.get(notice.tag) == if notice.event is :started { none } else { notice.revision }
  if notice.event is :started { running[notice.tag] = notice.revision }
  if notice.event is :done(_) { running.swap_remove(notice.tag) }
}

fn take_step(edit session: Session, step: Step, started: [Job]) -> List<Notice> {
  match step {
    :put(place, is_thawed) => {
      session.put_board(place.name, Board.parse(if is_thawed { "S~G" } else { "S.G" }))
    }
    :drop(place) => session.drop_board(place.name)
    :start(tag, place, is_watch) =>
      session.start(tag.name, Request { ..solving(place.name), is_watch })
    :cancel(tag) => session.cancel(tag.name)
    :report(index, is_last) => {
      if started.is_empty() { return [] }
      job = started[index % started.size]
      before = copy session
      notice = session.hear(if is_last { last_report(job) } else { first_report(job) })
      expect (notice is not none) == before.running_jobs().has(job.id)

      heard = notice else return []
      level = before.level(before.requests[heard.tag].request.level)
      expect level == Level { board: job.board, revision: heard.revision }
      [heard]
    }
  }
}

test "each start gets one done, and only current boards are heard of" (steps: List<Step>) {
  var session = Session.new(), started = List<Job>(), running = Map<Text, Int>()
  _ = session.put_board("pond", Board.parse("S.G"))
  for step in steps {
    notices = take_step(edit session, step, started) catch SessionError(_) { [] }
    for notice in notices { follow(edit running, notice) }
    started += session.jobs_since(started.size)
    expect started.size == session.jobs_started
    expect session.running_jobs().map(job => job.tag).sorted() == running.keys().sorted()
  }
}

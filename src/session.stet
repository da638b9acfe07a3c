// What the server knows about one connection. Nothing here waits, and no other connection sees it.
import ./board { Board }
import ./jobs { Ending, Event, Job, JobId, Question }
import ./turns { Report }

const max_levels = 256
const max_searches = max_levels  // So that a script can check all of its boards at once.

pub type Name = Text where 1 <= it.size <= 64, it.bytes.all(byte => is_name_byte(byte))

fn is_name_byte(byte: u8) -> Bool {
  byte.is_letter() or byte.is_digit() or byte is '.' | '-' | '_'
}

// The revision starts at 1, and goes up whenever the board changes.
pub data Level { board: Board, revision: Int }

// A watch is a background check: it stays open once it's answered, and runs again after each edit.
pub data Request { level: Name, question: Question, budget: Size, is_watch: Bool = false }

// A request that still holds its tag, with its latest job. The protocol calls this a search, though
// one job may run the solver's `Search` many times.
type OpenRequest { request: Request, revision: Int, job: Job, is_running: Bool = true }

fn OpenRequest.new(id: JobId, take request: Request, level: Level) -> OpenRequest {
  job = Job { id, board: level.board, question: request.question, budget: request.budget }
  OpenRequest { request, revision: level.revision, job }
}

// What to tell the editor when a search is cut short. A watch that's at rest has already had its
// `done`.
fn OpenRequest.last_words(self, ending: Ending) -> List<Notice> {
  if not @is_running { return [] }
  [Notice { tag: @job.id.tag, revision: @revision, event: :done(ending) }]
}

// Something to tell the editor about the search with this tag.
pub data Notice { tag: Text, revision: Int, event: Event }

pub type Session {
  levels: Map<Text, Level> = Map(),
  requests: Map<Text, OpenRequest> = Map(),
  pub readonly jobs_started: Int = 0,
}
  claim @levels.size <= 256
  // Each job asks just what was requested, and is never on an outdated board.
  claim every tag, open in @requests { open.job.id.tag == tag and is_up_to_date(open, @levels) }
  // Only a watch stays open once it's answered.
  claim every _, open in @requests { open.is_running or open.request.is_watch }
  // A new job's number has never been used, so an earlier job's report can't pass for one of its
  // own.
  claim every _, open in @requests { open.job.id.number < @jobs_started }
  claim every method { @jobs_started >= old @jobs_started }

spec fn is_up_to_date(open: OpenRequest, levels: Map<Text, Level>) -> Bool {
  levels.get(open.request.level) is some(level)
    and open.job.board == level.board
    and open.revision == level.revision
    and open.job.question == open.request.question
    and open.job.budget == open.request.budget
}

// The search is running a job that started after the first `jobs_before`.
spec fn is_fresh(open: OpenRequest, request: Request, jobs_before: Int) -> Bool {
  open.request == request and open.is_running and open.job.id.number >= jobs_before
}

spec fn changes_only(tag: Str, before: Session, after: Session) -> Bool {
  identical(after.levels, before.levels) and every other: Text {
    other == tag or after.requests.get(other) == before.requests.get(other)
  }
}

spec fn keeps_other_levels(name: Str, before: Map<Text, Level>, after: Map<Text, Level>) -> Bool {
  every other: Text { other == name or after.get(other) == before.get(other) }
}

spec fn notices_for(tag: Str, notices: [Notice]) -> [Notice] {
  notices.filter(notice => notice.tag == tag)
}

spec fn farewell(open: OpenRequest, ending: Ending) -> [Notice] {
  done = Notice { tag: open.job.id.tag, revision: open.revision, event: :done(ending) }
  if open.is_running { [done] } else { [] }
}

spec fn restart_notices(open: OpenRequest, revision: Int) -> [Notice] {
  farewell(open, :outdated) + [Notice { tag: open.job.id.tag, revision, event: :started }]
}

// An editor who knew what was running `before`, and reads these notices, knows what's running
// `after`. So no search ends unannounced, ends twice, or speaks outside its `started` and `done`.
spec fn keeps_editor_informed(before: Session, notices: [Notice], after: Session) -> Bool {
  every tag: Text {
    leads_from(
      running_revision(before, tag),
      notices_for(tag, notices),
      running_revision(after, tag),
    )
  }
}

spec fn running_revision(session: Session, tag: Str) -> Int? {
  if session.requests.get(tag) is some(open) and open.is_running { open.revision } else { none }
}

// `from` and `to` are the revision that one tag's search is running on, if it is.
spec fn leads_from(from: Int?, notices: [Notice], to: Int?) -> Bool {
  decreases notices.size

  notice = notices.first() else return from == to
  match notice.event {
    :started => from is none and leads_from(notice.revision, notices[1..], to)
    :done(_) => from == notice.revision and leads_from(none, notices[1..], to)
    :depth(_) | :base(_) | :rock(_) | :solution(_) | :trial(_) =>
      from == notice.revision and leads_from(from, notices[1..], to)
  }
}

pub table SessionError | message: Str {
  unknown_board        | "no board has that name"
  unknown_search       | "no search has that tag"
  tag_in_use           | "another search has that tag"
  too_many_searches    | "a connection has at most 256 searches"
  too_many_boards      | "a connection has at most 256 boards"
}

pub fn Session.new() -> Session { Session {} }

pub fn Session.level(self, name: Str) -> read Level {
  @levels.get(name) else fail SessionError.unknown_board
}

// Adds a board or replaces one. If that changes it, each of its searches starts again.
pub fn Session.put_board(edit self, name: Str, board: Board) -> List<Notice> {
  claim keeps_editor_informed(old self, if succeeds { result } else { [] }, self)
  claim if succeeds { @levels.get(name)?.board == board }
  claim succeeds == ((old @levels).has(name) or old @levels.size < 256)
  claim if fails { identical(self, old self) }
  claim if succeeds {
    @levels.get(name)?.revision == match (old @levels).get(name) {
      none => 1
      some(was) => if was.board == board { was.revision } else { was.revision + 1 }
    }
  }

  claim keeps_other_levels(name, old @levels, @levels)
  claim every tag, _ in @requests { (old @requests).has(tag) }
  claim every tag, before in old @requests {
    if before.request.level == name and before.job.board != board {
      @requests.get(tag) is some(after) and is_fresh(after, before.request, old @jobs_started)
    } else {
      @requests.get(tag) == before
    }
  }

  // The editor is told that each of those is outdated and has started again, and nothing else.
  claim every tag: Text {
    if succeeds {
      notices_for(tag, result)
        == if (old @requests).get(tag) is some(before)
            and before.request.level == name
            and before.job.board != board {
              restart_notices(before, @levels[name].revision)
            } else {
              []
            }
    }
  }

  if not @levels.has(name) and @levels.size >= max_levels { fail SessionError.too_many_boards }
  if @levels.get(name) is some(level) and level.board == board { return [] }
  level = Level { board, revision: (@levels.get(name)?.revision else 0) + 1 }
  @levels[name] = level

  var notices = List<Notice>()
  for tag, edit open in @requests {
    invariant @jobs_started >= old @jobs_started
    invariant every _, after in @requests { after.job.id.number < @jobs_started }
    invariant every key, after in @requests {
      (old @requests).get(key) is some(before)
        and if _rest.has(key) or before.request.level != name {
          after == before
        } else {
          after.job.id.tag == key
            and is_fresh(after, before.request, old @jobs_started)
            and is_up_to_date(after, @levels)
        }
    }

    invariant every key: Text {
      notices_for(key, notices)
        == if (old @requests).get(key) is some(before)
            and before.request.level == name
            and not _rest.has(key) {
              restart_notices(before, level.revision)
            } else {
              []
            }
    }

    if open.request.level != name { continue }
    notices += open.last_words(:outdated)
    open = OpenRequest.new(JobId { tag, number: @jobs_started }, open.request, level)
    @jobs_started += 1
    notices.push(Notice { tag, revision: level.revision, event: :started })
  }

  notices
}

// Forgets a board, and cancels its searches.
pub fn Session.drop_board(edit self, name: Str) -> List<Notice> {
  claim keeps_editor_informed(old self, if succeeds { result } else { [] }, self)
  claim succeeds == (old @levels).has(name)
  claim not @levels.has(name) and keeps_other_levels(name, old @levels, @levels)
  claim every tag: Text {
    if (old @requests).get(tag) is some(before) and before.request.level == name {
      not @requests.has(tag)
        and succeeds
        and notices_for(tag, result) == farewell(before, :canceled)
    } else {
      @requests.get(tag) == (old @requests).get(tag)
        and (fails or notices_for(tag, result).is_empty())
    }
  }

  if not @levels.has(name) { fail SessionError.unknown_board }
  var notices = List<Notice>()
  for _, open in @requests {
    invariant every tag: Text {
      notices_for(tag, notices)
        == if @requests.get(tag) is some(before)
            and before.request.level == name
            and not _rest.has(tag) {
              farewell(before, :canceled)
            } else {
              []
            }
    }

    if open.request.level == name { notices += open.last_words(:canceled) }
  }

  @requests.retain((_, open) => open.request.level != name)
  @levels.swap_remove(name)
  notices
}

pub fn Session.start(edit self, tag: Str, request: Request) -> List<Notice> {
  claim keeps_editor_informed(old self, if succeeds { result } else { [] }, self)
  claim succeeds
    == (not (old @requests).has(tag) and old @requests.size < 256 and @levels.has(request.level))

  // However slow the searches are, there's room to check every board at once.
  claim if old @requests.size < @levels.size { never fails :too_many_searches }
  claim if fails { identical(self, old self) }
  claim if succeeds {
    @requests.get(tag) is some(open)
      and is_fresh(open, request, old @jobs_started)
      and result == [Notice { tag, revision: open.revision, event: :started }]
  }

  claim changes_only(tag, old self, self)

  if @requests.has(tag) { fail SessionError.tag_in_use }
  if @requests.size >= max_searches { fail SessionError.too_many_searches }
  level = copy @level(request.level)
  @requests[tag] = OpenRequest.new(JobId { tag, number: @jobs_started }, request, level)
  @jobs_started += 1
  [Notice { tag, revision: level.revision, event: :started }]
}

pub fn Session.cancel(edit self, tag: Str) -> List<Notice> {
  claim keeps_editor_informed(old self, if succeeds { result } else { [] }, self)
  claim if (old @requests).get(tag) is some(open) {
    succeeds and result == farewell(open, :canceled)
  } else {
    fails :unknown_search
  }

  claim not @requests.has(tag) and changes_only(tag, old self, self)

  open = @requests.swap_remove(tag) else fail SessionError.unknown_search
  open.last_words(:canceled)
}

// Takes in a job's report. It may have been on its way when the job was canceled, and is then
// dropped.
pub fn Session.hear(edit self, report: Report) -> Notice? {
  claim keeps_editor_informed(old self, if result is some(notice) { [notice] } else { [] }, self)

  // The editor only hears of a search's current board, and hears all that its job reports.
  claim (result is not none)
    == ((old @requests).get(report.job.id.tag) is some(open)
      and open.is_running
      and open.job == report.job.value)
  claim if result is some(notice) {
    notice.event == report.event
      and notice.tag == report.job.id.tag
      and (old @requests).get(notice.tag) is some(open)
      and open.request.question == report.job.question
      and open.request.budget == report.job.budget
      and @levels.get(open.request.level)
        == Level { board: report.job.board, revision: notice.revision }
  }

  // A `done` frees the tag, or puts a watch to rest, and no other report changes anything.
  claim if result?.event is some(:done(_))
      and (old @requests).get(report.job.id.tag) is some(open) {
    @requests.get(report.job.id.tag)
      == if open.request.is_watch { OpenRequest { ..open, is_running: false } } else { none }
  } else {
    @requests.get(report.job.id.tag) == (old @requests).get(report.job.id.tag)
  }

  claim changes_only(report.job.id.tag, old self, self)

  Report { job, event } = report
  edit open = @requests.get(job.id.tag) else return none
  if open.job != job.value or not open.is_running { return none }
  notice = Notice { tag: job.id.tag, revision: open.revision, event }
  if event is :done(_) {
    open.is_running = false
    if not open.request.is_watch { @requests.swap_remove(job.id.tag) }
  }

  notice
}

pub fn Session.running_jobs(self) -> List<JobId> {
  claim every _, open in @requests {
    if open.is_running { result.has(open.job.id) }
  }

  claim every id in result {
    @requests.get(id.tag) is some(open) and open.is_running and open.job.id == id
  }

  @requests.filter_map((_, open) => if open.is_running { open.job.id } else { none })
}

// The open searches' jobs that have started since `jobs_started` was `count`.
pub fn Session.jobs_since(self, count: Int) -> List<Job> {
  claim every _, open in @requests {
    if open.job.id.number >= count { result.has(open.job) }
  }

  claim every job in result {
    job.id.number >= count and @requests.get(job.id.tag)?.job == job
  }

  @requests.filter_map((_, open) => if open.job.id.number >= count { open.job } else { none })
}

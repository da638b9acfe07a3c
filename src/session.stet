// What the server knows about one connection. Nothing here waits, and no other connection sees it.
import ./board { Board }
import ./jobs { Event, Job, JobId, Question }

const max_levels = 256
const max_searches = 32

pub type Name = Text where 1 <= it.size <= 64, it.bytes.all(byte => is_name_byte(byte))

fn is_name_byte(byte: u8) -> Bool {
  byte.is_letter() or byte.is_digit() or byte is '.' | '-' | '_'
}

// The revision starts at 1, and goes up whenever the board changes.
pub data Level { board: Board, revision: Int }

pub data Request { level: Name, question: Question, budget: Size }

// A request that's still open, with the job that's working on it.
type Search { request: Request, revision: Int, job: Job }

fn Search.new(id: JobId, request: Request, level: Level) -> Search {
  job = Job { id, board: level.board, question: request.question, budget: request.budget }
  Search { request, revision: level.revision, job }
}

// Something to tell the editor about the search with this tag.
pub data Notice { tag: Text, revision: Int, event: Event }

pub type Session {
  levels: Map<Text, Level> = Map(),
  searches: Map<Text, Search> = Map(),
  pub readonly jobs_started: Int = 0,
}

pub table SessionError | message: Str {
  unknown_board        | "no board has that name"
  unknown_search       | "no search has that tag"
  tag_in_use           | "another search has that tag"
  too_many_searches    | "a connection has at most 32 searches"
  too_many_boards      | "a connection has at most 256 boards"
}

pub fn Session.new() -> Session { Session {} }

pub fn Session.level(self, name: Str) -> read Level {
  @levels.get(name) else fail SessionError.unknown_board
}

// Adds a board or replaces one. If that changes it, each of its searches starts again.
pub fn Session.put_board(edit self, name: Str, board: Board) -> List<Notice> {
  if not @levels.has(name) and @levels.size >= max_levels { fail SessionError.too_many_boards }
  if @levels.get(name) is some(level) and level.board == board { return [] }
  level = Level { board, revision: (@levels.get(name)?.revision else 0) + 1 }
  @levels[name] = level

  var notices = List<Notice>()
  for tag, edit search in @searches {
    if search.request.level != name { continue }
    notices.push(Notice { tag, revision: search.revision, event: :done(:outdated) })
    search = Search.new(JobId { tag, number: @jobs_started }, search.request, level)
    @jobs_started += 1
    notices.push(Notice { tag, revision: level.revision, event: :started })
  }

  notices
}

// Forgets a board, and cancels its searches.
pub fn Session.drop_board(edit self, name: Str) -> List<Notice> {
  if not @levels.has(name) { fail SessionError.unknown_board }
  var notices = List<Notice>()
  for tag, search in @searches {
    if search.request.level != name { continue }
    notices.push(Notice { tag, revision: search.revision, event: :done(:canceled) })
  }

  @searches.retain((_, search) => search.request.level != name)
  @levels.swap_remove(name)
  notices
}

pub fn Session.start(edit self, tag: Str, request: Request) -> List<Notice> {
  if @searches.has(tag) { fail SessionError.tag_in_use }
  if @searches.size >= max_searches { fail SessionError.too_many_searches }
  level = copy @level(request.level)
  @searches[tag] = Search.new(JobId { tag, number: @jobs_started }, request, level)
  @jobs_started += 1
  [Notice { tag, revision: level.revision, event: :started }]
}

pub fn Session.cancel(edit self, tag: Str) -> List<Notice> {
  search = @searches.swap_remove(tag) else fail SessionError.unknown_search
  [Notice { tag, revision: search.revision, event: :done(:canceled) }]
}

// Takes in a job's report. It may have been on its way when the job was canceled, and is then
// dropped.
pub fn Session.hear(edit self, job: JobId, event: Event) -> Notice? {
  search = try @searches.get(job.tag)
  if search.job.id != job { return none }
  notice = Notice { tag: job.tag, revision: search.revision, event }
  if event is :done(_) { @searches.swap_remove(job.tag) }
  notice
}

pub fn Session.running_jobs(self) -> List<JobId> { @searches.map((_, search) => search.job.id) }

// The running jobs that have started since `jobs_started` was `count`.
pub fn Session.jobs_since(self, count: Int) -> List<Job> {
  @searches.filter_map((_, search) => if search.job.id.number >= count { search.job } else { none })
}

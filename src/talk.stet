// Handles one connection: it answers each command, and passes on what the searches report.
import net
import tasks
import server/listener
import ./board { Board, BoardError }
import ./protocol { Command, SyntaxError, error_line }
import ./session { Notice, Session, SessionError }
import ./workers { Desk, Trays }

const max_line_size = 16 << 10

// Once an editor has finished sending, neither a shutdown nor a reset ends its connection's wait.
const check_interval = 250ms

pub const options: listener.Options = listener.Options {
  shutdown_timeout: 4s,
  read_timeout: 60s,
  request_read_timeout: 60s,  // Otherwise each byte of a line would buy another 60 s.
  files_per_connection: 0,
  memory_per_connection: 8 << 20,

  // Its 256 jobs count toward this, and each may hold up to 1.7 MB of estimates.
  limits: tasks.Limits { cpu: :per_slice(10s), memory: 512 << 20 },
}

pub fn handle_connection(
  edit connection: listener.Connection,
  job_limits: tasks.Limits = workers.job_limits,
) {
  with Desk = Trays.new() {
    tasks.cancel_when(() => converse(edit connection), () => workers.run_jobs(job_limits))
  }
}

fn converse(edit connection: listener.Connection) {
  var session = Session.new(), is_first_line = true
  reports_changed = Desk.signals().reports_changed
  loop {
    pass_on_reports(edit connection, edit session)
    input = connection.read_line_or(
      max_line_size,
      reports_changed,
      () => Desk.has_reports(),
    ) catch :closed {
      return finish_searches(edit connection, edit session)
    }

    line = input else continue

    jobs_before = session.jobs_started
    reply = answer(edit session, line.utf8_lossy())
    Desk.assign(session.jobs_since(jobs_before), session.running_jobs())
    connection.send(reply.text)

    // A client that doesn't begin with a command may be speaking another protocol.
    if is_first_line and reply.is_stray { return }
    is_first_line = false

    // The boards go with the connection, so a designer's coffee break mustn't end it.
    connection.idle_timeout = forever
  }
}

// An editor that has finished sending may still be reading, so its searches go on to their ends.
fn finish_searches(edit connection: listener.Connection, edit session: Session) {
  claim if succeeds { session.running_jobs().is_empty() }

  reports_changed = Desk.signals().reports_changed
  while not session.running_jobs().is_empty() {
    connection.flush()
    _ = connection.wait_for(reports_changed, check_interval, () => Desk.has_reports())
    if listener.is_draining() { fail listener.EndReason.draining }

    // A write to an editor that has gone may succeed, and the next one may be a minute away.
    if Net.peek(connection.socket) is :broken { fail listener.EndReason.aborted }
    pass_on_reports(edit connection, edit session)
  }
}

fn pass_on_reports(edit connection: listener.Connection, edit session: Session) {
  notices = Desk.take_reports().filter_map(report => session.hear(report))
  connection.send(lines_for(notices))
  connection.mark_idle()
}

fn lines_for(notices: [Notice]) -> Text {
  notices.map(notice => protocol.notice_line(notice)).join("")
}

// `is_stray` means that the line was empty, or an unknown command.
data Reply { text: Text, is_stray: Bool = false }

fn answer(edit session: Session, line: Str) -> Reply {
  claim if result.is_stray or protocol.parse_command failed _ { identical(session, old session) }

  Reply { text: run_command(edit session, protocol.parse_command(line)) } catch error {
    match error {
      SyntaxError(e) => Reply { text: error_line(e.name, e.message), is_stray: e is :not_a_command }
      BoardError(e) => Reply { text: error_line(e.name, e.message) }
      SessionError(e) => Reply { text: error_line(e.name, e.message) }
    }
  }
}

fn run_command(edit session: Session, command: Command) -> Text {
  match command {
    :put_board(name, board) => put_board(edit session, name, board)
    :edit_square(name, column, row, symbol) => {
      put_board(edit session, name, session.level(name).board.with_symbol(column, row, symbol))
    }
    :drop_board(name) => "ok\n" + lines_for(session.drop_board(name))
    :show(name) => {
      level = session.level(name)
      "ok {level.revision} {level.board.drawing()}\n"
    }
    :start(tag, request) => "ok\n" + lines_for(session.start(tag, request))
    :cancel(tag) => "ok\n" + lines_for(session.cancel(tag))
  }
}

fn put_board(edit session: Session, name: Str, board: Board) -> Text {
  notices = session.put_board(name, board)
  "ok {session.level(name).revision}\n" + lines_for(notices)
}

// The listener calls this whenever a connection ends, unless handle_connection returned normally.
pub fn send_goodbye(socket: net.Conn, reason: listener.EndReason) {
  match reason {
    :full => _ = Net.write(socket, "bye full\n")
    :draining => _ = Net.write(socket, "bye shutting_down\n")
    :idle => _ = Net.write(socket, "bye idle\n")
    :too_long => _ = Net.write(socket, "bye line_too_long\n")
    :stopped(_) | :closed | :aborted => {}
  }
}

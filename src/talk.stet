// Handles one connection: it reads each line, carries it out, and sends the reply.
import net
import tasks
import server/listener
import ./board { BoardError }
import ./protocol { Command, SyntaxError, error_line }
import ./session { Session, SessionError }

const max_line_size = 16 << 10

pub const options: listener.Options = listener.Options {
  shutdown_timeout: 4s,
  read_timeout: 60s,
  files_per_connection: 0,
  memory_per_connection: 2 << 20,
  limits: tasks.Limits { cpu: :per_slice(10s), memory: 16 << 20 },
}

pub fn handle_connection(edit connection: listener.Connection) {
  var session = Session.new()
  loop {
    connection.mark_idle()
    line = connection.read_line(max_line_size)
    reply = answer(edit session, line.utf8_lossy())
    connection.send(reply.text)
    if reply.is_last { return }

    // The boards go with the connection, so a designer's coffee break mustn't end it.
    connection.idle_timeout = forever
  }
}

data Reply { text: Text, is_last: Bool = false }

// A line that isn't a command is the last, since the client may be speaking another protocol.
fn answer(edit session: Session, line: Str) -> Reply {
  Reply { text: run_command(edit session, protocol.parse_command(line)) } catch error {
    match error {
      SyntaxError(e) => Reply { text: error_line(e.name, e.message), is_last: e is :not_a_command }
      BoardError(e) => Reply { text: error_line(e.name, e.message) }
      SessionError(e) => Reply { text: error_line(e.name, e.message) }
    }
  }
}

fn run_command(edit session: Session, command: Command) -> Text {
  match command {
    :put_board(name, board) => {
      session.put_board(name, board)
      "ok {session.level(name).revision}\n"
    }
    :show(name) => {
      level = session.level(name)
      "ok {level.revision} {level.board.drawing()}\n"
    }
  }
}

// The listener calls this whenever a connection ends, unless handle_connection returned normally.
pub fn send_goodbye(socket: net.Conn, reason: listener.EndReason) {
  match reason {
    :full => _ = Net.write(socket, "bye full\n")
    :draining => _ = Net.write(socket, "bye shutting_down\n")
    :idle => _ = Net.write(socket, "bye idle\n")
    :too_long => _ = Net.write(socket, "bye line_too_long\n")
    :stopped(_) | :closed | :aborted => {}
  }
}

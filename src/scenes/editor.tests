// What the scenes do as an editor, and how they read what comes back.
import net
import server/scenarios { wait, write_bytes, write_bytes_until }
import ../model
import ../samples { quarry }

pub const not_a_command = "error not_a_command that isn't a command\n"

// With such long tags, these eight searches send more than a connection holds unread.
pub const flood: Text =
  "board pit {quarry}\n" + List.filled_by(8, i => "rocks {"r".repeat(60)}{i} pit\n").join("")

// Sends text on the named connection, which stays open, and returns what arrives within a second.
pub fn send(connection: Str, text: Str) -> Text {
  write_bytes(connection, text, 1s).bytes().utf8_lossy()
}

pub fn receive(connection: Str) -> Text { send(connection, "") }

// Sends commands, and returns the lines that arrive until one starts with `last`.
pub fn send_until(connection: Str, text: Str, last: Str) -> List<Text> {
  reply = write_bytes_until(connection, text, 60s, so_far => {
    so_far.bytes().ends_with("\n") and so_far.bytes().contains("\n{last}")
  })

  reply.bytes().utf8_lossy().lines().map(line => "{line}")
}

// Sends text on a new connection, and closes its sending side.
pub fn send_and_finish(text: Str) -> net.Conn {
  connection = net.connect("127.0.0.1", 8090)
  connection.add(text)
  Net.shutdown(connection)
  connection
}

// Fails unless the server closes the connection cleanly.
pub fn read_to_end(connection: net.Conn) -> Text {
  var bytes = List<u8>()
  while connection.next() is some(more) { bytes += more }
  bytes.utf8_lossy()
}

// Returns what arrives within a second.
pub fn read_so_far(connection: net.Conn) -> Text {
  wait(1s)
  (connection.next() else []).utf8_lossy()
}

pub fn pipe_in(text: Str) -> Text { read_to_end(send_and_finish(text)) }

pub fn last_line(text: Str) -> Text { text.lines().last() else "" }

// One search's lines, apart from its start and its depths. `about` is its tag and its revision,
// which are left out too.
pub fn findings(reply: Str, about: Str = "s 1") -> List<Text> {
  lines =
    reply.lines().filter(line => line.contains(" {about} ") and not line.starts_with("depth "))
  lines.map(line => line.replace(" {about} ", " "))
}

pub fn without_progress(lines: [Text]) -> List<Text> {
  lines.filter(
    line => not ["depth ", "base ", "rock ", "trial "].any(start => line.starts_with(start))
  )
}

// What a search finds on a new connection. `rest` is the command's moves or budget.
pub fn ask(command: Str, drawing: Str, rest: Str = "") -> List<Text> {
  reply = pipe_in("board a {drawing}\n{command} s a {rest}\n")
  expect last_line(reply).starts_with("done s 1 ")
  findings(reply)
}

// Checks what the watches s, h, r, l and p say about one revision.
pub fn expect_the_models_answers(reply: Str, drawing: Str, played: Str, revision: Int) {
  lines: List<Text> =
    reply.lines().filter(line => not line.starts_with("depth ")).map(line => "{line}")
  expect lines[0] == "ok {revision}"
  for (tag, answers) in [
    ("s", ["done s {revision} {model.verdict(drawing)}"]),
    ("h", ["done h {revision} {model.hint(drawing, played)}"]),
    ("r", model.rock_lines(drawing, "r {revision}")),
    ("l", model.solution_lines(drawing, "l {revision}")),
    ("p", model.prune_lines(drawing, "p {revision}")),
  ] {
    expect lines.filter(line => line.contains(" {tag} ")) == ["started {tag} {revision}"] + answers
  }
}

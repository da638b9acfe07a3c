// The lines that an editor sends, and those that it gets back. README.md describes them.
import ./board { Board, BoardError }
import ./session { Name, SessionError }

pub type Command = put_board(name: Name, board: Board) | show(name: Name)

pub table SyntaxError | message: Str {
  not_a_command       | "that isn't a command"
  bad_arguments       | "the command has too few or too many words"
  bad_name            | "a name is 1 to 64 letters, digits, dots, dashes or underscores"
}

pub fn parse_command(line: Str) -> Command {
  match line.words().list() {
    ["board", name, drawing] => :put_board(parse_name(name), Board.parse(drawing))
    ["show", name] => :show(parse_name(name))
    ["board" | "show", ..] => fail SyntaxError.bad_arguments
    else => fail SyntaxError.not_a_command
  }
}

fn parse_name(word: Str) -> Name { Name.of(word) else fail SyntaxError.bad_name }

pub fn error_line(code: Str, message: Str) -> Text { "error {code} {message}\n" }

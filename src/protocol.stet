// The lines that an editor sends, and those that it gets back. README.md describes them.
import ./board { Board, BoardError, Symbol }
import ./hints { Hint }
import ./jobs { Ending, Question }
import ./search { Verdict }
import ./session { Name, Notice, Request }
import ./skating

const default_budget = 1_000_000
const max_budget = 1_000_000_000

pub type Command =
  | put_board(name: Name, board: Board)
  | edit_square(name: Name, column: Int, row: Int, symbol: Symbol)
  | drop_board(name: Name)
  | show(name: Name)
  | start(tag: Name, request: Request)
  | cancel(tag: Name)

pub table SyntaxError | message: Str {
  not_a_command       | "that isn't a command"
  bad_arguments       | "the command doesn't take those words"
  bad_name            | "a name is 1 to 64 letters, digits, dots, dashes or underscores"
  bad_moves           | "moves are the letters U, D, L and R, or - for none"
  bad_budget          | "a budget is a number from 1 to 1000000000"
}

pub fn parse_command(line: Str) -> Command {
  words = line.words().list()
  match words {
    ["board", name, drawing] => :put_board(parse_name(name), Board.parse(drawing))
    ["edit", name, column, row, symbol] => {
      :edit_square(parse_name(name), parse_place(column), parse_place(row), parse_symbol(symbol))
    }
    ["drop", name] => :drop_board(parse_name(name))
    ["show", name] => :show(parse_name(name))
    ["solve" | "hint" | "rocks" | "solutions" | "prune", ..] => parse_search(words, is_watch: false)
    ["watch", ..] => parse_search(words[1..], is_watch: true)
    ["cancel", tag] => :cancel(parse_name(tag))
    ["board" | "edit" | "drop" | "show" | "cancel", ..] => fail SyntaxError.bad_arguments
    else => fail SyntaxError.not_a_command
  }
}

fn parse_search(words: [Str], is_watch: Bool) -> Command {
  (question, rest) = match words {
    ["solve", _, _, ..] => (Question.solve, words[3..])
    ["rocks", _, _, ..] => (Question.rocks, words[3..])
    ["solutions", _, _, ..] => (Question.solutions, words[3..])
    ["prune", _, _, ..] => (Question.prune, words[3..])
    ["hint", _, _, moves, ..] => {
      (Question.hint(skating.parse_moves(moves) else fail SyntaxError.bad_moves), words[4..])
    }
    else => fail SyntaxError.bad_arguments
  }

  request = Request { level: parse_name(words[2]), question, budget: parse_budget(rest), is_watch }
  :start(parse_name(words[1]), request)
}

fn parse_name(word: Str) -> Name { Name.of(word) else fail SyntaxError.bad_name }

fn parse_place(word: Str) -> Int { word.to_int() else fail BoardError.off_board }

fn parse_symbol(word: Str) -> Symbol {
  [byte] = word.bytes else fail BoardError.unknown_symbol
  board.parse_symbol(byte) else fail BoardError.unknown_symbol
}

fn parse_budget(words: [Str]) -> Size {
  match words {
    [] => default_budget
    [word] if word.parse_digits(10) is some(number) and 1 <= number <= max_budget => Int(number)
    [_] => fail SyntaxError.bad_budget
    else => fail SyntaxError.bad_arguments
  }
}

pub fn notice_line(notice: Notice) -> Text {
  about = "{notice.tag} {notice.revision}"
  match notice.event {
    :started => "started {about}\n"
    :depth(depth) => "depth {about} {depth}\n"
    :base(verdict) => "base {about} {verdict_text(verdict)}\n"
    :rock(rock) => {
      "rock {about} {rock.column} {rock.row} {rock.effect.name} {verdict_text(rock.verdict)}\n"
    }
    :solution(moves) => "solution {about} {skating.moves_text(moves)}\n"
    :trial(trial) => "trial {about} {trial.column} {trial.row} {trial.outcome.name}\n"
    :done(ending) => "done {about} {ending_text(ending)}\n"
  }
}

fn ending_text(ending: Ending) -> Text {
  match ending {
    :verdict(verdict) => verdict_text(verdict)
    :hint(hint) => hint_text(hint)
    :back(count, advice) => "back {count} {hint_text(advice)}"
    :stuck(count, depth) => "stuck {count} undecided {depth}"
    :illegal(move) => "illegal {move.number} {move.mishap.name}"
    :tally(tally) => "rocks {tally.matter} {tally.spare} {tally.undecided}"
    :listed(list) => "solutions {list.length} {list.count} {list.extent.name}"
    :pruned(pruned) => {
      "pruned {pruned.cleared} {pruned.needed} {pruned.undecided} {pruned.board.drawing()}"
    }
    :canceled => "canceled"
    :outdated => "outdated"
    :failed => "failed"
  }
}

fn hint_text(hint: Hint) -> Text {
  match hint {
    :go(direction, moves_left) => "hint {direction.letter} {moves_left}"
    :solved => "solved"
  }
}

fn verdict_text(verdict: Verdict) -> Text {
  match verdict {
    :shortest(moves) => "shortest {moves.size} {skating.moves_text(moves)}"
    :impossible => "impossible"
    :undecided(depth) => "undecided {depth}"
  }
}

pub fn error_line(code: Str, message: Str) -> Text { "error {code} {message}\n" }

fn request_in(line: Str) -> Request {
  :start(_, request) = parse_command(line) else panic("not a search")
  request
}

test "each kind of search reads its budget, which is a million by default" {
  (words, question) = each(
    ("solve s pond", Question.solve),
    ("rocks s pond", Question.rocks),
    ("solutions s pond", Question.solutions),
    ("prune s pond", Question.prune),
    ("hint s pond UDLR", Question.hint([:up, :down, :left, :right])),
  )

  (prefix, is_watch) = each(("", false), ("watch ", true))
  (suffix, budget) = each(("", 1_000_000), (" 1", 1), (" 1000000000", 1_000_000_000))
  expect request_in("{prefix}{words}{suffix}")
    == Request { level: "pond", question, budget, is_watch }
}

test "a name may have 64 letters, digits, dots, dashes and underscores" {
  name = each("a", "Az09.-_", "n".repeat(64))
  expect parse_command("show {name}") is :show(parsed) and parsed == name
}

test "a command with the wrong number of words is refused, but is still a command" {
  line = each("board a", "edit a 0 0", "drop", "show a b", "cancel", "solve s", "rocks s", "watch")
  expect parse_command(line) fails :bad_arguments
}

test "an empty line isn't a command" { expect parse_command(each("", " ")) fails :not_a_command }

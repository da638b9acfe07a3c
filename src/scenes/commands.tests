// Boards, and commands that are refused or aren't commands at all.
import server/scenarios { write_bytes }
import ../main { with_server }
import ../samples { pond, quarry }
import ./editor { last_line, not_a_command, send, send_until, without_progress }

test "a board's revision goes up when it changes" with scenarios {
  with_server(() => {
    expect send("a", "board pond S.G\nboard pond S.G\r\nboard pond S,G\n") == "ok 1\nok 1\nok 2\n"
    expect send("a", "show pond\n") == "ok 2 S,G\n"
  })
}

test "names keep their case, and a tag may be the same as a board's name" with scenarios {
  with_server(() => {
    expect send("a", "board pond {pond}\n") == "ok 1\n"
    expect send("a", "show Pond\n") == "error unknown_board no board has that name\n"
    expect send("a", "board Pond SG\n") == "ok 1\n"
    expect last_line(send("a", "watch solve pond Pond\n")) == "done pond 1 shortest 1 R"
    expect last_line(send("a", "solve Pond pond\n")) == "done Pond 1 shortest 4 DRUL"
    expect send("a", "edit pond 1 2 #\n") == "ok 2\n"
  })
}

test "an edit changes the board that later searches see" with scenarios {
  with_server(() => {
    expect send("a", "board pond {pond}\nedit pond 1 2 #\n") == "ok 1\nok 2\n"
    expect send("a", "show pond\n") == "ok 2 #S#/G../##.\n"
    expect send("a", "solve s pond\n") == "ok\nstarted s 2\ndepth s 2 1\ndone s 2 shortest 2 DL\n"
    expect send("a", "drop pond\n") == "ok\n"
    expect send("a", "drop pond\n").starts_with("error unknown_board ")
  })
}

test "an edit that's refused, or changes nothing, keeps the revision" with scenarios {
  with_server(() => {
    expect send("a", "board pond {pond}\n") == "ok 1\n"
    expect send("a", "edit pond 1 0 #\n").starts_with("error not_one_start ")
    expect send("a", "edit pond 3 0 #\n").starts_with("error off_board ")
    expect send("a", "edit pond x 0 #\n").starts_with("error off_board ")
    expect send("a", "edit pond 1 1 ##\n").starts_with("error unknown_symbol ")
    expect send("a", "edit pond 1 1 ?\n").starts_with("error unknown_symbol ")
    expect send("a", "edit pond 0 0 #\n") == "ok 1\n"
  })
}

test "a mistake in a command changes nothing, and the connection goes on" with scenarios {
  with_server(() => {
    expect send("a", "board pond S.G\n") == "ok 1\n"
    expect send("a", "board pond S.G/.\n") == "error ragged the rows differ in length\n"
    expect send("a", "board pond\n").starts_with("error bad_arguments ")
    expect send("a", "board p/nd SG\n").starts_with("error bad_name ")
    expect send("a", "board {"p".repeat(65)} SG\n").starts_with("error bad_name ")
    expect send("a", "show pond\n") == "ok 1 S.G\n"
  })
}

test "a command with several mistakes gets one error" with scenarios {
  with_server(() => {
    expect last_line(send("a", "board pond {pond}\nwatch solve w pond\n"))
      == "done w 1 shortest 4 DRUL"
    for (command, code) in [
      ("solve w nowhere", "tag_in_use"),
      ("solve w nowhere 0", "bad_budget"),
      ("hint w nowhere X 0", "bad_moves"),
      ("edit nowhere 9 9 ?", "unknown_symbol"),
      ("edit nowhere 9 9 .", "unknown_board"),
    ] {
      reply = send("a", "{command}\n")
      expect reply.starts_with("error {code} ") and reply.lines().size == 1
    }
  })
}

test "a search needs a board, and a budget in range" with scenarios {
  with_server(() => {
    expect send("a", "board pond {pond}\n") == "ok 1\n"
    expect send("a", "solve s lake\n").starts_with("error unknown_board ")
    expect send("a", "solve s pond 1 2\n").starts_with("error bad_arguments ")
    for budget in ["0", "-1", "1000000001", "99999999999999999999", "lots"] {
      expect send("a", "solve s pond {budget}\n").starts_with("error bad_budget ")
    }
  })
}

test "lists and prunes are refused as solve is, and the connection stays open" with scenarios {
  with_server(() => {
    command = each("solutions", "prune")
    expect send("a", "{command} p nowhere\n") == "error unknown_board no board has that name\n"
    expect send("a", "board a S./.G\n") == "ok 1\n"
    expect send("a", "{command} s\n").starts_with("error bad_arguments ")
    expect send("a", "{command} p a 0\n").starts_with("error bad_budget ")
  })
}

test "a first line that isn't a command closes the connection" with scenarios {
  with_server(() => {
    unknown = write_bytes("a", "{each("hello", "")}\nboard pond SG\n", 1s)
    expect unknown.bytes() == not_a_command and unknown.is_closed()
  })
}

test "a later stray line costs only an error" with scenarios {
  with_server(() => {
    expect last_line(send("a", "board pond {pond}\nwatch solve w pond\n"))
      == "done w 1 shortest 4 DRUL"
    for stray in ["", "slove s pond", "\r", " \t", "SHOW pond", "étang", "GET / HTTP/1.1"] {
      expect send("a", "{stray}\n") == not_a_command
    }

    expect send("a", "edit pond 1 2 #\n")
      == "ok 2\nstarted w 2\ndepth w 2 1\ndone w 2 shortest 2 DL\n"
  })
}

test "a stray line is forgiven even if the first command was refused" with scenarios {
  with_server(() => {
    expect send("a", "show pond\nhello\nboard pond {pond}\n")
      == "error unknown_board no board has that name\n{not_a_command}ok 1\n"
    expect send("b", "show\nhello\nboard pond {pond}\n").ends_with("\n{not_a_command}ok 1\n")
  })
}

test "stray lines don't disturb a running search" with scenarios {
  with_server(() => {
    lines = send_until("a", "board pit {quarry}\nrocks r pit\n\nslove s pit\n", "done r 1")
    refusal = not_a_command.trim()
    expect without_progress(lines)
      == ["ok 1", "ok", "started r 1", refusal, refusal, "done r 1 rocks 0 300 0"]
  })
}

// The command `hint`.
import net
import server/scenarios { wait }
import ../main { with_crowded_server, with_server }
import ../samples { dead_end, lake, pond, wrong_turn }
import ./editor { ask, last_line, pipe_in, read_so_far, read_to_end, send }

test "following the hints solves the level" with scenarios {
  with_server(() => {
    expect send("a", "board pond {pond}\n") == "ok 1\n"
    expect last_line(send("a", "hint h pond -\n")) == "done h 1 hint D 4"
    expect last_line(send("a", "hint h pond D\n")) == "done h 1 hint R 3"
    expect last_line(send("a", "hint h pond DR\n")) == "done h 1 hint U 2"
    expect last_line(send("a", "hint h pond DRU\n")) == "done h 1 hint L 1"
    expect last_line(send("a", "hint h pond DRUL\n")) == "done h 1 solved"
  })
}

test "a hint knows about the ice that the player has broken" with scenarios {
  with_server(() => {
    expect send("a", "board pond {pond}\n") == "ok 1\n"
    expect last_line(send("a", "hint h pond DU\n")) == "done h 1 back 1 hint R 3"
    expect last_line(send("a", "hint h pond DUD\n")) == "done h 1 illegal 3 water"
    expect last_line(send("a", "hint h pond L\n")) == "done h 1 illegal 1 blocked"
    expect last_line(send("a", "hint h pond D 1\n")) == "done h 1 undecided 2"
    expect send("a", "hint h pond down\n").starts_with("error bad_moves ")
    expect send("a", "hint h pond\n").starts_with("error bad_arguments ")
  })
}

test "a player may leave the goal and still win" with scenarios {
  with_server(() => {
    expect ask("hint", lake, "R") == ["done solved"]
    expect ask("hint", lake, "RD") == ["done hint U 1"]
    expect ask("hint", lake, "RDU") == ["done solved"]
    expect ask("hint", lake, "RL") == ["done back 1 solved"]
  })
}

test "a stuck player is told how many moves to take back, in one search" with scenarios {
  with_server(() => {
    commands = "board pond {pond}\nhint h pond DU\n"
    expected = "ok 1\nok\nstarted h 1\ndone h 1 back 1 hint R 3\n"
    expect send("a", commands) == expected
    expect pipe_in(commands) == expected
  })
}

test "taking moves back restores the ice, and leaves the editor's board alone" with scenarios {
  with_server(() => {
    expect send("a", "board pond {pond}\n") == "ok 1\n"
    expect last_line(send("a", "hint h pond DRUDL\n")) == "done h 1 back 1 hint U 2"
    expect last_line(send("a", "hint h pond DRUDLU\n")) == "done h 1 back 2 hint U 2"
    expect send("a", "show pond\n") == "ok 1 {pond}\n"
  })
}

test "a hint goes back to the latest position that can be won" with scenarios {
  with_server(() => {
    expect ask("hint", "SG../..../..#.", "RDU") == ["done back 3 hint D 3"]
    expect ask("hint", lake, "RLDR") == ["done back 3 solved"]
    expect ask("hint", lake, "RDLR") == ["done back 1 hint U 2"]
  })
}

test "a player who's stuck only because the ice wears is told how far to go back" with scenarios {
  with_server(() => {
    expect ask("hint", wrong_turn, "LRDRL") == ["done back 2 hint L 8"]
    expect ask("hint", wrong_turn, "LRDR") == ["done back 1 hint L 8"]
    expect ask("hint", wrong_turn, "LRD") == ["done hint L 8"]
  })
}

test "a hint says impossible if taking back every move wouldn't help" with scenarios {
  with_server(() => {
    expect ask("hint", "S.G.", each("RL", "-")) == ["done impossible"]
  })
}

test "a hint doesn't call a level broken until it has ruled out the start" with scenarios {
  with_server(() => {
    // After D, it takes no slide to see that the skater is stuck.
    expect ask("hint", "#S#/G,./#,.", "D 1") == ["done stuck 1 undecided 3"]
    expect ask("hint", "#S#/G,./#,.", "D") == ["done impossible"]
  })
}

test "a player who's known to be stuck is told so, even if the budget runs out" with scenarios {
  with_server(() => {
    expect ask("hint", pond, "DU 1") == ["done stuck 1 undecided 2"]
    expect ask("hint", pond, "DRUDLU 1") == ["done stuck 2 undecided 1"]
    expect ask("hint", pond, "D 1") == ["done undecided 2"]
  })
}

test "each position gets the full budget, and only the player's own sends depths" with scenarios {
  with_server(() => {
    // From the last position back, the searches take 16, 20, 36 and 6 slides.
    (budget, ending) = each(
      (36, "back 3 hint U 3"),
      (35, "stuck 2 undecided 5"),
      (19, "stuck 1 undecided 4"),
      (15, "undecided 3"),
    )

    expect pipe_in("board a .#.S/..../..G.\nhint h a DLUD {budget}\n")
      == "ok 1\nok\nstarted h 1\ndepth h 1 3\ndone h 1 {ending}\n"
  })
}

test "after an edit, a hint's moves are played again on the new board" with scenarios {
  with_server(() => {
    expect last_line(send("a", "board pond {pond}\nwatch hint h pond DR\n")) == "done h 1 hint U 2"
    expect send("a", "edit pond 2 2 ~\n") == "ok 2\nstarted h 2\ndone h 2 illegal 2 water\n"
  })
}

test "after an edit, a watched hint works out afresh how far to go back" with scenarios {
  with_server(() => {
    expect last_line(send("a", "board pond {pond}\nwatch hint w pond DU\n"))
      == "done w 1 back 1 hint R 3"
    expect last_line(send("a", "edit pond 0 2 .\n")) == "done w 2 back 1 hint L 2"
    expect last_line(send("a", "board pond .S#/G../#..\n")) == "done w 3 hint L 2"
  })
}

test "a watched hint keeps its moves and its budget, however it last ended" with scenarios {
  with_server(() => {
    expect last_line(send("a", "board pond {pond}\nwatch hint w pond DU 1\n"))
      == "done w 1 stuck 1 undecided 2"
    expect last_line(send("a", "edit pond 1 1 ,\n")) == "done w 2 illegal 2 water"
    expect last_line(send("a", "edit pond 1 1 #\n")) == "done w 3 illegal 1 blocked"
    expect last_line(send("a", "board pond S./.G\n")) == "done w 4 undecided 1"
  })
}

test "a hint that's taking moves back holds up nobody, and can be canceled or outdated"
    with scenarios {
  with_crowded_server(() => {
    connection = net.connect("127.0.0.1", 8090)
    connection.add("board b {dead_end}\nhint h b L\n")
    expect read_so_far(connection) == "ok 1\nok\nstarted h 1\n"

    connection.add("board pond {pond}\nhint q pond DU\n")
    expect last_line(read_so_far(connection)) == "done q 1 back 1 hint R 3"

    (command, reply) = each(
      ("cancel h", "ok\ndone h 1 canceled\n"),
      ("board b ..S/##G", "ok 2\ndone h 1 outdated\nstarted h 2\ndepth h 2 1\ndone h 2 hint R 2\n"),
      ("board b .,S/##G", "ok 2\ndone h 1 outdated\nstarted h 2\ndone h 2 back 1 hint D 1\n"),
    )

    connection.add("{command}\n")
    expect read_so_far(connection) == reply

    wait(5m)
    Net.shutdown(connection)
    expect read_to_end(connection) == ""
  })
}

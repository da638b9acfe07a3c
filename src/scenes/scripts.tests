// Editors that close their sending side and read to the end, as a script does.
import net
import tasks
import server/scenarios { checkpoint, send_sigterm, wait }
import ../main { with_crowded_server, with_server }
import ../model { Sketch }
import ../samples { garden, pond, quarry, trap }
import ./editor {
  ask, expect_the_models_answers, last_line, not_a_command, pipe_in, read_so_far, read_to_end,
  send_and_finish, send_until,
}

// Starts a search that has to wait for those cores, finishes sending, and reads what comes first.
fn leave_a_search_waiting(cut_short: Str) -> net.Conn {
  connection = send_and_finish("board pit {quarry}\nrocks r pit\n{cut_short}")
  so_far = read_so_far(connection)
  expect so_far.contains("\nrock r 1 ") and not so_far.contains("done")
  connection
}

test "an editor that has finished sending gets its verdict, and then the close" with scenarios {
  with_server(() => {
    cut_short = each("", "solve t pond")
    reply = simulate(only: [], () => pipe_in("board pond {pond}\nsolve s pond\n{cut_short}"))
    expect reply == "ok 1\nok\nstarted s 1\ndepth s 1 3\ndone s 1 shortest 4 DRUL\n"
  })
}

test "with nothing running, it gets its replies and the server closes at once" with scenarios {
  with_server(() => {
    (text, reply) = each(
      ("", ""),
      ("show", ""),
      ("board pond SG\n\nshow pond\nshow pond", "ok 1\n{not_a_command}ok 1 SG\n"),
    )

    since = checkpoint()
    expect pipe_in(text) == reply
    expect checkpoint().at - since.at < 100
  })
}

test "a running watch finishes its run on the last revision" with scenarios {
  with_server(() => {
    commands = "board pond {pond}\nwatch solve w pond\nedit pond 1 2 #\n"
    reply = simulate(only: [], () => pipe_in(commands))
    endings = reply.lines().filter(line => line.starts_with("done w 1 "))
    expect endings == ["done w 1 outdated"] or endings == ["done w 1 shortest 4 DRUL"]
    expect reply.ends_with("\nstarted w 2\ndepth w 2 1\ndone w 2 shortest 2 DL\n")
  })
}

test "a watch at rest sends nothing, and a last line with no end is ignored" with scenarios {
  with_server(() => {
    connection = net.connect("127.0.0.1", 8090)
    connection.add("board pond {pond}\nwatch solve w pond\n")
    expect last_line(read_so_far(connection)) == "done w 1 shortest 4 DRUL"

    connection.add("solve s pond 10")
    Net.shutdown(connection)
    expect read_to_end(connection) == ""
  })
}

test "closing the sending side changes no line of a long test of rocks" with scenarios {
  with_server(() => {
    commands = "board b {trap}\nrocks r b 100000\n"
    expect pipe_in(commands) == send_until("a", commands, "done r 1").join("\n") + "\n"
  })
}

test "editors that finish sending at once each get what the model says" (sketch: Sketch)
    with scenarios {
  with_server(() => {
    drawings = [sketch.drawing(), pond]
    lists = "solutions l b\nprune p b\n"
    replies = tasks.map(drawings, drawing => {
      pipe_in("board b {drawing}\nsolve s b\nwatch hint h b -\nslove\nrocks r b\n{lists}")
    })

    for i, reply in replies { expect_the_models_answers(reply, drawings[i], "", 1) }
  })
}

test "a script's 256 prunes are all answered" with scenarios {
  set_time_limit(120s)
  with_server(() => {
    ending = ask("prune", garden).last() else panic("no ending")
    expect ending.starts_with("done pruned 43 8 0 ")

    reply = pipe_in("board q {garden}\n" + List.filled_by(256, i => "prune p{i} q\n").join(""))
    expect not reply.contains("error")
    expect reply.count(ending.trim_prefix("done") + "\n") == 256
  })
}

test "a search may go on for minutes after its editor has finished sending" with scenarios {
  with_crowded_server(() => {
    connection = leave_a_search_waiting(each("", "show"))
    wait(5m)
    expect last_line(read_to_end(connection)) == "done r 1 rocks 0 300 0"
  })
}

test "a shutdown doesn't wait for an editor that has finished sending" with scenarios {
  with_crowded_server(() => {
    connection = leave_a_search_waiting(each("", "show"))
    since = checkpoint()
    send_sigterm()
    expect since.exit_codes() == [0]
    expect checkpoint().at - since.at < 1000
    expect read_to_end(connection) == "bye shutting_down\n"
  })
}

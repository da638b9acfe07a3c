// These tests run the real main on a simulated network and clock.
import net
import sim
import tasks
import server/scenarios { checkpoint, send_sigterm, wait }
import ./crowds { Frost, Weather }
import ./model { Sketch }
import ./samples { garden, pond, quarry, trap }
import ./scenes/editor {
  ask, expect_the_models_answers, last_line, not_a_command, pipe_in, read_so_far, read_to_end,
  receive, send, send_and_finish, send_until,
}
import ./workers

pub fn with_server(scenario: fn()) {
  scenarios.run(main, settings: ["--listen", "127.0.0.1:8090"], scenario)
}

// What main does, apart from reading its options and providing the cores.
fn serve(job_limits: tasks.Limits, background: concurrent fn()) -> u8 {
  _ = listener.serve(
    "127.0.0.1",
    8090,
    talk.options,
    _ => {},
    connection => talk.handle_connection(edit connection, job_limits),
    talk.send_goodbye,
    background: background,
  )
  0
}

// The same server, but only a job's first turn gets a core in the first five minutes.
pub fn with_crowded_server(scenario: fn()) {
  scenarios.run(
    () => with Cores, Weather = Frost.new() {
      serve(workers.job_limits, () => {
        if tasks.sleep(5m) is :woke { Weather.thaw() }
      })
    },
    scenario,
  )
}

// The same server, but its jobs have too little memory for a large board.
fn with_cramped_server(scenario: fn()) {
  sim.allow_panics(1)
  scenarios.run(
    () => with Cores = Rota.new(cores.count()) {
      serve(tasks.Limits { memory: 64 << 10 }, () => {})
    },
    scenario,
  )
}

test "a shutdown doesn't wait for an idle editor" with scenarios {
  with_server(() => {
    expect send("a", "board pond SG\n") == "ok 1\n"
    since = checkpoint()
    send_sigterm()
    expect since.exit_codes() == [0]
    expect checkpoint().at - since.at < 1000
    expect receive("a") == "bye shutting_down\n"
  })
}

test "an editor that has finished sending gets its verdict, and then the close" with scenarios {
  with_server(() => {
    cut_short = each("", "solve t pond")
    reply = simulate(only: [], () => pipe_in("board pond {pond}\nsolve s pond\n{cut_short}"))
    expect reply == "ok 1\nok\nstarted s 1\ndepth s 1 3\ndone s 1 shortest 4 DRUL\n"
  })
}

test "with nothing running, it gets its replies and the server closes at once" with scenarios {
  with_server(() => {
    (text, reply) = each(
      ("", ""),
      ("show", ""),
      ("board pond SG\n\nshow pond\nshow pond", "ok 1\n{not_a_command}ok 1 SG\n"),
    )

    since = checkpoint()
    expect pipe_in(text) == reply
    expect checkpoint().at - since.at < 100
  })
}

test "a running watch finishes its run on the last revision" with scenarios {
  with_server(() => {
    commands = "board pond {pond}\nwatch solve w pond\nedit pond 1 2 #\n"
    reply = simulate(only: [], () => pipe_in(commands))
    endings = reply.lines().filter(line => line.starts_with("done w 1 "))
    expect endings == ["done w 1 outdated"] or endings == ["done w 1 shortest 4 DRUL"]
    expect reply.ends_with("\nstarted w 2\ndepth w 2 1\ndone w 2 shortest 2 DL\n")
  })
}

test "a script's 256 prunes are all answered" with scenarios {
  set_time_limit(120s)
  with_server(() => {
    ending = ask("prune", garden).last() else panic("no ending")
    expect ending.starts_with("done pruned 43 8 0 ")

    reply = pipe_in("board q {garden}\n" + List.filled_by(256, i => "prune p{i} q\n").join(""))
    expect not reply.contains("error")
    expect reply.count(ending.trim_prefix("done") + "\n") == 256
  })
}

test "a watch at rest sends nothing, and a last line with no end is ignored" with scenarios {
  with_server(() => {
    connection = net.connect("127.0.0.1", 8090)
    connection.add("board pond {pond}\nwatch solve w pond\n")
    expect last_line(read_so_far(connection)) == "done w 1 shortest 4 DRUL"

    connection.add("solve s pond 10")
    Net.shutdown(connection)
    expect read_to_end(connection) == ""
  })
}

test "closing the sending side changes no line of a long test of rocks" with scenarios {
  with_server(() => {
    commands = "board b {trap}\nrocks r b 100000\n"
    expect pipe_in(commands) == send_until("a", commands, "done r 1").join("\n") + "\n"
  })
}

test "editors that finish sending at once each get what the model says" (sketch: Sketch)
    with scenarios {
  with_server(() => {
    drawings = [sketch.drawing(), pond]
    lists = "solutions l b\nprune p b\n"
    replies = tasks.map(drawings, drawing => {
      pipe_in("board b {drawing}\nsolve s b\nwatch hint h b -\nslove\nrocks r b\n{lists}")
    })

    for i, reply in replies { expect_the_models_answers(reply, drawings[i], "", 1) }
  })
}

// Starts a search that has to wait for those cores, finishes sending, and reads what comes first.
fn leave_a_search_waiting(cut_short: Str) -> net.Conn {
  connection = send_and_finish("board pit {quarry}\nrocks r pit\n{cut_short}")
  so_far = read_so_far(connection)
  expect so_far.contains("\nrock r 1 ") and not so_far.contains("done")
  connection
}

test "a search may go on for minutes after its editor has finished sending" with scenarios {
  with_crowded_server(() => {
    connection = leave_a_search_waiting(each("", "show"))
    wait(5m)
    expect last_line(read_to_end(connection)) == "done r 1 rocks 0 300 0"
  })
}

test "a shutdown doesn't wait for an editor that has finished sending" with scenarios {
  with_crowded_server(() => {
    connection = leave_a_search_waiting(each("", "show"))
    since = checkpoint()
    send_sigterm()
    expect since.exit_codes() == [0]
    expect checkpoint().at - since.at < 1000
    expect read_to_end(connection) == "bye shutting_down\n"
  })
}

const rink = "S{".".repeat(62)}G" + "/{".".repeat(64)}".repeat(63)

test "a search that runs out of memory ends with one failed, and the others go on" with scenarios {
  with_cramped_server(() => {
    since = checkpoint()
    expect send("a", "board rink {rink}\nboard pond {pond}\n") == "ok 1\nok 1\n"
    lines = simulate(only: [], () => send("a", "solve s rink\nsolve t pond\n")).lines()
    expect lines.filter(line => line.contains(" s 1")) == ["started s 1", "done s 1 failed"]
    expect lines.has("done t 1 shortest 4 DRUL")
    expect since.was_logged("a search was stopped")

    // Its tag is free again.
    expect last_line(send("a", "solve s pond\n")) == "done s 1 shortest 4 DRUL"
  })
}

test "a watch that failed runs again after the next edit" with scenarios {
  with_cramped_server(() => {
    expect send("a", "board pond {rink}\nwatch solve w pond\n")
      == "ok 1\nok\nstarted w 1\ndone w 1 failed\n"
    expect send("a", "board pond SG\n") == "ok 2\nstarted w 2\ndepth w 2 0\ndone w 2 shortest 1 R\n"
  })
}

test "however a cancel races with a failure, the search ends once" with scenarios {
  with_cramped_server(() => {
    expect send("a", "board rink {rink}\n") == "ok 1\n"
    lines = simulate(only: [], () => send("a", "watch solve w rink\ncancel w\n")).lines()
    expect lines == ["ok", "started w 1", "ok", "done w 1 canceled"]
      or lines == ["ok", "started w 1", "done w 1 failed", "ok"]
  })
}

test "a search that fails after its editor has finished sending still ends" with scenarios {
  with_cramped_server(() => {
    expect pipe_in("board rink {rink}\nsolve s rink\n")
      == "ok 1\nok\nstarted s 1\ndone s 1 failed\n"
  })
}

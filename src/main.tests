// These tests run the real main on a simulated network and clock.
import net
import sim
import tasks
import server/scenarios { checkpoint, close, send_sigterm, wait, write_bytes, write_bytes_until }
import ./crowds { Frost, Weather }
import ./model { Place, Sketch }
import ./samples { garden, pond, quarry, trap }
import ./scenes/editor {
  ask, expect_the_models_answers, flood, last_line, not_a_command, pipe_in, read_so_far,
  read_to_end, receive, send, send_and_finish, send_until, without_progress,
}
import ./workers

pub fn with_server(scenario: fn()) {
  scenarios.run(main, settings: ["--listen", "127.0.0.1:8090"], scenario)
}

// What main does, apart from reading its options and providing the cores.
fn serve(job_limits: tasks.Limits, background: concurrent fn()) -> u8 {
  _ = listener.serve(
    "127.0.0.1",
    8090,
    talk.options,
    _ => {},
    connection => talk.handle_connection(edit connection, job_limits),
    talk.send_goodbye,
    background: background,
  )
  0
}

// The same server, but only a job's first turn gets a core in the first five minutes.
pub fn with_crowded_server(scenario: fn()) {
  scenarios.run(
    () => with Cores, Weather = Frost.new() {
      serve(workers.job_limits, () => {
        if tasks.sleep(5m) is :woke { Weather.thaw() }
      })
    },
    scenario,
  )
}

// The same server, but its jobs have too little memory for a large board.
fn with_cramped_server(scenario: fn()) {
  sim.allow_panics(1)
  scenarios.run(
    () => with Cores = Rota.new(cores.count()) {
      serve(tasks.Limits { memory: 64 << 10 }, () => {})
    },
    scenario,
  )
}

test "a shutdown doesn't wait for an idle editor" with scenarios {
  with_server(() => {
    expect send("a", "board pond SG\n") == "ok 1\n"
    since = checkpoint()
    send_sigterm()
    expect since.exit_codes() == [0]
    expect checkpoint().at - since.at < 1000
    expect receive("a") == "bye shutting_down\n"
  })
}

test "editors who use the same names at once each get their own answers" with scenarios {
  with_server(() => {
    boards = ["SG", "GS", pond]
    replies = simulate(only: [], () => tasks.map_index(3, i => {
      send("editor-{i}", "board pond {boards[i]}\nsolve s pond\nsolve t pond\n")
    }))

    for i, solution in ["1 R", "1 L", "4 DRUL"] {
      endings = replies[i].lines().filter(line => line.starts_with("done ")).sorted()
      expect endings == ["done s 1 shortest {solution}", "done t 1 shortest {solution}"]
    }
  })
}

test "a watch checks the level again after each edit, until it's canceled" with scenarios {
  with_server(() => {
    expect send("a", "board pond S.G\n") == "ok 1\n"
    expect last_line(send("a", "watch solve w pond\n")) == "done w 1 shortest 1 R"
    expect send("a", "solve w pond\n").starts_with("error tag_in_use ")
    expect send("a", "edit pond 1 0 ~\n") == "ok 2\nstarted w 2\ndone w 2 impossible\n"
    expect last_line(send("a", "board pond GS\n")) == "done w 3 shortest 1 L"
    expect send("a", "cancel w\n") == "ok\n"
    expect send("a", "board pond SG\n") == "ok 4\n"
    expect send("a", "watch show w pond\n").starts_with("error bad_arguments ")
  })
}

test "a search that an edit restarts keeps its budget" with scenarios {
  with_server(() => {
    // Both boards take ten slides to solve.
    expect send("a", "board pond {pond}\n") == "ok 1\n"
    expect last_line(send("a", "watch solve w pond 9\n")) == "done w 1 undecided 3"
    expect last_line(send("a", "edit pond 2 2 ,\n")) == "done w 2 undecided 3"
    expect send("a", "cancel w\n") == "ok\n"
    expect last_line(send("a", "watch solve w pond 10\n")) == "done w 2 shortest 4 DRUL"
    expect last_line(send("a", "edit pond 2 2 .\n")) == "done w 3 shortest 4 DRUL"
  })
}

type Brush = Int where 0 <= it < 6
data Stroke { column: Place, row: Place, brush: Brush }
type Strokes = List<Stroke> where it.size <= 4
type Played = List<u8> where it.size <= 3

test "as a level is edited, its watches say just what the model does" (
  sketch: Sketch,
  moves: Played,
  strokes: Strokes,
) with scenarios {
  with_server(() => {
    var drawing = sketch.drawing(), revision = 1
    played = moves.map(move => ["U", "D", "L", "R"][move % 4]).join("")
    moves_word = if played.is_empty() { "-" } else { played }
    watches = "watch solve s b\nwatch hint h b {moves_word}\nwatch rocks r b\n"
      + "watch solutions l b\nwatch prune p b\n"
    expect_the_models_answers(send("a", "board b {drawing}\n{watches}"), drawing, played, revision)

    for stroke in strokes {
      (x, y) = (stroke.column % sketch.width, stroke.row % sketch.height)
      symbol = [".", ",", "~", "#", "S", "G"][stroke.brush]
      redrawn = model.redrawn(drawing, x, y, symbol)
      reply = send("a", "edit b {x} {y} {symbol}\n")
      if not (redrawn.has('S') and redrawn.has('G')) {
        expect reply.starts_with("error not_one_") and reply.lines().size == 1
      } else if redrawn == drawing {
        expect reply == "ok {revision}\n"
      } else {
        drawing = redrawn
        revision += 1
        expect_the_models_answers(reply, drawing, played, revision)
      }

      expect send("a", "show b\n") == "ok {revision} {drawing}\n"
    }
  })
}

// Work takes no time in a scene, so a search may end between any two commands. But testing the
// quarry's rocks takes several batches of reports, and the server reads a command after each batch.

test "an edit cancels a running search, and nothing more is heard of the old board" with scenarios {
  with_server(() => {
    commands = "board pit {quarry}\nrocks r pit\nedit pit 1 0 ~\n"
    lines = simulate(only: [], () => send_until("a", commands, "done r 2"))
    expect without_progress(lines) == [
      "ok 1",
      "ok",
      "started r 1",
      "ok 2",
      "done r 1 outdated",
      "started r 2",
      "done r 2 rocks 0 300 0",
    ]

    restart = lines.find("started r 2") else panic("no restart")
    expect lines[restart..].all(line => line.contains(" r 2"))
    expect lines[restart..].count(line => line.ends_with(" spare impossible")) == 300
  })
}

test "an edit starts a prune again, on the new board with all of its rocks" with scenarios {
  with_server(() => {
    commands = "board pit {quarry}\nprune p pit\nedit pit 1 0 ,\n"
    lines = simulate(only: [], () => send_until("a", commands, "done p 2"))
    restart = lines.find("started p 2") else panic("no restart")
    expect lines[restart - 1] == "done p 1 outdated"
    expect lines[restart..].all(line => line.contains(" p 2"))
    expect lines[restart..].count(line => line.ends_with(" cleared")) == 300
    expect lines.last() == "done p 2 pruned 300 0 0 S,.......G{"/..........".repeat(30)}"
  })
}

test "a prune holds up no other search, and canceling it leaves the board as it was"
    with scenarios {
  with_server(() => {
    lines = send_until("a", "board pit {quarry}\nprune p pit\nrocks r pit\ncancel p\n", "done r 1")
    expect without_progress(lines).filter(line => line.starts_with("done "))
      == ["done p 1 canceled", "done r 1 rocks 0 300 0"]
    expect send("a", "show pit\n") == "ok 1 {quarry}\n"

    expect send_until("a", "prune p pit\nhint h pit -\n", "done p 1").has("done h 1 hint R 1")
  })
}

test "however an edit races with a verdict, the last word is about the new board" with scenarios {
  with_server(() => {
    commands = "board pond {pond}\nwatch solve s pond\nedit pond 1 2 #\n"
    lines = simulate(only: [], () => send_until("a", commands, "done s 2"))
    expect lines.count(line => line.starts_with("done s 1 ")) == 1
    expect lines.last_items(3) == ["started s 2", "depth s 2 1", "done s 2 shortest 2 DL"]
  })
}

test "a canceled search says no more, even if its tag is used again at once" with scenarios {
  with_server(() => {
    commands = "board pit {quarry}\nrocks s pit\nsolve s pit\ncancel s\nsolve s pit\n"
    lines = simulate(only: [], () => send_until("a", commands, "done s 1 shortest"))
    expect without_progress(lines)[3] == "error tag_in_use another search has that tag"
    expect lines.last_items(6)
      == ["ok", "done s 1 canceled", "ok", "started s 1", "depth s 1 0", "done s 1 shortest 1 R"]
    expect send("a", "cancel s\n") == "error unknown_search no search has that tag\n"
  })
}

test "dropping a board ends its running search, and its watch at rest" with scenarios {
  with_server(() => {
    expect last_line(send("a", "board pit {quarry}\nwatch solve w pit\n"))
      == "done w 1 shortest 1 R"
    lines = send_until("a", "rocks r pit\ndrop pit\nboard pit SG\n", "ok 1")
    expect without_progress(lines) == ["ok", "started r 1", "ok", "done r 1 canceled", "ok 1"]
    expect receive("a") == ""
  })
}

test "a hint doesn't wait for a long search on the same connection" with scenarios {
  with_server(() => {
    lines = send_until("a", "board pit {quarry}\nrocks r pit\nhint h pit -\n", "done r 1")
    expect without_progress(lines).last_items(2) == ["done h 1 hint R 1", "done r 1 rocks 0 300 0"]
  })
}

// Testing its 19 rocks takes about a millisecond, and a search of the trap takes thirty.
const puddle = ".....##...../.........#../.#........../.##........./............/.....#..#.../"
  + "...#.#.S..../.#.#....#.../............/.....#..#..#/......##G.../.........#.."

test "a quick test of rocks doesn't wait for a long search" with scenarios {
  with_server(() => {
    expect send("a", "board trap {trap}\nboard puddle {puddle}\n") == "ok 1\nok 1\n"
    lines = send_until("a", "solve s trap\nrocks r puddle\n", "done r 1")
    expect lines.first_where(line => line.starts_with("done ")) == "done r 1 rocks 5 14 0"
  })
}

test "an editor who stops reading holds up nobody, and loses no report" with scenarios {
  with_server(() => {
    first = write_bytes("a", flood, 0s).bytes().utf8_lossy()
    wait(10s)
    expect last_line(send("b", "board pit SG\nsolve r pit\n")) == "done r 1 shortest 1 R"

    rest = write_bytes_until("a", "", 60s, so_far => {
      (first + so_far.bytes().utf8_lossy()).count(" rocks 0 300 0\n") == 8
    })

    expect (first + rest.bytes().utf8_lossy()).count(" spare shortest 1 R\n") == 8 * 300
  })
}

test "an editor who leaves in the middle of a search disturbs nobody" with scenarios {
  with_server(() => {
    _ = write_bytes("a", "board pit {quarry}\nrocks r pit\nrocks s pit\n", 0s)
    close("a")
    expect last_line(send("b", "board pit SG\nsolve r pit\n")) == "done r 1 shortest 1 R"
  })
}

test "an editor that has finished sending gets its verdict, and then the close" with scenarios {
  with_server(() => {
    cut_short = each("", "solve t pond")
    reply = simulate(only: [], () => pipe_in("board pond {pond}\nsolve s pond\n{cut_short}"))
    expect reply == "ok 1\nok\nstarted s 1\ndepth s 1 3\ndone s 1 shortest 4 DRUL\n"
  })
}

test "with nothing running, it gets its replies and the server closes at once" with scenarios {
  with_server(() => {
    (text, reply) = each(
      ("", ""),
      ("show", ""),
      ("board pond SG\n\nshow pond\nshow pond", "ok 1\n{not_a_command}ok 1 SG\n"),
    )

    since = checkpoint()
    expect pipe_in(text) == reply
    expect checkpoint().at - since.at < 100
  })
}

test "a running watch finishes its run on the last revision" with scenarios {
  with_server(() => {
    commands = "board pond {pond}\nwatch solve w pond\nedit pond 1 2 #\n"
    reply = simulate(only: [], () => pipe_in(commands))
    endings = reply.lines().filter(line => line.starts_with("done w 1 "))
    expect endings == ["done w 1 outdated"] or endings == ["done w 1 shortest 4 DRUL"]
    expect reply.ends_with("\nstarted w 2\ndepth w 2 1\ndone w 2 shortest 2 DL\n")
  })
}

test "a script's 256 prunes are all answered" with scenarios {
  set_time_limit(120s)
  with_server(() => {
    ending = ask("prune", garden).last() else panic("no ending")
    expect ending.starts_with("done pruned 43 8 0 ")

    reply = pipe_in("board q {garden}\n" + List.filled_by(256, i => "prune p{i} q\n").join(""))
    expect not reply.contains("error")
    expect reply.count(ending.trim_prefix("done") + "\n") == 256
  })
}

test "a watch at rest sends nothing, and a last line with no end is ignored" with scenarios {
  with_server(() => {
    connection = net.connect("127.0.0.1", 8090)
    connection.add("board pond {pond}\nwatch solve w pond\n")
    expect last_line(read_so_far(connection)) == "done w 1 shortest 4 DRUL"

    connection.add("solve s pond 10")
    Net.shutdown(connection)
    expect read_to_end(connection) == ""
  })
}

test "closing the sending side changes no line of a long test of rocks" with scenarios {
  with_server(() => {
    commands = "board b {trap}\nrocks r b 100000\n"
    expect pipe_in(commands) == send_until("a", commands, "done r 1").join("\n") + "\n"
  })
}

test "editors that finish sending at once each get what the model says" (sketch: Sketch)
    with scenarios {
  with_server(() => {
    drawings = [sketch.drawing(), pond]
    lists = "solutions l b\nprune p b\n"
    replies = tasks.map(drawings, drawing => {
      pipe_in("board b {drawing}\nsolve s b\nwatch hint h b -\nslove\nrocks r b\n{lists}")
    })

    for i, reply in replies { expect_the_models_answers(reply, drawings[i], "", 1) }
  })
}

// Starts a search that has to wait for those cores, finishes sending, and reads what comes first.
fn leave_a_search_waiting(cut_short: Str) -> net.Conn {
  connection = send_and_finish("board pit {quarry}\nrocks r pit\n{cut_short}")
  so_far = read_so_far(connection)
  expect so_far.contains("\nrock r 1 ") and not so_far.contains("done")
  connection
}

test "a search may go on for minutes after its editor has finished sending" with scenarios {
  with_crowded_server(() => {
    connection = leave_a_search_waiting(each("", "show"))
    wait(5m)
    expect last_line(read_to_end(connection)) == "done r 1 rocks 0 300 0"
  })
}

test "a shutdown doesn't wait for an editor that has finished sending" with scenarios {
  with_crowded_server(() => {
    connection = leave_a_search_waiting(each("", "show"))
    since = checkpoint()
    send_sigterm()
    expect since.exit_codes() == [0]
    expect checkpoint().at - since.at < 1000
    expect read_to_end(connection) == "bye shutting_down\n"
  })
}

const rink = "S{".".repeat(62)}G" + "/{".".repeat(64)}".repeat(63)

test "a search that runs out of memory ends with one failed, and the others go on" with scenarios {
  with_cramped_server(() => {
    since = checkpoint()
    expect send("a", "board rink {rink}\nboard pond {pond}\n") == "ok 1\nok 1\n"
    lines = simulate(only: [], () => send("a", "solve s rink\nsolve t pond\n")).lines()
    expect lines.filter(line => line.contains(" s 1")) == ["started s 1", "done s 1 failed"]
    expect lines.has("done t 1 shortest 4 DRUL")
    expect since.was_logged("a search was stopped")

    // Its tag is free again.
    expect last_line(send("a", "solve s pond\n")) == "done s 1 shortest 4 DRUL"
  })
}

test "a watch that failed runs again after the next edit" with scenarios {
  with_cramped_server(() => {
    expect send("a", "board pond {rink}\nwatch solve w pond\n")
      == "ok 1\nok\nstarted w 1\ndone w 1 failed\n"
    expect send("a", "board pond SG\n") == "ok 2\nstarted w 2\ndepth w 2 0\ndone w 2 shortest 1 R\n"
  })
}

test "however a cancel races with a failure, the search ends once" with scenarios {
  with_cramped_server(() => {
    expect send("a", "board rink {rink}\n") == "ok 1\n"
    lines = simulate(only: [], () => send("a", "watch solve w rink\ncancel w\n")).lines()
    expect lines == ["ok", "started w 1", "ok", "done w 1 canceled"]
      or lines == ["ok", "started w 1", "done w 1 failed", "ok"]
  })
}

test "a search that fails after its editor has finished sending still ends" with scenarios {
  with_cramped_server(() => {
    expect pipe_in("board rink {rink}\nsolve s rink\n")
      == "ok 1\nok\nstarted s 1\ndone s 1 failed\n"
  })
}

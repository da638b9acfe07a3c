// Searches that run out of memory, and a server that has to stop.
import server/scenarios { checkpoint, send_sigterm }
import ../main { with_cramped_server, with_server }
import ../samples { pond }
import ./editor { last_line, pipe_in, receive, send }

const rink = "S{".".repeat(62)}G" + "/{".".repeat(64)}".repeat(63)

test "a search that runs out of memory ends with one failed, and the others go on" with scenarios {
  with_cramped_server(() => {
    since = checkpoint()
    expect send("a", "board rink {rink}\nboard pond {pond}\n") == "ok 1\nok 1\n"
    lines = simulate(only: [], () => send("a", "solve s rink\nsolve t pond\n")).lines()
    expect lines.filter(line => line.contains(" s 1")) == ["started s 1", "done s 1 failed"]
    expect lines.has("done t 1 shortest 4 DRUL")
    expect since.was_logged("a search was stopped")

    // Its tag is free again.
    expect last_line(send("a", "solve s pond\n")) == "done s 1 shortest 4 DRUL"
  })
}

test "a watch that failed runs again after the next edit" with scenarios {
  with_cramped_server(() => {
    expect send("a", "board pond {rink}\nwatch solve w pond\n")
      == "ok 1\nok\nstarted w 1\ndone w 1 failed\n"
    expect send("a", "board pond SG\n") == "ok 2\nstarted w 2\ndepth w 2 0\ndone w 2 shortest 1 R\n"
  })
}

test "however a cancel races with a failure, the search ends once" with scenarios {
  with_cramped_server(() => {
    expect send("a", "board rink {rink}\n") == "ok 1\n"
    lines = simulate(only: [], () => send("a", "watch solve w rink\ncancel w\n")).lines()
    expect lines == ["ok", "started w 1", "ok", "done w 1 canceled"]
      or lines == ["ok", "started w 1", "done w 1 failed", "ok"]
  })
}

test "a search that fails after its editor has finished sending still ends" with scenarios {
  with_cramped_server(() => {
    expect pipe_in("board rink {rink}\nsolve s rink\n")
      == "ok 1\nok\nstarted s 1\ndone s 1 failed\n"
  })
}

test "a shutdown doesn't wait for an idle editor" with scenarios {
  with_server(() => {
    expect send("a", "board pond SG\n") == "ok 1\n"
    since = checkpoint()
    send_sigterm()
    expect since.exit_codes() == [0]
    expect checkpoint().at - since.at < 1000
    expect receive("a") == "bye shutting_down\n"
  })
}

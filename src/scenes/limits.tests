// The limits on boards, searches, a line's length and time.
import server/scenarios { wait, write_bytes, write_bytes_until }
import ../main { with_server }
import ../samples { pond }
import ./editor { flood, read_to_end, receive, send, send_and_finish }

test "each connection has its own boards, up to 256" with scenarios {
  with_server(() => {
    expect send("a", List.filled_by(256, i => "board b{i} SG\n").join("")) == "ok 1\n".repeat(256)
    expect send("a", "board more SG\n").starts_with("error too_many_boards ")
    expect send("a", "board b0 GS\n") == "ok 2\n"
    expect send("b", "show b0\n") == "error unknown_board no board has that name\n"
    expect send("b", "board more SG\n") == "ok 1\n"
  })
}

test "a connection may have 256 searches, and a watch at rest keeps its place" with scenarios {
  with_server(() => {
    watches = List.filled_by(256, i => "watch solve w{i} pond\n").join("")
    reply = send("a", "board pond {pond}\n{watches}")
    expect reply.lines().count(line => line == "ok") == 256
    expect send("a", "solve s pond\n")
      == "error too_many_searches a connection has at most 256 searches\n"
    expect send("a", "cancel w255\nsolve s pond\n")
      == "ok\nok\nstarted s 1\ndepth s 1 3\ndone s 1 shortest 4 DRUL\n"

    endings = send("a", "edit pond 1 2 #\n").lines().filter(line => line.starts_with("done "))
    expect endings.size == 255
    for i in 0..255 { expect endings.has("done w{i} 2 shortest 2 DL") }
  })
}

test "a line may have 16 KB" with scenarios {
  with_server(() => {
    expect send("a", "board pond SG".pad_end(16 << 10) + "\n") == "ok 1\n"
    expect send("a", "board pond SG".pad_end((16 << 10) + 1) + "\n") == "bye line_too_long\n"
  })
}

test "a line that's too long closes the connection, whether or not it's the first" with scenarios {
  with_server(() => {
    (before, reply) = each(("", ""), ("board pond SG\n", "ok 1\n"))
    long = write_bytes("a", "{before}board pond {".".repeat(16 << 10)}\n", 1s)
    expect long.bytes() == "{reply}bye line_too_long\n" and long.is_closed()
  })
}

test "an editor may be silent for hours, but not partway through a line" with scenarios {
  with_server(() => {
    expect send("a", "board pond SG\n") == "ok 1\n"
    expect send("b", "board pond SG\nshow") == "ok 1\n"
    wait(2h)
    expect send("a", "show pond\n") == "ok 1 SG\n"
    expect receive("b") == "bye idle\n"
  })
}

test "an editor has 60 s for its first command, and to finish a line" with scenarios {
  with_server(() => {
    start = each("", "board pond SG\nshow")
    _ = send("a", start)
    wait(55s)
    expect receive("a") == ""
    wait(5s)
    expect receive("a") == "bye idle\n"
  })
}

test "each line has its own 60 s, however long the editor was silent before it" with scenarios {
  with_server(() => {
    expect send("a", "board pond SG\n") == "ok 1\n"
    wait(1h)
    expect send("a", "show") == ""
    for _ in 0..3 {
      wait(50s)
      expect send("a", " pond\nshow") == "ok 1 SG\n"
    }
  })
}

test "sending a line a byte at a time buys no more than 60 s" with scenarios {
  with_server(() => {
    expect send("a", "board pond SG\n") == "ok 1\n"
    for letter in ["s", "h", "o"] {
      expect send("a", letter) == ""
      wait(20s)
    }

    expect receive("a") == "bye idle\n"
  })
}

test "an editor who reads nothing for over 60 s is cut off" with scenarios {
  with_server(() => {
    _ = write_bytes("a", flood, 0s)
    wait(65s)
    expect write_bytes_until("a", "", 10s, so_far => so_far.is_closed()).is_closed()
  })
}

test "an editor that has finished sending has 60 s to read on" with scenarios {
  with_server(() => {
    slow = send_and_finish(flood)
    stuck = send_and_finish(flood)
    wait(55s)
    reply = read_to_end(slow)
    expect reply.count(" spare shortest 1 R\n") == 8 * 300 and reply.count(" rocks 0 300 0\n") == 8

    wait(10s)
    expect read_to_end(stuck) fails e and e.cause is :gone
  })
}

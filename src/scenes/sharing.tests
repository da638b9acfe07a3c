// Searches and editors that run side by side, and mustn't hold each other up.
import tasks
import server/scenarios { close, wait, write_bytes, write_bytes_until }
import ../main { with_server }
import ../samples { pond, quarry, trap }
import ./editor { flood, last_line, send, send_until, without_progress }

// Testing its 19 rocks takes about a millisecond, and a search of the trap takes thirty.
const puddle = ".....##...../.........#../.#........../.##........./............/.....#..#.../"
  + "...#.#.S..../.#.#....#.../............/.....#..#..#/......##G.../.........#.."

test "editors who use the same names at once each get their own answers" with scenarios {
  with_server(() => {
    boards = ["SG", "GS", pond]
    replies = simulate(only: [], () => tasks.map_index(3, i => {
      send("editor-{i}", "board pond {boards[i]}\nsolve s pond\nsolve t pond\n")
    }))

    for i, solution in ["1 R", "1 L", "4 DRUL"] {
      endings = replies[i].lines().filter(line => line.starts_with("done ")).sorted()
      expect endings == ["done s 1 shortest {solution}", "done t 1 shortest {solution}"]
    }
  })
}

test "a hint doesn't wait for a long search on the same connection" with scenarios {
  with_server(() => {
    lines = send_until("a", "board pit {quarry}\nrocks r pit\nhint h pit -\n", "done r 1")
    expect without_progress(lines).last_items(2) == ["done h 1 hint R 1", "done r 1 rocks 0 300 0"]
  })
}

test "a quick test of rocks doesn't wait for a long search" with scenarios {
  with_server(() => {
    expect send("a", "board trap {trap}\nboard puddle {puddle}\n") == "ok 1\nok 1\n"
    lines = send_until("a", "solve s trap\nrocks r puddle\n", "done r 1")
    expect lines.first_where(line => line.starts_with("done ")) == "done r 1 rocks 5 14 0"
  })
}

test "a prune holds up no other search, and canceling it leaves the board as it was"
    with scenarios {
  with_server(() => {
    lines = send_until("a", "board pit {quarry}\nprune p pit\nrocks r pit\ncancel p\n", "done r 1")
    expect without_progress(lines).filter(line => line.starts_with("done "))
      == ["done p 1 canceled", "done r 1 rocks 0 300 0"]
    expect send("a", "show pit\n") == "ok 1 {quarry}\n"

    expect send_until("a", "prune p pit\nhint h pit -\n", "done p 1").has("done h 1 hint R 1")
  })
}

test "an editor who stops reading holds up nobody, and loses no report" with scenarios {
  with_server(() => {
    first = write_bytes("a", flood, 0s).bytes().utf8_lossy()
    wait(10s)
    expect last_line(send("b", "board pit SG\nsolve r pit\n")) == "done r 1 shortest 1 R"

    rest = write_bytes_until("a", "", 60s, so_far => {
      (first + so_far.bytes().utf8_lossy()).count(" rocks 0 300 0\n") == 8
    })

    expect (first + rest.bytes().utf8_lossy()).count(" spare shortest 1 R\n") == 8 * 300
  })
}

test "an editor who leaves in the middle of a search disturbs nobody" with scenarios {
  with_server(() => {
    _ = write_bytes("a", "board pit {quarry}\nrocks r pit\nrocks s pit\n", 0s)
    close("a")
    expect last_line(send("b", "board pit SG\nsolve r pit\n")) == "done r 1 shortest 1 R"
  })
}

// Watches, and what an edit, a cancel or a drop does to a search.
//
// Work takes no time in a scene, so a search may end between any two commands. But testing the
// quarry's rocks takes several batches of reports, and the server reads a command after each batch.
import server/scenarios
import ../main { with_server }
import ../model { Place, Sketch }
import ../samples { pond, quarry }
import ./editor {
  expect_the_models_answers, last_line, receive, send, send_until, without_progress,
}

type Brush = Int where 0 <= it < 6
data Stroke { column: Place, row: Place, brush: Brush }
type Strokes = List<Stroke> where it.size <= 4
type Played = List<u8> where it.size <= 3

test "a watch checks the level again after each edit, until it's canceled" with scenarios {
  with_server(() => {
    expect send("a", "board pond S.G\n") == "ok 1\n"
    expect last_line(send("a", "watch solve w pond\n")) == "done w 1 shortest 1 R"
    expect send("a", "solve w pond\n").starts_with("error tag_in_use ")
    expect send("a", "edit pond 1 0 ~\n") == "ok 2\nstarted w 2\ndone w 2 impossible\n"
    expect last_line(send("a", "board pond GS\n")) == "done w 3 shortest 1 L"
    expect send("a", "cancel w\n") == "ok\n"
    expect send("a", "board pond SG\n") == "ok 4\n"
    expect send("a", "watch show w pond\n").starts_with("error bad_arguments ")
  })
}

test "a search that an edit restarts keeps its budget" with scenarios {
  with_server(() => {
    // Both boards take ten slides to solve.
    expect send("a", "board pond {pond}\n") == "ok 1\n"
    expect last_line(send("a", "watch solve w pond 9\n")) == "done w 1 undecided 3"
    expect last_line(send("a", "edit pond 2 2 ,\n")) == "done w 2 undecided 3"
    expect send("a", "cancel w\n") == "ok\n"
    expect last_line(send("a", "watch solve w pond 10\n")) == "done w 2 shortest 4 DRUL"
    expect last_line(send("a", "edit pond 2 2 .\n")) == "done w 3 shortest 4 DRUL"
  })
}

test "as a level is edited, its watches say just what the model does" (
  sketch: Sketch,
  moves: Played,
  strokes: Strokes,
) with scenarios {
  with_server(() => {
    var drawing = sketch.drawing(), revision = 1
    played = moves.map(move => ["U", "D", "L", "R"][move % 4]).join("")
    moves_word = if played.is_empty() { "-" } else { played }
    watches = "watch solve s b\nwatch hint h b {moves_word}\nwatch rocks r b\n"
      + "watch solutions l b\nwatch prune p b\n"
    expect_the_models_answers(send("a", "board b {drawing}\n{watches}"), drawing, played, revision)

    for stroke in strokes {
      (x, y) = (stroke.column % sketch.width, stroke.row % sketch.height)
      symbol = [".", ",", "~", "#", "S", "G"][stroke.brush]
      redrawn = model.redrawn(drawing, x, y, symbol)
      reply = send("a", "edit b {x} {y} {symbol}\n")
      if not (redrawn.has('S') and redrawn.has('G')) {
        expect reply.starts_with("error not_one_") and reply.lines().size == 1
      } else if redrawn == drawing {
        expect reply == "ok {revision}\n"
      } else {
        drawing = redrawn
        revision += 1
        expect_the_models_answers(reply, drawing, played, revision)
      }

      expect send("a", "show b\n") == "ok {revision} {drawing}\n"
    }
  })
}

// Work takes no time in a scene, so a search may end between any two commands. But testing the
// quarry's rocks takes several batches of reports, and the server reads a command after each batch.

test "an edit cancels a running search, and nothing more is heard of the old board" with scenarios {
  with_server(() => {
    commands = "board pit {quarry}\nrocks r pit\nedit pit 1 0 ~\n"
    lines = simulate(only: [], () => send_until("a", commands, "done r 2"))
    expect without_progress(lines) == [
      "ok 1",
      "ok",
      "started r 1",
      "ok 2",
      "done r 1 outdated",
      "started r 2",
      "done r 2 rocks 0 300 0",
    ]

    restart = lines.find("started r 2") else panic("no restart")
    expect lines[restart..].all(line => line.contains(" r 2"))
    expect lines[restart..].count(line => line.ends_with(" spare impossible")) == 300
  })
}

test "an edit starts a prune again, on the new board with all of its rocks" with scenarios {
  with_server(() => {
    commands = "board pit {quarry}\nprune p pit\nedit pit 1 0 ,\n"
    lines = simulate(only: [], () => send_until("a", commands, "done p 2"))
    restart = lines.find("started p 2") else panic("no restart")
    expect lines[restart - 1] == "done p 1 outdated"
    expect lines[restart..].all(line => line.contains(" p 2"))
    expect lines[restart..].count(line => line.ends_with(" cleared")) == 300
    expect lines.last() == "done p 2 pruned 300 0 0 S,.......G{"/..........".repeat(30)}"
  })
}

test "however an edit races with a verdict, the last word is about the new board" with scenarios {
  with_server(() => {
    commands = "board pond {pond}\nwatch solve s pond\nedit pond 1 2 #\n"
    lines = simulate(only: [], () => send_until("a", commands, "done s 2"))
    expect lines.count(line => line.starts_with("done s 1 ")) == 1
    expect lines.last_items(3) == ["started s 2", "depth s 2 1", "done s 2 shortest 2 DL"]
  })
}

test "a canceled search says no more, even if its tag is used again at once" with scenarios {
  with_server(() => {
    commands = "board pit {quarry}\nrocks s pit\nsolve s pit\ncancel s\nsolve s pit\n"
    lines = simulate(only: [], () => send_until("a", commands, "done s 1 shortest"))
    expect without_progress(lines)[3] == "error tag_in_use another search has that tag"
    expect lines.last_items(6)
      == ["ok", "done s 1 canceled", "ok", "started s 1", "depth s 1 0", "done s 1 shortest 1 R"]
    expect send("a", "cancel s\n") == "error unknown_search no search has that tag\n"
  })
}

test "dropping a board ends its running search, and its watch at rest" with scenarios {
  with_server(() => {
    expect last_line(send("a", "board pit {quarry}\nwatch solve w pit\n"))
      == "done w 1 shortest 1 R"
    lines = send_until("a", "rocks r pit\ndrop pit\nboard pit SG\n", "ok 1")
    expect without_progress(lines) == ["ok", "started r 1", "ok", "done r 1 canceled", "ok 1"]
    expect receive("a") == ""
  })
}

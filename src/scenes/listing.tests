// The commands `solutions` and `prune`.
import server/scenarios
import ../helpers { SmallBudget }
import ../main { with_server }
import ../model { Sketch }
import ../samples { ladder, lake }
import ./editor { ask, findings, pipe_in, send }

// The lines for each way up five rungs, after the moves in `first`.
fn ladder_solutions(first: Str) -> List<Text> {
  List.filled_by(32, number => {
    "solution {first}{number.to_radix(2, 5).replace("0", "URDR").replace("1", "DRUR")}"
  })
}

test "a list gives each shortest solution, after the depths that solve gives" with scenarios {
  with_server(() => {
    commands = "board a S./.G\nsolutions s a\n"
    expected = "ok 1\nok\nstarted s 1\ndepth s 1 1\nsolution s 1 DR\nsolution s 1 RD\n"
      + "done s 1 solutions 2 2 all\n"
    expect send("a", commands) == expected
    expect pipe_in(commands) == expected
  })
}

test "one budget covers a list, which ends as solve does if it's empty" with scenarios {
  with_server(() => {
    command = each("solutions", "prune")
    expect ask(command, "S./.G", "5") == ["done undecided 1"]
    expect ask(command, "S./.G", "6") == ["solution DR", "done solutions 2 1 undecided"]
    expect ask(command, "S.G.") == ["done impossible"]
  })
}

test "a list begins as solve does, on the same budget" (sketch: Sketch, budget: SmallBudget)
    with scenarios {
  with_server(() => {
    board = "board a {each(sketch.drawing(), "#,G./.S,./.#,.")}\n"
    solved = pipe_in("{board}solve s a {budget}\n")
    listed = pipe_in("{board}solutions s a {budget}\n")
    (depths, solution) = solved.cut_text("done s 1 shortest ")
    if solution is some(rest) {
      expect listed.starts_with("{depths}solution s 1 {rest.cut(' ').1 else panic("no moves")}")
      expect not listed[depths.size..].contains("depth")
    } else {
      expect listed == solved
    }
  })
}

test "a list has up to 32 solutions, and says whether there's a 33rd" with scenarios {
  with_server(() => {
    expect ask("solutions", ladder(5)) == ladder_solutions("") + ["done solutions 20 32 all"]
    expect ask(each("solutions", "prune"), ladder(6))
      == ladder_solutions("URDR") + ["done solutions 24 32 more"]
  })
}

test "of two spare rocks that can't both go, a prune clears the first" with scenarios {
  with_server(() => {
    expect ask("rocks", "S##G/....").last() == "done rocks 0 2 0"
    expect ask("prune", "S##G/....") == [
      "solution DRU",
      "trial 1 0 cleared",
      "trial 2 0 needed",
      "trial 2 0 needed",
      "done pruned 1 1 0 S.#G/....",
    ]
  })
}

test "a spare rock is needed if it keeps out a rival" with scenarios {
  with_server(() => {
    expect ask("rocks", "S#/.G").last() == "done rocks 0 1 0"
    expect ask("prune", "S#/.G") == ["solution DR", "trial 1 0 needed", "done pruned 0 1 0 S#/.G"]
  })
}

test "an undecided trial keeps its rock" with scenarios {
  with_server(() => {
    expect send("a", "board a S#/.G\n") == "ok 1\n"
    expect send("a", "prune p a 9\n").lines() == [
      "ok",
      "started p 1",
      "depth p 1 1",
      "solution p 1 DR",
      "trial p 1 1 0 undecided",
      "done p 1 pruned 0 0 1 S#/.G",
    ]
  })
}

test "clearing one rock can free another, and that depends on the ice" with scenarios {
  with_server(() => {
    expect ask("prune", ".G.#./S,.../#..#.") == [
      "solution URDLU",
      "trial 3 0 needed",
      "trial 0 2 needed",
      "trial 3 2 cleared",
      "trial 3 0 cleared",
      "trial 0 2 needed",
      "trial 0 2 needed",
      "done pruned 2 1 0 .G.../S,.../#....",
    ]

    expect ask("prune", ".G.#./S..../#..#.") == [
      "solution URDLU",
      "trial 3 0 needed",
      "trial 0 2 needed",
      "trial 3 2 needed",
      "done pruned 0 3 0 .G.#./S..../#..#.",
    ]
  })
}

test "a prune only suggests, and its watch runs again once that's accepted" with scenarios {
  with_server(() => {
    expect findings(send("a", "board lake {lake}\nwatch prune w lake\n"), "w 1") == [
      "solution R",
      "trial 3 0 needed",
      "trial 4 1 cleared",
      "trial 3 0 needed",
      "done pruned 1 1 0 S.G#./.....",
    ]

    expect send("a", "show lake\n") == "ok 1 {lake}\n"
    accepted = send("a", "board lake S.G#./.....\n")
    expect accepted.starts_with("ok 2\n")
    expect findings(accepted, "w 2")
      == ["solution R", "trial 3 0 needed", "done pruned 0 1 0 S.G#./....."]
  })
}

// The commands `solve` and `rocks`.
import server/scenarios
import ../main { with_server }
import ../samples { pond, thin_pond, worn_out }
import ./editor { ask, last_line, send }

test "a search reports its depth and then its verdict" with scenarios {
  with_server(() => {
    expect send("a", "board pond {pond}\nboard thin {thin_pond}\n") == "ok 1\nok 1\n"
    expect send("a", "solve s pond\n") == "ok\nstarted s 1\ndepth s 1 3\ndone s 1 shortest 4 DRUL\n"
    expect send("a", "solve s thin\n").ends_with("\ndone s 1 impossible\n")
    expect send("a", "solve s thin 2\n") == "ok\nstarted s 1\ndepth s 1 3\ndone s 1 undecided 3\n"
  })
}

test "a level that's impossible only because the ice wears is called so" with scenarios {
  with_server(() => {
    for command in ["solve", "solutions", "prune"] {
      expect ask(command, worn_out) == ["done impossible"]
    }

    expect ask("hint", worn_out, "-") == ["done impossible"]
  })
}

test "a rocks search tests each rock against the whole board's verdict" with scenarios {
  with_server(() => {
    expect send("a", "board pond S.G#./#...#\n") == "ok 1\n"
    expect send("a", "rocks r pond\n").lines() == [
      "ok",
      "started r 1",
      "depth r 1 0",
      "base r 1 shortest 1 R",
      "rock r 1 3 0 matters impossible",
      "rock r 1 0 1 spare shortest 1 R",
      "rock r 1 4 1 spare shortest 1 R",
      "done r 1 rocks 1 2 0",
    ]

    expect last_line(send("a", "rocks r pond 1\n")) == "done r 1 rocks 0 0 3"
    expect last_line(send("a", "board bare SG\nrocks r bare\n")) == "done r 1 rocks 0 0 0"
  })
}

test "the whole board and each rock get the full budget" with scenarios {
  with_server(() => {
    // With or without a rock in the second row, it tries U, D, L and then R.
    expect send("a", "board pond S.G/~##\n") == "ok 1\n"
    expect last_line(send("a", "rocks r pond 4\n")) == "done r 1 rocks 0 2 0"
    expect last_line(send("a", "rocks r pond 3\n")) == "done r 1 rocks 0 0 2"
  })
}

test "a rock can be known to matter though its own search is undecided" with scenarios {
  with_server(() => {
    expect send("a", "board a #../SG#\n") == "ok 1\n"
    expect send("a", "rocks r a 4\n").lines() == [
      "ok",
      "started r 1",
      "depth r 1 0",
      "base r 1 shortest 1 R",
      "rock r 1 0 0 spare shortest 1 R",
      "rock r 1 2 1 matters undecided 3",
      "done r 1 rocks 1 1 0",
    ]

    expect send("a", "rocks r a\n").lines().has("rock r 1 2 1 matters shortest 4 RULD")
  })
}

test "each rock of such a level is settled too" with scenarios {
  with_server(() => {
    expect ask("rocks", worn_out).filter(line => not line.ends_with(" spare impossible")) == [
      "base impossible",
      "rock 13 4 matters shortest 13 DLDRURURDLDRU",
      "rock 13 5 matters shortest 9 DRURDLDRU",
      "rock 10 7 matters shortest 9 DLDRDRURU",
      "rock 15 10 matters shortest 20 LURDLDLDRDLURURULDRU",
      "done rocks 4 75 0",
    ]
  })
}

import ./helpers { SmallBudget, events_of, moves_in, plenty, run_search }
import ./jobs { Ending }
import ./model { Sketch }
import ./protocol
import ./session { Notice }

fn ask(drawing: Str, played: Str, budget: Size = plenty) -> Ending {
  some(:done(ending)) =
    events_of(drawing, :hint(moves_in(played)), budget).last() else panic("no done")
  ending
}

// Every way to play up to six legal moves.
fn games_on(drawing: Str) -> List<Text> {
  var games: List<Text> = [""], next = 0
  while next < games.size and games[next].size < 6 {
    longer = ["U", "D", "L", "R"].map(letter => games[next] + letter)
    games += longer.filter(played => model.start(drawing).after(played) is not none)
    next += 1
  }

  games
}

// Many generated levels are broken, so these add ones on which a player can go wrong.
fn each_level(sketch: Sketch) -> Text {
  each(sketch.drawing(), model.redrawn(".#.S/..../..G.", sketch.start % 3, sketch.goal % 2, ","))
}

test "after any legal moves, a hint says what the model does" (sketch: Sketch) {
  drawing = each_level(sketch)
  for played in games_on(drawing) {
    notice = Notice { tag: "h", revision: 1, event: :done(ask(drawing, played)) }
    expect protocol.notice_line(notice) == "done h 1 {model.hint(drawing, played)}\n"
  }
}

test "a player who takes the moves back and follows the hints wins as promised" (sketch: Sketch) {
  drawing = each_level(sketch)
  for stuck in games_on(drawing) {
    :back(count, advice) = ask(drawing, stuck) else continue
    var played = "{stuck[..stuck.size - count]}"
    expect ask(drawing, played) == :hint(advice)

    promised = if advice is :go(_, moves_left) { moves_left } else { 0 }
    for moves_left in reverse 1..promised + 1 {
      :hint(:go(direction, left)) = ask(drawing, played) else panic("the hints stopped")
      expect left == moves_left
      played.add(direction.letter)
    }

    expect model.start(drawing).after(played) is some(last) and last.is_won()
  }
}

test "a small budget changes a hint only if one position's own search runs out" (
  sketch: Sketch,
  budget: SmallBudget,
) {
  drawing = each_level(sketch)
  for played in games_on(drawing) {
    verdicts = List.filled_by(played.size + 1, kept => {
      run_search(skating.play(Board.parse(drawing), moves_in(played[..kept])), budget).0
    })

    count = verdicts.reversed().find_where(verdict => verdict is not :impossible) else played.size
    expect ask(drawing, played, budget) == match verdicts[played.size - count] {
      :undecided(depth) if count == 0 => Ending.verdict(:undecided(depth))
      :undecided(depth) => :stuck(count, depth)
      else => ask(drawing, played)
    }
  }
}

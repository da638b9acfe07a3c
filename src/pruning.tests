import ./helpers { events_of }
import ./model { Sketch }
import ./samples

fn trials_among(events: [Event]) -> List<Trial> {
  events.filter_map(event => if event is :trial(trial) { trial } else { none })
}

fn outcomes_of(drawing: Str, budget: Size) -> List<Outcome> {
  trials_among(events_of(drawing, :prune, budget)).map(trial => trial.outcome)
}

test "a rock is needed as soon as its trial finds a rival, and undecided until then" {
  // The list takes 8 slides. Without the rock, the 10th finds RD, and the list would take 12.
  expect outcomes_of("S#/.G", each(8, 9)) == [:undecided]
  expect outcomes_of("S#/.G", 10) == [:needed]
  expect events_of("S#/.G", :prune, 9).last()
    == :done(:pruned(Pruned { board: Board.parse("S#/.G"), undecided: 1 }))
}

test "each trial has the full budget, and a later pass tries an undecided rock again" {
  expect outcomes_of("S#/.G/##", 8) == [:undecided, :needed, :cleared, :cleared, :needed, :needed]
}

test "a rock that a listed solution needs is needed whatever the budget" {
  // Without the first rock, R drowns the skater, and the way round takes more than 4 slides.
  expect events_of("S.G.~/...#~", :solve, 4).last() is some(:done(:verdict(:undecided(_))))
  expect outcomes_of("S.G#~/...#~", 4).first() == :needed
}

// A rock is needed if a listed solution fails without it. Otherwise its trial has to agree with
// what `solutions` finds on the board without it, on the same budget.
fn expected_outcome(listed: [Text], without: Str, budget: Size) -> Outcome {
  game = model.start(without)
  if not listed.all(moves => game.after(moves) is some(last) and last.is_won()) { return :needed }
  for event in events_of(without, :solutions, budget) {
    match event {
      :solution(moves) if not listed.has(skating.moves_text(moves)) => return :needed
      :done(:listed(list)) if list.extent is :all => return :cleared
      :done(:listed(list)) if list.extent is :more => return :needed
      else => {}
    }
  }

  :undecided
}

fn expect_an_honest_prune(drawing: Str, budget: Size) {
  (listing, events) = (events_of(drawing, :solutions, budget), events_of(drawing, :prune, budget))
  if not (listing.last() is some(:done(:listed(list))) and list.extent is :all) {
    expect events == listing
    return
  }

  expect listing[..listing.size - 1] == events[..listing.size - 1]
  listed = model.start(drawing).shortest_solutions()
  trials = trials_among(events)
  var pruned = "{drawing}"
  for trial in trials {
    without = model.redrawn(pruned, trial.column, trial.row, ".")
    expect without.count("#") == pruned.count("#") - 1
    expect trial.outcome == expected_outcome(listed, without, budget)
    is_same = model.start(without).shortest_solutions() == listed
    expect trial.outcome is :undecided or (trial.outcome is :cleared) == is_same
    if trial.outcome is :cleared { pruned = without }
  }

  last_pass = trials.last_items(pruned.count("#"))
  expect last_pass.all(trial => trial.outcome is not :cleared)
  expect events.last() == :done(:pruned(Pruned {
    board: Board.parse(pruned),
    cleared: drawing.count("#") - pruned.count("#"),
    needed: last_pass.count(trial => trial.outcome is :needed),
    undecided: last_pass.count(trial => trial.outcome is :undecided),
  }))
}

type Spare = Int where 0 <= it <= 12

test "with little more budget than its list takes, a prune still agrees with the model" (
  sketch: Sketch,
  spare: Spare,
) {
  drawing = sketch.drawing()
  var budget = 1
  while events_of(drawing, :solutions, budget).last() is some(:done(ending))
      and ending is :verdict(:undecided(_))
        | :listed(solutions.Summary { extent: :undecided, .. }) {
    budget += 1
  }

  expect_an_honest_prune(drawing, budget + spare)
}

test "a prune agrees with the model on each small budget" {
  drawing = each("S##G/....", ".G.#./S,.../#..#.", ".G.#./S..../#..#.", "#.../G.../.#S#")
  for budget in 1..60 { expect_an_honest_prune(drawing, budget) }
}

// The model would try too many routes on a board of this size.
test "a list of 32 is pruned, and a rock that keeps out a 33rd is needed" {
  // The rock at 0 2 closes the first rung's second way, whose solutions come after the other 32.
  var pruned = model.redrawn(samples.ladder(6), 0, 2, "#")
  listing = events_of(pruned, :solutions)
  expect listing.last() == :done(:listed(solutions.Summary { length: 24, count: 32, extent: :all }))

  trials = trials_among(events_of(pruned, :prune))
  expect trials.first_where(trial => (trial.column, trial.row) == (0, 2))?.outcome == :needed
  expect trials.any(trial => trial.outcome is :cleared)
  for trial in trials.filter(trial => trial.outcome is :cleared) {
    pruned = model.redrawn(pruned, trial.column, trial.row, ".")
    expect events_of(pruned, :solutions).last_items(33) == listing.last_items(33)
  }
}

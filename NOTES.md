# Notes

## Open questions about the spec
- **Does water stop a skater, or drown them?** Here it drowns them: a slide that would enter water
  is illegal, and only rocks and the edge block. If water were a wall, more levels could be solved.
- **Does sliding over the goal win?** Here it doesn't, since a skater slides until blocked. The
  skater has to come to rest on the goal, which is ice and wears like any other.
- **What counts as a crossing?** Here a square is crossed each time the skater leaves it, so the
  start and each resting place count once for each visit.
- **When does a rock matter?** Here it matters if turning it alone into ice changes whether the level
  can be solved, or the length of its shortest solution.
- **May strangers reach the server?** Here they're assumed not to. There's no sign-in, and a silent
  connection keeps its place for good, so one client can take every place and the rest get `bye full`.
  A limit on silence would free them, but would cost a designer their boards over a break.
- **Should an editor that has finished sending still get its answers?** Here it doesn't: closing the
  sending side ends its searches with no `done`. Waiting for them would suit a script that pipes in
  its commands, but would keep searching for an editor that has gone.
- **Should a stray line end the connection?** Here an empty line, an unknown command or a line over
  16 KB does, with all its boards and watches. That keeps out clients of other protocols. An error
  alone would be kinder to someone typing by hand.

## Rules that must always hold
1. Every solution replays legally, with no slide across ice that has already broken.
2. A solution called shortest has no shorter rival, and a hint is the first move of one.
3. A level is called impossible only if it has no solution. A search that runs out of budget says
   undecided.
4. A rock is said to matter, or to be spare, only if that's true.
5. Once I've edited a board, I hear nothing more about the old one, and its searches start again on
   the new one.
6. Every search that starts ends with exactly one `done` line, while I stay connected.
7. A long search doesn't hold up my other requests, or anybody else's.

## Other rules
- A board's revision starts at 1. An edit that changes nothing keeps it, and restarts no search.
- An edit can't cover the start or the goal. Moving one leaves sound ice where it was.
- An edit doesn't repeat a search that has finished, unless that's a watch.
- A tag is free again after its `done`, apart from `outdated`. A watch keeps its tag, and its place
  among the 32, until it's canceled. Canceling a watch that's at rest sends no second `done`.
- A hint's moves may rest on the goal and go on. The position is solved only if they end there.
- A slide that turns out to be illegal counts toward the budget. Playing a hint's moves, and
  estimating each square's distance from the goal before the search, don't.
- A search that an edit restarts gets the whole budget that it was asked with.
- In `rocks`, the whole board and each rock get the full budget.
- If several solutions are shortest, the one sent is the first in the order U, D, L, R.
- Long searches take turns at the cores, so they slow each other down but never change an answer.
  Busy connections share the cores evenly, however many searches each has. A search that needs only
  a few milliseconds doesn't wait behind long ones, even on its own connection.
- An editor may stay silent for good once it has sent a command. It has 60 s for its first command,
  to finish a line, and to read on when the server can't send. The 60 s for a line are in all,
  even if bytes keep arriving or its searches keep reporting.

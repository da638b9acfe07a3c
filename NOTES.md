# Notes

## Rules that must always hold
1. Every solution replays legally, with no slide across ice that has already broken.
2. A solution that's listed or called shortest has no shorter rival, and a hint is the first move of
   one. A list is called `all` only if none is missing.
3. I'm never misled about whether I can win. A level is called impossible only if it has no solution
   from its start, even in a hint, and a search that runs out of budget says undecided.
   - A hint's `back COUNT` is the fewest moves to take back so that the level can be won again. If I
     follow the hints from there, I win in MOVES_LEFT moves, or have won already if the advice is
     `solved`. On a tight budget, a later hint may be `undecided` instead.
   - I'm told `stuck COUNT` only if my position can't be won, even with fewer than COUNT moves taken
     back. A hint's plain `undecided` is always about my own position.
4. A rock is said to matter, or to be spare, only if that's true. It's called `needed` only if removing
   it would change the shortest solutions.
5. After every `cleared`, the board as pruned so far has exactly the shortest solutions of my own
   board, so I can use a prune that I've cut short.
6. Hints and prunes only suggest. They leave my board, its revision and my other searches alone.
7. Once I've edited a board, I hear nothing more about the old one, and its searches start again on
   the new one.
8. Every search that starts ends with exactly one `done` line, so long as I keep reading. Only a `bye`
   cuts that short. Closing my sending side changes none of my answers.
9. A long search, list or prune doesn't hold up my other requests, or anybody else's.
10. After my first command, a mistyped or empty line never costs me a board or a search.

## Other rules
- Moving the start or the goal leaves sound ice where it was.
- A hint's moves may rest on the goal and go on. The position is solved only if they end there.
- A search is over at its `done`, unless that says `outdated`. Its tag is then free, and an edit
  doesn't repeat it. But a watch keeps its tag, and its place among the 256, until it's canceled.
  Canceling a watch that's at rest sends no second `done`.
- A slide that turns out to be illegal counts toward the budget.
- A search estimates the distances to the goal once before it begins. It does so again, up to 16
  times, whenever it has tried four more slides for each square of the board.
- A list sends each solution as it's found. Going on from a solution costs only the slides that
  haven't been tried yet, so a list whose last slide spends the budget is still `all`.
- A trial first replays the listed solutions. It then searches as `solutions` would on the board
  without that rock, and stops at the first solution that isn't listed.
- Long searches run side by side on all of the server's cores, even those of one connection. Beyond
  that they take turns, so they slow each other down but never change an answer. Busy connections
  share the cores' time evenly, however many searches each has and whether they're long or short.
- Of a connection's searches, the one that has had the least time goes first. So one that needs only a
  few milliseconds doesn't wait behind long ones, though if it starts along with them, it keeps pace
  with them until it ends. It may take its connection up to 100 ms past its share, which the long ones
  then pay back. They go on however many short ones arrive, since every fourth turn goes to a search
  that its connection has kept waiting longest.
- The server is for the studio's own network, so an editor may stay silent for good once it has sent a
  command, even one that's refused. It has 60 s for its first command, to finish a line, and to read on
  when the server can't send. The 60 s for a line are in all, even if bytes keep arriving or its
  searches keep reporting.
- A command that's refused counts as a first line, so a stray line after it doesn't close the connection.
- A line over 16 KB gets `bye line_too_long` at once, without waiting for its line end.

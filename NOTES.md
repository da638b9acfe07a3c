# Notes

## Rules that must always hold
1. Every solution replays legally, with no slide across ice that has already broken.
2. A solution called shortest has no shorter rival, and a hint is the first move of one.
3. A level is called impossible only if it has no solution from its start, even in a hint. A search
   that runs out of budget says undecided.
4. A rock is said to matter, or to be spare, only if that's true.
5. Once I've edited a board, I hear nothing more about the old one, and its searches start again on
   the new one.
6. Every search that starts ends with exactly one `done` line, so long as I keep reading, even if I've
   finished sending. Only a `bye`, which ends the connection, cuts that short.
7. A long search, list or prune doesn't hold up my other requests, or anybody else's.
8. Closing my sending side changes none of my answers.
9. After my first command, a mistyped or empty line never costs me a board or a search.
10. Every listed solution is a shortest one, and a list is called `all` only if none is missing.
11. After every `cleared`, the board as pruned so far has exactly the shortest solutions of my own
    board, so I can use a prune that I've cut short.
12. A rock is called `needed` only if removing it would change the shortest solutions.
13. Pruning only suggests. It leaves my board, its revision and my other searches alone.
14. A hint's `back COUNT` is the fewest moves to take back so that the level can be won again.
15. If I take back COUNT moves and follow the hints from there, I win in MOVES_LEFT moves, or have won
    already if the advice is `solved`. On a tight budget, a later hint may be `undecided` instead.
16. Asking for a hint changes neither my board nor its revision.
17. I'm told `stuck COUNT` only if my position can't be won, even with fewer than COUNT moves taken
    back. A hint's plain `undecided` is always about my own position.

## Other rules
- Water drowns the skater: a slide that would enter it is illegal. Only rocks and the edge block.
- The skater must come to rest on the goal, which is ice and wears like any other. Sliding over it
  doesn't win.
- A square is crossed each time that it's left, so the start and each resting place count once for
  each visit.
- A rock matters if removing it alone changes whether the level can be solved, or its shortest length.
- A board's revision starts at 1. An edit that changes nothing keeps it, and restarts no search.
- An edit can't cover the start or the goal. Moving one leaves sound ice where it was.
- An edit doesn't repeat a search that has finished, unless that's a watch.
- A tag is free again after its `done`, apart from `outdated`. A watch keeps its tag, and its place
  among the 256, until it's canceled. Canceling a watch that's at rest sends no second `done`.
- A hint's moves may rest on the goal and go on. The position is solved only if they end there.
- A slide that turns out to be illegal counts toward the budget. Playing a hint's moves, and
  estimating distances from the goal, don't. A search estimates once before it begins. It does so
  again, up to 16 times, whenever it has tried four more slides for each square of the board.
- A level or position that's lost only because the ice wears is settled on the default budget, unless
  it's one of the rare hard ones that README.md describes.
- A search that an edit restarts gets the whole budget that it was asked with.
- In `rocks`, the whole board and each rock get the full budget.
- A hint takes moves back only once its own position is known to be lost. It tries the earlier ones
  from the latest to the start, each with the full budget, so it may spend that once for each move.
- If several solutions are shortest, `solve` sends the first in the order U, D, L, R.
- A list sends each solution as it's found. Going on from a solution costs only the slides that
  haven't been tried yet, so a list whose last slide spends the budget is still `all`.
- A trial first replays the listed solutions, which costs none of its budget. It then searches as
  `solutions` would on the board without that rock, and stops at the first solution that isn't listed.
- A later pass tries every rock that remains, whether it was `needed` or `undecided`. Nothing limits
  the number of passes, so a prune may spend its budget many times for each rock.
- Long searches run side by side on all of the server's cores, even those of one connection. Beyond
  that they take turns, so they slow each other down but never change an answer. Busy connections
  share the cores' time evenly, however many searches each has and whether they're long or short.
- A search that needs only a few milliseconds doesn't wait behind long ones, even on its own
  connection. Of a connection's searches, the one that has had the least time goes first, so one that
  starts along with long ones keeps pace with them until it ends. It may take its connection up to
  100 ms past its share, which the long ones then pay back.
- Long searches go on however many short ones arrive, since every fourth turn goes to a search that
  its connection has kept waiting longest.
- The server is for the studio's own network, so there's no sign-in and no limit on silence.
- An editor may stay silent for good once it has sent a command. It has 60 s for its first command,
  to finish a line, and to read on when the server can't send. The 60 s for a line are in all,
  even if bytes keep arriving or its searches keep reporting.
- An editor that closes its sending side gets a reply to each whole line, and a last line with no line
  end is ignored. Its running searches and watches go on to their `done`, with their full budgets,
  however long that takes. Then the server closes the connection, with no further line.
- Once a line can't be delivered, all of that editor's searches are canceled.
- An empty line or an unknown command gets `error not_a_command` and changes nothing. It closes the
  connection only if it's the first line. A command that's refused counts as a first line too.
- A line over 16 KB ends the connection with `bye line_too_long`. The server doesn't wait for its line
  end to say so.

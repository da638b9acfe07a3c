# Thin Ice Level Checker

A TCP server that checks the levels of a skating puzzle for its editor. It finds and lists shortest
solutions, gives hints, tests which rocks matter and prunes those that don't, side by side on one
connection.

    stet build
    tmp/main --listen 127.0.0.1:7070

It saves nothing and has no sign-in. Boards and searches belong to their connection, and end with it.

## The game
A move is `U`, `D`, `L` or `R`. The skater slides until a rock or the edge blocks them, and wins by
coming to rest on the goal. Each square that they leave gets weaker: ice cracks, and cracked ice
breaks into water. A move that goes nowhere, or would enter water, is illegal.

A board is drawn as rows with `/` between them, up to 64 by 64. `.` is ice, `,` is cracked ice, `~`
is water and `#` is a rock. There's one start, `S`, and one goal, `G`, and both are on ice.

## A session
Lines with `>` are the editor's.

    > board pond #S#/G../#..
    ok 1
    > watch solve check pond
    ok
    started check 1
    depth check 1 3
    done check 1 shortest 4 DRUL
    > hint h pond DR
    ok
    started h 1
    depth h 1 1
    done h 1 hint U 2
    > hint h pond DU
    ok
    started h 1
    done h 1 back 1 hint R 3
    > edit pond 1 2 #
    ok 2
    started check 2
    depth check 2 1
    done check 2 shortest 2 DL
    > board lake S.G#./....#
    ok 1
    > rocks r lake
    ok
    started r 1
    depth r 1 0
    base r 1 shortest 1 R
    rock r 1 3 0 matters impossible
    rock r 1 4 1 spare shortest 1 R
    done r 1 rocks 1 1 0
    > prune p lake
    ok
    started p 1
    depth p 1 0
    solution p 1 R
    trial p 1 3 0 needed
    trial p 1 4 1 cleared
    trial p 1 3 0 needed
    done p 1 pruned 1 1 0 S.G#./.....

## The protocol
Each command is a line of up to 16 KB, and gets one reply, in order: `ok …` or `error CODE MESSAGE`.
An empty line or an unknown command gets `error not_a_command`, and changes nothing. As a connection's
first line, it also closes the connection, which keeps out other protocols. If the server cuts a
connection short for another reason, such as a line over 16 KB, it sends `bye REASON` when it can.

| Command | What it does |
|-|-|
| `board NAME DRAWING` | Adds or replaces a board. The reply is `ok REVISION`. |
| `edit NAME COLUMN ROW SYMBOL` | Redraws a square, or moves `S` or `G` there. `0 0` is the top left. The reply is `ok REVISION`. |
| `show NAME` | The reply is `ok REVISION DRAWING`. |
| `drop NAME` | Forgets a board, and cancels its searches. |
| `solve TAG NAME [BUDGET]` | Looks for a shortest solution. |
| `hint TAG NAME MOVES [BUDGET]` | Looks for the best move after `MOVES`, which is `-` for none, or for how many of them to take back. |
| `rocks TAG NAME [BUDGET]` | Solves the level, and then again without each rock in turn. |
| `solutions TAG NAME [BUDGET]` | Lists the shortest solutions in the order U, D, L, R, up to 32 of them. |
| `prune TAG NAME [BUDGET]` | Lists them, and then suggests which rocks can go without changing them. |
| `watch solve …`, and the same for the other four | A background check, which runs again after every edit until it's canceled. |
| `cancel TAG` | Ends a search or a watch. |

The editor chooses names and tags, of 1 to 64 letters, digits, `.`, `-` or `_`. A connection may have
256 boards and 256 searches. A budget is the number of slides that a search may try, from 1 to
1,000,000,000. The default is 1,000,000, which takes about 30 ms.

Searches send these lines at any time. Each has the tag and the board's revision after its first word.

| Line | What it says |
|-|-|
| `started TAG REV` | The search has begun on this revision. |
| `depth TAG REV N` | No solution has N moves or fewer. For a hint, they count from its position. |
| `base TAG REV VERDICT` | The verdict on the whole board, which comes before its rocks. |
| `rock TAG REV COLUMN ROW EFFECT VERDICT` | The rock `matters`, is `spare` or is `undecided`. The verdict is for the board without it. |
| `solution TAG REV MOVES` | The next shortest solution. |
| `trial TAG REV COLUMN ROW OUTCOME` | A prune has tried removing the rock, which is `cleared`, `needed` or `undecided`. |
| `done TAG REV ENDING` | The last line after each `started`. |

A verdict is `shortest LENGTH MOVES`, `impossible`, or `undecided DEPTH` if the budget ran out.

| Ending | From |
|-|-|
| A verdict | `solve`, or `hint`, `solutions` or `prune` if it found no solution |
| `hint MOVE MOVES_LEFT`, `solved`, `illegal MOVE_NUMBER blocked`, `illegal MOVE_NUMBER water` | `hint` |
| `back COUNT hint MOVE MOVES_LEFT`, `back COUNT solved` | `hint`, if its position can't be won |
| `stuck COUNT undecided DEPTH` | `hint`, if its position can't be won and the budget ran out on an earlier one |
| `rocks MATTER SPARE UNDECIDED`, which are counts | `rocks` |
| `solutions LENGTH COUNT EXTENT` | `solutions`, or `prune` if the extent isn't `all` |
| `pruned CLEARED NEEDED UNDECIDED DRAWING` | `prune` |
| `outdated` | An edit. The search starts again at once, with the same tag. |
| `canceled` | `cancel` or `drop` |
| `failed` | A search that the server couldn't finish, as when it's out of memory |

## Hard levels
Nearly every level is settled on the default budget, even if it's impossible only because the ice
wears. But some hard ones will always be `undecided`, on any budget. A search can plan for the wear on
16 squares, and has to try routes one by one for the rest. So a level is hard if it has countless
routes that fail in many different places, or that look as short as its shortest solution.

That's rare on boards that are drawn at random. These could all be won if the ice didn't wear, and each
hint came after up to 25 random moves.

| 50,000 boards | Left undecided on the default budget |
|-|-|
| 10 to 32 squares a side, one in 50 of them 64, with up to 30% cracked ice (`test/drawn.py 50000`) | None, by any of the five searches |
| 20 to 64 squares a side, with 30% to 70% cracked ice | 2 by `solve` or `solutions`, and 15 by `hint` |

## A stuck player
If a hint's moves are legal but its position can't be won, it ends `back COUNT ADVICE`. `COUNT` is the
fewest of the last moves to take back so that the level can be won again, with the ice as it was then.
`ADVICE` is what a hint says in that earlier position, and its `MOVES_LEFT` counts from there. A hint
ends `impossible` only if taking back every move wouldn't help, so the level is broken.

Each position gets the full budget, and the earlier ones send no `depth` lines. If the budget runs out
on one of them, the hint ends `stuck COUNT undecided DEPTH`. `COUNT` is the number of moves taken back
to reach that position, so taking back fewer won't help, and `DEPTH` is that position's depth. It
doesn't promise that taking back `COUNT` moves is enough, or that the level can be won. Ask again with
more. A plain `undecided DEPTH` is always about the player's own position.

## Lists and prunes
One budget covers a whole list. Its extent is `all` if there's no other shortest solution, `more` if
there's a 33rd, or `undecided` if the budget ran out first.

If its list is `all`, a prune tries removing each rock, row by row from the top left, from the board as
pruned so far. Each trial gets the full budget.

| Outcome | Without the rock |
|-|-|
| `cleared` | The shortest solutions are exactly those listed, though the skater may take other squares. The rock is sound ice in later trials. |
| `needed` | They would differ. If a listed one no longer works, that's so whatever the budget. |
| `undecided` | The budget ran out before any difference was found. The rock stays. |

It goes over the remaining rocks again until a whole pass clears none. `CLEARED` counts all of the
passes, and `NEEDED` and `UNDECIDED` count the last. A rock that `rocks` calls `spare` may still be
`needed`, since `spare` only means that the shortest length is the same without it.

Pruning only suggests. To accept, send `DRAWING` back with `board`. If you cut a prune short, you can
still remove the rocks that it has `cleared`.

## From a script
Send the commands, close the sending side and read to the end.

    printf 'board pond #S#/G../#..\nsolve s pond\n' | nc -N 127.0.0.1 7070

Every whole line gets its reply, and a last line with no line end is ignored. Each search or watch
that's running goes on to its `done`, however long that takes. Then the server closes the connection,
with no further line. A shutdown still ends it with `bye shutting_down`, and a script that doesn't
read is cut off after 60 s.

A script may send up to 256 boards and 256 searches, each with its own tag, and none is refused for
room. Beyond that, a search gets `error too_many_searches` if 256 are still open, which depends on
timing. So split a larger pack into batches of 256, and give each its own connection. Or read as you
go: after each `done`, `drop` that board and send the next.

The server can't tell an editor that has gone from one that has only finished sending, until a line
can't be delivered. It then cancels all of that editor's searches. Until then they keep running, and
with the largest budget a search may be silent for about a minute, or longer on a busy server. A hint
may be silent that long for each move that it takes back. To stop them at once, send `cancel` or `drop`
before you close.

## What's proved
These hold for every board and budget, by the rules in src/rules.stet. A *job* is one run of a search
on one revision of a board, and its *reports* become the lines that the editor gets.

The proofs cover what a job reports, and what a connection does with a command or a report once it has
it. The steps between are only tested: reading and passing on commands, starting jobs, collecting their
reports and writing the lines. So it isn't proved that every report reaches the editor. Nor is it proved
that a search ever ends, that it won't end `undecided` or `failed`, or that nothing panics.

**Answers**
- Every solution replays legally and ends on the goal. Legal moves never take the skater onto water,
  onto cracked ice twice, or onto any square three times.
- A solution called shortest has no shorter rival, and is the first of its length in the order U, D,
  L, R. A hint is the first move of that solution.
- A level called impossible has no solution, so running out of budget never gives that verdict.
- Every solution is longer than any reported depth. For a hint, both count from its position.
- A hint's `back COUNT` is the fewest moves to take back, and its advice is the hint for that earlier
  position. A hint says `impossible` only if the level can't be won from its start, or after any of
  the moves.
- A hint says `stuck COUNT` only if its position can't be won, even with fewer than `COUNT` moves taken
  back, and the budget ran out on the position with `COUNT` taken back. Every solution from there is
  longer than its depth. A plain `undecided` means that it ran out on the hint's own position.
- A hint's move is legal and leaves a position that can be won. The next hint there has one move
  fewer left, or is `solved` if that was the last. But it may be `undecided`, even on the same budget.
- `illegal` names the first illegal move, and says rightly whether it was blocked or met water.
- Removing a rock that `matters` changes whether the level can be solved, or in how few moves.
  Removing a `spare` one changes neither. That's for one rock alone, and not for several at once.
- `rocks` reports each rock once, in order, and then gives the counts of those reports.

**Lists and prunes**
- Each listed solution is a shortest one, and is the first in the order U, D, L, R that hasn't been
  listed yet. A list has at most 32, and its ending gives their length and their number.
- A list is called `all` only if none is missing, and `more` only if it has 32 and there's another.
- A prune tries rocks only once it has listed every shortest solution.
- After each `cleared`, the board as pruned so far has the same shortest solutions as the editor's.
- A rock is `needed` only if removing it from that board would change them, and `undecided` only if
  every listed solution works without it.
- The pruned board differs from the editor's only by the cleared rocks. The last pass tried each rock
  that remains once, in order, and cleared none. The counts are of the trials that were reported.

**Budgets**
- Each board or position that's searched gets the whole budget that was requested: each earlier position
  in a hint, the board without each rock in `rocks` or a trial, and the new board after an edit. So one
  command may spend its budget many times.
- Each new slide that's searched comes out of that budget. A verdict, a list or a trial is `undecided`
  only once it's all spent.
- A job searches at most 100,000 new slides at a time, and then goes on from where it paused.
- Those counts leave out playing a hint's moves, replaying the listed solutions in a trial, estimating
  distances to the goal, and retracing the route to where a job paused or found its last solution.
- Once it has begun, a search estimates again at most 16 times. For each of those, it has spent four
  slides of its budget for every square of the board.

**A connection's boards and searches**
- Editing a square changes only that square, and the start or the goal if that's what is drawn. A
  board refuses it only if the square is off the board, or it would cover the start or the goal.
- A revision starts at 1, and goes up by one just when its board changes.
- When a board changes, each of its running searches and watches gets a new job on the new board.
  Reports from a job that's outdated, canceled or done are dropped, and no others are.
- A well-formed new board is refused only at the limit of 256. A well-formed search is refused only at
  the limit of 256, or if its tag is in use or its board is unknown. Such a refusal changes nothing.
- `cancel` and `drop` close their searches, and say `canceled` of those that were running. Starting,
  canceling, editing and dropping leave all other boards and searches untouched.
- For each tag, `started` and `done` alternate. Its other lines come between the two, with the same
  revision, and a search stops running only with a `done`.
- Whenever a job's work ends, even by a panic or a memory limit, it reports a `done`.
- A line that can't be read as a command changes no board or search. That the connection then stays
  open is only tested.
- Once the server sees that an editor has finished sending, it waits until none of that editor's
  searches is running, unless a shutdown or a failure ends the connection. Seeing it is only tested.

## What's checked as it runs
Indexes, sums and conversions that the compiler couldn't prove safe. That only a hint takes moves back,
and that the moves that it keeps are still legal. If such a check fails in a job, that search ends with
`failed`.

## What's only tested
- That searches do reach an answer within their budget, that reported depths are as deep as they
  could be, and that a rock isn't left `undecided` when its verdicts settle it. test/drawn.py asks all
  five searches about 500 drawn levels.
- That estimating takes limited time and memory, since a square keeps at most 16 ways to the goal.
- That a hint sends no depths for earlier positions.
- That a list sends the depths that `solve` would, and needs no more budget for its first solution.
  That a trial ends at the first difference, and that a prune's earlier passes go in order too.
- Reading commands and drawings, passing each command to the session, and writing the lines that are
  sent. The server's lines are compared with a slow, separate model of the game, as small boards are
  edited.
- That jobs really start and stop, and that their reports reach the editor. That includes `failed`
  for a job that runs out of memory. No test makes a job panic, or the runtime refuse one of its turns.
- That an editor that has finished sending gets the same lines as one that hasn't, and then the close.
  That its searches stop once a line can't be delivered is only tested by test/load.py.
- That a long search, a prune or a slow editor holds up nobody else: a job's turn at a core is short,
  editors share the cores evenly however many searches each has, short searches pass long ones
  without stopping them, and jobs pause while 64 reports wait for their editor to read. test/load.py
  loads the built server, with the largest boards and packs of 256.
- That long searches run side by side on all of the cores. test/load.py looks at the built server's
  threads for this, which it can only do on Linux with two cores or more.
- The limits on a line's length and on time.

## The code
| In src/ | |
|-|-|
| board, skating | Boards and moves |
| estimates, search, hints, rocks, solutions, pruning | The solver, which is IDA* that can pause and sharpen its estimates, and what's built on it |
| rules, wear, routes | The rules as the proofs see them, and lemmas about them |
| jobs, workers, rota | A search as a series of short turns, the tasks that run them, and whose turn is next |
| session, protocol, talk, main | One connection's state, its lines, its loop, and the listener |

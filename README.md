# Thin Ice Level Checker

This is a TCP server that checks the levels of a skating puzzle, for a level editor or a script. It
finds the shortest solutions, gives hints to a player, and works out which rocks a level needs.

## Check a level
Run this in bash, from the top of the project. It builds and starts the server, sends it a level of
three rows, asks for a solution, and stops the server.

    stet build
    tmp/main --listen 127.0.0.1:7070 &
    sleep 1
    exec 3<>/dev/tcp/127.0.0.1/7070
    printf 'board pond #S#/G../#..\nsolve s pond\n' >&3
    sed '/^done/q' <&3
    kill $!

After the build's own lines, it prints this.

    listening on 127.0.0.1:7070
    ok 1
    ok
    started s 1
    depth s 1 3
    done s 1 shortest 4 DRUL

The last line says that the level takes four moves: down, right, up and left. The server saves nothing
and has no sign-in. Boards and searches belong to their connection, and end with it.

## The game
A move is `U`, `D`, `L` or `R`. The skater slides until a rock or the edge blocks them, and wins by
coming to rest on the goal. Each square that they leave gets weaker: ice cracks, and cracked ice
breaks into water. A move that goes nowhere, or would enter water, is illegal.

A board is drawn as rows with `/` between them, up to 64 by 64. `.` is ice, `,` is cracked ice, `~`
is water and `#` is a rock. There's one start, `S`, and one goal, `G`, and both are on ice.

## A session
An editor keeps one connection open, and its searches run side by side. Lines with `>` are the editor's.

    > board pond #S#/G../#..
    ok 1
    > watch solve check pond
    ok
    started check 1
    depth check 1 3
    done check 1 shortest 4 DRUL
    > hint h pond DR
    ok
    started h 1
    depth h 1 1
    done h 1 hint U 2
    > hint h pond DU
    ok
    started h 1
    done h 1 back 1 hint R 3
    > edit pond 1 2 #
    ok 2
    started check 2
    depth check 2 1
    done check 2 shortest 2 DL
    > board lake S.G#./....#
    ok 1
    > rocks r lake
    ok
    started r 1
    depth r 1 0
    base r 1 shortest 1 R
    rock r 1 3 0 matters impossible
    rock r 1 4 1 spare shortest 1 R
    done r 1 rocks 1 1 0
    > prune p lake
    ok
    started p 1
    depth p 1 0
    solution p 1 R
    trial p 1 3 0 needed
    trial p 1 4 1 cleared
    trial p 1 3 0 needed
    done p 1 pruned 1 1 0 S.G#./.....

## What you can rely on
These are proved for every board and budget, against the rules of the game in src/rules.stet.

- **Solutions work.** Each one replays legally and ends on the goal, and never crosses broken ice.
- **Shortest means shortest.** No solution is shorter, and none of the same length comes earlier in the
  order U, D, L, R. Every solution from the position that's searched is longer than any reported depth.
- **Impossible means impossible.** Running out of budget never gives that verdict.
- **Hints lead to the goal.** A hint is the first move of the first shortest solution, so following it
  leaves one move fewer. `back` gives the fewest moves to take back, `stuck` is said only of a position
  that can't be won, and `illegal` names the first illegal move and its cause.
- **Rocks are judged rightly.** Removing one rock that `matters` changes whether the level can be
  solved, or in how few moves, and removing one that's `spare` changes neither. Each is reported once.
- **Lists skip nothing.** A list gives the shortest solutions in order. It's called `all` only if none
  is missing, and `more` only if there's a 33rd.
- **Pruning keeps the puzzle.** After each `cleared`, the board has the same shortest solutions as
  yours, and a rock is `needed` only if removing it would change them. Nothing but the cleared rocks is
  changed, and the last pass tries every rock that remains.
- **Budgets are honored.** Each board or position that's searched gets the whole budget, and its search
  gives up only once that's all spent.
- **Answers are about the current board.** An edit changes only what you drew. It restarts that board's
  running searches and watches, drops anything more that they find on the old board, and leaves other
  boards and searches alone. For each tag, `started` and `done` alternate.
- **There's room for a pack.** Nothing is refused for room below 256 boards and 256 searches. A line
  that can't be read as a command changes no board or search.

The proofs cover what a search finds, and what a connection does with a command or a finding once it has
it. The rest is only tested:

- The server reads commands and drawings, starts and stops searches, and writes each finding as a line.
  Tests compare its lines with a slow, separate model of the game, as small boards are edited.
- Searches come to an end, report depths as deep as they can, and nearly always settle a level on the
  default budget. test/drawn.py asks all five about 500 drawn levels. A hint after a good one may still
  be `undecided`, even on the same budget.
- Long searches use all of the cores and share them evenly, and neither they nor a slow editor hold
  anyone up. test/load.py loads the built server with the largest boards and packs of 256.
- A script gets the same lines as an editor that stays, a stray line leaves the connection open, and the
  limits on time, memory and a line's length hold.

It isn't proved that nothing panics. Indexes, sums and a few other assumptions are checked as the
server runs. A search that fails such a check, or runs out of memory, ends with `failed`, though the
tests only try running out of memory.

## The protocol
Each command is a line of up to 16 KB, and gets one reply, in order: `ok …` or `error CODE MESSAGE`.
An empty line or an unknown command gets `error not_a_command`, and changes nothing. As a connection's
first line, it also closes the connection, which keeps out other protocols. If the server cuts a
connection short for another reason, such as a line over 16 KB, it sends `bye REASON` when it can.

| Command | What it does |
|-|-|
| `board NAME DRAWING` | Adds or replaces a board. The reply is `ok REVISION`. |
| `edit NAME COLUMN ROW SYMBOL` | Redraws a square, or moves `S` or `G` there. `0 0` is the top left. The reply is `ok REVISION`. |
| `show NAME` | The reply is `ok REVISION DRAWING`. |
| `drop NAME` | Forgets a board, and cancels its searches. |
| `solve TAG NAME [BUDGET]` | Looks for the first shortest solution in the order U, D, L, R. |
| `hint TAG NAME MOVES [BUDGET]` | Looks for the best move after `MOVES`, which is `-` for none, or for how many of them to take back. |
| `rocks TAG NAME [BUDGET]` | Solves the level, and then again without each rock in turn. |
| `solutions TAG NAME [BUDGET]` | Lists the shortest solutions in the order U, D, L, R, up to 32 of them. |
| `prune TAG NAME [BUDGET]` | Lists them, and then suggests which rocks can go without changing them. |
| `watch solve …`, and the same for the other four | A background check, which runs again after every edit until it's canceled. |
| `cancel TAG` | Ends a search or a watch. |

The editor chooses names and tags, of 1 to 64 letters, digits, `.`, `-` or `_`. A connection may have
256 boards and 256 searches. A board's revision starts at 1, and goes up by one whenever the board
changes, so an edit that changes nothing restarts no search. An edit can't cover the start or the goal.

A budget is the number of slides that a search may try, from 1 to 1,000,000,000. The default is
1,000,000, which takes about 30 ms. Each board or position that's searched gets all of it: the level
without each rock in `rocks`, each trial of a prune, each earlier position in a hint, and the new board
after an edit. So one command may spend its budget many times. Playing a hint's moves, replaying a
prune's solutions and estimating distances to the goal cost none of it.

Searches send these lines at any time. Each has the tag and the board's revision after its first word.

| Line | What it says |
|-|-|
| `started TAG REV` | The search has begun on this revision. |
| `depth TAG REV N` | No solution has N moves or fewer. For a hint, they count from its position. |
| `base TAG REV VERDICT` | The verdict on the whole board, which comes before its rocks. |
| `rock TAG REV COLUMN ROW EFFECT VERDICT` | The rock `matters`, is `spare` or is `undecided`. The verdict is for the board without it. |
| `solution TAG REV MOVES` | The next shortest solution. |
| `trial TAG REV COLUMN ROW OUTCOME` | A prune has tried removing the rock, which is `cleared`, `needed` or `undecided`. |
| `done TAG REV ENDING` | The last line after each `started`. |

A verdict is `shortest LENGTH MOVES`, `impossible`, or `undecided DEPTH` if the budget ran out. A
rock matters if removing it alone changes whether the level can be solved, or its shortest length.

| Ending | From |
|-|-|
| A verdict | `solve`, or `hint`, `solutions` or `prune` if it found no solution |
| `hint MOVE MOVES_LEFT`, `solved`, `illegal MOVE_NUMBER blocked`, `illegal MOVE_NUMBER water` | `hint` |
| `back COUNT hint MOVE MOVES_LEFT`, `back COUNT solved` | `hint`, if its position can't be won |
| `stuck COUNT undecided DEPTH` | `hint`, if its position can't be won and the budget ran out on an earlier one |
| `rocks MATTER SPARE UNDECIDED`, which are counts | `rocks` |
| `solutions LENGTH COUNT EXTENT` | `solutions`, or `prune` if the extent isn't `all` |
| `pruned CLEARED NEEDED UNDECIDED DRAWING` | `prune` |
| `outdated` | An edit. The search starts again at once, with the same tag. |
| `canceled` | `cancel` or `drop` |
| `failed` | A search that the server couldn't finish, as when it's out of memory |

## Hard levels
Nearly every level is settled on the default budget, even if it's impossible only because the ice
wears. But some hard ones will always be `undecided`, on any budget. A search can plan for the wear on
16 squares, and has to try routes one by one for the rest. So a level is hard if it has countless
routes that fail in many different places, or that look as short as its shortest solution.

That's rare on boards that are drawn at random. These could all be won if the ice didn't wear, and each
hint came after up to 25 random moves.

| 50,000 boards | Left undecided on the default budget |
|-|-|
| 10 to 32 squares a side, one in 50 of them 64, with up to 30% cracked ice (`test/drawn.py 50000`) | None, by any of the five searches |
| 20 to 64 squares a side, with 30% to 70% cracked ice | 2 by `solve` or `solutions`, and 15 by `hint` |

## A stuck player
If a hint's moves are legal but its position can't be won, it ends `back COUNT ADVICE`. `COUNT` is the
fewest of the last moves to take back so that the level can be won again, with the ice as it was then.
`ADVICE` is what a hint says in that earlier position, and its `MOVES_LEFT` counts from there. A hint
ends `impossible` only if taking back every move wouldn't help, so the level is broken.

Once its own position is known to be lost, a hint tries the earlier ones from the latest to the start,
and sends no `depth` lines for them. If the budget runs out on one of them, the hint ends
`stuck COUNT undecided DEPTH`. `COUNT` is the number of moves taken back to reach that position, so
taking back fewer won't help, and `DEPTH` is that position's depth. It doesn't promise that taking back
`COUNT` moves is enough, or that the level can be won. Ask again with more. A plain `undecided DEPTH` is
always about the player's own position.

## Lists and prunes
One budget covers a whole list. Its extent is `all` if there's no other shortest solution, `more` if
there's a 33rd, or `undecided` if the budget ran out first.

If its list is `all`, a prune tries removing each rock, row by row from the top left, from the board as
pruned so far.

| Outcome | Without the rock |
|-|-|
| `cleared` | The shortest solutions are exactly those listed, though the skater may take other squares. The rock is sound ice in later trials. |
| `needed` | They would differ. If a listed one no longer works, that's so whatever the budget. |
| `undecided` | The budget ran out before any difference was found. The rock stays. |

It goes over all of the remaining rocks again, even the undecided ones, until a whole pass clears none.
`CLEARED` counts all of the passes, and `NEEDED` and `UNDECIDED` count the last. A rock that `rocks`
calls `spare` may still be `needed`, since `spare` only means that the shortest length is the same
without it.

Pruning only suggests. To accept, send `DRAWING` back with `board`. If you cut a prune short, you can
still remove the rocks that it has `cleared`.

## From a script
Send the commands, close the sending side and read to the end, as netcat does with `-N`.

    printf 'board pond #S#/G../#..\nsolve s pond\n' | nc -N 127.0.0.1 7070

Every whole line gets its reply, and a last line with no line end is ignored. Each search or watch
that's running goes on to its `done`, however long that takes. Then the server closes the connection,
with no further line. A shutdown still ends it with `bye shutting_down`, and a script that doesn't
read is cut off after 60 s.

A script may send up to 256 boards and 256 searches, each with its own tag, and none is refused for
room. Beyond that, a search gets `error too_many_searches` if 256 are still open, which depends on
timing. So split a larger pack into batches of 256, and give each its own connection. Or read as you
go: after each `done`, `drop` that board and send the next.

The server can't tell an editor that has gone from one that has only finished sending, until a line
can't be delivered. It then cancels all of that editor's searches. Until then they keep running, and
with the largest budget a search may be silent for about a minute, or longer on a busy server. A hint
may be silent that long for each move that it takes back. To stop them at once, send `cancel` or `drop`
before you close.

## The code
| In src/ | What it holds |
|-|-|
| board, skating | Boards and moves |
| search, estimates | The solver, which is IDA* that can pause and sharpen its estimates |
| hints, rocks, solutions, pruning | What each command makes of the solver's findings, and what it searches next |
| jobs | One run of a command on one board, and what each of its reports means |
| steps, turns | A job as a series of short steps, and how many of them make a turn at a core |
| workers, rota | The tasks that run jobs, and whose turn is next |
| session, protocol, talk, main | One connection's state, its lines, its loop, and the listener |
| rules, wear, routes | The rules as the proofs see them, and lemmas about them |
| scenes/ | Tests of the whole server on a simulated network, with a file for each topic |
| model, samples, helpers, crowds | The tests' slow model of the game, their boards, and their helpers |

`stet prove` checks the proofs, and `stet test --scripts` runs the tests. NOTES.md has the rules that
must always hold.

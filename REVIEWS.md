# Reviews

## 2027-01-07, at 4e20ae2
I found no false answer, lost line or panic. I found one bug, which is about speed.

### Bug: some ordinary levels take minutes, or get no answer on any budget
These are levels or positions that are lost only because of the wear on the ice. Both boards below are
20 by 20, and were drawn at random. The right answers are from a separate, exact solver in Python.

    board a ..#.##...#,#.,..,.../##....##,.,,,.,...../.#....,...##.,.,#,.#/.#.S#..#.#.#..##.,##/.,...,.......#.....,/.......,...,.#,##.#./,,##..,##,#....,..G./,#...#.,..#...,.,.,#/,..,.#,.#..#.#..#.##/.,#....,#..,.,..,,../#.,.....##.....##,../##,..,...#....,..#,./#.,.#,..,....#,,..,./...,.,.#.,#.....#.,,/,..#..###...,.#,#.#,/,...,,.,..,.,.#,#.../,.........,#......../.,.,......,..,.,.#../..#..,.,........,.../.####,#.....,..,.#.,
    rocks r a 1000000000

- Right: `done r 1 rocks 4 75 0`. The Python solver settles all 79 rocks in 0.2 s.
- Seen: 32 rocks after 8 minutes, when I stopped it. The default budget ends `rocks 4 0 75`, so every
  spare rock is undecided. Even `solve s a 1000000000` takes 16 s to say `impossible`.

On the second board, a player is stuck after five moves.

    board b .##.#......#..##.#../.#.........##..#..../.#..#............#../.....##..#.#...#..#./...........#......../#..#.....#.....#.#../#...##.........#..../..S#.G..#.#........./......#.#.....#...../..............#.#.../..#..........##...../..#....####........./#...##...........#../.#.........#.......#/.####....#.......#../..................../#..#..#..#......#..#/.........#....#....#/............#...#.../.....##....#.#......
    hint h b LRDRL 1000000000

- Right: `done h 1 back 2 hint L 8`, which takes the Python solver 3 ms. The server itself says
  `hint L 8` after `LRD`.
- Seen: 28 s of silence, and then `done h 1 undecided 53`. README.md says to ask again with more, but
  that's the largest budget.

SPEC.md allows `undecided`, so neither answer is false. But a designer waits minutes for what takes
under a second, and the ticket wants one `hint` to tell a stuck player how far to go back. On random
solvable boards from 20 by 20 to 64 by 64, after up to 25 random moves, 1.5% of hints were `undecided`
on the default budget (183 of 12,000). At 16 by 16 or less it was 6 of 7,200.

### For the owner to decide
README.md or NOTES.md names each of these gaps, and I saw each happen.
1. **A player who's known to be stuck isn't told so** (the open question in NOTES.md). It happens on the
   default budget: `hint h b LRDRL` on the board above ends `undecided 33`, though the server has shown
   that position to be lost. The editor gets the same ending as for a position that may still be won.
2. **Following a hint can lead to `undecided` on the same budget,** though rule 15 in NOTES.md has no
   such exception. On `S.#.,/#...#/.,..G/...,./,,.#.` with a budget of 74, the hint after `-` is
   `hint R 8`, and after `R` it's `undecided 6`. It's rare: 3 of 89,230 boards, each on the least budget
   that gave a first hint.
3. **A hint keeps a core busy after its editor has gone.** The hint above ran for 29 s after I closed the
   socket. It may spend its budget again for each move, and nobody can cancel it by then.

### What I tried
- 23,000 random boards of up to 7 by 6, against a brute-force model of my own: all five searches, and
  hints after legal and illegal moves and on small budgets. There was no difference.
- 242 boards of up to 64 by 64: lengths and `back` counts against the exact solver, following the hints
  to the goal, and that a pruned board lists the same solutions.
- Odd input: CRLF, tabs, a byte order mark, NUL, bad UTF-8, HTTP, ragged and oversized boards, the edges
  of places, names and budgets, 16,000 moves, and lines either side of 16 KB.
- A tag or name used twice, another connection's board, closing the sending side, a reader that stalls
  for 45 s, the 60 s limits in real time, and a shutdown with 900 editors connected.
- 256 of the largest boards with 32 watches at once, and bursts of 5,000 edits under 32 watches. No
  search failed, and the server stayed at about 20 MB.

## 2027-01-07, at 3418f0e
The code is the same as in the review above, so its bug and its three questions still stand. I looked
where it didn't: long sessions, races on real threads, the sharing of cores, and large scripts. I found
no false answer or panic. I found one small bug, which is about waiting.

### Bug: a search of a few milliseconds waits behind the long ones on its own connection
On 4 cores, each of several editors draws `trap()` from test/load.py as `t`, and sends
`solve sN t 1000000000` for N from 0 to 30. Three seconds later, one of those editors sends:

    board q ...#.#,....#.,/.,,#,..,...#.#/#.......,...../......#.#...#./S.#......#..../...#.......##,/,,.#.###.#..#./.#.,...#..#.../#..###..##,.,,/###..,,.....#,/#..###...,.,.#/..,#.,..,#...,/.#..#.#...#,.,/,##,#,#.#..G#.
    prune q q

- Right: `done q 1 pruned 43 8 0 …` within milliseconds. It takes 3 ms on an idle server, and NOTES.md
  says "A search that needs only a few milliseconds doesn't wait behind long ones, even on its own
  connection." Rule 7 says the same more widely.
- Seen: the right answer, after the times below, which are medians of five.

A stuck player's hint waits longer. I used `corridor()` from test/load.py with `.` for each `,`, and
played its solution and then 20 moves back along it. That ends `back 20 solved`, in 8 ms when idle.

| Busy editors | Long searches each | The prune | The hint | Both, from a connection with no other search |
|-|-|-|-|-|
| 1 | 31 | 46 ms | 0.2 s | 6 ms and 16 ms |
| 10 | 8 | 133 ms | 0.6 s | 6 ms and 15 ms |
| 10 | 31 | 455 ms | 2.2 s | 6 ms and 14 ms |
| 30 | 31 | 1.5 s | 6.5 s | 4 ms and 13 ms |

`solve` and `rocks` on the board `q` took about 5 ms at most under each of those loads. So only some
short searches wait, and it takes a busy server for that to reach seconds.

### For the owner to decide
README.md names both limits. But a script that follows its "From a script", by sending everything and
then reading, can't wait for room or read early. I saw each happen.
1. **A script with more than 32 searches has some of them refused, and how many depends on timing.** The
   board `q` and 40 prunes of it got 8 `error too_many_searches`. With a `solve` for each of 250 random
   boards, none was refused at 10 by 10, and 179 were at 64 by 64. So a script that checks a pack of
   levels can work for months, and then leave some unchecked unless it looks for `error`.
2. **A very large script hangs for 60 s, and then loses most of its replies.** I sent `board b DRAWING`
   and `show b` 1,000 times for a 64 by 64 board, which is 4 MB, before reading. I got 207 of the 2,000
   replies, and a reset with no `bye`. With 900 times, all came in 0.2 s. The size depends on the
   system's buffers.

### What I tried
- 2,980 sessions of 150 random commands, 12 at a time, sent in pieces of any size and then half-closed.
  They mixed all five searches and their watches with edits, cancels, drops and reused tags. Each of
  110,000 finished searches sent just the lines that it does alone on a quiet server, and each that was
  cut short sent the first of those. No revision was wrong, and each `started` had one `done`.
- 700,000 searches on one connection in four minutes, a third of them long ones that I canceled. None
  failed, and the server stayed under 18 MB.
- 32 at once of each of the five searches on a zigzag of 1,366 moves, with 256 boards held. None failed.
- Prunes of 800 random solvable boards, from 10 by 10 to 64 by 64. None left a rock undecided, and the
  slowest took 3.3 s.
- Two busy editors got even shares of the cores, even when one's slides cost over three times as much.
- A full server says `bye full`, goes on serving its editors, and takes a new one when one leaves.

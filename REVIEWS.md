# Reviews

## 2027-01-07, at 4e20ae2
I found no false answer, lost line or panic. I found one bug, which is about speed.

### Bug: some ordinary levels take minutes, or get no answer on any budget
These are levels or positions that are lost only because of the wear on the ice. Both boards below are
20 by 20, and were drawn at random. The right answers are from a separate, exact solver in Python.

    board a ..#.##...#,#.,..,.../##....##,.,,,.,...../.#....,...##.,.,#,.#/.#.S#..#.#.#..##.,##/.,...,.......#.....,/.......,...,.#,##.#./,,##..,##,#....,..G./,#...#.,..#...,.,.,#/,..,.#,.#..#.#..#.##/.,#....,#..,.,..,,../#.,.....##.....##,../##,..,...#....,..#,./#.,.#,..,....#,,..,./...,.,.#.,#.....#.,,/,..#..###...,.#,#.#,/,...,,.,..,.,.#,#.../,.........,#......../.,.,......,..,.,.#../..#..,.,........,.../.####,#.....,..,.#.,
    rocks r a 1000000000

- Right: `done r 1 rocks 4 75 0`. The Python solver settles all 79 rocks in 0.2 s.
- Seen: 32 rocks after 8 minutes, when I stopped it. The default budget ends `rocks 4 0 75`, so every
  spare rock is undecided. Even `solve s a 1000000000` takes 16 s to say `impossible`.

On the second board, a player is stuck after five moves.

    board b .##.#......#..##.#../.#.........##..#..../.#..#............#../.....##..#.#...#..#./...........#......../#..#.....#.....#.#../#...##.........#..../..S#.G..#.#........./......#.#.....#...../..............#.#.../..#..........##...../..#....####........./#...##...........#../.#.........#.......#/.####....#.......#../..................../#..#..#..#......#..#/.........#....#....#/............#...#.../.....##....#.#......
    hint h b LRDRL 1000000000

- Right: `done h 1 back 2 hint L 8`, which takes the Python solver 3 ms. The server itself says
  `hint L 8` after `LRD`.
- Seen: 28 s of silence, and then `done h 1 undecided 53`. README.md says to ask again with more, but
  that's the largest budget.

SPEC.md allows `undecided`, so neither answer is false. But a designer waits minutes for what takes
under a second, and the ticket wants one `hint` to tell a stuck player how far to go back. On random
solvable boards from 20 by 20 to 64 by 64, after up to 25 random moves, 1.5% of hints were `undecided`
on the default budget (183 of 12,000). At 16 by 16 or less it was 6 of 7,200.

### For the owner to decide
README.md or NOTES.md names each of these gaps, and I saw each happen.
1. **A player who's known to be stuck isn't told so** (the open question in NOTES.md). It happens on the
   default budget: `hint h b LRDRL` on the board above ends `undecided 33`, though the server has shown
   that position to be lost. The editor gets the same ending as for a position that may still be won.
2. **Following a hint can lead to `undecided` on the same budget,** though rule 15 in NOTES.md has no
   such exception. On `S.#.,/#...#/.,..G/...,./,,.#.` with a budget of 74, the hint after `-` is
   `hint R 8`, and after `R` it's `undecided 6`. It's rare: 3 of 89,230 boards, each on the least budget
   that gave a first hint.
3. **A hint keeps a core busy after its editor has gone.** The hint above ran for 29 s after I closed the
   socket. It may spend its budget again for each move, and nobody can cancel it by then.

### What I tried
- 23,000 random boards of up to 7 by 6, against a brute-force model of my own: all five searches, and
  hints after legal and illegal moves and on small budgets. There was no difference.
- 242 boards of up to 64 by 64: lengths and `back` counts against the exact solver, following the hints
  to the goal, and that a pruned board lists the same solutions.
- Odd input: CRLF, tabs, a byte order mark, NUL, bad UTF-8, HTTP, ragged and oversized boards, the edges
  of places, names and budgets, 16,000 moves, and lines either side of 16 KB.
- A tag or name used twice, another connection's board, closing the sending side, a reader that stalls
  for 45 s, the 60 s limits in real time, and a shutdown with 900 editors connected.
- 256 of the largest boards with 32 watches at once, and bursts of 5,000 edits under 32 watches. No
  search failed, and the server stayed at about 20 MB.

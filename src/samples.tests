// Boards that several files' tests use.

// It has countless routes, each of which ends by crossing the cracked square twice. So a search
// spends its whole budget, even if that's 200 million slides.
pub const trap: Text = [
  "....................",
  ".....#.........#....",
  "#...........#...#...",
  "...............#....",
  ".................#..",
  "....#....##.#....#..",
  "....##..#...#.#.....",
  ".##.........#.......",
  "........S#..#.......",
  "......#............#",
  ".................#..",
  ".....#..##....#..#..",
  "..#.....##.....#....",
  "......#......#......",
  "..#..#...#..........",
  "......##.##.........",
  "...................#",
  "##################.#",
  "#################G,.",
  "##################..",
].join("/")

// The trap, with a start from which L leaves the skater stuck in the corner.
pub const dead_end: Text = ".,S{trap[3..21]}#{trap[22..].replace("S", ".")}"

// Each rung takes URDR or DRUR, so each doubles the number of shortest solutions.
pub fn ladder(rungs: Int) -> Text {
  rows = ["...##", ".#...", ".##.#", "....#"].map(row => row.repeat(rungs))
  "{rows[0]}/S{rows[1][1..rows[1].size - 1]}G/{rows[2]}/{rows[3]}"
}

// It was drawn at random, and is impossible only because the ice wears.
pub const worn_out: Text = [
  "..#.##...#,#.,..,...",
  "##....##,.,,,.,.....",
  ".#....,...##.,.,#,.#",
  ".#.S#..#.#.#..##.,##",
  ".,...,.......#.....,",
  ".......,...,.#,##.#.",
  ",,##..,##,#....,..G.",
  ",#...#.,..#...,.,.,#",
  ",..,.#,.#..#.#..#.##",
  ".,#....,#..,.,..,,..",
  "#.,.....##.....##,..",
  "##,..,...#....,..#,.",
  "#.,.#,..,....#,,..,.",
  "...,.,.#.,#.....#.,,",
  ",..#..###...,.#,#.#,",
  ",...,,.,..,.,.#,#...",
  ",.........,#........",
  ".,.,......,..,.,.#..",
  "..#..,.,........,...",
  ".####,#.....,..,.#.,",
].join("/")

// It was drawn at random too. After LRDR or LRDRL, it's lost only because the ice wears.
pub const wrong_turn: Text = [
  ".##.#......#..##.#..",
  ".#.........##..#....",
  ".#..#............#..",
  ".....##..#.#...#..#.",
  "...........#........",
  "#..#.....#.....#.#..",
  "#...##.........#....",
  "..S#.G..#.#.........",
  "......#.#.....#.....",
  "..............#.#...",
  "..#..........##.....",
  "..#....####.........",
  "#...##...........#..",
  ".#.........#.......#",
  ".####....#.......#..",
  "....................",
  "#..#..#..#......#..#",
  ".........#....#....#",
  "............#...#...",
  ".....##....#.#......",
].join("/")

// Boards that several files' tests use.

// README.md's pond. Its only solution is DRUL, which crosses the middle square twice.
pub const pond = "#S#/G../#.."

// The pond with that square cracked, which makes it impossible.
pub const thin_pond = "#S#/G,./#.."

// README.md's lake. R solves it, and only the first of its two rocks matters.
pub const lake = "S.G#./....#"

// R solves it. Testing its 300 rocks takes several turns, and gives 303 reports.
pub const quarry = "S........G" + "/##########".repeat(30)

// It has countless routes, each of which crosses the cracked row and then has to slide along it.
// They cross at more squares than a search can track, so it spends its whole budget, even if that's
// 30 million slides.
pub const trap: Text = [
  "....##....#.#.....#...#.........................",
  "####.........#................#...............#.",
  "#.#........##.........##..........#...#...#....#",
  "......#...........#..........#.......#..........",
  ".##................#....S.##..#.#........#...#..",
  "...........#...............##.#..#.#......#.....",
  "................#.......#.....#..##.............",
  "..............#............##....#...#....#.....",
  "#..................#......#...#...#.#.........#.",
  "##.#............#...........#.....#....#....#...",
  "#...........#........................#..........",
  "....#.......#...#.#....#....##...........#......",
  "..........#.....#..#..........#....#...........#",
  "#..............................................#",
  ".,,,,,,,,,,,,,,,,,,,,,,,,,,,,,,,,,,,,,,,,,,,,,,G",
  "...............................................#",
].join("/")

// The trap, with a start from which L leaves the skater stuck in a pocket.
pub const dead_end: Text = ".#.,S{trap[5..].replace("S", ".")}"

// Each rung takes URDR or DRUR, so each doubles the number of shortest solutions.
pub fn ladder(rungs: Int) -> Text {
  rows = ["...##", ".#...", ".##.#", "....#"].map(row => row.repeat(rungs))
  "{rows[0]}/S{rows[1][1..rows[1].size - 1]}G/{rows[2]}/{rows[3]}"
}

// It was drawn at random, and is impossible only because the ice wears.
pub const worn_out: Text = [
  "..#.##...#,#.,..,...",
  "##....##,.,,,.,.....",
  ".#....,...##.,.,#,.#",
  ".#.S#..#.#.#..##.,##",
  ".,...,.......#.....,",
  ".......,...,.#,##.#.",
  ",,##..,##,#....,..G.",
  ",#...#.,..#...,.,.,#",
  ",..,.#,.#..#.#..#.##",
  ".,#....,#..,.,..,,..",
  "#.,.....##.....##,..",
  "##,..,...#....,..#,.",
  "#.,.#,..,....#,,..,.",
  "...,.,.#.,#.....#.,,",
  ",..#..###...,.#,#.#,",
  ",...,,.,..,.,.#,#...",
  ",.........,#........",
  ".,.,......,..,.,.#..",
  "..#..,.,........,...",
  ".####,#.....,..,.#.,",
].join("/")

// It was drawn at random too. After LRDR or LRDRL, it's lost only because the ice wears.
pub const wrong_turn: Text = [
  ".##.#......#..##.#..",
  ".#.........##..#....",
  ".#..#............#..",
  ".....##..#.#...#..#.",
  "...........#........",
  "#..#.....#.....#.#..",
  "#...##.........#....",
  "..S#.G..#.#.........",
  "......#.#.....#.....",
  "..............#.#...",
  "..#..........##.....",
  "..#....####.........",
  "#...##...........#..",
  ".#.........#.......#",
  ".####....#.......#..",
  "....................",
  "#..#..#..#......#..#",
  ".........#....#....#",
  "............#...#...",
  ".....##....#.#......",
].join("/")

// Pruning it takes a few milliseconds, which is more than one turn.
pub const garden: Text = [
  "...#.#,....#.,",
  ".,,#,..,...#.#",
  "#.......,.....",
  "......#.#...#.",
  "S.#......#....",
  "...#.......##,",
  ",,.#.###.#..#.",
  ".#.,...#..#...",
  "#..###..##,.,,",
  "###..,,.....#,",
  "#..###...,.,.#",
  "..,#.,..,#...,",
  ".#..#.#...#,.,",
  ",##,#,#.#..G#.",
].join("/")

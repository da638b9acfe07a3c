// Boards that several files' tests use.

// It has countless routes, each of which ends by crossing the cracked square twice. So a search
// spends its whole budget, even if that's 200 million slides.
pub const trap: Text = [
  "....................",
  ".....#.........#....",
  "#...........#...#...",
  "...............#....",
  ".................#..",
  "....#....##.#....#..",
  "....##..#...#.#.....",
  ".##.........#.......",
  "........S#..#.......",
  "......#............#",
  ".................#..",
  ".....#..##....#..#..",
  "..#.....##.....#....",
  "......#......#......",
  "..#..#...#..........",
  "......##.##.........",
  "...................#",
  "##################.#",
  "#################G,.",
  "##################..",
].join("/")

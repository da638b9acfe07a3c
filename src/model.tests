// A slow, plain version of the game for tests. It works on drawings, by rows and columns, and calls
// none of the program's code.

// Ice is the likeliest square, so that generated boards have room to skate.
pub type Square = Int where 0 <= it < 10
const symbols = ".....##,,~"

pub type Side = Int where 2 <= it <= 5
pub type Place = Int where 0 <= it < 25
pub data Sketch { width: Side, height: Side, squares: [Square; 25], start: Place, goal: Place }

pub fn Sketch.drawing(self) -> Text {
  size = @width * @height
  start = @start % size
  goal = (start + 1 + @goal % (size - 1)) % size
  var drawing = ""
  for at in 0..size {
    if at > 0 and at % @width == 0 { drawing.add("/") }
    symbol = symbols[@squares[at]..@squares[at] + 1]
    drawing.add(if at == start { "S" } else if at == goal { "G" } else { symbol })
  }

  drawing
}

// `crossings` counts how often the skater has left each square, by its column and row.
pub data Game { rows: List<Text>, x: Int, y: Int, crossings: Map<(Int, Int), Int> = Map() }

pub fn start(drawing: Str) -> Game {
  rows: List<Text> = drawing.split('/').map(row => "{row}")
  y = rows.find_where(row => row.has('S')) else panic("no start")
  Game { x: rows[y].find('S') else panic("no start"), y, rows }
}

fn Game.symbol(self, x: Int, y: Int) -> u8 {
  row = @rows.get(y) else return '#'
  row.get(x) else '#'
}

fn Game.is_broken(self, x: Int, y: Int) -> Bool {
  strength = match @symbol(x, y) {
    '~' => 0
    ',' => 1
    else => 2
  }

  (@crossings.get((x, y)) else 0) >= strength
}

pub fn Game.is_won(self) -> Bool { @symbol(@x, @y) == 'G' }

fn heading(letter: u8) -> (Int, Int) {
  match letter {
    'U' => (0, -1)
    'D' => (0, 1)
    'L' => (-1, 0)
    else => (1, 0)
  }
}

// The game after moves such as "RDL", or none if one of them is illegal.
pub fn Game.after(self, moves: Str) -> Game? {
  var game = self
  for letter in moves.bytes {
    (dx, dy) = heading(letter)
    if game.symbol(game.x + dx, game.y + dy) == '#' { return none }
    while game.symbol(game.x + dx, game.y + dy) != '#' {
      game.crossings.increment((game.x, game.y))
      game.x += dx
      game.y += dy
      if game.is_broken(game.x, game.y) { return none }
    }
  }

  game
}

// The shortest solutions in the order U, D, L, R, by trying every legal move. The ice runs out, so
// it ends.
pub fn Game.shortest_solutions(self) -> List<Text> {
  var routes: List<(Text, Game)> = [("", self)]
  while not routes.is_empty() {
    solutions = routes.filter(route => route.1.is_won()).map(route => route.0)
    if not solutions.is_empty() { return solutions }
    routes = routes.flat_map(((moves, game)) => {
      ["U", "D", "L", "R"].filter_map(
        letter => game.after(letter).map(next => (moves + letter, next))
      )
    })
  }

  []
}

pub fn Game.best_solution(self) -> Text? { @shortest_solutions().first() }

pub fn Game.fewest_moves(self) -> Int? { @best_solution().map(moves => moves.size) }

// What the server should say of a drawing, in README.md's words.
pub fn verdict(drawing: Str) -> Text {
  moves = start(drawing).best_solution() else return "impossible"
  "shortest {moves.size} {moves}"
}

pub fn hint(drawing: Str, played: Str) -> Text {
  var game = start(drawing)
  for at in 0..played.size {
    (dx, dy) = heading(played[at])
    mishap = if game.symbol(game.x + dx, game.y + dy) == '#' { "blocked" } else { "water" }
    game = game.after(played[at..at + 1]) else return "illegal {at + 1} {mishap}"
  }

  for count in 0..=played.size {
    earlier = start(drawing).after(played[..played.size - count]) else panic("an illegal move")
    if earlier.advice() is some(advice) {
      return if count == 0 { advice } else { "back {count} {advice}" }
    }
  }

  "impossible"
}

fn Game.advice(self) -> Text? {
  moves = try @best_solution()
  if moves.is_empty() { "solved" } else { "hint {moves[..1]} {moves.size}" }
}

// The lines of a `rocks` search, apart from its start and its depths. `about` is a tag and a
// revision.
pub fn rock_lines(drawing: Str, about: Str) -> List<Text> {
  game = start(drawing)
  var lines: List<Text> = ["base {about} {verdict(drawing)}"], matter = 0, spare = 0
  for y, row in game.rows {
    for x, symbol in row.bytes {
      if symbol != '#' { continue }
      without = redrawn(drawing, x, y, ".")
      is_spare = start(without).fewest_moves() == game.fewest_moves()
      if is_spare { spare += 1 } else { matter += 1 }
      lines.push(
        "rock {about} {x} {y} {if is_spare { "spare" } else { "matters" }} {verdict(without)}"
      )
    }
  }

  lines + ["done {about} rocks {matter} {spare} 0"]
}

// The lines of a `solutions` search, in the same way.
pub fn solution_lines(drawing: Str, about: Str) -> List<Text> {
  solutions = start(drawing).shortest_solutions()
  if solutions.is_empty() { return ["done {about} impossible"] }
  lines: List<Text> = solutions.first_items(32).map(moves => "solution {about} {moves}")
  extent = if solutions.size > 32 { "more" } else { "all" }
  lines + ["done {about} solutions {solutions[0].size} {lines.size} {extent}"]
}

// The lines of a `prune` search, in the same way.
pub fn prune_lines(drawing: Str, about: Str) -> List<Text> {
  solutions = start(drawing).shortest_solutions()
  var lines = solution_lines(drawing, about), pruned = "{drawing}"
  if not 1 <= solutions.size <= 32 { return lines }
  _ = lines.pop()
  loop {
    before = start(pruned)
    for y, row in before.rows {
      for x, symbol in row.bytes {
        if symbol != '#' { continue }
        without = redrawn(pruned, x, y, ".")
        is_same = start(without).shortest_solutions() == solutions
        if is_same { pruned = without }
        lines.push("trial {about} {x} {y} {if is_same { "cleared" } else { "needed" }}")
      }
    }

    if start(pruned) == before { break }
  }

  left = pruned.count("#")
  lines + ["done {about} pruned {drawing.count("#") - left} {left} 0 {pruned}"]
}

// The drawing after an edit, which may leave it without a start or a goal.
pub fn redrawn(drawing: Str, x: Int, y: Int, symbol: Str) -> Text {
  at = y * (drawing.cut('/').0.size + 1) + x
  rest = if symbol is "S" | "G" { drawing.replace(symbol, ".") } else { "{drawing}" }
  "{rest[..at]}{symbol}{rest[at + 1..]}"
}

// A board, and the drawing that stands for it: rows of symbols with a slash between them.

pub const max_side = 64

// Ice cracks when it's first crossed, and cracked ice breaks into water.
pub type Tile = ice | cracked | water | rock

// A square is an index into `tiles`, which lists the rows from the top.
pub data Board { width: Int, tiles: List<Tile>, skater: Int, goal: Int }
  where width > 0, 0 <= skater < tiles.size, 0 <= goal < tiles.size

// In a drawing, the start and the goal are on sound ice.
pub type Symbol = tile(Tile) | start | goal

pub table BoardError | message: Str {
  too_large          | "a board has at most 64 rows and 64 columns"
  ragged             | "the rows differ in length"
  unknown_symbol     | "a square is one of . , ~ # S G"
  off_board          | "that square isn't on the board"
  not_one_start      | "a board has exactly one S"
  not_one_goal       | "a board has exactly one G"
}

pub table parse_symbol(byte: u8) -> Symbol? {
  '.'  => :tile(:ice)
  ','  => :tile(:cracked)
  '~'  => :tile(:water)
  '#'  => :tile(:rock)
  'S'  => :start
  'G'  => :goal
  else => none
}

table Symbol.letter(self) -> Str {
  :tile(:ice)     => "."
  :tile(:cracked) => ","
  :tile(:water)   => "~"
  :tile(:rock)    => "#"
  :start          => "S"
  :goal           => "G"
}

fn Symbol.ground(self) -> Tile {
  if self is :tile(tile) { tile } else { :ice }
}

pub fn Board.parse(drawing: Str) -> Board {
  rows = drawing.split('/').list()
  width = rows[0].size
  if rows.size > max_side or width > max_side { fail BoardError.too_large }

  var symbols = List<Symbol>()
  for row in rows {
    for byte in row.bytes {
      symbols.push(parse_symbol(byte) else fail BoardError.unknown_symbol)
    }

    if row.size != width { fail BoardError.ragged }
  }

  skater = only_square_with(symbols, :start) else fail BoardError.not_one_start
  goal = only_square_with(symbols, :goal) else fail BoardError.not_one_goal
  Board { width, tiles: symbols.map(symbol => symbol.ground()), skater, goal }
}

fn only_square_with(symbols: [Symbol], wanted: Symbol) -> Int? {
  if symbols.count(symbol => symbol == wanted) == 1 { symbols.find(wanted) } else { none }
}

pub fn Board.drawing(self) -> Text {
  var drawing = ""
  for square in 0..@tiles.size {
    if square > 0 and square % @width == 0 { drawing.add("/") }
    drawing.add(@symbol_at(square).letter())
  }

  drawing
}

fn Board.symbol_at(self, square: Int) -> Symbol {
  if square == @skater { :start } else if square == @goal { :goal } else { :tile(@tiles[square]) }
}

// Returns the board with one square redrawn. Drawing the start or the goal moves it there.
pub fn Board.with_symbol(self, column: Int, row: Int, symbol: Symbol) -> Board {
  spec at = row * @width + column
  claim succeeds
    == (0 <= column < @width
      and 0 <= row < @tiles.size / @width
      and (at != @skater or symbol is :start)
      and (at != @goal or symbol is :goal))
  claim if succeeds {
    result.width == @width
      and result.tiles == @tiles.with_item_at(at, if symbol is :tile(tile) { tile } else { :ice })
      and result.skater == (if symbol is :start { at } else { @skater })
      and result.goal == (if symbol is :goal { at } else { @goal })
  }

  if not (0 <= column < @width and 0 <= row < @tiles.size / @width) { fail BoardError.off_board }
  square = row * @width + column
  if square == @skater and symbol is not :start { fail BoardError.not_one_start }
  if square == @goal and symbol is not :goal { fail BoardError.not_one_goal }

  var board = self
  board.tiles[square] = symbol.ground()
  if symbol is :start { board.skater = square }
  if symbol is :goal { board.goal = square }
  board
}

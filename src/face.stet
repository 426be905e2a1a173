// A tile's painted face, and the four ways that it can be turned. Nothing here can mirror one.
import colors

// A color is known by the letter that stands for it in the files.
pub type Cell = painted(Char) | unknown

pub type Palette = Map<Char, colors.Color>

// Turns are clockwise.
pub table Turn   | degrees: Int {
  upright        | 0
  quarter        | 90
  half           | 180
  three_quarters | 270
}

pub fn Turn.from_degrees(written: Str) -> Turn? {
  claim every turn: Turn { (result == turn) == (written.to_int() == turn.degrees) }

  degrees = try written.to_int()
  Turn.all.first_where(turn => turn.degrees == degrees)
}

// These are in clockwise order.
pub type Side = top | right | bottom | left

pub table opposite(side: Side) -> Side {
  :top    => :bottom
  :right  => :left
  :bottom => :top
  :left   => :right
}

// A square grid of cells.
pub data Face { rows: List<List<Cell>> }
  where rows.size > 0 and every row in rows { row.size == rows.size }

// The number of cells along each edge.
pub fn Face.size(self) -> Size { @rows.size }

// The cell that shows at this row and column once the tile has been turned.
pub fn Face.at(self, turn: Turn, row: Size, column: Size) -> Cell {
  require row < @size() and column < @size()

  last = @size() - 1
  match turn {
    :upright => @rows[row][column]
    :quarter => @rows[last - column][row]
    :half => @rows[last - row][last - column]
    :three_quarters => @rows[column][last - row]
  }
}

// A cell on one edge of the turned tile. `along` counts from the left or from the top, so two cells
// that touch across a joint have the same number.
pub fn Face.on_edge(self, turn: Turn, side: Side, along: Size) -> Cell {
  require along < @size()

  last = @size() - 1
  match side {
    :top => @at(turn, 0, along)
    :right => @at(turn, along, last)
    :bottom => @at(turn, last, along)
    :left => @at(turn, along, 0)
  }
}

pub fn Face.looks_same(self, first: Turn, second: Turn) -> Bool {
  claim result == every row in 0..@size() {
    every column in 0..@size() { @at(first, row, column) == @at(second, row, column) }
  }

  for row in 0..@size() {
    for column in 0..@size() {
      if @at(first, row, column) != @at(second, row, column) { return false }
    }
  }

  true
}

// An upright tile shows its grid as it was written, and each further turn carries the left column
// to the top row, as a quarter turn clockwise does.
pub proof fn turns_are_quarter_turns(face: Face, turn: Turn, next: Turn, row: Size, column: Size) {
  require row < face.size() and column < face.size()
  require next.degrees == (turn.degrees + 90) % 360

  claim face.at(:upright, row, column) == face.rows[row][column]
  claim face.at(next, column, face.size() - 1 - row) == face.at(turn, row, column)
}

// An upright tile's edges are its outer rows and columns.
pub proof fn edges_are_outermost(face: Face, along: Size) {
  require along < face.size()

  claim face.on_edge(:upright, :top, along) == face.rows[0][along]
  claim face.on_edge(:upright, :bottom, along) == face.rows[face.size() - 1][along]
  claim face.on_edge(:upright, :left, along) == face.rows[along][0]
  claim face.on_edge(:upright, :right, along) == face.rows[along][face.size() - 1]
}

// The cell that's `step` cells into one side, for someone who walks clockwise around the tile.
spec fn on_walk(face: Face, turn: Turn, side: Side, step: Size) -> Cell {
  face.on_edge(turn, side, if side is :top | :right { step } else { face.size() - 1 - step })
}

// However a tile is turned, a clockwise walk around its rim meets the same colors in the same
// order, and only starts on another side. A mirror would reverse the order.
pub proof fn is_never_mirrored(face: Face, turn: Turn, from: Side, to: Side, step: Size) {
  require step < face.size()
  require Int(to) == (Int(from) + turn.degrees / 90) % 4

  claim on_walk(face, turn, to, step) == on_walk(face, :upright, from, step)
}

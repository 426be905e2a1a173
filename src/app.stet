// The state of the interface, and what the restorer can do to it. It knows nothing about the
// screen.
import ./board { Board }
import ./face { Side }
import ./panel { Place }
import ./stock_file { Palette }

// The whole state is copied for each key, so what's large in it is frozen.
pub type App {
  pub readonly board: Board,
  pub readonly palette: Frozen<Palette>,
  // In reading order.
  pub readonly gaps: Frozen<List<Place>>,
  pub readonly cursor: Place,
  // What the last key did, or why it did nothing.
  pub readonly notice: Text = "",
}

// Starts at the first gap that's still open.
pub fn App.new(take board: Board, take palette: Palette) -> App {
  gaps = board.panel.gaps()
  cursor = gaps.first_where(gap => not board.pins.has(gap)) else Place { row: 0, column: 0 }
  App { board, palette: Frozen.of(palette), gaps: Frozen.of(gaps), cursor }
}

pub fn App.move(edit self, side: Side) {
  @notice.clear()
  next = @cursor.neighbor(side) else return
  if next.row < @board.panel.rows and next.column < @board.panel.columns { @cursor = next }
}

// How many gaps come before the cursor in reading order.
pub fn App.gaps_before_cursor(self) -> Size {
  @gaps.value.partition_point(gap => gap.is_before(@cursor))
}

// Goes on in reading order, and starts again from the top after the last.
pub fn App.go_to_next_open_gap(edit self) {
  open = @gaps.value.filter(gap => not @board.pins.has(gap))
  next = open.first_where(gap => @cursor.is_before(gap)) else open.first()
  if next is some(gap) {
    @cursor = gap
    @notice.clear()
  } else {
    @notice = "No gap is still open."
  }
}

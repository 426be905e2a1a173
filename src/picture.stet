// Draws the panel. The picture is a grid of dots: one for each cell of a tile, with a line of dots
// for the joint on each side of it. Only the dots that are on the screen are looked at.
import extra/tui { Color, Frame, Style }
import ./board { Board, Laid, Pin }
import ./face { Cell, Palette, Side }
import ./joint { Border, Verdict }
import ./panel { Place, column_name }

const grout = Color.rgb(0xb4, 0xae, 0xa2)
const mortar = Color.rgb(0x26, 0x22, 0x20)
const cursor_color = Color.rgb(0xe0, 0x48, 0xf0)
const pin_color = Color.rgb(0x20, 0xb8, 0xc8)

table verdict_color(verdict: Verdict) -> Color {
  :agrees  => Color.rgb(0x30, 0xe0, 0x50)
  :drifts  => Color.rgb(0xff, 0xb0, 0x00)
  :clashes => Color.rgb(0xff, 0x30, 0x30)
  :unknown => cursor_color
}

// A chip is checkered, so that it can't be taken for paint.
const bare_clay = [Color.rgb(0x94, 0x74, 0x5c), Color.rgb(0x5c, 0x48, 0x3a)]

table verdict_mark(verdict: Verdict) -> Str {
  :agrees  => "="
  :drifts  => "~"
  :clashes => "X"
  :unknown => "?"
}

// A character is twice as tall as it's wide. So a dot is half of one in the overview, and two of
// them in the close-up, which has room for letters and so needs no color.
pub table Zoom | columns_per_dot: Int | dots_per_row: Int {
  overview     | 1                    | 2
  close_up     | 2                    | 1
}

// A tile that's being tried at the cursor, and the cells that it has to meet there.
pub data Preview { pin: Pin, border: Border }

pub data Scene { board: read Board, palette: read Palette, cursor: Place, preview: Preview? = none }

type Dot =
  | blank
  | plain_joint
  | cursor_frame
  | pin_frame
  // In the joint between a cell of the preview and the cell that it touches.
  | checked(Verdict)
  | open_gap
  | cell(Cell)

// The distance from one tile to the next, in dots.
fn Scene.pitch(self) -> Int { @board.panel.grid_size + 1 }

// The places that a dot lies in or touches.
fn Scene.places_at(self, x: Size, y: Size) -> List<Place> {
  pitch = @pitch()
  var places = List<Place>()
  for row in max(y - 1, 0) / pitch..=y / pitch {
    for column in max(x - 1, 0) / pitch..=x / pitch { places.push(Place { row, column }) }
  }

  places
}

fn Scene.tile_at(self, place: Place) -> Laid? {
  if place == @cursor and @preview is some(preview) { return @board.laid(preview.pin) }
  @board.tile_at(place)
}

// Which side of the cursor's place a dot lies on, and how far along it.
fn Scene.beside_cursor(self, x: Size, y: Size) -> (Side, Size)? {
  pitch = @pitch()
  (across, down) = (x - @cursor.column * pitch, y - @cursor.row * pitch)
  if 0 < across < pitch and down == 0 { return (:top, across - 1) }
  if 0 < across < pitch and down == pitch { return (:bottom, across - 1) }
  if 0 < down < pitch and across == 0 { return (:left, down - 1) }
  if 0 < down < pitch and across == pitch { return (:right, down - 1) }
  none
}

fn Scene.joint_dot(self, x: Size, y: Size) -> Dot {
  if @preview is some(preview) and @beside_cursor(x, y) is some((side, along)) {
    tile = @board.laid(preview.pin)
    return :checked(joint.verdict(tile.face, tile.turn, preview.border, side, along))
  }

  touching = @places_at(x, y)
  if touching.has(@cursor) { return :cursor_frame }
  if touching.any(place => @board.pins.has(place)) { return :pin_frame }
  if touching.any(place => @board.panel.slots.has(place)) { :plain_joint } else { :blank }
}

fn Scene.dot(self, x: Size, y: Size) -> Dot {
  pitch = @pitch()
  if x % pitch == 0 or y % pitch == 0 { return @joint_dot(x, y) }

  place = Place { row: y / pitch, column: x / pitch }
  tile = @tile_at(place) else return if @board.panel.is_gap(place) { :open_gap } else { :blank }
  :cell(tile.face.at(tile.turn, y % pitch - 1, x % pitch - 1))
}

fn Scene.paint(self, letter: Char) -> Color {
  color = @palette[letter]
  :rgb(color.red(), color.green(), color.blue())
}

fn Scene.color_at(self, x: Size, y: Size) -> Color {
  match @dot(x, y) {
    :blank => :usual
    :plain_joint => grout
    :cursor_frame => cursor_color
    :pin_frame => pin_color
    :checked(verdict) => verdict_color(verdict)
    :open_gap => mortar
    :cell(:painted(letter)) => @paint(letter)
    :cell(:unknown) => bare_clay[(x + y) % 2]
  }
}

fn Scene.draw_overview(self, edit frame: Frame, left: Size, top: Size) {
  for row in 0..frame.rows {
    for column in 0..frame.columns {
      upper = @color_at(left + column, top + 2 * row)
      lower = @color_at(left + column, top + 2 * row + 1)
      if upper == lower {
        frame.put(column, row, " ", Style { background: upper })
      } else if upper is :usual {
        frame.put(column, row, "▄", Style { color: lower })
      } else {
        frame.put(column, row, "▀", Style { color: upper, background: lower })
      }
    }
  }
}

// Black or white, whichever can be read on this color.
fn ink_on(background: Color) -> Color {
  :rgb(red, green, blue) = background else return :usual
  brightness = (3 * Int(red) + 6 * Int(green) + blue) / 10
  if brightness > 128 { :rgb(0, 0, 0) } else { :rgb(255, 255, 255) }
}

fn label(dot: Dot) -> Text {
  match dot {
    :cursor_frame => "::"
    :blank | :plain_joint | :pin_frame => "  "
    :checked(verdict) => verdict_mark(verdict).repeat(2)
    :open_gap => "· "
    :cell(:painted(letter)) => "{letter} "
    :cell(:unknown) => "? "
  }
}

fn Scene.draw_close_up(self, edit frame: Frame, left: Size, top: Size) {
  for row in 0..frame.rows {
    for across in 0..frame.columns / 2 {
      background = @color_at(left + across, top + row)
      style = Style { color: ink_on(background), background }
      frame.put(2 * across, row, label(@dot(left + across, top + row)), style)
    }
  }
}

// The first dot to show in one direction. If there isn't room for all the tiles, the cursor's is as
// near to the middle as the ends allow.
fn first_dot(cursor: Size, tiles: Size, pitch: Int, room: Int) -> Size {
  centered = cursor * pitch + (pitch + 1 - room) / 2
  max(min(centered, tiles * pitch + 1 - room), 0)
}

const narrowest_margin = 2

// The columns for the rows' numbers. Long numbers give way, if a whole tile and its joints then
// fit.
fn Scene.margin(self, columns: Int, zoom: Zoom) -> Int {
  wanted = "{@board.panel.rows} ".size
  beside_tile = columns - (@pitch() + 1) * zoom.columns_per_dot
  if beside_tile >= narrowest_margin { min(wanted, beside_tile) } else { wanted }
}

// The part of the picture that's on the screen. It starts at the dot `left`, `top`, and has a row
// of headings above it and `margin` columns beside it.
data Viewport { zoom: Zoom, margin: Int, columns: Int, rows: Int, left: Size, top: Size }

// Scrolls to the cursor. Returns none if the headings leave no room.
fn Scene.viewport(self, frame: Frame, zoom: Zoom) -> Viewport? {
  margin = @margin(frame.columns, zoom)
  (columns, rows) = (frame.columns - margin, frame.rows - 1)
  if columns <= 0 or rows <= 0 { return none }

  left = first_dot(@cursor.column, @board.panel.columns, @pitch(), columns / zoom.columns_per_dot)
  top = first_dot(@cursor.row, @board.panel.rows, @pitch(), rows * zoom.dots_per_row)
  Viewport { zoom, margin, columns, rows, left, top }
}

fn Scene.draw_dots(self, edit frame: Frame, viewport: Viewport) {
  var dots = Frame.new((viewport.columns, viewport.rows))
  match viewport.zoom {
    :overview => @draw_overview(edit dots, viewport.left, viewport.top)
    :close_up => @draw_close_up(edit dots, viewport.left, viewport.top)
  }

  frame.put_frame(viewport.margin, 1, dots)
}

fn heading_style(is_at_cursor: Bool) -> Style {
  Style { bold: is_at_cursor, dim: not is_at_cursor }
}

// The dot in the middle of this row or column of tiles, where its heading goes.
fn Scene.middle_dot(self, tile: Size) -> Int { tile * @pitch() + @pitch() / 2 }

fn Scene.draw_column_letters(self, edit frame: Frame, viewport: Viewport) {
  for column in 0..@board.panel.columns {
    across = @middle_dot(column) - viewport.left
    if across < 0 { continue }

    x = viewport.margin + across * viewport.zoom.columns_per_dot
    frame.put(x, 0, column_name(column), heading_style(column == @cursor.column))
  }
}

// Writes nothing if the number would be cut short, or would run into the one `spacing` lines below.
fn write_downward(edit frame: Frame, line: Int, number: Str, spacing: Int, style: Style) {
  if number.size >= spacing or line + number.size > frame.rows { return }
  for at, digit in number.char_list() { frame.put(0, line + at, "{digit}", style) }
}

fn Scene.draw_row_numbers(self, edit frame: Frame, viewport: Viewport) {
  dots_per_row = viewport.zoom.dots_per_row
  for row in 0..@board.panel.rows {
    down = @middle_dot(row) - viewport.top
    if down < 0 { continue }

    (number, line) = ("{row + 1}", 1 + down / dots_per_row)
    style = heading_style(row == @cursor.row)
    if number.size <= viewport.margin {
      frame.put(0, line, number, style)
    } else {
      write_downward(edit frame, line, number, @pitch() / dots_per_row, style)
    }
  }
}

// Draws the tiles around the cursor, with the columns' letters above and the rows' numbers beside.
pub fn Scene.draw(self, edit frame: Frame, zoom: Zoom) {
  viewport = @viewport(frame, zoom) else return
  @draw_dots(edit frame, viewport)
  @draw_column_letters(edit frame, viewport)
  @draw_row_numbers(edit frame, viewport)
}

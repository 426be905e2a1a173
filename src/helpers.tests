// Builds the tests' tiles, panels and boards from text.
import ./board { Board }
import ./face { Cell, Face, Palette }
import ./panel { Panel, Place, Slot }
import ./panel_file
import ./reread { Sources }
import ./stock { Design, Dimensions, Glaze }
import ./stock_file

pub const sample_stock: Str = embed "../samples/stock.txt"
pub const sample_panel: Str = embed "../samples/panel.txt"

// Replaces one line of a file. They count from 1, as in a message.
pub fn with_line(file: Str, number: Size, text: Str) -> Text {
  var lines = file.lines()
  lines[number - 1] = text
  lines.join("\n")
}

pub fn load_board(stock_text: Str, panel_text: Str) -> (Board, Palette) {
  salvage = stock_file.read(stock_text)
  var palette = salvage.palette
  wall = panel_file.read(panel_text, edit palette, salvage.grid_size)
  (Board.new(wall, salvage.designs), palette)
}

// For a view in which r is never pressed.
pub const no_sources = Sources { stock: "none", panel: "none", panel_text: "" }

pub fn cells(letters: Str) -> List<Cell> {
  letters.char_list().map(letter => if letter == '?' { Cell.unknown } else { Cell.painted(letter) })
}

// The rows are separated by spaces, as in "ab cd".
pub fn face_of(rows: Str) -> Face { Face { rows: rows.words().map(row => cells(row)) } }

pub const usual_size = Dimensions { width: 140, height: 140 }

pub fn design_of(name: Str, rows: Str, copies: Size = 1) -> Design {
  Design { name, copies, dimensions: usual_size, glaze: Glaze("glossy"), face: face_of(rows) }
}

// A panel of tiles that are two cells wide. Each is a face such as "ab cd", or "_" for a gap, and
// commas separate those in a row.
pub fn panel_of(rows: [Str]) -> Panel {
  var slots = Map<Place, Slot>()
  for row, line in rows {
    for column, tile in line.split(',').map(each => each.trim()) {
      slots[Place { row, column }] = if tile == "_" {
        :gap(usual_size)
      } else {
        :survivor(Frozen.of(face_of(tile)), :upright)
      }
    }
  }

  columns = rows[0].count(",") + 1
  Panel { title: "Stair", glaze: Glaze("glossy"), rows: rows.size, columns, grid_size: 2, slots }
}

// Takes a name such as "B3".
pub fn at(name: Str) -> Place { Place { row: Int(name[1]) - 49, column: Int(name[0]) - 65 } }

fn five_rows(row: Str) -> Text { "  {row}\n".repeat(5) }

// A stock file of designs that each have one line, painted a little differently, or none. It has
// just the named ones, if any are named.
pub fn lined_stock(only: [Str] = []) -> Text {
  var text = "color w white\ncolor b navy\n"
  for (name, row) in [
    ("aside", "wwwbw"),
    ("straight", "wwbww"),
    ("thick", "wwbbw"),
    ("far", "wwwwb"),
    ("plain", "wwwww"),
    ("chipped", "www?w"),
    ("worn", "??bww"),
  ] {
    if not only.is_empty() and not only.has(name) { continue }
    copies = if name == "aside" { 2 } else { 1 }
    size = if name == "straight" { "138 x 138" } else { "140 x 140" }
    text.add("tile {name}\n  copies {copies}\n  size {size}\n  glaze glossy\n{five_rows(row)}")
  }

  text
}

// A panel file for that stock, in which a line runs down from A1 to the gaps A2 and A3. `drift` is
// its fourth line.
pub fn lined_panel(drift: Str = "drift 1") -> Text {
  headings = "title Lines\nsize 140 x 140\nglaze glossy\n{drift}\n"
  "{headings}tile line\n{five_rows("wwbww")}layout\n  line\n  _\n  _\n"
}

// Reads a stock file, which README.md describes. Panel files write their colors, grids, sizes and
// glazes in the same way.
import colors
import ./face { Cell, Face }
import ./outline { Line, Mistake, Section, setting }
import ./stock { Design, Dimensions, Glaze, Millimeters }

pub type Palette = Map<Char, colors.Color>

pub data StockFile { palette: Palette, grid_size: Size, designs: List<Design> }

// Cells are compared by their letters, so letters and colors have to go one to one.
pub fn add_colors(edit palette: Palette, sections: [Section]) {
  for section in sections {
    line = section.heading
    if line.keyword != "color" { continue }

    (name, value) = line.rest.cut(' ')
    if name.size != 1 or not (name[0].is_letter() or name[0].is_digit()) {
      fail line.mistake("a color is named by one letter or digit, as in: color b #1d3f8f")
    }

    letter = Char(name[0])
    color = colors.parse((value else "").trim())
      else fail line.mistake("expected a color such as #1d3f8f or navy")
    for other, taken in palette {
      if other == letter and taken != color { fail line.mistake("{letter} is already {taken}") }
      if other != letter and taken == color { fail line.mistake("that color is already {other}") }
    }

    palette[letter] = color
  }
}

fn read_cell(line: Line, letter: Char, palette: Palette) -> Cell {
  if letter == '?' { return :unknown }
  if not palette.has(letter) { fail line.mistake("no color is named {letter}") }
  :painted(letter)
}

// Every tile in both files has the grid size of the first, or their edges couldn't be compared.
pub fn read_face(heading: Line, rows: [Line], palette: Palette, grid_size: Size) -> Face {
  claim if succeeds { result.size() == grid_size }

  if rows.is_empty() { fail heading.mistake("this tile has no grid") }
  if rows.size != grid_size {
    fail heading.mistake(
      "this tile has {rows.size.with_noun("row", "rows")}, but the first in stock has {grid_size}"
    )
  }

  var cells = List<List<Cell>>()
  for line in rows {
    row = line.text.char_list().map(letter => read_cell(line, letter, palette))
    if row.size != grid_size {
      fail line.mistake(
        "a grid is square, so this row needs {grid_size.with_noun("cell", "cells")}"
      )
    }

    cells.push(row)
  }

  Face { rows: cells }
}

fn millimeters(text: Str) -> Millimeters? { Millimeters.of(try text.trim().to_int()) }

pub fn read_dimensions(line: Line, text: Str) -> Dimensions {
  (across, down) = text.cut('x')
  (some(width), some(height)) = (millimeters(across), millimeters(down else ""))
    else fail line.mistake("expected a width and a height in whole millimeters, such as 140 x 138")
  Dimensions { width, height }
}

pub fn read_glaze(line: Line) -> Glaze {
  words = line.rest.words().list()
  if words.has("#") { fail line.mistake("a comment needs a line of its own") }
  Glaze(words.join(" "))
}

// Below a tile's heading, a line of one word is a row of its grid.
fn grid_rows(section: Section) -> List<Line> { section.body.filter(line => line.rest.is_empty()) }

const detail_keywords: [Str] = ["copies", "size", "glaze", "location"]

// A keyword by itself has lost its value, unless it's a row whose colors happen to spell that word.
fn bare_keyword(rows: [Line], palette: Palette, grid_size: Size) -> Line? {
  words = rows.filter(line => detail_keywords.has(line.text))

  // In the first tile, the grid size is a count of these same lines, so it may be too large.
  width = rows.first_where(line => not detail_keywords.has(line.text))?.text.size else grid_size
  misfit = words.first_where(line => {
    line.text.size != width or not line.text.char_list().all(letter => palette.has(letter))
  })

  misfit else if rows.size > width { words.first() } else { none }
}

fn read_design(section: Section, palette: Palette, grid_size: Size) -> Design {
  heading = section.heading
  if heading.rest.is_empty() { fail heading.mistake("this tile needs a name") }

  rows = grid_rows(section)
  if bare_keyword(rows, palette, grid_size) is some(line) { fail line.missing_value() }

  details = section.body.filter(line => not line.rest.is_empty())
  outline.check_keywords(details, detail_keywords)
  copies = setting(details, "copies") else fail heading.mistake("this tile needs \"copies\"")
  size = setting(details, "size") else fail heading.mistake("this tile needs \"size\"")
  glaze = setting(details, "glaze") else fail heading.mistake("this tile needs \"glaze\"")
  count = copies.rest.to_int() else fail copies.mistake("expected a whole number of copies")
  Design {
    name: heading.rest,
    copies: Size.of(count) else fail copies.mistake("there can't be {count} copies"),
    dimensions: read_dimensions(size, size.rest),
    glaze: read_glaze(glaze),
    location: setting(details, "location")?.rest else "",
    face: read_face(heading, rows, palette, grid_size),
  }
}

pub fn read(text: Str) -> StockFile {
  claim if succeeds {
    every design in result.designs { design.face.size() == result.grid_size }
  }

  sections = outline.sections(text)
  outline.check_sections(sections, ["color"], ["tile"])
  var palette = Palette(), designs = List<Design>(), names = Set<Text>()
  add_colors(edit palette, sections)

  tiles = sections.filter(section => section.heading.keyword == "tile")
  first = tiles.first() else fail Mistake { line_number: none, message: "there are no tiles" }
  grid_size = grid_rows(first).size
  for tile in tiles {
    design = read_design(tile, palette, grid_size)
    if names.has(design.name) { fail tile.heading.mistake("another tile has this name") }
    names.add(design.name)
    designs.push(design)
  }

  StockFile { palette, grid_size, designs }
}

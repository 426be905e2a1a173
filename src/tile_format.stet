// Reads the colors, grids, sizes and glazes that stock files and panel files write in the same way.
import colors
import ./face { Cell, Face, Palette }
import ./outline { Line, Section }
import ./stock { Dimensions, Glaze, Millimeters }

// Cells are compared by their letters, so letters and colors have to go one to one.
pub fn add_colors(edit palette: Palette, sections: [Section]) {
  for section in sections {
    line = section.heading
    if line.keyword != "color" { continue }

    (name, value) = line.rest.cut(' ')
    if name.size != 1 or not (name[0].is_letter() or name[0].is_digit()) {
      fail line.mistake("a color is named by one letter or digit, as in: color b #1d3f8f")
    }

    letter = Char(name[0])
    color = colors.parse((value else "").trim())
      else fail line.mistake("expected a color such as #1d3f8f or navy")
    for other, taken in palette {
      if other == letter and taken != color { fail line.mistake("{letter} is already {taken}") }
      if other != letter and taken == color { fail line.mistake("that color is already {other}") }
    }

    palette[letter] = color
  }
}

fn read_cell(line: Line, letter: Char, palette: Palette) -> Cell {
  if letter == '?' { return :unknown }
  if not palette.has(letter) { fail line.mistake("no color is named {letter}") }
  :painted(letter)
}

// Every tile in both files has the grid size of the first, or their edges couldn't be compared.
pub fn read_face(heading: Line, rows: [Line], palette: Palette, grid_size: Size) -> Face {
  claim if succeeds { result.size() == grid_size }

  if rows.is_empty() { fail heading.mistake("this tile has no grid") }
  if rows.size != grid_size {
    fail heading.mistake(
      "this tile has {rows.size.with_noun("row", "rows")}, but the first in stock has {grid_size}"
    )
  }

  var cells = List<List<Cell>>()
  for line in rows {
    row = line.text.char_list().map(letter => read_cell(line, letter, palette))
    if row.size != grid_size {
      fail line.mistake(
        "a grid is square, so this row needs {grid_size.with_noun("cell", "cells")}"
      )
    }

    cells.push(row)
  }

  Face { rows: cells }
}

fn millimeters(text: Str) -> Millimeters? { Millimeters.of(try text.trim().to_int()) }

pub fn read_dimensions(line: Line, text: Str) -> Dimensions {
  (across, down) = text.cut('x')
  (some(width), some(height)) = (millimeters(across), millimeters(down else ""))
    else fail line.mistake("expected a width and a height in whole millimeters, such as 140 x 138")
  Dimensions { width, height }
}

pub fn read_glaze(line: Line) -> Glaze {
  words = line.rest.words().list()
  if words.has("#") { fail line.mistake("a comment needs a line of its own") }
  Glaze(words.join(" "))
}
